#!/bin/sh
# Runs the built program, $PROGRAM, on the largest fonts of look-alikes, and keeps every letter.
. "$(dirname "$0")/helpers.sh"

# Checks that the subset of source $1 has $2 glyphs, is made quickly, and is its own subset.
check() {
  "$PROGRAM" build "$1" -o full.font
  timeout 10 "$PROGRAM" subset full.font strings -o small.font 2> summary
  grep -q "^to  .* characters, $2 glyphs*," summary
  timeout 10 "$PROGRAM" subset small.font strings -o again.font
  cmp small.font again.font
}

print_letters 1 > strings

# Each letter is a row of the bits of its number, modulo $1.
numbered() {
  awk -v kinds="$1" 'BEGIN {
    print "height 1"
    for (n = 0; n < 65535; n++) {
      row = ""
      for (x = 0; x < 16; x++) row = row (int(n % kinds / 2 ^ x) % 2 ? "#" : ".")
      printf "letter U+%X\n%s\n", 65536 + n, row
    }
  }'
}

numbered 65535 > letters.txt
check letters.txt 65,535
cmp full.font small.font
numbered 1 > letters.txt
check letters.txt 1
numbered 21845 > letters.txt
check letters.txt 21,845
expect_pixels letters.txt strings small.font

# All the letters look alike, and each pair of classes has one. Each side has $1 ways to be kerned.
kerned() {
  awk -v ways="$1" 'BEGIN {
    print "height 1"
    for (n = 0; n < 65535; n++) {
      printf "letter U+%X\n#...\n", 65536 + n
      printf "left c%d U+%X\nright c%d U+%X\n", n % 255, 65536 + n, int(n / 255) % 255, 65536 + n
    }
    for (a = 0; a < 255; a++) for (b = 0; b < 255; b++) {
      printf "kern c%d c%d %d\n", a, b, a % ways == b % ways ? -1 : 1
    }
  }'
}

kerned 255 > letters.txt
check letters.txt 65,025
expect_pixels letters.txt strings small.font
kerned 7 > letters.txt
check letters.txt 49
expect_pixels letters.txt strings small.font

# Two letters whose only ink is 32,766 parts down. Each shape uses the next one twice.
chains() {
  awk -v last="$1" 'BEGIN {
    print "height 1\nletter a\nuse a1\nletter b\nuse b1"
    for (n = 1; n < 32766; n++) {
      printf "shape a%d\nuse a%d\nuse a%d\n", n, n + 1, n + 1
      printf "shape b%d\nuse b%d\nuse b%d\n", n, n + 1, n + 1
    }
    print "shape a32766\n#.#\nshape b32766\n" last
  }'
}

echo ab > strings
chains '#.#' > letters.txt
check letters.txt 32,767
[ "$("$PROGRAM" render small.font --ascii ab)" = '#.##.#' ]
chains '###' > letters.txt
check letters.txt 65,534
[ "$("$PROGRAM" render small.font --ascii ab)" = '#.####' ]
