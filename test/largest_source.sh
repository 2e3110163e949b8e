#!/bin/sh
# Runs the built program, $PROGRAM, on a source with as many glyphs and classes as a font can hold.
. "$(dirname "$0")/helpers.sh"

# 65,535 letters of 16 by 16 pixels, from U+10000 on. Every third is assembled from two others.
awk 'BEGIN {
  print "height 16"
  for (n = 0; n < 65535; n++) {
    printf "letter U+%X\n", 65536 + n
    if (n % 3 == 2) {
      printf "use U+%X\nuse U+%X 1 -1\n", 65536 + n - 1, 65536 + (n * 3 + 300) % 65535
    } else for (y = 0; y < 16; y++) {
      bits = (n * 40503 + y * 7919) % 65536
      row = ""
      for (x = 0; x < 16; x++) { row = row (bits % 2 ? "#" : "."); bits = int(bits / 2) }
      print row
    }
    printf "left c%d U+%X\nright c%d U+%X\n", n % 255, 65536 + n, n * 7 % 255, 65536 + n
  }
  for (a = 0; a < 255; a++) for (b = 0; b < 255; b++) printf "kern c%d c%d %d\n", a, b, (a + b) % 5 - 2
}' > wide.txt

print_letters 11 > strings
"$PROGRAM" build wide.txt -o wide.font 2> summary
grep -q '^65,535 characters, 65,535 glyphs' summary
[ "$(cksum < wide.font)" = '3482332171 2555381' ]  # As it was before there were imports.
"$PROGRAM" subset wide.font strings -o narrow.font
"$PROGRAM" missing narrow.font strings
expect_pixels wide.txt strings wide.font narrow.font
