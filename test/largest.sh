#!/bin/sh
# Runs the built program, $PROGRAM, on fonts with as many glyphs and classes as a file can hold.
. "$(dirname "$0")/helpers.sh"

# 65,535 letters of 16 by 16 pixels, from U+10000 on. Every third is assembled from two others.
awk 'BEGIN {
  print "height 16"
  for (n = 0; n < 65535; n++) {
    printf "letter U+%X\n", 65536 + n
    if (n % 3 == 2) {
      printf "use U+%X\nuse U+%X 1 -1\n", 65536 + n - 1, 65536 + (n * 3 + 300) % 65535
    } else for (y = 0; y < 16; y++) {
      bits = (n * 40503 + y * 7919) % 65536
      row = ""
      for (x = 0; x < 16; x++) { row = row (bits % 2 ? "#" : "."); bits = int(bits / 2) }
      print row
    }
    printf "left c%d U+%X\nright c%d U+%X\n", n % 255, 65536 + n, n * 7 % 255, 65536 + n
  }
  for (a = 0; a < 255; a++) for (b = 0; b < 255; b++) printf "kern c%d c%d %d\n", a, b, (a + b) % 5 - 2
}' > wide.txt

print_letters 11 > strings
"$PROGRAM" build wide.txt -o wide.font 2> summary
grep -q '^65,535 characters, 65,535 glyphs' summary
[ "$(cksum < wide.font)" = '3482332171 2555381' ]  # As it was before there were imports.
"$PROGRAM" subset wide.font strings -o narrow.font
"$PROGRAM" missing narrow.font strings
expect_pixels wide.txt strings wide.font narrow.font

# A BDF of as many letters, in boxes of many sizes and places, and a source that draws the same.
awk 'BEGIN {
  print "STARTFONT 2.1\nFONT_ASCENT 14\nFONT_DESCENT 2"
  print "height 16" > "drawn.txt"
  for (n = 0; n < 65535; n++) {
    w = 16 - n % 7; h = 16 - n % 5; left = n % 3 - 1; bottom = n % 4 - 3
    printf "STARTCHAR c\nENCODING %d\nDWIDTH %d 0\n", 65536 + n, n % 20
    printf "BBX %d %d %d %d\nBITMAP\n", w, h, left, bottom
    printf "letter U+%X\nadvance %d\noffset %d %d\n", 65536 + n, n % 20, left, 14 - bottom - h > "drawn.txt"
    for (y = 0; y < h; y++) {
      bits = (n * 40503 + y * 7919) % 65536
      printf "%04X\n", bits
      row = ""
      for (x = 0; x < 16; x++) { row = (bits % 2 ? "#" : ".") row; bits = int(bits / 2) }
      print substr(row, 1, w) > "drawn.txt"
    }
    print "ENDCHAR"
  }
  print "ENDFONT"
}' > wide.bdf

"$PROGRAM" build wide.bdf -o imported.font 2> summary
grep -q '^65,535 characters, 65,535 glyphs' summary
"$PROGRAM" build drawn.txt -o drawn.font
cmp drawn.font imported.font
"$PROGRAM" subset imported.font strings -o narrow.font
expect_pixels drawn.txt strings narrow.font

# A replaced glyph leaves room for its replacement, but one more letter is too many.
printf 'import wide.bdf\nimport wide.bdf\nletter U+10000\n#\n' > replaced.txt
"$PROGRAM" build replaced.txt -o replaced.font
printf 'import wide.bdf\nletter a\n#\n' > crowded.txt
last=$(grep -n STARTCHAR wide.bdf | tail -n 1 | cut -d : -f 1)
expect_refusal "^bitfont: wide.bdf:$last: .* is past the 65535 glyphs" \
  "$PROGRAM" build crowded.txt -o crowded.font
[ ! -e crowded.font ]

# One letter whose only ink is 65,534 parts down. Each shape uses the next one twice.
chain() {
  awk -v last="$1" 'BEGIN {
    print "height 1\nletter a\nuse s1"
    for (n = 1; n < 65534; n++) printf "shape s%d\nuse s%d\nuse s%d\n", n, n + 1, n + 1
    print "shape s65534\n" last
  }'
}

chain '#.#' > deep.txt
echo a > strings
"$PROGRAM" build deep.txt -o deep.font
"$PROGRAM" subset deep.font strings -o deep-subset.font
cmp deep.font deep-subset.font
[ "$("$PROGRAM" render deep-subset.font --ascii a)" = '#.#' ]

chain 'use a' > loop.txt
expect_refusal 'is assembled from itself' "$PROGRAM" build loop.txt -o loop.font
[ ! -e loop.font ]

# 65,000 large letters of twelve strokes each. Assembling them all takes over a minute, and a sample
# needs only its own.
awk 'BEGIN {
  print "height 128\nshape stroke"
  for (x = 0; x < 96; x++) row = row "#"
  for (y = 0; y < 96; y++) print row
  for (n = 0; n < 65000; n++) {
    printf "letter U+%X\n", 65536 + n
    for (part = 0; part < 12; part++) printf "use stroke %d %d\n", part, n % 32
  }
}' > strokes.txt

"$PROGRAM" build strokes.txt -o strokes.font
first_letter=$(print_letters 65535)
timeout 10 "$PROGRAM" render strokes.font --ascii "$first_letter" > sample.out
[ "$(grep -c '^#\{107\}$' sample.out)" = 96 ]
[ "$(grep -c '^\.\{107\}$' sample.out)" = 32 ]
