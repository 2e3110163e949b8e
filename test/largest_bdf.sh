#!/bin/sh
# Runs the built program, $PROGRAM, on a BDF with as many letters as a font can hold.
. "$(dirname "$0")/helpers.sh"

# 65,535 letters, in boxes of many sizes and places, and a source that draws the same.
awk 'BEGIN {
  print "STARTFONT 2.1\nFONT_ASCENT 14\nFONT_DESCENT 2"
  print "height 16" > "drawn.txt"
  for (n = 0; n < 65535; n++) {
    w = 16 - n % 7; h = 16 - n % 5; left = n % 3 - 1; bottom = n % 4 - 3
    printf "STARTCHAR c\nENCODING %d\nDWIDTH %d 0\n", 65536 + n, n % 20
    printf "BBX %d %d %d %d\nBITMAP\n", w, h, left, bottom
    printf "letter U+%X\nadvance %d\noffset %d %d\n", 65536 + n, n % 20, left, 14 - bottom - h > "drawn.txt"
    for (y = 0; y < h; y++) {
      bits = (n * 40503 + y * 7919) % 65536
      printf "%04X\n", bits
      row = ""
      for (x = 0; x < 16; x++) { row = (bits % 2 ? "#" : ".") row; bits = int(bits / 2) }
      print substr(row, 1, w) > "drawn.txt"
    }
    print "ENDCHAR"
  }
  print "ENDFONT"
}' > wide.bdf

"$PROGRAM" build wide.bdf -o imported.font 2> summary
grep -q '^65,535 characters, 65,535 glyphs' summary
"$PROGRAM" build drawn.txt -o drawn.font
cmp drawn.font imported.font
print_letters 11 > strings
"$PROGRAM" subset imported.font strings -o narrow.font
expect_pixels drawn.txt strings narrow.font

# A replaced glyph leaves room for its replacement, but one more letter is too many.
printf 'import wide.bdf\nimport wide.bdf\nletter U+10000\n#\n' > replaced.txt
"$PROGRAM" build replaced.txt -o replaced.font
printf 'import wide.bdf\nletter a\n#\n' > crowded.txt
last=$(grep -n STARTCHAR wide.bdf | tail -n 1 | cut -d : -f 1)
expect_refusal "^bitfont: wide.bdf:$last: .* is past the 65535 glyphs" \
  "$PROGRAM" build crowded.txt -o crowded.font
[ ! -e crowded.font ]
