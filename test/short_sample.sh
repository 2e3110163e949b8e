#!/bin/sh
# Checks that the built program, $PROGRAM, is quick to draw one letter of a very large font.
. "$(dirname "$0")/helpers.sh"

# 65,000 large letters of twelve strokes each. Assembling them all takes over a minute, and a sample
# needs only its own.
awk 'BEGIN {
  print "height 128\nshape stroke"
  for (x = 0; x < 96; x++) row = row "#"
  for (y = 0; y < 96; y++) print row
  for (n = 0; n < 65000; n++) {
    printf "letter U+%X\n", 65536 + n
    for (part = 0; part < 12; part++) printf "use stroke %d %d\n", part, n % 32
  }
}' > strokes.txt

"$PROGRAM" build strokes.txt -o strokes.font
first_letter=$(print_letters 65535)
timeout 10 "$PROGRAM" render strokes.font --ascii "$first_letter" > sample.out
[ "$(grep -c '^#\{107\}$' sample.out)" = 96 ]
[ "$(grep -c '^\.\{107\}$' sample.out)" = 32 ]
