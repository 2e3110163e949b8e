STARTFONT 2.1
FONT -Misc-Tiny-Medium-R-Normal--7-70-75-75-P-30-ISO10646-1
SIZE 7 75 75
FONTBOUNDINGBOX 4 7 -1 -2
STARTPROPERTIES 4
FONT_ASCENT 5
FONT_DESCENT 2
CHARSET_REGISTRY "ISO10646"
CHARSET_ENCODING "1"
ENDPROPERTIES
CHARS 4
STARTCHAR space
ENCODING 32
SWIDTH 274 0
DWIDTH 2 0
BBX 0 0 0 0
BITMAP
ENDCHAR
STARTCHAR T
ENCODING 84
SWIDTH 549 0
DWIDTH 4 0
BBX 3 5 0 0
BITMAP
E0
40
40
40
40
ENDCHAR
STARTCHAR j
ENCODING 106
SWIDTH 274 0
DWIDTH 2 0
BBX 2 7 -1 -2
BITMAP
40
00
40
40
40
40
80
ENDCHAR
STARTCHAR o
ENCODING 111
SWIDTH 549 0
DWIDTH 4 0
BBX 3 3 0 0
BITMAP
40
A0
40
ENDCHAR
ENDFONT
