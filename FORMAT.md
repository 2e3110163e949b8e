# The font file

Firmware can draw straight from the file, with no unpacking. Numbers are little-endian. The tables
follow each other with no padding, in this order.

| Table | Bytes | Holds |
|-|-|-|
| Header | 18 | See below |
| Ranges | 8 each | `u32` first character, `u32` number of its first slot |
| Slots | 2 each | `u16` glyph number, or 0xFFFF for a character that the font lacks |
| Glyphs | 12 each | See below |
| Kerning | left classes × right classes | An `i8` for each pair, with a row for each left class |
| Data | varies | Each glyph's parts and then its bitmap, in the glyphs' order |
| Checksum | 4 | The CRC-32 (as in zlib) of everything before it |

**Header:** `BFNT`, `u8` version (1), `u8` line height, `u8` left classes, `u8` right classes,
`u16` glyphs, `u32` ranges, `u32` slots.

**Ranges** are sorted and don't overlap, so they can be searched by halves. A range has a slot for
each code point from its first character on. Its slots end where the next range's begin, or at the
end of the table. The writer joins two ranges whenever the empty slots between them take less room
than a range does, which is why leaving a character out never makes a file larger.

**Glyph:** `u32` where its data begins in the Data table, `u8` advance, `i8` left, `i8` top,
`u8` width, `u8` height, `u8` number of parts, `u8` left class, `u8` right class. A class of 0xFF
means none. Left and top place the bitmap, counted from the pen's position on the line's top row,
with y growing downward.

**Part:** `u16` glyph number, `i8` x, `i8` y. The number is always lower than that of the glyph that
uses it, so following parts can't loop.

**Bitmap:** width × height bits, row by row, highest bit first. Only the last byte is padded.

To draw a character, light its glyph's bitmap, and draw each part in the same way at its offset.
Then move the pen by the advance. If this glyph has a left class and the next has a right class,
move it by their kerning too. A part's own advance and classes are ignored.

**Parts may nest to any depth.** Neither the format nor `build` sets a limit, and a subset keeps each
letter's parts as deep as they were. Firmware has to allow for that in two ways:

- **Stack.** Drawing by recursion takes a frame for each level, and one chain of parts can run through
  all 65,535 glyphs. Size the stack for the fonts that you ship, or keep a stack of your own and refuse
  a font that would overflow it.
- **Time.** A part is drawn once for each path that leads to it, so the work can grow exponentially
  with the depth. 30 shapes that each use the next one twice take about a billion steps, in a file of
  under 1 KB. `render` gives no hint of that, because it assembles each glyph once and keeps the
  result. Firmware with memory to spare can do the same.

Since parts come before their users, one pass over the glyphs, in order, gives both costs before
anything is drawn. A glyph's depth is 1 more than its deepest part's, and its steps are 1 more than
the sum of its parts'. That sum can overflow any integer, so stop counting at your own limit.
