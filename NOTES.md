# Notes

## Rules that must always hold
1. Every string of mine that the full font can draw looks the same in the subset, pixel for pixel,
   spacing included. So two letters that differ in a pixel, or in their advance, never share a glyph.
2. A shape stays whenever a letter that I keep uses it, however indirectly. It may be stored as a
   look-alike.
3. The subset has nothing that the characters I keep don't need, and its file is never larger than the
   full one. It keeps the kerning between all of those characters, even for pairs that no string has.
4. A letter or a shape that's assembled from itself, directly or through others, is rejected, even if
   no letter uses it.
5. The font draws what I drew, and each imported letter has exactly the pixels and advance that its BDF
   gives, on the baseline. Cropping, renumbering, subsetting and saving never move a pixel.
6. I'm told of every character that the font lacks, and of none that it has.
7. A run that fails never damages a file, and a damaged font is refused rather than drawn wrongly.
8. No run replaces a file of mine that holds anything but a font, and none replaces its own input.
9. A source gives the same font, byte for byte, whether its lines end in LF, CR LF or CR, in any mix.
10. No BDF is built that's cut off before the end of its ENDFONT, or in which a second font begins. But
    STARTFONT is looked for only in a line's first word. So if a file stops later in a line, with no
    line ending, a second font that's joined to it can go unnoticed, and so can the cut.
11. No BDF is built in which a glyph has two codes, advances or boxes.
12. A row that a blank line separates from its letter or shape never becomes ink.
13. Subsetting a subset again, with the same strings, gives the same file, byte for byte.

## Other rules

### Strings
- Text is matched by code point and never normalized, as on a small device. An e followed by U+0301
  needs both of those characters, even if the font has é.
- A line's LF or CR LF, and a byte-order mark at the start of a file, aren't characters of a string.
  Everything else is, including a lone CR, and tabs and spaces at the ends. There are no escapes or
  comments.
- A `--keep` or a TEXT argument is split into lines too, but it isn't a file, so a U+FEFF at its start
  is a character.
- `render` grows its picture to show ink that's outside the line, and doesn't wrap long lines.

### Subsets
- A subset doesn't depend on the order of the strings.
- Look-alike letters share a glyph if each is kerned as the other is with every kept letter, on both
  sides, whatever their classes are called. A class that's left with no glyph goes, and so do its pairs
  in the summary. Classes aren't merged otherwise.
- A part is never kerned, so a glyph that's only kept as a part shares with any look-alike. Parts count
  as the same even if their own letters are kerned differently.
- `subset` compares another tool's bitmaps as they're stored, so the same pixels with other blank edges
  or padding bits aren't shared. `build` never writes either.

### Sources
- Only the first mistake in a source is reported.
- A name can be defined once, and a pair of classes kerned once. More `left` or `right` lines for a
  class add to it.
- Rows and `use`, `offset` and `advance` lines belong to the last `letter` or `shape` above them, even
  after a `left`, a `kern` or any other such line. A line with a form feed isn't blank.
- A drawing that ends to the left of its origin has an advance of 0, unless one is given.
- An import may be any file that can be read, even outside the source's folder.
- A `baseline` in a source with no imports does nothing. An ascent that stands in for it isn't held to
  0 to 128. A height that's worked out has to be from 1 to 128, or it's a mistake on the first import's
  line. For a BDF that's built by itself, that's line 1.

### BDFs
- A BDF may begin with a byte-order mark. It needs an ascent and a descent even if they aren't used.
- A glyph that's replaced or skipped may have a negative advance, but has to be well formed.
- FONT and BITS_PER_PIXEL are ignored below the header. They're read as properties are, so quotes, and
  spaces around a field, don't count. A FONT line whose registry field is empty is taken for Unicode,
  and a BITS_PER_PIXEL that's no whole number for gray.
- SIZE, FONTBOUNDINGBOX and the properties for the ascent, the descent and the character set are read
  between and below the glyphs too, just as in the header.
- A BDF's numbers have to be whole and fit in 64 bits, and a BBX's w and h can't be negative. But an
  ENCODING of any size is only skipped, and a number that isn't used, such as the point size, may have
  a fraction.
- After BITMAP, a line is a row if it's one word or begins with a word of hex digits, apart from
  COMMENT and the keywords that end a glyph. A BITMAP outside any glyph is refused, since it's a letter
  that has lost its STARTCHAR.

### Saving
- `--out` is refused if it's a file that can't be read, even an empty one. It's looked at just before
  it's written, so a mistake in an input is reported first.
- /dev/stdout and /dev/stderr, also as /dev/fd/N or /proc/self/fd/N, are streams even if the shell has
  sent them to a file. Any other link to that file is judged by what the file holds.
