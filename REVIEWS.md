# Reviews

## 2027-01-07, at fba7f78: no bug found

Tried on the built program:
- 6,000 generated sources with imports, look-alikes, nested parts, kerning, odd characters and mixed
  line endings, against a new model and a new reader of FORMAT.md. Pixels, advances, parts, kerning,
  lacking characters and the fewest glyphs all agreed. Subsetting again gave the same bytes.
- Each of those fonts with bytes changed and its checksum mended, and each source or BDF with one word
  changed. Nothing panicked. example/tiny.bdf was refused at every cut before the end of its ENDFONT.
- Links, hard links, pipes, a full output, a limit on file size, folder names that aren't UTF-8,
  a source that imports itself, `build | subset | render`, and arguments that look like options.
- 65,535 letters that are all alike or differ in one row, 30,000 of 64 by 64, every Unicode character
  on one glyph, parts 65,000 deep, and 50 MB of strings. No run took 2 s.

### For the owner to decide
README.md or NOTES.md allows each of these, but each could hurt. All exit with 0 and give no warning.

1. **A divider becomes ink.** Put a blank line and `##########` below a letter that has only `use`
   lines. The letter gains a bar 10 pixels wide, and its advance becomes 10. Should a row after a
   blank line be refused, or warned of?
2. **A BDF that names its character set only in its FONT line is read as Unicode.** With
   `FONT -Misc-...-KOI8-R` and no CHARSET_REGISTRY, the glyph with ENCODING 244, which is Cyrillic Т,
   becomes ô. Should the FONT line count?
3. **Two BDFs in one file aren't noticed.** After `cat a.bdf b.bdf`, all of b's letters are left out.
   If a.bdf was cut off between two glyphs, and none of those before the cut is in b, it's built
   despite the cut, together with b, and with b's ascent. Should a second STARTFONT be refused?
4. **A file of mine can be replaced in two ways.** One is a text file that begins with `BFNT`, such as
   `BFNT loader notes`. The other is a file that another program creates at `--out` during the save,
   which I hit at the first try with a font of 16 MB.

These only cost flash, and are NOTES.md's open questions. Both behave as it says: A and Α stay apart
if just one is kerned with a kept letter, or if another tool gave them different padding bits.

Without `--` before them, `render` doesn't draw `-h`, which prints help, or `-help` and `-ascii`, which
it refuses. That seems fair, but README.md mentions only arguments with two dashes.

## 2027-01-07, at 363ec15: no bug found

This looked where the review above didn't. Tried on the built program:
- Every Unicode character but NUL and LF through `--keep` and as a TEXT, and 40 option-like or odd
  values in each place that takes one. Byte-order marks, CRs and control characters in strings.
- About 40 odd paths for `-o` and imports, with `..`, `/./`, final slashes, and dangling or looping
  links. Closed, full and non-blocking standard streams, sockets and a terminal.
- 120 runs sent a signal at a random moment, and six saves of one file at once beside three readers.
  The file was always a whole font, and neighbors such as `o.font.tmp` were left alone.
- 9,523 cuts in chains of ever smaller subsets, from 2,500 tiny fonts full of look-alikes and equal
  classes. Each kept its looks and kerning, had the fewest glyphs, didn't grow, and was the same when
  cut again. All 512 ways for three names to use each other: just the loops were refused, and each
  message named a real one. example/tiny.bdf with each run of lines removed.
- 65,000 letters that differ only in their parts, position or classes, a BDF of 65,000 letters of
  48 by 48, and 20,000 imports, STRINGS files or `--keep`s. None took 3 s. Drawing a million lines
  took 8 s.

### For the owner to decide
README.md or NOTES.md allows each of these, but each could hurt. All exit with 0 and give no warning.

5. **A damaged BDF can give a letter another's pixels,** since the last of a repeated keyword counts.
   Delete lines 17 to 20 of example/tiny.bdf. The space is then drawn as T, and T is gone. Likewise, a
   merge conflict around `DWIDTH 4 0` and `DWIDTH 9 0` is built, markers and all, with 9. Should a
   keyword that's repeated in a glyph be refused?
6. **A gray BDF is built as noise if only `BITS_PER_PIXEL 4` says that it's gray,** and SIZE has three
   numbers. A T with `BBX 3 3 0 0` and the rows FFF0, 0F00 and 0F00 loses its stem. Should that
   keyword count?
7. **A source that's a link can import the wrong BDF.** With proj/s.txt linked to shared/s.txt, and a
   tiny.bdf in both folders, `build proj/s.txt` takes proj's. So one source gives two fonts. Should
   imports be found from the folder of the real file?
8. **Empty strings pass every check.** If an export fails and leaves an empty file, `subset` replaces
   the product's font with one of 0 characters, which only its summary shows, and `missing` exits
   with 0. Should `subset` warn when it keeps nothing?
9. **The summary can end up in the font.** `-o /dev/stderr 2>x.font` and `-o /dev/stdout >x.font 2>&1`
   both write a file that `render` refuses as damaged. Should the summary be left out there?

Two refusals are right, but their messages mislead:
- `CHARSET_REGISTRY "ISO8859-1"`, with no CHARSET_ENCODING, gets "the character set is ISO8859-1, and
  only ISO10646 and ISO8859-1 are Unicode".
- Building a BDF with a COMMENT above its STARTFONT gets "`COMMENT` isn't a keyword or a row of
  pixels".
