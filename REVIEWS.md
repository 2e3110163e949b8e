# Reviews

## 2027-01-07, at fba7f78: no bug found

Tried on the built program:
- 6,000 generated sources with imports, look-alikes, nested parts, kerning, odd characters and mixed
  line endings, against a new model and a new reader of FORMAT.md. Pixels, advances, parts, kerning,
  lacking characters and the fewest glyphs all agreed. Subsetting again gave the same bytes.
- Each of those fonts with bytes changed and its checksum mended, and each source or BDF with one word
  changed. Nothing panicked. example/tiny.bdf was refused at every cut before the end of its ENDFONT.
- Links, hard links, pipes, a full output, a limit on file size, folder names that aren't UTF-8,
  a source that imports itself, `build | subset | render`, and arguments that look like options.
- 65,535 letters that are all alike or differ in one row, 30,000 of 64 by 64, every Unicode character
  on one glyph, parts 65,000 deep, and 50 MB of strings. No run took 2 s.

### For the owner to decide
README.md or NOTES.md allows each of these, but each could hurt. All exit with 0 and give no warning.

1. **A divider becomes ink.** Put a blank line and `##########` below a letter that has only `use`
   lines. The letter gains a bar 10 pixels wide, and its advance becomes 10. Should a row after a
   blank line be refused, or warned of?
2. **A BDF that names its character set only in its FONT line is read as Unicode.** With
   `FONT -Misc-...-KOI8-R` and no CHARSET_REGISTRY, the glyph with ENCODING 244, which is Cyrillic Т,
   becomes ô. Should the FONT line count?
3. **Two BDFs in one file aren't noticed.** After `cat a.bdf b.bdf`, all of b's letters are left out.
   If a.bdf was cut off between two glyphs, and none of those before the cut is in b, it's built
   despite the cut, together with b, and with b's ascent. Should a second STARTFONT be refused?
4. **A file of mine can be replaced in two ways.** One is a text file that begins with `BFNT`, such as
   `BFNT loader notes`. The other is a file that another program creates at `--out` during the save,
   which I hit at the first try with a font of 16 MB.

These only cost flash, and are NOTES.md's open questions. Both behave as it says: A and Α stay apart
if just one is kerned with a kept letter, or if another tool gave them different padding bits.

Without `--` before them, `render` doesn't draw `-h`, which prints help, or `-help` and `-ascii`, which
it refuses. That seems fair, but README.md mentions only arguments with two dashes.
