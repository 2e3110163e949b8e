# bitfont

A small display has room for only the letters that its screens use. `bitfont` builds a binary bitmap
font from letters that you draw as text, or from a BDF font. Then it cuts that font down to the
characters in your product's strings, and keeps their accents and kerning intact.

## A first run

Build the program in this folder, and put it on your PATH:

    stet build && cp tmp/main tmp/bitfont && PATH="$PWD/tmp:$PATH"

First compile the example's drawings into a full font. Below, `$` marks what you type.

```console
$ bitfont build example/panel.txt -o tmp/panel.font
93 characters, 94 glyphs, 4 kerning pairs, 1,946 bytes
```

Then cut it down to a kettle's English and French strings, and the digits. This is the font to ship.

```console
$ bitfont subset tmp/panel.font example/en.txt example/fr.txt --keep 0123456789 -o tmp/kettle.font
from  93 characters, 94 glyphs, 4 kerning pairs, 1,946 bytes
to    30 characters, 35 glyphs, 1 kerning pair, 722 bytes
```

You can see how a string will look in it:

```console
$ bitfont render tmp/kettle.font 'Thé prêt'

▄▄▄▄▄ ▄     ▄▀               ▄▀▀▄
  █   █▄▄   ▄▄     ▄▄▄  ▄ ▄▄  ▄▄  ▄█▄
  █   █  █ █▄▄█    █  █ █▀   █▄▄█  █
  █   █  █ ▀▄▄▄    █▄▄▀ █    ▀▄▄▄  ▀▄
                   █
```

Before you add a language, check whether the full font has its characters. This one lacks the ß on
line 2 of the German strings:

```console
$ bitfont missing tmp/panel.font example/de.txt
U+00DF	ß	example/de.txt:2
```

## Commands

| Command | What it does |
|-|-|
| `build SOURCE -o FONT` | Compiles letters drawn as text, or a BDF, into a font file, which [FORMAT.md](FORMAT.md) describes. |
| `subset FONT STRINGS... -o FONT` | Keeps the characters in the STRINGS files and in each `--keep TEXT`, and stores look-alikes once. It warns of any that the font lacks, but still writes the font and exits with 0. |
| `render FONT [TEXT...]` | Draws each TEXT, or each line of standard input. `--ascii` draws pixels as `#` and `.`. A character that the font lacks is drawn as a box, with a warning. |
| `missing FONT STRINGS...` | Lists each character that the font lacks, and where it's first used. It exits with 1 if there are any. |

A TEXT may begin with dashes, as `-5` and `--:--` do. But `render` takes two dashes and an ASCII letter
for an option, and refuses one that it doesn't have. After `--`, every argument is text.

A STRINGS file is UTF-8, with one string on each line. Summaries and warnings go to standard error, and
every command exits with 2 on an error.

`-o` replaces a file only if it's empty or begins with `BFNT`, as every font does, even a damaged one.
It refuses any other file, one that it can't read, and any of the command's inputs or imports, whether
they're named directly or through a link. Pipes, terminals, /dev/null and /dev/stdout are written
without being read.

## Limits to know of

- An empty STRINGS file passes `missing`, and gives an empty subset with no warning. Only the summary
  shows that the font has 0 characters.
- A source that's a link imports from the link's folder, and not from the real file's.
- The summary damages a font that's written to the same stream, as with `-o /dev/stderr` or
  `-o /dev/stdout 2>&1`.
- `render` doesn't draw `-h`, `-help` or `-ascii` unless `--` comes first. It prints its help for the
  first, and refuses the other two.
- In a BDF, STARTFONT is looked for only in a line's first word. So if a file stops later in a line,
  with no line ending, a second font that's joined to it can go unnoticed, and so can the cut.

## Look-alikes

`subset` stores look-alikes, such as Latin A, Greek Α and Cyrillic А, as one glyph. Two letters or
shapes are look-alikes if they have the same advance, the same pixels of their own in the same places,
and the same parts in the same order at the same offsets. Parts that are look-alikes count as the
same, but a letter that's drawn whole is no look-alike of one that's assembled.

- Look-alikes stay apart if they're kerned differently with some kept letter, so that no spacing
  changes. To let them share, put them in the same classes.
- The summary counts a shared glyph once, and each of its characters. Keeping А doesn't keep A.
- `build` stores every glyph that it's given.

## Drawing a font

    height 7            // The line's height in pixels.

    letter T
      offset 0 2        // Moves the drawing. x grows to the right, and y downward.
      ###.
      .#..
      .#..
      .#..
      .#..

    letter o U+043E     // One glyph for two characters. Any character can be written by its code.
      offset 0 4
      .#..
      #.#.
      .#..

    letter U+0020
      advance 2         // How far the pen moves.

    shape acute         // A part that no character stands for.
      .#
      #.

    letter ó
      use o             // A letter or a shape, which may be defined later and have parts of its own.
      use acute 1 1     // Moved by x and y.

    left overhang T     // A class for the first letter of a pair,
    right round o       // and one for the second.
    kern overhang round -1

- A line ends with LF, CR LF or a lone CR, in any mix.
- Rows begin at the top of the line, and blank edges are cropped away. A glyph may have both rows and
  parts. Its `offset` moves only the rows.
- A row is refused if there's a blank line anywhere between it and its `letter` or `shape` line. A line
  of only spaces or tabs is blank, but one with a comment isn't. `use`, `offset` and `advance` may
  follow a blank line.
- A divider such as `##########` with no such blank line above it is still a row. Begin it with `//`.
- With no `advance`, the pen moves to the right edge of the rows, or if there are none, as far as
  for the first part.
- A letter can be in one left class and one right class. It doesn't take its parts' classes.
  Characters that share a glyph share its classes, so naming one of them puts them all in.
- The file's fields limit a font to 65,535 glyphs, 255 classes a side, and a height of 128. A glyph
  can have 255 parts, an advance of 255, and ink up to 127 pixels from its origin. Offsets and kerning
  go from -127 to 127. A source that goes past a limit is refused.
- Parts may nest to any depth. [FORMAT.md](FORMAT.md) says what that costs a device.

## Building on a BDF font

A source can import the letters of BDF fonts, and add its own. This is example/icons.txt:

    import tiny.bdf     // Found from this file's folder.
    baseline 6          // One row more than its ascent, to make room for accents.

    letter ♥
      offset 0 2
      ##.##.
      #####.
      .###..
      ..#...

    shape acute
      .#
      #.

    letter ó
      use o             // An imported letter.
      use acute 1 0

    left overhang T
    right round o
    kern overhang round -1

Build it, and draw some imported letters beside its own:

```console
$ bitfont build example/icons.txt -o tmp/icons.font
6 characters, 7 glyphs, 1 kerning pair, 185 bytes
$ bitfont render tmp/icons.font --ascii 'Tojó ♥'
...........#.........
###....#..#..........
.#.............##.##.
.#..#..#..#....#####.
.#.#.#.#.#.#....###..
.#..#..#..#......#...
.......#.............
......#..............
```

You can also build a BDF by itself, which is the same as a source with only that import:

```console
$ bitfont build example/tiny.bdf -o tmp/tiny.font
4 characters, 4 glyphs, 0 kerning pairs, 116 bytes
```

- `import FILE` takes one word. Unless it's absolute, it's found from the source's folder. A file that
  can't be read, or isn't a BDF, is a mistake on that line.
- A `letter` of yours replaces an imported one, wherever it stands. Among imports, the first that has
  the character wins. `use`, `left` and `right` always mean the winner, so a replacement that uses its
  own character is a loop. A replaced glyph isn't in the font, and is held to no limit.
- All imports share one baseline. `baseline ROWS`, from 0 to 128, gives the number of rows above it.
  The default is the first import's ascent. Your own rows still begin at the top of the line.
- With no `height`, the line's height is the baseline plus the first import's descent.

A BDF is known by its first word, `STARTFONT`. Its lines end as a source's do, and its comments and
properties needn't be UTF-8. Blank lines, and keywords that aren't named here, are ignored.

- Ascent and descent are FONT_ASCENT and FONT_DESCENT. Where one is absent, `FONTBOUNDINGBOX w h x y`
  gives it: h + y for ascent, and -y for descent.
- A glyph runs from STARTCHAR to ENDCHAR, and ENCODING is its code point. If that's no Unicode
  character, such as -1, the glyph is skipped, and one warning for the file counts those.
- Its advance is its DWIDTH, or else a DWIDTH above the first glyph.
- With `BBX w h x y`, h rows of hex digits follow BITMAP. The highest bit is the leftmost pixel, and
  bits past w are ignored. The left column is x pixels right of the pen, and the top row is the line's
  row baseline - y - h, counting from 0.

A BDF's header is what stands above its first glyph. Its character set is found like this:
- A CHARSET_REGISTRY that isn't empty always decides, with CHARSET_ENCODING. So adding one overrules a
  wrong name on the FONT line.
- Otherwise, if the header's FONT line has exactly 14 dashes, its last two fields stand for the
  registry and the encoding, as in `-Misc-Tiny Sans-Medium-R-Normal--7-70-75-75-P-30-KOI8-R`. The name
  may contain spaces. They're judged in the same way, and a refusal names the set and the FONT line.
- With any other FONT line, or none, the font is taken for Unicode.

`build` writes nothing, and names the BDF and the line, for:
- A character set other than ISO10646 or ISO8859-1.
- A gray font, whose SIZE has a fourth number other than 1, or whose header has a BITS_PER_PIXEL other
  than 1. One such line is enough, whatever the others say.
- No ascent or descent, no ENDFONT, a malformed number, or one character twice.
- A glyph with no ENCODING, advance, BBX, BITMAP or ENDCHAR, with too few or too many rows, or with a
  row that isn't hex or has fewer than w bits.
- A second ENCODING, DWIDTH or BBX in one glyph, even if it says the same, and even if the glyph is
  skipped or replaced. Ignored keywords may repeat, and in the header the last one counts.
- A second font in the file. That's any line after the opening STARTFONT whose first word ends in
  `STARTFONT`, such as `ENDFONTSTARTFONT`, even below ENDFONT. Import each font from its own file.
  Other text after ENDFONT is ignored.
- A letter with a negative advance, or past one of the limits above. Ink is measured after cropping.

A BDF that has lost some lines isn't noticed if what remains is well formed.

## What's proved, and what's tested

The compiler proves these rules for every input. The proofs about letters begin once a source, a font
or your strings have been parsed, and end before the result is written or printed.

- **A subset draws as the full font does.** It has just those characters of your strings and `--keep`s
  that the full font has, and any text made of them has the same pixels and width in both. Each letter
  keeps all of its parts, and letters that differ in a pixel or an advance never share a glyph.
- **A subset has nothing unused.** Each glyph is a kept letter or a part of one, and each kerning class
  changes the spacing of some pair.
- **No lacking character is overlooked.** `subset` warns of, and `missing` lists, just the characters
  of your strings that the font lacks.
- **`build` makes the font that you described.** It has just the letters that you drew or imported,
  with their pixels, advances and kerning and the line's height, as src/source_meaning.stet defines
  them. Nothing in it is assembled from itself, and no bitmap has a blank edge.
- **Some damaged inputs are never built.** A BDF is refused if no line's first word is ENDFONT, if two
  lines' first words end in STARTFONT, or if a glyph above ENDFONT has a second ENCODING, DWIDTH or
  BBX. A source is refused if a blank line separates a row from its letter or shape.
- **The renderer lights the right pixels** for any text that the font can draw, as src/meaning.stet
  defines them. Cutting a font down and drawing such a text finish without a crash, given enough
  memory and at most 2^40 characters in a line. No file, however damaged, crashes the font reader.
- **Only `--out` is written,** after a check that it's none of the inputs or imports. A regular file is
  first checked to be empty or to begin with `BFNT`, unless it's named as standard output or standard
  error, whose names are only tested. It isn't locked, so what another program writes there during the
  save is lost.

That a font's bytes read back as the same font isn't proved, but is checked before every save.

Everything else is only tested. That includes the rest of parsing sources and BDFs, that valid ones are
built without a crash, reading and writing font files, and refusing damaged ones. It includes that
look-alikes share a glyph wherever they can, that a subset is never larger than the full font, and that
cutting it again changes nothing. Splitting strings into lines, options, messages, exit codes and
printing are only tested too, as is that a crash or a failing disk leaves the old font or the new one.

The tests compare generated fonts with plain models, and draw from their files with a second reader
that was written from FORMAT.md. The scripts in test/ run the built program on this page's examples and
on fonts of 65,535 glyphs. To check it all, run `stet prove` and then `stet test --scripts`.
