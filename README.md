# bitfont

Builds binary bitmap fonts for small displays, and cuts them down to the characters that a product
needs, with their accents and kerning intact.

Build it with `stet build`, which writes tmp/main. Then try the example:

    cp tmp/main tmp/bitfont && PATH="$PWD/tmp:$PATH"
    bitfont build example/panel.txt -o tmp/panel.font
    bitfont subset tmp/panel.font example/en.txt example/fr.txt --keep 0123456789 -o tmp/kettle.font
    bitfont render tmp/kettle.font 'Thé prêt'
    bitfont missing tmp/panel.font example/de.txt

```
▄▄▄▄▄ ▄     ▄▀               ▄▀▀▄
  █   █▄▄   ▄▄     ▄▄▄  ▄ ▄▄  ▄▄  ▄█▄
  █   █  █ █▄▄█    █  █ █▀   █▄▄█  █
  █   █  █ ▀▄▄▄    █▄▄▀ █    ▀▄▄▄  ▀▄
                   █
U+00DF	ß	example/de.txt:2
```

| Command | What it does |
|-|-|
| `build SOURCE -o FONT` | Compiles letters drawn as text into a font file, which [FORMAT.md](FORMAT.md) describes. |
| `subset FONT STRINGS... -o FONT` | Keeps the characters in the STRINGS files and in each `--keep TEXT`. It warns of any that the font lacks. |
| `render FONT [TEXT...]` | Draws each TEXT, or each line of standard input. `--ascii` draws pixels as `#` and `.`. A character that the font lacks is drawn as a box, with a warning. |
| `missing FONT STRINGS...` | Lists each character that the font lacks, and where it's first used. It exits with 1 if there are any. |

A STRINGS file is UTF-8, with one string on each line. Every command exits with 2 on an error.

## Drawing a font

    height 7            // The line's height in pixels.

    letter T
      offset 0 2        // Moves the drawing. x grows to the right, and y downward.
      ###.
      .#..
      .#..
      .#..
      .#..

    letter o U+043E     // One glyph for two characters. Any character can be written by its code.
      offset 0 4
      .#..
      #.#.
      .#..

    letter U+0020
      advance 2         // How far the pen moves.

    shape acute         // A part that no character stands for.
      .#
      #.

    letter ó
      use o             // A letter or a shape, which may be defined later and have parts of its own.
      use acute 1 1     // Moved by x and y.

    left overhang T     // A class for the first letter of a pair,
    right round o       // and one for the second.
    kern overhang round -1

- Rows begin at the top of the line, and blank edges are cropped away. A glyph may have both rows and
  parts. Its `offset` moves only the rows.
- With no `advance`, the pen moves to the right edge of the rows, or if there are none, as far as
  for the first part.
- A letter can be in one left class and one right class. It doesn't take its parts' classes.
- The file's fields limit a font to 65,535 glyphs, 255 classes a side, and a height of 128. A glyph
  can have 255 parts, an advance of 255, and ink up to 127 pixels from its origin. Offsets and kerning
  go from -127 to 127. A source that goes past a limit is refused.

## What's proved, and what's tested

Proved, for every font once it's in memory:
- A subset has exactly the wanted characters that the full font has. Any text made of them is drawn
  with the same pixels and the same width in both fonts. Making a subset can't panic.
- Every glyph in a subset is a kept character's, or a part of one, however indirectly.
- No font has a glyph that's assembled from itself, or a part that doesn't exist.
- For text that a font can draw, the renderer lights exactly the pixels that src/meaning.stet
  defines: each letter's drawing and parts, placed by the advances and the kerning.
- Given a font and some characters, the list of lacking ones has just those that the font lacks.
- No file, however damaged, makes the font reader panic.

Checked on every run: a font is only saved if its bytes read back as the same font.

Only tested:
- Compiling a source, which includes cropping and reporting loops. Generated fonts are taken from
  source to subset, and compared with a plain model.
- The file's layout, that a damaged file is refused, that unneeded kerning classes are dropped, and
  that a subset's file is never larger than the full font's.
- That drawing finishes without a panic, which the proofs about pixels assume.
- Finding the characters in the strings, printing pixels in the terminal, and the command line.
- That a crash or a failing disk leaves the old font or the new one.
