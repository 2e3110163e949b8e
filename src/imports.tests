import ./compile { compile }
import ./font { Font }
import ./parsing { verdict_of }
import ./render { drawn }
import ./sample_bdfs { bdf_of, glyph }
import ./source { parse }

// Its first glyph begins on line 4, and that glyph's DWIDTH is on line 7.
fn font_of(glyphs: [Text], ascent: Int = 2, descent: Int = 1) -> Text {
  bdf_of(["FONT_ASCENT {ascent}", "FONT_DESCENT {descent}"], glyphs)
}

// An import's name is its position among `files`.
fn built(text: Str, files: [Text]) -> Font {
  parsed = parse(text)
  imported = parsed.imports.map(
    each => Imported(each.file, files[each.file.to_int() else panic("a number")])
  )
  compile(parsed, imported)
}

fn complaint(text: Str, files: [Text]) -> Text {
  verdict_of(() => { _ = built(text, files) })
}

test "imports share the first one's baseline, or the one that's given" {
  files = [
    font_of([glyph('a', 2, "1 1 0 0", "8")]),
    font_of([glyph('b', 3, "2 2 1 -1", "bf 7F")], 1, 2),
  ]
  expect drawn(built("import 0\nimport 1", files), "ab") == ".....\n#..#.\n....#\n"
  expect drawn(built("import 1\nimport 0", files), "ab") == "#..#.\n....#\n.....\n"
  expect drawn(built("import 0\nbaseline 1\nimport 1", files), "ab") == "#..#.\n....#\n"
  expect drawn(built("import 0\nheight 4\nletter c\n#", files), "ac") == "..#\n#..\n...\n...\n"
}

test "a letter of the source wins, and then the first import, in parts and classes too" {
  files = [
    font_of([glyph('a', 1, "1 1 0 0", "80"), glyph('b', 2, "1 1 0 0", "80")]),
    font_of([glyph('b', 9, "1 1 0 1", "80"), glyph('c', 2, "1 1 0 -1", "80")]),
  ]

  own = "letter z a\n##.\nletter d\nuse b\nuse a\nleft l c\nright r b\nkern l r -1\n"
  font = built(each("{own}import 0\nimport 1", "import 0\nimport 1\nimport 0\n{own}"), files)
  expect drawn(font, "adcb") == "##.##...\n...#..#.\n.....#..\n"
  expect font.glyphs.size == 4 and font.characters.size == 5
  expect complaint("import 0\nletter a\nuse a", files) == "2: `a` is assembled from itself: a -> a"
}

fn verdict(advance: Int, box: Str, rows: Str) -> Text {
  files = [font_of([glyph('a', advance, box, rows)]), font_of([glyph('a', 0, "0 0 0 0")])]

  // A glyph that's replaced is held to no limit.
  expect complaint("import 0\nletter a\n#", files) == "accepted"
  expect complaint("import 1\nimport 0", files) == "accepted"
  complaint("import 0", files)
}

const too_far = "0:4: `a` has ink more than 127 pixels from its origin"

test verdict {
  255, "0 0 0 0", ""                                => "accepted"
  256, "0 0 0 0", ""                                => "0:7: `a` has an advance of 256, which isn't from 0 to 255"
  -1, "0 0 0 0", ""                                 => "0:7: `a` has an advance of -1, which isn't from 0 to 255"
  0, "2 1 127 0", "8"                               => "accepted"
  0, "2 1 127 0", "4"                               => too_far
  0, "2 1 -128 0", "4"                              => "accepted"
  0, "2 1 -128 0", "8"                              => too_far
  0, "1 2 0 128", "0 8"                             => "accepted"
  0, "1 2 0 128", "8 0"                             => too_far
  0, "1 2 0 -127", "8 0"                            => "accepted"
  0, "1 2 0 -127", "0 8"                            => too_far
  0, "404 1 -400 0", "{"0".repeat(100)}F"           => "accepted"
  0, "2 1 {Int.max_value()} {Int.min_value()}", "3" => "accepted"
  0, "2 1 {Int.max_value()} {Int.min_value()}", "4" => too_far
  0, "{Int.max_value()} 0 0 0", ""                  => "accepted"
}

test "a height that's worked out has a line's limits" {
  expect built("import 0", [font_of([], 130, -2)]).height == 128
  expect built("import 0\nbaseline 0", [font_of([], 200, 1)]).height == 1
  expect built("import 0\nheight 9", [font_of([], 200, 1)]).height == 9

  (ascent, descent) = each((0, 0), (128, 1), (Int.max_value(), Int.max_value()))
  expect complaint("\nimport 0", [font_of([], ascent, descent)])
    == "2: 0 makes the height {i128(ascent) + descent}, which isn't from 1 to 128"
}
