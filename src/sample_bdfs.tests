// Writes small BDFs for the tests. import_model.tests has a writer of its own, as it's a model.

// `header` begins on line 2, and the glyphs follow it.
pub fn bdf_of(header: [Text], glyphs: [Text]) -> Text {
  start: List<Text> = ["STARTFONT 2.1"]
  (start + header + glyphs + ["ENDFONT\n"]).join("\n")
}

// With no character, its ENCODING is -1, and with no advance, it has no DWIDTH. `rows` has a word
// for each row.
pub fn glyph(character: Char?, advance: Int?, box: Str, rows: Str = "") -> Text {
  code = character.map(c => Int(c)) else -1
  var lines: List<Text> = ["STARTCHAR c{code}", "ENCODING {code}", "SWIDTH 500 0"]
  if advance is some(pixels) { lines.push("DWIDTH {pixels} 0") }
  lines.extend(["BBX {box}", "BITMAP"])
  for row in rows.words() { lines.push(row) }
  lines.push("ENDCHAR")
  lines.join("\n")
}

// The number of the one line that reads just so.
pub fn line_of(text: Str, wanted: Str) -> Int {
  lines = text.lines()
  expect lines.count(line => line == wanted) == 1
  1 + (lines.find_where(line => line == wanted) else panic("it was counted"))
}

pub const example_bdf: Str = embed "../example/tiny.bdf"

// A header with all that a font editor would write, and an ascent of 5.
pub fn full_header(registry: Str, encoding: Str, glyph_count: Int) -> List<Text> {
  [
    "COMMENT A small sample",
    "FONT -Misc-Sample-Medium-R-Normal--7-70-75-75-P-40-{registry}-{encoding}",
    "SIZE 7 75 75",
    "FONTBOUNDINGBOX 10 8 -1 -2",
    "STARTPROPERTIES 4",
    "FONT_ASCENT 5",
    "FONT_DESCENT 2",
    "CHARSET_REGISTRY \"{registry}\"",
    "CHARSET_ENCODING \"{encoding}\"",
    "ENDPROPERTIES",
    "CHARS {glyph_count}",
  ]
}
