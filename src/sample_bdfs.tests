// Writes small BDFs for the tests. import_model.tests has a writer of its own, as it's a model.

// `header` begins on line 2, and the glyphs follow it.
pub fn bdf_of(header: [Text], glyphs: [Text]) -> Text {
  start: List<Text> = ["STARTFONT 2.1"]
  (start + header + glyphs + ["ENDFONT\n"]).join("\n")
}

// With no character, its ENCODING is -1, and with no advance, it has no DWIDTH. `rows` has a word
// for each row.
pub fn glyph(character: Char?, advance: Int?, box: Str, rows: Str = "") -> Text {
  code = character.map(c => Int(c)) else -1
  var lines: List<Text> = ["STARTCHAR c{code}", "ENCODING {code}", "SWIDTH 500 0"]
  if advance is some(pixels) { lines.push("DWIDTH {pixels} 0") }
  lines.extend(["BBX {box}", "BITMAP"])
  for row in rows.words() { lines.push(row) }
  lines.push("ENDCHAR")
  lines.join("\n")
}
