// The errors, warnings and summaries that go to standard error.
part of main

// Ends the run with exit code 2.
data Failure { message: Text }

fn failure_in(file: cli.File, mistake: Mistake) -> Failure {
  Failure { message: "{mistake.file else file.text()}:{mistake.line}: {mistake.message}" }
}

fn summary(font: Font, size: Int) -> Text {
  pair_count = font.kerning.rows.sum(row => row.count(pixels => pixels != 0))
  [
    font.characters.size.with_noun("character", "characters"),
    font.glyphs.size.with_noun("glyph", "glyphs"),
    pair_count.with_noun("kerning pair", "kerning pairs"),
    size.with_noun("byte", "bytes"),
  ].join(", ")
}

fn warn_of(lacking: [Char]) {
  if lacking.is_empty() { return }
  spellings = lacking.map(character => characters.spelling_of(character)).join(" ")
  io.print_error("bitfont: warning: the font lacks {spellings}")
}

// A file that's imported twice still gets one warning.
fn warn_of_skipped(imported: [Imported]) {
  for file, count in Map.of(imported, each => (each.file, each.font.skipped_count)) {
    if count == 0 { continue }
    glyphs = count.with_noun("glyph", "glyphs")
    io.print_error("bitfont: warning: {file}: skipped {glyphs} with no Unicode character")
  }
}
