// The terms that the BDF parser's proofs use. In them, lines are counted from 0.
part of bdf

// Whether no line in from..to begins with the keyword.
spec fn is_absent(keyword: Str, lines: [Str], from: Int, to: Int) -> Bool {
  every at, line in lines {
    if from <= at < to { keyword_of(line) != keyword }
  }
}

// Whether line `at` is in the glyph that begins on line `start`.
spec fn is_in_glyph(lines: [Str], start: Int, at: Int) -> Bool {
  0 <= start < at <= lines.size
    and keyword_of(lines[start]) == "STARTCHAR"
    and is_absent("ENDCHAR", lines, start, at)
    and is_absent("ENDFONT", lines, 0, at)
}

// Whether no glyph has a second code, advance or box in the first `count` lines.
spec fn repeats_nothing(lines: [Str], count: Int) -> Bool {
  every at, line in lines {
    if at < count and keyword_of(line) is "ENCODING" | "DWIDTH" | "BBX" {
      every start in 0..at {
        if is_in_glyph(lines, start, at) { is_absent(keyword_of(line), lines, start, at) }
      }
    }
  }
}

// Whether at most one font begins in the first `count` lines.
spec fn has_one_start(lines: [Str], count: Int) -> Bool {
  every at, line in lines {
    if at < count and keyword_of(line).ends_with("STARTFONT") {
      every above in 0..at { not keyword_of(lines[above]).ends_with("STARTFONT") }
    }
  }
}

// Whether the parser knows what it has to of the first `count` lines: if a font has begun or ended
// in them, and which of a code, an advance and a box they've given to a glyph that's still open.
spec fn Parser.remembers(self, lines: [Str], count: Int) -> Bool {
  @has_begun == (any at, line in lines { at < count and keyword_of(line).ends_with("STARTFONT") })
    and @has_ended == not is_absent("ENDFONT", lines, 0, count)
    and every start in 0..count {
      if is_in_glyph(lines, start, count) {
        @glyph is some(glyph)
          and (glyph.code is not none or is_absent("ENCODING", lines, start, count))
          and (glyph.advance is not none or is_absent("DWIDTH", lines, start, count))
          and (glyph.bounds is not none or is_absent("BBX", lines, start, count))
      }
    }
}
