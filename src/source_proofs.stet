// The terms that the source parser's proofs use. In them, lines are counted from 0.
part of source

spec fn is_blank(line: Str) -> Bool {
  every byte in line.bytes { byte is ' ' | '\t' }
}

// Whether some blank line above line `at` has no `letter` or `shape` line between it and that one.
spec fn is_set_off(lines: [Str], at: Int) -> Bool {
  any blank, line in lines {
    blank < at and is_blank(line) and every between, other in lines {
      if blank < between < at { keyword_of(other) is not "letter" | "shape" }
    }
  }
}

// Whether no row of pixels in the first `count` lines is set off from its letter or shape.
spec fn has_no_divider(lines: [Str], count: Int) -> Bool {
  every at, line in lines {
    if at < count and (keyword_of(line).starts_with("#") or keyword_of(line).starts_with(".")) {
      not is_set_off(lines, at)
    }
  }
}
