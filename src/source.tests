import ./parsing { verdict_of }

test "every kind of line in a definition" {
  text = """
    // A sample.
    height 3

    letter / U+2044  // A slash doesn't begin a comment.
      advance 4
      offset -1 2
      .#
      #.
    shape wide_slash
      use /
      use wide_slash 1 -127
    """
  slash = Definition {
    line: 4,
    names: [:letter('/'), :letter('\u{2044}')],
    advance: 4,
    ink: :drawn(Drawing { rows: [".#", "#."], offset: (-1, 2) }),
  }

  wide_slash = Definition {
    line: 9,
    names: [:shape("wide_slash")],
    parts: [
      Use { line: 10, name: :letter('/'), dx: 0, dy: 0 },
      Use { line: 11, name: :shape("wide_slash"), dx: 1, dy: -127 },
    ],
  }

  expect parse(text) == Source { height: 3, definitions: [slash, wide_slash] }
}

test "a source that imports needs no height" {
  imports: List<Import> = [Import { line: 1, file: "a.bdf" }, Import { line: 3, file: "/b//c" }]
  expect parse("import a.bdf // Latin\nbaseline 0\nimport /b//c") == Source { baseline: 0, imports }
}

test "a file from Windows reads the same" {
  expect parse("\u{feff}height 3\r\nletter a\r\n\t#\r\n") == parse("height 3\nletter a\n#")
}

table Ending | text: Str {
  lf         | "\n"
  crlf       | "\r\n"
  cr         | "\r"
}

table Content | text: Str {
  blank       | ""
  spaces      | " \t"
  comment     | "// letter c"
  row         | "#."
  noted_row   | ".# // note"
  letter      | "letter b"
  part        | "use a 1 0"
  mistake     | "nonsense"
}

// A Source has the number of each definition's line, so this compares those too.
test "any mix of line endings reads as LF does" (lines: List<(Ending, Content)>) {
  var plain = "height 2\nletter a", mixed = "{each("", "\u{feff}")}{plain}"
  for (ending, content) in lines {
    // A CR and then an LF would be one ending, and not two with a blank line between them.
    mixed.add(if mixed.ends_with("\r") and ending == :lf { "\r\n" } else { ending.text })
    mixed.add(content.text)
    plain.add("\n{content.text}")
  }

  expect complaint(mixed) == complaint(plain)
  if complaint(plain) == "accepted" { expect parse(mixed) == parse(plain) }
}

table Line | text: Str       | role: Role {
  empty    | ""              | :blank
  spaces   | " \t "          | :blank
  comment  | "  // ##"       | :other
  part     | "use a"         | :other
  class    | "left tall a"   | :other
  row      | "##"            | :row
  noted    | " .. // letter" | :row
  letter   | "letter a"      | :heading
  shape    | "shape a_b"     | :heading
}

type Role = blank | heading | row | other

test "a row is ink just if no blank line is between it and its letter or shape" (rest: List<Line>) {
  lines = [Line.shape] + rest
  text = "{lines.map(line => line.text).join(each("\n", "\r\n", "\r"))}\nheight 1"
  var row_counts = List<Int>()
  for at, line in lines {
    if line.role == :heading { row_counts.push(0) }
    if line.role != :row { continue }

    heading = try lines[..at].find_last_where(above => above.role == :heading)
    if lines[..at].find_last_where(above => above.role == :blank) is some(blank)
        and blank > heading {
      name = try lines[heading].text.cut(' ').1
      expect complaint(text)
        == "{at + 1}: blank line {blank + 1} separates this row from `{name}`, and comments begin with //"
      return
    }

    row_counts[row_counts.size - 1] += 1
  }

  expect parse(text).definitions.map(definition => Int(definition.drawing().rows.size))
    == row_counts
}

test "only rows have to come before a blank line" {
  spaced = parse("height 1\nletter a\n#\n\nuse b\n\noffset 1 2\n\nadvance 3").definitions[0]
  expect spaced.parts.size == 1 and spaced.drawing().offset == (1, 2) and spaced.advance == 3
}

fn complaint(text: Str) -> Text {
  verdict_of(() => { _ = parse(text) })
}

test complaint {
  ""                                 => "1: the font has no `height` line"
  "height"                           => "1: expected `height ROWS`"
  "height 0"                         => "1: `0` isn't a whole number from 1 to 128"
  "height 129"                       => "1: `129` isn't a whole number from 1 to 128"
  "height 128"                       => "accepted"
  "height 1\nheight 1"               => "2: `height` was already given"
  "baseline 3"                       => "1: the font has no `height` line"
  "baseline"                         => "1: expected `baseline ROWS`"
  "baseline -1"                      => "1: `-1` isn't a whole number from 0 to 128"
  "baseline 129"                     => "1: `129` isn't a whole number from 0 to 128"
  "baseline 128\nbaseline 128"       => "2: `baseline` was already given"
  "import"                           => "1: expected `import FILE`"
  "import my font.bdf"               => "1: expected `import FILE`"
  "letter"                           => "1: expected `letter CHARACTER...`"
  "letter ab"                        => "1: `ab` isn't one character, or a code such as U+00E9"
  "shape a b"                        => "1: expected `shape NAME`"
  "shape é"                          => "1: `é` names a letter, so a shape needs a longer name"
  "left round"                       => "1: expected `left CLASS CHARACTER...`"
  "right round oe"                   => "1: `oe` isn't one character, or a code such as U+00E9"
  "kern a b"                         => "1: expected `kern LEFT RIGHT PIXELS`"
  "kern a b 0.5"                     => "1: `0.5` isn't a whole number from -127 to 127"
  "glyph a"                          => "1: `glyph` isn't a keyword or a row of pixels"
  "##"                               => "1: this belongs below a `letter` or a `shape` line"
  "advance 1"                        => "1: this belongs below a `letter` or a `shape` line"
  "offset 0 0"                       => "1: this belongs below a `letter` or a `shape` line"
  "use a"                            => "1: this belongs below a `letter` or a `shape` line"
  "letter a\nadvance"                => "2: expected `advance PIXELS`"
  "letter a\nadvance 256"            => "2: `256` isn't a whole number from 0 to 255"
  "letter a\nadvance 1\nadvance 1"   => "3: `advance` was already given"
  "letter a\noffset 1"               => "2: expected `offset X Y`"
  "letter a\noffset 1 1\noffset 1 1" => "3: `offset` was already given"
  "letter a\nuse b 1"                => "2: expected `use NAME [X Y]`"
  "letter a\nuse b 0 -128"           => "2: `-128` isn't a whole number from -127 to 127"
  "letter a\nuse U+D800"             => "2: `U+D800` isn't one character, or a code such as U+00E9"
  "letter a\n##\n#"                  => "3: this row is 1 wide, but the first is 2"
  "letter a\n##\n\n#####"            => "4: blank line 3 separates this row from `a`, and comments begin with //"
  "height 1\n\n#####"                => "3: this belongs below a `letter` or a `shape` line"
  "height 1\nletter a\n\u{c}\n#"     => "accepted"
  "letter a\n#x"                     => "2: a row of pixels has only # and ., and a comment begins with //"
  "letter a\n# #"                    => "2: a row of pixels has only # and ., and a comment begins with //"
}
