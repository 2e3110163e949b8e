// Reads the text that a font is drawn in, which README.md describes. Names are looked up later, by
// the compile module, so they can be used before they're defined.
part source_proofs

import ./characters
import ./font { LineHeight, max_reach }
import ./parsing { Mistake, keyword_of, with_plain_endings }

pub type Name = letter(Char) | shape(Text)

pub Name is Shown {
  fn text(self) -> Text {
    match self {
      :letter(character) => characters.spelling_of(character)
      :shape(name) => name
    }
  }
}

pub data Use { line: Int, name: Name, dx: i8, dy: i8 }

// A letter or a shape, with the lines below it, or else a letter that's imported.
pub data Definition {
  line: Int,
  names: List<Name>,
  advance: u8? = none,
  ink: Ink = :drawn(Drawing {}),
  parts: List<Use> = [],
} where names.size > 0

// A definition's own ink, apart from its parts'. An imported letter has the x and y of each pixel,
// since turning those into rows would slow down the build of a large BDF.
pub type Ink = drawn(Drawing) | imported(List<(i8, i8)>)

// Rows of # and ., and the `offset` that moves them.
pub data Drawing { rows: List<Text> = [], offset: (i8, i8)? = none }

pub spec fn Definition.has_ink(self, x: Int, y: Int) -> Bool {
  match @ink {
    :drawn(drawing) => drawing.has_ink(x, y)
    :imported(pixels) => has_pixel(pixels, x, y)
  }
}

pub spec fn Drawing.has_ink(self, x: Int, y: Int) -> Bool {
  (left, top) = @offset else (0, 0)
  @rows.get(y - top) is some(row) and row.bytes.get(x - left) == '#'
}

pub spec fn has_pixel(pixels: [(i8, i8)], x: Int, y: Int) -> Bool {
  any pixel in pixels { pixel.0 == x and pixel.1 == y }
}

// A `left` or a `right` line, which adds letters to a kerning class for that side of a pair.
pub data Membership { line: Int, class: Text, letters: List<Char> }

pub data Kern { line: Int, left_class: Text, right_class: Text, pixels: i8 }

pub data Import { line: Int, file: Text }

pub data Source {
  height: LineHeight? = none,
  baseline: Int? = none,
  imports: List<Import> = [],
  definitions: List<Definition> = [],
  left: List<Membership> = [],
  right: List<Membership> = [],
  kerns: List<Kern> = [],
}

pub fn parse(text: Str) -> Source fails Mistake {
  // A row that a blank line separates from its letter or shape never becomes ink.
  claim if succeeds {
    all_lines = with_plain_endings(text).lines()
    has_no_divider(all_lines, all_lines.size)
  }

  plain = with_plain_endings(text)
  lines = plain.lines()
  var source = Source {}, last_blank: Int? = none
  for index, line in lines {
    invariant has_no_divider(lines, index)
    invariant every at in 0..index {
      if is_blank(lines[at]) { last_blank is some(blank) and at < blank }
    }

    invariant if source.definitions.last() is some(definition) {
      1 <= definition.line <= index and keyword_of(lines[definition.line - 1]) is "letter" | "shape"
    }

    if line.bytes.all(byte => byte is ' ' | '\t') { last_blank = index + 1 }
    words = line.words().list()
    comment = words.find_where(word => word.starts_with("//")) else words.size
    if comment == 0 { continue }
    if words[0].starts_with("#") or words[0].starts_with(".") {
      source.read_row(index + 1, words[0], words[1..comment], last_blank)
    } else {
      source.read_keyword(index + 1, words[0], words[1..comment])
    }
  }

  if source.height is none and source.imports.is_empty() {
    fail Mistake { line: 1, message: "the font has no `height` line" }
  }

  source
}

fn Source.read_keyword(edit self, line: Int, keyword: Str, operands: [Str]) {
  match keyword {
    "height" => {
      [rows] = operands else fail expected(line, "height ROWS")
      if @height is not none { fail repeated(line, keyword) }
      @height = number(line, rows, 1, max_reach + 1)
    }
    "baseline" => {
      [rows] = operands else fail expected(line, "baseline ROWS")
      if @baseline is not none { fail repeated(line, keyword) }
      @baseline = number(line, rows, 0, max_reach + 1)
    }
    "import" => {
      [file] = operands else fail expected(line, "import FILE")
      @imports.push(Import { line, file })
    }
    "letter" => {
      if operands.is_empty() { fail expected(line, "letter CHARACTER...") }
      names = operands.map(word => Name.letter(character(line, word)))
      @definitions.push(Definition { line, names })
    }
    "shape" => {
      [word] = operands else fail expected(line, "shape NAME")
      name = parse_name(line, word)
      if name is :letter(_) {
        fail Mistake { line, message: "`{word}` names a letter, so a shape needs a longer name" }
      }

      @definitions.push(Definition { line, names: [name] })
    }
    "advance" => {
      [pixels] = operands else fail expected(line, "advance PIXELS")
      edit definition = @definitions.last() else fail stray(line)
      if definition.advance is not none { fail repeated(line, keyword) }
      definition.advance = u8(number(line, pixels, 0, 255))
    }
    "offset" => {
      [x, y] = operands else fail expected(line, "offset X Y")
      edit definition = @definitions.last() else fail stray(line)
      edit drawing = definition.drawing()
      if drawing.offset is not none { fail repeated(line, keyword) }
      drawing.offset = (distance(line, x), distance(line, y))
    }
    "use" => {
      (word, dx, dy) = match operands {
        [name] => (name, i8(0), i8(0))
        [name, x, y] => (name, distance(line, x), distance(line, y))
        else => fail expected(line, "use NAME [X Y]")
      }

      edit definition = @definitions.last() else fail stray(line)
      definition.parts.push(Use { line, name: parse_name(line, word), dx, dy })
    }
    "left" => @left.push(membership(line, keyword, operands))
    "right" => @right.push(membership(line, keyword, operands))
    "kern" => {
      [left_class, right_class, pixels] =
        operands else fail expected(line, "kern LEFT RIGHT PIXELS")
      @kerns.push(Kern { line, left_class, right_class, pixels: distance(line, pixels) })
    }
    else => fail Mistake { line, message: "`{keyword}` isn't a keyword or a row of pixels" }
  }
}

// `last_blank` is the number of the nearest blank line above this one.
fn Source.read_row(edit self, line: Int, row: Str, rest: [Str], last_blank: Int?) {
  if not rest.is_empty() or not row.bytes.all(pixel => pixel is '#' | '.') {
    fail Mistake { line, message: "a row of pixels has only # and ., and a comment begins with //" }
  }

  edit definition = @definitions.last() else fail stray(line)
  if last_blank is some(blank) and blank > definition.line {
    name = definition.names[0]
    message = "blank line {blank} separates this row from `{name}`, and comments begin with //"
    fail Mistake { line, message }
  }

  edit drawing = definition.drawing()
  if drawing.rows.first() is some(first) and first.size != row.size {
    fail Mistake { line, message: "this row is {row.size} wide, but the first is {first.size}" }
  }

  drawing.rows.push(row)
}

fn Definition.drawing(self) -> edit Drawing {
  :drawn(drawing) = edit @ink else panic("imported letters are only added after parsing")
  drawing
}

fn membership(line: Int, side: Str, operands: [Str]) -> Membership {
  if operands.size < 2 { fail expected(line, "{side} CLASS CHARACTER...") }
  Membership { line, class: operands[0], letters: operands[1..].map(word => character(line, word)) }
}

fn parse_name(line: Int, word: Str) -> Name {
  if word.char_count() == 1 or word.starts_with("U+") {
    :letter(character(line, word))
  } else {
    :shape(word)
  }
}

fn character(line: Int, word: Str) -> Char {
  characters.parse(word)
    else fail Mistake { line, message: "`{word}` isn't one character, or a code such as U+00E9" }
}

fn number(line: Int, word: Str, low: Int, high: Int) -> Int {
  claim if succeeds { low <= result <= high }

  if word.to_int() is some(value) and low <= value <= high { return value }
  fail Mistake { line, message: "`{word}` isn't a whole number from {low} to {high}" }
}

fn distance(line: Int, word: Str) -> i8 { i8(number(line, word, -max_reach, max_reach)) }

fn expected(line: Int, form: Str) -> Mistake { Mistake { line, message: "expected `{form}`" } }

fn repeated(line: Int, keyword: Str) -> Mistake {
  Mistake { line, message: "`{keyword}` was already given" }
}

fn stray(line: Int) -> Mistake {
  Mistake { line, message: "this belongs below a `letter` or a `shape` line" }
}
