// Reads a font in the Glyph Bitmap Distribution Format, as README.md describes. It holds no letter
// to a font's limits, since a letter that's replaced has none.
part bdf_proofs

import ./characters
import ./parsing { Mistake, keyword_of, with_plain_endings }

pub data Bdf {
  ascent: Int,
  descent: Int,
  letters: Map<Char, Letter>,
  skipped_count: Int,  // The glyphs that stand for no Unicode character.
}

// Each row is hex digits, with at least a bit for each column of the box.
pub data Letter { line: Int, advance: Advance, bounds: Bounds, rows: List<Text> }

// Whether it has ink at (x, y), counted from the pen on the top row of a line that has `baseline`
// rows above its baseline.
pub spec fn Letter.has_ink(self, baseline: Int, x: Int, y: Int) -> Bool {
  column = x - @bounds.x
  top = baseline - @bounds.y - @bounds.height
  0 <= column < @bounds.width and @rows.get(y - top) is some(row) and has_bit(row, column)
}

// Each digit holds four columns, with the leftmost in its highest bit.
pub spec fn has_bit(row: Str, column: Int) -> Bool {
  opaque

  weights = [8, 4, 2, 1]
  column >= 0
    and row.bytes.get(column / 4) is some(digit)
    and digit.to_digit(16) is some(value)
    and value / weights[column % 4] % 2 == 1
}

// A DWIDTH line.
pub data Advance { line: Int, pixels: Int }

// A box whose lower left corner is x pixels right of the pen, and y above the baseline.
pub data Bounds { width: Int, height: Int, x: Int, y: Int } where width >= 0 and height >= 0

pub fn is_bdf(file: [u8]) -> Bool {
  (file.strip_prefix("\u{feff}") else file).words().first() is some(word)
    and word == "STARTFONT".bytes
}

pub fn parse(file: [u8]) -> Bdf fails Mistake {
  // A file that's cut off before its ENDFONT is refused.
  claim if succeeds {
    any line in with_plain_endings(file.utf8_lossy()).lines() { keyword_of(line) == "ENDFONT" }
  }

  // No glyph has two codes, advances or boxes, and no second font begins, even below ENDFONT.
  claim if succeeds {
    all_lines = with_plain_endings(file.utf8_lossy()).lines()
    repeats_nothing(all_lines, all_lines.size) and has_one_start(all_lines, all_lines.size)
  }

  // Comments and properties needn't be UTF-8, and nothing that's used is outside ASCII.
  text = with_plain_endings(file.utf8_lossy())
  lines = text.lines()
  var parser = Parser {}
  for index, line in lines {
    invariant parser.remembers(lines, index)
    invariant repeats_nothing(lines, index) and has_one_start(lines, index)

    words = line.words().list()
    keyword = words.first() else continue
    parser.read_line(index + 1, keyword, words[1..])
  }

  parser.finish(lines.size)
}

type Parser {
  has_begun: Bool = false,  // Whether STARTFONT has been read.
  has_ended: Bool = false,  // Whether ENDFONT has.
  ascent: Int? = none,
  descent: Int? = none,
  box_ascent: Int? = none,
  box_descent: Int? = none,
  advance: Advance? = none,
  name: Property? = none,  // The header's FONT line.
  registry: Property? = none,
  encoding: Property? = none,
  glyph: OpenGlyph? = none,
  letters: Map<Char, Letter> = Map(),
  skipped_count: Int = 0,
}

data Property { line: Int, value: Text }

// What has been read since a STARTCHAR.
type OpenGlyph {
  line: Int,
  code: Code? = none,
  advance: Advance? = none,
  bounds: Bounds? = none,
  rows: List<Row>? = none,
}

// An ENCODING line.
data Code { line: Int, character: Char? }

data Row { line: Int, digits: Text }

// `subject` is what a message calls it, which shows where the font names it.
data CharacterSet { line: Int, subject: Text, registry: Text, encoding: Text? }

// A standard name on a FONT line has this many fields, each after a dash.
const font_name_fields = 14

fn Parser.read_line(edit self, line: Int, keyword: Str, operands: [Str]) {
  // If the first font lacks its last line ending, the second begins in the middle of a word.
  if keyword.ends_with("STARTFONT") {
    message = "a second font begins here, so import each font from its own file"
    if @has_begun { fail Mistake { line, message } }
    @has_begun = true
  }

  if keyword == "ENDFONT" { @has_ended = true }
  if @has_ended { return }

  if @glyph is not none and keyword == "ENDCHAR" { return @end_glyph(line) }
  if edit @glyph is some(glyph) { return glyph.read_line(line, keyword, operands) }
  @read_outside_glyph(line, keyword, operands)
}

fn Parser.read_outside_glyph(edit self, line: Int, keyword: Str, operands: [Str]) {
  match keyword {
    "STARTCHAR" => @glyph = OpenGlyph { line }
    "BITMAP" => fail Mistake { line, message: "this BITMAP's glyph has no STARTCHAR" }
    "FONT_ASCENT" => @ascent = numbers(line, keyword, operands, 1)[0]
    "FONT_DESCENT" => @descent = numbers(line, keyword, operands, 1)[0]
    "FONTBOUNDINGBOX" => {
      box = read_bounds(line, keyword, operands)
      @box_ascent = box.height.checked_add(box.y) else fail too_large(line, "h + y")
      @box_descent = Int(0).checked_sub(box.y) else fail too_large(line, "-y")
    }
    "DWIDTH" if @is_in_header() => @advance = read_advance(line, operands)
    "SIZE" => {
      expect_numbers(line, operands)
      if operands.get(3) is some(depth) and whole_number(line, depth) != 1 {
        fail Mistake { line, message: "this is a gray font, with {depth} bits for each pixel" }
      }
    }
    "BITS_PER_PIXEL" if @is_in_header() => {
      if read_property(line, operands).value.to_int() != 1 {
        fail Mistake { line, message: "this is a gray font, since its BITS_PER_PIXEL isn't 1" }
      }
    }
    "FONT" if @is_in_header() => @name = read_property(line, operands)
    "CHARSET_REGISTRY" => @registry = read_property(line, operands)
    "CHARSET_ENCODING" => @encoding = read_property(line, operands)
    else => {}
  }
}

fn Parser.is_in_header(self) -> Bool {
  @glyph is none and @letters.is_empty() and @skipped_count == 0
}

fn OpenGlyph.read_line(edit self, line: Int, keyword: Str, operands: [Str]) {
  if keyword == "STARTCHAR" { fail @lacks("ENDCHAR") }

  // A word by itself is taken for a row even if it isn't hex, so that a damaged row is named.
  if edit @rows is some(rows)
      and keyword != "COMMENT"
      and (operands.is_empty() or is_hex(keyword)) {
    if not is_hex(keyword) or not operands.is_empty() {
      fail Mistake { line, message: "a row of a BITMAP has only hex digits" }
    }

    rows.push(Row { line, digits: keyword })
    return
  }

  match keyword {
    "ENCODING" if @code is none => @code = read_code(line, operands)
    "DWIDTH" if @advance is none => @advance = read_advance(line, operands)
    "BBX" if @bounds is none => @bounds = read_bounds(line, keyword, operands)
    "ENCODING" | "DWIDTH" | "BBX" => fail Mistake {
      line,
      message: "the glyph on line {@line} has a second {keyword}",
    }
    "BITMAP" => @rows = List<Row>()
    else => {}
  }
}

fn OpenGlyph.lacks(self, keyword: Str) -> Mistake {
  Mistake { line: @line, message: "this glyph has no {keyword}" }
}

fn Parser.end_glyph(edit self, line: Int) {
  glyph = @glyph.take() else panic("a glyph is open")
  code = glyph.code else fail glyph.lacks("ENCODING")
  advance = glyph.advance else @advance else fail glyph.lacks("DWIDTH")
  bounds = glyph.bounds else fail glyph.lacks("BBX")
  rows = glyph.rows else fail glyph.lacks("BITMAP")

  if rows.size != bounds.height {
    fail Mistake {
      line: rows.get(bounds.height)?.line else line,
      message: "the BITMAP has {rows.size.with_noun("row", "rows")}, but BBX gives {bounds.height}",
    }
  }

  if rows.first_where(row => 4 * row.digits.size < bounds.width) is some(short) {
    message = "this row has {4 * short.digits.size} bits, but BBX gives {bounds.width}"
    fail Mistake { line: short.line, message }
  }

  character = code.character else {
    @skipped_count += 1
    return
  }

  if @letters.get(character) is some(first) {
    message = "`{characters.spelling_of(character)}` already has a glyph, on line {first.line}"
    fail Mistake { line: code.line, message }
  }

  @letters[character] = Letter {
    line: glyph.line,
    advance,
    bounds,
    rows: rows.map(row => row.digits),
  }
}

fn Parser.finish(take self, last_line: Int) -> Bdf {
  if not @has_ended {
    message = "there's no ENDFONT, so the file may have been cut off"
    fail Mistake { line: last_line, message }
  }

  if @glyph is some(glyph) { fail glyph.lacks("ENDCHAR") }
  if @character_set() is some(set) { expect_unicode(set) }

  Bdf {
    ascent: @ascent else @box_ascent else fail no_measure("FONT_ASCENT"),
    descent: @descent else @box_descent else fail no_measure("FONT_DESCENT"),
    letters: take @letters,
    skipped_count: @skipped_count,
  }
}

// The one that the properties name, or else the last two fields of a standard FONT line.
fn Parser.character_set(self) -> CharacterSet? {
  if @registry is some(property) and not property.value.is_empty() {
    return CharacterSet {
      line: property.line,
      subject: "character set",
      registry: property.value,
      encoding: @encoding?.value,
    }
  }

  name = try @name
  if name.value.count("-") != font_name_fields { return none }
  [.., registry, encoding] = name.value.split('-').list() else panic("the name has dashes")
  CharacterSet {
    line: name.line,
    subject: "FONT line's character set",
    registry: registry.trim(),
    encoding: encoding.trim(),
  }
}

fn expect_unicode(set: CharacterSet) {
  if is_unicode(set.registry, set.encoding else "") { return }
  name = if set.encoding is some(part) { "{set.registry}-{part}" } else { "{set.registry}" }
  message = "the {set.subject} is {name}, and only ISO10646 and ISO8859-1 are Unicode"
  fail Mistake { line: set.line, message }
}

fn is_unicode(registry: Str, encoding: Str) -> Bool {
  name = registry.upper_ascii()
  name == "" or name == "ISO10646" or (name == "ISO8859" and encoding == "1")
}

fn is_hex(word: Str) -> Bool { word.bytes.all(digit => digit.to_digit(16) is not none) }

fn read_property(line: Int, words: [Str]) -> Property {
  Property { line, value: words.join(" ").replace("\"", "").trim() }
}

fn read_code(line: Int, operands: [Str]) -> Code {
  // A number that's too large to read is no character either.
  if operands.first() is some(word) and is_whole(word) and word.to_int() is none {
    expect_numbers(line, operands[1..])
    return Code { line, character: none }
  }

  code = u32.of(numbers(line, "ENCODING", operands, 1)[0])
    else return Code { line, character: none }
  Code { line, character: Char.of(code) }
}

fn read_advance(line: Int, operands: [Str]) -> Advance {
  Advance { line, pixels: numbers(line, "DWIDTH", operands, 1)[0] }
}

fn read_bounds(line: Int, keyword: Str, operands: [Str]) -> Bounds {
  found = numbers(line, keyword, operands, 4)
  if found[0] < 0 or found[1] < 0 {
    fail Mistake { line, message: "a box can't have a negative width or height" }
  }

  Bounds { width: found[0], height: found[1], x: found[2], y: found[3] }
}

// The first `count` operands, which are the ones that are used.
fn numbers(line: Int, keyword: Str, operands: [Str], count: Size) -> List<Int> {
  if operands.size < count {
    fail Mistake { line, message: "{keyword} needs {count.with_noun("number", "numbers")}" }
  }

  expect_numbers(line, operands[count..])
  operands[..count].map(word => whole_number(line, word))
}

// A number that isn't used may have a fraction.
fn expect_numbers(line: Int, words: [Str]) {
  for word in words {
    if word.to_float() is none { fail Mistake { line, message: "`{word}` isn't a number" } }
  }
}

fn whole_number(line: Int, word: Str) -> Int {
  if not is_whole(word) {
    fail Mistake { line, message: "`{word}` isn't a whole number" }
  }

  word.to_int() else fail too_large(line, word)
}

fn is_whole(word: Str) -> Bool {
  digits = word.strip_prefix("-") else word.trim_prefix("+")
  not digits.is_empty() and digits.bytes.all(digit => digit.is_digit())
}

fn too_large(line: Int, number: Str) -> Mistake {
  Mistake { line, message: "`{number}` doesn't fit in 64 bits" }
}

fn no_measure(keyword: Str) -> Mistake {
  Mistake { line: 1, message: "the font has no {keyword} and no FONTBOUNDINGBOX" }
}
