// Adds the letters of imported fonts to a source, on one baseline.
import ./bdf { Bdf, Letter }
import ./characters
import ./font { LineHeight, Refusal, max_glyphs, max_reach }
import ./source { Definition, Mistake, Name, Source }

// `file` is what messages call it.
pub data Imported { file: Text, font: Bdf }

pub fn Imported.new(file: Str, bytes: [u8]) -> Imported fails Mistake {
  Imported { file, font: bdf.parse(bytes) catch mistake { fail Mistake { ..mistake, file } } }
}

pub fn line_height(source: Source, imported: [Imported]) -> LineHeight fails Mistake {
  if source.height is some(height) { return height }
  first = imported[0]
  rows = i128(source.baseline else first.font.ascent) + first.font.descent
  if 1 <= rows <= max_reach + 1 { return Int(rows) }
  fail Mistake {
    line: source.imports[0].line,
    message: "{first.file} makes the height {rows}, which isn't from 1 to {max_reach + 1}",
  }
}

// Defines each character that the source doesn't, by the first import that has it.
pub fn with_imports(take source: Source, imported: [Imported]) -> Source fails Mistake {
  first = imported.first() else return source
  baseline = source.baseline else first.font.ascent
  var defined = Set.of(source.definitions.flat_map(definition => definition.names))
  for at, each in imported {
    for character, letter in each.font.letters {
      name = Name.letter(character)
      if defined.has(name) { continue }

      // These are found here, and not as the font is assembled, so that the BDF's line is named.
      if source.definitions.size >= max_glyphs {
        fail mistake_in(each, letter.line, character, Refusal.too_many_glyphs.message)
      }

      advance = u8.of(letter.advance.pixels) else {
        problem = "has an advance of {letter.advance.pixels}, which isn't from 0 to 255"
        fail mistake_in(each, letter.advance.line, character, problem)
      }

      imported_ink = ink_of(letter, baseline)
        else fail mistake_in(each, letter.line, character, Refusal.out_of_reach.message)
      line = source.imports[at].line
      source.definitions.push(Definition { line, names: [name], advance, imported_ink })
      defined.add(name)
    }
  }

  source
}

// Returns none if a pixel is out of reach. The box's blank edges may be anywhere.
fn ink_of(letter: Letter, baseline: Int) -> List<(i8, i8)>? {
  bounds = letter.bounds
  top = i128(baseline) - bounds.y - bounds.height
  var ink = List<(i8, i8)>()
  for row, digits in letter.rows {
    for column in 0..bounds.width {
      if not is_set(digits, column) { continue }
      x = i128(bounds.x) + column
      y = top + row
      if not (-max_reach <= x <= max_reach and -max_reach <= y <= max_reach) { return none }
      ink.push((i8(x), i8(y)))
    }
  }

  ink
}

fn is_set(digits: Str, column: Size) -> Bool {
  bits = digits.bytes[column / 4].to_digit(16) else panic("a row has only hex digits")
  bits & (8 >> (column % 4)) != 0
}

fn mistake_in(imported: Imported, line: Int, character: Char, problem: Str) -> Mistake {
  Mistake { file: imported.file, line, message: "`{characters.spelling_of(character)}` {problem}" }
}
