// Adds the letters of imported fonts to a source, on one baseline.
part imports_proofs

import ./bdf { Bdf, Letter, has_bit }
import ./bitmap { Point }
import ./characters
import ./font { Font, LineHeight, Refusal, max_glyphs, max_reach }
import ./parsing { Mistake }
import ./source { Definition, Name, Source, has_pixel }
import ./source_meaning {
  baseline_of, draws_letter, drawn_ink, has_imports_of, has_letters_of, height_of, is_free,
  position_of,
}

// `file` is what messages call it.
pub data Imported { file: Text, font: Bdf }

pub fn Imported.new(file: Str, bytes: [u8]) -> Imported fails Mistake {
  Imported { file, font: bdf.parse(bytes) catch mistake { fail Mistake { ..mistake, file } } }
}

pub fn line_height(source: Source, imported: [Imported]) -> LineHeight fails Mistake {
  claim if succeeds { result == height_of(source, imported) }

  if source.height is some(height) { return height }
  first = imported[0]
  rows = i128(source.baseline else first.font.ascent) + first.font.descent
  if 1 <= rows <= max_reach + 1 { return Int(rows) }
  fail Mistake {
    line: source.imports[0].line,
    message: "{first.file} makes the height {rows}, which isn't from 1 to {max_reach + 1}",
  }
}

// Defines each character that the source doesn't, by the first import that has it.
pub fn with_imports(take source: Source, imported: [Imported]) -> Source fails Mistake {
  claim if succeeds {
    identical(result, Source { ..old source, definitions: result.definitions })
  }

  claim if succeeds { adds_winners(result.definitions, old source, imported) }

  first = imported.first() else return source
  baseline = source.baseline else first.font.ascent
  var defined = Set.of(source.definitions.flat_map(definition => definition.names))
  for at, each in imported {
    invariant identical(source, Source { ..old source, definitions: source.definitions })
    invariant has_only_winners(source.definitions, old source, imported)
    invariant lists_letters(defined, source.definitions)
    invariant every c: Char {
      defined.has(:letter(c)) == not is_free(old source, imported, at, c)
    }

    for character, letter in each.font.letters {
      invariant identical(source, Source { ..old source, definitions: source.definitions })
      invariant has_only_winners(source.definitions, old source, imported)
      invariant lists_letters(defined, source.definitions)
      invariant every c: Char {
        defined.has(:letter(c))
          == (not is_free(old source, imported, at, c)
            or (each.font.letters.has(c) and not _rest.has(c)))
      }

      name = Name.letter(character)
      if defined.has(name) { continue }

      // These are found here, and not as the font is assembled, so that the BDF's line is named.
      if source.definitions.size >= max_glyphs {
        fail mistake_in(each, letter.line, character, Refusal.too_many_glyphs.message)
      }

      advance = u8.of(letter.advance.pixels) else {
        problem = "has an advance of {letter.advance.pixels}, which isn't from 0 to 255"
        fail mistake_in(each, letter.advance.line, character, problem)
      }

      pixels = ink_of(letter, baseline)
        else fail mistake_in(each, letter.line, character, Refusal.out_of_reach.message)
      line = source.imports[at].line
      source.definitions.push(Definition { line, names: [name], advance, ink: :imported(pixels) })
      defined.add(name)
    }
  }

  source
}

// Returns none if a pixel is out of reach. The box's blank edges may be anywhere.
fn ink_of(letter: Letter, baseline: Int) -> List<(i8, i8)>? {
  claim if result is some(ink) { is_ink_of(ink, letter, baseline) }

  bounds = letter.bounds
  top = i128(baseline) - bounds.y - bounds.height
  var ink = List<(i8, i8)>()
  for row, digits in letter.rows {
    for column in 0..bounds.width {
      invariant every p: Point {
        has_pixel(ink, p.x, p.y)
          == ((p.y < top + row or (p.y == top + row and p.x < bounds.x + column))
            and letter.has_ink(baseline, p.x, p.y))
      }

      if not is_set(digits, column) { continue }
      x = i128(bounds.x) + column
      y = top + row
      if not (-max_reach <= x <= max_reach and -max_reach <= y <= max_reach) { return none }
      ink.push((i8(x), i8(y)))
    }
  }

  ink
}

fn is_set(digits: Str, column: Size) -> Bool {
  claim result == has_bit(digits, column)

  bits = digits.bytes[column / 4].to_digit(16) else panic("a row has only hex digits")
  bits & (8 >> (column % 4)) != 0
}

fn mistake_in(imported: Imported, line: Int, character: Char, problem: Str) -> Mistake {
  Mistake { file: imported.file, line, message: "`{characters.spelling_of(character)}` {problem}" }
}
