// What a source says that its letters look like, as README.md describes it. These definitions never
// run: the compiler is proved to make a font that follows them.
import ./bdf { Letter }
import ./bitmap { Point }
import ./font { Font }
import ./imports { Imported }
import ./meaning { advance_of, kerning_of, letter_ink }
import ./source { Definition, Kern, Membership, Name, Source }

pub spec fn position_of(definitions: [Definition], name: Name) -> Int? {
  opaque

  claim if result is some(at) {
    0 <= at < definitions.size and definitions[at].names.has(name)
  }

  claim if result is none {
    every definition in definitions { not definition.names.has(name) }
  }

  Int(try definitions.find_where(definition => definition.names.has(name)))
}

// Whether every chain of `use` lines from this definition ends within `depth` definitions. No depth
// is enough for one that leads to a loop, or to a name that isn't defined.
pub spec fn bottoms_out(definitions: [Definition], position: Int, depth: Int) -> Bool {
  decreases max(depth, 0)

  depth > 0 and definitions.get(position) is some(definition) and every part in definition.parts {
    position_of(definitions, part.name) is some(used) and bottoms_out(definitions, used, depth - 1)
  }
}

// A definition has ink wherever it has its own, or a definition that it uses does.
pub spec fn drawn_ink(
  definitions: [Definition],
  position: Int,
  x: Int,
  y: Int,
  depth: Int,
) -> Bool {
  decreases max(depth, 0)

  if depth <= 0 { return false }
  definition = definitions.get(position) else return false
  definition.has_ink(x, y) or any part in definition.parts {
    position_of(definitions, part.name) is some(used)
      and drawn_ink(definitions, used, x - part.dx, y - part.dy, depth - 1)
  }
}

// Its `advance`, or else the right edge of its rows, or else the advance of its first part.
pub spec fn drawn_advance(definitions: [Definition], position: Int, depth: Int) -> Int {
  decreases max(depth, 0)

  if depth <= 0 { return 0 }
  definition = definitions.get(position) else return 0
  if own_advance(definition) is some(advance) { return advance }
  first = definition.parts.first() else return 0
  used = position_of(definitions, first.name) else return 0
  drawn_advance(definitions, used, depth - 1)
}

pub spec fn own_advance(definition: Definition) -> Int? {
  if definition.advance is some(advance) { return Int(advance) }
  :drawn(drawing) = definition.ink else return none
  row = try drawing.rows.first()
  (left, _) = drawing.offset else (0, 0)
  max(left + row.size, 0)
}

// No definition is assembled from itself, even if no letter uses it.
pub spec fn has_no_loop(definitions: [Definition]) -> Bool {
  every position in 0..definitions.size { bottoms_out(definitions, position, definitions.size) }
}

// The font has just the letters that are defined, each with the ink and the advance that it's
// given.
pub spec fn has_letters_of(font: Font, definitions: [Definition]) -> Bool {
  (every c: Char {
    font.characters.has(c) == (position_of(definitions, :letter(c)) is not none)
  })
    and every c, _ in font.characters {
      position_of(definitions, :letter(c)) is some(position)
        and advance_of(font, c) == drawn_advance(definitions, position, definitions.size)
        and every p: Point {
          letter_ink(font, c, p.x, p.y)
            == drawn_ink(definitions, position, p.x, p.y, definitions.size)
        }
    }
}

// Whether one of these lines puts a letter of the definition at `position` in the class.
pub spec fn is_member(
  definitions: [Definition],
  lines: [Membership],
  class: Str,
  position: Int,
) -> Bool {
  any line in lines {
    line.class == class
      and any letter in line.letters { position_of(definitions, :letter(letter)) == position }
  }
}

pub spec fn applies_to(source: Source, kern: Kern, left: Char, right: Char) -> Bool {
  position_of(source.definitions, :letter(left)) is some(first)
    and position_of(source.definitions, :letter(right)) is some(second)
    and is_member(source.definitions, source.left, kern.left_class, first)
    and is_member(source.definitions, source.right, kern.right_class, second)
}

// Each pair of letters is kerned by the `kern` line for their classes, or not at all if there's
// none.
pub spec fn has_kerning_of(font: Font, source: Source) -> Bool {
  every left, _ in font.characters {
    every right, _ in font.characters {
      pixels = kerning_of(font, left, right)
      (every kern in source.kerns {
        if applies_to(source, kern, left, right) { pixels == kern.pixels }
      }) and (pixels == 0 or any kern in source.kerns { applies_to(source, kern, left, right) })
    }
  }
}

// Its `baseline`, or else the first import's ascent.
pub spec fn baseline_of(source: Source, imported: [Imported]) -> Int {
  source.baseline else imported.first()?.font.ascent else 0
}

// Its `height`, or else the baseline and the first import's descent.
pub spec fn height_of(source: Source, imported: [Imported]) -> Int {
  if source.height is some(height) { return height }
  baseline_of(source, imported) + (imported.first()?.font.descent else 0)
}

// Whether neither the source nor any of the first `count` imports has the character.
pub spec fn is_free(source: Source, imported: [Imported], count: Int, c: Char) -> Bool {
  position_of(source.definitions, :letter(c)) is none and every at, each in imported {
    if at < count { not each.font.letters.has(c) }
  }
}

// The font has just the letters of the source and its imports. One that the source doesn't define
// has the ink and the advance that it's given by the first import that has it.
pub spec fn has_imports_of(font: Font, source: Source, imported: [Imported]) -> Bool {
  (every c: Char {
    font.characters.has(c) == not is_free(source, imported, imported.size, c)
  })
    and every at, each in imported {
      every c, letter in each.font.letters {
        if is_free(source, imported, at, c) {
          draws_letter(font, c, letter, baseline_of(source, imported))
        }
      }
    }
}

pub spec fn draws_letter(font: Font, c: Char, letter: Letter, baseline: Int) -> Bool {
  advance_of(font, c) == letter.advance.pixels and every p: Point {
    letter_ink(font, c, p.x, p.y) == letter.has_ink(baseline, p.x, p.y)
  }
}
