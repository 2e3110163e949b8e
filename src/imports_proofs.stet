// The terms and lemmas that the proofs about imported letters use.
part of imports

// The source's own definitions come first, and are followed by just the imported letters that win.
pub spec fn adds_winners(definitions: [Definition], source: Source, imported: [Imported]) -> Bool {
  has_only_winners(definitions, source, imported) and every c: Char {
    defines(definitions, c) == not is_free(source, imported, imported.size, c)
  }
}

spec fn has_only_winners(definitions: [Definition], source: Source, imported: [Imported]) -> Bool {
  source.definitions.is_prefix_of(definitions)
    and every position in source.definitions.size..definitions.size {
      is_winner(definitions[position], source, imported)
    }
}

spec fn is_winner(definition: Definition, source: Source, imported: [Imported]) -> Bool {
  definition.names is [:letter(c)]
    and definition.ink is :imported(pixels)
    and definition.parts.is_empty()
    and any at, each in imported {
      is_free(source, imported, at, c)
        and each.font.letters.get(c) is some(letter)
        and definition.advance is some(advance)
        and advance == letter.advance.pixels
        and is_ink_of(pixels, letter, baseline_of(source, imported))
    }
}

spec fn defines(definitions: [Definition], c: Char) -> Bool {
  any definition in definitions { definition.names.has(:letter(c)) }
}

spec fn lists_letters(names: Set<Name>, definitions: [Definition]) -> Bool {
  every c: Char { names.has(:letter(c)) == defines(definitions, c) }
}

spec fn is_ink_of(ink: [(i8, i8)], letter: Letter, baseline: Int) -> Bool {
  opaque

  every p: Point {
    has_pixel(ink, p.x, p.y) == letter.has_ink(baseline, p.x, p.y)
  }
}

pub proof fn imports_are_as_given(
  font: Font,
  definitions: [Definition],
  source: Source,
  imported: [Imported],
) {
  require adds_winners(definitions, source, imported), has_letters_of(font, definitions)
  claim has_imports_of(font, source, imported)

  prove every at, each in imported {
    every c, letter in each.font.letters {
      if is_free(source, imported, at, c) {
        draws_letter(font, c, letter, baseline_of(source, imported))
      }
    }
  } by {
    if is_free(source, imported, at, c) {
      winner_is_drawn(font, definitions, source, imported, at, c)
    }
  }
}

proof fn winner_is_drawn(
  font: Font,
  definitions: [Definition],
  source: Source,
  imported: [Imported],
  at: Int,
  c: Char,
) {
  require adds_winners(definitions, source, imported), has_letters_of(font, definitions)
  require 0 <= at < imported.size,
    imported[at].font.letters.has(c),
    is_free(source, imported, at, c)
  claim draws_letter(font, c, imported[at].font.letters[c], baseline_of(source, imported))

  letter = imported[at].font.letters[c]
  position = position_of(definitions, :letter(c)) else return
  definition = definitions[position]
  prove is_winner(definition, source, imported)
  :imported(pixels) = definition.ink else return
  prove is_ink_of(pixels, letter, baseline_of(source, imported))
  prove every p: Point {
    drawn_ink(definitions, position, p.x, p.y, definitions.size) == has_pixel(pixels, p.x, p.y)
  }
}
