// The terms and lemmas that show that sharing a glyph changes no letter.
part of look_alikes

spec fn are_first_parts(parts: [Part], glyph: Glyph, looks: [GlyphId]) -> Bool {
  parts.size == glyph.parts.size and every at, part in glyph.parts {
    part.glyph < looks.size
      and parts[at].glyph == looks[part.glyph]
      and parts[at].dx == part.dx
      and parts[at].dy == part.dy
  }
}

spec fn Look.describes(self, font: Font, id: Int, looks: [GlyphId]) -> Bool {
  font.glyphs.get(id) is some(glyph)
    and @advance == glyph.advance
    and @drawing == glyph.drawing
    and @bounds == font.bounds[id]
    and are_first_parts(@parts, glyph, looks)
}

spec fn are_look_alikes(font: Font, id: Int, other_id: Int, looks: [GlyphId]) -> Bool {
  glyph = font.glyphs.get(id) else return false
  other = font.glyphs.get(other_id) else return false
  glyph.advance == other.advance
    and glyph.drawing == other.drawing
    and font.bounds[id] == font.bounds[other_id]
    and glyph.parts.size == other.parts.size
    and every at, part in glyph.parts {
      part.glyph < looks.size
        and other.parts[at].glyph < looks.size
        and looks[part.glyph] == looks[other.parts[at].glyph]
        and part.dx == other.parts[at].dx
        and part.dy == other.parts[at].dy
    }
}

spec fn are_looks_of(font: Font, looks: [GlyphId]) -> Bool {
  every id, first in looks {
    first <= id and looks[first] == first and are_look_alikes(font, id, first, looks)
  }
}

// Each glyph of `copied` is the font's, but for its classes and the numbers of its parts.
spec fn are_copies_with_first_parts(font: Font, copied: Font, looks: [GlyphId]) -> Bool {
  copied.glyphs.size <= font.glyphs.size and every id, glyph in copied.glyphs {
    glyph.advance == font.glyphs[id].advance
      and glyph.drawing == font.glyphs[id].drawing
      and copied.bounds[id] == font.bounds[id]
      and are_first_parts(glyph.parts, font.glyphs[id], looks)
  }
}

spec fn have_same_classes(glyph: Glyph, other: Glyph) -> Bool {
  glyph.left_class == other.left_class and glyph.right_class == other.right_class
}

// Its row and its column have the same numbers in them as the glyph's.
spec fn Role.stands_for(self, glyph: Glyph, kerning: Kerning) -> Bool {
  (if glyph.left_class is some(class) {
    @row is some(row)
      and 0 <= row <= class < kerning.rows.size
      and kerning.rows[row] == kerning.rows[class]
  } else {
    @row is none
  })
    and if glyph.right_class is some(class) {
      @column is some(column)
        and 0 <= column <= class < kerning.column_count
        and every row in kerning.rows { row[column] == row[class] }
    } else {
      @column is none
    }
}

proof fn look_alike_is_built_alike(
  font: Font,
  shared: Font,
  looks: [GlyphId],
  id: Int,
  other_id: Int,
) {
  require looks.size == font.glyphs.size, shared.glyphs.size == looks.size
  require are_looks_of(font, looks), are_copies_with_first_parts(font, shared, looks)
  require 0 <= id < looks.size, 0 <= other_id < looks.size, looks[id] == looks[other_id]
  claim is_built_alike(font.glyphs, id, shared.glyphs, other_id)
  decreases id

  prove every at, part in font.glyphs[id].parts {
    is_built_alike(font.glyphs, part.glyph, shared.glyphs, shared.glyphs[other_id].parts[at].glyph)
  } by {
    look_alike_is_built_alike(
      font,
      shared,
      looks,
      part.glyph,
      shared.glyphs[other_id].parts[at].glyph,
    )
  }
}

proof fn letters_stay_alike(font: Font, shared: Font, looks: [GlyphId]) {
  require looks.size == font.glyphs.size, shared.glyphs.size == looks.size
  require are_looks_of(font, looks), are_copies_with_first_parts(font, shared, looks)
  require every c, new_id in shared.characters {
    font.characters.get(c) is some(id) and looks[id] == looks[new_id]
  }

  claim every c, _ in shared.characters { advance_of(shared, c) == advance_of(font, c) }
  claim every c, _ in shared.characters { letter_area(shared, c) == letter_area(font, c) }
  claim keeps_parts_of(shared, font)
  claim every c, _ in shared.characters {
    every p: Point {
      letter_ink(shared, c, p.x, p.y) == letter_ink(font, c, p.x, p.y)
    }
  }

  prove every c, id in shared.characters {
    is_built_alike(font.glyphs, font.characters[c], shared.glyphs, id)
  } by {
    look_alike_is_built_alike(font, shared, looks, font.characters[c], id)
  }

  same_letter_ink(shared, font)
}

proof fn kerning_stays(font: Font, shared: Font, roles: [Role]) {
  require shared.kerning == font.kerning,
    shared.glyphs.size == roles.size,
    font.glyphs.size == roles.size
  require every c, new_id in shared.characters {
    font.characters.get(c) is some(id)
      and roles[new_id].stands_for(shared.glyphs[new_id], font.kerning)
      and roles[new_id].stands_for(font.glyphs[id], font.kerning)
  }

  claim every left, _ in shared.characters {
    every right, _ in shared.characters {
      kerning_of(shared, left, right) == kerning_of(font, left, right)
    }
  }
}
