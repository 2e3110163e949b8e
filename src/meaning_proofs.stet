// Lemmas about what a text looks like, which the subsetter and the sharing of look-alikes both use.
part of meaning

// Letters that are assembled alike have the same ink.
pub proof fn same_letter_ink(small: Font, full: Font) {
  require keeps_parts_of(small, full)
  claim every c, _ in small.characters {
    every p: Point {
      letter_ink(small, c, p.x, p.y) == letter_ink(full, c, p.x, p.y)
    }
  } by {
    same_glyph_ink(full, full.characters[c], small, small.characters[c], p.x, p.y)
  }
}

// It takes fonts and not lists of glyphs, since it relies on parts coming before their users.
proof fn same_glyph_ink(font: Font, id: Int, other: Font, other_id: Int, x: Int, y: Int) {
  require is_built_alike(font.glyphs, id, other.glyphs, other_id)
  claim glyph_ink(other.glyphs, other_id, x, y) == glyph_ink(font.glyphs, id, x, y)
  decreases max(id, 0)

  parts = other.glyphs[other_id].parts
  prove every at, part in font.glyphs[id].parts {
    glyph_ink(other.glyphs, parts[at].glyph, x - part.dx, y - part.dy)
      == glyph_ink(font.glyphs, part.glyph, x - part.dx, y - part.dy)
  } by {
    same_glyph_ink(font, part.glyph, other, parts[at].glyph, x - part.dx, y - part.dy)
  }
}
