// Lemmas about what a text looks like, which the subsetter and the sharing of look-alikes both use.
part of meaning

// Letters that are assembled alike have the same ink.
pub proof fn same_letter_ink(small: Font, full: Font) {
  require keeps_parts_of(small, full)
  claim every c, _ in small.characters {
    every p: Point {
      letter_ink(small, c, p.x, p.y) == letter_ink(full, c, p.x, p.y)
    }
  } by {
    same_glyph_ink(full.glyphs, full.characters[c], small.glyphs, small.characters[c], p.x, p.y)
  }
}

proof fn same_glyph_ink(glyphs: [Glyph], id: Int, others: [Glyph], other_id: Int, x: Int, y: Int) {
  require is_built_alike(glyphs, id, others, other_id)
  claim glyph_ink(others, other_id, x, y) == glyph_ink(glyphs, id, x, y)
  decreases max(id, 0)

  parts = others[other_id].parts
  prove every at, part in glyphs[id].parts {
    glyph_ink(others, parts[at].glyph, x - part.dx, y - part.dy)
      == glyph_ink(glyphs, part.glyph, x - part.dx, y - part.dy)
  } by {
    same_glyph_ink(glyphs, part.glyph, others, parts[at].glyph, x - part.dx, y - part.dy)
  }
}
