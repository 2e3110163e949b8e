// The terms and lemmas that the subsetter's proofs use.
part of subset

spec fn KeptClasses.fits(self, kerning: Kerning) -> Bool {
  @left.size <= kerning.rows.size
    and @right.size <= kerning.column_count
    and (every row in @left { row < kerning.rows.size })
    and every column in @right { column < kerning.column_count }
}

spec fn KeptClasses.renumbers(self, original: Glyph, copied: Glyph) -> Bool {
  is_renumbered(original.left_class, copied.left_class, @left)
    and is_renumbered(original.right_class, copied.right_class, @right)
}

spec fn is_renumbered(original: Class?, copied: Class?, kept: [Class]) -> Bool {
  if copied is some(position) {
    position < kept.size and original == kept[position]
  } else {
    original is not some(class) or not kept.has(class)
  }
}

// Each glyph that has a new number is there unchanged, but for the numbers of its parts and
// classes.
spec fn are_renumbered_copies(full: [Glyph], small: [Glyph], new_ids: [GlyphId?]) -> Bool {
  new_ids.size <= full.size and every id, new_id in new_ids {
    if new_id is some(n) {
      n < small.size and is_renumbered_copy(full[id], small[n], new_ids)
    }
  }
}

spec fn is_renumbered_copy(original: Glyph, copied: Glyph, new_ids: [GlyphId?]) -> Bool {
  copied.advance == original.advance
    and copied.drawing == original.drawing
    and copied.parts.size == original.parts.size
    and every at, part in original.parts {
      part.glyph < new_ids.size
        and new_ids[part.glyph] == copied.parts[at].glyph
        and copied.parts[at].dx == part.dx
        and copied.parts[at].dy == part.dy
    }
}

spec fn is_part_of_any(glyphs: [Glyph], is_flagged: [Bool], id: Int) -> Bool {
  any user, glyph in glyphs {
    user < is_flagged.size and is_flagged[user] and any part in glyph.parts { part.glyph == id }
  }
}

proof fn part_stays_used(full: Font, small: Font, new_ids: [GlyphId?], is_needed: [Bool], id: Int) {
  require are_renumbered_copies(full.glyphs, small.glyphs, new_ids), 0 <= id < new_ids.size
  require new_ids.size == is_needed.size,
    every at, new_id in new_ids { (new_id is not none) == is_needed[at] }
  require is_part_of_any(full.glyphs, is_needed, id)
  claim if new_ids[id] is some(n) { is_used(small, n) }
}

proof fn copy_is_built_alike(full: Font, small: Font, new_ids: [GlyphId?], id: Int) {
  require are_renumbered_copies(full.glyphs, small.glyphs, new_ids), 0 <= id < new_ids.size
  claim if new_ids[id] is some(n) { is_built_alike(full.glyphs, id, small.glyphs, n) }
  decreases id

  n = new_ids[id] else return
  prove every at, part in full.glyphs[id].parts {
    is_built_alike(full.glyphs, part.glyph, small.glyphs, small.glyphs[n].parts[at].glyph)
  } by {
    copy_is_built_alike(full, small, new_ids, part.glyph)
  }
}

proof fn same_pen(full: Font, small: Font, text: [Char], index: Int) {
  require agrees_with(small, full), can_draw(small, text)
  claim pen_at(small, text, index) == pen_at(full, text, index)
  decreases max(index, 0)

  if index > 0 { same_pen(full, small, text, index - 1) }
}

proof fn same_frame(full: Font, small: Font, text: [Char], count: Int) {
  require agrees_with(small, full), can_draw(small, text)
  claim frame_of(small, text, count) == frame_of(full, text, count)
  decreases max(count, 0)

  same_pen(full, small, text, text.size)
  if count > 0 { same_frame(full, small, text, count - 1) }
}

proof fn same_text(full: Font, small: Font, text: [Char]) {
  require agrees_with(small, full), can_draw(small, text)
  claim pen_at(small, text, text.size) == pen_at(full, text, text.size)
  claim frame_of(small, text, text.size) == frame_of(full, text, text.size)
  claim every p: Point {
    text_ink(small, text, p.x, p.y) == text_ink(full, text, p.x, p.y)
  }

  same_frame(full, small, text, text.size)
  prove every index in 0..=text.size {
    pen_at(small, text, index) == pen_at(full, text, index)
  } by {
    same_pen(full, small, text, index)
  }
}

spec fn is_rising(classes: [Class]) -> Bool {
  every later in 0..classes.size {
    every earlier in 0..later { classes[earlier] < classes[later] }
  }
}

// Each class is there once, has a kept letter in it, and is kerned with another that's kept.
spec fn KeptClasses.are_needed(self, full: Font, is_letter: [Bool]) -> Bool {
  opaque

  @fits(full.kerning)
    and is_letter.size == full.glyphs.size
    and is_rising(@left)
    and is_rising(@right)
    and (every row in @left {
      any id, glyph in full.glyphs { is_letter[id] and glyph.left_class == row }
    })
    and (every column in @right {
      any id, glyph in full.glyphs { is_letter[id] and glyph.right_class == column }
    })
    and (every row in @left {
      any column in @right { full.kerning.rows[row][column] != 0 }
    })
    and every column in @right {
      any row in @left { full.kerning.rows[row][column] != 0 }
    }
}

proof fn classes_stay_needed(full: Font, small: Font, is_letter: [Bool], classes: KeptClasses) {
  require classes.are_needed(full, is_letter),
    classes.fits(full.kerning),
    is_letter.size == full.glyphs.size
  require small.kerning.rows.size == classes.left.size,
    small.kerning.column_count == classes.right.size
  require every i, row in classes.left {
    every j, column in classes.right { small.kerning.rows[i][j] == full.kerning.rows[row][column] }
  }

  require every id, glyph in full.glyphs {
    if is_letter[id] {
      any _, n in small.characters { classes.renumbers(glyph, small.glyphs[n]) }
    }
  }

  claim has_no_idle_class(small)
}

// What two steps each preserve, they preserve together.
proof fn changes_add_up(first: Font, second: Font, third: Font) {
  require agrees_with(second, first), keeps_parts_of(second, first)
  require agrees_with(third, second), keeps_parts_of(third, second)
  claim agrees_with(third, first), keeps_parts_of(third, first)

  prove every c, id in third.characters {
    is_built_alike(first.glyphs, first.characters[c], third.glyphs, id)
  } by {
    built_alike_in_turn(
      first.glyphs,
      first.characters[c],
      second.glyphs,
      second.characters[c],
      third.glyphs,
      id,
    )
  }
}

proof fn built_alike_in_turn(
  first: [Glyph],
  a: Int,
  second: [Glyph],
  b: Int,
  third: [Glyph],
  c: Int,
) {
  require is_built_alike(first, a, second, b), is_built_alike(second, b, third, c)
  claim is_built_alike(first, a, third, c)
  decreases max(a, 0)

  prove every at, part in first[a].parts {
    is_built_alike(first, part.glyph, third, third[c].parts[at].glyph)
  } by {
    built_alike_in_turn(
      first,
      part.glyph,
      second,
      second[b].parts[at].glyph,
      third,
      third[c].parts[at].glyph,
    )
  }
}
