// What a text looks like in a font. These definitions never run: the renderer is proved to draw
// what they say, and the subsetter to preserve it.
part meaning_proofs

import ./bitmap { Area, Point }
import ./font { Font, Glyph }

pub spec fn can_draw(font: Font, text: [Char]) -> Bool {
  every character in text { font.characters.has(character) }
}

// A glyph has ink wherever its own drawing or one of its parts does.
pub spec fn glyph_ink(glyphs: [Glyph], id: Int, x: Int, y: Int) -> Bool {
  decreases max(id, 0)

  glyph = glyphs.get(id) else return false
  glyph.drawing.has_ink(x, y) or any part in glyph.parts {
    part.glyph < id and glyph_ink(glyphs, part.glyph, x - part.dx, y - part.dy)
  }
}

pub spec fn letter_ink(font: Font, character: Char, x: Int, y: Int) -> Bool {
  font.characters.get(character) is some(id) and glyph_ink(font.glyphs, id, x, y)
}

pub spec fn advance_of(font: Font, character: Char) -> Int {
  id = font.characters.get(character) else return 0
  Int(font.glyphs[id].advance)
}

// Two letters are only kerned if each has a class for its side of the pair.
pub spec fn kerning_of(font: Font, left: Char, right: Char) -> Int {
  left_id = font.characters.get(left) else return 0
  right_id = font.characters.get(right) else return 0
  row = font.glyphs[left_id].left_class else return 0
  column = font.glyphs[right_id].right_class else return 0
  Int(font.kerning.rows[row][column])
}

// Where the pen is for the letter at `index`. At `text.size`, that's the width of the text.
pub spec fn pen_at(font: Font, text: [Char], index: Int) -> Int {
  decreases max(index, 0)

  if index <= 0 or index > text.size { return 0 }
  previous = text[index - 1]
  kerning = if index < text.size { kerning_of(font, previous, text[index]) } else { 0 }
  pen_at(font, text, index - 1) + advance_of(font, previous) + kerning
}

// A text has ink wherever one of its letters does.
pub spec fn text_ink(font: Font, text: [Char], x: Int, y: Int) -> Bool {
  any index in 0..text.size {
    letter_ink(font, text[index], x - pen_at(font, text, index), y)
  }
}

// The room that a letter takes in a picture, counted from the pen.
pub spec fn letter_area(font: Font, character: Char) -> Area {
  id = font.characters.get(character) else return Area {}
  glyph_area(font, id)
}

pub spec fn glyph_area(font: Font, id: Int) -> Area {
  glyph = font.glyphs.get(id) else return Area {}
  if glyph.parts.is_empty() { glyph.drawing.area } else { font.bounds[id] }
}

// The edges of a picture. Unlike an Area's, they have no limit.
pub spec data Frame { left: Int, top: Int, right: Int, bottom: Int }

pub spec fn edges_of(area: Area) -> Frame {
  Frame { left: area.left, top: area.top, right: area.right, bottom: area.bottom }
}

// The line, at least one pixel wide, and grown to show the first `count` letters of the text.
pub spec fn frame_of(font: Font, text: [Char], count: Int) -> Frame {
  decreases max(count, 0)

  if count <= 0 or count > text.size {
    width = pen_at(font, text, text.size)
    return Frame { left: 0, top: 0, right: max(width, 1), bottom: font.height }
  }

  frame = frame_of(font, text, count - 1)
  area = letter_area(font, text[count - 1])
  if area.is_empty() { return frame }

  pen = pen_at(font, text, count - 1)
  Frame {
    left: min(frame.left, pen + area.left),
    top: min(frame.top, area.top),
    right: max(frame.right, pen + area.right),
    bottom: max(frame.bottom, area.bottom),
  }
}

// Each character of `small` has the ink, area, advance and kerning that it has in `full`.
pub spec fn agrees_with(small: Font, full: Font) -> Bool {
  small.height == full.height
    and (every c, _ in small.characters {
      full.characters.has(c) and advance_of(small, c) == advance_of(full, c)
    })
    and (every c, _ in small.characters {
      every p: Point {
        letter_ink(small, c, p.x, p.y) == letter_ink(full, c, p.x, p.y)
      }
    })
    and (every c, _ in small.characters { letter_area(small, c) == letter_area(full, c) })
    and every left, _ in small.characters {
      every right, _ in small.characters {
        kerning_of(small, left, right) == kerning_of(full, left, right)
      }
    }
}

// Two characters only have one glyph in `small` if they have the same ink and advance in `full`.
pub spec fn shares_only_alike(small: Font, full: Font) -> Bool {
  every a, id in small.characters {
    every b, other_id in small.characters {
      if id == other_id {
        advance_of(full, a) == advance_of(full, b) and every p: Point {
          letter_ink(full, a, p.x, p.y) == letter_ink(full, b, p.x, p.y)
        }
      }
    }
  }
}

// Each character of `small` is assembled as it is in `full`, and not just drawn the same.
pub spec fn keeps_parts_of(small: Font, full: Font) -> Bool {
  every c, id in small.characters {
    full.characters.get(c) is some(full_id)
      and is_built_alike(full.glyphs, full_id, small.glyphs, id)
  }
}

// The two glyphs have the same drawing, and parts in the same places that are built alike too.
pub spec fn is_built_alike(glyphs: [Glyph], id: Int, others: [Glyph], other_id: Int) -> Bool {
  decreases max(id, 0)

  glyph = glyphs.get(id) else return false
  other = others.get(other_id) else return false
  glyph.drawing == other.drawing
    and glyph.parts.size == other.parts.size
    and every at, part in glyph.parts {
      part.glyph < id
        and part.dx == other.parts[at].dx
        and part.dy == other.parts[at].dy
        and is_built_alike(glyphs, part.glyph, others, other.parts[at].glyph)
    }
}

// Whether a glyph is a character's, or a part of another. Since parts can't loop, if that's true of
// every glyph then each one is drawn by some character.
pub spec fn is_used(font: Font, id: Int) -> Bool {
  (any _, letter in font.characters { letter == id }) or any user in font.glyphs {
    any part in user.parts { part.glyph == id }
  }
}

// Each class has a character in it, and changes the spacing of some pair.
pub spec fn has_no_idle_class(font: Font) -> Bool {
  table = font.kerning.rows
  (every row in 0..table.size {
    (any _, id in font.characters { font.glyphs[id].left_class is some(class) and class == row })
      and any column in 0..font.kerning.column_count { table[row][column] != 0 }
  })
    and every column in 0..font.kerning.column_count {
      (any _, id in font.characters {
        font.glyphs[id].right_class is some(class) and class == column
      }) and any row in 0..table.size { table[row][column] != 0 }
    }
}
