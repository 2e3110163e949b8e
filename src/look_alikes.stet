// Finds the glyphs that look alike, and makes their characters and users all refer to one.
part look_alikes_proofs

import ./bitmap { Area, Bitmap, Point }
import ./font { Font, Glyph, GlyphId, Kerning, Part }
import ./meaning {
  advance_of, agrees_with, is_built_alike, keeps_parts_of, kerning_of, letter_area, letter_ink,
  same_letter_ink,
}

// What look-alikes have in common. Each part is named by the first of its own look-alikes.
// `bounds` follows from the rest, and is here so that a proof needn't show that.
data Look { advance: u8, drawing: Bitmap, parts: List<Part>, bounds: Area }

// What letters need in common to share a glyph, which has only one class for each side. Classes
// with the same kerning count as one, so each is named by the first such row or column.
data Role { look: GlyphId, row: Int?, column: Int? }

// Every glyph keeps its number, so the copies are still there, but nothing refers to them.
pub fn share_look_alikes(font: Font) -> Font {
  claim every c: Char { result.characters.has(c) == font.characters.has(c) }
  claim agrees_with(result, font)
  claim keeps_parts_of(result, font)

  looks = first_look_alikes(font)
  var shared = copy_for_sharing(font, looks, class_lenders(font, looks))
  roles = roles_in(shared, looks)
  firsts = first_equals(roles)
  spec unassigned = shared
  for character, id in font.characters {
    invariant shared.glyphs == unassigned.glyphs and shared.bounds == unassigned.bounds
    invariant shared.kerning == font.kerning and shared.height == font.height
    invariant every c: Char {
      shared.characters.has(c) == (font.characters.has(c) and not _rest.has(c))
    }

    invariant every c, new_id in shared.characters {
      font.characters.get(c) is some(old_id) and firsts[old_id] == new_id
    }

    shared.assign(character, firsts[id])
  }

  proof letters_stay_alike(font, shared, looks)
  proof kerning_stays(font, shared, roles)
  shared
}

// For each glyph, the first one that looks like it. Parts come first, so one pass finds them all.
fn first_look_alikes(font: Font) -> List<GlyphId> {
  claim result.size == font.glyphs.size and are_looks_of(font, result)

  var looks = List<GlyphId>(), firsts = Map<Look, GlyphId>()
  for id, glyph in font.glyphs {
    invariant looks.size == id and are_looks_of(font, looks)
    invariant every look, first in firsts {
      first < id and looks[first] == first and look.describes(font, first, looks)
    }

    look = Look {
      advance: glyph.advance,
      drawing: glyph.drawing,
      parts: first_parts(glyph, looks),
      bounds: font.bounds[id],
    }

    looks.push(firsts.get_or_insert(look, id))
  }

  looks
}

fn first_parts(glyph: Glyph, looks: [GlyphId]) -> List<Part> {
  proved require every part in glyph.parts { part.glyph < looks.size }
  claim are_first_parts(result, glyph, looks)

  glyph.parts.map(part => Part { ..part, glyph: looks[part.glyph] })
}

// For each glyph, the one whose kerning classes it's to have. A letter keeps its own.
//
// Look-alikes are stored as the first of them, since that has to stay ahead of the glyphs that use
// it. If it's only a part, such as a ring that looks like a later o, then the o can't share it
// unless it has the o's classes. So it borrows them, which changes no spacing, as a part is never
// kerned.
fn class_lenders(font: Font, looks: [GlyphId]) -> List<Int> {
  proved require looks.size == font.glyphs.size
  claim result.size == font.glyphs.size
  claim every _, id in font.characters { result[id] == id }

  letters = Set.of(font.characters.values())
  letter_like = Map.of(font.characters.values(), id => (looks[id], id))
  List.filled_by(font.glyphs.size, id => if letters.has(id) {
    id
  } else {
    letter_like.get(id) else id
  })
}

// Copies the glyphs, each with the classes of its lender, and with each part replaced by the first
// of its look-alikes. The copy has no characters yet.
fn copy_for_sharing(font: Font, looks: [GlyphId], lenders: [Int]) -> Font {
  proved require looks.size == font.glyphs.size and are_looks_of(font, looks)
  claim result.height == font.height and result.kerning == font.kerning
  claim result.characters.is_empty() and result.glyphs.size == font.glyphs.size
  claim are_copies_with_first_parts(font, result, looks)
  claim every id, glyph in result.glyphs { have_same_classes(glyph, font.glyphs[lenders[id]]) }

  var copied = Font(font.height, font.kerning)
  for id, glyph in font.glyphs {
    invariant copied.characters.is_empty() and copied.glyphs.size == id
    invariant are_copies_with_first_parts(font, copied, looks)

    lender = font.glyphs[lenders[id]]
    _ = copied.add_checked_glyph(
      Glyph {
        advance: glyph.advance,
        drawing: glyph.drawing,
        parts: first_parts(glyph, looks),
        left_class: lender.left_class,
        right_class: lender.right_class,
      },
      font.bounds[id],
    )
  }

  copied
}

fn roles_in(font: Font, looks: [GlyphId]) -> List<Role> {
  proved require looks.size == font.glyphs.size
  claim result.size == looks.size
  claim every id, role in result {
    role.look == looks[id] and role.stands_for(font.glyphs[id], font.kerning)
  }

  table = font.kerning.rows
  rows = first_equals(table)
  columns = first_equals(List.filled_by(font.kerning.column_count, at => table.map(row => row[at])))
  List.filled_by(font.glyphs.size, id => Role {
    look: looks[id],
    row: font.glyphs[id].left_class.map(class => rows[class]),
    column: font.glyphs[id].right_class.map(class => columns[class]),
  })
}

// For each item, the position of the first one that's equal to it.
fn first_equals<T: Key + Copy>(items: [T]) -> List<Int> {
  claim result.size == items.size
  claim every at, first in result { 0 <= first <= at and items[first] == items[at] }

  var positions = List<Int>(), firsts = Map<T, Int>()
  for at, item in items {
    invariant every key, first in firsts { 0 <= first < at and items[first] == key }

    positions.push(firsts.get_or_insert(item, at))
  }

  positions
}
