// Cuts a font down to some of its characters.
part subset_proofs

import ./bitmap { Point }
import ./font { Class, Font, Glyph, GlyphId, Kerning, Part, max_classes }
import ./look_alikes { share_look_alikes }
import ./meaning {
  advance_of, agrees_with, can_draw, frame_of, has_no_idle_class, is_built_alike, is_used,
  keeps_parts_of, kerning_of, letter_area, pen_at, same_letter_ink, shares_only_alike, text_ink,
}
import ./render { Line, Renderer, max_text_size }

// For each glyph of the full font, its number in the subset if it's kept.
type NewIds = List<GlyphId?>

// The classes that are kept, by their old numbers. A class's new number is its position here.
data KeptClasses { left: List<Class>, right: List<Class> }

// Keeps the wanted characters, and stores their look-alikes once.
pub fn subset(full: Font, wanted: Set<Char>) -> Font {
  claim every c: Char {
    result.characters.has(c) == (wanted.has(c) and full.characters.has(c))
  }

  claim agrees_with(result, full)
  claim shares_only_alike(result, full)
  claim keeps_parts_of(result, full)
  claim every id in 0..result.glyphs.size { is_used(result, id) }
  claim has_no_idle_class(result)
  claim never panics
  claim terminates

  // The first cut leaves only the kerning that could keep look-alikes apart. The second drops their
  // copies, and any class that only a copy was in.
  kept = keep_only(full, wanted)
  shared = share_look_alikes(kept)
  small = keep_only(shared, wanted)
  proof changes_add_up(full, kept, shared)
  proof changes_add_up(full, shared, small)
  small
}

// Keeps each wanted character that the font has, with the shapes and the kerning that they need.
pub fn keep_only(full: Font, wanted: Set<Char>) -> Font {
  claim every c: Char {
    result.characters.has(c) == (wanted.has(c) and full.characters.has(c))
  }

  claim agrees_with(result, full)
  claim keeps_parts_of(result, full)
  claim every id in 0..result.glyphs.size { is_used(result, id) }
  claim has_no_idle_class(result)
  claim never panics
  claim terminates

  is_letter = letters_for(full, wanted)
  is_needed = with_parts(full, is_letter)
  classes = classes_between(full, is_letter)

  var small = Font(full.height, cut_table(full.kerning, classes))
  new_ids = copy_glyphs(full, is_letter, is_needed, classes, edit small)
  spec glyphs = small.glyphs
  spec bounds = small.bounds
  spec kerning = small.kerning
  for character, id in full.characters {
    invariant small.glyphs == glyphs and small.kerning == kerning and small.height == full.height
    invariant small.bounds == bounds
    invariant every c: Char {
      small.characters.has(c) == (wanted.has(c) and full.characters.has(c) and not _rest.has(c))
    }

    invariant every c, new_id in small.characters {
      full.characters.get(c) is some(old_id) and is_letter[old_id] and new_ids[old_id] == new_id
    }

    if wanted.has(character) {
      small.assign(character, new_ids[id] else panic("every letter is kept"))
    }
  }

  prove every id, new_id in new_ids {
    if new_id is some(n) { is_used(small, n) }
  } by {
    if is_letter[id] {
      prove every c, letter in full.characters {
        if wanted.has(c) and letter == id { small.characters.get(c) == new_id }
      }
    } else {
      part_stays_used(full, small, new_ids, is_needed, id)
    }
  }

  prove every c, _ in small.characters { letter_area(small, c) == letter_area(full, c) }
  prove every c, _ in small.characters { advance_of(small, c) == advance_of(full, c) }
  prove every c, id in small.characters {
    is_built_alike(full.glyphs, full.characters[c], small.glyphs, id)
  } by {
    copy_is_built_alike(full, small, new_ids, full.characters[c])
  }

  proof same_letter_ink(small, full)
  prove every left, _ in small.characters {
    every right, _ in small.characters {
      kerning_of(small, left, right) == kerning_of(full, left, right)
    }
  }

  prove every c, id in full.characters {
    if wanted.has(c) {
      small.characters.get(c) is some(n) and classes.renumbers(full.glyphs[id], small.glyphs[n])
    }
  }

  proof classes_stay_needed(full, small, is_letter, classes)
  small
}

// The promise of the whole program, stated of the real subsetter and the real renderer: both draws
// finish, with the same width, frame and pixels. It's only here to be proved.
pub fn draws_the_same(full: Font, wanted: Set<Char>, text: [Char]) -> (Line, Line) {
  proved require every c in text { wanted.has(c) and full.characters.has(c) }
  proved require text.size <= max_text_size
  claim result.0.width == result.1.width and result.0.image.looks_like(result.1.image)
  claim never panics
  claim terminates

  small = subset(full, wanted)
  proof same_text(full, small, text)
  (Renderer(full).draw(text), Renderer(small).draw(text))
}

// Flags each glyph that a wanted character stands for.
fn letters_for(full: Font, wanted: Set<Char>) -> List<Bool> {
  claim result.size == full.glyphs.size
  claim every c, id in full.characters {
    if wanted.has(c) { result[id] }
  }

  claim every id, flag in result {
    if flag {
      any c, letter in full.characters { wanted.has(c) and letter == id }
    }
  }

  var is_letter = List.filled(full.glyphs.size, false)
  for character, id in full.characters {
    if wanted.has(character) { is_letter[id] = true }
  }

  is_letter
}

// Adds their parts, and the parts of those. One pass from the end finds them all, since a part
// comes before every glyph that uses it.
fn with_parts(full: Font, is_letter: [Bool]) -> List<Bool> {
  proved require is_letter.size == full.glyphs.size
  claim result.size == full.glyphs.size
  claim every id, flag in is_letter {
    if flag { result[id] }
  }

  claim every id, glyph in full.glyphs {
    if result[id] {
      every part in glyph.parts { result[part.glyph] }
    }
  }

  claim every id, flag in result {
    if flag { is_letter[id] or is_part_of_any(full.glyphs, result, id) }
  }

  var is_needed = copy is_letter
  for id in reverse 0..full.glyphs.size {
    if not is_needed[id] { continue }
    for part in full.glyphs[id].parts { is_needed[part.glyph] = true }
  }

  is_needed
}

// A class is kept if it changes the spacing of some pair of kept letters, whether or not the
// strings have that pair. A product may join its strings, or format numbers, as it runs.
fn classes_between(full: Font, is_letter: [Bool]) -> KeptClasses {
  proved require is_letter.size == full.glyphs.size
  claim result.fits(full.kerning)
  claim result.are_needed(full, is_letter)
  claim every a, left in full.glyphs {
    every b, right in full.glyphs {
      if is_letter[a]
          and is_letter[b]
          and left.left_class is some(row)
          and right.right_class is some(column)
          and full.kerning.rows[row][column] != 0 {
        result.left.has(row) and result.right.has(column)
      }
    }
  }

  var lefts = Set<Class>(), rights = Set<Class>()
  for id, glyph in full.glyphs {
    invariant every done in 0..id {
      if is_letter[done] and full.glyphs[done].left_class is some(class) { lefts.has(class) }
    }

    invariant every done in 0..id {
      if is_letter[done] and full.glyphs[done].right_class is some(class) { rights.has(class) }
    }

    invariant every class in lefts {
      any at, each in full.glyphs { is_letter[at] and each.left_class == class }
    }

    invariant every class in rights {
      any at, each in full.glyphs { is_letter[at] and each.right_class == class }
    }

    if not is_letter[id] { continue }
    if glyph.left_class is some(class) { lefts.add(class) }
    if glyph.right_class is some(class) { rights.add(class) }
  }

  table = full.kerning.rows
  rows = in_order(lefts, table.size)
  columns = in_order(rights, full.kerning.column_count)
  KeptClasses {
    left: rows.filter(row => columns.any(column => table[row][column] != 0)),
    right: columns.filter(column => rows.any(row => table[row][column] != 0)),
  }
}

fn in_order(classes: Set<Class>, class_count: Int) -> List<Class> {
  proved require 0 <= class_count <= max_classes
  claim result.size <= class_count and is_rising(result)
  claim every class: Class {
    result.has(class) == (class < class_count and classes.has(class))
  }

  var ordered = List<Class>()
  for class in 0..class_count {
    if classes.has(class) { ordered.push(class) }
  }

  ordered
}

fn cut_table(kerning: Kerning, classes: KeptClasses) -> Kerning {
  proved require classes.fits(kerning)
  claim result.rows.size == classes.left.size and result.column_count == classes.right.size
  claim every i, row in classes.left {
    every j, column in classes.right { result.rows[i][j] == kerning.rows[row][column] }
  }

  rows = classes.left.map(row => classes.right.map(column => kerning.rows[row][column]))
  Kerning { column_count: u8(classes.right.size), rows }
}

fn copy_glyphs(
  full: Font,
  is_letter: [Bool],
  is_needed: [Bool],
  classes: KeptClasses,
  edit small: Font,
) -> NewIds {
  proved require is_letter.size == full.glyphs.size and is_needed.size == full.glyphs.size
  proved require every id, glyph in full.glyphs {
    if is_needed[id] {
      every part in glyph.parts { is_needed[part.glyph] }
    }
  }

  proved require small.glyphs.is_empty()
  proved require small.kerning.rows.size == classes.left.size
    and small.kerning.column_count == classes.right.size
  claim small.height == old small.height and small.kerning == old small.kerning
  claim identical(small.characters, old small.characters)
  claim result.size == full.glyphs.size
  claim every id, new_id in result { (new_id is not none) == is_needed[id] }
  claim are_renumbered_copies(full.glyphs, small.glyphs, result)
  claim every id, new_id in result {
    if new_id is some(n) { small.bounds.get(n) == full.bounds[id] }
  }

  claim every n in 0..small.glyphs.size {
    any new_id in result { new_id is some(m) and m == n }
  }

  claim every id, new_id in result {
    if new_id is some(n) and is_letter[id] { classes.renumbers(full.glyphs[id], small.glyphs[n]) }
  }

  var new_ids = NewIds()
  for id, glyph in full.glyphs {
    invariant new_ids.size == id and small.glyphs.size <= id
    invariant small.height == old small.height and small.kerning == old small.kerning
    invariant identical(small.characters, old small.characters)
    invariant every done, new_id in new_ids { (new_id is not none) == is_needed[done] }
    invariant are_renumbered_copies(full.glyphs, small.glyphs, new_ids)
    invariant every n in 0..small.glyphs.size {
      any new_id in new_ids { new_id is some(m) and m == n }
    }

    invariant every done, new_id in new_ids {
      if new_id is some(n) { small.bounds[n] == full.bounds[done] }
    }

    invariant every done, new_id in new_ids {
      if new_id is some(n) and is_letter[done] {
        classes.renumbers(full.glyphs[done], small.glyphs[n])
      }
    }

    if not is_needed[id] {
      new_ids.push(none)
      continue
    }

    // A glyph that's only kept as a part is never kerned.
    copied = Glyph {
      advance: glyph.advance,
      drawing: glyph.drawing,
      parts: glyph.parts.map(part => renumbered(part, new_ids)),
      left_class: if is_letter[id] { new_class(glyph.left_class, classes.left) } else { none },
      right_class: if is_letter[id] { new_class(glyph.right_class, classes.right) } else { none },
    }

    new_ids.push(small.add_checked_glyph(copied, full.bounds[id]))
  }

  new_ids
}

fn renumbered(part: Part, new_ids: [GlyphId?]) -> Part {
  Part { ..part, glyph: new_ids[part.glyph] else panic("a kept glyph's parts are kept") }
}

fn new_class(class: Class?, kept: [Class]) -> Class? { Class(try kept.find(try class)) }
