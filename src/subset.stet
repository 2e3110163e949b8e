// Cuts a font down to some of its characters.
import ./font { Class, Font, Glyph, GlyphId, Kerning, Part }

// For each glyph of the full font, its number in the subset if it's kept.
type NewIds = List<GlyphId?>

// The classes that are kept, by their old numbers. A class's new number is its position here.
data KeptClasses { left: List<Class>, right: List<Class> }

// Keeps each wanted character that the font has, with the shapes and the kerning that they need.
pub fn subset(full: Font, wanted: Set<Char>) -> Font {
  is_letter = letters_for(full, wanted)
  is_needed = with_parts(full, is_letter)
  classes = classes_between(full, is_letter)

  var small = Font(full.height, cut_table(full.kerning, classes))
  new_ids = copy_glyphs(full, is_letter, is_needed, classes, edit small)
  for character, id in full.characters {
    if wanted.has(character) {
      small.assign(character, new_ids[id] else panic("every letter is kept"))
    }
  }

  small
}

// Flags each glyph that a wanted character stands for.
fn letters_for(full: Font, wanted: Set<Char>) -> List<Bool> {
  var is_letter = List.filled(full.glyphs.size, false)
  for character, id in full.characters {
    if wanted.has(character) { is_letter[id] = true }
  }

  is_letter
}

// Adds their parts, and the parts of those. One pass from the end finds them all, since a part
// comes before every glyph that uses it.
fn with_parts(full: Font, is_letter: [Bool]) -> List<Bool> {
  var is_needed = copy is_letter
  for id in reverse 0..full.glyphs.size {
    if not is_needed[id] { continue }
    for part in full.glyphs[id].parts { is_needed[part.glyph] = true }
  }

  is_needed
}

// A class is kept if it changes the spacing of some pair of kept letters, whether or not the
// strings have that pair. A product may join its strings, or format numbers, as it runs.
fn classes_between(full: Font, is_letter: [Bool]) -> KeptClasses {
  var lefts = Set<Class>(), rights = Set<Class>()
  for id, glyph in full.glyphs {
    if not is_letter[id] { continue }
    if glyph.left_class is some(class) { lefts.add(class) }
    if glyph.right_class is some(class) { rights.add(class) }
  }

  table = full.kerning.rows
  rows = lefts.keys().sorted()
  columns = rights.keys().sorted()
  KeptClasses {
    left: rows.filter(row => columns.any(column => table[row][column] != 0)),
    right: columns.filter(column => rows.any(row => table[row][column] != 0)),
  }
}

fn cut_table(kerning: Kerning, classes: KeptClasses) -> Kerning {
  rows = classes.left.map(row => classes.right.map(column => kerning.rows[row][column]))
  Kerning { column_count: u8(classes.right.size), rows }
}

fn copy_glyphs(
  full: Font,
  is_letter: [Bool],
  is_needed: [Bool],
  classes: KeptClasses,
  edit small: Font,
) -> NewIds {
  var new_ids = NewIds()
  for id, glyph in full.glyphs {
    if not is_needed[id] {
      new_ids.push(none)
      continue
    }

    // A glyph that's only kept as a part is never kerned.
    copied = Glyph {
      advance: glyph.advance,
      drawing: glyph.drawing,
      parts: glyph.parts.map(part => renumbered(part, new_ids)),
      left_class: if is_letter[id] { new_class(glyph.left_class, classes.left) } else { none },
      right_class: if is_letter[id] { new_class(glyph.right_class, classes.right) } else { none },
    }

    new_ids.push(small.add_checked_glyph(copied, full.bounds[id]))
  }

  new_ids
}

fn renumbered(part: Part, new_ids: [GlyphId?]) -> Part {
  Part { ..part, glyph: new_ids[part.glyph] else panic("a kept glyph's parts are kept") }
}

fn new_class(class: Class?, kept: [Class]) -> Class? { Class(try kept.find(try class)) }
