// Finds the glyphs that look alike, and makes their characters and users all refer to one.
import ./bitmap { Area, Bitmap }
import ./font { Font, Glyph, GlyphId, Part }

// What look-alikes have in common. Each part is named by the first of its own look-alikes.
// `bounds` follows from the rest, and is here so that a proof needn't show that.
data Look { advance: u8, drawing: Bitmap, parts: List<Part>, bounds: Area }

// What letters need in common to share a glyph, which has only one class for each side. Classes
// with the same kerning count as one, so each is named by the first such row or column.
data Role { look: GlyphId, row: Int?, column: Int? }

// Every glyph keeps its number, so the copies are still there, but nothing refers to them.
pub fn share_look_alikes(font: Font) -> Font {
  looks = first_look_alikes(font)
  var shared = with_first_parts(font, looks)
  firsts = first_equals(roles_in(shared, looks))
  for character, id in font.characters { shared.assign(character, firsts[id]) }

  shared
}

// For each glyph, the first one that looks like it. Parts come first, so one pass finds them all.
fn first_look_alikes(font: Font) -> List<GlyphId> {
  var looks = List<GlyphId>(), firsts = Map<Look, GlyphId>()
  for id, glyph in font.glyphs {
    look = Look {
      advance: glyph.advance,
      drawing: glyph.drawing,
      parts: first_parts(glyph, looks),
      bounds: font.bounds[id],
    }

    looks.push(firsts.get_or_insert(look, id))
  }

  looks
}

fn first_parts(glyph: Glyph, looks: [GlyphId]) -> List<Part> {
  glyph.parts.map(part => Part { ..part, glyph: looks[part.glyph] })
}

// Copies the glyphs, with each part replaced by the first of its look-alikes.
fn with_first_parts(font: Font, looks: [GlyphId]) -> Font {
  // That first one has to stay ahead of its users. If it's no letter, it's never kerned, so it
  // takes the classes of a letter that looks like it, which can then share it.
  letters = Set.of(font.characters.values())
  letter_like = Map.of(font.characters.values(), id => (looks[id], id))

  var copied = Font(font.height, font.kerning)
  for id, glyph in font.glyphs {
    kerned = font.glyphs[if letters.has(id) { id } else { letter_like.get(id) else id }]
    _ = copied.add_checked_glyph(
      Glyph {
        advance: glyph.advance,
        drawing: glyph.drawing,
        parts: first_parts(glyph, looks),
        left_class: kerned.left_class,
        right_class: kerned.right_class,
      },
      font.bounds[id],
    )
  }

  copied
}

fn roles_in(font: Font, looks: [GlyphId]) -> List<Role> {
  table = font.kerning.rows
  rows = first_equals(table)
  columns = first_equals(List.filled_by(font.kerning.column_count, at => table.map(row => row[at])))
  List.filled_by(font.glyphs.size, id => Role {
    look: looks[id],
    row: font.glyphs[id].left_class.map(class => rows[class]),
    column: font.glyphs[id].right_class.map(class => columns[class]),
  })
}

// For each item, the position of the first one that's equal to it.
fn first_equals<T: Key + Copy>(items: [T]) -> List<Int> {
  var positions = List<Int>(), firsts = Map<T, Int>()
  for at, item in items { positions.push(firsts.get_or_insert(item, at)) }

  positions
}
