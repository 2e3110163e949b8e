// A compiled font. A glyph's origin is where the pen is, on the top row of the line.
import ./bitmap { Area, Bitmap }

// These limits are the widths of the fields in a font file.
pub const max_glyphs = 65_535
pub const max_parts = 255
pub const max_classes = 255
pub const max_reach = 127  // How far a glyph's ink may be from its origin, in any direction.

pub type LineHeight = Int where 1 <= it <= max_reach + 1
pub type GlyphId = Int where 0 <= it < max_glyphs
pub type Class = Int where 0 <= it < max_classes

// Another glyph, drawn with its origin at (dx, dy).
pub data Part { glyph: GlyphId, dx: i8, dy: i8 }

pub data Glyph {
  advance: u8,  // How far the pen moves afterward.
  drawing: Bitmap,
  parts: List<Part> = [],
  left_class: Class? = none,   // Its row of the kerning table, when it's on the left of a pair.
  right_class: Class? = none,  // Its column, when it's on the right.
}

// What to add to the advance between a glyph of each left class and one of each right class.
pub data Kerning { column_count: u8 = 0, rows: List<List<i8>> = [] }
  where rows.size <= max_classes and every row in rows { row.size == column_count }

pub type Font {
  pub readonly height: LineHeight,
  pub readonly kerning: Kerning,
  pub readonly glyphs: List<Glyph> = [],
  pub readonly bounds: List<Area> = [],  // For each glyph, an area that holds it and its parts.
  pub readonly characters: Map<Char, GlyphId> = Map(),
}
  claim @glyphs.size <= max_glyphs and @bounds.size == @glyphs.size
  claim every _, id in @characters { id < @glyphs.size }
  claim every glyph in @glyphs {
    glyph.parts.size <= max_parts and @kerning.has_classes_of(glyph)
  }
  claim every glyph in @glyphs { is_within_reach(glyph.drawing.area) }
  claim every area in @bounds { is_within_reach(area) }
  claim every id, glyph in @glyphs { @bounds[id].holds(glyph.drawing.area, 0, 0) }

  // A glyph's parts all come before it, so no glyph is assembled from itself, however indirectly.
  claim every id, glyph in @glyphs {
    every part in glyph.parts { part.glyph < id }
  }
  claim every id, glyph in @glyphs {
    every part in glyph.parts { @bounds[id].holds(@bounds[part.glyph], part.dx, part.dy) }
  }

pub table Refusal | message: Str {
  too_many_glyphs | "is past the {max_glyphs} glyphs that a font can hold"
  too_many_parts  | "has more than {max_parts} parts"
  later_part      | "has a part that doesn't come before it"
  unknown_class   | "is in a class that the kerning table lacks"
  out_of_reach    | "has ink more than {max_reach} pixels from its origin"
}

pub fn Font.new(height: LineHeight, take kerning: Kerning = Kerning {}) -> Font {
  Font { height, kerning }
}

pub fn is_within_reach(area: Area) -> Bool {
  -max_reach <= area.left
    and area.right <= max_reach + 1
    and -max_reach <= area.top
    and area.bottom <= max_reach + 1
}

pub fn Font.add_glyph(edit self, take glyph: Glyph) -> GlyphId fails Refusal {
  claim if succeeds {
    result == old @glyphs.size and @glyphs == old @glyphs + [old glyph]
  }

  claim @height == old @height and @kerning == old @kerning
  claim identical(@characters, old @characters)

  id = GlyphId.of(@glyphs.size) else fail :too_many_glyphs
  if glyph.parts.size > max_parts { fail :too_many_parts }
  if glyph.parts.any(part => part.glyph >= id) { fail :later_part }
  if not @kerning.has_classes_of(glyph) { fail :unknown_class }
  if not is_within_reach(glyph.drawing.area) { fail :out_of_reach }

  var area = glyph.drawing.area
  for part in glyph.parts {
    area = area.including(@bounds[part.glyph], part.dx, part.dy)
    if not is_within_reach(area) { fail :out_of_reach }
  }

  @add_checked_glyph(glyph, area)
}

// For a glyph that's known to fit, such as one from another font.
pub fn Font.add_checked_glyph(edit self, take glyph: Glyph, area: Area) -> GlyphId {
  proved require @glyphs.size < max_glyphs and glyph.parts.size <= max_parts
  proved require @kerning.has_classes_of(glyph)
  proved require is_within_reach(glyph.drawing.area) and is_within_reach(area)
  proved require area.holds(glyph.drawing.area, 0, 0)
  proved require every part in glyph.parts {
    part.glyph < @glyphs.size and area.holds(@bounds[part.glyph], part.dx, part.dy)
  }

  @glyphs.push(glyph)
  @bounds.push(area)
  @glyphs.size - 1
}

pub fn Font.assign(edit self, character: Char, id: GlyphId) {
  proved require id < @glyphs.size

  @characters[character] = id
}

pub fn Font.glyph_for(self, character: Char) -> read Glyph? {
  @glyphs[try @characters.get(character)]
}

// The characters of `text` that the font lacks, in the order of their codes.
pub fn Font.lacking(self, text: [Char]) -> List<Char> {
  claim every character: Char {
    result.has(character) == (text.has(character) and not @characters.has(character))
  }

  Set.of(text.filter(character => not @characters.has(character))).keys().sorted()
}

pub fn Kerning.has_classes_of(self, glyph: Glyph) -> Bool {
  (glyph.left_class is not some(row) or row < @rows.size)
    and (glyph.right_class is not some(column) or column < @column_count)
}

// What to add to the advance of `left` when `right` follows it.
pub fn Kerning.between(self, left: Glyph, right: Glyph) -> i8 {
  require @has_classes_of(left), @has_classes_of(right)

  row = left.left_class else return 0
  column = right.right_class else return 0
  @rows[row][column]
}
