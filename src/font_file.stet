// Writes and reads the binary file that FORMAT.md describes.
import crc
import ./font { Class, Font, Glyph }

const magic = "BFNT"
const version = 1

const range_size = 8
const slot_size = 2
const part_size = 4

const no_glyph = 0xffff
const no_class = 0xff

data Range { first_code: u32, first_slot: u32 }

pub fn encode(font: Font) -> List<u8> {
  (ranges, slots) = character_ranges(font)

  var out = copy magic.bytes
  out.extend([version, u8(font.height), u8(font.kerning.rows.size), font.kerning.column_count])
  out.put_le16(u16(font.glyphs.size))
  out.put_le32(u32(ranges.size))
  out.put_le32(u32(slots.size))

  for range in ranges {
    out.put_le32(range.first_code)
    out.put_le32(range.first_slot)
  }

  for slot in slots { out.put_le16(slot) }

  var data_start = 0
  for glyph in font.glyphs {
    put_glyph(edit out, glyph, data_start)
    data_start += part_size * glyph.parts.size + glyph.drawing.bits.size
  }

  for row in font.kerning.rows { out.extend(row.map(pixels => u8.wrap(pixels))) }

  for glyph in font.glyphs {
    for part in glyph.parts {
      out.put_le16(u16(part.glyph))
      out.extend([u8.wrap(part.dx), u8.wrap(part.dy)])
    }

    out.extend(glyph.drawing.bits)
  }

  out.put_le32(crc.crc32(0, out))
  out
}

fn character_ranges(font: Font) -> (List<Range>, List<u16>) {
  var ranges = List<Range>(), slots = List<u16>(), next_code = 0
  for character in font.characters.keys().sorted() {
    gap = Int(character) - next_code
    if ranges.is_empty() or gap * slot_size >= range_size {
      ranges.push(Range { first_code: u32(Int(character)), first_slot: u32(slots.size) })
    } else {
      slots.grow_by(gap, no_glyph)
    }

    slots.push(u16(font.characters[character]))
    next_code = Int(character) + 1
  }

  (ranges, slots)
}

fn put_glyph(edit out: List<u8>, glyph: Glyph, data_start: Int) {
  area = glyph.drawing.area
  out.put_le32(u32(data_start))
  out.push(glyph.advance)
  out.extend([u8.wrap(i8(area.left)), u8.wrap(i8(area.top)), u8(area.width()), u8(area.height())])
  out.extend([u8(glyph.parts.size), class_byte(glyph.left_class), class_byte(glyph.right_class)])
}

fn class_byte(class: Class?) -> u8 {
  if class is some(number) { u8(number) } else { no_class }
}
