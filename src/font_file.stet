// Writes and reads the binary file that FORMAT.md describes.
import crc
import cursor { Cursor }
import ./bitmap { Area, Bitmap }
import ./font { Class, Font, Glyph, GlyphId, Kerning, LineHeight, Part, Refusal }

pub const magic = "BFNT"
const version = 1

const range_size = 8
const slot_size = 2
const glyph_size = 12
const part_size = 4
const checksum_size = 4

const no_glyph = 0xffff
const no_class = 0xff

data Range { first_code: u32, first_slot: u32 }

pub type Unreadable = not_a_font | other_version(u8) | damaged(Text)

pub Unreadable is Shown {
  fn text(self) -> Text {
    match self {
      :not_a_font => "it isn't a font file (`bitfont build` makes one from a source)"
      :other_version(number) => "it's in version {number} of the format, and not version {version}"
      :damaged(detail) => "it's damaged: {detail}"
    }
  }
}

pub fn encode(font: Font) -> List<u8> {
  (ranges, slots) = character_ranges(font)

  var out = copy magic.bytes
  out.extend([version, u8(font.height), u8(font.kerning.rows.size), font.kerning.column_count])
  out.put_le16(u16(font.glyphs.size))
  out.put_le32(u32(ranges.size))
  out.put_le32(u32(slots.size))

  for range in ranges {
    out.put_le32(range.first_code)
    out.put_le32(range.first_slot)
  }

  for slot in slots { out.put_le16(slot) }

  var data_start = 0
  for glyph in font.glyphs {
    put_glyph(edit out, glyph, data_start)
    data_start += part_size * glyph.parts.size + glyph.drawing.bits.size
  }

  for row in font.kerning.rows { out.extend(row.map(pixels => u8.wrap(pixels))) }

  for glyph in font.glyphs {
    for part in glyph.parts {
      out.put_le16(u16(part.glyph))
      out.extend([u8.wrap(part.dx), u8.wrap(part.dy)])
    }

    out.extend(glyph.drawing.bits)
  }

  out.put_le32(crc.crc32(0, out))
  out
}

fn character_ranges(font: Font) -> (List<Range>, List<u16>) {
  var ranges = List<Range>(), slots = List<u16>(), next_code = 0
  for character in font.characters.keys().sorted() {
    gap = Int(character) - next_code
    if ranges.is_empty() or gap * slot_size >= range_size {
      ranges.push(Range { first_code: u32(Int(character)), first_slot: u32(slots.size) })
    } else {
      slots.grow_by(gap, no_glyph)
    }

    slots.push(u16(font.characters[character]))
    next_code = Int(character) + 1
  }

  (ranges, slots)
}

fn put_glyph(edit out: List<u8>, glyph: Glyph, data_start: Int) {
  area = glyph.drawing.area
  out.put_le32(u32(data_start))
  out.push(glyph.advance)
  out.extend([u8.wrap(i8(area.left)), u8.wrap(i8(area.top)), u8(area.width()), u8(area.height())])
  out.extend([u8(glyph.parts.size), class_byte(glyph.left_class), class_byte(glyph.right_class)])
}

fn class_byte(class: Class?) -> u8 {
  if class is some(number) { u8(number) } else { no_class }
}

pub fn decode(file: [u8]) -> Font fails Unreadable {
  claim never panics

  if not file.starts_with(magic) { fail :not_a_font }
  if file.get(magic.size) is some(found) and found != version { fail :other_version(found) }

  end = file.size - checksum_size
  if end <= magic.size or file.le32(end) != crc.crc32(0, file[..end]) {
    fail :damaged("its checksum is wrong")
  }

  read_tables(file[magic.size + 1..end]) catch cursor.Error(_) {
    fail :damaged("a table is cut short")
  }
}

// No table is allocated until its bytes are known to be there.
fn read_tables(body: [u8]) -> Font {
  var input = cursor.new(body)
  height = LineHeight.of(input.u8()) else fail Unreadable.damaged("its line height is impossible")
  row_count = input.u8()
  column_count = input.u8()
  glyph_count = Int(input.le16())
  range_count = Int(input.le32())
  slot_count = Int(input.le32())

  ranges = input.bytes(range_count * range_size)
  slots = input.bytes(slot_count * slot_size)
  var records = cursor.new(input.bytes(glyph_count * glyph_size))
  var rows = List<List<i8>>()
  for _ in 0..row_count {
    rows.push(input.bytes(column_count).map(byte => i8.wrap(byte)))
  }

  var font = Font(height, Kerning { column_count, rows })
  var data = cursor.new(input.rest)
  for id in 0..glyph_count {
    _ = font.add_glyph(read_glyph(edit records, edit data)) catch Refusal(refusal) {
      fail Unreadable.damaged("glyph {id} {refusal.message}")
    }
  }

  if not data.is_at_end() { fail Unreadable.damaged("it has bytes that no glyph uses") }
  read_characters(edit font, ranges, slots)
  font
}

fn read_glyph(edit records: Cursor, edit data: Cursor) -> Glyph {
  if records.le32() != data.position() { fail Unreadable.damaged("a glyph's data is out of place") }
  advance = records.u8()
  left = Int(i8.wrap(records.u8()))
  top = Int(i8.wrap(records.u8()))
  width = Int(records.u8())
  height = Int(records.u8())
  part_count = records.u8()
  left_class = Class.of(records.u8())  // `no_class` is the one byte that isn't a Class.
  right_class = Class.of(records.u8())

  var parts = List<Part>()
  for _ in 0..part_count {
    glyph = GlyphId.of(data.le16()) else fail Unreadable.damaged("a part has no glyph")
    parts.push(Part { glyph, dx: i8.wrap(data.u8()), dy: i8.wrap(data.u8()) })
  }

  area = Area { left, top, right: left + width, bottom: top + height }
  drawing = Bitmap.of_bits(area, data.bytes((width * height + 7) / 8))
  Glyph { advance, drawing, parts, left_class, right_class }
}

fn read_characters(edit font: Font, range_table: [u8], slot_table: [u8]) {
  var ranges = cursor.new(range_table), slots = cursor.new(slot_table), next_code = 0
  while not ranges.is_at_end() {
    first_code = Int(ranges.le32())
    first_slot = Int(ranges.le32())
    end_slot = if ranges.rest.le32(4) is some(next) {
      Int(next)
    } else {
      slot_table.size / slot_size
    }

    if first_code < next_code
        or first_slot * slot_size != slots.position()
        or end_slot <= first_slot {
      fail Unreadable.damaged("its ranges are out of order")
    }

    next_code = first_code + end_slot - first_slot
    for code in first_code..next_code {
      id = GlyphId.of(slots.le16()) else continue  // `no_glyph` is the one number that isn't an id.
      if id >= font.glyphs.size { fail Unreadable.damaged("a character's glyph doesn't exist") }
      font.assign(character_with(code), id)
    }
  }

  if not slots.is_at_end() { fail Unreadable.damaged("it has slots that no range uses") }
}

fn character_with(code: Int) -> Char {
  if u32.of(code) is some(number) and Char.of(number) is some(character) { return character }
  fail Unreadable.damaged("a range has a code that isn't a character")
}
