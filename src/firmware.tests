// Draws straight from a font file's bytes, as a device would. It follows FORMAT.md and shares no
// code with the program, so it notices a slip that `encode` and `decode` both make.
import ./bitmap { Area, Bitmap }
import ./font { Font, Glyph, Kerning, Part }
import ./font_file { decode, encode }

pub data Picture { ink: Set<(Int, Int)>, width: Int }

// A file, and where each of its tables begins.
pub type Firmware { file: List<u8>, slots: Int, glyphs: Int, kerning: Int, data: Int }

const header_size = 18

fn number(file: [u8], at: Int, size: Int) -> Int {
  var value = 0
  for byte in reverse file[at..at + size] { value = value * 256 + byte }
  value
}

fn Firmware.unsigned(self, at: Int, size: Int = 1) -> Int { number(@file, at, size) }
fn Firmware.signed(self, at: Int) -> Int { (@unsigned(at) + 128) % 256 - 128 }

fn checksum(bytes: [u8]) -> Int {
  var sum = 0xffff_ffff
  for byte in bytes {
    sum ^= Int(byte)
    for _ in 0..8 { sum = (sum >> 1) ^ ((sum & 1) * 0xedb8_8320) }
  }

  sum ^ 0xffff_ffff
}

expect checksum("123456789") == 0xcbf4_3926  // The published check value of zlib's CRC-32.

// Also expects the tables to fill the file, with no padding.
pub fn Firmware.new(file: [u8]) -> Firmware {
  end = file.size - 4
  expect file.starts_with("BFNT") and file[4] == 1
  expect number(file, end, 4) == checksum(file[..end])

  slots = header_size + 8 * number(file, 10, 4)
  glyphs = slots + 2 * number(file, 14, 4)
  kerning = glyphs + 12 * number(file, 8, 2)
  data = kerning + Int(file[6]) * Int(file[7])

  var data_size = 0
  for record in glyphs..kerning by 12 {
    expect number(file, record, 4) == data_size
    data_size += 4 * Int(file[record + 9])
      + (Int(file[record + 7]) * Int(file[record + 8])).ceil_div(8)
  }

  expect data + data_size == end
  Firmware { file, slots, glyphs, kerning, data }
}

pub fn Firmware.line_height(self) -> Int { @unsigned(5) }

// Where the record of a character's glyph is. It searches the ranges by halves.
fn Firmware.record_for(self, character: Char) -> Int? {
  var low = 0, high = @unsigned(10, 4)
  while low < high {
    middle = (low + high) / 2
    if @unsigned(header_size + 8 * middle, 4) <= Int(character) {
      low = middle + 1
    } else {
      high = middle
    }
  }

  if low == 0 { return none }
  range = header_size + 8 * (low - 1)
  slot = @unsigned(range + 4, 4) + Int(character) - @unsigned(range, 4)
  end = if range + 8 < @slots { @unsigned(range + 12, 4) } else { @unsigned(14, 4) }
  if slot >= end { return none }

  glyph = @unsigned(@slots + 2 * slot, 2)
  if glyph == 0xffff { return none }
  @glyphs + 12 * glyph
}

pub fn Firmware.has(self, character: Char) -> Bool { @record_for(character) is not none }

fn Firmware.stamp(self, record: Int, x: Int, y: Int, edit ink: Set<(Int, Int)>) {
  parts = @data + @unsigned(record, 4)
  bitmap = parts + 4 * @unsigned(record + 9)
  (left, top) = (x + @signed(record + 5), y + @signed(record + 6))
  width = @unsigned(record + 7)
  for bit in 0..width * @unsigned(record + 8) {
    if (@file[bitmap + bit / 8] >> (7 - bit % 8)) & 1 == 1 {
      ink.add((left + bit % width, top + bit / width))
    }
  }

  for part in parts..bitmap by 4 {
    used = @glyphs + 12 * @unsigned(part, 2)
    expect used < record
    @stamp(used, x + @signed(part + 2), y + @signed(part + 3), edit ink)
  }
}

// It's none if the font lacks one of the characters.
pub fn Firmware.draw(self, text: [Char]) -> Picture? {
  var ink = Set<(Int, Int)>(), pen = 0, row = 0xff
  for character in text {
    record = try @record_for(character)
    column = @unsigned(record + 11)
    if row != 0xff and column != 0xff { pen += @signed(@kerning + row * @unsigned(7) + column) }

    @stamp(record, pen, 0, edit ink)
    pen += @unsigned(record + 4)
    row = @unsigned(record + 10)
  }

  Picture { ink, width: pen }
}

fn installed(font: Font) -> Firmware {
  file = encode(font)
  expect decode(file) == font
  Firmware(file)
}

fn character_at(code: Int) -> Char { Char.of(u32(code)) else panic("{code} isn't a character") }

test "a device finds each character's own glyph, whatever the gaps" (is_present: [Bool; 24]) {
  first = each(0, 0xf4, 0xfff4, 0x10_ffff - 23)
  var font = Font(1)
  for at in reverse 0..24 {
    if not is_present[at] { continue }
    id = font.add_glyph(Glyph { advance: u8(at), drawing: Bitmap.of_pixels([]) })
    font.assign(character_at(first + at), id)
  }

  device = installed(font)
  for at in 0..24 {
    width = device.draw([character_at(first + at)])?.width
    expect if is_present[at] { width == at } else { width is none }
  }
}

test "a device reads the largest bitmap, and the most parts and classes" {
  rows =
    List.filled_by(255, row => List.filled_by(255, column => i8((row + 2 * column) % 255 - 127)))
  var font = Font(128, Kerning { column_count: 255, rows })
  corners: List<(Int, Int)> = [(-127, -127), (127, -126), (-126, 127), (127, 127)]
  large = Glyph {
    advance: 255,
    drawing: Bitmap.of_pixels(corners),
    left_class: 254,
    right_class: 0,
  }

  font.assign('a', font.add_glyph(large))

  dot = font.add_glyph(Glyph { advance: 9, drawing: Bitmap.of_pixels([(0, 0)]), left_class: 9 })
  parts = List.filled_by(255, n => Part { glyph: dot, dx: i8(n - 127), dy: i8(127 - n) })
  slash = Glyph {
    advance: 0,
    drawing: Bitmap.of_pixels([(1, 1)]),
    parts,
    left_class: 0,
    right_class: 254,
  }

  font.assign('/', font.add_glyph(slash))

  device = installed(font)
  expect device.line_height() == 128
  expect device.draw(['a']) == Picture { ink: Set.of(corners), width: 255 }
  diagonal = List.filled_by(255, n => (n - 127, 127 - n))
  expect device.draw(['/']) == Picture { ink: Set.of(diagonal + [(1, 1)]), width: 0 }
  expect device.draw(['a', 'a'])?.width == 510 + 127
  expect device.draw(['a', '/'])?.width == 255 + 125
  expect device.draw(['/', 'a'])?.width == 255 - 127
}

// Its ranges, its slots and its bytes of data are each too many to count in 16 bits.
test "a device reads the most glyphs" {
  var font = Font(1)
  for id in 0..65_535 {
    parts: List<Part> = if id % 2 == 1 { [Part { glyph: id - 1, dx: 0, dy: 1 }] } else { [] }
    _ = font.add_glyph(Glyph {
      advance: u8(id % 251),
      drawing: Bitmap.of_pixels([(id % 127, 0)]),
      parts,
    })

    for code in [10 * id, 10 * id + 5] { font.assign(character_at(0x1_0000 + code), id) }
  }

  device = installed(font)
  for id in [0, 1, 255, 256, 257, 32_767, 32_768, 32_769, 65_533, 65_534] {
    var ink = Set.of([(id % 127, 0)])
    if id % 2 == 1 { ink.add(((id - 1) % 127, 1)) }
    expect device.draw([character_at(0x1_0005 + 10 * id)]) == Picture { ink, width: id % 251 }
    expect not device.has(character_at(0x1_0006 + 10 * id))
  }
}
