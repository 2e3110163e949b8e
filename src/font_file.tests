import ./compile { compile }
import ./source { parse }

const sample_source = """
  height 3
  letter a
    offset -1 1
    #.#.
    .#..
  letter c é
    use a 1 -1
  left x a
  right x a
  right y c
  kern x y -2
  """

// Worked out by hand from FORMAT.md. The checksum follows.
const sample_body: List<u8> = [
  'B', 'F', 'N', 'T', 1, 3, 1, 2, 2, 0, 2, 0, 0, 0, 4, 0, 0, 0,  // header
  0x61, 0, 0, 0, 0, 0, 0, 0,                                     // 18: the range a to c
  0xe9, 0, 0, 0, 3, 0, 0, 0,                                     // 26: the range é
  0, 0, 0xff, 0xff, 1, 0, 1, 0,                                  // 34: slots
  0, 0, 0, 0, 3, 0xff, 1, 3, 2, 0, 0, 0,                         // 42: glyph a
  1, 0, 0, 0, 3, 0, 0, 0, 0, 1, 0xff, 1,                         // 54: glyph c
  0, 0xfe,                                                       // 66: kerning
  0b101_010_00,                                                  // 68: a's bitmap
  0, 0, 1, 0xff,                                                 // 69: c's part
]

fn sealed(body: [u8]) -> List<u8> { concat([body, crc.crc32(0, body).le_bytes()]) }

test "the format, worked by hand" {
  expect encode(compile(parse(sample_source))) == sealed(sample_body)
}

fn range_count(letters: Str) -> Int {
  character_ranges(compile(parse("height 1\nletter {letters}\n#"))).0.size
}

test range_count {
  "c b a" => 1
  "a e"   => 1  // Three empty slots take less room than a range.
  "a f"   => 2
}

test "a file reads back as the font that was written" {
  expect decode(sealed(sample_body)) == compile(parse(sample_source))

  text = each(
    "height 1",
    "height 128\nletter U+0 U+D7FF U+E000 U+10FFFF\nadvance 255",
    "height 1\nletter a\noffset -127 -127\n{"{"#".repeat(255)}\n".repeat(255)}",
    "height 1\nletter a\n#\nleft x a",
    "height 1\nletter a\n#\nright x a",
  )
  font = compile(parse(text))
  expect decode(encode(font)) == font
}

test "a file that's cut short, or has a bit flipped, is refused" {
  file = sealed(sample_body)
  for at in 0..file.size {
    expect decode(file[..at]) fails _
    for bit in 0..8 {
      var flipped = copy file
      flipped[at] ^= u8(1) << bit
      expect decode(flipped) fails _
    }
  }
}

// Changes one byte of the sample, and gives it the right checksum.
fn complaint(at: Int, byte: u8) -> Text {
  var body = copy sample_body
  if at == body.size { body.push(byte) } else { body[at] = byte }
  _ = decode(sealed(body)) catch problem { return problem.text().trim_prefix("it's damaged: ") }
  "accepted"
}

test complaint {
  0, 'b'   => "it isn't a font file (`bitfont build` makes one from a source)"
  4, 2     => "it's in version 2 of the format, and not version 1"
  5, 0     => "its line height is impossible"
  13, 0xff => "a table is cut short"
  22, 1    => "its ranges are out of order"
  26, 0x63 => "its ranges are out of order"
  26, 0x64 => "accepted"
  27, 0xd8 => "a range has a code that isn't a character"
  30, 0    => "its ranges are out of order"
  34, 2    => "a character's glyph doesn't exist"
  47, 127  => "glyph 0 has ink more than 127 pixels from its origin"
  52, 1    => "glyph 0 is in a class that the kerning table lacks"
  54, 0    => "a glyph's data is out of place"
  69, 1    => "glyph 1 has a part that doesn't come before it"
  73, 0    => "it has bytes that no glyph uses"
}

test "a part that's no glyph, and slots with no range, are refused" {
  no_part = concat([sample_body[..69], [0xff, 0xff], sample_body[71..]])
  expect decode(sealed(no_part)) fails :damaged("a part has no glyph")

  no_ranges = concat([sample_body[..10], [0], sample_body[11..18], sample_body[34..]])
  expect decode(sealed(no_ranges)) fails :damaged("it has slots that no range uses")
}

test "whatever is accepted can be written again" (changes: List<(u8, u8)>) {
  var body = copy sample_body
  for (at, byte) in changes.first_items(3) { body[Int(at) % sample_body.size] = byte }
  font = decode(sealed(body)) catch _ { return }
  expect decode(encode(font)) == font
}
