import ./compile { compile }

const sample_source = """
  height 3
  letter a
    offset -1 1
    #.#.
    .#..
  letter c é
    use a 1 -1
  left x a
  right x a
  right y c
  kern x y -2
  """

// Worked out by hand from FORMAT.md. The checksum follows.
const sample_body: List<u8> = [
  'B', 'F', 'N', 'T', 1, 3, 1, 2, 2, 0, 2, 0, 0, 0, 4, 0, 0, 0,  // header
  0x61, 0, 0, 0, 0, 0, 0, 0,                                     // 18: the range a to c
  0xe9, 0, 0, 0, 3, 0, 0, 0,                                     // 26: the range é
  0, 0, 0xff, 0xff, 1, 0, 1, 0,                                  // 34: slots
  0, 0, 0, 0, 3, 0xff, 1, 3, 2, 0, 0, 0,                         // 42: glyph a
  1, 0, 0, 0, 3, 0, 0, 0, 0, 1, 0xff, 1,                         // 54: glyph c
  0, 0xfe,                                                       // 66: kerning
  0b101_010_00,                                                  // 68: a's bitmap
  0, 0, 1, 0xff,                                                 // 69: c's part
]

fn sealed(body: [u8]) -> List<u8> { concat([body, crc.crc32(0, body).le_bytes()]) }

test "the format, worked by hand" { expect encode(compile(sample_source)) == sealed(sample_body) }

fn range_count(letters: Str) -> Int {
  character_ranges(compile("height 1\nletter {letters}\n#")).0.size
}

test range_count {
  "c b a" => 1
  "a e"   => 1  // Three empty slots take less room than a range.
  "a f"   => 2
}
