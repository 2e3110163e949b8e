import ./font { Kerning, Part }
import ./terminal_art { as_ascii }

// The text as `render --ascii` prints it.
pub fn drawn(font: Font, text: Str) -> Text {
  as_ascii(Renderer(font).draw(text.char_list()).image)
}

// l is a bar, and i is the lower half of one with a dot that pokes out above the line.
fn sample() -> Font {
  var font = Font(3, Kerning { column_count: 1, rows: [[-1]] })
  bar = Bitmap.of_pixels([(0, 0), (0, 1), (0, 2)])
  dot = font.add_glyph(Glyph { advance: 0, drawing: Bitmap.of_pixels([(0, 0)]) })
  font.assign('l', font.add_glyph(Glyph { advance: 3, drawing: bar, left_class: 0 }))
  i = Glyph {
    advance: 2,
    drawing: Bitmap.of_pixels([(0, 1), (0, 2)]),
    parts: [Part { glyph: dot, dx: -1, dy: -1 }],
    right_class: 0,
  }

  font.assign('i', font.add_glyph(i))
  font
}

fn drawn_in_sample(text: Str) -> Text { drawn(sample(), text) }

test drawn_in_sample {
  "ll" => "#..#..\n#..#..\n#..#..\n"
  "li" => ".#..\n#...\n#.#.\n#.#.\n"          // Kerned, and the image grows upward for the dot.
  "il" => "#.....\n...#..\n.#.#..\n.#.#..\n"  // Not kerned, and the dot overhangs on the left.
  "?l" => "##.#..\n##.#..\n##.#..\n"
  ""   => ".\n.\n.\n"
}

test "parts that share parts don't take exponential time" {
  var font = Font(1)
  var id = font.add_glyph(Glyph { advance: 1, drawing: Bitmap.of_pixels([(0, 0)]) })
  for _ in 0..100 {
    parts: List<Part> = [Part { glyph: id, dx: 0, dy: 0 }, Part { glyph: id, dx: 1, dy: 0 }]
    id = font.add_glyph(Glyph { advance: 1, drawing: Bitmap.of_pixels([]), parts })
  }

  font.assign('-', id)
  expect drawn(font, "-") == "#".repeat(101) + "\n"
}
