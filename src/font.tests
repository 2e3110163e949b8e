const dot = Glyph { advance: 2, drawing: Bitmap.of_pixels([(0, 0)]) }

fn made_of(parts: [Part]) -> Glyph { Glyph { advance: 2, drawing: Bitmap.of_pixels([]), parts } }

test "a glyph's bounds take in its parts, and theirs" {
  var font = Font(8)
  expect font.add_glyph(dot) == 0
  expect font.add_glyph(made_of([Part { glyph: 0, dx: 3, dy: -2 }])) == 1
  expect font.add_glyph(Glyph { ..dot, parts: [Part { glyph: 1, dx: 1, dy: 0 }] }) == 2
  expect font.bounds[1] == Area { left: 3, top: -2, right: 4, bottom: -1 }
  expect font.bounds[2] == Area { left: 0, top: -2, right: 5, bottom: 1 }
}

test "a glyph can't use itself or a later one" {
  var font = Font(8)
  _ = font.add_glyph(dot)
  expect font.add_glyph(made_of([Part { glyph: each(1, 2), dx: 0, dy: 0 }])) fails :later_part
}

test "ink may be 127 pixels from the origin, and no farther" {
  (dx, dy) = each((1, 0), (-1, 0), (0, 1), (0, -1))
  var font = Font(8)
  _ = font.add_glyph(Glyph { ..dot, drawing: Bitmap.of_pixels([(127 * dx, 127 * dy)]) })
  expect font.add_glyph(Glyph {
    ..dot,
    drawing: Bitmap.of_pixels([(128 * dx, 128 * dy)]),
  }) fails :out_of_reach

  expect font.add_glyph(made_of([Part { glyph: 0, dx: i8(dx), dy: i8(dy) }])) fails :out_of_reach
}

test "glyphs and parts stop at what a file can count" {
  var font = Font(8)
  _ = font.add_glyph(dot)
  part = Part { glyph: 0, dx: 0, dy: 0 }
  expect font.add_glyph(made_of(List.filled(256, part))) fails :too_many_parts
  _ = font.add_glyph(made_of(List.filled(255, part)))

  for _ in 2..65_535 { _ = font.add_glyph(dot) }
  expect font.add_glyph(dot) fails :too_many_glyphs
}

test "a pair is kerned by the left glyph's row and the right glyph's column" {
  kerning = Kerning { column_count: 2, rows: [[1, 2], [3, 4]] }
  first = Glyph { ..dot, left_class: 1, right_class: 1 }
  second = Glyph { ..dot, left_class: 0, right_class: 0 }
  expect kerning.between(first, second) == 3 and kerning.between(second, first) == 2
  expect kerning.between(first, dot) == 0 and kerning.between(dot, first) == 0

  var font = Font(8, kerning)
  expect font.add_glyph(Glyph { ..dot, left_class: 2 }) fails :unknown_class
  expect font.add_glyph(Glyph { ..dot, right_class: 2 }) fails :unknown_class
}

test "each lacking character is listed once, in order" {
  var font = Font(8)
  font.assign('a', font.add_glyph(dot))
  expect font.lacking("nab an".char_list()) == [' ', 'b', 'n']
}
