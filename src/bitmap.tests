type Near = Int where -6 <= it <= 6

fn bitmap_of(pixels: [(Near, Near)]) -> Bitmap {
  Bitmap.of_pixels(pixels.map(((x, y)) => (Int(x), Int(y))))
}

test "bits are packed row by row, highest first" {
  bitmap = Bitmap.of_pixels([(-1, 2), (1, 2), (0, 3), (1, 4)])
  expect bitmap.area == Area { left: -1, top: 2, right: 2, bottom: 5 }
  expect bitmap.bits == [0b101_010_00, 0b1_0000000]
}

test "a bitmap with no ink takes no room" {
  expect Bitmap.of_pixels([]) == Bitmap { area: Area {}, bits: [] }
}

test "a bitmap has just its pixels, and ink on all four edges" (pixels: List<(Near, Near)>) {
  bitmap = bitmap_of(pixels)
  for y in -8..=8 {
    for x in -8..=8 {
      expect bitmap.is_lit(x, y) == pixels.any(p => p.0 == x and p.1 == y)
    }
  }

  if pixels.is_empty() { return }
  area = bitmap.area
  expect pixels.any(p => p.0 == area.left) and pixels.any(p => p.0 == area.right - 1)
  expect pixels.any(p => p.1 == area.top) and pixels.any(p => p.1 == area.bottom - 1)
}

test "painting adds ink and erases none" (
  under: List<(Near, Near)>,
  over: List<(Near, Near)>,
  dx: Near,
  dy: Near,
) {
  var canvas = Bitmap.blank(Area { left: -12, top: -12, right: 13, bottom: 13 })
  canvas.paint(bitmap_of(under), 0, 0)
  canvas.paint(bitmap_of(over), dx, dy)
  for y in -12..=12 {
    for x in -12..=12 {
      expected =
        under.any(p => p.0 == x and p.1 == y) or over.any(p => p.0 + dx == x and p.1 + dy == y)
      expect canvas.is_lit(x, y) == expected
    }
  }
}
