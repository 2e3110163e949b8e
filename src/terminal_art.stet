// Shows a bitmap as lines of text.
import ./bitmap { Bitmap }

// A character for each pixel, as in a font's source.
pub fn as_ascii(image: Bitmap) -> Text {
  var art = ""
  for y in image.area.top..image.area.bottom {
    for x in image.area.left..image.area.right {
      art.add(if image.is_lit(x, y) { "#" } else { "." })
    }

    art.add("\n")
  }

  art
}

// A character for each two pixels, one above the other, which makes them roughly square.
pub fn as_blocks(image: Bitmap) -> Text {
  var art = ""
  for y in image.area.top..image.area.bottom by 2 {
    var row = ""
    for x in image.area.left..image.area.right {
      row.add(block(image.is_lit(x, y), image.is_lit(x, y + 1)))
    }

    art.add("{row.trim_end()}\n")
  }

  art
}

table block(is_upper_lit: Bool, is_lower_lit: Bool) -> Str {
  true  | true  => "█"
  true  | false => "▀"
  false | true  => "▄"
  false | false => " "
}

test "both styles, with an odd number of rows" {
  image = Bitmap.of_pixels([(0, -1), (0, 0), (2, -1), (3, 0), (1, 1)])
  expect as_ascii(image) == "#.#.\n#..#\n.#..\n"
  expect as_blocks(image) == "█ ▀▄\n ▀\n"
}

type Near = Int where -4 <= it <= 4

test "each style reads back as the pixels that it was given" (dots: List<(Near, Near)>) {
  pixels = dots.map(((x, y)) => (Int(x), Int(y)))
  image = Bitmap.of_pixels(pixels)
  (left, top) = (image.area.left, image.area.top)

  var from_ascii = Set<(Int, Int)>(), from_blocks = Set<(Int, Int)>()
  for y, row in as_ascii(image).lines() {
    expect row.size == image.area.width()
    for x, mark in row.char_list() {
      if mark == '#' { from_ascii.add((left + x, top + y)) }
    }
  }

  for y, row in as_blocks(image).lines() {
    for x, mark in row.char_list() {
      if mark is '█' | '▀' { from_blocks.add((left + x, top + 2 * y)) }
      if mark is '█' | '▄' { from_blocks.add((left + x, top + 2 * y + 1)) }
    }
  }

  expect from_ascii == Set.of(pixels) and from_blocks == Set.of(pixels)
}
