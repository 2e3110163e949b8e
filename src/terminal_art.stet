// Shows a bitmap as lines of text.
import ./bitmap { Bitmap }

// A character for each pixel, as in a font's source.
pub fn as_ascii(image: Bitmap) -> Text {
  var art = ""
  for y in image.area.top..image.area.bottom {
    for x in image.area.left..image.area.right {
      art.add(if image.is_lit(x, y) { "#" } else { "." })
    }

    art.add("\n")
  }

  art
}

// A character for each two pixels, one above the other, which makes them roughly square.
pub fn as_blocks(image: Bitmap) -> Text {
  var art = ""
  for y in image.area.top..image.area.bottom by 2 {
    var row = ""
    for x in image.area.left..image.area.right {
      row.add(block(image.is_lit(x, y), image.is_lit(x, y + 1)))
    }

    art.add("{row.trim_end()}\n")
  }

  art
}

table block(is_upper_lit: Bool, is_lower_lit: Bool) -> Str {
  true  | true  => "█"
  true  | false => "▀"
  false | true  => "▄"
  false | false => " "
}

test "both styles, with an odd number of rows" {
  image = Bitmap.of_pixels([(0, -1), (0, 0), (2, -1), (3, 0), (1, 1)])
  expect as_ascii(image) == "#.#.\n#..#\n.#..\n"
  expect as_blocks(image) == "█ ▀▄\n ▀\n"
}
