import ./bitmap { Area }
import ./parsing { verdict_of }
import ./render { drawn }
import ./source { parse }

fn complaint(text: Str) -> Text {
  verdict_of(() => { _ = compile(parse("height 3\n{text}")) })
}

test "a drawing is cropped to its ink, and stays where it was drawn" {
  font = compile(parse("height 3\nletter a\n....\n.#..\n..#."))
  expect font.glyphs[0].drawing.area == Area { left: 1, top: 1, right: 3, bottom: 3 }
  expect drawn(font, "aa") == "........\n.#...#..\n..#...#.\n"
}

test "a letter is assembled from parts that are defined later, and advances as the first does" {
  font = compile(parse("""
    height 3
    letter ế
      use ê
      use dot 2 0
    letter ê
      use e
      use dot 0 1
    letter e е
      offset 0 2
      ##.
    shape dot
      #
    """))
  expect drawn(font, "ếêе") == "..#......\n#..#.....\n##.##.##.\n"
  expect font.glyphs.size == 4 and font.characters.size == 4
}

test "a pair is kerned by its classes, in that order only" {
  font = compile(parse("""
    height 1
    kern bars dots -2
    left bars -
    left bars =
    right dots .
    letter -
      ##...
    letter =
      ###...
    letter .
      #..
    letter :
      use .
    """))
  expect drawn(font, "-.") == "##.#..\n" and drawn(font, "=.") == "###.#..\n"
  expect drawn(font, ".-") == "#..##...\n"
  expect drawn(font, "-:") == "##...#..\n"  // A letter doesn't take its part's classes.
}

test "a side has room for 255 classes" {
  var text = ""
  for n in 0..255 {
    text.add("letter U+{n}\n#\nleft c{n} U+{n}\nright c{n} U+{n}\n")
  }

  expect complaint("{text}kern c254 c254 1") == "accepted"
  expect complaint("{text}right more U+0") == "1022: a font can hold only 255 right classes"
}

fn advance(lines: Str) -> u8 {
  compile(parse("height 1\nletter a\n{lines}")).glyphs[0].advance
}

test advance {
  "#.."              => 3
  "advance 7\n#.."   => 7
  "advance 4"        => 4
  "offset -1 0\n#.." => 2
  "offset -5 0\n#.." => 0
}

test complaint {
  "letter a\nuse a"                                     => "2: `a` is assembled from itself: a -> a"
  "shape up\nuse on\nshape on\nuse up"                  => "2: `up` is assembled from itself: up -> on -> up"
  "letter a\nuse b\nletter b\nuse c\nletter c d\nuse b" => "4: `b` is assembled from itself: b -> c -> b"
  "letter a b\n#\nuse b"                                => "2: `a` is assembled from itself: a -> a"
  "letter a\nuse acute"                                 => "3: `acute` isn't defined"
  "letter a\n#\nletter U+0061\n#"                       => "4: `a` was already defined on line 2"
  "left round o"                                        => "2: `o` isn't defined"
  "letter a b\n#\nleft x a\nleft y b"                   => "5: `b` is already in another left class"
  "letter a b\n#\nleft x a b\nright y a"                => "accepted"
  "letter a\n#\nleft x a\nkern x x 1"                   => "5: there's no right class `x`"
  "letter a\n#\nright x a\nkern x x 1"                  => "5: there's no left class `x`"
  "letter a\n#\nleft x a\nright x a\nkern x x 0\nkern x x 1" => "7: this pair was already kerned on line 6"
  "letter a\n#\nletter b\n{"use a\n".repeat(256)}"      => "4: `b` has more than 255 parts"
  "letter U+0020"                                       => "2: `U+0020` needs pixels, a `use` or an `advance`"
  "letter a\noffset 127 0\n.#"                          => "2: `a` has ink more than 127 pixels from its origin"
  "letter a\n{".".repeat(256)}"                         => "2: `a` is too wide for an advance of at most 255"
}

type Node = Int where 0 <= it < 5

test "a loop is reported exactly when there is one" (uses: List<(Node, Node)>) {
  var text = ""
  for node in 0..5 {
    text.add("letter {node}\n#\n")
    for (_, part) in uses.filter(((user, _)) => user == node) { text.add("use {part}\n") }
  }

  // Among five letters, only a loop allows a walk of five steps.
  var ends = Set.of([0, 1, 2, 3, 4])
  for _ in 0..5 {
    ends = Set.of(uses.filter(((user, _)) => ends.has(user)).map(edge => Int(edge.1)))
  }

  is_crowded = [0, 1, 2, 3, 4].any(node => uses.count(((user, _)) => user == node) > 255)
  verdict = if is_crowded { "has more than 255 parts" } else { "accepted" }
  expect complaint(text).contains(if ends.is_empty() { verdict } else { "assembled from itself" })
}
