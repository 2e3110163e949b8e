import ./compile { compile }
import ./source { parse }

fn cut(source: Str, wanted: Str) -> Font {
  subset(compile(parse(source)), Set.of(wanted.char_list()))
}

test "a shape stays however indirectly it's used, and is renumbered" {
  full = """
    height 2
    letter x
      ###
    shape dot
      #
    shape two_dots
      use dot
      use dot 2 0
    letter u
      .##
    letter ü
      use u 0 1
      use two_dots
    letter ẋ
      use x 0 1
      use dot
    """
  needed = """
    height 2
    shape dot
      #
    shape two_dots
      use dot
      use dot 2 0
    shape plain_u
      .##
    letter ü
      use plain_u 0 1
      use two_dots
    """
  expect cut(full, "ü?") == compile(parse(needed))
}

const kerned = """
  height 1
  letter a
    #
  letter b
    #
  letter c
    #
  letter ç
    use c
  left a a
  left b b
  left c c
  right a a
  right b b
  right c c
  kern a a 1
  kern a b 2
  kern b c 3
  kern c c 4
  """

test "a class only stays if it affects a pair of kept letters" {
  expect cut(kerned, "abc").kerning == compile(parse(kerned)).kerning
  expect cut(kerned, "ab").kerning == Kerning { column_count: 2, rows: [[1, 2]] }
  expect cut(kerned, "bc").kerning == Kerning { column_count: 1, rows: [[3], [4]] }
  expect cut(kerned, "bç").kerning == Kerning {}  // c is only a part here.
}

test "a glyph's other characters go" {
  expect cut("height 1\nletter A Α А\n#", "Α") == compile(parse("height 1\nletter Α\n#"))
}

test "nothing may be wanted" { expect cut(kerned, "") == compile(parse("height 1")) }

// Checks that the subset is just the font that `needed` builds, and is its own subset.
fn expect_cut(full: Str, wanted: Str, needed: Str) {
  small = cut("height 2\n{full}", wanted)
  expect small == compile(parse("height 2\n{needed}"))
  expect subset(small, Set.of(wanted.char_list())) == small
}

test "look-alikes share a glyph, but only the wanted ones are characters" {
  full = "letter A\n#.\nletter Α\n#.\n..\nletter А\noffset -1 0\n.#."
  expect_cut(full, "AΑА", "letter A Α А\n#.")
  expect_cut(full, "А", "letter А\n#.")
}

test "glyphs that differ in any one way stay apart" {
  shapes = "shape dot\n#\nshape bar\n##\nshape wide_dot\n#.\n"
  (one, other) = each(
    ("#.#", "###"),
    ("#..", "#..."),
    ("#..", ".#."),
    ("#..", "...\n#.."),
    ("##.", "#..\n#.."),
    ("advance 1", "advance 2"),
    ("#", "use dot"),
    ("use dot", "use dot 1 0"),
    ("use dot", "use dot 0 1"),
    ("use dot", "use dot\nuse dot"),
    ("advance 3\nuse dot", "advance 3\nuse wide_dot"),
    ("advance 3\nuse dot\nuse bar", "advance 3\nuse bar\nuse dot"),
  )

  small = cut("height 2\n{shapes}letter a\n{one}\nletter b\n{other}", "ab")
  expect small.characters['a'] != small.characters['b']
}

test "letters whose parts are look-alikes share a glyph, however deep those are" {
  first = "shape dot\n#\nshape moved\nuse dot 1 0\n"
  second = "shape spot\n#\nshape shifted\nuse spot 1 0\n"
  expect_cut(
    "{first}letter a\nuse moved\n{second}letter b\nuse shifted",
    "ab",
    "{first}letter a b\nuse moved",
  )
}

test "look-alikes stay apart just while a kept letter is kerned with only one of them" {
  kerning = each("left l A\nright r V\nkern l r -1", "left l V\nright r A\nkern l r -1")
  full = "letter A\n#\nletter Α\n#\nletter V\n##\n{kerning}"
  expect_cut(full, "AΑV", full)
  expect_cut(full, "AΑ", "letter A Α\n#")
}

test "a shape shares the glyph of a kerned letter, even one that comes after its user" {
  kerning = "left l o\nright r o\nkern l r 1"
  expect_cut(
    "shape ring\n#\nletter å\nuse ring 0 1\nletter o\n#\n{kerning}",
    "åo",
    "letter o\n#\nletter å\nuse o 0 1\n{kerning}",
  )
}

test "letters share a glyph even if their parts' own letters can't" {
  bases = "letter e\n#\nletter е\n#\nleft l e\nright r e\nkern l r 1"
  expect_cut("{bases}\nletter ë\nuse e\nletter ё\nuse е", "eеëё", "{bases}\nletter ë ё\nuse e")
}

test "look-alikes in different classes share a glyph if the kept letters can't tell them apart" {
  (side, other) = each(("left", "right"), ("right", "left"))
  kern = if side == "left" { "kern $ v" } else { "kern v $" }
  rest = "letter V\n##\n{other} v V\n{side} latin A\n{kern.replace("$", "latin")} -1\n"
  greek = "{side} greek Α\n{kern.replace("$", "greek")} -1\n"
  telling = "letter W\n###\n{other} w W\n{kern.replace("$", "greek").replace("v", "w")} -2"
  full = "letter A\n#\nletter Α\n#\n{rest}{greek}{telling}"
  expect_cut(full, "AΑV", "letter A Α\n#\n{rest}")
  expect_cut(full, "AΑVW", full)
}
