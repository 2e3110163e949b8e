import ./compile { compile }
import ./source { parse }

fn cut(source: Str, wanted: Str) -> Font {
  subset(compile(parse(source)), Set.of(wanted.char_list()))
}

test "a shape stays however indirectly it's used, and is renumbered" {
  full = """
    height 2
    letter x
      ###
    shape dot
      #
    shape two_dots
      use dot
      use dot 2 0
    letter u
      .##
    letter ü
      use u 0 1
      use two_dots
    letter ẋ
      use x 0 1
      use dot
    """
  needed = """
    height 2
    shape dot
      #
    shape two_dots
      use dot
      use dot 2 0
    shape plain_u
      .##
    letter ü
      use plain_u 0 1
      use two_dots
    """
  expect cut(full, "ü?") == compile(parse(needed))
}

const kerned = """
  height 1
  letter a
    #
  letter b
    #
  letter c
    #
  letter ç
    use c
  left a a
  left b b
  left c c
  right a a
  right b b
  right c c
  kern a a 1
  kern a b 2
  kern b c 3
  kern c c 4
  """

test "a class only stays if it affects a pair of kept letters" {
  expect cut(kerned, "abc").kerning == compile(parse(kerned)).kerning
  expect cut(kerned, "ab").kerning == Kerning { column_count: 2, rows: [[1, 2]] }
  expect cut(kerned, "bc").kerning == Kerning { column_count: 1, rows: [[3], [4]] }
  expect cut(kerned, "bç").kerning == Kerning {}  // c is only a part here.
}

test "a glyph's other characters go" {
  expect cut("height 1\nletter A Α А\n#", "Α") == compile(parse("height 1\nletter Α\n#"))
}

test "nothing may be wanted" { expect cut(kerned, "") == compile(parse("height 1")) }
