import server/scenarios { CommandResult, read_file, read_file_bytes, run_command, write_file }
import ../sample_bdfs { bdf_of, example_bdf, full_header, glyph, line_of }

test "a mistake in the source is named, and leaves the old font alone" with scenarios {
  with_full_font(() => {
    before = read_file_bytes("full")
    write_file("loop.txt", "height 1\nletter a\nuse b\nletter b\nuse a")
    expect run_command("build loop.txt -o full")
      == failure("loop.txt:2: `a` is assembled from itself: a -> b -> a")
    expect read_file_bytes("full") == before
  })
}

test "a loop of shapes is refused even if no letter uses it" with scenarios {
  with_machine(() => {
    write_file("loop.txt", "height 3\nletter a\n#\nshape up\nuse down\nshape down\nuse up\n")
    expect run_command("build loop.txt -o loop.font")
      == failure("loop.txt:4: `up` is assembled from itself: up -> down -> up")
    expect read_file("loop.font") is none
  })
}

test "a divider below a blank line is refused, and doesn't become ink" with scenarios {
  with_machine(() => {
    letters = "height 3\nletter o\n  .#..\n  #.#.\n  .#..\nletter 0\n  use o\n"
    write_file("panel.txt", "{letters}\n// Accents\n##########\nshape acute\n  .#\n")
    expect run_command("build panel.txt -o out") == failure(
      "panel.txt:10: blank line 8 separates this row from `0`, and comments begin with //"
    )
    expect read_file("out") is none
  })
}

test "a lone CR ends a comment, and a line" with scenarios {
  with_machine(() => {
    write_file("cr.txt", "height 2\nletter a\n#. // top\r##\n")
    expect run_command("build cr.txt -o cr").exit_code == 0
    expect run_command("render cr --ascii a") == CommandResult { stdout: "#.\n##\n" }

    write_file("bad.txt", "height 1\rletter a\r\n#\rnonsense\n")
    expect run_command("build bad.txt -o bad")
      == failure("bad.txt:4: `nonsense` isn't a keyword or a row of pixels")
  })
}

fn font_line(character_set: Str) -> Text {
  "FONT -Misc-Tiny Sans-Medium-R-Normal--7-70-75-75-P-30-{character_set}"
}

test "harmless repeats, blank lines, set names and notes are built" with scenarios {
  panel = """
    import latin.bdf
    import cyrillic.bdf

    letter o
      .#.
      // The middle row.
      #.#
      .#.

      advance 4

    // ##########
    letter 0

      use o

    """
  latin_header: List<Text> = [
    "COMMENT STARTFONT",
    font_line("iso8859-1"),
    "SIZE 7 75 75",
    "FONTBOUNDINGBOX 3 3 0 0",
    "BITS_PER_PIXEL 1",
    "DWIDTH 9 0",
    "DWIDTH 5 0",
    "CHARS 2",
  ]

  latin = bdf_of(latin_header, [
    glyph('T', 4, "3 3 0 0", "E0 40 40").replace("SWIDTH", "SWIDTH 500 0\nSWIDTH"),
    glyph('L', none, "3 3 0 0", "80 80 E0"),
  ])

  cyrillic_header: List<Text> = [
    font_line("KOI8-R"),
    "FONTBOUNDINGBOX 3 3 0 0",
    "STARTPROPERTIES 2",
    "CHARSET_REGISTRY \"ISO10646\"",
    "CHARSET_ENCODING \"1\"",
    "ENDPROPERTIES",
    "CHARS 1",
  ]

  cyrillic = bdf_of(cyrillic_header, [glyph('П', 4, "3 3 0 0", "E0 A0 A0")])

  with_machine(() => {
    write_file("panel.txt", panel)
    write_file("latin.bdf", "{latin}Notes follow ENDFONT.\n")
    write_file("cyrillic.bdf", cyrillic)
    expect run_command("build panel.txt -o panel.font")
      == CommandResult { stderr: "5 characters, 5 glyphs, 0 kerning pairs, 144 bytes\n" }
    expect run_command("render panel.font --ascii TLПo0") == CommandResult {
      stdout: """
        ###.#....###..#...#..
        .#..#....#.#.#.#.#.#.
        .#..###..#.#..#...#..

        """,
    }
  })
}

// `message` begins with the line's number.
fn expect_bdf_refused(text: Str, message: Str) {
  with_machine(() => {
    write_file("bad.bdf", text)
    write_file("panel.txt", "import bad.bdf\n")
    expect run_command("build {each("bad.bdf", "panel.txt")} -o out")
      == failure("bad.bdf:{message}")
    expect read_file("out") is none
  })
}

test "a BDF in another character set, or with a short row or no end, is refused" with scenarios {
  letter = glyph('T', 4, "3 5 0 0", "E0 40 40 40 40")
  russian = bdf_of(full_header("KOI8", "R", 1), [letter])
  short = bdf_of(full_header("ISO8859", "1", 2), [letter, glyph('_', 10, "9 1 0 -1", "FF")])
  cut_off = bdf_of(full_header("ISO10646", "1", 1), [letter]).replace("ENDFONT\n", "")
  (text, line, message) = each(
    (
      russian,
      "CHARSET_REGISTRY \"KOI8\"",
      "the character set is KOI8-R, and only ISO10646 and ISO8859-1 are Unicode",
    ),
    (short, "FF", "this row has 8 bits, but BBX gives 9"),
    (cut_off, "ENDCHAR", "there's no ENDFONT, so the file may have been cut off"),
  )

  expect_bdf_refused(text, "{line_of(text, line)}: {message}")
}

test "a BDF whose lost lines or merge conflict give a glyph two advances is refused"
    with scenarios {
  from_space_to_t = "BITMAP\nENDCHAR\nSTARTCHAR T\nENCODING 84\n"
  conflict = "<<<<<<< HEAD\nDWIDTH 4 0\n=======\nDWIDTH 9 0\n>>>>>>> wide\nBBX 3 5"
  (text, message) = each(
    (example_bdf.replace(from_space_to_t, ""), "18: the glyph on line 12 has a second DWIDTH"),
    (
      example_bdf.replace("DWIDTH 4 0\nBBX 3 5", conflict),
      "25: the glyph on line 19 has a second DWIDTH",
    ),
  )

  expect_bdf_refused(text, message)
}

test "a glyph with two boxes is refused even if it's replaced" with scenarios {
  with_machine(() => {
    write_file("bad.bdf", example_bdf.replace("BBX 3 5 0 0", "BBX 3 5 0 0\nBBX 3 5 0 0"))
    write_file("panel.txt", "import bad.bdf\nletter T\n#")
    expect run_command("build panel.txt -o out")
      == failure("bad.bdf:24: the glyph on line 19 has a second BBX")
  })
}

test "a BDF whose FONT line alone names another character set is refused" with scenarios {
  // The code of ô is that of Cyrillic Т in KOI8-R.
  russian = bdf_of(
    [font_line("KOI8-R"), "SIZE 7 75 75", "FONTBOUNDINGBOX 3 3 0 0", "CHARS 1"],
    [glyph('ô', 4, "3 3 0 0", "E0 40 40")],
  )

  expect_bdf_refused(
    russian,
    "2: the FONT line's character set is KOI8-R, and only ISO10646 and ISO8859-1 are Unicode",
  )
}

test "two BDFs in one file are refused, even if the first lacks its end" with scenarios {
  second = bdf_of(["FONTBOUNDINGBOX 3 7 0 0", "CHARS 1"], [glyph('L', 4, "3 3 0 0", "80 80 E0")])
  (lost, line) = each(("", 56), ("\n", 55), ("ENDFONT\n", 55))
  expect_bdf_refused(
    "{example_bdf.trim_suffix(lost)}{second}",
    "{line}: a second font begins here, so import each font from its own file",
  )
}

test "a BDF that only BITS_PER_PIXEL calls gray is refused" with scenarios {
  gray = bdf_of(
    ["SIZE 7 75 75", "FONTBOUNDINGBOX 3 3 0 0", "BITS_PER_PIXEL 4", "CHARS 1"],
    [glyph('T', 4, "3 3 0 0", "FFF0 0F00 0F00")],
  )

  expect_bdf_refused(gray, "4: this is a gray font, since its BITS_PER_PIXEL isn't 1")
}
