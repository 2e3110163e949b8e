import crc
import server/scenarios { CommandResult, read_file_bytes, run_command, write_file }
import ../sample_bdfs { bdf_of, glyph }

test "a subset draws its strings as the full font does, and has no other letters" with scenarios {
  with_full_font(() => {
    write_file("en", "ó\n")
    write_file("de", "óx\n")
    expect run_command("subset full en de --keep l -o small") == CommandResult {
      stderr: """
        bitfont: warning: the font lacks x
        from  4 characters, 5 glyphs, 1 kerning pair, 131 bytes
        to    2 characters, 4 glyphs, 0 kerning pairs, 101 bytes

        """,
    }

    // `render` draws from a subset of its own, so these pixels are worked out from the source.
    for font in ["full", "small"] {
      expect run_command("render {font} --ascii lól")
        == CommandResult { stdout: "#...#.#..\n#..##.#..\n#..##.#..\n" }
    }

    expect run_command("render small o-").stderr == "bitfont: warning: the font lacks - o\n"
  })
}

test "a subset keeps the kerning of the last of 129 left classes" with scenarios {
  var many = "height 2\nletter a\n#. // top\r##\nletter -\r\n..\r\n#.\r\nright round a\n"
  for n in 0..=128 {
    code = "U+{(0x100 + n).hex(4)}"
    many.add("letter {code}\n##.\nleft c{n} {code}\nkern c{n} round -1\n")
  }

  with_machine(() => {
    write_file("many.txt", many)
    write_file("many", "")
    write_file("en", "ƀa\n")
    write_file("small", "BFNT, but cut short")
    expect run_command("build many.txt -o many").exit_code == 0
    expect run_command("subset many en -o small").exit_code == 0
    for font in ["many", "small"] {
      expect run_command("render {font} --ascii ƀa") == CommandResult { stdout: "###.\n..##\n" }
    }
  })
}

test "subset reports the size of a font that another tool wrote" with scenarios {
  // Its one range has an empty slot on each side of the letter, which `build` would leave out.
  body: List<u8> = [
    'B', 'F', 'N', 'T', 1, 1, 0, 0, 1, 0, 1, 0, 0, 0, 3, 0, 0, 0,  // header
    'a', 0, 0, 0, 0, 0, 0, 0,                                      // the range a to c
    0xff, 0xff, 0, 0, 0xff, 0xff,                                  // slots
    0, 0, 0, 0, 1, 0, 0, 1, 1, 0, 0xff, 0xff,                      // glyph b
    0x80,                                                          // its bitmap
  ]

  with_machine(() => {
    write_file("other", concat([body, crc.crc32(0, body).le_bytes()]))
    write_file("en", "b\n")
    expect run_command("subset other en -o small") == CommandResult {
      stderr: """
        from  1 character, 1 glyph, 0 kerning pairs, 49 bytes
        to    1 character, 1 glyph, 0 kerning pairs, 45 bytes

        """,
    }
  })
}

test "an empty file of strings passes missing, and gives an empty subset" with scenarios {
  with_full_font(() => {
    write_file("empty.txt", "")
    expect run_command("missing full empty.txt") == CommandResult {}
    expect run_command("subset full empty.txt -o small") == CommandResult {
      stderr: """
        from  4 characters, 5 glyphs, 1 kerning pair, 131 bytes
        to    0 characters, 0 glyphs, 0 kerning pairs, 22 bytes

        """,
    }
  })
}

test "a subset stores a BDF's look-alikes once, and build doesn't" with scenarios {
  three_alphabets = bdf_of(
    ["FONTBOUNDINGBOX 5 6 -1 -1", "CHARS 9"],
    [
      glyph('\'', 2, "1 2 0 3", "80 80"),
      glyph(',', 2, "1 2 0 -1", "80 80"),
      glyph('0', 5, "3 5 0 0", "40 A0 A0 A0 40"),
      glyph('A', 4, "3 5 0 0", "40 A0 E0 A0 A0"),
      glyph('O', 4, "3 5 0 0", "40 A0 A0 A0 40"),
      glyph('R', 4, "3 5 0 0", "C0 A0 C0 A0 A0"),
      glyph('\u{391}', 4, "3 5 0 0", "40 A0 E0 A0 A0"),       // Greek A
      glyph('\u{410}', 4, "5 6 -1 -1", "20 50 70 50 50 00"),  // Cyrillic A, in a larger box
      glyph('\u{41e}', 4, "3 5 0 0", "40 A0 A0 A0 40"),       // Cyrillic O
    ],
  )

  with_machine(() => {
    write_file("three.bdf", three_alphabets)
    write_file("latin.txt", "AO0'R,\n")
    write_file("others.txt", "ΑАО\n")
    write_file("two.txt", "ΑАО\nAO\n")
    whole = "9 characters, 9 glyphs, 0 kerning pairs, 230 bytes\n"
    cut = "9 characters, 6 glyphs, 0 kerning pairs, 188 bytes\n"
    expect run_command("build three.bdf -o full.font") == CommandResult { stderr: whole }
    expect run_command("subset full.font latin.txt others.txt -o small.font")
      == CommandResult { stderr: "from  {whole}to    {cut}" }
    expect run_command("render small.font --ascii \"AO0'R,ΑАО\"") == CommandResult {
      stdout: """
        .#...#...#...#.##.....#...#...#..
        #.#.#.#.#.#..#.#.#...#.#.#.#.#.#.
        ###.#.#.#.#....##....###.###.#.#.
        #.#.#.#.#.#....#.#...#.#.#.#.#.#.
        #.#..#...#.....#.#.#.#.#.#.#..#..
        ...................#.............

        """,
    }

    expect run_command("subset small.font latin.txt others.txt -o again.font").exit_code == 0
    expect read_file_bytes("again.font") == read_file_bytes("small.font")

    expect run_command("subset small.font others.txt -o others.font") == CommandResult {
      stderr: "from  {cut}to    3 characters, 2 glyphs, 0 kerning pairs, 80 bytes\n",
    }

    expect run_command("missing others.font two.txt")
      == CommandResult { exit_code: 1, stdout: "U+0041\tA\ttwo.txt:2\nU+004F\tO\ttwo.txt:2\n" }
  })
}

const accents_source = """
  height 6
  letter U+0020
    advance 2
  letter U+00A0
    advance 2
  letter e
    offset 0 2
    .##.
    ###.
    #...
    .##.
  letter U+0435 // Cyrillic
    offset 0 2
    .##.
    ###.
    #...
    .##.
  shape dots
    #.#
  shape trema
    #.#
  letter ë
    use e
    use dots
  letter U+0451 // Cyrillic
    use U+0435
    use trema
  letter é // The same parts, at another offset.
    use e
    use dots 1 0
  letter è // The pixels of ë, drawn whole.
    #.#.
    ....
    .##.
    ###.
    #...
    .##.

  """

test "a subset stores blank and assembled look-alikes once" with scenarios {
  with_machine(() => {
    write_file("accents.txt", accents_source)
    write_file("strings.txt", "eе ëё\u{a0}éè\n")
    whole = "8 characters, 10 glyphs, 0 kerning pairs, 241 bytes\n"
    expect run_command("build accents.txt -o full.font") == CommandResult { stderr: whole }
    expect run_command("subset full.font strings.txt -o small.font") == CommandResult {
      stderr: "from  {whole}to    8 characters, 6 glyphs, 0 kerning pairs, 182 bytes\n",
    }

    expect run_command("render small.font --ascii 'eе ëё\u{a0}éè'") == CommandResult {
      stdout: """
        ..........#.#.#.#....#.##.#.
        ............................
        .##..##....##..##....##..##.
        ###.###...###.###...###.###.
        #...#.....#...#.....#...#...
        .##..##....##..##....##..##.

        """,
    }
  })
}
