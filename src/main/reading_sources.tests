import file_details
import server/scenarios { CommandResult, read_file, read_file_bytes, run_command, write_file }
import ../sample_bdfs { bdf_of, example_bdf, full_header, glyph, line_of }

// The rows of its o have bits past the box, and its last glyph is skipped.
fn latin_bdf() -> Text {
  bdf_of(full_header("ISO10646", "1", 7), [
    glyph(' ', 2, "0 0 0 0"),
    glyph('0', 4, "3 5 0 0", "E0 A0 A0 A0 E0"),
    glyph('T', 4, "3 5 0 0", "E0 40 40 40 40"),
    glyph('j', 2, "2 7 -1 -2", "40 00 40 40 40 40 80"),
    glyph('o', 4, "3 3 0 0", "5f bf 5f"),
    glyph('—', 10, "9 1 0 2", "FF80"),
    glyph(none, 4, "1 1 0 0", "80"),
  ])
}

// It's in a later version of the format. It has another T, and one advance for all of its glyphs.
fn extra_bdf() -> Text {
  bdf_of(
    ["FONT extra", "SIZE 4 75 75", "FONTBOUNDINGBOX 5 4 0 -1", "DWIDTH 6 0", "CHARS 2"],
    [glyph('T', none, "5 1 0 0", "F8"), glyph('中', none, "5 4 0 -1", "20 F8 F8 20")],
  ).replace("STARTFONT 2.1", "STARTFONT 2.2")
}

const panel_source = """
  letter 0 // Replaces the imported one.
    offset 0 1
    .#..
    #.#.
    ###.
    #.#.
    .#..
  import bdf/latin.bdf
  import bdf/extra.bdf
  baseline 6
  shape acute
    .#
    #.
  letter ó
    use o
    use acute 1 0
  left overhang T
  right round ó
  kern overhang round -1

  """

fn one_skipped(name: Str) -> Text {
  "bitfont: warning: {name}: skipped 1 glyph with no Unicode character\n"
}

test "a source builds on two BDFs, and a subset keeps their letters" with scenarios {
  with_machine(() => {
    io.make_folders("fonts/bdf")
    write_file("fonts/panel.txt", panel_source)
    write_file("fonts/bdf/latin.bdf", latin_bdf())
    write_file("fonts/bdf/extra.bdf", extra_bdf().replace("\n", "\r\n"))
    write_file("ui.txt", "Tó0中\n")
    expect run_command("build fonts/panel.txt -o panel.font") == CommandResult {
      stderr: one_skipped("fonts/bdf/latin.bdf")
        + "8 characters, 9 glyphs, 1 kerning pair, 233 bytes\n",
    }

    expect run_command("subset panel.font ui.txt -o small.font").stderr
      .contains("4 characters, 6 glyphs")
    expect run_command("render {each("panel.font", "small.font")} --ascii Tó0中") == CommandResult {
      stdout: """
        .....#...........
        ###.#...#........
        .#.....#.#.......
        .#..#..###...#...
        .#.#.#.#.#.#####.
        .#..#...#..#####.
        .............#...
        .................

        """,
    }
  })
}

test "an import is found from the source's folder, unless it's absolute" with scenarios {
  with_machine(() => {
    io.make_folders("fonts/mine")
    write_file("fonts/latin.bdf", latin_bdf())
    write_file("/tmp/latin.bdf", latin_bdf())
    file_details.make_symlink("../latin.bdf", "fonts/mine/link")
    (name, found) = each(
      ("../latin.bdf", "fonts/mine/../latin.bdf"),
      ("link", "fonts/mine/link"),
      ("/tmp/latin.bdf", "/tmp/latin.bdf"),
    )
    write_file("fonts/mine/panel.txt", "import {name}\nimport {name}")
    expect run_command("build fonts/mine/panel.txt -o out").stderr
      .starts_with("{one_skipped(found)}6 characters, 6 glyphs")
  })
}

test "a source that's a link imports from the link's folder" with scenarios {
  with_machine(() => {
    io.make_folders("shared")
    io.make_folders("mine")
    write_file("shared/panel.txt", "import base.bdf")
    write_file("shared/base.bdf", example_bdf)
    file_details.make_symlink("../shared/panel.txt", "mine/panel.txt")
    expect run_command("build mine/panel.txt -o out")
      == failure("mine/panel.txt:1: mine/base.bdf: no such file or folder")
  })
}

test "an import that can't be used is a mistake on its line" with scenarios {
  with_machine(() => {
    io.make_folders("folder")
    write_file("empty", "")
    write_file("source.txt", full_source)
    (name, problem) = each(
      ("absent", "no such file or folder"),
      ("folder", "it's a folder"),
      ("source.txt", "it isn't a BDF, which begins with STARTFONT"),
      ("empty", "it isn't a BDF, which begins with STARTFONT"),
    )
    write_file("panel.txt", "height 7\nimport {name}")
    expect run_command("build panel.txt -o out") == failure("panel.txt:2: {name}: {problem}")
    expect read_file("out") is none
  })
}

test "a mistake in an import names its file and line, and nothing is written" with scenarios {
  with_machine(() => {
    (part, by, line, message) = each(
      ("FF80", "FF", "FF", "this row has 8 bits, but BBX gives 9"),
      (
        "DWIDTH 10",
        "DWIDTH -1",
        "DWIDTH -1 0",
        "`—` has an advance of -1, which isn't from 0 to 255",
      ),
      (
        "9 1 0 2",
        "9 1 120 2",
        "STARTCHAR c8212",
        "`—` has ink more than 127 pixels from its origin",
      ),
    )
    bad = latin_bdf().replace(part, by)
    write_file("bad.bdf", bad)
    write_file("panel.txt", "import bad.bdf\n")
    expect run_command("build panel.txt -o out")
      == failure("bad.bdf:{line_of(bad, line)}: {message}")
    expect read_file("out") is none
  })
}

test "an import isn't replaced" with scenarios {
  with_machine(() => {
    write_file("latin.bdf", latin_bdf())
    write_file("panel.txt", "import latin.bdf\n")
    expect run_command("build panel.txt -o ./latin.bdf") == failure("--out would replace an input")
    expect read_file("latin.bdf") == latin_bdf()
  })
}

test "a BDF is built as a source with only that import is" with scenarios {
  with_machine(() => {
    write_file("latin.bdf", concat([
      latin_bdf().replace("\n", each("\n", "\r")),
      "COMMENT ",
      [0xa9],
    ]))
    expect run_command("build latin.bdf -o latin.font") == CommandResult {
      stderr: one_skipped("latin.bdf") + "6 characters, 6 glyphs, 0 kerning pairs, 164 bytes\n",
    }

    expect run_command("render latin.font --ascii 'T oj—'") == CommandResult {
      stdout: """
        ###.......#...........
        .#....................
        .#.....#..#.#########.
        .#....#.#.#...........
        .#.....#..#...........
        ..........#...........
        .........#............

        """,
    }

    write_file("panel.txt", "import latin.bdf")
    expect run_command("build panel.txt -o panel.font").exit_code == 0
    expect read_file_bytes("panel.font") == read_file_bytes("latin.font")
  })
}

test "a BDF that's built by itself has a bad height reported on its first line" with scenarios {
  with_machine(() => {
    write_file("tall.bdf", example_bdf.replace("FONT_ASCENT 5", "FONT_ASCENT 127"))
    expect run_command("build tall.bdf -o out")
      == failure("tall.bdf:1: tall.bdf makes the height 129, which isn't from 1 to 128")
  })
}

test "only a BDF needn't be UTF-8" with scenarios {
  with_machine(() => {
    write_file("latin1.txt", concat(["height 1 // ", [0xa9]]))
    expect run_command("build latin1.txt -o out") == failure("latin1.txt: it isn't UTF-8 text")
  })
}
