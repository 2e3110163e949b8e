// These tests run the real main on a simulated machine.
import server/scenarios {
  CommandResult, check_all_or_nothing, check_concurrent, read_file, read_file_bytes, run_command,
  write_file,
}

const source = """
  height 3
  letter l
    #..
    #..
    #..
  letter o
    offset 0 1
    ##.
    ##.
  letter ó
    use o
    use acute 1 0
  shape acute
    #
  letter -
    offset 0 1
    ##.
  left tall l
  right round o
  kern tall round -1
  """

// Runs a test's commands on a machine that has that source in full.txt, and its font in full.
fn with_tool(scene: fn()) {
  scenarios.run(main, autostart: false, files: [("full.txt", source)], () => {
    expect run_command("build full.txt -o full")
      == CommandResult { stderr: "4 characters, 5 glyphs, 1 kerning pair, 131 bytes\n" }
    scene()
  })
}

fn failure(message: Str) -> CommandResult {
  CommandResult { exit_code: 2, stderr: "bitfont: {message}\n" }
}

test "render draws its arguments, or else standard input" with scenarios {
  with_tool(() => {
    expect run_command("render full --ascii lol ló")
      == CommandResult { stdout: "#....#..\n#.##.#..\n#.##.#..\n#...#.\n#..##.\n#..##.\n" }
    expect run_command("render full -o") == CommandResult { stdout: "▄▄ ▄▄\n   ▀▀\n" }
    expect run_command("render full", input: "\u{feff}lo\r\n\r\nl")
      == CommandResult { stdout: "█ ▄▄\n▀ ▀▀\n\n\n█\n▀\n" }
    expect run_command("render full", input: [0xff]) == failure("the text isn't UTF-8")
  })
}

test "render draws a box for a character that the font lacks, and says so" with scenarios {
  with_tool(() => {
    expect run_command("render full", input: "x\u{1b}") == CommandResult {
      stdout: "██ ██\n▀▀ ▀▀\n",
      stderr: "bitfont: warning: the font lacks U+001B x\n",
    }
  })
}

test "a subset draws its strings as the full font does, and has no other letters" with scenarios {
  with_tool(() => {
    write_file("en", "ó\n")
    write_file("de", "óx\n")
    expect run_command("subset full en de --keep l -o small") == CommandResult {
      stderr: """
        bitfont: warning: the font lacks x
        from  4 characters, 5 glyphs, 1 kerning pair, 131 bytes
        to    2 characters, 4 glyphs, 0 kerning pairs, 101 bytes

        """,
    }

    expect run_command("render small lól") == run_command("render full lól")
    expect run_command("render small o-").stderr == "bitfont: warning: the font lacks - o\n"
  })
}

test "an argument keeps a U+FEFF at its start, and a CR at its end" with scenarios {
  with_tool(() => {
    write_file("odd.txt", "height 1\nletter a\n#.\nletter U+FEFF\n##.\nletter U+D\n###.")
    write_file("empty", "")
    expect run_command("build odd.txt -o odd").exit_code == 0

    keep = each("--keep '\u{feff}' --keep 'a\r'", "--keep 'a\r' --keep '\u{feff}'")
    expect run_command("subset odd empty {keep} -o small").exit_code == 0
    expect read_file_bytes("small") == read_file_bytes("odd")
    expect run_command("render odd --ascii '\u{feff}a\r'")
      == CommandResult { stdout: "##.#.###.\n" }
    expect run_command("render odd --ascii 'a\r\na\n' ''")
      == CommandResult { stdout: "#.\n#.\n.\n.\n" }
  })
}

test "missing lists each lacking character once, and exits with 1 if there are any" with scenarios {
  with_tool(() => {
    write_file("en", "lol\nló-\n")
    write_file("de", "lo\nöl x\nx")
    expect run_command("missing full en") == CommandResult {}
    expect run_command("missing full en de") == CommandResult {
      exit_code: 1,
      stdout: "U+0020\t\tde:2\nU+0078\tx\tde:2\nU+00F6\tö\tde:2\n",
    }

    write_file("latin1", [0xf6, 'l'])
    expect run_command("missing full latin1") == failure("latin1: it isn't UTF-8 text")
    expect run_command("missing full").exit_code == 2
  })
}

test "a mistake in the source is named, and leaves the old font alone" with scenarios {
  with_tool(() => {
    before = read_file_bytes("full")
    write_file("loop.txt", "height 1\nletter a\nuse b\nletter b\nuse a")
    expect run_command("build loop.txt -o full")
      == failure("loop.txt:2: `a` is assembled from itself: a -> b -> a")
    expect read_file_bytes("full") == before
  })
}

test "files that can't be used" with scenarios {
  with_tool(() => {
    expect run_command("build absent -o full") == failure("absent: no such file or folder")
    expect run_command("render full.txt o")
      == failure("full.txt: it isn't a font file (`bitfont build` makes one from a source)")
    expect run_command("build full.txt -o ./full.txt") == failure("--out would replace an input")
    expect run_command("subset full full.txt -o {each("full", "full.txt")}")
      == failure("--out would replace an input")
    expect read_file("full.txt") == source
  })
}

test "whatever fails, the font that's written is the old one or the new one" with scenarios {
  with_tool(() => {
    write_file("new.txt", "height 1\nletter o\n#")
    expect run_command("build full.txt -o out").exit_code == 0
    command = each("build new.txt -o out", "subset full new.txt -o out")
    check_all_or_nothing(command, reads: ["render out o"])
  })
}

test "a font can be drawn while it's being rebuilt" with scenarios {
  with_tool(() => {
    write_file("new.txt", "height 1\nletter o\n#")
    check_concurrent("build new.txt -o full", "render full o")
  })
}
