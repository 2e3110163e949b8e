import server/scenarios { CommandResult, run_command, write_file }

test "render draws its arguments, or else standard input" with scenarios {
  with_full_font(() => {
    expect run_command("render full --ascii lol ló")
      == CommandResult { stdout: "#....#..\n#.##.#..\n#.##.#..\n#...#.\n#..##.\n#..##.\n" }
    expect run_command("render full -o") == CommandResult { stdout: "▄▄ ▄▄\n   ▀▀\n" }
    expect run_command("render full", input: "\u{feff}lo\r\n\r\nl")
      == CommandResult { stdout: "█ ▄▄\n▀ ▀▀\n\n\n█\n▀\n" }
    expect run_command("render full", input: [0xff]) == failure("the text isn't UTF-8")
  })
}

fn unknown_option(name: Str) -> CommandResult {
  failure("unknown option {name} (to draw it as text, put -- before it)")
}

test "render refuses a mistyped option, but draws other text with dashes" with scenarios {
  with_full_font(() => {
    expect run_command("render full --acsii lo") == unknown_option("--acsii")
    expect run_command("render full --ascii -l --- -- --l") == CommandResult {
      stdout: """
        ...#..
        ##.#..
        ...#..
        .........
        ##.##.##.
        .........
        ......#..
        ##.##.#..
        ......#..

        """,
    }

    text = each("-5", "-a", "--:--", "--5", "--é")
    expect run_command("render full {text}") == run_command("render full", input: text)
  })
}

test "render draws -h, -help and -ascii only after --" with scenarios {
  with_full_font(() => {
    expect run_command("render full -h").stdout.starts_with("usage: bitfont render")
    for name in ["help", "ascii"] {
      expect run_command("render full -{name}") == failure(
        "--{name} needs two dashes (or write each letter as a separate option) (see --help)"
      )
    }

    for text in ["-h", "-help", "-ascii"] {
      expect run_command("render full -- {text}") == run_command("render full", input: text)
    }
  })
}

table Stem   | text: Str | has_letter_first: Bool {
  empty      | ""        | false
  option     | "ascii"   | true
  longer     | "asciii"  | true
  capital    | "Z"       | true
  with_value | "out=l"   | true
  phrase     | "a lo"    | true
  digit      | "5"       | false
  clock      | ":--"     | false
  accented   | "ó"       | false
  spaced     | " l"      | false
  underscore | "_l"      | false
}

type Dashes = Int where 0 <= it <= 3
type Arguments = List<(Dashes, Stem)> where it.size <= 4

test "each argument of render is an option, is drawn or is refused" (
  first: Arguments,
  second: Arguments,
) with scenarios {
  separator: Arguments = [(2, :empty)]
  arguments = if each(false, true) { first + separator + second } else { first + second }
  var typed = "", options = "", lines = "", unknown = List<Text>(), is_all_text = false
  var lacks_a_dash = false
  for (dashes, stem) in arguments {
    argument = "-".repeat(dashes) + stem.text
    typed.add(" '{argument}'")
    if is_all_text {
      lines.add("{argument}\n")
    } else if argument == "--" {
      is_all_text = true
    } else if argument == "--ascii" {
      options = argument
    } else if argument == "-ascii" {
      lacks_a_dash = true
    } else if dashes == 2 and stem.has_letter_first {
      unknown.push(argument)
    } else {
      lines.add("{argument}\n")
    }
  }

  with_full_font(() => {
    outcome = run_command("render full{typed}", input: "lo")
    if lacks_a_dash {
      expect outcome == failure(
        "--ascii needs two dashes (or write each letter as a separate option) (see --help)"
      )
    } else if unknown.first() is some(name) {
      expect outcome == unknown_option(name)
    } else {
      // Standard input is all text, and is drawn only if there's no TEXT.
      input = if lines.is_empty() { "lo" } else { lines }
      expect outcome == run_command("render full {options}", input: input)
    }
  })
}

test "render draws a box for a character that the font lacks, and says so" with scenarios {
  with_full_font(() => {
    expect run_command("render full", input: "x\u{1b}") == CommandResult {
      stdout: "██ ██\n▀▀ ▀▀\n",
      stderr: "bitfont: warning: the font lacks U+001B x\n",
    }
  })
}

test "a damaged font isn't drawn" with scenarios {
  with_machine(() => {
    write_file("cut.font", "BFNT\u{1} and the rest is lost")
    expect run_command("render cut.font a")
      == failure("cut.font: it's damaged: its checksum is wrong")
  })
}
