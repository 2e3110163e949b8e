// These tests run the real main on a simulated machine.
import crc
import file_details
import io
import server/scenarios {
  CommandResult, check_all_or_nothing, check_concurrent, read_file, read_file_bytes, run_command,
  write_file,
}

const full_source = """
  height 3
  letter l
    #..
    #..
    #..
  letter o
    offset 0 1
    ##.
    ##.
  letter ó
    use o
    use acute 1 0
  shape acute
    #
  letter -
    offset 0 1
    ##.
  left tall l
  right round o
  kern tall round -1
  """

// Runs a test's commands on a machine that has no files.
fn with_machine(scene: fn()) { scenarios.run(main, autostart: false, scene) }

// Runs a test's commands on a machine that has that source in full.txt, and its font in full.
fn with_tool(scene: fn()) {
  scenarios.run(main, autostart: false, files: [("full.txt", full_source)], () => {
    expect run_command("build full.txt -o full")
      == CommandResult { stderr: "4 characters, 5 glyphs, 1 kerning pair, 131 bytes\n" }
    scene()
  })
}

fn failure(message: Str) -> CommandResult {
  CommandResult { exit_code: 2, stderr: "bitfont: {message}\n" }
}

test "render draws its arguments, or else standard input" with scenarios {
  with_tool(() => {
    expect run_command("render full --ascii lol ló")
      == CommandResult { stdout: "#....#..\n#.##.#..\n#.##.#..\n#...#.\n#..##.\n#..##.\n" }
    expect run_command("render full -o") == CommandResult { stdout: "▄▄ ▄▄\n   ▀▀\n" }
    expect run_command("render full", input: "\u{feff}lo\r\n\r\nl")
      == CommandResult { stdout: "█ ▄▄\n▀ ▀▀\n\n\n█\n▀\n" }
    expect run_command("render full", input: [0xff]) == failure("the text isn't UTF-8")
  })
}

fn unknown_option(name: Str) -> CommandResult {
  failure("unknown option {name} (to draw it as text, put -- before it)")
}

test "render refuses a mistyped option, but draws other text with dashes" with scenarios {
  with_tool(() => {
    expect run_command("render full --acsii lo") == unknown_option("--acsii")
    expect run_command("render full --ascii -l --- -- --l") == CommandResult {
      stdout: """
        ...#..
        ##.#..
        ...#..
        .........
        ##.##.##.
        .........
        ......#..
        ##.##.#..
        ......#..

        """,
    }

    text = each("-5", "-a", "--:--", "--5", "--é")
    expect run_command("render full {text}") == run_command("render full", input: text)
  })
}

table Stem   | text: Str | has_letter_first: Bool {
  empty      | ""        | false
  option     | "ascii"   | true
  longer     | "asciii"  | true
  capital    | "Z"       | true
  with_value | "out=l"   | true
  phrase     | "a lo"    | true
  digit      | "5"       | false
  clock      | ":--"     | false
  accented   | "ó"       | false
  spaced     | " l"      | false
  underscore | "_l"      | false
}

type Dashes = Int where 0 <= it <= 3
type Arguments = List<(Dashes, Stem)> where it.size <= 4

test "each argument of render is an option, is drawn or is refused" (
  first: Arguments,
  second: Arguments,
) with scenarios {
  separator: Arguments = [(2, :empty)]
  arguments = if each(false, true) { first + separator + second } else { first + second }
  var typed = "", options = "", lines = "", unknown = List<Text>(), is_all_text = false
  var lacks_a_dash = false
  for (dashes, stem) in arguments {
    argument = "-".repeat(dashes) + stem.text
    typed.add(" '{argument}'")
    if is_all_text {
      lines.add("{argument}\n")
    } else if argument == "--" {
      is_all_text = true
    } else if argument == "--ascii" {
      options = argument
    } else if argument == "-ascii" {
      lacks_a_dash = true
    } else if dashes == 2 and stem.has_letter_first {
      unknown.push(argument)
    } else {
      lines.add("{argument}\n")
    }
  }

  with_tool(() => {
    outcome = run_command("render full{typed}", input: "lo")
    if lacks_a_dash {
      expect outcome == failure(
        "--ascii needs two dashes (or write each letter as a separate option) (see --help)"
      )
    } else if unknown.first() is some(name) {
      expect outcome == unknown_option(name)
    } else {
      // Standard input is all text, and is drawn only if there's no TEXT.
      input = if lines.is_empty() { "lo" } else { lines }
      expect outcome == run_command("render full {options}", input: input)
    }
  })
}

test "render draws a box for a character that the font lacks, and says so" with scenarios {
  with_tool(() => {
    expect run_command("render full", input: "x\u{1b}") == CommandResult {
      stdout: "██ ██\n▀▀ ▀▀\n",
      stderr: "bitfont: warning: the font lacks U+001B x\n",
    }
  })
}

test "a subset draws its strings as the full font does, and has no other letters" with scenarios {
  with_tool(() => {
    write_file("en", "ó\n")
    write_file("de", "óx\n")
    expect run_command("subset full en de --keep l -o small") == CommandResult {
      stderr: """
        bitfont: warning: the font lacks x
        from  4 characters, 5 glyphs, 1 kerning pair, 131 bytes
        to    2 characters, 4 glyphs, 0 kerning pairs, 101 bytes

        """,
    }

    // `render` draws from a subset of its own, so these pixels are worked out from the source.
    for font in ["full", "small"] {
      expect run_command("render {font} --ascii lól")
        == CommandResult { stdout: "#...#.#..\n#..##.#..\n#..##.#..\n" }
    }

    expect run_command("render small o-").stderr == "bitfont: warning: the font lacks - o\n"
  })
}

test "a subset keeps the kerning of the last of 129 left classes" with scenarios {
  var many = "height 2\nletter a\n#. // top\r##\nletter -\r\n..\r\n#.\r\nright round a\n"
  for n in 0..=128 {
    code = "U+{(0x100 + n).hex(4)}"
    many.add("letter {code}\n##.\nleft c{n} {code}\nkern c{n} round -1\n")
  }

  with_tool(() => {
    write_file("many.txt", many)
    write_file("many", "")
    write_file("en", "ƀa\n")
    write_file("small", "BFNT, but cut short")
    expect run_command("build many.txt -o many").exit_code == 0
    expect run_command("subset many en -o small").exit_code == 0
    for font in ["many", "small"] {
      expect run_command("render {font} --ascii ƀa") == CommandResult { stdout: "###.\n..##\n" }
    }
  })
}

test "subset reports the size of a font that another tool wrote" with scenarios {
  // Its one range has an empty slot on each side of the letter, which `build` would leave out.
  body: List<u8> = [
    'B', 'F', 'N', 'T', 1, 1, 0, 0, 1, 0, 1, 0, 0, 0, 3, 0, 0, 0,  // header
    'a', 0, 0, 0, 0, 0, 0, 0,                                      // the range a to c
    0xff, 0xff, 0, 0, 0xff, 0xff,                                  // slots
    0, 0, 0, 0, 1, 0, 0, 1, 1, 0, 0xff, 0xff,                      // glyph b
    0x80,                                                          // its bitmap
  ]

  with_tool(() => {
    write_file("other", concat([body, crc.crc32(0, body).le_bytes()]))
    write_file("en", "b\n")
    expect run_command("subset other en -o small") == CommandResult {
      stderr: """
        from  1 character, 1 glyph, 0 kerning pairs, 49 bytes
        to    1 character, 1 glyph, 0 kerning pairs, 45 bytes

        """,
    }
  })
}

test "an argument keeps a U+FEFF at its start, and a CR at its end" with scenarios {
  with_tool(() => {
    write_file("odd.txt", "height 1\nletter a\n#.\nletter U+FEFF\n##.\nletter U+D\n###.")
    write_file("empty", "")
    expect run_command("build odd.txt -o odd").exit_code == 0

    keep = each("--keep '\u{feff}' --keep 'a\r'", "--keep 'a\r' --keep '\u{feff}'")
    expect run_command("subset odd empty {keep} -o small").exit_code == 0
    expect read_file_bytes("small") == read_file_bytes("odd")
    expect run_command("render odd --ascii '\u{feff}a\r'")
      == CommandResult { stdout: "##.#.###.\n" }
    expect run_command("render odd --ascii 'a\r\na\n' ''")
      == CommandResult { stdout: "#.\n#.\n.\n.\n" }
  })
}

test "missing lists each lacking character once, and exits with 1 if there are any" with scenarios {
  with_tool(() => {
    write_file("en", "lol\nló-\n")
    write_file("de", "lo\nöl x\nx")
    expect run_command("missing full en") == CommandResult {}
    expect run_command("missing full en de") == CommandResult {
      exit_code: 1,
      stdout: "U+0020\t\tde:2\nU+0078\tx\tde:2\nU+00F6\tö\tde:2\n",
    }

    write_file("latin1", [0xf6, 'l'])
    expect run_command("missing full latin1") == failure("latin1: it isn't UTF-8 text")
    expect run_command("missing full").exit_code == 2
  })
}

test "a mistake in the source is named, and leaves the old font alone" with scenarios {
  with_tool(() => {
    before = read_file_bytes("full")
    write_file("loop.txt", "height 1\nletter a\nuse b\nletter b\nuse a")
    expect run_command("build loop.txt -o full")
      == failure("loop.txt:2: `a` is assembled from itself: a -> b -> a")
    expect read_file_bytes("full") == before
  })
}

test "a divider below a blank line is refused, and doesn't become ink" with scenarios {
  with_tool(() => {
    letters = "height 3\nletter o\n  .#..\n  #.#.\n  .#..\nletter 0\n  use o\n"
    write_file("panel.txt", "{letters}\n// Accents\n##########\nshape acute\n  .#\n")
    expect run_command("build panel.txt -o out") == failure(
      "panel.txt:10: blank line 8 separates this row from `0`, and comments begin with //"
    )
    expect read_file("out") is none
  })
}

test "a lone CR ends a comment, and a line" with scenarios {
  with_tool(() => {
    write_file("cr.txt", "height 2\nletter a\n#. // top\r##\n")
    expect run_command("build cr.txt -o cr").exit_code == 0
    expect run_command("render cr --ascii a") == CommandResult { stdout: "#.\n##\n" }

    write_file("bad.txt", "height 1\rletter a\r\n#\rnonsense\n")
    expect run_command("build bad.txt -o bad")
      == failure("bad.txt:4: `nonsense` isn't a keyword or a row of pixels")
  })
}

test "files that can't be used" with scenarios {
  with_tool(() => {
    expect run_command("build absent -o full") == failure("absent: no such file or folder")
    expect run_command("render full.txt o")
      == failure("full.txt: it isn't a font file (`bitfont build` makes one from a source)")
    expect run_command("build full.txt -o ./full.txt") == failure("--out would replace an input")
    expect run_command("subset full full.txt -o {each("full", "full.txt")}")
      == failure("--out would replace an input")
    expect read_file("full.txt") == full_source
  })
}

fn not_a_font(name: Str) -> CommandResult {
  failure("{name}: --out would replace a file that isn't a font")
}

test "a forgotten name for the output doesn't cost a translation or a source" with scenarios {
  with_tool(() => {
    write_file("de", "ló\n")
    write_file("en", "lo\n")
    expect run_command("subset full -o de en") == not_a_font("de")
    expect run_command("build full.txt -o de") == not_a_font("de")
    expect run_command("subset full en -o full.txt") == not_a_font("full.txt")
    expect read_file("de") == "ló\n" and read_file("full.txt") == full_source
  })
}

type MagicSize = Int where 0 <= it <= 4
type Rest = List<u8> where it.size <= 6

// The old file begins with none, some or all of a font's first four bytes.
test "only an empty file or a font is replaced, by whatever name" (
  shared_size: MagicSize,
  rest: Rest,
  is_subset: Bool,
) with scenarios {
  before = concat(["BFNT"[..shared_size], rest])
  command = if is_subset { "subset full full.txt" } else { "build full.txt" }
  with_tool(() => {
    write_file("old", before)
    file_details.make_symlink("old", "soft")
    file_details.make_hard_link("old", "hard")
    expect run_command("{command} -o new").exit_code == 0

    out: Path = each("old", "soft", "hard")
    outcome = run_command("{command} -o {out}")
    if before.is_empty() or before.starts_with("BFNT") {
      expect outcome.exit_code == 0 and io.read(out) == io.read("new")
    } else {
      expect outcome.exit_code == 2 and outcome.stderr.ends_with(not_a_font("{out}").stderr)
      expect io.read(out) == before and io.read("old") == before
    }
  })
}

test "a file that can be written but not read isn't replaced" with scenarios {
  with_tool(() => {
    before = each("my notes", "BFNT", "")
    write_file("old", before)
    file_details.chmod("old", 0o200)
    expect run_command("build full.txt -o old")
      == failure("old: access is denied, so --out might replace a file that isn't a font")
    file_details.chmod("old", 0o600)
    expect read_file("old") == before
  })
}

test "whatever fails, the font that's written is the old one or the new one" with scenarios {
  with_tool(() => {
    write_file("new.txt", "height 1\nletter o\n#")
    expect run_command("build full.txt -o out").exit_code == 0
    command = each("build new.txt -o out", "subset full new.txt -o out")
    check_all_or_nothing(command, reads: ["render out o"])
  })
}

test "a font can be drawn while it's being rebuilt" with scenarios {
  with_tool(() => {
    write_file("new.txt", "height 1\nletter o\n#")
    check_concurrent("build new.txt -o full", "render full o")
  })
}

// Characters that a reader of lines might trim, split at, drop or join to another, in the order of
// their codes.
const awkward: List<Char> = [
  '\t', '\u{c}', '\r', ' ', 'e', '\u{85}', 'é', '\u{301}', '\u{2028}', '\u{feff}', '😀',
]

type Pick = Int where 0 <= it < 11
type Picks = List<Pick> where it.size <= 4

data Phrase { picks: Picks, ends_with_crlf: Bool }
data Supply { phrases: List<Phrase>, has_mark: Bool, is_ended: Bool } where phrases.size <= 3

fn Phrase.text(self) -> Text { @picks.map(pick => "{awkward[pick]}").join("") }

// Writes the phrases as NOTES.md says, so that none of their characters is taken for anything else.
fn Supply.text(self, is_file: Bool) -> Text {
  var text = ""
  for index, phrase in @phrases {
    text.add(phrase.text())
    if index + 1 < @phrases.size or @is_ended {
      text.add(if phrase.ends_with_crlf or text.ends_with("\r") { "\r\n" } else { "\n" })
    }
  }

  if is_file and (@has_mark or text.starts_with("\u{feff}")) { "\u{feff}{text}" } else { text }
}

fn Supply.first_line_with(self, pick: Int) -> Int? {
  1 + try @phrases.find_where(phrase => phrase.picks.any(each => each == pick))
}

test "subset and missing find just the characters that the strings were made of" (
  in_font: [Bool; 11],
  files: [Supply; 2],
  keeps: [Supply; 2],
) with scenarios {
  var letters = "", kept = Set<Char>(), lacking = List<Text>(), listed = List<Text>()
  for pick, character in awkward {
    code = "U+{Int(character).hex(4).upper_ascii()}"
    place = files[0].first_line_with(pick).map(line => "en:{line}")
      else files[1].first_line_with(pick).map(line => "de:{line}")
    is_wanted = place is not none or keeps.any(keep => keep.first_line_with(pick) is not none)
    if in_font[pick] {
      letters.add(" {code}")
      if is_wanted { kept.add(character) }
    } else {
      if is_wanted {
        lacking.push(if character is 'e' | 'é' | '😀' { "{character}" } else { code })
      }

      if place is some(first) { listed.push("{code} {first}") }
    }
  }

  with_tool(() => {
    write_file("odd.txt", "height 1\nletter z{letters}\n#")
    write_file("en", files[0].text(is_file: true))
    write_file("de", files[1].text(is_file: true))
    expect run_command("build odd.txt -o odd").exit_code == 0

    options = keeps.map(keep => "--keep '{keep.text(is_file: false)}'").join(" ")
    cut = run_command("subset odd en de {options} -o small")
    expect cut.exit_code == 0
    expect Set.of(font_file.decode(try read_file_bytes("small")).characters.keys()) == kept
    warning = if lacking.is_empty() {
      ""
    } else {
      "bitfont: warning: the font lacks {lacking.join(" ")}\n"
    }

    expect cut.stderr.starts_with("{warning}from ")

    report = run_command("missing odd en de")
    expect report.exit_code == if listed.is_empty() { 0 } else { 1 }
    expect report.stdout.lines().map(line => "{line.cut('\t').0} {line.cut_last('\t').1 else ""}")
      == listed
  })
}

const tiny_bdf = """
  STARTFONT 2.1
  COMMENT A small sample
  FONT -Misc-Tiny-Medium-R-Normal--7-70-75-75-P-40-ISO10646-1
  SIZE 7 75 75
  FONTBOUNDINGBOX 10 8 -1 -2
  STARTPROPERTIES 4
  FONT_ASCENT 5
  FONT_DESCENT 2
  CHARSET_REGISTRY "ISO10646"
  CHARSET_ENCODING "1"
  ENDPROPERTIES
  CHARS 7
  STARTCHAR space
  ENCODING 32
  SWIDTH 500 0
  DWIDTH 2 0
  BBX 0 0 0 0
  BITMAP
  ENDCHAR
  STARTCHAR zero
  ENCODING 48
  SWIDTH 500 0
  DWIDTH 4 0
  BBX 3 5 0 0
  BITMAP
  E0
  A0
  A0
  A0
  E0
  ENDCHAR
  STARTCHAR T
  ENCODING 84
  SWIDTH 500 0
  DWIDTH 4 0
  BBX 3 5 0 0
  BITMAP
  E0
  40
  40
  40
  40
  ENDCHAR
  STARTCHAR j
  ENCODING 106
  SWIDTH 500 0
  DWIDTH 2 0
  BBX 2 7 -1 -2
  BITMAP
  40
  00
  40
  40
  40
  40
  80
  ENDCHAR
  STARTCHAR o
  ENCODING 111
  SWIDTH 500 0
  DWIDTH 4 0
  BBX 3 3 0 0
  BITMAP
  5f
  bf
  5f
  ENDCHAR
  STARTCHAR emdash
  ENCODING 8212
  SWIDTH 500 0
  DWIDTH 10 0
  BBX 9 1 0 2
  BITMAP
  FF80
  ENDCHAR
  STARTCHAR T.alt
  ENCODING -1
  SWIDTH 500 0
  DWIDTH 4 0
  BBX 1 1 0 0
  BITMAP
  80
  ENDCHAR
  ENDFONT

  """

const extra_bdf = """
  STARTFONT 2.2
  FONT extra
  SIZE 4 75 75
  FONTBOUNDINGBOX 5 4 0 -1
  DWIDTH 6 0
  CHARS 2
  STARTCHAR T
  ENCODING 84
  SWIDTH 500 0
  BBX 5 1 0 0
  BITMAP
  F8
  ENDCHAR
  STARTCHAR uni4E2D
  ENCODING 20013
  SWIDTH 500 0
  BBX 5 4 0 -1
  BITMAP
  20
  F8
  F8
  20
  ENDCHAR
  ENDFONT

  """

const panel_source = """
  letter 0 // Replaces the imported one.
    offset 0 1
    .#..
    #.#.
    ###.
    #.#.
    .#..
  import bdf/tiny.bdf
  import bdf/extra.bdf
  baseline 6
  shape acute
    .#
    #.
  letter ó
    use o
    use acute 1 0
  left overhang T
  right round ó
  kern overhang round -1

  """

fn one_skipped(name: Str) -> Text {
  "bitfont: warning: {name}: skipped 1 glyph with no Unicode character\n"
}

test "a source builds on two BDFs, and a subset keeps their letters" with scenarios {
  with_tool(() => {
    io.make_folders("fonts/bdf")
    write_file("fonts/panel.txt", panel_source)
    write_file("fonts/bdf/tiny.bdf", tiny_bdf)
    write_file("fonts/bdf/extra.bdf", extra_bdf.replace("\n", "\r\n"))
    write_file("ui.txt", "Tó0中\n")
    expect run_command("build fonts/panel.txt -o panel.font") == CommandResult {
      stderr: one_skipped("fonts/bdf/tiny.bdf")
        + "8 characters, 9 glyphs, 1 kerning pair, 233 bytes\n",
    }

    expect run_command("subset panel.font ui.txt -o small.font").stderr
      .contains("4 characters, 6 glyphs")
    expect run_command("render {each("panel.font", "small.font")} --ascii Tó0中") == CommandResult {
      stdout: """
        .....#...........
        ###.#...#........
        .#.....#.#.......
        .#..#..###...#...
        .#.#.#.#.#.#####.
        .#..#...#..#####.
        .............#...
        .................

        """,
    }
  })
}

test "an import is found from the source's folder, unless it's absolute" with scenarios {
  with_tool(() => {
    io.make_folders("fonts/mine")
    write_file("fonts/tiny.bdf", tiny_bdf)
    write_file("/tmp/tiny.bdf", tiny_bdf)
    file_details.make_symlink("../tiny.bdf", "fonts/mine/link")
    (name, found) = each(
      ("../tiny.bdf", "fonts/mine/../tiny.bdf"),
      ("link", "fonts/mine/link"),
      ("/tmp/tiny.bdf", "/tmp/tiny.bdf"),
    )
    write_file("fonts/mine/panel.txt", "import {name}\nimport {name}")
    expect run_command("build fonts/mine/panel.txt -o out").stderr
      .starts_with("{one_skipped(found)}6 characters, 6 glyphs")
  })
}

test "an import that can't be used is a mistake on its line" with scenarios {
  with_tool(() => {
    io.make_folders("folder")
    write_file("empty", "")
    (name, problem) = each(
      ("absent", "no such file or folder"),
      ("folder", "it's a folder"),
      ("full.txt", "it isn't a BDF, which begins with STARTFONT"),
      ("empty", "it isn't a BDF, which begins with STARTFONT"),
    )
    write_file("panel.txt", "height 7\nimport {name}")
    expect run_command("build panel.txt -o out") == failure("panel.txt:2: {name}: {problem}")
    expect read_file("out") is none
  })
}

test "a mistake in an import names its file and line, and nothing is written" with scenarios {
  with_tool(() => {
    (part, by, message) = each(
      ("FF80", "FF", "74: this row has 8 bits, but BBX gives 9"),
      ("DWIDTH 10", "DWIDTH -1", "71: `—` has an advance of -1, which isn't from 0 to 255"),
      ("9 1 0 2", "9 1 120 2", "68: `—` has ink more than 127 pixels from its origin"),
    )
    write_file("bad.bdf", tiny_bdf.replace(part, by))
    write_file("panel.txt", "import bad.bdf\n")
    expect run_command("build panel.txt -o out") == failure("bad.bdf:{message}")
    expect read_file("out") is none
  })
}

test "an import isn't replaced" with scenarios {
  with_tool(() => {
    write_file("tiny.bdf", tiny_bdf)
    write_file("panel.txt", "import tiny.bdf\n")
    expect run_command("build panel.txt -o ./tiny.bdf") == failure("--out would replace an input")
    expect read_file("tiny.bdf") == tiny_bdf
  })
}

test "a BDF is built as a source with only that import is" with scenarios {
  with_tool(() => {
    write_file("tiny.bdf", concat([tiny_bdf.replace("\n", each("\n", "\r")), "COMMENT ", [0xa9]]))
    expect run_command("build tiny.bdf -o tiny.font") == CommandResult {
      stderr: one_skipped("tiny.bdf") + "6 characters, 6 glyphs, 0 kerning pairs, 164 bytes\n",
    }

    expect run_command("render tiny.font --ascii 'T oj—'") == CommandResult {
      stdout: """
        ###.......#...........
        .#....................
        .#.....#..#.#########.
        .#....#.#.#...........
        .#.....#..#...........
        ..........#...........
        .........#............

        """,
    }

    write_file("panel.txt", "import tiny.bdf")
    expect run_command("build panel.txt -o panel.font").exit_code == 0
    expect read_file_bytes("panel.font") == read_file_bytes("tiny.font")
  })
}

test "only a BDF needn't be UTF-8" with scenarios {
  with_tool(() => {
    write_file("latin1.txt", concat(["height 1 // ", [0xa9]]))
    expect run_command("build latin1.txt -o out") == failure("latin1.txt: it isn't UTF-8 text")
  })
}

// `message` begins with the line's number.
fn expect_bdf_refused(text: Str, message: Str) {
  with_tool(() => {
    write_file("bad.bdf", text)
    write_file("panel.txt", "import bad.bdf\n")
    expect run_command("build {each("bad.bdf", "panel.txt")} -o out")
      == failure("bad.bdf:{message}")
    expect read_file("out") is none
  })
}

test "a BDF in another character set, or with a short row or no end, is refused" with scenarios {
  // Its header, and the T.
  lines = tiny_bdf.lines()
  start = (lines[..12] + lines[31..43]).join("\n")
  underscore = "STARTCHAR underscore\nENCODING 95\nSWIDTH 500 0\nDWIDTH 10 0\nBBX 9 1 0 -1\nBITMAP\nFF\nENDCHAR"
  (text, message) = each(
    (
      "{start}\nENDFONT\n".replace("ISO10646", "KOI8").replace("\"1\"", "\"R\""),
      "9: the character set is KOI8-R, and only ISO10646 and ISO8859-1 are Unicode",
    ),
    (
      "{start}\n{underscore}\nENDFONT\n".replace("ISO10646", "ISO8859"),
      "31: this row has 8 bits, but BBX gives 9",
    ),
    ("{start}\n", "24: there's no ENDFONT, so the file may have been cut off"),
  )

  expect_bdf_refused(text, message)
}

const example_bdf: Str = embed "../example/tiny.bdf"

test "a BDF whose lost lines or merge conflict give a glyph two advances is refused"
    with scenarios {
  lines = example_bdf.lines()
  conflict = "<<<<<<< HEAD\nDWIDTH 4 0\n=======\nDWIDTH 9 0\n>>>>>>> wide\nBBX 3 5"
  (text, message) = each(
    ((lines[..16] + lines[20..]).join("\n"), "18: the glyph on line 12 has a second DWIDTH"),
    (
      example_bdf.replace("DWIDTH 4 0\nBBX 3 5", conflict),
      "25: the glyph on line 19 has a second DWIDTH",
    ),
  )

  expect_bdf_refused(text, message)
}

test "a glyph with two boxes is refused even if it's replaced" with scenarios {
  with_tool(() => {
    write_file("bad.bdf", example_bdf.replace("BBX 3 5 0 0", "BBX 3 5 0 0\nBBX 3 5 0 0"))
    write_file("panel.txt", "import bad.bdf\nletter T\n#")
    expect run_command("build panel.txt -o out")
      == failure("bad.bdf:24: the glyph on line 19 has a second BBX")
  })
}

test "a BDF whose FONT line alone names another character set is refused" with scenarios {
  russian = """
    STARTFONT 2.1
    FONT -Misc-Tiny Sans-Medium-R-Normal--7-70-75-75-P-30-KOI8-R
    SIZE 7 75 75
    FONTBOUNDINGBOX 3 3 0 0
    CHARS 1
    STARTCHAR afii10036
    ENCODING 244
    DWIDTH 4 0
    BBX 3 3 0 0
    BITMAP
    E0
    40
    40
    ENDCHAR
    ENDFONT

    """
  expect_bdf_refused(
    russian,
    "2: the FONT line's character set is KOI8-R, and only ISO10646 and ISO8859-1 are Unicode",
  )
}

test "two BDFs in one file are refused, even if the first lacks its end" with scenarios {
  second = """
    STARTFONT 2.1
    FONTBOUNDINGBOX 3 7 0 0
    CHARS 1
    STARTCHAR L
    ENCODING 76
    DWIDTH 4 0
    BBX 3 3 0 0
    BITMAP
    80
    80
    E0
    ENDCHAR
    ENDFONT

    """
  (lost, line) = each(("", 56), ("\n", 55), ("ENDFONT\n", 55))
  expect_bdf_refused(
    "{example_bdf.trim_suffix(lost)}{second}",
    "{line}: a second font begins here, so import each font from its own file",
  )
}

test "a BDF that only BITS_PER_PIXEL calls gray is refused" with scenarios {
  gray = """
    STARTFONT 2.1
    SIZE 7 75 75
    FONTBOUNDINGBOX 3 3 0 0
    BITS_PER_PIXEL 4
    CHARS 1
    STARTCHAR T
    ENCODING 84
    DWIDTH 4 0
    BBX 3 3 0 0
    BITMAP
    FFF0
    0F00
    0F00
    ENDCHAR
    ENDFONT

    """
  expect_bdf_refused(gray, "4: this is a gray font, since its BITS_PER_PIXEL isn't 1")
}

test "harmless repeats, blank lines, set names and notes are built" with scenarios {
  panel = """
    import latin.bdf
    import cyrillic.bdf

    letter o
      .#.
      // The middle row.
      #.#
      .#.

      advance 4

    // ##########
    letter 0

      use o

    """
  latin = """
    STARTFONT 2.1
    COMMENT STARTFONT
    FONT -Misc-Tiny Sans-Medium-R-Normal--7-70-75-75-P-30-iso8859-1
    SIZE 7 75 75
    FONTBOUNDINGBOX 3 3 0 0
    BITS_PER_PIXEL 1
    DWIDTH 9 0
    DWIDTH 5 0
    CHARS 2
    STARTCHAR T
    ENCODING 84
    SWIDTH 549 0
    SWIDTH 549 0
    DWIDTH 4 0
    BBX 3 3 0 0
    BITMAP
    E0
    40
    40
    ENDCHAR
    STARTCHAR L
    ENCODING 76
    BBX 3 3 0 0
    BITMAP
    80
    80
    E0
    ENDCHAR
    ENDFONT
    Notes follow ENDFONT.

    """
  cyrillic = """
    STARTFONT 2.1
    FONT -Misc-Tiny Sans-Medium-R-Normal--7-70-75-75-P-30-KOI8-R
    FONTBOUNDINGBOX 3 3 0 0
    STARTPROPERTIES 2
    CHARSET_REGISTRY "ISO10646"
    CHARSET_ENCODING "1"
    ENDPROPERTIES
    CHARS 1
    STARTCHAR uni041F
    ENCODING 1055
    DWIDTH 4 0
    BBX 3 3 0 0
    BITMAP
    E0
    A0
    A0
    ENDCHAR
    ENDFONT

    """

  with_tool(() => {
    write_file("panel.txt", panel)
    write_file("latin.bdf", latin)
    write_file("cyrillic.bdf", cyrillic)
    expect run_command("build panel.txt -o panel.font")
      == CommandResult { stderr: "5 characters, 5 glyphs, 0 kerning pairs, 144 bytes\n" }
    expect run_command("render panel.font --ascii TLПo0") == CommandResult {
      stdout: """
        ###.#....###..#...#..
        .#..#....#.#.#.#.#.#.
        .#..###..#.#..#...#..

        """,
    }
  })
}

// Each letter's code, advance, box and rows. Cyrillic А has a larger box than the other two A's.
const three_alphabets: List<(Int, Int, Text, Text)> = [
  (0x27, 2, "1 2 0 3", "80 80"),
  (0x2c, 2, "1 2 0 -1", "80 80"),
  (0x30, 5, "3 5 0 0", "40 A0 A0 A0 40"),
  (0x41, 4, "3 5 0 0", "40 A0 E0 A0 A0"),
  (0x4f, 4, "3 5 0 0", "40 A0 A0 A0 40"),
  (0x52, 4, "3 5 0 0", "C0 A0 C0 A0 A0"),
  (0x391, 4, "3 5 0 0", "40 A0 E0 A0 A0"),
  (0x410, 4, "5 6 -1 -1", "20 50 70 50 50 00"),
  (0x41e, 4, "3 5 0 0", "40 A0 A0 A0 40"),
]

test "a subset stores a BDF's look-alikes once, and build doesn't" with scenarios {
  var text = "STARTFONT 2.1\nFONTBOUNDINGBOX 5 6 -1 -1\nCHARS 9\n"
  for (code, advance, box, rows) in three_alphabets {
    text.add("STARTCHAR uni{code.hex(4)}\nENCODING {code}\nDWIDTH {advance} 0\nBBX {box}\n")
    text.add("BITMAP\n{rows.replace(" ", "\n")}\nENDCHAR\n")
  }

  with_tool(() => {
    write_file("three.bdf", "{text}ENDFONT\n")
    write_file("latin.txt", "AO0'R,\n")
    write_file("others.txt", "ΑАО\n")
    write_file("two.txt", "ΑАО\nAO\n")
    whole = "9 characters, 9 glyphs, 0 kerning pairs, 230 bytes\n"
    cut = "9 characters, 6 glyphs, 0 kerning pairs, 188 bytes\n"
    expect run_command("build three.bdf -o full.font") == CommandResult { stderr: whole }
    expect run_command("subset full.font latin.txt others.txt -o small.font")
      == CommandResult { stderr: "from  {whole}to    {cut}" }
    expect run_command("render small.font --ascii \"AO0'R,ΑАО\"") == CommandResult {
      stdout: """
        .#...#...#...#.##.....#...#...#..
        #.#.#.#.#.#..#.#.#...#.#.#.#.#.#.
        ###.#.#.#.#....##....###.###.#.#.
        #.#.#.#.#.#....#.#...#.#.#.#.#.#.
        #.#..#...#.....#.#.#.#.#.#.#..#..
        ...................#.............

        """,
    }

    expect run_command("subset small.font latin.txt others.txt -o again.font").exit_code == 0
    expect read_file_bytes("again.font") == read_file_bytes("small.font")

    expect run_command("subset small.font others.txt -o others.font") == CommandResult {
      stderr: "from  {cut}to    3 characters, 2 glyphs, 0 kerning pairs, 80 bytes\n",
    }

    expect run_command("missing others.font two.txt")
      == CommandResult { exit_code: 1, stdout: "U+0041\tA\ttwo.txt:2\nU+004F\tO\ttwo.txt:2\n" }
  })
}

const accents_source = """
  height 6
  letter U+0020
    advance 2
  letter U+00A0
    advance 2
  letter e
    offset 0 2
    .##.
    ###.
    #...
    .##.
  letter U+0435 // Cyrillic
    offset 0 2
    .##.
    ###.
    #...
    .##.
  shape dots
    #.#
  shape trema
    #.#
  letter ë
    use e
    use dots
  letter U+0451 // Cyrillic
    use U+0435
    use trema
  letter é // The same parts, at another offset.
    use e
    use dots 1 0
  letter è // The pixels of ë, drawn whole.
    #.#.
    ....
    .##.
    ###.
    #...
    .##.

  """

test "a subset stores blank and assembled look-alikes once" with scenarios {
  with_tool(() => {
    write_file("accents.txt", accents_source)
    write_file("strings.txt", "eе ëё\u{a0}éè\n")
    whole = "8 characters, 10 glyphs, 0 kerning pairs, 241 bytes\n"
    expect run_command("build accents.txt -o full.font") == CommandResult { stderr: whole }
    expect run_command("subset full.font strings.txt -o small.font") == CommandResult {
      stderr: "from  {whole}to    8 characters, 6 glyphs, 0 kerning pairs, 182 bytes\n",
    }

    expect run_command("render small.font --ascii 'eе ëё\u{a0}éè'") == CommandResult {
      stdout: """
        ..........#.#.#.#....#.##.#.
        ............................
        .##..##....##..##....##..##.
        ###.###...###.###...###.###.
        #...#.....#...#.....#...#...
        .##..##....##..##....##..##.

        """,
    }
  })
}

test "a product's font is built, cut down, drawn and checked" with scenarios {
  panel = """
    height 5
    letter T
      ###.
      .#..
      .#..
      .#..
      .#..
    letter o
      offset 0 2
      .#..
      #.#.
      .#..
    letter 1
      .#.
      ##.
      .#.
      .#.
      .#.
    letter x
      offset 0 2
      #.#.
      .#..
      #.#.
    shape acute
      .#
      #.
    letter ó
      use o
      use acute 1 -1
    left bar T
    right round o ó
    kern bar round -1

    """

  with_machine(() => {
    write_file("panel.txt", panel)
    write_file("ui.txt", "Tó\nTß\n")
    write_file("screens.txt", "Tó1\n\n11")
    whole = "5 characters, 6 glyphs, 1 kerning pair, 162 bytes\n"
    cut = "3 characters, 5 glyphs, 1 kerning pair, 128 bytes\n"
    expect run_command("build panel.txt -o full.font") == CommandResult { stderr: whole }
    expect run_command("subset full.font ui.txt --keep 1 -o small.font")
      == CommandResult { stderr: "bitfont: warning: the font lacks ß\nfrom  {whole}to    {cut}" }

    expect run_command("render small.font", input: "Tó1\r\nT\n")
      == CommandResult { stdout: "▄▄▄ ▄▀  ▄\n █  ▄  ▀█\n █ ▀▄▀  █\n▀█▀\n █\n ▀\n" }

    // The o is only kept as a part of ó.
    expect run_command("render small.font --ascii To") == CommandResult {
      stdout: "###.###.\n.#..#.#.\n.#..#.#.\n.#..#.#.\n.#..###.\n",
      stderr: "bitfont: warning: the font lacks o\n",
    }

    expect run_command("missing small.font screens.txt") == CommandResult {}
  })
}

test "a loop of shapes is refused even if no letter uses it" with scenarios {
  with_machine(() => {
    write_file("loop.txt", "height 3\nletter a\n#\nshape up\nuse down\nshape down\nuse up\n")
    expect run_command("build loop.txt -o loop.font")
      == failure("loop.txt:4: `up` is assembled from itself: up -> down -> up")
    expect read_file("loop.font") is none
  })
}

test "a damaged font isn't drawn" with scenarios {
  with_machine(() => {
    write_file("cut.font", "BFNT\u{1} and the rest is lost")
    expect run_command("render cut.font a")
      == failure("cut.font: it's damaged: its checksum is wrong")
  })
}

test "an empty file of strings passes missing, and gives an empty subset" with scenarios {
  with_tool(() => {
    write_file("empty.txt", "")
    expect run_command("missing full empty.txt") == CommandResult {}
    expect run_command("subset full empty.txt -o small") == CommandResult {
      stderr: """
        from  4 characters, 5 glyphs, 1 kerning pair, 131 bytes
        to    0 characters, 0 glyphs, 0 kerning pairs, 22 bytes

        """,
    }
  })
}

test "render draws -h, -help and -ascii only after --" with scenarios {
  with_tool(() => {
    expect run_command("render full -h").stdout.starts_with("usage: bitfont render")
    for name in ["help", "ascii"] {
      expect run_command("render full -{name}") == failure(
        "--{name} needs two dashes (or write each letter as a separate option) (see --help)"
      )
    }

    for text in ["-h", "-help", "-ascii"] {
      expect run_command("render full -- {text}") == run_command("render full", input: text)
    }
  })
}

test "a source that's a link imports from the link's folder" with scenarios {
  with_machine(() => {
    io.make_folders("shared")
    io.make_folders("mine")
    write_file("shared/panel.txt", "import base.bdf")
    write_file("shared/base.bdf", example_bdf)
    file_details.make_symlink("../shared/panel.txt", "mine/panel.txt")
    expect run_command("build mine/panel.txt -o out")
      == failure("mine/panel.txt:1: mine/base.bdf: no such file or folder")
  })
}

test "a BDF that's built by itself has a bad height reported on its first line" with scenarios {
  with_machine(() => {
    write_file("tall.bdf", example_bdf.replace("FONT_ASCENT 5", "FONT_ASCENT 127"))
    expect run_command("build tall.bdf -o out")
      == failure("tall.bdf:1: tall.bdf makes the height 129, which isn't from 1 to 128")
  })
}
