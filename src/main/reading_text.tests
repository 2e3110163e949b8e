import server/scenarios { CommandResult, read_file_bytes, run_command, write_file }

test "an argument keeps a U+FEFF at its start, and a CR at its end" with scenarios {
  with_machine(() => {
    write_file("odd.txt", "height 1\nletter a\n#.\nletter U+FEFF\n##.\nletter U+D\n###.")
    write_file("empty", "")
    expect run_command("build odd.txt -o odd").exit_code == 0

    keep = each("--keep '\u{feff}' --keep 'a\r'", "--keep 'a\r' --keep '\u{feff}'")
    expect run_command("subset odd empty {keep} -o small").exit_code == 0
    expect read_file_bytes("small") == read_file_bytes("odd")
    expect run_command("render odd --ascii '\u{feff}a\r'")
      == CommandResult { stdout: "##.#.###.\n" }
    expect run_command("render odd --ascii 'a\r\na\n' ''")
      == CommandResult { stdout: "#.\n#.\n.\n.\n" }
  })
}

// Characters that a reader of lines might trim, split at, drop or join to another, in the order of
// their codes.
const awkward: List<Char> = [
  '\t', '\u{c}', '\r', ' ', 'e', '\u{85}', 'é', '\u{301}', '\u{2028}', '\u{feff}', '😀',
]

type Pick = Int where 0 <= it < 11
type Picks = List<Pick> where it.size <= 4

data Phrase { picks: Picks, ends_with_crlf: Bool }
data Supply { phrases: List<Phrase>, has_mark: Bool, is_ended: Bool } where phrases.size <= 3

fn Phrase.text(self) -> Text { @picks.map(pick => "{awkward[pick]}").join("") }

// Writes the phrases as NOTES.md says, so that none of their characters is taken for anything else.
fn Supply.text(self, is_file: Bool) -> Text {
  var text = ""
  for index, phrase in @phrases {
    text.add(phrase.text())
    if index + 1 < @phrases.size or @is_ended {
      text.add(if phrase.ends_with_crlf or text.ends_with("\r") { "\r\n" } else { "\n" })
    }
  }

  if is_file and (@has_mark or text.starts_with("\u{feff}")) { "\u{feff}{text}" } else { text }
}

fn Supply.first_line_with(self, pick: Int) -> Int? {
  1 + try @phrases.find_where(phrase => phrase.picks.any(each => each == pick))
}

test "subset and missing find just the characters that the strings were made of" (
  in_font: [Bool; 11],
  files: [Supply; 2],
  keeps: [Supply; 2],
) with scenarios {
  var letters = "", kept = Set<Char>(), lacking = List<Text>(), listed = List<Text>()
  for pick, character in awkward {
    code = "U+{Int(character).hex(4).upper_ascii()}"
    place = files[0].first_line_with(pick).map(line => "en:{line}")
      else files[1].first_line_with(pick).map(line => "de:{line}")
    is_wanted = place is not none or keeps.any(keep => keep.first_line_with(pick) is not none)
    if in_font[pick] {
      letters.add(" {code}")
      if is_wanted { kept.add(character) }
    } else {
      if is_wanted {
        lacking.push(if character is 'e' | 'é' | '😀' { "{character}" } else { code })
      }

      if place is some(first) { listed.push("{code} {first}") }
    }
  }

  with_machine(() => {
    write_file("odd.txt", "height 1\nletter z{letters}\n#")
    write_file("en", files[0].text(is_file: true))
    write_file("de", files[1].text(is_file: true))
    expect run_command("build odd.txt -o odd").exit_code == 0

    options = keeps.map(keep => "--keep '{keep.text(is_file: false)}'").join(" ")
    cut = run_command("subset odd en de {options} -o small")
    expect cut.exit_code == 0
    expect Set.of(font_file.decode(try read_file_bytes("small")).characters.keys()) == kept
    warning = if lacking.is_empty() {
      ""
    } else {
      "bitfont: warning: the font lacks {lacking.join(" ")}\n"
    }

    expect cut.stderr.starts_with("{warning}from ")

    report = run_command("missing odd en de")
    expect report.exit_code == if listed.is_empty() { 0 } else { 1 }
    expect report.stdout.lines().map(line => "{line.cut('\t').0} {line.cut_last('\t').1 else ""}")
      == listed
  })
}
