// The characters that a product's strings use.
import ./characters

pub type Usage { first_seen: Map<Char, Place> = Map() }

data Place { file: Text, line: Int }

pub fn Usage.new() -> Usage { Usage {} }

// Each line is one string, without its line ending.
pub fn Usage.add(edit self, file: Str, lines: [Str]) {
  for index, line in lines {
    for character in line.chars {
      _ = @first_seen.get_or_insert_by(character, () => Place { file, line: index + 1 })
    }
  }
}

pub fn Usage.characters(self) -> List<Char> { @first_seen.keys() }

// A line for a report, with tabs between the code, the character and where it's first used.
pub fn Usage.describe(self, character: Char) -> Text {
  require @first_seen.has(character)

  place = @first_seen[character]
  shown = if characters.is_visible(character) { "{character}" } else { "" }
  "{characters.code_of(character)}\t{shown}\t{place.file}:{place.line}"
}

test "every character counts, apart from line endings and a byte-order mark" {
  var usage = Usage()
  usage.add("en", "\u{feff}a \r\n\n\tb\n".lines())
  usage.add("fr", "b\née\u{301}".lines())
  expect usage.characters() == ['a', ' ', '\t', 'b', 'é', 'e', '\u{301}']
  expect usage.describe('b') == "U+0062\tb\ten:3"
  expect usage.describe('\u{301}') == "U+0301\t\tfr:2"
}
