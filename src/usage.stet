// The characters that a product's strings use.
import ./characters

pub type Usage { first_seen: Map<Char, Place> = Map() }

data Place { file: Text, line: Int }

pub spec fn appears_in(lines: [Str], character: Char) -> Bool {
  any line in lines { line.char_list().has(character) }
}

pub spec fn Usage.has(self, character: Char) -> Bool { @first_seen.has(character) }

pub fn Usage.new() -> Usage { Usage {} }

// Each line is one string, without its line ending.
pub fn Usage.add(edit self, file: Str, lines: [Str]) {
  claim every c: Char { @has(c) == ((old self).has(c) or appears_in(lines, c)) }

  for index, line in lines {
    spec before = self
    for character in line.chars {
      invariant every c: Char {
        (@has(c) or _rest.char_list().has(c)) == (before.has(c) or line.char_list().has(c))
      }

      _ = @first_seen.get_or_insert_by(character, () => Place { file, line: index + 1 })
    }
  }
}

pub fn Usage.characters(self) -> List<Char> {
  claim every c: Char { result.has(c) == @has(c) }

  @first_seen.keys()
}

// A line for a report, with tabs between the code, the character and where it's first used.
pub fn Usage.describe(self, character: Char) -> Text {
  require @first_seen.has(character)

  place = @first_seen[character]
  shown = if characters.is_visible(character) { "{character}" } else { "" }
  "{characters.code_of(character)}\t{shown}\t{place.file}:{place.line}"
}

test "every character counts, apart from line endings and a byte-order mark" {
  var usage = Usage()
  usage.add("en", "\u{feff}a \r\n\n\tb\n".lines())
  usage.add("fr", "b\née\u{301}".lines())
  expect usage.characters() == ['a', ' ', '\t', 'b', 'é', 'e', '\u{301}']
  expect usage.describe('b') == "U+0062\tb\ten:3"
  expect usage.describe('\u{301}') == "U+0301\t\tfr:2"
}
