// How characters are written in sources and messages.
import unicode

pub fn code_of(character: Char) -> Text { "U+{Int(character).hex(4).upper_ascii()}" }

// Whether a reader could make it out by itself in a terminal.
pub fn is_visible(character: Char) -> Bool {
  unicode.is_printable(character)
    and unicode.char_width(character) > 0
    and not character.is_unsafe_to_print()
    and not unicode.trim("{character}").is_empty()
}

// The character itself if it's visible, and otherwise its code.
pub fn spelling_of(character: Char) -> Text {
  if is_visible(character) { "{character}" } else { code_of(character) }
}

// Reads one character, or a code such as U+00E9.
pub fn parse(word: Str) -> Char? {
  if word.char_list() is [character] { return character }
  digits = try word.strip_prefix("U+")
  Char.of(try u32.of(try digits.parse_digits(16)))
}

test parse {
  "é"           => 'é'
  "U"           => 'U'
  "U+00e9"      => 'é'
  "U+1F600"     => '😀'
  "e\u{301}"    => none
  "U+"          => none
  "U+D800"      => none
  "U+110000"    => none
  "U+100000041" => none
}

test spelling_of {
  'é'       => "é"
  ' '       => "U+0020"
  '\u{a0}'  => "U+00A0"
  '\u{1b}'  => "U+001B"
  '\u{301}' => "U+0301"
}

test "a spelling reads back" (character: Char) { expect parse(spelling_of(character)) == character }
