// `missing`, which lists the characters of some strings that a font lacks.
part of main

// Returns whether the font has every character.
fn list_missing(font_name: cli.File, strings: [cli.File]) -> Bool {
  claim if succeeds {
    every file in strings { io.read_text(file.path()) returned _ }
  }

  claim if succeeds {
    last load(font_name) returned loaded
      and result == every c: Char { loaded.font.characters.has(c) or not is_in_files(c) }
  }

  // The list has each character of those files that the font lacks, and no other.
  claim if succeeds { print_lacking returned _ }
  claim before print_lacking(lacking, _) {
    last load(font_name) returned loaded and every c: Char {
      lacking.has(c) == (is_in_files(c) and not loaded.font.characters.has(c))
    }
  }

  font = load(font_name).font
  usage = read_strings(strings)
  lacking = font.lacking(usage.characters())
  print_lacking(lacking, usage)
  lacking.is_empty()
}

fn print_lacking(lacking: [Char], usage: Usage) {
  io.with_stdout(add => {
    for character in lacking { add("{usage.describe(character)}\n") }
  })
}
