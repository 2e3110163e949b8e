// Reads the user's text, from files of strings and from arguments.
part of main

fn read_strings(files: [cli.File]) -> Usage {
  claim if succeeds {
    every file in files { io.read_text(file.path()) returned _ }
  }

  claim if succeeds {
    every c: Char { result.has(c) == is_in_files(c) }
  }

  var usage = Usage()
  for file in files {
    usage.add(printf.replace_control_chars(file.text()), io.read_text(file.path()).lines())
  }

  usage
}

// The text of a TEXT or a `--keep`, with each CR LF made a plain LF.
fn read_argument(argument: cli.AnyText) -> Text {
  decode_utf8(system.raw_name_bytes(argument.text())).replace("\r\n", "\n")
}

// Splits that text into lines. An argument isn't a file, so a U+FEFF at its start is a character,
// which `lines` would drop.
fn split_argument(argument: Str) -> List<Str> { argument.split('\n').list() }

fn decode_utf8(bytes: [u8]) -> Text {
  bytes.utf8() else fail Failure { message: "the text isn't UTF-8" }
}

// Whether a character is on some line of a text file that has been read.
spec fn is_in_files(character: Char) -> Bool {
  any io.read_text returned text { appears_in(text.lines(), character) }
}

// Whether it's on some line of an argument that has been read.
spec fn is_in_arguments(character: Char) -> Bool {
  any read_argument returned text { appears_in(split_argument(text), character) }
}
