// Writes a font file, but never over an input, or over a file that holds anything else.
part of main

// Returns the file's size.
fn save(font: Font, out: Path) -> Int {
  claim if succeeds { result == font_file.encode(font).size }
  claim never uses files except [files.read, io.save_or_print]
  claim before io.save_or_print(target, _) { identical(target, some(out)) }
  claim before io.save_or_print { font_file.decode(font_file.encode(font)) == font }
  claim before io.save_or_print { is_output_stream(out) or has_nothing_to_lose(out) }

  // The encoder isn't proved, so this makes sure that the file is the font that the proofs are
  // about.
  bytes = font_file.encode(font)
  read_back = font_file.decode(bytes) catch problem {
    panic("the font was written wrongly: {problem}")
  }

  if read_back != font { panic("the font was written wrongly") }

  // This comes last, since the file may have changed while the inputs were being read.
  can_replace = is_replaceable(out) catch e {
    fail Failure { message: "{e.unquoted()}, so --out might replace a file that isn't a font" }
  }

  if not can_replace {
    fail Failure { message: "{out}: --out would replace a file that isn't a font" }
  }

  io.save_or_print(out, add => add(bytes))
  bytes.size
}

// A font counts even if it's damaged, or of another version.
fn is_replaceable(out: Path) -> Bool {
  claim if succeeds {
    result == (is_output_stream(out) or has_nothing_to_lose(out))
  }

  // Reading a pipe or a terminal could wait forever, or take someone else's data.
  claim before io.open(path) {
    identical(path, out)
      and not is_output_stream(out)
      and last io.stat(out) returned found
      and found?.kind == :file
  }

  if is_output_stream(out) or io.stat(out)?.kind != :file { return true }
  file = io.open(out)
  if file.size() == 0 { return true }
  file.read_exact(0, font_file.magic.size) is some(start) and start == font_file.magic.bytes
}

// `io.save_or_print` writes to these as streams, even if the shell has sent them to a file.
fn is_output_stream(out: Path) -> Bool {
  out.display() is "/dev/stdout" | "/dev/fd/1" | "/proc/self/fd/1" | "/dev/stderr" | "/dev/fd/2"
    | "/proc/self/fd/2"
}

// Whether it's been found that there's no regular file, or only one that's empty or a font.
spec fn has_nothing_to_lose(out: Path) -> Bool {
  (last io.stat(out) returned found and found?.kind != :file)
    or (last io.open(out) returned _
      and (last io.File.size returned 0
        or (last io.File.read_exact(_, 0, 4) returned some(start) and start == "BFNT".bytes)))
}

fn refuse_to_replace(input: Path, out: Path) {
  claim if succeeds { io.is_same_file(input, out) returned false }

  if io.is_same_file(input, out) { fail Failure { message: "--out would replace an input" } }
}

// Whether an input was found to be a different file from the output.
spec fn is_apart(input: cli.File, out: Path) -> Bool {
  io.is_same_file(input.path(), out) returned false
}
