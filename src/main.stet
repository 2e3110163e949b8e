// The command line, and all that reads or writes files.
import cli
import io
import printf
import system
import ./bdf
import ./characters
import ./compile { compile }
import ./font { Font }
import ./font_file
import ./imports { Imported }
import ./meaning { agrees_with, has_no_idle_class, is_used, keeps_parts_of, shares_only_alike }
import ./parsing { Mistake }
import ./render { Renderer }
import ./source { Import, Source, parse }
import ./subset { keep_only, subset }
import ./terminal_art
import ./usage { Usage, appears_in }

// Builds binary bitmap fonts, and cuts them down to the characters that a product needs.
type Command =
  | build(source: cli.File, Build)                    // compile letters drawn as text, or a BDF
  | subset(font: cli.File, strings: Files, Subset)    // keep only what the strings need
  | render(font: cli.File, text: List<Word>, Render)  // draw each TEXT, or standard input
  | missing(font: cli.File, strings: Files)           // list the characters that the font lacks

type Files = List<cli.File> where it.size > 0

// An argument of `render` that's neither its font nor one of its options.
type Word = text(cli.AnyText) | end_of_options

data Build {
  out: cli.File,  // the font to write
}

data Subset {
  out: cli.File,            // the font to write
  keep: List<cli.AnyText>,  // keep these characters too, such as digits
}

data Render {
  ascii: Bool,  // draw each pixel as # or .
}

Command is cli.Cli
Word is cli.Cli { text as "TEXT", end_of_options as "--" }
Build is cli.Cli { out as "-o --out FONT" }
Subset is cli.Cli { out as "-o --out FONT", keep as "--keep TEXT" }

// Ends the run with exit code 2.
data Failure { message: Text }

// A source, with a font for each of its imports.
data Inputs { source: Source, imported: List<Imported> }

// `size` is the file's own, which may be more than this program would write for the same font.
data Loaded { font: Font, size: Int }

// Only `save` writes a file, so a command that's added later gets its check too.
claim never uses files except [files.read, save]

fn main() -> u8 {
  command = cli.read<Command>("bitfont") catch e { return cli.report(e) }
  run(command) catch failure {
    message = match failure {
      Failure(own) => own.message
      io.Error(e) => "{e.unquoted()}"
    }

    io.report(2, "bitfont: {system.unquoted_line(message)}")
  }
}

fn run(command: Command) -> u8 {
  match command {
    :build(source, options) => build(source, options.out.path())
    :subset(font, strings, options) => cut_down(font, strings, options.keep, options.out.path())
    :render(font, words, options) => render(font, texts_among(words), options.ascii)
    :missing(font, strings) => if not list_missing(font, strings) { return 1 }
  }

  0
}

fn build(file: cli.File, out: Path) {
  // What's saved is the font that the source and its imports describe.
  claim before save(font, _) {
    last read_inputs returned inputs
      and are_read_from(inputs, file, out)
      and identical(font, compile(inputs.source, inputs.imported))
  }

  claim before save(_, target) { identical(target, out) and is_apart(file, out) }
  claim if succeeds { save returned _ }

  refuse_to_replace(file.path(), out)
  Inputs { source: parsed, imported } = read_inputs(file, out) catch Mistake(mistake) {
    fail failure_in(file, mistake)
  }

  font = compile(parsed, imported) catch mistake { fail failure_in(file, mistake) }
  warn_of_skipped(imported)

  size = save(font, out)
  io.print_error(summary(font, size))
}

// Whether these are what the file held, and the files that it imports, none of which is `out`.
spec fn are_read_from(inputs: Inputs, file: cli.File, out: Path) -> Bool {
  any io.read(path) returned bytes {
    identical(path, file.path())
      and if bdf.is_bdf(bytes) {
        inputs.source == Source { imports: inputs.source.imports }
          and inputs.imported is [only]
          and bdf.parse(bytes) returns font
          and identical(only.font, font)
      } else {
        bytes.utf8() is some(text)
          and parse(text) returns parsed
          and inputs.source == parsed
          and inputs.imported.size == inputs.source.imports.size
          and every at, each in inputs.imported {
            each.file == name_beside(file, inputs.source.imports[at].file)
              and is_read_apart(each, out)
          }
      }
  }
}

spec fn is_read_apart(imported: Imported, out: Path) -> Bool {
  io.is_same_file(system.any_path(imported.file), out) returned false
    and any io.read(path) returned bytes {
      identical(path, system.any_path(imported.file))
        and bdf.parse(bytes) returns font
        and identical(imported.font, font)
    }
}

fn read_inputs(file: cli.File, out: Path) -> Inputs {
  claim if succeeds { are_read_from(result, file, out) }

  bytes = io.read(file.path())
  if bdf.is_bdf(bytes) {
    only_import = Import { line: 1, file: file.text() }
    return Inputs {
      source: Source { imports: [only_import] },
      imported: [Imported(file.text(), bytes)],
    }
  }

  parsed = parse(bytes.utf8() else fail io.error(file.path(), :not_utf8))
  imported = parsed.imports.map(each => read_import(name_beside(file, each.file), each.line, out))
  Inputs { source: parsed, imported }
}

// Unless it's absolute, `name` is found from the folder that `file` is in.
fn name_beside(file: cli.File, name: Str) -> Text {
  (folder, some(_)) = file.text().cut_last('/') else return name
  if name.starts_with("/") { name } else { "{folder}/{name}" }
}

// `line` is the source's.
fn read_import(name: Str, line: Int, out: Path) -> Imported {
  claim if succeeds { result.file == name and is_read_apart(result, out) }

  // A source may import any file, as its author's own command line could name any.
  path = system.any_path(name)
  bytes = {
    refuse_to_replace(path, out)
    io.read(path)
  } catch io.Error(e) {
    fail Mistake { line, message: e.unquoted() }
  }

  if not bdf.is_bdf(bytes) {
    fail Mistake { line, message: "{name}: it isn't a BDF, which begins with STARTFONT" }
  }

  Imported(name, bytes)
}

fn failure_in(file: cli.File, mistake: Mistake) -> Failure {
  Failure { message: "{mistake.file else file.text()}:{mistake.line}: {mistake.message}" }
}

// Whether an input was found to be a different file from the output.
spec fn is_apart(input: cli.File, out: Path) -> Bool {
  io.is_same_file(input.path(), out) returned false
}

// Whether a character is on some line of a text file that has been read.
spec fn is_in_files(character: Char) -> Bool {
  any io.read_text returned text { appears_in(text.lines(), character) }
}

spec fn is_in_arguments(character: Char) -> Bool {
  any text_of returned text { appears_in(lines_of(text), character) }
}

fn cut_down(font_name: cli.File, strings: [cli.File], extra: [cli.AnyText], out: Path) {
  // Every file of strings and every --keep is read.
  claim before save(_, _) {
    every file in strings { io.read_text(file.path()) returned _ }
  }

  claim before save(_, _) {
    every argument in extra { text_of(argument) returned _ }
  }

  // What's saved has just those of their characters that the full font has, and draws them alike.
  claim before save(small, _) {
    last load(font_name) returned full and agrees_with(small, full.font) and every c: Char {
      small.characters.has(c)
        == (full.font.characters.has(c) and (is_in_files(c) or is_in_arguments(c)))
    }
  }

  // No two of them that differ in a pixel, or in their advance, share a glyph.
  claim before save(small, _) {
    last load(font_name) returned full and shares_only_alike(small, full.font)
  }

  // They keep all of their parts.
  claim before save(small, _) {
    last load(font_name) returned full and keeps_parts_of(small, full.font)
  }

  // It has nothing that they don't need.
  claim before save(small, _) {
    has_no_idle_class(small) and every id in 0..small.glyphs.size { is_used(small, id) }
  }

  // The warning has just the others.
  claim before warn_of(lacking) {
    last load(font_name) returned full and every c: Char {
      lacking.has(c) == (not full.font.characters.has(c) and (is_in_files(c) or is_in_arguments(c)))
    }
  }

  // Each size that's reported is that of a real file: the one that was written, or the font's.
  claim before summary(font, size) {
    (last save(font, _) returned written and size == written) or any io.read(path) returned bytes {
      identical(path, font_name.path()) and size == bytes.size
    }
  }

  // No input is replaced.
  claim before save(_, target) {
    identical(target, out)
      and is_apart(font_name, out)
      and every file in strings { is_apart(file, out) }
  }

  claim if succeeds { warn_of called and save returned _ }

  refuse_to_replace(font_name.path(), out)
  for file in strings { refuse_to_replace(file.path(), out) }

  full = load(font_name)
  wanted = wanted_characters(strings, extra)
  warn_of(full.font.lacking(wanted))

  small = subset(full.font, Set.of(wanted))
  size = save(small, out)
  io.print_error("from  {summary(full.font, full.size)}")
  io.print_error("to    {summary(small, size)}")
}

// An AnyText may begin with dashes, so `cli` leaves it to this to refuse a mistyped option.
fn texts_among(words: [Word]) -> List<cli.AnyText> {
  var texts = List<cli.AnyText>(), have_options_ended = false
  for word in words {
    match word {
      :end_of_options => have_options_ended = true
      :text(argument) if have_options_ended or not is_like_option(argument.text()) =>
        texts.push(argument)
      :text(argument) => fail Failure {
        message: "unknown option {argument.text()} (to draw it as text, put -- before it)",
      }
    }
  }

  texts
}

fn is_like_option(argument: Str) -> Bool { argument.bytes is ['-', '-', 'a'..='z' | 'A'..='Z', ..] }

fn render(font_name: cli.File, texts: [cli.AnyText], is_ascii: Bool) {
  font = load(font_name).font
  lines = if texts.is_empty() {
    as_text(io.read_stdin()).lines().map(line => line.char_list())
  } else {
    texts.flat_map(argument => lines_of(text_of(argument)).map(line => line.char_list()))
  }

  warn_of(font.lacking(lines.flatten()))
  draw_lines(font, lines, is_ascii)
}

fn draw_lines(font: Font, lines: [List<Char>], is_ascii: Bool) {
  // A renderer assembles every glyph that it's given, so it gets only those that the lines need.
  claim before Renderer.new(given) {
    (every id in 0..given.glyphs.size { is_used(given, id) }) and every c: Char {
      given.characters.has(c) == (font.characters.has(c) and any line in lines { line.has(c) })
    }
  }

  claim before Renderer.new(given) { agrees_with(given, font) }

  renderer = Renderer(keep_only(font, Set.of(lines.flatten())))
  io.with_stdout(add => {
    for line in lines {
      image = renderer.draw(line).image
      add(if is_ascii { terminal_art.as_ascii(image) } else { terminal_art.as_blocks(image) })
    }
  })
}

// Returns whether the font has every character.
fn list_missing(font_name: cli.File, strings: [cli.File]) -> Bool {
  claim if succeeds {
    every file in strings { io.read_text(file.path()) returned _ }
  }

  claim if succeeds {
    last load(font_name) returned loaded
      and result == every c: Char { loaded.font.characters.has(c) or not is_in_files(c) }
  }

  // The list has each character of those files that the font lacks, and no other.
  claim if succeeds { print_lacking returned _ }
  claim before print_lacking(lacking, _) {
    last load(font_name) returned loaded and every c: Char {
      lacking.has(c) == (is_in_files(c) and not loaded.font.characters.has(c))
    }
  }

  font = load(font_name).font
  usage = read_strings(strings)
  lacking = font.lacking(usage.characters())
  print_lacking(lacking, usage)
  lacking.is_empty()
}

fn print_lacking(lacking: [Char], usage: Usage) {
  io.with_stdout(add => {
    for character in lacking { add("{usage.describe(character)}\n") }
  })
}

fn wanted_characters(files: [cli.File], extra: [cli.AnyText]) -> List<Char> {
  claim if succeeds {
    every file in files { io.read_text(file.path()) returned _ }
  }

  claim if succeeds {
    every argument in extra { text_of(argument) returned _ }
  }

  claim if succeeds {
    every c: Char { result.has(c) == (is_in_files(c) or is_in_arguments(c)) }
  }

  var usage = read_strings(files)
  for argument in extra {
    invariant every c: Char { usage.has(c) == (is_in_files(c) or is_in_arguments(c)) }

    usage.add("--keep", lines_of(text_of(argument)))
  }

  usage.characters()
}

fn read_strings(files: [cli.File]) -> Usage {
  claim if succeeds {
    every file in files { io.read_text(file.path()) returned _ }
  }

  claim if succeeds {
    every c: Char { result.has(c) == is_in_files(c) }
  }

  var usage = Usage()
  for file in files {
    usage.add(printf.replace_control_chars(file.text()), io.read_text(file.path()).lines())
  }

  usage
}

// Its lines all end in a plain LF.
fn text_of(argument: cli.AnyText) -> Text {
  as_text(system.raw_name_bytes(argument.text())).replace("\r\n", "\n")
}

// An argument isn't a file, so a U+FEFF at its start is a character, which `lines` would drop.
fn lines_of(argument: Str) -> List<Str> { argument.split('\n').list() }

fn as_text(bytes: [u8]) -> Text {
  bytes.utf8() else fail Failure { message: "the text isn't UTF-8" }
}

fn load(file: cli.File) -> Loaded {
  claim if succeeds {
    last io.read(file.path()) returned bytes
      and identical(result.font, font_file.decode(bytes))
      and result.size == bytes.size
  }

  bytes = io.read(file.path())
  font = font_file.decode(bytes) catch problem {
    fail Failure { message: "{file.text()}: {problem}" }
  }

  Loaded { font, size: bytes.size }
}

// `io.save_or_print` writes to these as streams, even if the shell has sent them to a file.
fn is_output_stream(out: Path) -> Bool {
  out.display() is "/dev/stdout" | "/dev/fd/1" | "/proc/self/fd/1" | "/dev/stderr" | "/dev/fd/2"
    | "/proc/self/fd/2"
}

// Whether it's been found that there's no regular file, or only one that's empty or a font.
spec fn has_nothing_to_lose(out: Path) -> Bool {
  (last io.stat(out) returned found and found?.kind != :file)
    or (last io.open(out) returned _
      and (last io.File.size returned 0
        or (last io.File.read_exact(_, 0, 4) returned some(start) and start == "BFNT".bytes)))
}

// Returns the file's size.
fn save(font: Font, out: Path) -> Int {
  claim if succeeds { result == font_file.encode(font).size }
  claim never uses files except [files.read, io.save_or_print]
  claim before io.save_or_print(target, _) { identical(target, some(out)) }
  claim before io.save_or_print { font_file.decode(font_file.encode(font)) == font }
  claim before io.save_or_print { is_output_stream(out) or has_nothing_to_lose(out) }

  // The encoder isn't proved, so this makes sure that the file is the font that the proofs are
  // about.
  bytes = font_file.encode(font)
  read_back = font_file.decode(bytes) catch problem {
    panic("the font was written wrongly: {problem}")
  }

  if read_back != font { panic("the font was written wrongly") }

  // This comes last, since the file may have changed while the inputs were being read.
  can_replace = is_replaceable(out) catch e {
    fail Failure { message: "{e.unquoted()}, so --out might replace a file that isn't a font" }
  }

  if not can_replace {
    fail Failure { message: "{out}: --out would replace a file that isn't a font" }
  }

  io.save_or_print(out, add => add(bytes))
  bytes.size
}

// A font counts even if it's damaged, or of another version.
fn is_replaceable(out: Path) -> Bool {
  claim if succeeds {
    result == (is_output_stream(out) or has_nothing_to_lose(out))
  }

  // Reading a pipe or a terminal could wait forever, or take someone else's data.
  claim before io.open(path) {
    identical(path, out)
      and not is_output_stream(out)
      and last io.stat(out) returned found
      and found?.kind == :file
  }

  if is_output_stream(out) or io.stat(out)?.kind != :file { return true }
  file = io.open(out)
  if file.size() == 0 { return true }
  file.read_exact(0, font_file.magic.size) is some(start) and start == font_file.magic.bytes
}

fn refuse_to_replace(input: Path, out: Path) {
  claim if succeeds { io.is_same_file(input, out) returned false }

  if io.is_same_file(input, out) { fail Failure { message: "--out would replace an input" } }
}

fn summary(font: Font, size: Int) -> Text {
  pair_count = font.kerning.rows.sum(row => row.count(pixels => pixels != 0))
  [
    font.characters.size.with_noun("character", "characters"),
    font.glyphs.size.with_noun("glyph", "glyphs"),
    pair_count.with_noun("kerning pair", "kerning pairs"),
    size.with_noun("byte", "bytes"),
  ].join(", ")
}

fn warn_of(lacking: [Char]) {
  if lacking.is_empty() { return }
  spellings = lacking.map(character => characters.spelling_of(character)).join(" ")
  io.print_error("bitfont: warning: the font lacks {spellings}")
}

// A file that's imported twice still gets one warning.
fn warn_of_skipped(imported: [Imported]) {
  for file, count in Map.of(imported, each => (each.file, each.font.skipped_count)) {
    if count == 0 { continue }
    glyphs = count.with_noun("glyph", "glyphs")
    io.print_error("bitfont: warning: {file}: skipped {glyphs} with no Unicode character")
  }
}
