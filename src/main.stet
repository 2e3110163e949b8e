// The command line. Each command, and each job that reads or writes files, is a part in main/. They
// are parts and not modules so that no other module can call them, and reach a file that way.
part main/build_command, main/subset_command, main/render_command, main/missing_command
part main/reading_sources, main/reading_text, main/reading_fonts, main/saving, main/messages

import cli
import io
import printf
import system
import ./bdf
import ./characters
import ./compile { compile }
import ./font { Font }
import ./font_file
import ./imports { Imported }
import ./meaning { agrees_with, has_no_idle_class, is_used, keeps_parts_of, shares_only_alike }
import ./parsing { Mistake }
import ./render { Renderer }
import ./source { Import, Source, parse }
import ./subset { keep_only, subset }
import ./terminal_art
import ./usage { Usage, appears_in }

// Builds binary bitmap fonts, and cuts them down to the characters that a product needs.
type Command =
  | build(source: cli.File, Build)                    // compile letters drawn as text, or a BDF
  | subset(font: cli.File, strings: Files, Subset)    // keep only what the strings need
  | render(font: cli.File, text: List<Word>, Render)  // draw each TEXT, or standard input
  | missing(font: cli.File, strings: Files)           // list the characters that the font lacks

type Files = List<cli.File> where it.size > 0

// An argument of `render` that's neither its font nor one of its options.
type Word = text(cli.AnyText) | end_of_options

data Build {
  out: cli.File,  // the font to write
}

data Subset {
  out: cli.File,            // the font to write
  keep: List<cli.AnyText>,  // keep these characters too, such as digits
}

data Render {
  ascii: Bool,  // draw each pixel as # or .
}

Command is cli.Cli
Word is cli.Cli { text as "TEXT", end_of_options as "--" }
Build is cli.Cli { out as "-o --out FONT" }
Subset is cli.Cli { out as "-o --out FONT", keep as "--keep TEXT" }

// Only `save` writes a file, so a command that's added later gets its check too.
claim never uses files except [files.read, save]

fn main() -> u8 {
  command = cli.read<Command>("bitfont") catch e { return cli.report(e) }
  run(command) catch failure {
    message = match failure {
      Failure(own) => own.message
      io.Error(e) => "{e.unquoted()}"
    }

    io.report(2, "bitfont: {system.unquoted_line(message)}")
  }
}

fn run(command: Command) -> u8 {
  match command {
    :build(source, options) => build(source, options.out.path())
    :subset(font, strings, options) => cut_down(font, strings, options.keep, options.out.path())
    :render(font, words, options) => render(font, texts_among(words), options.ascii)
    :missing(font, strings) => if not list_missing(font, strings) { return 1 }
  }

  0
}
