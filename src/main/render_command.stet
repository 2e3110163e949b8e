// `render`, which draws text in the terminal.
part of main

fn render(font_name: cli.File, texts: [cli.AnyText], is_ascii: Bool) {
  font = load(font_name).font
  lines = if texts.is_empty() {
    decode_utf8(io.read_stdin()).lines().map(line => line.char_list())
  } else {
    texts.flat_map(
      argument => split_argument(read_argument(argument)).map(line => line.char_list())
    )
  }

  warn_of(font.lacking(lines.flatten()))
  draw_lines(font, lines, is_ascii)
}

fn draw_lines(font: Font, lines: [List<Char>], is_ascii: Bool) {
  // A renderer assembles every glyph that it's given, so it gets only those that the lines need.
  claim before Renderer.new(given) {
    (every id in 0..given.glyphs.size { is_used(given, id) }) and every c: Char {
      given.characters.has(c) == (font.characters.has(c) and any line in lines { line.has(c) })
    }
  }

  claim before Renderer.new(given) { agrees_with(given, font) }

  renderer = Renderer(keep_only(font, Set.of(lines.flatten())))
  io.with_stdout(add => {
    for line in lines {
      image = renderer.draw(line).image
      add(if is_ascii { terminal_art.as_ascii(image) } else { terminal_art.as_blocks(image) })
    }
  })
}

// An AnyText may begin with dashes, so `cli` leaves it to this to refuse a mistyped option.
fn texts_among(words: [Word]) -> List<cli.AnyText> {
  var texts = List<cli.AnyText>(), have_options_ended = false
  for word in words {
    match word {
      :end_of_options => have_options_ended = true
      :text(argument) if have_options_ended or not is_like_option(argument.text()) =>
        texts.push(argument)
      :text(argument) => fail Failure {
        message: "unknown option {argument.text()} (to draw it as text, put -- before it)",
      }
    }
  }

  texts
}

fn is_like_option(argument: Str) -> Bool { argument.bytes is ['-', '-', 'a'..='z' | 'A'..='Z', ..] }
