// `subset`, which cuts a font file down to the characters of some strings.
part of main

fn cut_down(font_name: cli.File, strings: [cli.File], extra: [cli.AnyText], out: Path) {
  // Every file of strings and every --keep is read.
  claim before save(_, _) {
    every file in strings { io.read_text(file.path()) returned _ }
  }

  claim before save(_, _) {
    every argument in extra { read_argument(argument) returned _ }
  }

  // What's saved has just those of their characters that the full font has, and draws them alike.
  claim before save(small, _) {
    last load(font_name) returned full and agrees_with(small, full.font) and every c: Char {
      small.characters.has(c)
        == (full.font.characters.has(c) and (is_in_files(c) or is_in_arguments(c)))
    }
  }

  // No two of them that differ in a pixel, or in their advance, share a glyph.
  claim before save(small, _) {
    last load(font_name) returned full and shares_only_alike(small, full.font)
  }

  // They keep all of their parts.
  claim before save(small, _) {
    last load(font_name) returned full and keeps_parts_of(small, full.font)
  }

  // It has nothing that they don't need.
  claim before save(small, _) {
    has_no_idle_class(small) and every id in 0..small.glyphs.size { is_used(small, id) }
  }

  // The warning has just the others.
  claim before warn_of(lacking) {
    last load(font_name) returned full and every c: Char {
      lacking.has(c) == (not full.font.characters.has(c) and (is_in_files(c) or is_in_arguments(c)))
    }
  }

  // Each size that's reported is that of a real file: the one that was written, or the font's.
  claim before summary(font, size) {
    (last save(font, _) returned written and size == written) or any io.read(path) returned bytes {
      identical(path, font_name.path()) and size == bytes.size
    }
  }

  // No input is replaced.
  claim before save(_, target) {
    identical(target, out)
      and is_apart(font_name, out)
      and every file in strings { is_apart(file, out) }
  }

  claim if succeeds { warn_of called and save returned _ }

  refuse_to_replace(font_name.path(), out)
  for file in strings { refuse_to_replace(file.path(), out) }

  full = load(font_name)
  wanted = wanted_characters(strings, extra)
  warn_of(full.font.lacking(wanted))

  small = subset(full.font, Set.of(wanted))
  size = save(small, out)
  io.print_error("from  {summary(full.font, full.size)}")
  io.print_error("to    {summary(small, size)}")
}

fn wanted_characters(files: [cli.File], extra: [cli.AnyText]) -> List<Char> {
  claim if succeeds {
    every file in files { io.read_text(file.path()) returned _ }
  }

  claim if succeeds {
    every argument in extra { read_argument(argument) returned _ }
  }

  claim if succeeds {
    every c: Char { result.has(c) == (is_in_files(c) or is_in_arguments(c)) }
  }

  var usage = read_strings(files)
  for argument in extra {
    invariant every c: Char { usage.has(c) == (is_in_files(c) or is_in_arguments(c)) }

    usage.add("--keep", split_argument(read_argument(argument)))
  }

  usage.characters()
}
