// `build`, which compiles a source or a BDF into a font file.
part of main

fn build(file: cli.File, out: Path) {
  // What's saved is the font that the source and its imports describe.
  claim before save(font, _) {
    last read_inputs returned inputs
      and are_read_from(inputs, file, out)
      and identical(font, compile(inputs.source, inputs.imported))
  }

  claim before save(_, target) { identical(target, out) and is_apart(file, out) }
  claim if succeeds { save returned _ }

  refuse_to_replace(file.path(), out)
  Inputs { source: parsed, imported } = read_inputs(file, out) catch Mistake(mistake) {
    fail failure_in(file, mistake)
  }

  font = compile(parsed, imported) catch mistake { fail failure_in(file, mistake) }
  warn_of_skipped(imported)

  size = save(font, out)
  io.print_error(summary(font, size))
}
