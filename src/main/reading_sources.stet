// Reads the file that `build` is given, and the files that it imports.
part of main

// A source, with a font for each of its imports.
data Inputs { source: Source, imported: List<Imported> }

fn read_inputs(file: cli.File, out: Path) -> Inputs {
  claim if succeeds { are_read_from(result, file, out) }

  bytes = io.read(file.path())
  if bdf.is_bdf(bytes) { return bdf_by_itself(file.text(), bytes) }

  parsed = parse(bytes.utf8() else fail io.error(file.path(), :not_utf8))
  imported = parsed.imports.map(each => read_import(name_beside(file, each.file), each.line, out))
  Inputs { source: parsed, imported }
}

// A BDF is built as a source with only that import is, so that both give the same font. There's no
// real `import` line, so a mistake that belongs on one, such as a height that's out of range, is
// reported on the BDF's first line.
fn bdf_by_itself(name: Str, bytes: [u8]) -> Inputs {
  Inputs {
    source: Source { imports: [Import { line: 1, file: name }] },
    imported: [Imported(name, bytes)],
  }
}

// Unless it's absolute, `name` is found from the folder that `file` is in.
fn name_beside(file: cli.File, name: Str) -> Text {
  (folder, some(_)) = file.text().cut_last('/') else return name
  if name.starts_with("/") { name } else { "{folder}/{name}" }
}

// `line` is the source's.
fn read_import(name: Str, line: Int, out: Path) -> Imported {
  claim if succeeds { result.file == name and is_read_apart(result, out) }

  // A source may import any file, as its author's own command line could name any.
  path = system.any_path(name)
  bytes = {
    refuse_to_replace(path, out)
    io.read(path)
  } catch io.Error(e) {
    fail Mistake { line, message: e.unquoted() }
  }

  if not bdf.is_bdf(bytes) {
    fail Mistake { line, message: "{name}: it isn't a BDF, which begins with STARTFONT" }
  }

  Imported(name, bytes)
}

// Whether these are what the file held, and the files that it imports, none of which is `out`.
spec fn are_read_from(inputs: Inputs, file: cli.File, out: Path) -> Bool {
  any io.read(path) returned bytes {
    identical(path, file.path())
      and if bdf.is_bdf(bytes) {
        inputs.source == Source { imports: inputs.source.imports }
          and inputs.imported is [only]
          and bdf.parse(bytes) returns font
          and identical(only.font, font)
      } else {
        bytes.utf8() is some(text)
          and parse(text) returns parsed
          and inputs.source == parsed
          and inputs.imported.size == inputs.source.imports.size
          and every at, each in inputs.imported {
            each.file == name_beside(file, inputs.source.imports[at].file)
              and is_read_apart(each, out)
          }
      }
  }
}

spec fn is_read_apart(imported: Imported, out: Path) -> Bool {
  io.is_same_file(system.any_path(imported.file), out) returned false
    and any io.read(path) returned bytes {
      identical(path, system.any_path(imported.file))
        and bdf.parse(bytes) returns font
        and identical(imported.font, font)
    }
}
