// Reads a font file.
part of main

// `size` is the file's own, which may be more than this program would write for the same font.
data Loaded { font: Font, size: Int }

fn load(file: cli.File) -> Loaded {
  claim if succeeds {
    last io.read(file.path()) returned bytes
      and identical(result.font, font_file.decode(bytes))
      and result.size == bytes.size
  }

  bytes = io.read(file.path())
  font = font_file.decode(bytes) catch problem {
    fail Failure { message: "{file.text()}: {problem}" }
  }

  Loaded { font, size: bytes.size }
}
