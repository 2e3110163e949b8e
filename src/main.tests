// These tests, and those of main's parts in main/, run the real main on a simulated machine. Those
// files share this one's helpers.
import server/scenarios { CommandResult, read_file, run_command, write_file }

const full_source = """
  height 3
  letter l
    #..
    #..
    #..
  letter o
    offset 0 1
    ##.
    ##.
  letter ó
    use o
    use acute 1 0
  shape acute
    #
  letter -
    offset 0 1
    ##.
  left tall l
  right round o
  kern tall round -1
  """

// Runs a test's commands on a machine that has no files.
fn with_machine(scene: fn()) { scenarios.run(main, autostart: false, scene) }

// Runs a test's commands on a machine that has that source in full.txt, and its font in full.
fn with_full_font(scene: fn()) {
  scenarios.run(main, autostart: false, files: [("full.txt", full_source)], () => {
    expect run_command("build full.txt -o full")
      == CommandResult { stderr: "4 characters, 5 glyphs, 1 kerning pair, 131 bytes\n" }
    scene()
  })
}

fn failure(message: Str) -> CommandResult {
  CommandResult { exit_code: 2, stderr: "bitfont: {message}\n" }
}

test "a product's font is built, cut down, drawn and checked" with scenarios {
  panel = """
    height 5
    letter T
      ###.
      .#..
      .#..
      .#..
      .#..
    letter o
      offset 0 2
      .#..
      #.#.
      .#..
    letter 1
      .#.
      ##.
      .#.
      .#.
      .#.
    letter x
      offset 0 2
      #.#.
      .#..
      #.#.
    shape acute
      .#
      #.
    letter ó
      use o
      use acute 1 -1
    left bar T
    right round o ó
    kern bar round -1

    """

  with_machine(() => {
    write_file("panel.txt", panel)
    write_file("ui.txt", "Tó\nTß\n")
    write_file("screens.txt", "Tó1\n\n11")
    whole = "5 characters, 6 glyphs, 1 kerning pair, 162 bytes\n"
    cut = "3 characters, 5 glyphs, 1 kerning pair, 128 bytes\n"
    expect run_command("build panel.txt -o full.font") == CommandResult { stderr: whole }
    expect run_command("subset full.font ui.txt --keep 1 -o small.font")
      == CommandResult { stderr: "bitfont: warning: the font lacks ß\nfrom  {whole}to    {cut}" }

    expect run_command("render small.font", input: "Tó1\r\nT\n")
      == CommandResult { stdout: "▄▄▄ ▄▀  ▄\n █  ▄  ▀█\n █ ▀▄▀  █\n▀█▀\n █\n ▀\n" }

    // The o is only kept as a part of ó.
    expect run_command("render small.font --ascii To") == CommandResult {
      stdout: "###.###.\n.#..#.#.\n.#..#.#.\n.#..#.#.\n.#..###.\n",
      stderr: "bitfont: warning: the font lacks o\n",
    }

    expect run_command("missing small.font screens.txt") == CommandResult {}
  })
}

test "files that can't be used" with scenarios {
  with_full_font(() => {
    expect run_command("build absent -o full") == failure("absent: no such file or folder")
    expect run_command("render full.txt o")
      == failure("full.txt: it isn't a font file (`bitfont build` makes one from a source)")
    expect run_command("build full.txt -o ./full.txt") == failure("--out would replace an input")
    expect run_command("subset full full.txt -o {each("full", "full.txt")}")
      == failure("--out would replace an input")
    expect read_file("full.txt") == full_source
  })
}
