import file_details
import server/scenarios {
  CommandResult, check_all_or_nothing, check_concurrent, read_file, run_command, write_file,
}

fn not_a_font(name: Str) -> CommandResult {
  failure("{name}: --out would replace a file that isn't a font")
}

test "a forgotten name for the output doesn't cost a translation or a source" with scenarios {
  with_full_font(() => {
    write_file("de", "ló\n")
    write_file("en", "lo\n")
    expect run_command("subset full -o de en") == not_a_font("de")
    expect run_command("build full.txt -o de") == not_a_font("de")
    expect run_command("subset full en -o full.txt") == not_a_font("full.txt")
    expect read_file("de") == "ló\n" and read_file("full.txt") == full_source
  })
}

type MagicSize = Int where 0 <= it <= 4
type Rest = List<u8> where it.size <= 6

// The old file begins with none, some or all of a font's first four bytes.
test "only an empty file or a font is replaced, by whatever name" (
  shared_size: MagicSize,
  rest: Rest,
  is_subset: Bool,
) with scenarios {
  before = concat(["BFNT"[..shared_size], rest])
  command = if is_subset { "subset full full.txt" } else { "build full.txt" }
  with_full_font(() => {
    write_file("old", before)
    file_details.make_symlink("old", "soft")
    file_details.make_hard_link("old", "hard")
    expect run_command("{command} -o new").exit_code == 0

    out: Path = each("old", "soft", "hard")
    outcome = run_command("{command} -o {out}")
    if before.is_empty() or before.starts_with("BFNT") {
      expect outcome.exit_code == 0 and io.read(out) == io.read("new")
    } else {
      expect outcome.exit_code == 2 and outcome.stderr.ends_with(not_a_font("{out}").stderr)
      expect io.read(out) == before and io.read("old") == before
    }
  })
}

test "a file that can be written but not read isn't replaced" with scenarios {
  with_full_font(() => {
    before = each("my notes", "BFNT", "")
    write_file("old", before)
    file_details.chmod("old", 0o200)
    expect run_command("build full.txt -o old")
      == failure("old: access is denied, so --out might replace a file that isn't a font")
    file_details.chmod("old", 0o600)
    expect read_file("old") == before
  })
}

test "whatever fails, the font that's written is the old one or the new one" with scenarios {
  with_full_font(() => {
    write_file("new.txt", "height 1\nletter o\n#")
    expect run_command("build full.txt -o out").exit_code == 0
    command = each("build new.txt -o out", "subset full new.txt -o out")
    check_all_or_nothing(command, reads: ["render out o"])
  })
}

test "a font can be drawn while it's being rebuilt" with scenarios {
  with_full_font(() => {
    write_file("new.txt", "height 1\nletter o\n#")
    check_concurrent("build new.txt -o full", "render full o")
  })
}
