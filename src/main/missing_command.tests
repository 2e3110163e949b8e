import server/scenarios { CommandResult, run_command, write_file }

test "missing lists each lacking character once, and exits with 1 if there are any" with scenarios {
  with_full_font(() => {
    write_file("en", "lol\nló-\n")
    write_file("de", "lo\nöl x\nx")
    expect run_command("missing full en") == CommandResult {}
    expect run_command("missing full en de") == CommandResult {
      exit_code: 1,
      stdout: "U+0020\t\tde:2\nU+0078\tx\tde:2\nU+00F6\tö\tde:2\n",
    }

    write_file("latin1", [0xf6, 'l'])
    expect run_command("missing full latin1") == failure("latin1: it isn't UTF-8 text")
    expect run_command("missing full").exit_code == 2
  })
}
