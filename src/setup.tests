import server/scenarios { main_host, run_command }
import ./main
import ./scenes { set_denied }

test "it won't start without two separate mirrors" with scenarios {
  scenarios.run(main.main, autostart: false, () => {
    for arguments in ["", "--mirror a", "--mirror a --mirror ./a", "--mirror a/b --mirror a"] {
      ended = run_command(arguments)
      expect ended.exit_code == 2 and ended.stderr.contains("--mirror")
    }
  })
}

test "it won't start with two spellings of one mirror, even if that can't be looked at"
    with scenarios {
  scenarios.run(main.main, autostart: false, () => {
    if each(false, true) { set_denied(["d", "d/a"]) }
    ended = run_command("--mirror d/a --mirror {each("d/a/", "d//a", "./d/a/.")}")
    expect ended.exit_code == 2 and ended.stderr.contains("overlaps")
  })
}
