import server/scenarios { run_command }
import ./main

test "it won't start without two separate mirrors" with scenarios {
  scenarios.run(main.main, autostart: false, () => {
    for arguments in ["", "--mirror a", "--mirror a --mirror ./a", "--mirror a/b --mirror a"] {
      ended = run_command(arguments)
      expect ended.exit_code == 2 and ended.stderr.contains("--mirror")
    }
  })
}
