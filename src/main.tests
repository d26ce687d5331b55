// These tests run the real main on a simulated machine.
import server/scenarios { CommandResult, run_command }

test "make-patch prints a patch that applies" with scenarios {
  scenarios.run(main, autostart: false, files: [("a", "x\ny\n"), ("b", "x\nz\n")], () => {
    expect patch.decode(run_command("make-patch a b").stdout).apply("x\ny\n") == "x\nz\n".bytes
    expect run_command("make-patch a c")
      == CommandResult { exit_code: 1, stderr: "modpack: \"c\": no such file or folder\n" }
    expect run_command("make-patch a").exit_code == 2
  })
}
