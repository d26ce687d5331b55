// Runs the real main on a simulated machine. The tests of the commands on a game are in
// end_to_end/, which has a file for each subject.
import server/scenarios { run_command }
import ./scene { refusal }

pub fn with_machine(files: [(Str, [u8])] = [], test_it: fn()) {
  scenarios.run(main, autostart: false, files: files, test_it)
}

test "make-patch prints a patch that applies" with scenarios {
  with_machine([("a", "x\ny\n"), ("b", "x\nz\n")], () => {
    expect patch.decode(run_command("make-patch a b").stdout).apply("x\ny\n") == "x\nz\n".bytes
    expect run_command("make-patch a c") == refusal("\"c\": no such file or folder")
    expect run_command("make-patch a").exit_code == 2
  })
}
