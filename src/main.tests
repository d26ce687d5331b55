// Runs the real main on a simulated machine. The tests of the commands on a game are in
// end_to_end/, which has a file for each subject.
import server/scenarios { CommandResult, run_command }
import ./scene { refusal }

pub fn with_machine(files: [(Str, [u8])] = [], test_it: fn()) {
  scenarios.run(main, autostart: false, files: files, test_it)
}

test "make-patch prints a patch that applies" with scenarios {
  with_machine([("a", "x\ny\n"), ("b", "x\nz\n")], () => {
    expect patch.decode(run_command("make-patch a b").stdout).apply("x\ny\n") == "x\nz\n".bytes
    expect run_command("make-patch a c") == refusal("\"c\": no such file or folder")
    expect run_command("make-patch a").exit_code == 2
  })
}

test "make-patch prints the digests, and the steps from one file to the other" with scenarios {
  with_machine([("old", "sky\nblue\nend\n"), ("new", "sky\ngrey\nend\n")], () => {
    stdout = """
      \{
        "before": "3d2e4531f5cb452246d5227843df77ef6da5e905834a26ca97d92ead710a739b",
        "after": "28dc650c1730b56115b605ae33536042a40da26d241516a4a4c5127d14f76619",
        "steps": [
          \{
            "keep": 4
          },
          \{
            "drop": 5
          },
          \{
            "text": "grey\\n"
          },
          \{
            "keep": 4
          }
        ]
      }

      """

    expect run_command("make-patch old new") == CommandResult { stdout }
  })
}
