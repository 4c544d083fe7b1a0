// These tests run the real main on a simulated machine.
import server/scenarios { CommandResult, run_command }

test "a pipeline file that's missing or wrong is refused" with scenarios {
  scenarios.run(main, autostart: false, files: [("wrong", "stage a\nsort\n")], () => {
    expect run_command("none")
      == CommandResult { exit_code: 2, stderr: "repipe: \"none\": no such file or folder\n" }
    expect run_command("wrong") == CommandResult {
      exit_code: 2,
      stderr: "repipe: wrong: line 2: expected stage, input, env or allowance\n",
    }

    expect run_command("--help").stdout.contains("usage")
  })
}
