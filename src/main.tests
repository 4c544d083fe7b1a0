// These tests run the real main on a simulated machine.
import server/scenarios { CommandResult, main_host, run_command, write_file }

test "a pipeline file that's missing or wrong is refused" with scenarios {
  scenarios.run(main, autostart: false, files: [("wrong", "stage a\nsort\n")], () => {
    expect run_command("none")
      == CommandResult { exit_code: 2, stderr: "repipe: \"none\": no such file or folder\n" }
    expect run_command("wrong") == CommandResult {
      exit_code: 2,
      stderr: "repipe: wrong: line 2: expected stage, input, env, probe, expires, ok or allowance\n",
    }

    expect run_command("--help").stdout.contains("usage")
  })
}

type Obstacle = parent_is_shut | store_is_shut | no_locks

test "a default store that's refused in any way doesn't stop the pipeline" with scenarios {
  scenarios.run(main, autostart: false, other_programs: _ => 0, () => {
    write_file("p", "stage a\ninput .\nstage b\n")
    expect run_command("p --quiet") == CommandResult {}
    obstacle = each(Obstacle.all)
    main_host().edit_disk(disk => match obstacle {
      :parent_is_shut => disk.denied = [".repipe"]
      :store_is_shut => disk.denied = [".repipe/p"]
      :no_locks => disk.has_flock = false
    })

    ran = run_command("p")
    expect ran.exit_code == 0 and ran.stderr.lines().size == 1
    expect ran.stderr.starts_with("repipe: running without saving: ")
    expect run_command("p --store .repipe/p").exit_code == 2
    if obstacle is not :no_locks {
      planned = run_command("p --dry-run")
      expect planned.exit_code == 0 and planned.stdout.count("  run  ") == 2
    }
  })
}
