// These tests run the real main on a simulated machine.
import server/scenarios { CommandResult, run_command }

test "a plan that's missing or wrong is refused" with scenarios {
  scenarios.run(main, autostart: false, files: [("wrong", `{"lanes": []}`)], () => {
    expect run_command("missing") == CommandResult {
      exit_code: 2,
      stderr: "palletizer: can't use the plan: \"missing\": no such file or folder\n",
    }

    expect run_command("wrong") == CommandResult {
      exit_code: 2,
      stderr: "palletizer: can't use the plan: \"lanes\": needs a lane\n",
    }
  })
}
