// Which starts are refused, and the line that the others open with.
import server/scenarios {
  CommandResult, DiskFault, read_file_bytes, run_command, set_disk_fault, wait, write_file,
}
import ../sessions { complete, contradicted, short, stopped, with_plan }
import ./saved_runs {
  already_complete, expect_refusal, new_run, picking, plan_text, resumed_with, start_run, stderr_of,
  x_and_y,
}

test "a state file is refused while another run has it" with scenarios {
  with_plan(plan_text(), () => {
    first = start_run()
    wait(1s)
    expect_refusal("plan --state run", "the state file is in use by another run")
    first.kill()
    _ = picking()
  })
}

test "of two runs that start together, one goes on" with scenarios {
  with_plan(plan_text(), () => {
    runs = simulate(only: [], () => {
      both = [start_run(), start_run()]
      wait(1m)  // Either may be paused before each of its file operations.
      both
    })

    expect runs.count(run => run.process.exit_code() == 2) == 1
    expect runs.count(run => run.process.exit_code() is none) == 1
  })
}

test "a file that's foreign or damaged is refused, and so is another plan" with scenarios {
  with_plan(plan_text(), () => {
    picking().kill()
    write_file("other", plan_text(lane: 3))
    expect_refusal("other --state run", "the plan differs from the saved run's")

    var saved = read_file_bytes("run") else panic("it was saved")
    _ = saved.pop()
    write_file("run", saved)
    expect_refusal("plan --state run", "the state file is damaged")

    write_file("run", plan_text())
    expect_refusal("plan --state run", "the file given to --state isn't a state file")
  })
}

test "an empty file isn't a state file, and one with only its first line is damaged"
    with scenarios {
  with_plan(plan_text(), () => {
    write_file("run", "")
    expect_refusal("plan --state run", "the file given to --state isn't a state file")

    write_file("run", "palletizer state 1\n")
    expect_refusal("plan --state run", "the state file is damaged")
  })
}

test "a start is refused if the state file can't be written" with scenarios {
  with_plan(plan_text(), () => {
    if each(true, false) { picking().kill() }
    before = read_file_bytes("run")
    set_disk_fault(each(DiskFault.full, :error, :error_after(1)))
    result = run_command("plan --state run", input: "carton 1 x\n")
    expect result.exit_code == 2 and result.stdout == "" and read_file_bytes("run") == before
    expect result.stderr.starts_with("palletizer: can't start: the state file can't be written: ")
  })
}

test "amendments need a saved run" with scenarios {
  with_plan(plan_text(), () => {
    arguments = "plan {each("--lift 1", "--more")} {each("", "--state run")}"
    expect_refusal(arguments, "--lift and --more need a saved run to resume")
  })
}

test "a start says whether it's new or resumed, and counts lifted cartons as scanned"
    with scenarios {
  with_plan(plan_text(), () => {
    places = "pallet a (needs x): empty\npallet b (complete): empty\nlane 1: empty\nloop: empty\n"
    expect run_command("plan --state run", input: "{x_and_y}stop\n") == CommandResult {
      exit_code: 4,
      stderr: "{new_run}{stopped}{places}infeed: 1 x, 2 y\ndiversions: 0\n",
    }

    resumed = resumed_with(2, 0)
    changed = "{contradicted}  carton 1 was x, then drain cleaner\n"
    for input in ["carton 1 drain  cleaner\ncarton 1 drain cleaner\n", ""] {
      expect run_command("plan --state run", input: input) == CommandResult {
        exit_code: 3,
        stderr: "{resumed}{changed}{places}infeed: 1 x (doubtful), 2 y\ndiversions: 0\n",
      }
    }

    added = "carton 1 drain cleaner\ncarton 3 x\nend 3\nstop\n"
    expect run_command("plan --state run --lift 1 --more", input: added) == CommandResult {
      exit_code: 4,
      stderr: "{resumed}{stopped}{places}infeed: 2 y, 3 x\nlifted: 1 x\ndiversions: 0\n",
    }

    // A run with no state file has no such line.
    skipped = "can't read line 2: \"carton 2 iced tea\"\n"
    expect run_command("plan", input: "carton 1 x\ncarton 2 iced tea\nstop\n") == CommandResult {
      exit_code: 4,
      stderr: "{skipped}{stopped}{places}infeed: 1 x\ndiversions: 0\n",
    }
  })
}

test "a resumed run says that it's already complete, unless a stacked carton is lifted"
    with scenarios {
  with_plan(plan_text(), () => {
    expect stderr_of("", x_and_y, 0).starts_with("{new_run}{complete}")
    expect stderr_of("", "", 0).starts_with("{already_complete}{complete}")
    expect stderr_of("--lift 2", "", 1).starts_with("{resumed_with(2, 1)}{short}")
  })
}

test "a run with nothing to stack is new the first time" with scenarios {
  with_plan(plan_text(a: "[]"), () => {
    for opening in [new_run, already_complete] {
      result = run_command("plan --state run")
      expect result.exit_code == 0 and result.stdout == ""
      expect result.stderr.starts_with("{opening}{complete}")
    }
  })
}

test "full pallets aren't already complete while a disagreement is left" with scenarios {
  with_plan(plan_text(a: `[["x"]]`), () => {
    var session = picking()
    expect session.say("carton 0 x\ndone 2\n") == "seen 1\n" and session.has_ended(3, contradicted)
    expect stderr_of("", "", 3).starts_with("{resumed_with(1, 1)}{contradicted}")
    expect stderr_of("--more", "", 0).starts_with("{already_complete}{complete}")
  })
}
