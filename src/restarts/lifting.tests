// Resuming with --lift, for cartons that were taken off a lane, the loop or the infeed.
import server/scenarios { CommandResult, run_command }
import ../sessions { complete, contradicted, jammed, short, stopped, with_plan }
import ./saved_runs {
  expect_refusal, finish, log_of, new_run, picking, plan_text, report_of, resumed_with, start_run,
}

test "a jam is cleared by lifting cartons" with scenarios {
  with_plan(plan_text(lane: 1, loop_capacity: 1, a: `[["x"]]`), () => {
    var session = start_run()
    session.work_through("carton 1 s\ncarton 2 s\ncarton 3 s\ncarton 4 x\nend 4\n")
    expect session.has_ended(1, "jammed: ")

    session = start_run("--lift 2 --lift 1")
    session.work_through("")
    expect session.process.exit_code() == 0 and log_of(session) == """
      complete: both pallets are stacked
      pallet a (complete): 4 x
      pallet b (complete): empty
      lane 1: empty
      loop: 3 s
      infeed: empty
      lifted: 1 s, 2 s
      diversions: 1

      """
    expect run_command("plan --state run --lift 3 --lift 1").stderr
      .contains("loop: empty\ninfeed: empty\nlifted: 1 s, 2 s, 3 s\n")
  })
}

test "a run is still jammed if too few of the cartons in the way are lifted" with scenarios {
  with_plan(plan_text(lane: 1, loop_capacity: 1, a: `[["x"]]`), () => {
    places = "pallet a (needs x): empty\npallet b (complete): empty\nlane 1: empty\nloop: empty\n"
    scans = "carton 1 s\ncarton 2 s\ncarton 3 s\ncarton 4 x\nend 4\n"
    expect run_command("plan --state run", input: scans) == CommandResult {
      exit_code: 1,
      stderr: "{new_run}{jammed}{places}infeed: 1 s, 2 s, 3 s, 4 x\ndiversions: 0\n",
    }

    left = "infeed: 1 s, 2 s, 4 x\nlifted: 3 s\ndiversions: 0\n"
    expect run_command("plan --state run --lift 3")
      == CommandResult { exit_code: 1, stderr: "{resumed_with(4, 0)}{jammed}{places}{left}" }
  })
}

test "a batch is short if its only needed carton was lifted" with scenarios {
  with_plan(plan_text(), () => {
    expect run_command("plan --state run", input: "carton 1 x\nend 1\nstop\n").exit_code == 4
    expect run_command("plan --state run --lift 1").stderr
      .starts_with("{resumed_with(1, 0)}short: ")
  })
}

test "a carton that's unscanned, moving or covered can't be lifted" with scenarios {
  with_plan(plan_text(), () => {
    picking().kill()
    lift = "plan --state run --lift"
    expect_refusal("{lift} 1", "carton 1 can't be lifted: it's in a move that's underway")
    for number in [0, 2] {
      expect_refusal("{lift} {number}", "carton {number} can't be lifted: it hasn't been scanned")
    }

    var session = start_run()
    finish(edit session)
    expect_refusal(
      "{lift} 1",
      "carton 1 can't be lifted: it's on a pallet, and those stacked after it have to be lifted too",
    )
  })
}

test "lifting a doubtful carton lets the run go on, and needn't be given again" with scenarios {
  with_plan(plan_text(), () => {
    var session = picking()
    _ = session.say("carton 2 soap\ncarton 2 bleach\n")
    session.kill()

    // The move that was underway is seen through, and no other starts.
    session = start_run()
    expect session.say("carton 3 y\ndone 2\n") == "seen 3\n"
    expect session.has_ended(3, "contradicted: ")

    expect run_command("plan --state run --lift 2", input: "stop\n").exit_code == 4
    session = start_run()
    session.work_through("carton 2 tea\n")
    expect session.has_ended(0, "1 x, 3 y\n") and session.has_ended(0, "lifted: 2 soap\n")
  })
}

test "a correction of several words is acknowledged, saved and lifted like any other"
    with scenarios {
  with_plan(plan_text(), () => {
    var session = picking()
    expect session.say("carton 1 drain cleaner\n") == "seen 1\n"
    session.kill()
    expect report_of("", "done 2\n", 3).contains("""
      {contradicted}  carton 1 was x, then drain cleaner
      pallet a (needs y): 1 x (doubtful)
      """)

    session = start_run("--lift 1")
    expect session.say("carton 1 drain cleaner\n") == "seen 1\n"
    session.work_through("carton 2 x\ncarton 3 y\n")
    expect session.has_ended(0, complete) and not session.process.stderr().contains("can't read")
  })
}

test "a carton lifted off the infeed stays lifted, and its replacement joins at the back"
    with scenarios {
  with_plan(plan_text(a: `[["tea", "eggs"]]`), () => {
    places = "pallet a (needs tea): empty\npallet b (complete): empty\nlane 1: empty\nloop: empty\n"
    expect run_command("plan --state run", input: "carton 1 tea\ncarton 2 eggs\nend 2\nstop\n")
      == CommandResult {
        exit_code: 4,
        stderr: "{new_run}{stopped}{places}infeed: 1 tea, 2 eggs\ndiversions: 0\n",
      }

    resumed = resumed_with(2, 0)
    lifted = "lifted: 1 tea\ndiversions: 0\n"
    expect run_command("plan --state run --lift 1")
      == CommandResult { exit_code: 1, stderr: "{resumed}{short}{places}infeed: 2 eggs\n{lifted}" }
    expect_refusal(
      "plan --state run --lift 2 --lift 0 --more",
      "carton 0 can't be lifted: it hasn't been scanned",
    )

    added = "carton 1 soap\ncarton 3 tea\nend 3\nstop\n"
    expect run_command("plan --state run --lift 1 --more", input: added) == CommandResult {
      exit_code: 4,
      stderr: "{resumed}{stopped}{places}infeed: 2 eggs, 3 tea\n{lifted}",
    }
  })
}
