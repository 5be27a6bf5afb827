// Resuming with --lift for cartons that were taken off a pallet, and stacking their replacements.
import server/scenarios { CommandResult, power_loss, run_command, start_command, wait }
import ../sessions { complete, contradicted, short, with_plan }
import ./saved_runs {
  already_complete, expect_refusal, log_of, picking, plan_text, report_of, start_run, x_and_y,
}

// The whole report of a run that has left nothing on the line.
fn cleared(headline: Str, a: Str, b: Str = "(complete): empty", lifted: Str) -> Text {
  """
    {headline}pallet a {a}
    pallet b {b}
    lane 1: empty
    loop: empty
    infeed: empty
    lifted: {lifted}
    diversions: 0

    """
}

test "a stacked carton is lifted, and replaced in its slot by a new move" with scenarios {
  with_plan(plan_text(), () => {
    _ = report_of("", x_and_y, 0)
    var session = start_run("--lift 2")
    expect session.output_after(1s) == "" and session.process.exit_code() == 1
    expect log_of(session) == cleared(short, "(needs y): 1 x", lifted: "2 y")

    // The first pick's confirmation isn't taken for its replacement's.
    session = start_run("--more")
    expect session.say("carton 3 y\nend 3\n") == "seen all\nfeed 5 carton 3 lane 1\n"
    expect session.say("done 5\n") == "pick 6 carton 3 lane 1 robot a layer 1 slot 2\n"
    expect session.say("done 4\n") == "" and session.process.exit_code() is none
    report = cleared(complete, "(complete): 1 x, 3 y", lifted: "2 y")
    expect session.say("done 6\n") == "" and session.has_ended(0, report)
    expect run_command("plan --state run --lift 2")
      == CommandResult { stderr: already_complete + report }
  })
}

test "a refused start leaves a stacked carton on its pallet" with scenarios {
  with_plan(plan_text(), () => {
    report = report_of("", x_and_y, 0)
    expect report.starts_with("{complete}pallet a (complete): 1 x, 2 y\n")
    expect_refusal(
      "plan --state run --lift 2 --lift 9",
      "carton 9 can't be lifted: it hasn't been scanned",
    )

    expect run_command("plan --state run") == CommandResult { stderr: already_complete + report }
    expect not report.contains("lifted")
  })
}

test "a spare that's on the line replaces a stacked carton" with scenarios {
  with_plan(plan_text(), () => {
    expect report_of("", "carton 1 x\ncarton 2 y\ncarton 3 y\nend 3\n", 0).contains(": 1 x, 2 y\n")
    var session = start_run("--lift 2")
    session.work_through("")
    expect session.process.stdout().ends_with(" carton 3 lane 1 robot a layer 1 slot 2\n")
    expect session.has_ended(0, cleared(complete, "(complete): 1 x, 3 y", lifted: "2 y"))
  })
}

test "lifting a doubtful carton off its pallet lets the run go on" with scenarios {
  with_plan(plan_text(), () => {
    var session = picking()
    expect session.say("done 2\n") == "" and session.say("carton 1 bleach\n") == "seen 1\n"
    expect session.has_ended(3, "{contradicted}  carton 1 was x, then bleach\n")
    expect report_of("--lift 1", "carton 1 bleach\ncarton 2 x\ncarton 3 y\nend 3\n", 0)
      == cleared(complete, "(complete): 2 x, 3 y", lifted: "1 x")
  })
}

test "one start lifts cartons off both pallets" with scenarios {
  with_plan(plan_text(a: `[["x"]]`, b: `[["y"]]`), () => {
    _ = report_of("", x_and_y, 0)
    expect report_of("--lift 2 --lift 1 --more", "carton 3 y\ncarton 4 x\nend 4\n", 0)
      == cleared(complete, "(complete): 4 x", "(complete): 3 y", lifted: "1 x, 2 y")
  })
}

test "a kill doesn't bring a lifted carton back onto its pallet" with scenarios {
  with_plan(plan_text(a: `[["x"], ["y"]]`), () => {
    _ = report_of("", "carton 1 x\nend 1\n", 1)
    var session = start_run("--lift 1 --more")
    expect session.say("carton 2 x\n") == "seen 2\nfeed 3 carton 2 lane 1\n"
    if each(true, false) { session.kill() } else { power_loss() }
    session = start_run()
    expect session.say("done 3\n") == "pick 4 carton 2 lane 1 robot a layer 1 slot 1\n"
  })
}

test "a doubtful carton under another is lifted with it, and both are stacked again in order"
    with scenarios {
  with_plan(plan_text(a: `[["x"], ["y"]]`), () => {
    var session = start_run()
    session.work_through("carton 1 x\n")
    expect session.say("carton 2 y\n") == "seen 2\nfeed 3 carton 2 lane 1\n"
    expect session.say("done 3\n") == "pick 4 carton 2 lane 1 robot a layer 2 slot 1\n"
    expect session.say("carton 1 bleach\n") == "seen 2\n"
    session.kill()

    cant_lift = "carton 1 can't be lifted: it's on a pallet, and"
    expect_refusal("plan --state run --lift 1", "{cant_lift} a pick for that pallet is underway")
    expect report_of("", "done 4\n", 3).contains("pallet a (complete): 1 x (doubtful), 2 y\n")
    expect_refusal(
      "plan --state run --lift 1",
      "{cant_lift} those stacked after it have to be lifted too",
    )

    session = start_run("--lift 1 --lift 2")
    session.work_through("carton 3 x\ncarton 4 y\nend 4\n")
    expect session.process.stdout().lines().filter(line => line.starts_with("pick")) == [
      "pick 6 carton 3 lane 1 robot a layer 1 slot 1",
      "pick 8 carton 4 lane 1 robot a layer 2 slot 1",
    ]
    expect session.has_ended(0, cleared(complete, "(complete): 3 x, 4 y", lifted: "1 x, 2 y"))
  })
}

test "a lift off a pallet counts toward which robot chooses first" with scenarios {
  with_plan(plan_text(a: `[["x"]]`, b: `[["x", "y"]]`), () => {
    _ = report_of("", "carton 1 x\ncarton 2 x\ncarton 3 y\nend 3\n", 0)
    expect report_of("--lift 1 --lift 2 --lift 3 --more", "carton 4 x\nend 4\n", 1)
      == cleared(short, "(needs x): empty", "(needs y): 4 x", lifted: "1 x, 2 x, 3 y")
  })
}

test "a lift is saved before anything is sent or reported, whatever fails" with scenarios {
  with_plan(plan_text(), () => {
    before = report_of("", x_and_y, 0)
    process = simulate(() => {
      lifting = start_command("plan --state run --lift 2 --more")
      lifting.type_text("carton 3 y\n")
      wait(1m)
      lifting
    })

    power_loss()
    after = run_command("plan --state run").stderr
    if after.contains("pallet a (needs y): 1 x\n") {
      expect after.contains("lifted: 2 y\n")
    } else {
      expect after == already_complete + before
        and process.stdout() == ""
        and not process.stderr().contains("lifted")
    }
  })
}
