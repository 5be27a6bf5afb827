// What carries over into a resumed run, and what --more changes.
import codec
import server/scenarios { CommandResult, power_loss, run_command, write_file }
import ../sessions {
  complete, contradicted, disconnected, short, stopped, three_carton_plan, with_plan,
}
import ./saved_runs {
  already_complete, expect_refusal, finish, log_of, new_run, pick_x, picking, plan_text, report_of,
  resumed_with, start_run,
}

test "a move that was underway is repeated after one timeout, and the numbers go on"
    with scenarios {
  with_plan(plan_text(), () => {
    first = picking()
    if each(true, false) { first.kill() } else { power_loss() }
    var session = start_run()
    expect session.output_after(9900ms) == "" and session.output_after(200ms) == pick_x
    finish(edit session)
  })
}

test "with one attempt, a resumed run only waits for the confirmation" with scenarios {
  with_plan(plan_text(), () => {
    picking().kill()
    var session = start_run("--attempts 1")
    expect session.output_after(9900ms) == "" and session.process.exit_code() is none
    expect session.output_after(200ms) == "" and session.has_ended(3, "unconfirmed: ")

    session = start_run("--attempts 1")
    finish(edit session)
  })
}

test "a complete run just reports that again, whatever the scanner says" with scenarios {
  with_plan(plan_text(), () => {
    var session = picking()
    finish(edit session)
    expect run_command("plan --state run", input: "carton 1 z\ncarton 3 z\n")
      == CommandResult { stderr: already_complete + log_of(session) }
  })
}

test "a short batch is made up with more cartons" with scenarios {
  with_plan(plan_text(), () => {
    for scans in ["carton 1 x\nend 1\n", ""] {
      var session = start_run()
      session.work_through(scans)
      expect session.has_ended(1, "short: ") and session.has_ended(1, "pallet a (needs y): 1 x\n")
    }

    // It's saved at once, so it needn't be given again after a kill.
    var session = start_run("--more")
    expect session.output_after(1s) == ""
    if each(true, false) {
      session.kill()
      session = start_run()
    }

    session.work_through("carton 2 y\nend 2\n")
    expect session.has_ended(0, "pallet a (complete): 1 x, 2 y\n")
  })
}

test "adding cartons settles every disagreement but one about a product" with scenarios {
  with_plan(plan_text(), () => {
    input = "carton 1 x\nend 1\ncarton 2 y\ncarton 1 z\ncarton 0 x\nend 2\n"
    expect run_command("plan --state run", input: input).exit_code == 3
    expect run_command("plan --state run --more").stderr
      .starts_with("{resumed_with(1, 0)}{contradicted}  carton 1 was x, then z\npallet a")
  })
}

// This is three_carton_plan in another layout.
const packed_plan = `
  {"pallets":{"b":[["cola"]],"a":[["tea","eggs"]]},
   "lanes":[2,2],"recirculation":{"travel_ms":0,"capacity":3}}
  `

// This differs from it only in that pallet a has two layers.
const layered_plan = `
  {
    "lanes": [2, 2],
    "recirculation": {"capacity": 3, "travel_ms": 0},
    "pallets": {"a": [["tea"], ["eggs"]], "b": [["cola"]]}
  }
  `

// Runs a command that moves nothing, and checks its whole report.
fn expect_report(arguments: Str, input: Str, code: Int, headline: Str, infeed: Str) {
  places = """
    pallet a (needs tea): empty
    pallet b (needs cola): empty
    lane 1: empty
    lane 2: empty
    loop: empty
    """
  report = "{headline}{places}\ninfeed: {infeed}\ndiversions: 0\n"
  expect run_command(arguments, input: input) == CommandResult { exit_code: code, stderr: report }
}

test "one record is carried through stops, contradictions, amendments and refusals" with scenarios {
  with_plan(three_carton_plan, () => {
    write_file("packed", packed_plan)
    write_file("other", layered_plan)
    input = "carton 1 tea\ncarton 2 soap\ncarton 3 cola\nend 4\nstop\n"
    expect_report(
      "plan --state run",
      input,
      4,
      new_run + stopped,
      "1 tea, 2 soap, 3 cola\nunscanned: 1",
    )

    both = "{contradicted}  carton 2 was soap, then bleach\n  batch size was 4, then 5\n"
    doubted = "1 tea, 2 soap (doubtful), 3 cola"
    clash = "carton 4 eggs\ncarton 2 bleach\nend 5\n"
    expect_report("plan --state run", clash, 3, resumed_with(3, 0) + both, "{doubted}, 4 eggs")
    expect_report(
      "plan --state run --lift 4",
      "",
      3,
      resumed_with(4, 0) + both,
      "{doubted}\nlifted: 4 eggs",
    )
    expect_refusal(
      "plan --state run --lift 1 --lift 9",
      "carton 9 can't be lifted: it hasn't been scanned",
    )

    left = "1 tea, 3 cola, 5 eggs\nlifted: 2 soap, 4 eggs\nunscanned: 1"
    added = "carton 2 bleach\ncarton 5 eggs\nend 6\nstop\n"
    expect_report(
      "packed --state run --lift 4 --lift 2 --more",
      added,
      4,
      resumed_with(4, 0) + stopped,
      left,
    )
    expect_refusal("other --state run --lift 3", "the plan differs from the saved run's")
    expect_refusal("plan --state other", "the file given to --state isn't a state file")

    expect_report("plan --state run", "", 3, resumed_with(5, 0) + disconnected, left)
  })
}

// Written by the version that couldn't lift a carton off a pallet. Its batch `s t x` was short, and
// was then resumed with `--lift 2 --more`, and given a y.
const earlier_state_file = """
  70616c6c6574697a657220737461746520310a610100000000000031e0165fc1e76a83624e9a78b87f410182e9ca20cd
  61614179616141788291a583db0200c119f2c2e7ae014173c119f2c2e7ae024174c119f2c2e7ae034178c119f2c1241f
  03c1c7dba103c556e7ae9bea0082766b64a4014173c110cdc010acc119f2c182a601c1c7dba103c556e7ae9bea008276
  6b64a4014173c01b46c119f2c182a602c1c7dba103c556e7ae9bea0082766b64a4024174c110cdc010acc119f2c182a6
  03c1c7dba103c556e7ae9bea0082766b64a4024174c01b46c119f2c182a604c1c7dba103c556e7ae9bea0082766b64a4
  034178c110cdc010acc119f2c182a605c1c7dba103c556e7ae9bea0082766b64a4034178c2b917c020cd00c119f2c182
  a606c1b17a82c834aaab410201c119f2c2e7ae044179c119f2c1241f04c1c7dba103c556e7ae9bea0082766b64a40441
  79c110cdc010acc119f2c182a607c1c7dba103c556e7ae9bea0082766b64a4044179c2b917c0e9ca00c119f2c182a608
  """

test "an earlier version's state file resumes, and its stacked cartons can be lifted"
    with scenarios {
  with_plan(plan_text(lane: 1, a: `[["x"]]`, b: `[["y"]]`), () => {
    write_file("run", codec.from_hex(earlier_state_file.replace("\n", "")) else panic("it's hex"))
    expect report_of("", "", 0) == """
      {complete}pallet a (complete): 3 x
      pallet b (complete): 4 y
      lane 1: empty
      loop: 1 s
      infeed: empty
      lifted: 2 t
      diversions: 2

      """

    // This start lifts from both pallets and from the line.
    expect report_of("--lift 3 --lift 1 --lift 4", "", 1) == """
      {short}pallet a (needs x): empty
      pallet b (needs y): empty
      lane 1: empty
      loop: empty
      infeed: empty
      lifted: 1 s, 2 t, 3 x, 4 y
      diversions: 2

      """
  })
}
