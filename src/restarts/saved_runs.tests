// Helpers for the tests in this folder, which run the real main with a state file, and then again
// from that file.
import server/scenarios { CommandResult, read_file_bytes, run_command }
import ../sessions { Session }

// A plan with one lane. `a` and `b` are the layers of each pallet, in JSON.
pub fn plan_text(
  lane: Int = 2,
  loop_capacity: Int = 2,
  a: Str = `[["x", "y"]]`,
  b: Str = "[]",
) -> Text {
  """
    \{
      "lanes": [{lane}],
      "recirculation": \{"capacity": {loop_capacity}, "travel_ms": 0},
      "pallets": \{"a": {a}, "b": {b}}
    }
    """
}

// A whole batch for the default plan, and its first two commands.
pub const x_and_y = "carton 1 x\ncarton 2 y\nend 2\n"
pub const feed_x = "feed 1 carton 1 lane 1\n"
pub const pick_x = "pick 2 carton 1 lane 1 robot a layer 1 slot 1\n"

// The three opening lines.
pub const new_run = "new run: the line and the pallets are taken to be empty\n"
pub const already_complete = "resumed run: already complete, so nothing is moved\n"

pub fn resumed_with(scanned: Int, stacked: Int) -> Text {
  "resumed run: {scanned} scanned, {stacked} stacked\n"
}

// Starts or resumes the run whose state file is `run`.
pub fn start_run(options: Str = "") -> Session {
  Session("plan --state run --timeout 10s {options}")
}

// A new run, in which carton 1 has been fed and its pick is underway.
pub fn picking(options: Str = "") -> Session {
  var session = start_run(options)
  expect session.say("carton 1 x\n") == "seen 1\nfeed 1 carton 1 lane 1\n"
  expect session.say("done 1\n") == pick_x
  session
}

// Carries on from the pick of carton 1 to the end.
pub fn finish(edit session: Session) {
  expect session.say("done 2\ncarton 2 y\nend 2\n") == "seen all\nfeed 3 carton 2 lane 1\n"
  expect session.say("done 3\n") == "pick 4 carton 2 lane 1 robot a layer 1 slot 2\n"
  expect session.say("done 4\n") == ""
  expect session.has_ended(0, "complete: both pallets are stacked\npallet a (complete): 1 x, 2 y\n")
}

fn after_opening(stderr: Str) -> Text { copy (stderr.cut('\n').1 else panic("it has started")) }

// All that a run has logged since its opening line.
pub fn log_of(session: Session) -> Text { after_opening(session.process.stderr()) }

// Works a run to its end, and returns all that it logged.
pub fn stderr_of(options: Str, scans: Str, code: Int) -> Text {
  var session = start_run(options)
  session.work_through(scans)
  expect session.process.wait_for_exit(1s) == code
  session.process.stderr()
}

// The same, without the opening line.
pub fn report_of(options: Str, scans: Str, code: Int) -> Text {
  after_opening(stderr_of(options, scans, code))
}

// A refused start sends nothing, and leaves the state file as it was.
pub fn expect_refusal(arguments: Str, why: Str) {
  before = read_file_bytes("run")
  expect run_command(arguments, input: "carton 1 x\n")
    == CommandResult { exit_code: 2, stderr: "palletizer: can't start: {why}\n" }
  expect read_file_bytes("run") == before
}
