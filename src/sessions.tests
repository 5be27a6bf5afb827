// Runs the real main on a simulated machine, with a test in the equipment's place.
import server/scenarios { HostProcess, start_command, wait }
import ./main as program

pub const three_carton_plan = `
  {
    "lanes": [2, 2],
    "recirculation": {"capacity": 3, "travel_ms": 0},
    "pallets": {"a": [["tea", "eggs"]], "b": [["cola"]]}
  }
  `

// The lines that give a report's outcome.
pub const complete = "complete: both pallets are stacked\n"
pub const jammed = "jammed: no diversion can free a needed carton\n"
pub const short = "short: the batch has no carton that either robot needs next\n"
pub const stopped = "stopped: every move that was underway has finished\n"
pub const disconnected = "disconnected: the link to the equipment was lost\n"
pub const contradicted = "contradicted: the scanner's reports disagree\n"
pub const unsaved = "unsaved: the state file can't be written\n"

// Plays the scene on a machine that has this text in the file `plan`.
pub fn with_plan(text: Str, scene: fn()) {
  scenarios.run(program.main, autostart: false, files: [("plan", text.bytes)], scene)
}

// A running coordinator, and how much of its output has been looked at.
pub type Session { pub process: HostProcess, read: Size = 0 }

pub fn Session.new(arguments: Str) -> Session { Session { process: start_command(arguments) } }

pub fn Session.output_after(edit self, time: Duration) -> Text {
  wait(time)
  output = @process.stdout()
  copy output[replace(edit @read, output.size)..]
}

pub fn Session.say(edit self, text: Str) -> Text {
  @process.type_text(text)
  @output_after(100ms)
}

// Confirms each move at once, until the run has no more to send.
pub fn Session.work_through(edit self, scans: Str) {
  var output = @say(scans)
  loop {
    moves = output.lines().filter(line => not line.starts_with("seen"))
    if moves.is_empty() { return }
    output = @say(moves.map(line => "done {line.words().list()[1]}\n").join(""))
  }
}

pub fn Session.kill(self) {
  @process.signal(:kill)
  expect @process.wait_for_exit(1s) is not none
}

pub fn Session.has_ended(self, code: Int, text: Str) -> Bool {
  @process.wait_for_exit(1s) == code and @process.stderr().contains(text)
}
