// The operator's account of a run: how it starts, how it ended, and where every carton is.
import ./coordinator { Coordinator, Disagreement, Outcome }
import ./jobs { Jobs }
import ./line { Carton }
import ./messages
import ./plan { Plan, Robot }
import ./startup { Start }

// The first line of a run with a state file, which shows if that's not the file that was meant.
pub fn opening(start: Start) -> Text? {
  match start.kind {
    :without_state_file => none
    :new => "new run: the line and the pallets are taken to be empty"
    :already_complete => "resumed run: already complete, so nothing is moved"
    :resumed => {
      line = start.coordinator.jobs.line
      stacked = line.pallet_a.cartons.size + line.pallet_b.cartons.size
      "resumed run: {line.scanned.size} scanned, {stacked} stacked"
    }
  }
}

table headline(outcome: Outcome) -> Str {
  :ended(:complete)      => "complete: both pallets are stacked"
  :ended(:jammed)        => "jammed: no diversion can free a needed carton"
  :ended(:short)         => "short: the batch has no carton that either robot needs next"
  :halted(:stopped)      => "stopped: every move that was underway has finished"
  :halted(:disconnected) => "disconnected: the link to the equipment was lost"
  :halted(:unsaved)      => "unsaved: the state file can't be written"
  :halted(:contradicted) => "contradicted: the scanner's reports disagree"
  :unconfirmed           => "unconfirmed: check by hand whether these moves were made"
}

pub table exit_code(outcome: Outcome, is_unsaved: Bool) -> u8 {
  _                                      | true       => 3
  :ended(:complete)                      | false      => 0
  :ended(:jammed) or :ended(:short)      | false      => 1
  :halted(:disconnected) or :halted(:unsaved) | false => 3
  :halted(:contradicted) or :unconfirmed | false      => 3
  :halted(:stopped)                      | false      => 4
}

pub fn account(plan: Plan, run: Coordinator, outcome: Outcome, is_unsaved: Bool) -> Text {
  proved require run.jobs.line.plan == plan

  jobs = run.jobs
  var lines = List<Text>()

  // A failed save replaces the outcome, unless there's something to check by hand.
  if not is_unsaved or outcome is :unconfirmed | :halted(:contradicted) {
    lines.push(headline(outcome))
  }

  for job in jobs.underway { lines.push("  {messages.command(plan, job)}") }

  // An unconfirmed move takes the headline, but mustn't hide that the scanner is in doubt.
  if outcome == :unconfirmed and run.halt == :contradicted {
    lines.push(headline(:halted(:contradicted)))
  }

  for disagreement in run.disagreements { lines.push("  {disagreement_line(disagreement)}") }
  if is_unsaved { lines.push(headline(:halted(:unsaved))) }

  doubtful = run.doubtful_cartons()
  for robot in Robot.all { lines.push(pallet_line(jobs, doubtful, robot)) }
  for index, lane in jobs.line.lanes {
    lines.push("lane {index + 1}: {listing(jobs, doubtful, lane.cartons)}")
  }

  lines.push("loop: {listing(jobs, doubtful, jobs.line.recirculation.cartons)}")
  lines.push("infeed: {listing(jobs, doubtful, jobs.line.infeed)}")
  if not jobs.line.lifted.is_empty() {
    lifted = jobs.line.lifted.sorted_by(carton => carton.number)
    lines.push("lifted: {lifted.map(carton => "{carton.number} {carton.product}").join(", ")}")
  }

  if run.batch_size is some(total) and total > jobs.line.scanned.size {
    lines.push("unscanned: {total - jobs.line.scanned.size}")
  }

  lines.push("diversions: {run.diversions}")
  lines.join("\n")
}

fn disagreement_line(disagreement: Disagreement) -> Text {
  match disagreement {
    :product(carton, was, then) => "carton {carton} was {was}, then {then}"
    :batch_size(was, then) => "batch size was {was}, then {then}"
    :outside_batch(carton) => "carton {carton} is outside the batch"
  }
}

fn pallet_line(jobs: Jobs, doubtful: Set<Size>, robot: Robot) -> Text {
  pallet = jobs.line.pallet(robot)
  progress = if pallet.needed() is some(product) { "needs {product}" } else { "complete" }
  "pallet {robot.name} ({progress}): {listing(jobs, doubtful, pallet.cartons)}"
}

fn listing(jobs: Jobs, doubtful: Set<Size>, cartons: [Carton]) -> Text {
  if cartons.is_empty() { return "empty" }
  cartons.map(carton => describe(jobs, doubtful, carton)).join(", ")
}

// A carton whose move is unconfirmed is listed where it was last known to be.
fn describe(jobs: Jobs, doubtful: Set<Size>, carton: Carton) -> Text {
  var text = "{carton.number} {carton.product}"
  if jobs.underway.any(job => job.move.carton == carton) { text.add(" (unconfirmed)") }
  if doubtful.has(carton.number) { text.add(" (doubtful)") }
  text
}
