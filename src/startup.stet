// How a run starts: on an empty line, or from the history in its state file, or not at all.
import bytes
import io
import ./coordinator { Amendments, Coordinator, is_outcome_of }
import ./history { Entry }
import ./jobs { CantLift }
import ./journal { Journal }
import ./plan { Plan }
import ./retries { Patience }
import ./state_file { StateFile }

pub type Kind =
  | without_state_file
  | new  // Its state file has just been made.
  | resumed
  | already_complete  // It was resumed, and has nothing left to do.

pub data Start { kind: Kind, coordinator: Coordinator, journal: Journal }

// What a run may take for granted as it starts.
pub spec fn is_ready(start: Start, plan: Plan) -> Bool {
  start.coordinator.jobs.line.plan == plan
    and not start.journal.has_failed
    and (start.kind != :already_complete or is_outcome_of(:ended(:complete), start.coordinator))
}

pub type Refusal =
  | not_a_state_file
  | damaged
  | in_use
  | unwritable(io.Error)
  | other_plan
  | nothing_to_resume
  | cant_lift(CantLift)

pub Refusal is Shown {
  fn text(self) -> LogLine {
    match self {
      :not_a_state_file => "the file given to --state isn't a state file"
      :damaged => "the state file is damaged"
      :in_use => "the state file is in use by another run"
      :unwritable(e) => "the state file can't be written: {e}"
      :other_plan => "the plan differs from the saved run's"
      :nothing_to_resume => "--lift and --more need a saved run to resume"
      :cant_lift(e) => "carton {e.carton} can't be lifted: {e.obstacle.message}"
    }
  }
}

pub fn begin(path: Path?, plan: Plan, patience: Patience, amendments: Amendments) -> Start
    fails Refusal {
  claim if succeeds { is_ready(result, plan) }

  state = path else {
    if amendments != Amendments {} { fail Refusal.nothing_to_resume }
    coordinator = Coordinator(plan, patience)
    return Start { kind: :without_state_file, coordinator, journal: Journal(none) }
  }

  begin_from(state, plan, patience, amendments) catch e {
    fail match e {
      Refusal(refusal) => refusal
      CantLift(why) => Refusal.cant_lift(why)
      state_file.Flaw(:not_a_state_file) => Refusal.not_a_state_file
      state_file.Flaw(:damaged) | history.Mismatch(:impossible) => Refusal.damaged
      history.Mismatch(:other_plan) => Refusal.other_plan
      io.Error(error) if error.reason == :busy => Refusal.in_use
      io.Error(error) => Refusal.unwritable(error)
    }
  }
}

fn begin_from(path: Path, plan: Plan, patience: Patience, amendments: Amendments) -> Start {
  claim if succeeds { is_ready(result, plan) }

  // The amendments are saved before the run begins, and only once they've all been accepted.
  claim if succeeds and amendments != Amendments {} { StateFile.add returned _ }
  claim before StateFile.add(_, _) { history.replay returned _ and Coordinator.resume returned _ }

  is_resumed = io.exists(path)
  if not is_resumed {
    if amendments != Amendments {} { fail Refusal.nothing_to_resume }
    state_file.create(path, bytes.encode(Entry.began(plan)))
  }

  (opened, saved) = state_file.open(path)
  entries = history.decode(saved) else fail state_file.Flaw.damaged
  now = Clock.monotonic()
  run = history.replay(entries, plan, patience, now).resume(amendments, now)

  var file = opened
  if is_resumed { file.add(bytes.encode(Entry.resumed(amendments))) }
  kind = kind_of(is_resumed, run, now)

  // The timers start again here, since all that may have taken a while.
  Start { kind, coordinator: run.resume(Amendments {}, Clock.monotonic()), journal: Journal(file) }
}

fn kind_of(is_resumed: Bool, run: Coordinator, now: MonotonicTime) -> Kind {
  if not is_resumed { return :new }
  if run.is_complete(now) { :already_complete } else { :resumed }
}
