// Keeps a run's history in its state file, and starts a run from the history that's there.
import bytes
import io
import ./coordinator { Amendments, Coordinator }
import ./history { Entry }
import ./jobs { CantLift }
import ./plan { Plan }
import ./retries { Patience }
import ./state_file { StateFile }

// With no file, it keeps nothing.
pub type Journal {
  file: StateFile?,
  pub readonly is_resumed: Bool = false,
  pub readonly has_failed: Bool = false,
  unsaved: List<u8> = [],
}
  claim @unsaved.is_empty() or (@file is not none and not @has_failed)

pub type Refusal =
  | not_a_state_file
  | damaged
  | in_use
  | unwritable(io.Error)
  | other_plan
  | nothing_to_resume
  | cant_lift(CantLift)

pub Refusal is Shown {
  fn text(self) -> LogLine {
    match self {
      :not_a_state_file => "the file given to --state isn't a state file"
      :damaged => "the state file is damaged"
      :in_use => "the state file is in use by another run"
      :unwritable(e) => "the state file can't be written: {e}"
      :other_plan => "the plan differs from the saved run's"
      :nothing_to_resume => "--lift and --more need a saved run to resume"
      :cant_lift(e) => "carton {e.carton} can't be lifted: {e.obstacle.message}"
    }
  }
}

pub fn begin(
  path: Path?,
  plan: Plan,
  patience: Patience,
  amendments: Amendments,
) -> (Coordinator, Journal) fails Refusal {
  claim if succeeds { result.0.jobs.line.plan == plan and not result.1.has_failed }

  if path is none and amendments != Amendments {} { fail Refusal.nothing_to_resume }
  state = path else return (Coordinator(plan, patience), Journal { file: none })
  begin_from(state, plan, patience, amendments) catch e {
    fail match e {
      Refusal(refusal) => refusal
      CantLift(why) => Refusal.cant_lift(why)
      state_file.Flaw(:not_a_state_file) => Refusal.not_a_state_file
      state_file.Flaw(:damaged) | history.Mismatch(:impossible) => Refusal.damaged
      history.Mismatch(:other_plan) => Refusal.other_plan
      io.Error(error) if error.reason == :busy => Refusal.in_use
      io.Error(error) => Refusal.unwritable(error)
    }
  }
}

fn begin_from(
  path: Path,
  plan: Plan,
  patience: Patience,
  amendments: Amendments,
) -> (Coordinator, Journal) {
  claim if succeeds { result.0.jobs.line.plan == plan and not result.1.has_failed }

  // The amendments are saved before the run begins, and only once they've all been accepted.
  claim if succeeds and amendments != Amendments {} { StateFile.add returned _ }
  claim before StateFile.add(_, _) { history.replay returned _ and Coordinator.resume returned _ }

  is_resumed = io.exists(path)
  if not is_resumed {
    if amendments != Amendments {} { fail Refusal.nothing_to_resume }
    state_file.create(path, bytes.encode(Entry.began(plan)))
  }

  (opened, saved) = state_file.open(path)
  entries = history.decode(saved) else fail state_file.Flaw.damaged
  now = Clock.monotonic()
  run = history.replay(entries, plan, patience, now).resume(amendments, now)

  var file = opened
  if is_resumed { file.add(bytes.encode(Entry.resumed(amendments))) }

  // The timers start again here, since all that may have taken a while.
  (run.resume(Amendments {}, Clock.monotonic()), Journal { file, is_resumed })
}

pub fn Journal.note(edit self, entry: Entry) {
  claim @has_failed == old @has_failed
  claim if @file is not none and not @has_failed { @unsaved == old @unsaved + bytes.encode(entry) }

  if @file is not none and not @has_failed { bytes.encode_to(entry, edit @unsaved) }
}

// Whether there's anything for `save` to write.
pub fn Journal.is_behind(self) -> Bool { not @unsaved.is_empty() }

// After one failure, nothing more is saved.
pub fn Journal.save(edit self) {
  claim not @is_behind()
  claim @has_failed == (old @has_failed or StateFile.add failed _)
  claim (old self).is_behind() or @has_failed == old @has_failed
  claim StateFile.add.calls.size == if (old self).is_behind() { 1 } else { 0 }
  claim before StateFile.add(_, addition) { addition == old @unsaved }

  if not @is_behind() { return }
  unsaved = replace(edit @unsaved, [])
  edit file = @file else return
  file.add(unsaved) catch e {
    @has_failed = true
    Log.line("can't save the run: {e}")
  }
}
