// Runs a Coordinator against the equipment, which is on standard input and output. One loop waits
// for messages, timers and signals together.
import io
import sockets
import streams
import system
import tasks
import ./coordinator {
  Coordinator, Outcome, has_same_record, has_seen_moves_through, is_batch_on_record, is_outcome_of,
}
import ./jobs { Job, Jobs }
import ./journal { Journal }
import ./messages { is_in_plan }
import ./plan { Plan }
import ./startup { Start, is_ready }

// How much input is read before acting, if it never lets up. Without a limit, a scanner that
// repeats itself as fast as it can would never get the `seen` that quiets it.
const max_backlog = 1024 * 1024

// Why listening ended.
type Input = caught_up | flooded | ended

type Link {
  plan: Plan,
  coordinator: Coordinator,
  journal: Journal,
  write_timeout: Duration,
  lines: streams.LineReader,
  owes_acknowledgment: Bool = false,
  can_write: Bool = true,
}
  // Moves are only held back from the equipment in a run that's winding down.
  claim @can_write or @coordinator.halt is not none
  claim if @journal.has_failed { @coordinator.halt is not none }
  claim @coordinator.jobs.line.plan == @plan
  claim every method { @plan == old @plan }

  // Disagreements are only ever added, so counting them shows whether there's a new one.
  claim every method {
    (old @coordinator).disagreements.keys().is_prefix_of(@coordinator.disagreements.keys())
  }

// A run that's over.
pub data Finished {
  coordinator: Coordinator,
  outcome: Outcome,
  // A save has failed. The outcome may not say so, since that can happen after another halt, or
  // once the run is over.
  is_unsaved: Bool,
}

pub fn run(
  plan: Plan,
  take start: Start,
  write_timeout: Duration,
  signals: sockets.SignalQueue,
) -> Finished {
  proved require is_ready(start, plan)
  claim result.coordinator.jobs.line.plan == plan
    and is_outcome_of(result.outcome, result.coordinator)

  // Moves are seen through, unless the input has ended.
  claim has_seen_moves_through(result.coordinator) or Coordinator.abandon called

  // What was heard last is saved before it's reported.
  claim after Link.run_to_end(_, _) returned _ { Journal.save called }

  // Nothing else starts a move or reaches the equipment.
  claim never uses Jobs.start except [Link.send_due]
  claim never uses Stdout except [Link.write]
  claim never uses Link.write except [Link.send_due]

  Start { kind, coordinator, journal } = take start

  // It doesn't listen, since the scanner may have gone on to another batch.
  if kind == :already_complete {
    return Finished { coordinator, outcome: :ended(:complete), is_unsaved: false }
  }

  var link = Link {
    plan,
    coordinator,
    journal,
    write_timeout,
    lines: streams.LineReader.new(system.no_limit),
  }

  outcome = link.run_to_end(signals)
  var last = take link.journal
  last.save()
  Finished { coordinator: take link.coordinator, outcome, is_unsaved: last.has_failed }
}

fn Link.run_to_end(edit self, signals: sockets.SignalQueue) -> Outcome {
  claim is_outcome_of(result, @coordinator)
  claim has_seen_moves_through(@coordinator) or Coordinator.abandon called
  claim before Coordinator.abandon(_) { Stdin.read returned :closed | :failed(_) | :malformed }

  // No move starts once a `stop` line has been read, or a signal has come.
  claim before Jobs.start(_, _) { not messages.parse returned some(:stop) }
  claim before Jobs.start(_, _) { not sockets.SignalQueue.next returned some(_) }

  // Nothing is started, repeated or given up until the input that's waiting has been heard.
  claim before Link.send_due(_, _, _) {
    Link.listen.calls.size == Link.send_due.calls.size + Link.listen_before_sending.calls.size + 1
      and last Link.listen returned :caught_up | :flooded
  }

  var wait = 0s
  loop {
    invariant if messages.parse returned some(:stop) { @coordinator.halt is not none }
    invariant if sockets.SignalQueue.next returned some(_) { @coordinator.halt is not none }
    invariant Link.listen.calls.size
      == Link.send_due.calls.size + Link.listen_before_sending.calls.size

    input = @listen(signals, wait, unsent: [])
    @check_signals(signals)

    now = Clock.monotonic()
    if input == :ended { return @coordinator.outcome(now) else @coordinator.abandon() }
    was_held_up = @send_due(signals, now)
    if @coordinator.outcome(now) is some(outcome) { return outcome }

    wakeup = if was_held_up { some(now) } else { @coordinator.next_wakeup(now) }
    wait = if wakeup is some(time) { time - now } else { forever }
  }
}

spec fn was_told_to_stop() -> Bool {
  messages.parse returned some(:stop) or sockets.SignalQueue.next returned some(_)
}

// In a flood, listening ends by handling input, and a signal may have come meanwhile.
fn Link.check_signals(edit self, signals: sockets.SignalQueue) {
  if signals.next(0s) is not none { @coordinator.halt_for(:stopped) }
}

// Waits for input or a signal, and then handles input until no more is waiting.
fn Link.listen(edit self, signals: sockets.SignalQueue, wait: Duration, unsent: [Job]) -> Input {
  claim if old @coordinator.halt is not none or was_told_to_stop() { @coordinator.halt is not none }

  claim match result {
    :caught_up => last Stdin.read returned :timed_out | :canceled
    :flooded => Stdin.read.calls.sum(call => size_of(call.result)) >= max_backlog
    :ended => Stdin.read returned :closed | :failed(_) | :malformed
  }

  var bytes_read = 0
  while bytes_read < max_backlog {
    limit = if bytes_read == 0 { wait } else { 0s }
    (input, signal) = tasks.race(() => Stdin.read(64 * 1024), () => signals.next(limit))
    if signal is not none { @coordinator.halt_for(:stopped) }
    match take input {
      :ok(chunk) => {
        bytes_read += chunk.size
        @receive(chunk, unsent)
      }
      :timed_out | :canceled => return :caught_up
      // A last line with no ending is dropped, since "done 1" may be what's left of "done 12".
      :closed | :failed(_) | :malformed => return :ended
    }
  }

  :flooded
}

spec fn size_of(input: Stdin.read?) -> Int {
  if input is some(:ok(chunk)) { chunk.size } else { 0 }
}

// The `unsent` jobs are on record, but aren't underway until their commands have been sent.
fn Link.receive(edit self, take chunk: List<u8>, unsent: [Job]) {
  claim if messages.parse returned some(:stop) or old @coordinator.halt is not none {
    @coordinator.halt is not none
  }

  // Every message that can be read is passed on, but for a `done` that comes before its command.
  claim after messages.parse(_, _) returned some(parsed) {
    Coordinator.receive(_, parsed, _) called
      or (parsed is :done(number) and unsent.any(job => job.number == number))
  }

  // Each one that changes the record is noted for the next save.
  claim after Coordinator.receive(_, passed, _) returned true {
    any Journal.note(_, entry) returned _ { entry == :heard(passed) }
  }

  now = Clock.monotonic()
  while @lines.next_from_buffer(edit chunk, false) catch _ { panic("lines have no limit") } {
    message = messages.parse(@lines.line(), @coordinator.jobs.line.scanned.size) else {
      if not @lines.line().trim().is_empty() {
        Log.line("can't read line {@lines.number}: {@lines.line().utf8_lossy()}")
      }

      continue
    }

    if message is :done(number) and unsent.any(job => job.number == number) { continue }
    if message is :carton(_, _) | :end(_) { @owes_acknowledgment = true }
    if @coordinator.receive(message, now) { @journal.note(:heard(message)) }
  }
}

// Sends all that's due, once what it rests on is saved. Returns whether a save held it up, in which
// case there may be more to do already.
fn Link.send_due(edit self, signals: sockets.SignalQueue, now: MonotonicTime) -> Bool {
  claim if old @coordinator.halt is not none {
    @coordinator.halt is not none and Jobs.start never called
  }

  claim if was_told_to_stop() { @coordinator.halt is not none }
  claim Link.listen.calls.size == Link.listen_before_sending.calls.size

  // All that's written goes through one `send`.
  claim Link.send.calls.size == 1 and Link.write.calls.size == 1

  // It gets any acknowledgment that's owed. That's worded when all is saved, and is out of date
  // just if the scanner has gone back on anything since.
  claim before Link.acknowledgment_for(_, is_owed) { is_owed == old @owes_acknowledgment }
  claim before Link.send(link, sent, _, _) {
    any Link.acknowledgment_for(saved, _) returned worded {
      has_news = link.coordinator.disagreements.keys() != saved.coordinator.disagreements.keys()
      sent == worded and if sent is some(seen) { seen.is_out_of_date(link.coordinator) == has_news }
    }
  }

  // It gets each job that was repeated, or started and not withdrawn.
  claim Coordinator.start_moves.calls.size == 1 and Coordinator.repeat_overdue.calls.size == 1
  claim before Link.send(_, _, sent, _) {
    any Coordinator.repeat_overdue returned repeated { sent == repeated }
  }

  claim before Link.send(_, _, _, sent) {
    any Coordinator.start_moves returned started {
      sent == if Coordinator.withdraw called { [] } else { started }
    }
  }

  claim before Coordinator.withdraw(_, unsent) {
    any Coordinator.start_moves returned started { unsent == started }
  }

  // New moves are saved first, and aren't sent if that fails or a stop comes meanwhile.
  claim before Link.save(_, saving) {
    any Coordinator.start_moves returned started { saving == started }
  }

  claim before Link.send(link, _, _, sent) {
    Link.save returned _ and (sent.is_empty() or link.coordinator.halt is none)
  }

  claim never uses Journal.save except [Link.save]

  repeated = @coordinator.repeat_overdue(now)
  var started = @coordinator.start_moves(now)
  is_held_up = @save(started)
  acknowledgment = @acknowledgment_for(replace(edit @owes_acknowledgment, false))
  spec saved = @coordinator.disagreements
  if is_held_up { @catch_up_after_save(signals, repeated, edit started) }
  prove if acknowledgment is some(seen) {
    seen.is_out_of_date(@coordinator) == (@coordinator.disagreements.keys() != saved.keys())
  }

  @send(acknowledgment, repeated, started)
  is_held_up
}

// Saves these new moves and all that has been heard. Returns whether there was anything to save.
fn Link.save(edit self, started: [Job]) -> Bool {
  claim Journal.save called and not @journal.is_behind()
  claim before Journal.save(_) {
    started.is_empty()
      or any Journal.note(_, entry) returned _ {
        entry is :started(moves) and moves == started.map(job => job.move)
      }
  }

  claim has_same_record(@coordinator, old @coordinator)
  claim result or @journal.has_failed == old @journal.has_failed
  claim @coordinator.halt
    == if @journal.has_failed { old @coordinator.halt else :unsaved } else { old @coordinator.halt }

  if not started.is_empty() { @journal.note(:started(started.map(job => job.move))) }
  was_behind = @journal.is_behind()
  @journal.save()
  if @journal.has_failed { @coordinator.halt_for(:unsaved) }
  was_behind
}

// A `seen` line, and how many disagreements had been saved when it was worded.
data Acknowledgment { line: Text, saved_disagreements: Size }

// A disagreement that has been heard since isn't saved, and a `seen` would end its repeats.
fn Acknowledgment.is_out_of_date(self, run: Coordinator) -> Bool {
  run.disagreements.size > @saved_disagreements
}

fn Link.acknowledgment_for(self, is_owed: Bool) -> Acknowledgment? {
  // Nothing is acknowledged unless all that has been heard is saved.
  proved require not @journal.is_behind()
  claim (result is none) == (not is_owed or @journal.has_failed)

  // It covers what's on record, and no report that was refused.
  claim if result is some(seen) {
    scanned = @coordinator.jobs.line.scanned.size
    seen.line == if is_batch_on_record(@coordinator) { "seen all\n" } else { "seen {scanned}\n" }
  }

  claim if result is some(seen) { seen.saved_disagreements == @coordinator.disagreements.size }

  if not is_owed or @journal.has_failed { return none }
  scanned = @coordinator.jobs.line.scanned.size
  Acknowledgment {
    line: "{messages.acknowledgment(scanned, @coordinator.can_acknowledge_all())}\n",
    saved_disagreements: @coordinator.disagreements.size,
  }
}

// A save can take any time. If the run has been halted by the end of it, the new moves are taken
// back. Each command that's still to be sent gets its whole timeout.
fn Link.catch_up_after_save(
  edit self,
  signals: sockets.SignalQueue,
  repeated: [Job],
  edit started: List<Job>,
) {
  claim started == if Coordinator.withdraw called { [] } else { old started }
  claim started.is_empty() or @coordinator.halt is none
  claim before Coordinator.withdraw(_, unsent) { unsent == old started }
  claim Link.listen.calls.size == Link.listen_before_sending.calls.size
  claim if old @coordinator.halt is not none or was_told_to_stop() { @coordinator.halt is not none }

  if not started.is_empty() {
    @listen_before_sending(signals, started)
    if @coordinator.halt is not none {
      @coordinator.withdraw(replace(edit started, []))
      @journal.note(:withdrawn)
    }
  }

  @coordinator.restart_timers(repeated + started, Clock.monotonic())
}

// Handles the input and the signals that are waiting, either of which may halt the run.
fn Link.listen_before_sending(edit self, signals: sockets.SignalQueue, unsent: [Job]) {
  claim Link.listen.calls.size == 1
  claim if old @coordinator.halt is not none or was_told_to_stop() { @coordinator.halt is not none }

  if @listen(signals, 0s, unsent) == :ended { @coordinator.halt_for(:disconnected) }
  @check_signals(signals)
}

fn Link.send(edit self, acknowledgment: Acknowledgment?, repeated: [Job], started: [Job]) {
  proved require every job in repeated { is_in_plan(@plan, job) }
  proved require every job in started { is_in_plan(@plan, job) }
  claim if old @coordinator.halt is not none { @coordinator.halt is not none }

  // What's written is the acknowledgment, unless it's out of date, and then each job's command.
  claim Link.write.calls.size == 1
  claim before Link.write(_, output) {
    first_line = match acknowledgment {
      some(seen) if not seen.is_out_of_date(old @coordinator) => seen.line
      else => ""
    }

    output
      == first_line + messages.commands(old @plan, repeated) + messages.commands(old @plan, started)
  }

  var output = ""
  if acknowledgment is some(seen) and not seen.is_out_of_date(@coordinator) { output += seen.line }
  @write(output + messages.commands(@plan, repeated) + messages.commands(@plan, started))

  // This comes last, so that a stalled log can't put off a new move until after a stop.
  if @can_write {
    for job in repeated {
      Log.line("move {job.number} isn't confirmed, so asking again")
    }
  }
}

// After a write fails, the moves underway still get their time to be confirmed. Nothing more is
// written, since it might join a command that was cut off.
fn Link.write(edit self, output: Str) {
  claim io.write_stdout.calls.size == if old @can_write and not output.is_empty() { 1 } else { 0 }
  claim before io.write_stdout(bytes) { bytes == output.bytes }
  claim @can_write == (old @can_write and io.write_stdout never failed)

  if output.is_empty() or not @can_write { return }
  tasks.limit_waits(@write_timeout, () => io.write_stdout(output)) catch e {
    Log.line("can't write to the equipment: {e}")
    @can_write = false
    @coordinator.halt_for(:disconnected)
  }
}
