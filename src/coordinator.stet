// One run, from the first carton to its outcome. It's given messages and the time, and uses no
// ports. Handle all the messages that have come, and then call `repeat_overdue` and `start_moves`.
//
// A run's *record* is all that carries over a restart: the cartons' places, the moves underway, the
// batch's size, the disagreements and the count of diversions. Its timers and halt aren't part of
// it.
part scanner_reports

import ./dispatch { Conditions, Decision, is_at_standstill, is_harmless, is_waiting_for_scanner }
import ./endings { Ending, is_stacked, is_true_of }
import ./jam
import ./jobs { Job, Jobs, can_lift, is_finished, is_unstacked }
import ./line { Line, Move, is_scanned }
import ./messages { Message }
import ./plan { Plan, Product }
import ./retries { Patience, Retries, is_due_again, is_expired }
import ./routes { is_along }

// A reason to start no more moves.
pub type Halt =
  | stopped       // The operator said to.
  | disconnected  // The equipment can't be reached.
  | unsaved       // A save has failed, so a resumed run wouldn't know of a new move.
  | contradicted  // The scanner's reports disagree, so a carton may not be what it's taken for.

// What the operator has done since the last run ended.
pub data Amendments {
  lifted: List<Int> = [],
  has_more: Bool = false,  // Cartons are being added at the back of the infeed.
}

pub type Outcome = ended(Ending) | halted(Halt) | unconfirmed

pub type Coordinator {
  pub readonly jobs: Jobs,
  pub readonly halt: Halt? = none,
  pub readonly diversions: Int = 0,
  pub readonly batch_size: Size? = none,
  // In the order that they were first heard.
  pub readonly disagreements: Set<Disagreement> = Set(),
  retries: Retries,
  travel_time: Duration,
  // When each carton on the loop will have gone around it, in the loop's order.
  back_at: List<MonotonicTime> = [],
}
  claim every method {
    @jobs.line.plan == old @jobs.line.plan and @retries.patience == old @retries.patience
  }

  // Job numbers only go up, so an old confirmation is never taken for a new job's.
  claim every method { @jobs.started >= old @jobs.started }

  // A halt is for good, and no move starts after it.
  claim every method {
    if old @halt is not none { @halt is not none and @jobs.started == old @jobs.started }
  }

  // Each job underway has a timer, and each carton on the loop a time, and nothing else has.
  claim every number: Int {
    @retries.by_job.has(number) == @jobs.underway.any(job => job.number == number)
  }
  claim @back_at.size == @jobs.line.recirculation.cartons.size

  claim if @batch_size is some(total) { @jobs.line.scanned.size <= total }

  // A contradicted run can always say why, and no other run has a disagreement to hide.
  claim (@halt == :contradicted) == not @disagreements.is_empty()

pub fn Coordinator.new(plan: Plan, patience: Patience) -> Coordinator {
  claim result.jobs.line.plan == plan and result.jobs.line.scanned.is_empty()
  claim result.jobs.underway.is_empty() and result.halt is none
  claim result.retries.patience == patience

  Coordinator {
    jobs: Jobs(Line(plan)),
    retries: Retries(patience),
    travel_time: Duration.from_ms(plan.recirculation.travel_ms),
  }
}

pub spec fn has_same_record(run: Coordinator, other: Coordinator) -> Bool {
  run.jobs == other.jobs
    and run.batch_size == other.batch_size
    and run.disagreements.keys() == other.disagreements.keys()
    and run.diversions == other.diversions
}

// Returns whether the message changed the record, and so has to be saved.
pub fn Coordinator.receive(edit self, message: Message, now: MonotonicTime) -> ignorable Bool {
  claim result == not has_same_record(self, old self)

  // Nothing that the equipment says starts a move or lifts a halt.
  claim @jobs.started == old @jobs.started
  claim if message is :stop or old @halt is not none { @halt is not none }

  // Only a stop or a contradiction halts a run.
  spec is_refused = is_contradiction(old self, message)
  claim if is_refused {
    @halt == :contradicted
  } else if message is :stop and old @halt is none {
    @halt == :stopped
  } else {
    @halt == old @halt
  }

  // Every contradiction is noted, even in a run that's winding down.
  claim is_noted(old self, message, self)

  // The batch's size comes only from an `end` that contradicts nothing.
  claim @batch_size
    == if message is :end(total) and not is_refused { total } else { old @batch_size }

  // The cartons and the moves change for the next carton and for a job underway, and for nothing
  // else. So a contradiction adds its disagreement to the record, and no more.
  claim match message {
    :carton(number, product)
      if not is_refused
        and number == (old @jobs).line.scanned.size + 1
        and Product.of(product) is some(word) =>
          is_scanned(old @jobs.line, word, @jobs.line) and @jobs.underway == old @jobs.underway
    :done(number) if (old @jobs).underway.first_where(job => job.number == number) is some(job) =>
      is_finished(old @jobs, job, @jobs)
    else => @jobs == old @jobs
  }

  // No message buys a job that's still underway more time or more attempts.
  claim every job in @jobs.underway {
    @retries.by_job.get(job.number) == (old @retries).by_job.get(job.number)
  }

  match message {
    :carton(number, product) => @record_carton(number, product)
    :end(total) => @record_end(total)
    :done(job) => @record_done(job, now)
    :stop => {
      @halt_for(:stopped)
      false
    }
  }
}

// The first reason stands.
pub fn Coordinator.halt_for(edit self, reason: Halt) {
  proved require reason != :contradicted
  claim @halt == (old @halt else reason) and @jobs == old @jobs

  if @halt is none { @halt = reason }
}

fn Coordinator.record_done(edit self, number: Int, now: MonotonicTime) -> Bool {
  job = @jobs.confirm(number) else return false
  @retries.cancel(number)
  match job.move.action {
    :divert => {
      @diversions += 1
      @back_at.push(now + @travel_time)
    }
    :feed(:recirculation) => _ = @back_at.remove(0)
    :feed(:infeed) | :pick(_, _) => {}
  }

  true
}

// Records a move that an earlier run started. Returns false if it couldn't have.
pub fn Coordinator.start_again(edit self, move: Move, now: MonotonicTime) -> Bool {
  if @halt is not none or not @jobs.can_start(move) { return false }
  @retries.start(@jobs.start(move).number, now)
  true
}

// The run that carries on from this one's record.
pub fn Coordinator.resume(take self, amendments: Amendments, now: MonotonicTime) -> Coordinator {
  claim fails == amendments.lifted.any(number => not can_lift(old @jobs, number, amendments.lifted))

  // No carton is lost, and the moves keep their numbers.
  claim if succeeds {
    result.jobs.line.plan == old @jobs.line.plan
      and result.jobs.line.scanned == old @jobs.line.scanned
      and result.jobs.underway == old @jobs.underway
      and result.jobs.started == old @jobs.started
      and result.diversions == old @diversions
      and result.batch_size == if amendments.has_more { none } else { old @batch_size }
  }

  claim if succeeds and amendments.lifted.is_empty() { result.jobs == old @jobs }
  claim every number: Int {
    if succeeds {
      result.jobs.line.is_lifted(number)
        == (amendments.lifted.has(number) or (old @jobs).line.is_lifted(number))
    }
  }

  claim if succeeds {
    is_unstacked(old @jobs.line.pallet_a, amendments.lifted, result.jobs.line.pallet_a)
      and is_unstacked(old @jobs.line.pallet_b, amendments.lifted, result.jobs.line.pallet_b)
  }

  // Only the disagreements that the operator has settled are dropped.
  claim if succeeds {
    result.disagreements.keys()
      == (old @disagreements).keys().filter(each => is_still_open(each, amendments))
  }

  // A stop or a lost link doesn't carry over.
  claim if succeeds { result.halt is none or result.halt == :contradicted }

  // Each move underway counts as sent once, now, and each carton on the loop as just diverted.
  claim if succeeds {
    every job in result.jobs.underway {
      result.retries.by_job.get(job.number) == :running(now + (old @retries).patience.timeout, 1)
    }
  }

  claim if succeeds {
    every time in result.back_at { time == now + old @travel_time }
  }

  Coordinator {
    jobs: before,
    diversions,
    batch_size: size,
    disagreements: heard,
    retries: timers,
    travel_time,
    ..,
  } = take self

  var jobs = before, retries = Retries(timers.patience)
  jobs.lift(amendments.lifted)
  for job in jobs.underway { retries.start(job.number, now) }

  disagreements = amendments.unsettled(heard)
  batch_size = if amendments.has_more { none } else { size }
  halt: Halt? = if disagreements.is_empty() { none } else { :contradicted }
  back_at = List.filled(jobs.line.recirculation.cartons.size, now + travel_time)
  Coordinator { jobs, halt, diversions, batch_size, disagreements, retries, travel_time, back_at }
}

// Returns the jobs whose commands have to be sent again.
pub fn Coordinator.repeat_overdue(edit self, now: MonotonicTime) -> List<Job> {
  // A timeout only ever repeats a job as it was, under the same number.
  claim result == @jobs.underway.filter(job => is_due_again(old @retries, job.number, now))
  claim every number: Int { is_expired(old @retries, number, now, @retries) }
  claim @jobs == old @jobs and @halt == old @halt

  overdue = @retries.expire(now)
  @jobs.underway.filter(job => overdue.has(job.number))
}

// Starts every move that can start now, and returns the jobs to send.
pub fn Coordinator.start_moves(edit self, now: MonotonicTime) -> List<Job> {
  // The jobs to send are exactly those that are added to the record, each once and with a timer.
  claim @jobs.underway == old @jobs.underway + result and @jobs.line == old @jobs.line
  claim every job in result {
    job.number > old @jobs.started
      and @retries.by_job.get(job.number) == :running(now + @retries.patience.timeout, 1)
  }

  claim every job in old @jobs.underway {
    @retries.by_job.get(job.number) == (old @retries).by_job.get(job.number)
  }

  claim if old @halt is not none or old @retries.has_given_up() {
    result.is_empty() and @jobs == old @jobs
  }

  claim @halt == old @halt

  // What's proved of one decision holds of all these moves.
  claim every job in result { is_harmless(@jobs.line, job.move) }
  claim every job in result {
    if job.move.action is :divert { is_at_standstill(old @jobs) }
  }

  claim if is_at_standstill(old @jobs) and jam.best_diversion(old @jobs.line) is some(best) {
    every job in result { is_along(old @jobs.line, best.route, job.move) }
  }

  claim every job in result {
    if job.move.action == :feed(:recirculation) { @back_at.first() is some(time) and time <= now }
  }

  // The first decision is carried out first, so the robot that chooses first gets its carton.
  claim if not (old self).is_winding_down() and (old self).decide(now) is :start(move) {
    result.first() is some(job) and job.move == move
  }

  // Nothing that could start is held back.
  claim @is_winding_down() or @decide(now) is not :start(_)

  var started = List<Job>()
  if @is_winding_down() { return started }
  while @decide(now) is :start(move) {
    invariant if started.first() is some(first) {
      (old self).decide(now) == :start(first.move)
    } else {
      identical(self, old self)
    }

    // At a standstill the first move takes the conveyor, so it's the only one.
    invariant if is_at_standstill(old @jobs) { started.is_empty() or @jobs.is_busy(:conveyor) }
    invariant if is_at_standstill(old @jobs) and jam.best_diversion(old @jobs.line) is some(best) {
      every job in started { is_along(old @jobs.line, best.route, job.move) }
    }

    job = @jobs.start(move)
    @retries.start(job.number, now)
    started.push(job)
  }

  started
}

// For jobs whose commands were held up until now, so that each gets its whole timeout.
pub fn Coordinator.restart_timers(edit self, delayed: [Job], now: MonotonicTime) {
  claim has_same_record(self, old self) and @halt == old @halt

  // No job gains an attempt, and none that was given up on is waited for again.
  claim every number: Int {
    @retries.by_job.get(number) == (old @retries).by_job.get(number)
      or ((old @retries).by_job.get(number) is some(:running(_, sends))
        and @retries.by_job.get(number) == :running(now + @retries.patience.timeout, sends))
  }

  for job in delayed { @retries.restart(job.number, now) }
}

// Takes back jobs whose commands were never sent, since the run was halted first.
pub fn Coordinator.withdraw(edit self, unsent: [Job]) {
  proved require @halt is not none
  claim @jobs.line == old @jobs.line and @halt == old @halt
  claim every job: Job {
    @jobs.underway.has(job)
      == ((old @jobs).underway.has(job) and unsent.all(each => each.number != job.number))
  }

  for job in unsent {
    @jobs.withdraw(job.number)
    @retries.cancel(job.number)
  }
}

// If a job that was given up on is confirmed after all, the run carries on.
fn Coordinator.is_winding_down(self) -> Bool { @halt is not none or @retries.has_given_up() }

fn Coordinator.decide(self, now: MonotonicTime) -> Decision {
  conditions = Conditions {
    are_more_coming: not @has_whole_batch(),
    is_loop_carton_back: @back_at.first() is some(time) and time <= now,
  }

  dispatch.decide(@jobs, conditions)
}

// When there may next be something to do, if no message comes first.
pub fn Coordinator.next_wakeup(self, now: MonotonicTime) -> MonotonicTime? {
  // No timeout is slept through, and nor is a carton's return.
  claim every job in @jobs.underway {
    if @retries.by_job.get(job.number) is some(:running(deadline, _)) {
      result is some(time) and time <= deadline
    }
  }

  claim if @back_at.first() is some(back) and now < back { result is some(time) and time <= back }

  // A carton that's already back doesn't keep waking it.
  claim if result is some(time) { now < time or time == @retries.next_deadline() }

  deadline = @retries.next_deadline()
  back_at = @back_at.first() else return deadline
  if back_at <= now { deadline } else { min(back_at, deadline else back_at) }
}

// What each outcome tells the operator. Only `unconfirmed` leaves a move underway.
pub spec fn is_outcome_of(outcome: Outcome, run: Coordinator) -> Bool {
  line = run.jobs.line
  is_at_rest = run.jobs.underway.is_empty()
  match outcome {
    :ended(ending) => is_at_rest
      and is_true_of(ending, line, are_more_coming: run.batch_size != line.scanned.size)
      and if ending == :complete { run.halt != :contradicted } else { run.halt is none }
    :halted(reason) =>
      is_at_rest and run.halt == reason and (reason == :contradicted or not is_stacked(line))
    :unconfirmed => not is_at_rest
  }
}

// Every move has been confirmed, or else its last attempt has timed out.
pub spec fn has_seen_moves_through(run: Coordinator) -> Bool {
  every job in run.jobs.underway { run.retries.by_job.get(job.number) == :given_up }
}

// Returns none until the run is over.
pub fn Coordinator.outcome(self, now: MonotonicTime) -> Outcome? {
  claim if result is some(outcome) {
    is_outcome_of(outcome, self) and has_seen_moves_through(self)
  }

  // A run that has been halted or is complete doesn't linger.
  claim if has_seen_moves_through(self) and (@halt is not none or is_stacked(@jobs.line)) {
    result is not none
  }

  if @retries.next_deadline() is not none { return none }
  if @is_winding_down() { return @outcome_so_far() }
  if @decide(now) is :end(ending) { :ended(ending) } else { none }
}

pub fn Coordinator.is_complete(self, now: MonotonicTime) -> Bool {
  claim result
    == (is_stacked(@jobs.line) and @jobs.underway.is_empty() and @disagreements.is_empty())

  @outcome(now) == :ended(:complete)
}

// A run never hangs. Once all that can start has started, it's over or has a time to wake up at,
// unless it's only waiting for the scanner.
pub proof fn never_hangs(run: Coordinator, now: MonotonicTime) {
  require run.is_winding_down() or run.decide(now) is not :start(_)
  claim run.outcome(now) is not none
    or run.next_wakeup(now) is not none
    or (run.halt is none
      and run.jobs.underway.is_empty()
      and is_waiting_for_scanner(run.jobs.line, not run.has_whole_batch()))
}

// Ends the run at once, for when no more confirmations can come.
pub fn Coordinator.abandon(edit self) -> Outcome {
  claim is_outcome_of(result, self) and @jobs == old @jobs
  claim @halt == (old @halt else :disconnected)

  @halt_for(:disconnected)
  @outcome_so_far()
}

fn Coordinator.outcome_so_far(self) -> Outcome {
  proved require @is_winding_down()
  claim never panics

  if not @jobs.underway.is_empty() { return :unconfirmed }
  if @halt != :contradicted and @jobs.line.is_complete() { return :ended(:complete) }
  :halted(@halt else panic("with no job to give up on, only a halt ends a run early"))
}
