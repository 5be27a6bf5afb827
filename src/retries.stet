// Times each job that awaits confirmation, and says when its command has to be sent again.

pub type Timeout = Duration where it > 0s, "has to be more than 0s"
pub type Attempts = Int where it >= 1, "has to be at least 1"

// How long to wait after each send, and how many sends to make in all.
pub data Patience { timeout: Timeout, attempts: Attempts }

pub type Timer = running(deadline: MonotonicTime, sends: Int) | given_up

pub type Retries { pub readonly patience: Patience, pub readonly by_job: Map<Int, Timer> }
  claim every method { @patience == old @patience }
  claim every _, timer in @by_job {
    if timer is :running(_, sends) { 1 <= sends <= @patience.attempts }
  }

pub fn Retries.new(patience: Patience) -> Retries {
  claim result.patience == patience and result.by_job.is_empty()

  Retries { patience, by_job: Map() }
}

pub fn Retries.start(edit self, job: Int, now: MonotonicTime) {
  claim @by_job.get(job) == :running(now + @patience.timeout, 1)
  claim every other: Int {
    other == job or @by_job.get(other) == (old @by_job).get(other)
  }

  @by_job[job] = :running(now + @patience.timeout, 1)
}

// Starts a running timer afresh, without counting another send.
pub fn Retries.restart(edit self, job: Int, now: MonotonicTime) {
  claim match (old @by_job).get(job) {
    some(:running(_, sends)) => @by_job.get(job) == :running(now + @patience.timeout, sends)
    else => @by_job.get(job) == (old @by_job).get(job)
  }

  claim every other: Int {
    other == job or @by_job.get(other) == (old @by_job).get(other)
  }

  if @by_job.get(job) is some(:running(_, sends)) {
    @by_job[job] = :running(now + @patience.timeout, sends)
  }
}

pub fn Retries.cancel(edit self, job: Int) {
  claim not @by_job.has(job)
  claim every other: Int {
    other == job or @by_job.get(other) == (old @by_job).get(other)
  }

  @by_job.swap_remove(job)
}

// Whether a job's time is up, and it has an attempt left.
pub spec fn is_due_again(retries: Retries, job: Int, now: MonotonicTime) -> Bool {
  retries.by_job.get(job) is some(:running(deadline, sends))
    and deadline <= now
    and sends < retries.patience.attempts
}

// A timer whose time is up counts another send and starts afresh, or else is given up.
pub spec fn is_expired(before: Retries, job: Int, now: MonotonicTime, after: Retries) -> Bool {
  timer = after.by_job.get(job)
  match before.by_job.get(job) {
    some(:running(deadline, sends)) if deadline <= now => if is_due_again(before, job, now) {
      timer is some(:running(next, count))
        and next == now + before.patience.timeout
        and count == sends + 1
    } else {
      timer == :given_up
    }
    else => timer == before.by_job.get(job)
  }
}

// Returns the jobs to send again now, and gives up on any whose last attempt has timed out.
pub fn Retries.expire(edit self, now: MonotonicTime) -> List<Int> {
  claim every job: Int { result.has(job) == is_due_again(old self, job, now) }
  claim every job: Int { is_expired(old self, job, now, self) }

  var again = List<Int>()
  for job, edit timer in @by_job {
    :running(deadline, sends) = timer else continue
    if now < deadline { continue }
    if sends < @patience.attempts {
      timer = :running(now + @patience.timeout, sends + 1)
      again.push(job)
    } else {
      timer = :given_up
    }
  }

  again
}

pub fn Retries.has_given_up(self) -> Bool {
  claim result == any job: Int { @by_job.get(job) == :given_up }

  @by_job.any((_, timer) => timer is :given_up)
}

// Returns none if no job is still being waited for.
pub fn Retries.next_deadline(self) -> MonotonicTime? {
  claim every job: Int {
    if @by_job.get(job) is some(:running(deadline, _)) { result is some(next) and next <= deadline }
  }

  claim if result is some(next) {
    any job: Int {
      @by_job.get(job) is some(:running(deadline, _)) and deadline == next
    }
  }

  @by_job.filter_map((_, timer) => if timer is :running(at, _) { at } else { none }).min()
}
