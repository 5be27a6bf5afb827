// Times each job that awaits confirmation, and says when its command has to be sent again.

pub type Timeout = Duration where it > 0s, "has to be more than 0s"
pub type Attempts = Int where it >= 1, "has to be at least 1"

// How long to wait after each send, and how many sends to make in all.
pub data Patience { timeout: Timeout, attempts: Attempts }

type Timer = running(deadline: MonotonicTime, sends: Int) | given_up

pub type Retries { patience: Patience, by_job: Map<Int, Timer> }

pub fn Retries.new(patience: Patience) -> Retries { Retries { patience, by_job: Map() } }

pub fn Retries.start(edit self, job: Int, now: MonotonicTime) {
  @by_job[job] = :running(now + @patience.timeout, 1)
}

pub fn Retries.cancel(edit self, job: Int) { @by_job.swap_remove(job) }

// Returns the jobs to send again now, and gives up on any whose last attempt has timed out.
pub fn Retries.expire(edit self, now: MonotonicTime) -> List<Int> {
  var again = List<Int>()
  for job, edit timer in @by_job {
    :running(deadline, sends) = timer else continue
    if now < deadline { continue }
    if sends < @patience.attempts {
      timer = :running(now + @patience.timeout, sends + 1)
      again.push(job)
    } else {
      timer = :given_up
    }
  }

  again
}

pub fn Retries.has_given_up(self) -> Bool { @by_job.any((_, timer) => timer is :given_up) }

// Returns none if no job is still being waited for.
pub fn Retries.next_deadline(self) -> MonotonicTime? {
  @by_job.filter_map((_, timer) => if timer is :running(at, _) { at } else { none }).min()
}
