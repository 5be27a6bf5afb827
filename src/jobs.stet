// The moves that the equipment has been asked for and hasn't confirmed. A carton counts as still
// being where it was until its move is confirmed, and that confirmation moves it exactly once.
import ./line { Line, Move, is_made, is_scanned }
import ./plan { Product, Robot }

// Each device makes one move at a time, and all three can work at once.
pub type Device = conveyor | robot(Robot)

// A job's number is how the equipment tells a repeated command from a new one.
pub data Job { number: Int, move: Move }

// Why a carton can't have been lifted.
pub table Obstacle | message: LogLine {
  unscanned        | "it hasn't been scanned"
  stacked          | "it's on a pallet"
  moving           | "it's in a move that's underway"
}

pub data CantLift { carton: Int, obstacle: Obstacle }

pub type Jobs {
  pub readonly line: Line,
  pub readonly underway: List<Job>,
  pub readonly started: Int,
}
  claim every method { @line.plan == old @line.plan }

  // Each move underway stays possible, in whatever order the others finish.
  claim every job in @underway { @line.allows(job.move) and job.number <= @started }

  // A lifted carton is never moved.
  claim every job in @underway { not @line.lifted.has(job.move.carton) }

  // No two jobs share a number, a device or a carton.
  claim every i, first in @underway {
    every j, second in @underway {
      if i != j {
        first.number != second.number
          and device(first.move) != device(second.move)
          and first.move.carton != second.move.carton
      }
    }
  }

pub fn device(move: Move) -> Device {
  match move.action {
    :feed(_) | :divert => :conveyor
    :pick(robot, _) => :robot(robot)
  }
}

pub fn Jobs.new(take line: Line) -> Jobs {
  claim result.line == line and result.underway.is_empty()

  Jobs { line, underway: [], started: 0 }
}

pub fn Jobs.is_busy(self, worker: Device) -> Bool {
  @underway.any(job => device(job.move) == worker)
}

pub fn Jobs.can_start(self, move: Move) -> Bool {
  @line.allows(move)
    and not @is_busy(device(move))
    and @underway.all(job => job.move.carton != move.carton)
}

pub fn Jobs.scan(edit self, product: Product) {
  claim @underway == old @underway and @started == old @started
  claim is_scanned(old @line, product, @line)

  @line.scan(product)
}

pub fn Jobs.start(edit self, move: Move) -> Job {
  proved require @can_start(move)
  claim result.move == move and result.number > old @started and result.number == @started
  claim @underway == old @underway + [result] and @line == old @line

  @started += 1
  job = Job { number: @started, move }
  @underway.push(job)
  job
}

// Lifting a carton again changes nothing.
pub fn Jobs.lift(edit self, number: Int) {
  claim fails == not can_lift(old self, number)
  claim @underway == old @underway and @started == old @started
  claim @line.scanned == old @line.scanned
  claim @line.pallet_a == old @line.pallet_a and @line.pallet_b == old @line.pallet_b
  claim if fails or (old @line).is_lifted(number) { self == old self }
  claim if succeeds {
    every other: Int {
      @line.is_lifted(other) == (other == number or (old @line).is_lifted(other))
    }
  }

  prove every each in @line.pallet_a.cartons + @line.pallet_b.cartons + @line.lifted {
    @line.scanned.get(each.number - 1) == each
  } by {
    line.is_as_scanned(@line, each)
  }

  prove every job in @underway {
    @line.scanned.get(job.move.carton.number - 1) == job.move.carton
  } by {
    line.is_as_scanned(@line, job.move.carton)
  }

  if not 1 <= number <= @line.scanned.size {
    fail CantLift { carton: number, obstacle: :unscanned }
  }

  carton = @line.scanned[number - 1]
  if @line.is_on_a_pallet(carton) { fail CantLift { carton: number, obstacle: :stacked } }
  if @underway.any(job => job.move.carton == carton) {
    fail CantLift { carton: number, obstacle: :moving }
  }

  if not @line.lifted.has(carton) { @line.lift(carton) }
}

pub spec fn can_lift(jobs: Jobs, number: Int) -> Bool {
  jobs.line.scanned.any(carton => carton.number == number)
    and jobs.line.pallet_a.cartons.all(carton => carton.number != number)
    and jobs.line.pallet_b.cartons.all(carton => carton.number != number)
    and jobs.underway.all(job => job.move.carton.number != number)
}

// Forgets a job whose command was never sent.
pub fn Jobs.withdraw(edit self, number: Int) {
  claim @line == old @line and @started == old @started
  claim every job: Job {
    @underway.has(job) == ((old @underway).has(job) and job.number != number)
  }

  if @underway.find_where(job => job.number == number) is some(at) { _ = @underway.remove(at) }
}

// What a confirmation does: that job's move is made, once, and the other jobs stay underway.
pub spec fn is_finished(before: Jobs, job: Job, after: Jobs) -> Bool {
  is_made(before.line, job.move, after.line)
    and after.started == before.started
    and every other: Job {
      after.underway.has(other) == (before.underway.has(other) and other != job)
    }
}

// Returns the job that this finishes, or none if it's not underway.
pub fn Jobs.confirm(edit self, number: Int) -> Job? {
  claim (result is not none) == (old @underway).any(job => job.number == number)
  claim if result is none { self == old self }
  claim if result is some(job) {
    job.number == number and (old @underway).has(job) and is_finished(old self, job, self)
  }

  // The same confirmation can never count again, since later jobs get higher numbers.
  claim every job in @underway { job.number != number }
  claim @started == old @started

  job = @underway.remove(try @underway.find_where(job => job.number == number))
  @line.apply(job.move)
  job
}
