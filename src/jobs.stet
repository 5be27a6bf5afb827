// The moves that the equipment has been asked for and hasn't confirmed. A carton counts as still
// being where it was until its move is confirmed, and that confirmation moves it exactly once.
//
// The only other way for a carton to leave its place is for the operator to lift it, in lifts.stet.
part lifts

import ./line { Carton, Line, Move, Pallet, is_made, is_scanned }
import ./plan { Product, Robot }

// Each device makes one move at a time, and all three can work at once.
pub type Device = conveyor | robot(Robot)

// A job's number is how the equipment tells a repeated command from a new one.
pub data Job { number: Int, move: Move }

pub type Jobs {
  pub readonly line: Line,
  pub readonly underway: List<Job>,
  pub readonly started: Int,
}
  claim every method { @line.plan == old @line.plan }

  // Each move underway stays possible, in whatever order the others finish.
  claim every job in @underway { @line.allows(job.move) and job.number <= @started }

  // A lifted carton is never moved.
  claim every job in @underway { not @line.lifted.has(job.move.carton) }

  // No two jobs share a number, a device or a carton.
  claim every i, first in @underway {
    every j, second in @underway {
      if i != j {
        first.number != second.number
          and device(first.move) != device(second.move)
          and first.move.carton != second.move.carton
      }
    }
  }

pub fn device(move: Move) -> Device {
  match move.action {
    :feed(_) | :divert => :conveyor
    :pick(robot, _) => :robot(robot)
  }
}

pub fn Jobs.new(take line: Line) -> Jobs {
  claim result.line == line and result.underway.is_empty()

  Jobs { line, underway: [], started: 0 }
}

pub fn Jobs.is_busy(self, worker: Device) -> Bool {
  @underway.any(job => device(job.move) == worker)
}

pub fn Jobs.can_start(self, move: Move) -> Bool {
  @line.allows(move)
    and not @is_busy(device(move))
    and @underway.all(job => job.move.carton != move.carton)
}

pub fn Jobs.scan(edit self, product: Product) {
  claim @underway == old @underway and @started == old @started
  claim is_scanned(old @line, product, @line)

  @line.scan(product)
}

pub fn Jobs.start(edit self, move: Move) -> Job {
  proved require @can_start(move)
  claim result.move == move and result.number > old @started and result.number == @started
  claim @underway == old @underway + [result] and @line == old @line

  @started += 1
  job = Job { number: @started, move }
  @underway.push(job)
  job
}

// Forgets a job whose command was never sent.
pub fn Jobs.withdraw(edit self, number: Int) {
  claim @line == old @line and @started == old @started
  claim every job: Job {
    @underway.has(job) == ((old @underway).has(job) and job.number != number)
  }

  if @underway.find_where(job => job.number == number) is some(at) { _ = @underway.remove(at) }
}

// What a confirmation does: that job's move is made, once, and the other jobs stay underway.
pub spec fn is_finished(before: Jobs, job: Job, after: Jobs) -> Bool {
  is_made(before.line, job.move, after.line)
    and after.started == before.started
    and every other: Job {
      after.underway.has(other) == (before.underway.has(other) and other != job)
    }
}

// Returns the job that this finishes, or none if it's not underway.
pub fn Jobs.confirm(edit self, number: Int) -> Job? {
  claim (result is not none) == (old @underway).any(job => job.number == number)
  claim if result is none { self == old self }
  claim if result is some(job) {
    job.number == number and (old @underway).has(job) and is_finished(old self, job, self)
  }

  // The same confirmation can never count again, since later jobs get higher numbers.
  claim every job in @underway { job.number != number }
  claim @started == old @started

  job = @underway.remove(try @underway.find_where(job => job.number == number))
  @line.apply(job.move)
  job
}
