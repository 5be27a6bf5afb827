// The moves that the equipment has been asked for and hasn't confirmed. A carton counts as still
// being where it was until its move is confirmed, and that confirmation moves it exactly once.
import ./line { Carton, Line, Move, Pallet, is_made, is_scanned }
import ./plan { Product, Robot }

// Each device makes one move at a time, and all three can work at once.
pub type Device = conveyor | robot(Robot)

// A job's number is how the equipment tells a repeated command from a new one.
pub data Job { number: Int, move: Move }

// Why a carton can't have been lifted.
pub table Obstacle | message: LogLine {
  unscanned        | "it hasn't been scanned"
  covered          | "it's on a pallet, and those stacked after it have to be lifted too"
  stacking         | "it's on a pallet, and a pick for that pallet is underway"
  moving           | "it's in a move that's underway"
}

pub data CantLift { carton: Int, obstacle: Obstacle }

pub type Jobs {
  pub readonly line: Line,
  pub readonly underway: List<Job>,
  pub readonly started: Int,
}
  claim every method { @line.plan == old @line.plan }

  // Each move underway stays possible, in whatever order the others finish.
  claim every job in @underway { @line.allows(job.move) and job.number <= @started }

  // A lifted carton is never moved.
  claim every job in @underway { not @line.lifted.has(job.move.carton) }

  // No two jobs share a number, a device or a carton.
  claim every i, first in @underway {
    every j, second in @underway {
      if i != j {
        first.number != second.number
          and device(first.move) != device(second.move)
          and first.move.carton != second.move.carton
      }
    }
  }

pub fn device(move: Move) -> Device {
  match move.action {
    :feed(_) | :divert => :conveyor
    :pick(robot, _) => :robot(robot)
  }
}

pub fn Jobs.new(take line: Line) -> Jobs {
  claim result.line == line and result.underway.is_empty()

  Jobs { line, underway: [], started: 0 }
}

pub fn Jobs.is_busy(self, worker: Device) -> Bool {
  @underway.any(job => device(job.move) == worker)
}

pub fn Jobs.can_start(self, move: Move) -> Bool {
  @line.allows(move)
    and not @is_busy(device(move))
    and @underway.all(job => job.move.carton != move.carton)
}

pub fn Jobs.scan(edit self, product: Product) {
  claim @underway == old @underway and @started == old @started
  claim is_scanned(old @line, product, @line)

  @line.scan(product)
}

pub fn Jobs.start(edit self, move: Move) -> Job {
  proved require @can_start(move)
  claim result.move == move and result.number > old @started and result.number == @started
  claim @underway == old @underway + [result] and @line == old @line

  @started += 1
  job = Job { number: @started, move }
  @underway.push(job)
  job
}

// Records that the operator has taken these cartons off, in any order. Lifting one again changes
// nothing. A failure may leave some of them lifted, so the start is then refused as a whole.
pub fn Jobs.lift(edit self, numbers: [Int]) {
  claim fails == numbers.any(number => not can_lift(old self, number, numbers))
  claim @underway == old @underway and @started == old @started
  claim @line.scanned == old @line.scanned
  claim if numbers.all(number => (old @line).is_lifted(number)) { self == old self }
  claim if succeeds {
    every number: Int {
      @line.is_lifted(number) == (numbers.has(number) or (old @line).is_lifted(number))
    }
  }

  claim if succeeds {
    is_unstacked(old @line.pallet_a, numbers, @line.pallet_a)
      and is_unstacked(old @line.pallet_b, numbers, @line.pallet_b)
  }

  @unstack(:a, numbers)
  @unstack(:b, numbers)

  // What's left to refuse is just what `can_lift` rules out.
  spec unstacked = self
  prove every number: Int {
    can_lift(old self, number, numbers) == can_lift_off_line(self, number)
  }

  prove every number: Int {
    if @line.is_lifted(number) { numbers.has(number) or (old @line).is_lifted(number) }
  }

  for at, number in numbers {
    invariant every each in numbers[..at] { can_lift_off_line(unstacked, each) }
    invariant every other: Int {
      @line.is_lifted(other) == (numbers[..at].has(other) or unstacked.line.is_lifted(other))
    }

    @lift_off_line(number)
  }
}

// What a lift does to a pallet: it loses just the cartons that were named, and each of the others
// keeps its slot. So no replacement goes under or before a carton that's already there.
pub spec fn is_unstacked(before: Pallet, numbers: [Int], after: Pallet) -> Bool {
  after.cartons.is_prefix_of(before.cartons) and every position, carton in before.cartons {
    numbers.has(carton.number) == (position >= after.cartons.size)
  }
}

// Takes these cartons off a pallet, from the top down, as far as that leaves no gap. A gap could
// only be filled out of order, and a pick that's underway would leave one beneath it.
fn Jobs.unstack(edit self, robot: Robot, numbers: [Int]) {
  spec stacked = (old @line).pallet(robot).cartons
  claim @underway == old @underway and @started == old @started
  claim @line.scanned == old @line.scanned
  claim every other: Robot {
    other == robot or @line.pallet(other) == (old @line).pallet(other)
  }

  claim @line.pallet(robot).cartons.is_prefix_of(stacked)
  claim every position in @line.pallet(robot).cartons.size..stacked.size {
    numbers.has(stacked[position].number)
  }

  claim every carton: Carton {
    @line.lifted.has(carton)
      == ((old @line).lifted.has(carton) or stacked[@line.pallet(robot).cartons.size..].has(carton))
  }

  claim if numbers.all(number => (old @line).is_lifted(number)) { self == old self }
  claim every number: Int {
    leaves_no_gap(old self, robot, number, numbers)
      == @line.pallet(robot).cartons.all(carton => carton.number != number)
  }

  // This is why lifting a carton again can't take another off a pallet.
  prove every carton in stacked { not @line.is_lifted(carton.number) } by {
    line.stacked_is_not_lifted(@line, carton)
  }

  if @is_busy(:robot(robot)) { return }
  while @line.pallet(robot).cartons.last() is some(top) and numbers.has(top.number) {
    @line.unstack(robot)
  }
}

// A carton that's still on a pallet is one that `unstack` couldn't take.
fn Jobs.lift_off_line(edit self, number: Int) {
  claim fails == not can_lift_off_line(old self, number)
  claim @underway == old @underway and @started == old @started
  claim @line.scanned == old @line.scanned
  claim @line.pallet_a == old @line.pallet_a and @line.pallet_b == old @line.pallet_b
  claim if fails or (old @line).is_lifted(number) { self == old self }
  claim if succeeds {
    every other: Int {
      @line.is_lifted(other) == (other == number or (old @line).is_lifted(other))
    }
  }

  prove every each in @line.pallet_a.cartons + @line.pallet_b.cartons + @line.lifted {
    @line.scanned.get(each.number - 1) == each
  }

  prove every job in @underway {
    @line.scanned.get(job.move.carton.number - 1) == job.move.carton
  }

  if not 1 <= number <= @line.scanned.size {
    fail CantLift { carton: number, obstacle: :unscanned }
  }

  carton = @line.scanned[number - 1]
  for robot in Robot.all {
    if @line.pallet(robot).cartons.has(carton) {
      obstacle: Obstacle = if @is_busy(:robot(robot)) { :stacking } else { :covered }
      fail CantLift { carton: number, obstacle }
    }
  }

  if @underway.any(job => job.move.carton == carton) {
    fail CantLift { carton: number, obstacle: :moving }
  }

  if not @line.lifted.has(carton) { @line.lift(carton) }
}

// Whether a carton can be lifted, along with the rest of `numbers`.
pub spec fn can_lift(jobs: Jobs, number: Int, numbers: [Int]) -> Bool {
  jobs.line.scanned.any(carton => carton.number == number)
    and jobs.underway.all(job => job.move.carton.number != number)
    and leaves_no_gap(jobs, :a, number, numbers)
    and leaves_no_gap(jobs, :b, number, numbers)
}

// If the carton is on this robot's pallet, nothing stays on top of it or is on its way there.
spec fn leaves_no_gap(jobs: Jobs, robot: Robot, number: Int, numbers: [Int]) -> Bool {
  stacked = jobs.line.pallet(robot).cartons
  every position, carton in stacked {
    if carton.number == number {
      not jobs.is_busy(:robot(robot))
        and every later in position..stacked.size { numbers.has(stacked[later].number) }
    }
  }
}

spec fn can_lift_off_line(jobs: Jobs, number: Int) -> Bool {
  jobs.line.scanned.any(carton => carton.number == number)
    and jobs.line.pallet_a.cartons.all(carton => carton.number != number)
    and jobs.line.pallet_b.cartons.all(carton => carton.number != number)
    and jobs.underway.all(job => job.move.carton.number != number)
}

// Forgets a job whose command was never sent.
pub fn Jobs.withdraw(edit self, number: Int) {
  claim @line == old @line and @started == old @started
  claim every job: Job {
    @underway.has(job) == ((old @underway).has(job) and job.number != number)
  }

  if @underway.find_where(job => job.number == number) is some(at) { _ = @underway.remove(at) }
}

// What a confirmation does: that job's move is made, once, and the other jobs stay underway.
pub spec fn is_finished(before: Jobs, job: Job, after: Jobs) -> Bool {
  is_made(before.line, job.move, after.line)
    and after.started == before.started
    and every other: Job {
      after.underway.has(other) == (before.underway.has(other) and other != job)
    }
}

// Returns the job that this finishes, or none if it's not underway.
pub fn Jobs.confirm(edit self, number: Int) -> Job? {
  claim (result is not none) == (old @underway).any(job => job.number == number)
  claim if result is none { self == old self }
  claim if result is some(job) {
    job.number == number and (old @underway).has(job) and is_finished(old self, job, self)
  }

  // The same confirmation can never count again, since later jobs get higher numbers.
  claim every job in @underway { job.number != number }
  claim @started == old @started

  job = @underway.remove(try @underway.find_where(job => job.number == number))
  @line.apply(job.move)
  job
}
