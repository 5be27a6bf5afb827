// The cartons that the operator takes off between runs: which can be lifted, given the moves
// underway, and what that does to the line and the pallets.
part of jobs

// Why a carton can't have been lifted.
pub table Obstacle | message: LogLine {
  unscanned        | "it hasn't been scanned"
  covered          | "it's on a pallet, and those stacked after it have to be lifted too"
  stacking         | "it's on a pallet, and a pick for that pallet is underway"
  moving           | "it's in a move that's underway"
}

pub data CantLift { carton: Int, obstacle: Obstacle }

// Whether a carton can be lifted, along with the rest of `numbers`.
pub spec fn can_lift(jobs: Jobs, number: Int, numbers: [Int]) -> Bool {
  jobs.line.scanned.any(carton => carton.number == number)
    and jobs.underway.all(job => job.move.carton.number != number)
    and leaves_no_gap(jobs, :a, number, numbers)
    and leaves_no_gap(jobs, :b, number, numbers)
}

// If the carton is on this robot's pallet, nothing stays on top of it or is on its way there.
spec fn leaves_no_gap(jobs: Jobs, robot: Robot, number: Int, numbers: [Int]) -> Bool {
  stacked = jobs.line.pallet(robot).cartons
  every position, carton in stacked {
    if carton.number == number {
      not jobs.is_busy(:robot(robot))
        and every later in position..stacked.size { numbers.has(stacked[later].number) }
    }
  }
}

// What a lift does to a pallet: it loses just the cartons that were named, and each of the others
// keeps its slot. So no replacement goes under or before a carton that's already there.
pub spec fn is_unstacked(before: Pallet, numbers: [Int], after: Pallet) -> Bool {
  after.cartons.is_prefix_of(before.cartons) and every position, carton in before.cartons {
    numbers.has(carton.number) == (position >= after.cartons.size)
  }
}

// Records that the operator has taken these cartons off, wherever they were and in any order.
// Lifting one again changes nothing. A failure may leave some of them lifted, so the start is then
// refused as a whole.
pub fn Jobs.lift(edit self, numbers: [Int]) {
  claim fails == numbers.any(number => not can_lift(old self, number, numbers))
  claim @underway == old @underway and @started == old @started
  claim @line.scanned == old @line.scanned
  claim if numbers.all(number => (old @line).is_lifted(number)) { self == old self }
  claim if succeeds {
    every number: Int {
      @line.is_lifted(number) == (numbers.has(number) or (old @line).is_lifted(number))
    }
  }

  claim if succeeds {
    is_unstacked(old @line.pallet_a, numbers, @line.pallet_a)
      and is_unstacked(old @line.pallet_b, numbers, @line.pallet_b)
  }

  @lift_off_pallet(:a, numbers)
  @lift_off_pallet(:b, numbers)

  // What's left to refuse is just what `can_lift` rules out.
  spec unstacked = self
  prove every number: Int {
    can_lift(old self, number, numbers) == can_lift_off_conveyor(self, number)
  }

  prove every number: Int {
    if @line.is_lifted(number) { numbers.has(number) or (old @line).is_lifted(number) }
  }

  for at, number in numbers {
    invariant every each in numbers[..at] { can_lift_off_conveyor(unstacked, each) }
    invariant every other: Int {
      @line.is_lifted(other) == (numbers[..at].has(other) or unstacked.line.is_lifted(other))
    }

    if @obstacle_to_lifting(number) is some(obstacle) { fail CantLift { carton: number, obstacle } }
    @lift_off_conveyor(number)
  }
}

// Takes these cartons off a pallet, from the top down, as far as that leaves no gap. A gap could
// only be filled out of order, and a pick that's underway would leave one beneath it.
fn Jobs.lift_off_pallet(edit self, robot: Robot, numbers: [Int]) {
  spec stacked = (old @line).pallet(robot).cartons
  claim @underway == old @underway and @started == old @started
  claim @line.scanned == old @line.scanned
  claim every other: Robot {
    other == robot or @line.pallet(other) == (old @line).pallet(other)
  }

  claim @line.pallet(robot).cartons.is_prefix_of(stacked)
  claim every position in @line.pallet(robot).cartons.size..stacked.size {
    numbers.has(stacked[position].number)
  }

  claim every carton: Carton {
    @line.lifted.has(carton)
      == ((old @line).lifted.has(carton) or stacked[@line.pallet(robot).cartons.size..].has(carton))
  }

  claim if numbers.all(number => (old @line).is_lifted(number)) { self == old self }
  claim every number: Int {
    leaves_no_gap(old self, robot, number, numbers)
      == @line.pallet(robot).cartons.all(carton => carton.number != number)
  }

  // This is why lifting a carton again can't take another off a pallet.
  prove every carton in stacked { not @line.is_lifted(carton.number) } by {
    line.stacked_is_not_lifted(@line, carton)
  }

  if @is_busy(:robot(robot)) { return }
  while @line.pallet(robot).cartons.last() is some(top) and numbers.has(top.number) {
    @line.lift_off_pallet(robot)
  }
}

spec fn can_lift_off_conveyor(jobs: Jobs, number: Int) -> Bool {
  jobs.line.scanned.any(carton => carton.number == number)
    and jobs.line.pallet_a.cartons.all(carton => carton.number != number)
    and jobs.line.pallet_b.cartons.all(carton => carton.number != number)
    and jobs.underway.all(job => job.move.carton.number != number)
}

// Why a carton can't be lifted, once `lift_off_pallet` has taken all that it can. So a carton
// that's still on a pallet has to stay there.
fn Jobs.obstacle_to_lifting(self, number: Int) -> Obstacle? {
  claim (result is none) == can_lift_off_conveyor(self, number)

  prove every job in @underway {
    @line.scanned.get(job.move.carton.number - 1) == job.move.carton
  }

  if not 1 <= number <= @line.scanned.size { return :unscanned }
  carton = @line.scanned[number - 1]
  for robot in Robot.all {
    if @line.pallet(robot).cartons.has(carton) {
      return if @is_busy(:robot(robot)) { :stacking } else { :covered }
    }
  }

  if @underway.any(job => job.move.carton == carton) { :moving } else { none }
}

// Takes a carton off a lane, the loop or the infeed, unless it has been lifted already.
fn Jobs.lift_off_conveyor(edit self, number: Int) {
  proved require can_lift_off_conveyor(self, number)
  claim @underway == old @underway and @started == old @started
  claim @line.scanned == old @line.scanned
  claim @line.pallet_a == old @line.pallet_a and @line.pallet_b == old @line.pallet_b
  claim if (old @line).is_lifted(number) { self == old self }
  claim every other: Int {
    @line.is_lifted(other) == (other == number or (old @line).is_lifted(other))
  }

  prove every each in @line.lifted { @line.scanned.get(each.number - 1) == each }

  carton = @line.scanned[number - 1]
  if not @line.lifted.has(carton) { @line.lift_off_conveyor(carton) }
}
