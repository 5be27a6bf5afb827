// The proof that with one pallet to stack, a batch that arrives in its exact order is never
// diverted. A new line is flowing, a flowing line is only given straight moves, and it's still
// flowing after a scan or any such move, whenever those come. Nothing here runs.
import ./dispatch { Conditions, decide }
import ./jobs { Jobs }
import ./line { Carton, Line, Move, is_made, is_scanned }
import ./plan { Plan, Product, Robot, listed_products }

// Only this robot has anything to stack, and the cartons scanned so far are in its order. Spare
// ones may follow.
spec fn has_come_in_order(line: Line, robot: Robot) -> Bool {
  order = listed_products(line.plan, robot)
  listed_products(line.plan, if robot == :a { :b } else { :a }).is_empty()
    and every index, carton in line.scanned {
      index >= order.size or carton.product == order[index]
    }
}

// No carton has overtaken another, gone onto the loop or been lifted.
spec fn is_flowing(line: Line) -> Bool {
  line.recirculation.cartons.is_empty()
    and line.lifted.is_empty()
    and is_from_the_first(line.pallet_a.cartons)
    and is_from_the_first(line.pallet_b.cartons)
    and is_rising(line.infeed)
    and every lane in line.lanes {
      is_rising(lane.cartons) and is_ahead_of(lane.cartons, line.infeed)
    }
}

spec fn is_from_the_first(cartons: [Carton]) -> Bool {
  every position, carton in cartons { carton.number == position + 1 }
}

spec fn is_rising(cartons: [Carton]) -> Bool {
  every i, first in cartons {
    every j, second in cartons {
      if i < j { first.number < second.number }
    }
  }
}

spec fn is_ahead_of(cartons: [Carton], others: [Carton]) -> Bool {
  every carton in cartons {
    every other in others { carton.number < other.number }
  }
}

// A move that takes a carton straight toward its own slot. So it's not a diversion.
spec fn is_straight(move: Move) -> Bool {
  match move.action {
    :feed(:infeed) => true
    :pick(_, position) => move.carton.number == position + 1
    :feed(:recirculation) | :divert => false
  }
}

pub proof fn a_new_line_is_flowing(plan: Plan) { claim is_flowing(Line(plan)) }

pub proof fn a_scan_keeps_it_flowing(before: Line, product: Product, after: Line) {
  require is_flowing(before) and is_scanned(before, product, after)
  claim is_flowing(after)

  prove every lane in before.lanes {
    every carton in lane.cartons { carton.number <= before.scanned.size }
  }
}

pub proof fn a_straight_move_keeps_it_flowing(before: Line, move: Move, after: Line) {
  require is_flowing(before) and is_straight(move) and is_made(before, move, after)
  claim is_flowing(after)
}

pub proof fn only_straight_moves_start(jobs: Jobs, conditions: Conditions, robot: Robot) {
  require has_come_in_order(jobs.line, robot) and is_flowing(jobs.line)
  require every job in jobs.underway { is_straight(job.move) }
  claim if decide(jobs, conditions) is :start(move) { is_straight(move) }

  if decide(jobs, conditions) is :start(move) and move.action is :divert | :pick(_, _) {
    the_next_carton_is_in_front(jobs.line, robot, move.lane)
    position = jobs.line.pallet(robot).cartons.size
    carton = jobs.line.scanned[position]
    if jobs.line.lanes.find_where(lane => lane.cartons.first() == carton) is some(lane) {
      prove if move.action is :pick(_, _) {
        jobs.can_start(Move { action: :pick(robot, position), carton, lane })
      }
    }
  }
}

// If any carton is in a lane, the one for the next slot is at a lane's front, and is the lowest.
proof fn the_next_carton_is_in_front(line: Line, robot: Robot, occupied: Size) {
  require has_come_in_order(line, robot) and is_flowing(line)
  require occupied < line.lanes.size and line.lanes[occupied].cartons.size > 0

  spec position = line.pallet(robot).cartons.size
  claim position < line.lanes[occupied].cartons[0].number <= line.scanned.size
  claim any lane in line.lanes { lane.cartons.first() == line.scanned[position] }

  a_front_carton_is_still_to_stack(line, robot, occupied)
  next = line.scanned[position]
  prove not line.infeed.has(next)
  prove line.lanes.any(lane => lane.cartons.has(next))
  if line.lanes.find_where(lane => lane.cartons.has(next)) is some(lane) {
    a_front_carton_is_still_to_stack(line, robot, lane)
  }
}

proof fn a_front_carton_is_still_to_stack(whole: Line, robot: Robot, lane: Size) {
  require is_from_the_first(whole.pallet(robot).cartons)
  require lane < whole.lanes.size and whole.lanes[lane].cartons.size > 0

  spec front = whole.lanes[lane].cartons[0]
  claim whole.pallet(robot).cartons.size < front.number <= whole.scanned.size

  line.is_as_scanned(whole, front)
  if whole.pallet(robot).cartons.get(front.number - 1) is some(stacked) {
    line.is_as_scanned(whole, stacked)
  }
}
