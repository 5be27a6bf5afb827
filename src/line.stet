// Where every carton is, as far as the equipment has confirmed, and which moves are possible.
import ./plan { Capacity, Plan, Product, Robot, listed_products }

// The scanner numbers cartons from 1, in the order that they come down the infeed.
pub data Carton { number: Int, product: Product }

// A lane or the loop. Cartons join at the back, and only the first can leave.
pub data Queue { capacity: Capacity, cartons: List<Carton> = [] }

pub data Pallet { order: List<Product>, cartons: List<Carton> = [] }

// The two places from which a carton can enter a lane.
pub type Source = infeed | recirculation

pub type Action =
  | feed(Source)                        // into the lane
  | divert                              // from the lane onto the loop
  | pick(robot: Robot, position: Size)  // from the lane to this position in a pallet's order

pub data Move { action: Action, carton: Carton, lane: Size }

pub type Line {
  pub readonly plan: ProofOnly<Plan>,
  pub readonly scanned: List<Carton>,
  pub readonly infeed: List<Carton>,
  pub readonly lanes: List<Queue>,
  pub readonly recirculation: Queue,
  pub readonly pallet_a: Pallet,
  pub readonly pallet_b: Pallet,
  pub readonly lifted: List<Carton>,  // taken off the line or a pallet by the operator
}
  // The capacities and orders below are the operator's, from start to end.
  claim every method { @plan == old @plan }
  claim @lanes.size == @plan.lanes.size
  claim every index, lane in @lanes { lane.capacity == @plan.lanes[index] }
  claim @recirculation.capacity == @plan.recirculation.capacity
  claim @pallet_a.order == listed_products(@plan, :a)
  claim @pallet_b.order == listed_products(@plan, :b)

  // Nothing is overfilled.
  claim every lane in @lanes { lane.cartons.size <= lane.capacity }
  claim @recirculation.cartons.size <= @recirculation.capacity

  claim is_stacked_in_order(@pallet_a) and is_stacked_in_order(@pallet_b)

  // Each carton that was scanned is in exactly one place or lifted, and no other carton is
  // anywhere.
  claim every index, carton in @scanned { carton.number == index + 1 }
  claim every carton: Carton {
    copies(carton, @infeed)
        + @lanes.sum(lane => copies(carton, lane.cartons))
        + copies(carton, @recirculation.cartons)
        + copies(carton, @pallet_a.cartons)
        + copies(carton, @pallet_b.cartons)
        + copies(carton, @lifted)
      == if @scanned.has(carton) { 1 } else { 0 }
  }

spec fn copies(carton: Carton, cartons: [Carton]) -> Int { cartons.count(each => each == carton) }

spec fn is_stacked_in_order(pallet: Pallet) -> Bool {
  pallet.cartons.size <= pallet.order.size
    and every position, carton in pallet.cartons { carton.product == pallet.order[position] }
}

pub fn Queue.room(self) -> Int { @capacity - @cartons.size }

// The product that goes on next, or none if the pallet is complete.
pub fn Pallet.needed(self) -> Product? { @order.get(@cartons.size) }

// How many cartons are still to be stacked.
pub fn Pallet.left(self) -> Int { @order.size - @cartons.size }

pub fn Line.new(plan: Plan) -> Line {
  claim result.plan == plan and result.scanned.is_empty()

  Line {
    plan: proof_only(plan),
    scanned: [],
    infeed: [],
    lanes: plan.lanes.map(capacity => Queue { capacity }),
    recirculation: Queue { capacity: plan.recirculation.capacity },
    pallet_a: Pallet { order: plan.order(:a) },
    pallet_b: Pallet { order: plan.order(:b) },
    lifted: [],
  }
}

pub fn Line.pallet(self, robot: Robot) -> read Pallet {
  match robot {
    :a => @pallet_a
    :b => @pallet_b
  }
}

pub fn Line.waiting(self, source: Source) -> [Carton] {
  match source {
    :infeed => @infeed
    :recirculation => @recirculation.cartons
  }
}

pub spec fn room_in(queue: Queue) -> Int { queue.capacity - queue.cartons.size }
pub spec fn lane_room(line: Line) -> Int { line.lanes.sum(lane => room_in(lane)) }

// An i128 holds the total, however many lanes there are.
pub fn Line.room_in_lanes(self) -> i128 {
  claim result == lane_room(self) and 0 <= result <= @lanes.size * 1_000_000_000

  @lanes.sum(lane => i128(lane.room()))
}

pub fn Line.is_complete(self) -> Bool { @pallet_a.needed() is none and @pallet_b.needed() is none }

// What a scan is: the next carton joins the back of the infeed, and nothing else changes.
pub spec fn is_scanned(before: Line, product: Product, after: Line) -> Bool {
  carton = after.scanned.last() else return false
  carton.product == product
    and after.scanned == before.scanned + [carton]
    and after.infeed == before.infeed + [carton]
    and after.lanes == before.lanes
    and after.recirculation == before.recirculation
    and after.pallet_a == before.pallet_a
    and after.pallet_b == before.pallet_b
    and after.lifted == before.lifted
}

pub fn Line.scan(edit self, product: Product) {
  claim is_scanned(old self, product, self)

  carton = Carton { number: @scanned.size + 1, product }
  @scanned.push(carton)
  @infeed.push(carton)
}

// Whether the move's carton is at the front of its queue, and its destination can take it.
pub fn Line.allows(self, move: Move) -> Bool {
  if move.lane >= @lanes.size { return false }
  lane = @lanes[move.lane]
  match move.action {
    :feed(source) => @waiting(source).first() == move.carton and lane.room() > 0
    :divert => lane.cartons.first() == move.carton and @recirculation.room() > 0
    :pick(robot, position) => {
      pallet = @pallet(robot)
      lane.cartons.first() == move.carton
        and position == pallet.cartons.size
        and pallet.needed() == move.carton.product
    }
  }
}

// What a conveyor move is: one carton leaves the front of a queue for the back of another that has
// room, and nothing else changes.
pub spec fn is_conveyed(before: Line, move: Move, after: Line) -> Bool {
  if move.lane >= before.lanes.size or after.lanes.size != before.lanes.size { return false }
  lane = before.lanes[move.lane]
  lane_after = after.lanes[move.lane]
  is_moved = match move.action {
    :feed(:infeed) => is_passed(move.carton, before.infeed, after.infeed, lane, lane_after)
      and after.recirculation == before.recirculation
    :feed(:recirculation) => after.infeed == before.infeed
      and is_passed(
        move.carton, before.recirculation.cartons, after.recirculation.cartons, lane, lane_after,
      )
    :divert => after.infeed == before.infeed
      and is_passed(
        move.carton, lane.cartons, lane_after.cartons, before.recirculation, after.recirculation,
      )
    :pick(_, _) => false
  }

  is_moved
    and after.lanes == before.lanes.with_item_at(move.lane, lane_after)
    and lane_after.capacity == lane.capacity
    and after.recirculation.capacity == before.recirculation.capacity
    and after.pallet_a == before.pallet_a
    and after.pallet_b == before.pallet_b
}

spec fn is_passed(
  carton: Carton,
  from: [Carton],
  from_after: [Carton],
  to: Queue,
  to_after: Queue,
) -> Bool {
  from.size > 0
    and from[0] == carton
    and from_after == from[1..]
    and room_in(to) > 0
    and to_after.cartons == to.cartons + [carton]
}

// What a pick is: the carton at a lane's front goes on top of that robot's pallet, at the position
// that it was sent to, and nothing else changes.
spec fn is_picked(before: Line, move: Move, after: Line) -> Bool {
  :pick(robot, position) = move.action else return false
  if move.lane >= before.lanes.size or after.lanes.size != before.lanes.size { return false }
  lane = before.lanes[move.lane]
  lane_after = after.lanes[move.lane]
  is_stacked = match robot {
    :a => is_stacked_on(before.pallet_a, move.carton, position, after.pallet_a)
      and after.pallet_b == before.pallet_b
    :b => is_stacked_on(before.pallet_b, move.carton, position, after.pallet_b)
      and after.pallet_a == before.pallet_a
  }

  is_stacked
    and lane.cartons.first() == move.carton
    and lane_after.cartons == lane.cartons[1..]
    and after.lanes == before.lanes.with_item_at(move.lane, lane_after)
    and after.infeed == before.infeed
    and after.recirculation == before.recirculation
}

spec fn is_stacked_on(pallet: Pallet, carton: Carton, position: Size, after: Pallet) -> Bool {
  position == pallet.cartons.size and after.cartons == pallet.cartons + [carton]
}

pub spec fn is_made(before: Line, move: Move, after: Line) -> Bool {
  after.scanned == before.scanned
    and after.lifted == before.lifted
    and (is_conveyed(before, move, after) or is_picked(before, move, after))
}

// Records that the equipment has made a move.
pub fn Line.apply(edit self, move: Move) {
  proved require @allows(move)
  claim is_made(old self, move, self)

  edit lane = @lanes[move.lane].cartons
  match move.action {
    :feed(:infeed) => lane.push(@infeed.remove(0))
    :feed(:recirculation) => lane.push(@recirculation.cartons.remove(0))
    :divert => @recirculation.cartons.push(lane.remove(0))
    :pick(:a, _) => @pallet_a.cartons.push(lane.remove(0))
    :pick(:b, _) => @pallet_b.cartons.push(lane.remove(0))
  }
}

// A carton anywhere in the record is the one that was scanned under its number.
pub proof fn is_as_scanned(line: Line, carton: Carton) {
  claim if line.is_on_a_pallet(carton)
      or line.lifted.has(carton)
      or line.infeed.has(carton)
      or line.recirculation.cartons.has(carton)
      or line.lanes.any(lane => lane.cartons.has(carton)) {
    line.scanned.get(carton.number - 1) == carton
  }
}

pub proof fn stacked_is_not_lifted(line: Line, carton: Carton) {
  claim if line.is_on_a_pallet(carton) { not line.is_lifted(carton.number) }

  if line.lifted.first_where(each => each.number == carton.number) is some(other) {
    is_as_scanned(line, other)
  }
}

pub fn Line.is_lifted(self, number: Int) -> Bool { @lifted.any(carton => carton.number == number) }

pub fn Line.is_on_a_pallet(self, carton: Carton) -> Bool {
  @pallet_a.cartons.has(carton) or @pallet_b.cartons.has(carton)
}

// Records that the operator has taken a carton off a lane, the loop or the infeed.
pub fn Line.lift_off_conveyor(edit self, carton: Carton) {
  proved require @scanned.has(carton) and not @is_on_a_pallet(carton) and not @lifted.has(carton)
  claim @lifted == old @lifted + [carton] and @scanned == old @scanned
  claim @pallet_a == old @pallet_a and @pallet_b == old @pallet_b

  // Those behind it close up, and keep their order.
  claim @infeed == (old @infeed).filter(each => each != carton)
  claim @recirculation.cartons == (old @recirculation).cartons.filter(each => each != carton)
  claim every index, lane in @lanes {
    lane.cartons == (old @lanes)[index].cartons.filter(each => each != carton)
  }

  @infeed.retain(each => each != carton)
  @recirculation.cartons.retain(each => each != carton)
  for edit lane in @lanes { lane.cartons.retain(each => each != carton) }
  @lifted.push(carton)
}

// Records that the operator has taken off the carton that a robot stacked last.
pub fn Line.lift_off_pallet(edit self, robot: Robot) {
  proved require @pallet(robot).cartons.size > 0

  spec stacked = (old self).pallet(robot).cartons
  claim @pallet(robot).cartons == stacked[..stacked.size - 1]
  claim @lifted == old @lifted + [stacked[stacked.size - 1]] and @scanned == old @scanned
  claim if robot == :a { @pallet_b == old @pallet_b } else { @pallet_a == old @pallet_a }
  claim @infeed == old @infeed and @lanes == old @lanes and @recirculation == old @recirculation

  edit pallet = if robot == :a { @pallet_a } else { @pallet_b }
  @lifted.push(pallet.cartons.remove(pallet.cartons.size - 1))
}
