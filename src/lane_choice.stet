// Chooses when a carton is let in and to which lane, so as not to bury it or another. These are
// rules of thumb: they make jams rarer, and nothing that's proved depends on them.
import ./line { Carton, Line, Pallet, Queue, Source }
import ./plan { Product, Robot }

const never_due = Int.max_value()

fn turns_until(pallet: Pallet, product: Product) -> Int {
  proved require pallet.cartons.size <= pallet.order.size

  pallet.order[pallet.cartons.size..].find(product) else never_due
}

// How many cartons a robot will stack before it needs one like this.
fn due(line: Line, carton: Carton) -> Int {
  min(turns_until(line.pallet_a, carton.product), turns_until(line.pallet_b, carton.product))
}

// An empty lane is clear before anything is due.
fn last_due(line: Line, lane: Queue) -> Int {
  lane.cartons.map(carton => due(line, carton)).max() else -1
}

pub fn is_wanted(line: Line, carton: Carton) -> Bool { due(line, carton) != never_due }

// The product at which a robot would run out, if no more cartons entered the lanes.
fn first_lacking(line: Line, robot: Robot) -> Product? {
  pallet = line.pallet(robot)
  var stock = line.lanes.flat_map(lane => lane.cartons.map(carton => carton.product))
  for product in pallet.order[pallet.cartons.size..] {
    _ = stock.swap_remove(stock.find(product) else return product)
  }

  none
}

// A carton that's let in ahead of what a robot lacks may be in its way, and have to go around. So
// it waits, unless what's lacking has to come from behind it.
pub fn is_next_to_enter(line: Line, source: Source, carton: Carton) -> Bool {
  lacking = Robot.all.filter_map(robot => first_lacking(line, robot))
  if lacking.has(carton.product) { return true }
  is_on_loop = line.recirculation.cartons.any(other => lacking.has(other.product))
  source == if is_on_loop { :recirculation } else { :infeed }
}

// A lane with room in which nothing is due later than this carton. It takes the closest fit, to
// leave the other lanes for cartons that are due sooner.
pub fn lane_in_order(line: Line, carton: Carton, avoiding: Size? = none) -> Size? {
  claim if result is some(lane) { is_open(line, lane, avoiding) }

  carton_due = due(line, carton)
  var best: Size? = none, best_due = Int.min_value()
  for lane, queue in line.lanes {
    if not is_open(line, lane, avoiding) { continue }
    lane_due = last_due(line, queue)
    if best_due < lane_due <= carton_due {
      best = lane
      best_due = lane_due
    }
  }

  best
}

// Such a lane if there is one, or else the lane with room where the carton is buried the least.
pub fn best_lane(line: Line, carton: Carton, avoiding: Size? = none) -> Size? {
  claim if result is some(lane) { is_open(line, lane, avoiding) }
  claim if result is none {
    every lane in 0..line.lanes.size { not is_open(line, lane, avoiding) }
  }

  lane_in_order(line, carton, avoiding) else shortest_lane(line, avoiding)
}

fn shortest_lane(line: Line, avoiding: Size?) -> Size? {
  var best: Size? = none
  for lane, queue in line.lanes {
    if not is_open(line, lane, avoiding) { continue }
    if best is some(other) and line.lanes[other].cartons.size <= queue.cartons.size { continue }
    best = lane
  }

  best
}

fn is_open(line: Line, lane: Size, avoiding: Size?) -> Bool {
  lane < line.lanes.size and lane != avoiding and line.lanes[lane].room() > 0
}
