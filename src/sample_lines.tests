// Builds plans and lines for tests. Each product is one letter, so "xyz" is three cartons.
import ./line { Action, Line, Move }
import ./plan { Pallets, Plan, Product, Recirculation }

pub fn products(letters: Str) -> List<Product> { letters.char_list().map(c => "{c}") }

// Slashes separate the layers of a pallet, as in "xy/z".
pub fn plan_of(lanes: [Int], loop_capacity: Int, a: Str, b: Str, travel_ms: u32 = 0) -> Plan {
  Plan {
    lanes: lanes.map(capacity => plan.Capacity(capacity)),
    recirculation: Recirculation { capacity: loop_capacity, travel_ms },
    pallets: Pallets { a: layers(a), b: layers(b) },
  }
}

fn layers(text: Str) -> List<plan.Layer> {
  text.split('/').filter(layer => not layer.is_empty()).map(layer => plan.Layer(products(layer)))
}

// A line with these cartons in it, front first. The loop's pass through the first lane.
pub fn line_of(plan: Plan, lanes: [Str] = [], recirculating: Str = "", infeed: Str = "") -> Line {
  var line = Line(plan)
  for product in products(recirculating) {
    line.scan(product)
    make(edit line, :feed(:infeed), 0)
    make(edit line, :divert, 0)
  }

  for lane, letters in lanes {
    for product in products(letters) {
      line.scan(product)
      make(edit line, :feed(:infeed), lane)
    }
  }

  for product in products(infeed) { line.scan(product) }
  line
}

// The move that does this with whichever carton is in front.
pub fn move_of(line: Line, action: Action, lane: Size) -> Move {
  from = if action is :feed(source) { line.waiting(source) } else { line.lanes[lane].cartons[..] }
  Move { action, carton: from[0], lane }
}

pub fn make(edit line: Line, action: Action, lane: Size) {
  move = move_of(line, action, lane)
  expect line.allows(move)
  line.apply(move)
}
