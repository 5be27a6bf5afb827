// The operator's plan: the size of the line, and what goes on each pallet.
import json { Json }

// The upper bound only keeps sums of capacities in range.
pub type Capacity = Int where 1 <= it <= 1_000_000_000

pub type Product = Text where is_word(it), "has to be one word"
pub type Layer = List<Product> where it.size > 0, "needs a carton"
pub type LaneCapacities = List<Capacity> where it.size > 0, "needs a lane"
pub type Robot = a | b

pub data Plan is Json { lanes: LaneCapacities, recirculation: Recirculation, pallets: Pallets }

// `travel_ms` is how long a diverted carton takes to get around the loop.
pub data Recirculation is Json { capacity: Capacity, travel_ms: u32 }

// Each robot's layers, from the bottom up.
pub data Pallets is Json { a: List<Layer>, b: List<Layer> }

// A place on a pallet. Both numbers count from 1.
pub data Slot { layer: Int, number: Int }

// Products are named in messages whose fields are separated by spaces.
fn is_word(text: Str) -> Bool {
  not text.is_empty() and text.chars.all(c => not c.is_space() and not c.is_unsafe_to_print())
}

pub fn parse(source: [u8]) -> Plan { json.decode_strict<Plan>(source) }

pub fn Plan.layers(self, robot: Robot) -> [Layer] {
  match robot {
    :a => @pallets.a
    :b => @pallets.b
  }
}

// What the operator listed for a robot. Claims use these, and not the methods that they check.
pub spec fn listed_layers(plan: Plan, robot: Robot) -> [Layer] {
  if robot == :a { plan.pallets.a } else { plan.pallets.b }
}

pub spec fn listed_products(plan: Plan, robot: Robot) -> [Product] {
  listed_layers(plan, robot).flat_map(layer => layer)
}

// The products on a robot's pallet, in the order that they're stacked.
pub fn Plan.order(self, robot: Robot) -> List<Product> {
  claim result == listed_products(self, robot)

  @layers(robot).flat_map(layer => layer)
}

// Where a robot puts the carton at this position in its order.
pub fn Plan.slot(self, robot: Robot, position: Size) -> Slot {
  proved require position < listed_products(self, robot).size
  claim never panics

  spec layers = listed_layers(self, robot)

  // The slot is one that the plan has, it comes after `position` others, and it's for this product.
  claim 1 <= result.layer <= layers.size and 1 <= result.number <= layers[result.layer - 1].size
  claim layers[..result.layer - 1].sum(layer => layer.size) + result.number - 1 == position
  claim layers[result.layer - 1][result.number - 1] == listed_products(self, robot)[position]

  var left = position
  for index, layer in @layers(robot) {
    invariant left + layers[..index].sum(each => each.size) == position

    if left < layer.size { return Slot { layer: index + 1, number: left + 1 } }
    left -= layer.size
  }

  prove listed_products(self, robot).size == layers.sum(layer => layer.size)
  panic("the position is within the order")
}
