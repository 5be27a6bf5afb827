// The ways that a run ends of its own accord, and what each of them says about the line.
import ./line { Carton, Line, room_in }
import ./plan { listed_products }
import ./routes { Route, can_follow, is_for_needed, is_next_on_a_pallet }

pub type Ending =
  | complete  // Both pallets are stacked.
  | jammed    // No diversion can free a needed carton.
  | short     // The batch has ended, and has no carton that either robot needs.

// At most one ending is true of a line. fewest.stet proves that a line with no route to follow
// can't be freed by any moves at all.
pub spec fn is_true_of(ending: Ending, line: Line, are_more_coming: Bool) -> Bool {
  match ending {
    :complete => is_stacked(line)
    :jammed => not is_stacked(line)
      and not can_free_scanned(line)
      and if are_more_coming { not can_free_unscanned(line) } else { has_needed_left(line) }
    :short => not is_stacked(line) and not are_more_coming and not has_needed_left(line)
  }
}

// Each pallet holds all that the operator listed for it, in that order, and nothing else.
pub spec fn is_stacked(line: Line) -> Bool {
  line.pallet_a.cartons.map(carton => carton.product) == listed_products(line.plan, :a)
    and line.pallet_b.cartons.map(carton => carton.product) == listed_products(line.plan, :b)
}

// Whether the scanner has seen a carton that a robot needs next, and that's not on a pallet
// or lifted.
pub spec fn has_needed_left(line: Line) -> Bool {
  any carton in line.scanned {
    is_next_on_a_pallet(line, carton)
      and not is_placed(line, carton)
      and not line.lifted.has(carton)
  }
}

spec fn is_placed(line: Line, carton: Carton) -> Bool {
  line.pallet_a.cartons.has(carton) or line.pallet_b.cartons.has(carton)
}

pub spec fn can_free_scanned(line: Line) -> Bool {
  any route: Route { is_for_needed(line, route) and can_follow(line, route) }
}

pub spec fn can_free_unscanned(line: Line) -> Bool {
  any route: Route {
    route.source == :infeed and route.ahead >= line.infeed.size and can_follow(line, route)
  }
}

// A line that has room to free a carton that's yet to come has room to free any that's there.
pub proof fn scanned_cartons_come_first(line: Line) {
  claim if has_needed_left(line) and can_free_unscanned(line) { can_free_scanned(line) }

  prove every later: Route {
    if later.source == :infeed and later.ahead >= line.infeed.size and can_follow(line, later) {
      not has_needed_left(line) or can_free_scanned(line)
    }
  } by {
    if first_needed(line, line.infeed) is some(ahead) { frees(line, Route { ..later, ahead }) }

    if first_needed(line, line.recirculation.cartons) is some(ahead) {
      lane = line.lanes.find_where(queue => room_in(queue) > 0) else later.lane
      frees(line, Route { source: :recirculation, ahead, lane })
    }

    if line.lanes.find_where(queue => first_needed(line, queue.cartons) is not none) is some(lane) {
      ahead = first_needed(line, line.lanes[lane].cartons) else 0
      frees(line, Route { source: none, ahead, lane })
    }
  }
}

spec fn first_needed(line: Line, cartons: [Carton]) -> Int? {
  cartons.find_where(carton => is_next_on_a_pallet(line, carton))
}

proof fn frees(line: Line, route: Route) {
  require is_for_needed(line, route) and can_follow(line, route)
  claim can_free_scanned(line)
}

pub proof fn a_route_is_for_a_carton_left(line: Line, route: Route) {
  claim if is_for_needed(line, route) { has_needed_left(line) }
}
