// Routes by which a carton can be freed, and the terms in which claims speak of them.
import ./line { Carton, Line, Move, Pallet, Source, lane_room, room_in }

// A way to free one carton: by the front of `lane`. The carton is waiting at `source`, or is in
// that lane already if there's none, and has `ahead` cartons in front of it there.
pub data Route { source: Source?, ahead: Size, lane: Size }

// Whether a route is for a carton that a robot needs next.
pub spec fn is_for_needed(line: Line, route: Route) -> Bool {
  if route.lane >= line.lanes.size { return false }
  cartons = match route.source {
    none => line.lanes[route.lane].cartons
    some(:infeed) => line.infeed
    some(:recirculation) => line.recirculation.cartons
  }

  route.ahead < cartons.size and is_next_on_a_pallet(line, cartons[route.ahead])
}

pub spec fn has_needed_in_front(line: Line, lane: Size) -> Bool {
  lane < line.lanes.size
    and line.lanes[lane].cartons.size > 0
    and is_next_on_a_pallet(line, line.lanes[lane].cartons[0])
}

pub spec fn is_next_on_a_pallet(line: Line, carton: Carton) -> Bool {
  is_next_on(line.pallet_a, carton) or is_next_on(line.pallet_b, carton)
}

spec fn is_next_on(pallet: Pallet, carton: Carton) -> Bool {
  pallet.cartons.size < pallet.order.size and pallet.order[pallet.cartons.size] == carton.product
}

// `can_follow` and `cost` say for proofs what `jam.count_diversions` works out.
pub spec fn can_follow(line: Line, route: Route) -> Bool {
  if route.lane >= line.lanes.size { return false }
  lane = line.lanes[route.lane]
  room = lane_room(line) + room_in(line.recirculation)
  match route.source {
    none => route.ahead == 0 or room > 0
    some(:recirculation) =>
      room > 0 and (route.ahead > 0 or room_in(lane) > 0 or room_in(line.recirculation) > 0)
    some(:infeed) => room >= route.ahead + 2 or (room == route.ahead + 1 and lane.capacity == 1)
  }
}

pub spec fn cost(line: Line, route: Route) -> Int {
  if route.source is none or route.lane >= line.lanes.size { return route.ahead }
  lane = line.lanes[route.lane]
  lane.cartons.size + max(route.ahead - (lane_room(line) - room_in(lane)), 0)
}

// Whether there's a carton to move: one in the way, or one that has yet to enter a lane.
pub spec fn has_move(line: Line, route: Route) -> Bool {
  match route.source {
    none => route.lane < line.lanes.size and 0 < route.ahead < line.lanes[route.lane].cartons.size
    some(:infeed) => line.infeed.size > 0
    some(:recirculation) => line.recirculation.cartons.size > 0
  }
}

// The moves that keep to a route. Its lane takes a carton that's ahead only when no other lane can.
pub spec fn is_along(line: Line, route: Route, move: Move) -> Bool {
  if route.lane >= line.lanes.size { return false }
  lane = line.lanes[route.lane]
  is_only_lane = route.ahead == 0 or lane_room(line) == room_in(lane)
  match move.action {
    :feed(source) if route.source == source => if move.lane == route.lane {
      is_only_lane
    } else {
      route.ahead > 0
    }
    :feed(:recirculation) => route.source is none or (route.ahead == 0 and move.lane != route.lane)
    :divert =>
      move.lane == route.lane and (route.source is none or (is_only_lane and room_in(lane) == 0))
    :feed(:infeed) | :pick(_, _) => false
  }
}
