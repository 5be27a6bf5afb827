// Finds the needed carton that can be brought to a lane's front with the fewest diversions.
//
// This takes no search. While there's one free place anywhere, cartons can keep circulating, and
// those that come back from the loop join a lane behind the needed carton. So the only cartons that
// have to be diverted are those that are in front of it, or that are forced in front of it.
import ./lane_choice { best_lane }
import ./line { Carton, Line, Move, Source, lane_room, room_in }
import ./routes { Route, can_follow, cost, has_move, is_along, is_for_needed, is_next_on_a_pallet }

pub data Diversion { route: Route, count: Int }

pub fn is_needed(line: Line, carton: Carton) -> Bool {
  claim result == is_next_on_a_pallet(line, carton)

  line.pallet_a.needed() == carton.product or line.pallet_b.needed() == carton.product
}

// How many cartons this route diverts, or none if it can't be followed.
fn count_diversions(line: Line, route: Route, room_in_lanes: i128) -> Int? {
  proved require route.lane < line.lanes.size and room_in_lanes == lane_room(line)
  claim (result is not none) == can_follow(line, route)
  claim if result is some(count) { count == cost(line, route) }

  lane = line.lanes[route.lane]
  room = room_in_lanes + line.recirculation.room()
  is_possible = match route.source {
    none => route.ahead == 0 or room > 0
    // If the loop is full, its first carton has to leave before this lane can be given any room.
    some(:recirculation) => if route.ahead == 0 {
      lane.room() > 0 or line.recirculation.room() > 0
    } else {
      room > 0
    }
    // The carton and those ahead of it all have to come in. That has to leave a place free, for
    // clearing the lane, unless the lane is so short that to enter it is to reach its front.
    some(:infeed) => room > route.ahead + if lane.capacity == 1 { 0 } else { 1 }
  }

  if not is_possible { return none }
  if route.source is none { return route.ahead }

  // The lane has to be cleared, and so do the cartons ahead that the other lanes have no room for.
  prove room_in_lanes >= room_in(lane)
  lane.cartons.size + Int(max(route.ahead - (room_in_lanes - lane.room()), 0))
}

fn cheapest(line: Line, routes: [Route]) -> Diversion? {
  proved require every route in routes { route.lane < line.lanes.size }
  claim if result is some(chosen) {
    routes.has(chosen.route)
      and can_follow(line, chosen.route)
      and chosen.count == cost(line, chosen.route)
  }

  claim every route in routes {
    if can_follow(line, route) { result is some(chosen) and chosen.count <= cost(line, route) }
  }

  room_in_lanes = line.room_in_lanes()
  var best: Diversion? = none
  for route in routes {
    count = count_diversions(line, route, room_in_lanes) else continue
    if best is some(so_far) and so_far.count <= count { continue }
    best = Diversion { route, count }
  }

  best
}

fn routes_by_each_lane(line: Line, source: Source, ahead: Size) -> List<Route> {
  List.filled_by(line.lanes.size, lane => Route { source, ahead, lane })
}

// The routes for the first needed carton at `source`, after passing over `skipped` cartons.
fn routes_from(line: Line, source: Source, skipped: Size = 0) -> List<Route> {
  claim every route in result { is_for_needed(line, route) }
  claim every other: Route {
    if is_for_needed(line, other) and other.source == source and other.ahead >= skipped {
      any route in result {
        route.source == source
          and route.lane == other.lane
          and skipped <= route.ahead <= other.ahead
      }
    }
  }

  waiting = line.waiting(source)
  if skipped >= waiting.size { return [] }
  found = waiting[skipped..].find_where(carton => is_needed(line, carton)) else return []
  routes_by_each_lane(line, source, skipped + found)
}

fn routes_within_lanes(line: Line) -> List<Route> {
  claim every route in result { is_for_needed(line, route) }
  claim every other: Route {
    if is_for_needed(line, other) and other.source is none {
      any route in result {
        route.source is none and route.lane == other.lane and route.ahead <= other.ahead
      }
    }
  }

  var routes = List<Route>()
  for lane, queue in line.lanes {
    if queue.cartons.find_where(carton => is_needed(line, carton)) is some(ahead) {
      routes.push(Route { source: none, ahead, lane })
    }
  }

  routes
}

// Returns none if no scanned carton that a robot needs can be freed. A tie goes to a carton in a
// lane, then one on the loop, then one on the infeed, and after that to the lowest lane.
pub fn best_diversion(line: Line) -> Diversion? {
  claim if result is some(chosen) {
    is_for_needed(line, chosen.route)
      and can_follow(line, chosen.route)
      and chosen.count == cost(line, chosen.route)
  }

  claim every route: Route {
    if is_for_needed(line, route) and can_follow(line, route) {
      result is some(chosen) and chosen.count <= cost(line, route)
    }
  }

  routes = routes_within_lanes(line)
    + routes_from(line, :recirculation)
    // The first carton on a full loop can't wait for a lane to be cleared, but a later one can.
    + routes_from(line, :recirculation, skipped: 1)
    + routes_from(line, :infeed)
  cheapest(line, routes)
}

// The best diversion for a needed carton that hasn't been scanned, if it's the next one to be.
pub fn best_diversion_for_unscanned(line: Line) -> Diversion? {
  claim if result is some(chosen) {
    chosen.route.source == :infeed
      and chosen.route.ahead == line.infeed.size
      and can_follow(line, chosen.route)
  }

  claim every route: Route {
    if route.source == :infeed and route.ahead >= line.infeed.size and can_follow(line, route) {
      result is some(chosen) and cost(line, chosen.route) <= cost(line, route)
    }
  }

  routes = routes_by_each_lane(line, :infeed, line.infeed.size)
  prove every route: Route {
    if route.lane < line.lanes.size {
      routes[route.lane] == Route { source: :infeed, ahead: line.infeed.size, lane: route.lane }
    }
  }

  cheapest(line, routes)
}

pub fn next_move(line: Line, route: Route) -> Move {
  proved require can_follow(line, route) and has_move(line, route)
  claim line.allows(result) and is_along(line, route, result)

  source = route.source else return divert_or_make_room(line, route.lane)
  carton = line.waiting(source)[0]
  if route.ahead > 0 and best_lane(line, carton, avoiding: route.lane) is some(other) {
    return Move { action: :feed(source), carton, lane: other }
  }

  if line.lanes[route.lane].room() == 0 { return divert_or_make_room(line, route.lane) }
  Move { action: :feed(source), carton, lane: route.lane }
}

fn divert_or_make_room(line: Line, lane: Size) -> Move {
  proved require lane < line.lanes.size and line.lanes[lane].cartons.size > 0
  proved require lane_room(line) + room_in(line.recirculation) > 0
  claim never panics

  if line.recirculation.room() > 0 {
    return Move { action: :divert, carton: line.lanes[lane].cartons[0], lane }
  }

  carton = line.recirculation.cartons[0]
  with_room = best_lane(line, carton) else panic("a route that can be followed has a free place")
  Move { action: :feed(:recirculation), carton, lane: with_room }
}
