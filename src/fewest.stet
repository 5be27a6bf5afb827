// The proof that jam.stet's arithmetic is right. Nothing here runs.
import ./endings { Ending, is_true_of }
import ./jam { best_diversion }
import ./line { Line, Move, is_conveyed, lane_room, room_in }
import ./routes { Route, can_follow, cost, has_move, has_needed_in_front, is_along, is_for_needed }

spec fn diverted(move: Move) -> Int {
  if move.action is :divert { 1 } else { 0 }
}

// `lines` are the states that these conveyor moves pass through.
spec fn is_sequence(lines: [Line], moves: [Move]) -> Bool {
  lines.size == moves.size + 1
    and every at, move in moves { is_conveyed(lines[at], move, lines[at + 1]) }
}

spec fn can_free_within(line: Line, diversions: Int) -> Bool {
  any route: Route {
    is_for_needed(line, route) and can_follow(line, route) and cost(line, route) <= diversions
  }
}

// If any conveyor moves at all would bring a needed carton to a lane's front, `best_diversion`
// finds a way that diverts no more than they do.
pub proof fn no_moves_do_better(lines: [Line], moves: [Move], lane: Size) {
  require is_sequence(lines, moves) and has_needed_in_front(lines[moves.size], lane)
  claim best_diversion(lines[0]) is some(best) and best.count <= moves.sum(move => diverted(move))

  some_route_does_as_well(lines, moves, lane)
}

// `later` is the same line, after the scanner has reported any number of further cartons.
spec fn has_only_scanned_more(line: Line, later: Line) -> Bool {
  line.infeed.is_prefix_of(later.infeed)
    and later.lanes == line.lanes
    and later.recirculation == line.recirculation
    and later.pallet_a == line.pallet_a
    and later.pallet_b == line.pallet_b
}

// A run is never given up too soon. If a line is jammed or short, no conveyor moves would bring a
// needed carton to a lane's front, whatever is in the rest of the batch.
pub proof fn no_moves_avoid_an_ending(
  ending: Ending,
  line: Line,
  are_more_coming: Bool,
  lines: [Line],
  moves: [Move],
  lane: Size,
) {
  require ending is :jammed | :short and is_true_of(ending, line, are_more_coming)
  require is_sequence(lines, moves)
  require if are_more_coming { has_only_scanned_more(line, lines[0]) } else { lines[0] == line }
  claim not has_needed_in_front(lines[moves.size], lane)

  prove every route: Route {
    not (is_for_needed(lines[0], route) and can_follow(lines[0], route))
  } by {
    no_route_avoids_an_ending(ending, line, are_more_coming, lines[0], route)
  }

  if has_needed_in_front(lines[moves.size], lane) { some_route_does_as_well(lines, moves, lane) }
}

proof fn no_route_avoids_an_ending(
  ending: Ending,
  line: Line,
  are_more_coming: Bool,
  later: Line,
  route: Route,
) {
  require ending is :jammed | :short and is_true_of(ending, line, are_more_coming)
  require if are_more_coming { has_only_scanned_more(line, later) } else { later == line }
  claim not (is_for_needed(later, route) and can_follow(later, route))

  if route.source != :infeed or route.ahead < line.infeed.size {
    endings.a_route_is_for_a_carton_left(line, route)
  }
}

proof fn some_route_does_as_well(lines: [Line], moves: [Move], lane: Size) {
  require is_sequence(lines, moves) and has_needed_in_front(lines[moves.size], lane)
  claim can_free_within(lines[0], moves.sum(move => diverted(move)))
  decreases moves.size

  if moves.size == 0 {
    route = Route { source: none, ahead: 0, lane }
    prove is_for_needed(lines[0], route) and can_follow(lines[0], route)
  } else {
    some_route_does_as_well(lines[1..], moves[1..], lane)
    prove every route: Route {
      if is_for_needed(lines[1], route) and can_follow(lines[1], route) {
        can_free_within(lines[0], cost(lines[1], route) + diverted(moves[0]))
      }
    } by {
      a_move_saves_no_more_than_it_diverts(lines[0], moves[0], lines[1], route)
    }
  }
}

proof fn a_move_saves_no_more_than_it_diverts(before: Line, move: Move, after: Line, route: Route) {
  require is_conveyed(before, move, after)
  require is_for_needed(after, route) and can_follow(after, route)
  claim can_free_within(before, cost(after, route) + diverted(move))

  // Where the same carton was before the move.
  is_in_lane = route.source is none and route.lane == move.lane
  earlier = match move.action {
    :feed(source) if is_in_lane and route.ahead == before.lanes[move.lane].cartons.size => Route {
      source,
      ahead: 0,
      lane: move.lane,
    }
    :feed(source) if route.source == source => Route { ..route, ahead: route.ahead + 1 }
    :divert
      if route.source == :recirculation
        and route.ahead == before.recirculation.cartons.size => Route {
          source: none,
          ahead: 0,
          lane: move.lane,
        }
    :divert if is_in_lane => Route { ..route, ahead: route.ahead + 1 }
    else => route
  }

  prove lane_room(after) == lane_room(before) + if move.action is :divert { 1 } else { -1 }
  prove lane_room(before) >= room_in(before.lanes[route.lane])
  prove lane_room(after) >= room_in(after.lanes[route.lane])
  prove is_for_needed(before, earlier)
  prove can_follow(before, earlier)
  prove cost(before, earlier) <= cost(after, route) + diverted(move)
}

// The count that `best_diversion` gives is honest: each move along its route leaves a way to
// finish within what's left of that count.
pub proof fn following_keeps_the_count(before: Line, move: Move, after: Line, route: Route) {
  require is_for_needed(before, route) and can_follow(before, route) and has_move(before, route)
  require is_along(before, route, move) and is_conveyed(before, move, after)
  claim best_diversion(after) is some(best) and best.count <= cost(before, route) - diverted(move)

  // Where the same carton is after the move.
  later = match move.action {
    :feed(source) if route.source == source and route.ahead == 0 => Route {
      source: none,
      ahead: before.lanes[route.lane].cartons.size,
      lane: route.lane,
    }
    :feed(source) if route.source == source => Route { ..route, ahead: route.ahead - 1 }
    :divert if route.source is none => Route { ..route, ahead: route.ahead - 1 }
    else => route
  }

  prove lane_room(after) == lane_room(before) + if move.action is :divert { 1 } else { -1 }
  prove lane_room(before) >= room_in(before.lanes[route.lane])
  prove lane_room(after) >= room_in(after.lanes[route.lane])
  prove is_for_needed(after, later)
  prove can_follow(after, later)
  prove cost(after, later) <= cost(before, route) - diverted(move)
}
