// Decides what to do next: pick if a robot can, stock the lanes while one works, and clear a jam
// only when neither can proceed.
import ./endings {
  Ending, can_free_scanned, can_free_unscanned, has_needed_left, is_stacked, is_true_of,
}
import ./jam
import ./jobs { Jobs }
import ./lane_choice { is_next_to_enter, is_wanted, lane_in_order }
import ./line { Line, Move, Source, lane_room, room_in }
import ./plan { Robot, listed_products }
import ./routes { Route, can_follow, has_move, has_needed_in_front, is_along, is_next_on_a_pallet }

pub type Decision = start(Move) | wait | end(Ending)

// What the decision depends on, apart from the cartons' places.
pub data Conditions {
  are_more_coming: Bool,      // The scanner may report more cartons.
  is_loop_carton_back: Bool,  // The first carton on the loop has had time to get around it.
}

spec fn is_stuck(line: Line) -> Bool {
  every lane in 0..line.lanes.size { not has_needed_in_front(line, lane) }
}

pub spec fn is_at_standstill(jobs: Jobs) -> Bool {
  jobs.underway.is_empty() and is_stuck(jobs.line)
}

// Every carton that has been scanned has been let in, none of them is needed, and there's room to
// free another.
pub spec fn is_waiting_for_scanner(line: Line, are_more_coming: Bool) -> Bool {
  are_more_coming
    and line.infeed.is_empty()
    and not is_stacked(line)
    and not has_needed_left(line)
    and can_free_unscanned(line)
}

// Two things that no choice of route may lead to: locking the line by giving its last free place to
// a carton that can't leave at once, and a diversion that serves no carton.
pub spec fn is_harmless(line: Line, move: Move) -> Bool {
  if move.lane >= line.lanes.size { return false }
  match move.action {
    :feed(:infeed) => lane_room(line) + room_in(line.recirculation) > 1
      or (is_next_on_a_pallet(line, move.carton) and line.lanes[move.lane].cartons.is_empty())
    :divert => not is_stacked(line)
      and (can_free_scanned(line) or (line.infeed.size > 0 and lane_room(line) == 0))
    :feed(:recirculation) | :pick(_, _) => true
  }
}

// How many of the cartons that the operator listed for a robot aren't on its pallet yet.
spec fn left_to_stack(line: Line, robot: Robot) -> Int {
  stacked = if robot == :a { line.pallet_a.cartons.size } else { line.pallet_b.cartons.size }
  listed_products(line.plan, robot).size - stacked
}

spec fn goes_before(line: Line, robot: Robot, other: Robot) -> Bool {
  lead = left_to_stack(line, robot) - left_to_stack(line, other)
  lead > 0 or (lead == 0 and robot == :a)
}

pub fn decide(jobs: Jobs, conditions: Conditions) -> Decision {
  claim if result is :start(move) { jobs.can_start(move) }
  claim if result is :end(ending) {
    jobs.underway.is_empty() and is_true_of(ending, jobs.line, conditions.are_more_coming)
  }

  claim if jobs.underway.is_empty() and is_stacked(jobs.line) { result == :end(:complete) }

  // Cartons are diverted only at a standstill. From there, every move keeps to the best route, and
  // the run is given up only if there's none.
  claim if result is :start(move) and move.action is :divert { is_at_standstill(jobs) }
  claim if is_at_standstill(jobs) and jam.best_diversion(jobs.line) is some(best) {
    match result {
      :start(move) => is_along(jobs.line, best.route, move)
      :wait => not conditions.is_loop_carton_back
      :end(_) => false
    }
  }

  claim if is_stuck(jobs.line) and jobs.is_busy(:conveyor) { result == :wait }

  // The line never stands idle while a robot could pick, or when it has nothing to wait for.
  claim if jobs.underway.is_empty() and not is_stuck(jobs.line) {
    result is :start(move) and move.action is :pick(_, _)
  }

  claim if result == :wait and jobs.underway.is_empty() {
    is_waiting_for_scanner(jobs.line, conditions.are_more_coming)
      or (jobs.line.recirculation.cartons.size > 0 and not conditions.is_loop_carton_back)
  }

  claim if is_at_standstill(jobs) and jam.best_diversion(jobs.line) is none {
    conditions.are_more_coming or result is :end(_)
  }

  // A pick that can start comes before any other move, and is of the carton with the lowest number.
  // The robot with more left to stack goes first, or robot a if they're level.
  claim every pick: Move {
    if pick.action is :pick(robot, _) and jobs.can_start(pick) {
      result is :start(move)
        and move.action is :pick(chosen, _)
        and if chosen == robot {
          move.carton.number <= pick.carton.number
        } else {
          goes_before(jobs.line, chosen, robot)
        }
    }
  }

  // A robot never takes a carton that the other is free to stack, if the other has more to do.
  claim if result is :start(move) and move.action is :pick(chosen, _) {
    every other: Robot {
      if not jobs.is_busy(:robot(other))
          and jobs.line.pallet(other).needed() == move.carton.product {
        left_to_stack(jobs.line, other) <= left_to_stack(jobs.line, chosen)
      }
    }
  }

  claim if result is :start(move) { is_harmless(jobs.line, move) }
  claim if result is :start(move) and move.action == :feed(:recirculation) {
    conditions.is_loop_carton_back
  }

  if next_pick(jobs) is some(pick) {
    // The other robot could have been sent for the same carton, if it's free and needs it.
    prove every other: Robot {
      pallet = jobs.line.pallet(other)
      if not jobs.is_busy(:robot(other)) and pallet.needed() == pick.carton.product {
        jobs.can_start(Move { ..pick, action: :pick(other, pallet.cartons.size) })
      }
    }

    return :start(pick)
  }

  if jobs.is_busy(:conveyor) { return :wait }
  if jobs.underway.is_empty() { return when_idle(jobs.line, conditions) }

  if conditions.is_loop_carton_back and feed_ahead(jobs.line, :recirculation) is some(feed) {
    return :start(feed)
  }

  :start(feed_ahead(jobs.line, :infeed) else return :wait)
}

// The robot with more left to stack chooses first, so that neither runs ahead while the other's
// cartons fill the line. A busy robot has no pick, so it never holds up the other.
fn next_pick(jobs: Jobs) -> Move? {
  if jobs.line.pallet_b.left() > jobs.line.pallet_a.left() {
    pick_for(jobs, :b) else pick_for(jobs, :a)
  } else {
    pick_for(jobs, :a) else pick_for(jobs, :b)
  }
}

// Taking a later carton of the same product would leave the earlier one in the way.
fn pick_for(jobs: Jobs, robot: Robot) -> Move? {
  claim if result is some(move) {
    move.action is :pick(chosen, _) and chosen == robot and jobs.can_start(move)
  }

  claim every pick: Move {
    if pick.action is :pick(other, _) and other == robot and jobs.can_start(pick) {
      result is some(move) and move.carton.number <= pick.carton.number
    }
  }

  claim if result is none and jobs.underway.is_empty() {
    every queue in jobs.line.lanes {
      if queue.cartons.first() is some(front) { jobs.line.pallet(robot).needed() != front.product }
    }
  }

  position = jobs.line.pallet(robot).cartons.size
  var best: Move? = none
  for lane, queue in jobs.line.lanes {
    carton = queue.cartons.first() else continue
    if best is some(so_far) and so_far.carton.number <= carton.number { continue }
    move = Move { action: :pick(robot, position), carton, lane }
    if jobs.can_start(move) { best = move }
  }

  best
}

// Lets a carton in before it's needed, if that buries nothing. The last free place is never given
// away, since nothing could circulate without it.
fn feed_ahead(line: Line, source: Source) -> Move? {
  carton = try line.waiting(source).first()
  if source == :infeed and line.room_in_lanes() + line.recirculation.room() <= 1 { return none }
  if not is_wanted(line, carton) or not is_next_to_enter(line, source, carton) { return none }
  Move { action: :feed(source), carton, lane: try lane_in_order(line, carton) }
}

fn when_idle(line: Line, conditions: Conditions) -> Decision {
  proved require is_stuck(line)

  if line.is_complete() { return :end(:complete) }
  if jam.best_diversion(line) is some(diversion) {
    return follow(line, diversion.route, conditions)
  }

  proof endings.scanned_cartons_come_first(line)
  if has_needed_carton(line) { return :end(:jammed) }
  if not conditions.are_more_coming { return :end(:short) }

  // The scanner may not see a needed carton until those ahead of it have been let in.
  diversion = jam.best_diversion_for_unscanned(line) else return :end(:jammed)
  if line.infeed.is_empty() { :wait } else { follow(line, diversion.route, conditions) }
}

fn follow(line: Line, route: Route, conditions: Conditions) -> Decision {
  proved require can_follow(line, route) and has_move(line, route)

  move = jam.next_move(line, route)
  if move.action == :feed(:recirculation) and not conditions.is_loop_carton_back { return :wait }
  :start(move)
}

fn has_needed_carton(line: Line) -> Bool {
  claim result == has_needed_left(line)

  line.infeed.any(carton => jam.is_needed(line, carton))
    or line.recirculation.cartons.any(carton => jam.is_needed(line, carton))
    or line.lanes.any(lane => lane.cartons.any(carton => jam.is_needed(line, carton)))
}
