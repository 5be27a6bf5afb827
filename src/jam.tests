import ./sample_lines { line_of, plan_of }

fn best(route: Route, count: Int) -> Diversion? { Diversion { route, count } }

test "the least buried carton is chosen, whichever robot needs it" {
  line = line_of(plan_of([4, 4], 3, "a", "b"), ["xxxa", "xxbx"])
  expect best_diversion(line) == best(Route { source: none, ahead: 2, lane: 1 }, 2)
}

test "a carton that can't enter is chosen if that's cheaper than digging" {
  line = line_of(plan_of([4, 2], 3, "a", "b"), ["xxxa", "xx"], infeed: "b")
  expect best_diversion(line) == best(Route { source: :infeed, ahead: 0, lane: 1 }, 2)
}

test "a tie goes to a lane, then the loop, then the infeed" {
  plan = plan_of([2, 1], 4, "a", "")
  expect best_diversion(line_of(plan, ["xa", "x"], "a", "a"))
    == best(Route { source: none, ahead: 1, lane: 0 }, 1)
  expect best_diversion(line_of(plan, ["xx", "x"], "a", "a"))
    == best(Route { source: :recirculation, ahead: 0, lane: 1 }, 1)
}

test "there's no diversion if the carton would take the last free place" {
  expect best_diversion(line_of(plan_of([2], 1, "a", ""), ["xx"], infeed: "a")) is none
}

test "on a full loop, the second needed carton can be cheaper than the first" {
  line = line_of(plan_of([3, 1], 2, "a", ""), ["xx", "x"], recirculating: "aa")
  expect best_diversion(line) == best(Route { source: :recirculation, ahead: 1, lane: 1 }, 1)
}

// Follows the best route, choosing afresh after each move, and returns the cartons diverted.
fn diverted_to_free(take line: Line) -> Set<Int> {
  var diverted = Set<Int>()
  while not line.lanes.any(lane => lane.cartons.first()?.product == "a") {
    diversion = best_diversion(line) else panic("the route was lost")
    move = next_move(line, diversion.route)
    expect line.allows(move)
    if move.action is :divert { expect diverted.add(move.carton.number) }
    line.apply(move)
  }

  diverted
}

test "a carton is dug out past a loop that's shorter than the lane" {
  line = line_of(plan_of([4], 1, "a", ""), ["xyza"])
  expect diverted_to_free(line) == Set.of([1, 2, 3])
}

// A slow model, which tries every sequence of conveyor moves. A carton is true if it's needed.
data World { infeed: List<Bool>, circling: List<Bool>, lanes: List<List<Bool>> }

fn after_feeds(world: World, capacities: [Int]) -> List<World> {
  var worlds = List<World>()
  for lane, capacity in capacities {
    if world.lanes[lane].size == capacity { continue }
    for is_from_infeed in [true, false] {
      var next = copy world
      edit source = if is_from_infeed { next.infeed } else { next.circling }
      if source.is_empty() { continue }
      next.lanes[lane].push(source.remove(0))
      worlds.push(next)
    }
  }

  worlds
}

fn after_diverts(world: World, loop_capacity: Int) -> List<World> {
  var worlds = List<World>()
  for lane, cartons in world.lanes {
    if cartons.is_empty() or world.circling.size == loop_capacity { continue }
    var next = copy world
    next.circling.push(next.lanes[lane].remove(0))
    worlds.push(next)
  }

  worlds
}

fn fewest_by_search(start: World, capacities: [Int], loop_capacity: Int) -> Int? {
  var seen = Set<World>(), pending: List<World> = [start], diversions = 0
  while not pending.is_empty() {
    var after_one_more = List<World>()
    while pending.pop() is some(world) {
      if not seen.add(world) { continue }
      if world.lanes.any(lane => lane.first() == true) { return diversions }
      pending.append(after_feeds(world, capacities))
      after_one_more.append(after_diverts(world, loop_capacity))
    }

    pending = after_one_more
    diversions += 1
  }

  none
}

// Robot a needs an "a", and nobody needs an "x".
fn check_against_search(capacities: [Int], loop_capacity: Int, queues: [Text]) {
  flags = queues.map(letters => letters.bytes.map(letter => letter == 'a'))
  world = World { infeed: flags[0], circling: flags[1], lanes: copy flags[2..] }
  fewest = fewest_by_search(world, capacities, loop_capacity)

  plan = plan_of(capacities, loop_capacity, "a", "")
  line = line_of(plan, queues[2..].map(letters => letters[..]), queues[1], queues[0])
  expect best_diversion(line)?.count == fewest
  if fewest is some(count) { expect diverted_to_free(line).size == count }
}

// Checks each way of filling the remaining queues, with one needed carton or none.
fn check_every_filling(capacities: [Int], loop_capacity: Int, queues: List<Text>) {
  limit = ([4, loop_capacity] + capacities).get(queues.size)
    else return check_against_search(capacities, loop_capacity, queues)

  for size in 0..=limit {
    check_every_filling(capacities, loop_capacity, queues + ["x".repeat(size)])
    if queues.any(letters => letters.has('a')) { continue }
    for ahead in 0..size {
      letters = "x".repeat(ahead) + "a" + "x".repeat(size - ahead - 1)
      check_every_filling(capacities, loop_capacity, queues + [letters])
    }
  }
}

test "agrees with a search on every small line" {
  shapes: List<List<Int>> = [[1], [3], [1, 1], [1, 3], [2, 2], [3, 2], [2, 1, 2]]
  check_every_filling(shapes[each(0..shapes.size)], each(1..=3), [])
}

type Small = Int where 1 <= it <= 4
type Letter = x | y | z | a
data Filling { capacity: Small, letters: List<Letter> }
type Lanes = List<Filling> where 1 <= it.size <= 3

fn Filling.text(self) -> Text {
  @letters.first_items(@capacity).map(letter => if letter == :a { "a" } else { "x" }).join("")
}

test "agrees with a search when several cartons would do" (
  infeed: Filling,
  circling: Filling,
  lanes: Lanes,
) {
  queues = [infeed.text(), circling.text()] + lanes.map(lane => lane.text())
  check_against_search(lanes.map(lane => Int(lane.capacity)), circling.capacity, queues)
}
