import ./sample_lines { line_of, make, move_of, plan_of }

fn numbers(cartons: [Carton]) -> List<Int> { cartons.map(carton => carton.number) }
fn can(line: Line, action: Action, lane: Size) -> Bool { line.allows(move_of(line, action, lane)) }

test "a diverted carton comes back behind the others" {
  var line = line_of(plan_of([2], 1, "yx", ""), ["xy"])
  make(edit line, :divert, 0)
  expect numbers(line.recirculation.cartons) == [1]
  make(edit line, :feed(:recirculation), 0)
  expect numbers(line.lanes[0].cartons) == [2, 1]
  make(edit line, :pick(:a, 0), 0)
  make(edit line, :pick(:a, 1), 0)
  expect numbers(line.pallet(:a).cartons) == [2, 1] and line.pallet(:a).needed() is none
}

test "a full lane or loop takes no more" {
  line = line_of(plan_of([1, 2], 1, "", ""), ["x", "y"], recirculating: "z", infeed: "w")
  expect not can(line, :feed(:infeed), 0) and not can(line, :feed(:recirculation), 0)
  expect can(line, :feed(:infeed), 1) and can(line, :feed(:recirculation), 1)
  expect not can(line, :divert, 0)
}

test "a robot only takes a front carton, for the next position in its order" {
  line = line_of(plan_of([2, 2], 1, "xx", "y"), ["xx", "zy"])
  expect can(line, :pick(:a, 0), 0)
  expect not can(line, :pick(:a, 1), 0)
  expect not can(line, :pick(:b, 0), 0)
  expect not line.allows(Move { action: :pick(:b, 0), carton: line.lanes[1].cartons[1], lane: 1 })
}

test "those behind a lifted carton close up, wherever it was" {
  var line = line_of(plan_of([3], 3, "", ""), ["xxx"], recirculating: "xxx", infeed: "xxx")
  for number in [8, 1, 5] { line.lift_off_conveyor(line.scanned[number - 1]) }
  expect numbers(line.recirculation.cartons) == [2, 3] and numbers(line.lanes[0].cartons) == [4, 6]
  expect numbers(line.infeed) == [7, 9] and numbers(line.lifted) == [8, 1, 5]
}
