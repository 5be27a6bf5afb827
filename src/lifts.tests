import ./sample_lines { line_of, make, move_of, plan_of }

// Robot a has stacked cartons 1 to 3, and robot b carton 4. Carton 5, which a needs, is in the
// lane.
fn half_stacked() -> Jobs {
  var line = line_of(plan_of([5], 1, "xy/zx", "x"), ["xyzxx"])
  for position in 0..3 { make(edit line, :pick(:a, position), 0) }
  make(edit line, :pick(:b, 0), 0)
  Jobs(line)
}

fn obstacle_to(take jobs: Jobs, numbers: [Int]) -> CantLift? {
  jobs.lift(numbers) catch e { return e }
  none
}

test "a pallet's last cartons are lifted in any order, and it needs the first of them again" {
  var jobs = half_stacked()
  orders: List<List<Int>> = [[2, 3], [3, 2], [2, 3, 2, 3]]
  jobs.lift(orders[each(0..3)])
  pallet = jobs.line.pallet(:a)
  expect pallet.cartons == jobs.line.scanned[..1] and pallet.needed() == "y" and pallet.left() == 3
  expect jobs.line.lifted.map(carton => carton.number).sorted() == [2, 3]
}

test "a carton isn't lifted from under or between those that stay" {
  expect obstacle_to(half_stacked(), [2]) == CantLift { carton: 2, obstacle: :covered }
  expect obstacle_to(half_stacked(), [3, 1]) == CantLift { carton: 1, obstacle: :covered }
  expect obstacle_to(half_stacked(), [2, 1, 4]) == CantLift { carton: 2, obstacle: :covered }
}

test "a pick that's underway holds only its own pallet's cartons" {
  var jobs = half_stacked()
  pick = jobs.start(move_of(jobs.line, :pick(:a, 3), 0))
  expect obstacle_to(jobs, [3]) == CantLift { carton: 3, obstacle: :stacking }
  expect obstacle_to(jobs, [5, 3]) == CantLift { carton: 5, obstacle: :moving }
  jobs.lift([4])
  expect jobs.confirm(pick.number) == pick
  expect obstacle_to(jobs, [3, 5]) is none
}
