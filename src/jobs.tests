import ./sample_lines { line_of, move_of, plan_of }

// Both robots need an x.
fn contested() -> Jobs { Jobs(line_of(plan_of([2, 1], 1, "xx", "x"), ["xx", "x"])) }

test "a carton that one robot was sent for is nobody else's" {
  var jobs = contested()
  _ = jobs.start(move_of(jobs.line, :pick(:a, 0), 0))
  expect not jobs.can_start(move_of(jobs.line, :pick(:b, 0), 0))
  expect not jobs.can_start(move_of(jobs.line, :divert, 0))
  expect not jobs.can_start(move_of(jobs.line, :pick(:a, 0), 1))
  expect jobs.can_start(move_of(jobs.line, :pick(:b, 0), 1))
}

test "a lane has no room until the pick from it is confirmed" {
  var jobs = contested()
  jobs.scan("y")
  pick = jobs.start(move_of(jobs.line, :pick(:a, 0), 1))
  expect not jobs.can_start(move_of(jobs.line, :feed(:infeed), 1))
  _ = jobs.confirm(pick.number)
  expect jobs.can_start(move_of(jobs.line, :feed(:infeed), 1))
}

test "a repeated confirmation isn't taken for the robot's next pick" {
  var jobs = contested()
  first = jobs.start(move_of(jobs.line, :pick(:a, 0), 0))
  expect jobs.confirm(first.number) == first
  second = jobs.start(move_of(jobs.line, :pick(:a, 1), 0))
  expect jobs.confirm(first.number) is none
  expect jobs.underway == [second] and jobs.line.pallet(:a).cartons.size == 1
}

test "confirmations come in any order, and each makes only its own move" {
  var jobs = contested()
  picks = [
    jobs.start(move_of(jobs.line, :pick(:a, 0), 0)),
    jobs.start(move_of(jobs.line, :pick(:b, 0), 1)),
  ]

  first = each(0, 1)
  expect jobs.confirm(picks[first].number) == picks[first] and jobs.underway == [picks[1 - first]]
  expect jobs.line.pallet(Robot.all[first]).cartons == [picks[first].move.carton]
  expect jobs.line.pallet(Robot.all[1 - first]).cartons.is_empty()
}
