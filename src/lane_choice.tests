import ./sample_lines { line_of, plan_of }

fn choice(lanes: [Str], arriving: Str, avoiding: Size? = none) -> Size? {
  line = line_of(plan_of([3, 3, 3], 1, "abcde", ""), lanes, infeed: arriving)
  best_lane(line, line.infeed[0], avoiding)
}

test "a carton joins those that are due just before it" {
  expect choice(["", "a", "b"], "c") == 2
  expect choice(["", "a", "d"], "c") == 1
  expect choice(["", "e", "d"], "c") == 0
  expect choice(["", "a", "b"], "c", avoiding: 2) == 1
}

test "a carton that has to be buried goes in the shortest lane" {
  expect choice(["de", "e", "d"], "a") == 1
}

test "a full lane is never chosen" {
  expect choice(["aab", "e", "aaa"], "c") == 1
  expect choice(["aab", "e", "aaa"], "c", avoiding: 1) is none
}
