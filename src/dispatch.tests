import ./line { Action }
import ./plan { Product }
import ./sample_lines { line_of, make, move_of, plan_of }

const usual = Conditions { are_more_coming: true, is_loop_carton_back: true }
const batch_ended = Conditions { ..usual, are_more_coming: false }

// Starts all that can be started, and returns each move's action and lane.
fn start_all(edit jobs: Jobs, conditions: Conditions = usual) -> List<(Action, Size)> {
  var started = List<(Action, Size)>()
  while decide(jobs, conditions) is :start(move) {
    _ = jobs.start(move)
    started.push((move.action, move.lane))
  }

  started
}

test "both robots and the conveyor work at once" {
  var jobs = Jobs(line_of(plan_of([2, 2], 2, "ac", "b"), ["b", "a"], infeed: "c"))
  expect start_all(edit jobs) == [(:pick(:a, 0), 1), (:pick(:b, 0), 0), (:feed(:infeed), 0)]
}

test "robot a gets a carton that both need, if they're level" {
  var jobs = Jobs(line_of(plan_of([2], 2, "x", "x"), ["xx"]))
  expect start_all(edit jobs) == [(:pick(:a, 0), 0)]
}

test "a carton that both need goes to the robot with more cartons left, in however many layers" {
  var jobs = Jobs(line_of(plan_of([2], 2, "x/z", "xyy"), ["x"]))
  expect start_all(edit jobs) == [(:pick(:b, 0), 0)]

  jobs = Jobs(line_of(plan_of([2], 2, "xyy", "x/z"), ["x"]))
  expect start_all(edit jobs) == [(:pick(:a, 0), 0)]
}

test "the robot with more left chooses its lane first" {
  var jobs = Jobs(line_of(plan_of([1, 1, 1], 2, "x", "xy"), ["z", "x", "x"]))
  expect start_all(edit jobs) == [(:pick(:b, 0), 1), (:pick(:a, 0), 2)]
}

test "a free robot doesn't wait for a busy one that has more left" {
  var jobs = Jobs(line_of(plan_of([1, 1], 2, "x", "yxxx"), ["y", "x"]))
  _ = jobs.start(move_of(jobs.line, :pick(:b, 0), 0))
  expect start_all(edit jobs) == [(:pick(:a, 0), 1)]

  jobs = Jobs(line_of(plan_of([1, 1], 2, "yxxx", "x"), ["y", "x"]))
  _ = jobs.start(move_of(jobs.line, :pick(:a, 0), 0))
  expect start_all(edit jobs) == [(:pick(:b, 0), 1)]
}

test "a robot takes the lowest-numbered carton that the other hasn't been sent for, in any lane" {
  plan = plan_of([1, 1, 1, 1], 2, "x", "x")
  var jobs = Jobs(line_of(plan, ["y", "x", "x", "x"]))
  expect start_all(edit jobs) == [(:pick(:a, 0), 1), (:pick(:b, 0), 2)]

  var line = line_of(plan, infeed: "yxxx")
  for lane in [1, 3, 2, 0] { make(edit line, :feed(:infeed), lane) }
  jobs = Jobs(line)
  expect start_all(edit jobs) == [(:pick(:a, 0), 3), (:pick(:b, 0), 2)]
}

test "nothing is diverted until neither robot can proceed" {
  var jobs = Jobs(line_of(plan_of([2, 2], 2, "a", "b"), ["a", "xb"]))
  expect start_all(edit jobs) == [(:pick(:a, 0), 0)]
  _ = jobs.confirm(1)
  expect start_all(edit jobs) == [(:divert, 1)]
}

test "the last free place isn't given to a carton that can wait" {
  var jobs = Jobs(line_of(plan_of([3], 1, "abc", ""), ["ab"], recirculating: "x", infeed: "c"))
  expect start_all(edit jobs) == [(:pick(:a, 0), 0)]
}

test "a carton may come back from the loop to the last free place, since that frees another" {
  var jobs = Jobs(line_of(plan_of([3], 1, "abc", ""), ["ab"], recirculating: "c"))
  expect start_all(edit jobs) == [(:pick(:a, 0), 0), (:feed(:recirculation), 0)]
}

// The conveyor's move, if any, while robot a takes the "a" from a lane of its own.
fn fed_meanwhile(lane: Str, infeed: Str, recirculating: Str = "") -> Action? {
  var line = line_of(plan_of([1, 4], 4, "dabcd", ""), ["d", lane], recirculating)
  make(edit line, :pick(:a, 0), 0)
  line.scan("a")
  make(edit line, :feed(:infeed), 0)
  line.scan(Product(infeed))

  var jobs = Jobs(line)
  start_all(edit jobs).get(1)?.0
}

test "while a robot works, a carton is let in only behind those that are due no later" {
  expect fed_meanwhile("b", infeed: "c") == :feed(:infeed)
  expect fed_meanwhile("c", infeed: "c") == :feed(:infeed)
  expect fed_meanwhile("c", infeed: "b") is none
  expect fed_meanwhile("bd", infeed: "c") is none
  expect fed_meanwhile("", infeed: "x") is none
}

test "a product is due at its next place in the order, and not at one that's been filled" {
  expect fed_meanwhile("c", infeed: "d") == :feed(:infeed)
  expect fed_meanwhile("d", infeed: "c") is none
}

test "while a robot works, the loop goes before the infeed only if it has what the lanes lack" {
  expect fed_meanwhile("b", infeed: "c", recirculating: "c") == :feed(:recirculation)
  expect fed_meanwhile("b", infeed: "d", recirculating: "dc") == :feed(:recirculation)
  expect fed_meanwhile("c", infeed: "c", recirculating: "b") is none
  expect fed_meanwhile("b", infeed: "d", recirculating: "d") == :feed(:infeed)
  expect fed_meanwhile("b", infeed: "c", recirculating: "b") == :feed(:infeed)
}

test "what one robot lacks is let in while the other works, from the loop or the infeed" {
  plan = plan_of([1, 1], 3, "ac", "b")
  var jobs = Jobs(line_of(plan, ["a"], recirculating: "b"))
  expect start_all(edit jobs) == [(:pick(:a, 0), 0), (:feed(:recirculation), 1)]

  jobs = Jobs(line_of(plan, ["a"], recirculating: "xc", infeed: "b"))
  expect start_all(edit jobs) == [(:pick(:a, 0), 0), (:feed(:infeed), 1)]
}

test "a carton isn't called back before it has gone around the loop" {
  var jobs = Jobs(line_of(plan_of([2], 2, "a", ""), recirculating: "a"))
  expect decide(jobs, Conditions { ..usual, is_loop_carton_back: false }) == :wait
  expect start_all(edit jobs) == [(:feed(:recirculation), 0)]
}

test "room is made for cartons that hide the rest of the batch from the scanner" {
  jobs = Jobs(line_of(plan_of([2], 3, "a", ""), ["xx"], infeed: "x"))
  expect decide(jobs, usual) == :start(move_of(jobs.line, :divert, 0))
  expect decide(jobs, batch_ended) == :end(:short)
}

test "nothing is diverted for a carton that may never come" {
  expect decide(Jobs(line_of(plan_of([2], 3, "a", ""), ["xx"])), usual) == :wait
}

test "a jam that no diversion can clear ends the run" {
  plan = plan_of([2], 1, "a", "")
  expect decide(Jobs(line_of(plan, ["xx"], infeed: "a")), batch_ended) == :end(:jammed)
  expect decide(Jobs(line_of(plan, ["xa"], recirculating: "x")), batch_ended) == :end(:jammed)
  expect decide(Jobs(line_of(plan, ["xx"])), usual) == :end(:jammed)
}

test "spare cartons don't keep a run from being complete" {
  expect decide(Jobs(line_of(plan_of([2], 1, "", ""), ["x"], infeed: "y")), usual)
    == :end(:complete)
}

test "a batch is short only if no needed carton is left anywhere" {
  plan = plan_of([2], 1, each("a", "c"), each("a", "b"))
  line = match each(0, 1, 2) {
    0 => line_of(plan, ["xa"], recirculating: "x")
    1 => line_of(plan, ["xx"], recirculating: "a")
    else => line_of(plan, ["xx"], recirculating: "x", infeed: "xa")
  }

  is_needed = plan.order(:a) == ["a"] or plan.order(:b) == ["a"]
  expect decide(Jobs(line), batch_ended) == :end(if is_needed { :jammed } else { :short })
}
