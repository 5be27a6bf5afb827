import ./sample_lines { plan_of }

// A coordinator with a clock that the test moves.
type Run { plan: Plan, coordinator: Coordinator, now: MonotonicTime }

fn Run.new(take plan: Plan) -> Run {
  coordinator = Coordinator(plan, Patience { timeout: 10s, attempts: 2 })
  Run { plan, coordinator, now: Clock.monotonic() }
}

// Passes on these lines from the equipment, and returns the commands that follow.
fn Run.hear(edit self, lines: [Str]) -> List<Text> {
  for text in lines {
    message = messages.parse(text, @coordinator.jobs.line.scanned.size) else panic("a message")
    @coordinator.receive(message, @now)
  }

  sent = @coordinator.repeat_overdue(@now) + @coordinator.start_moves(@now)
  sent.map(job => messages.command(@plan, job))
}

fn Run.after(edit self, time: Duration) -> List<Text> {
  @now = @now + time
  @hear([])
}

fn Run.outcome(self) -> Outcome? { @coordinator.outcome(@now) }

// Passes on these lines, and then confirms every move at once, until no more start.
fn Run.work_through(edit self, lines: [Str]) {
  var sent = @hear(lines)
  while not sent.is_empty() {
    confirmations = sent.map(command => "done {command.words().list()[1]}")
    sent = @hear(confirmations.map(text => text[..]))
  }
}

fn Run.stacked_by(self, robot: plan.Robot) -> List<Int> {
  @coordinator.jobs.line.pallet(robot).cartons.map(carton => carton.number)
}

const pick_a = "pick 2 carton 1 lane 1 robot a layer 1 slot 1"
const pick_b = "pick 4 carton 2 lane 2 robot b layer 1 slot 1"

// Both robots are at work, and each has another carton to stack afterward.
fn both_picking() -> Run {
  var run = Run(plan_of([1, 1], 1, "xx", "yy"))
  expect run.hear(["carton 1 x", "carton 2 y"]) == ["feed 1 carton 1 lane 1"]
  expect run.hear(["done 1"]) == [pick_a, "feed 3 carton 2 lane 2"]
  expect run.after(1s).is_empty()
  expect run.hear(["done 3"]) == [pick_b]
  run
}

test "a missed confirmation repeats the same command, and places one carton" {
  var run = both_picking()
  expect run.after(9s) == [pick_a]
  expect run.hear(["done 2", "done 2", "done 99"]).is_empty()
  expect run.coordinator.jobs.line.pallet_a.cartons.size == 1
}

test "a stop lets the moves underway finish, and starts no others" {
  var run = both_picking()
  expect run.hear(["stop", "carton 3 x", "done 2"]).is_empty() and run.outcome() is none
  expect run.after(10s) == [pick_b]
  expect run.hear(["done 4"]).is_empty() and run.outcome() == :halted(:stopped)
}

test "a silent robot ends the run, once the other has had its time too" {
  var run = both_picking()
  expect run.after(9s) == [pick_a] and run.after(1s) == [pick_b]
  expect run.after(9s).is_empty() and run.outcome() is none
  expect run.hear(["carton 3 y", "done 4"]).is_empty() and run.outcome() == :unconfirmed
}

test "the run carries on if that robot answers in the meantime" {
  var run = both_picking()
  expect run.after(9s) == [pick_a] and run.after(1s) == [pick_b] and run.after(9s).is_empty()
  expect run.hear(["carton 3 x", "done 2"]) == ["feed 5 carton 3 lane 1"]
}

test "a diverted carton is called back when it has gone around" {
  var run = Run(plan_of([1], 2, "yx", "", travel_ms: 3000))
  expect run.hear(["carton 1 x", "carton 2 y", "end 2"]) == ["feed 1 carton 1 lane 1"]
  expect run.hear(["done 1"]) == ["divert 2 carton 1 lane 1"]
  expect run.hear(["done 2"]) == ["feed 3 carton 2 lane 1"]
  expect run.hear(["done 3"]) == ["pick 4 carton 2 lane 1 robot a layer 1 slot 1"]
  expect run.hear(["done 4"]).is_empty()
  expect run.coordinator.next_wakeup(run.now) == run.now + 3s
  expect run.after(3s) == ["recall 5 carton 1 lane 1"]
  expect run.hear(["done 5"]) == ["pick 6 carton 1 lane 1 robot a layer 1 slot 2"]

  // A stop that comes during the last move doesn't hide that the pallets are complete.
  expect run.hear(["stop", "done 6"]).is_empty() and run.outcome() == :ended(:complete)
}

test "a carton that's back but isn't needed is no reason to wake up" {
  var run = Run(plan_of([1], 2, "yz", "", travel_ms: 3000))
  expect run.hear(["carton 1 x", "carton 2 y"]) == ["feed 1 carton 1 lane 1"]
  expect run.hear(["done 1"]) == ["divert 2 carton 1 lane 1"]
  expect run.hear(["done 2"]) == ["feed 3 carton 2 lane 1"]
  expect run.after(3s).is_empty() and run.coordinator.next_wakeup(run.now) == run.now + 7s
}

test "a batch in stacking order doesn't jam because robot a took what b needed first" {
  var run = Run(plan_of([2], 2, "xz", "xyyyy"))
  run.work_through([
    "carton 1 x", "carton 2 y", "carton 3 y", "carton 4 y", "carton 5 y", "carton 6 x",
    "carton 7 z", "end 7",
  ])
  expect run.stacked_by(:a) == [6, 7] and run.stacked_by(:b) == [1, 2, 3, 4, 5]
  expect run.outcome() == :ended(:complete) and run.coordinator.diversions == 0
}

test "robots that are level leave the first choice to robot a" {
  var run = Run(plan_of([2], 2, "xz", "xy"))
  run.work_through(["carton 1 x", "carton 2 z", "carton 3 x", "carton 4 y", "end 4"])
  expect run.stacked_by(:a) == [1, 2] and run.stacked_by(:b) == [3, 4]
}

test "what's left to stack decides who gets a carton, and not the size of the pallet" {
  var run = Run(plan_of([2], 2, "pppx", "xy"))
  run.work_through(["carton 1 p", "carton 2 p", "carton 3 p"])
  run.work_through(["carton 4 x"])
  expect run.stacked_by(:a) == [1, 2, 3] and run.stacked_by(:b) == [4]
}

test "sharing doesn't look ahead, so a batch in stacking order can still jam" {
  var run = Run(plan_of([1], 1, "xzzz", "xyy"))
  run.work_through(["carton 1 x", "carton 2 y", "carton 3 y", "carton 4 x"])
  expect run.stacked_by(:a) == [1] and run.outcome() == :ended(:jammed)
}

// Passes on these lines, and then confirms each move once it has had its time, until no more start.
fn Run.work_at_pace(edit self, lines: [Str], pick_time: Int, conveyor_time: Int) {
  var sent = @hear(lines), working = List<(Int, Text)>(), time = 0
  loop {
    for command in sent {
      ends = time + if command.starts_with("pick") { pick_time } else { conveyor_time }
      working.push((ends, "done {command.words().list()[1]}"))
    }

    (ends, confirmation) = working.remove(working.find_min_by(work => work.0) else return)
    time = ends
    sent = @hear([confirmation])
  }
}

test "a batch in order isn't diverted because a later carton of a product is in a lower lane" {
  var run = Run(plan_of([4, 4], 4, "xxxxyzy", ""))
  run.work_at_pace(
    [
      "carton 1 x", "carton 2 x", "carton 3 x", "carton 4 x", "carton 5 y", "carton 6 z",
      "carton 7 y", "end 7",
    ],
    pick_time: 7,
    conveyor_time: 2,
  )
  expect run.stacked_by(:a) == [1, 2, 3, 4, 5, 6, 7]
  expect run.outcome() == :ended(:complete) and run.coordinator.diversions == 0
}

test "the scanner's reports count once each, and only in order" {
  var run = Run(plan_of([3], 1, "z", ""))
  _ = run.hear(["carton 1 x", "carton 3 z", "carton 1 x", "end 3"])
  expect run.coordinator.jobs.line.scanned.size == 1 and not run.coordinator.has_whole_batch()
  _ = run.hear(["carton 2 y", "carton 3 z", "end 3"])
  expect run.coordinator.has_whole_batch() and run.coordinator.halt is none
}

test "a scanner that contradicts itself halts the run" {
  var run = Run(plan_of([3], 1, "x", ""))
  reports = each("carton 1 y", "carton 0 x", "end 0", "end 2,end 3", "end 1,carton 2 x")
  expect run.hear(["carton 1 x"] + reports.split(',').list() + ["stop"]).is_empty()
  expect run.outcome() == :halted(:contradicted)
}

fn Run.resume_after(edit self, time: Duration) {
  @now = @now + time
  @coordinator = @coordinator.resume(Amendments {}, @now)
}

test "after a restart, a move that was underway counts as sent once, and a stop is forgotten" {
  var run = both_picking()
  expect run.hear(["stop"]).is_empty() and run.after(10s) == [pick_a, pick_b]
  run.resume_after(1h)
  expect run.after(9s).is_empty() and run.after(1s) == [pick_a, pick_b]
  expect run.hear(["carton 3 x", "done 2"]) == ["feed 5 carton 3 lane 1"]
}

test "after a restart, a carton on the loop gets its whole travel time again" {
  var run = Run(plan_of([1], 2, "yx", "", travel_ms: 3000))
  run.work_through(["carton 1 x", "carton 2 y", "end 2"])
  run.resume_after(1h)
  expect run.after(2999ms).is_empty() and run.after(1ms) == ["recall 5 carton 1 lane 1"]
}
