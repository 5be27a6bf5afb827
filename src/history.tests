import ./sample_lines { plan_of }

const patience = Patience { timeout: 10s, attempts: 2 }

fn small_plan() -> Plan { plan_of([2], 2, "xy", "y") }

// There are few of each, so that reports often repeat or clash.
type Number = Int where 0 <= it <= 4
type Label = x | y | z

type Step =
  | next_carton(Label)
  | carton(Number, Label)
  | two_words(Number)
  | end(Number)
  | done(Number)
  | stop
  | restart
  | lift(Number)
  | lift_two(Number, Number)
  | more

fn expect_same_record(run: Coordinator, other: Coordinator) {
  (line, other_line) = (run.jobs.line, other.jobs.line)
  expect line.scanned == other_line.scanned and line.infeed == other_line.infeed
  expect line.lanes == other_line.lanes and line.recirculation == other_line.recirculation
  expect line.pallet_a == other_line.pallet_a and line.pallet_b == other_line.pallet_b
  expect line.lifted == other_line.lifted
  expect run.jobs.underway == other.jobs.underway and run.jobs.started == other.jobs.started
  expect run.batch_size == other.batch_size
  expect run.disagreements.keys() == other.disagreements.keys()
  expect run.diversions == other.diversions
}

test "a replay gives back the record, whatever was heard and however often it was resumed" (
  steps: List<Step>,
) {
  now = Clock.monotonic()
  var run = Coordinator(small_plan(), patience), saved = bytes.encode(Entry.began(small_plan()))
  for step in steps {
    message: Message? = match step {
      :next_carton(label) => :carton(run.jobs.line.scanned.size + 1, "{label.name}")
      :carton(number, label) => :carton(number, "{label.name}")
      :two_words(number) => :carton(number, "x y")
      :end(total) => :end(total)
      :done(index) => :done(run.jobs.underway.get(index % 2)?.number else index)
      :stop => :stop
      :restart | :lift(_) | :lift_two(_, _) | :more => none
    }

    if message is some(heard) {
      if run.receive(heard, now) { bytes.encode_to(Entry.heard(heard), edit saved) }
    } else {
      lifted: List<Int> = match step {
        :lift(number) => [number]
        :lift_two(first, second) => [first, second]
        else => []
      }

      amendments = Amendments { lifted, has_more: step is :more }
      run = run.resume(amendments, now) catch _ { continue }
      bytes.encode_to(Entry.resumed(amendments), edit saved)
      expect run.halt == if run.disagreements.is_empty() { none } else { :contradicted }
    }

    bytes.encode_to(Entry.started(run.start_moves(now).map(job => job.move)), edit saved)
    entries = decode(saved) else panic("entries")
    expect_same_record(replay(entries, small_plan(), patience, now), run)
  }
}

test "entries that no run could have saved are refused" {
  move = Move { action: :feed(:infeed), carton: line.Carton { number: 1, product: "x" }, lane: 0 }
  began = Entry.began(small_plan())
  entries: List<Entry> = match each(0..6) {
    0 => []
    1 => [began, began]
    2 => [began, :heard(:done(1))]
    3 => [began, :started([move])]
    4 => [began, :resumed(Amendments { lifted: [1] })]
    else => [began, :heard(:carton(1, "x")), :heard(:carton(1, "y")), :started([move])]
  }

  expect replay(entries, small_plan(), patience, Clock.monotonic()) fails Mismatch.impossible
}

test "a run isn't replayed under another plan, even one with the same order" {
  other = plan_of([2], 2, "x/y", "y")
  expect replay([:began(other)], small_plan(), patience, Clock.monotonic()) fails :other_plan
}
