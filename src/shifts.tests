// Runs the real main for a whole batch, against equipment that's slow and loses messages.
import json
import random
import server/scenarios {
  DiskFault, power_loss, read_file_bytes, run_command, set_disk_fault, wait,
}
import ./listings { listed_cartons, place_on }
import ./plant { Plant, Setup }
import ./sessions { Session, with_plan }

fn random_layers(edit rng: random.Rng) -> List<List<Text>> {
  List.filled_by(rng.below(3), _ => List.filled_by(1 + rng.below(3), _ => "p{rng.below(5)}"))
}

// The batch has all that the pallets need and a few spare cartons, in any order.
fn random_setup(edit rng: random.Rng) -> Setup {
  pallets: List<List<List<Text>>> = [random_layers(edit rng), random_layers(edit rng)]
  var batch = pallets.flat_map(layers => layers.flat_map(layer => layer))
  for _ in 0..rng.below(3) { batch.push("p{rng.below(7)}") }
  rng.shuffle(edit batch)
  Setup {
    lane_capacities: List.filled_by(1 + rng.below(3), _ => 1 + rng.below(3)),
    loop_capacity: 1 + rng.below(4),
    pallets,
    batch,
    scanner_reach: [1, 3, 100][rng.below(3)],
    loss_percent: [0, 10, 30][rng.below(3)],
    knows_batch_size: rng.below(2) == 0,
  }
}

fn plan_file(setup: Setup) -> Text {
  travel_ms = plant.tick.ms() * plant.ticks_around_loop
  """
    \{
      "lanes": {json.encode(setup.lane_capacities)},
      "recirculation": \{"capacity": {setup.loop_capacity}, "travel_ms": {travel_ms}},
      "pallets": \{"a": {json.encode(setup.pallets[0])}, "b": {json.encode(setup.pallets[1])}}
    }
    """
}

fn listing(setup: Setup, cartons: [Int]) -> Text {
  if cartons.is_empty() { return "empty" }
  cartons.map(carton => "{carton} {setup.batch[carton - 1]}").join(", ")
}

// The report has to put each carton where it really is.
fn check_report(setup: Setup, floor: Plant, report: Str) {
  expect floor.working.is_empty()
  for robot, name in ["a", "b"] {
    progress = if floor.next_on(robot) is some((_, _, next)) { "needs {next}" } else { "complete" }
    expect report.contains("pallet {name} ({progress}): {listing(setup, floor.stacked[robot])}\n")
  }

  for index, lane in floor.lanes {
    expect report.contains("lane {index + 1}: {listing(setup, lane)}\n")
  }

  expect report.contains("loop: {listing(setup, floor.circling)}\n")
  expect report.contains("diversions: {floor.diversions}\n")
  if floor.lifted.is_empty() {
    expect not report.contains("lifted: ")
  } else {
    expect report.contains("lifted: {listing(setup, floor.lifted.sorted())}\n")
  }

  // The last cartons may not have been scanned, but any that were acknowledged have.
  expect any last in max(floor.fed, floor.seen)..=setup.batch.size {
    waiting = List.filled_by(last - floor.fed, index => floor.fed + index + 1)
    report.contains("infeed: {listing(setup, waiting)}\n")
  }
}

fn unconfirmed_commands(report: Str) -> List<Text> {
  report.lines().filter_map(line => line.strip_prefix("  ")).map(command => copy command)
}

// The report has to list each carton once. Those in the commands that it gives are marked, and all
// the others have to be where they really are.
fn check_report_in_doubt(floor: Plant, report: Str) {
  for line in report.lines().filter(line => line.contains(": ") and place_on(line) is none) {
    expect line.cut_text(": ").0 is "unconfirmed" | "unscanned" | "diversions"
  }

  in_doubt = unconfirmed_commands(report).map(command => copy command.words().list()[3])
  listed = listed_cartons(report)
  for carton in listed {
    is_in_doubt = in_doubt.has("{carton.number()}")
    expect carton.entry.ends_with(" (unconfirmed)") == is_in_doubt
    expect is_in_doubt or carton.place == floor.place_of(carton.number())
  }

  numbers = listed.map(carton => carton.number())
  expect numbers.sorted() == List.filled_by(listed.size, index => index + 1)
  expect listed.size >= max(floor.fed, floor.seen) and not in_doubt.is_empty()
}

// How many cartons a report lists, or counts as unscanned.
fn cartons_in(report: Str) -> Int {
  unscanned = report.lines().filter_map(line => line.strip_prefix("unscanned: "))
  listed_cartons(report).size + unscanned.sum(count => count.to_int() else panic("a count"))
}

fn job_numbers(output: Str) -> Set<Text> {
  commands = output.lines().filter(line => not line.starts_with("seen"))
  Set.of(commands.map(line => copy line.words().list()[1]))
}

// Each repeat that's logged was sent, and each that was sent is logged.
fn check_log_of_repeats(output: Str, log: Str) {
  var sent = Set<Text>(), repeats = List<Text>()
  for line in output.lines().filter(line => not line.starts_with("seen")) {
    job = line.words().list()[1]
    if not sent.add(job) { repeats.push("move {job} isn't confirmed, so asking again") }
  }

  expect log.lines().filter(line => line.starts_with("move ")).join("\n") == repeats.join("\n")
}

const attempts = 100

// The equipment works for one tick, even if the run has ended, and hears all that the run has sent.
fn pass_tick(edit floor: Plant, edit session: Session) {
  arriving = floor.advance()
  if session.process.exit_code() is none { session.process.type_text(arriving) }
  for line in session.output_after(plant.tick).lines() { floor.hear(line) }
}

// What may happen partway through a batch.
type Upset = stop_line | signal | end_of_input | closed_output | silence(device: Text)

// If the upset halts the run, returns the numbers of the jobs that had been sent by then.
fn cause(upset: Upset, edit floor: Plant, session: Session) -> Set<Text>? {
  process = session.process
  match upset {
    :stop_line => process.type_text("stop\n")
    :signal => process.signal(:term)
    :end_of_input => {
      process.close_input()
      expect process.wait_for_exit(plant.tick) is not none
    }
    :closed_output => process.close_output()
    :silence(device) => floor.silent_device = device
  }

  wait(1ms)
  if upset is :silence(_) { return none }
  sent = job_numbers(process.stdout())

  // A run with nothing underway is exiting, and wouldn't read the next tick's messages.
  wait(plant.tick)
  sent
}

// All that a run wrote, and the jobs that it had sent when an upset halted it.
data Transcript { output: Text, log: Text, jobs_at_halt: Set<Text>? }

fn drive_to_end(edit floor: Plant, upset: Upset?, at_tick: Int) -> Transcript {
  var session = Session("plan --timeout 500ms --attempts {attempts}")
  wait(plant.tick)  // The run begins once the plan has been read.
  var ticks = 0, jobs_at_halt: Set<Text>? = none
  while session.process.exit_code() is none {
    ticks += 1
    expect ticks < 10_000
    if ticks == at_tick and upset is some(kind) {
      jobs_at_halt = cause(kind, edit floor, session)
    } else {
      pass_tick(edit floor, edit session)
    }
  }

  Transcript { output: session.process.stdout(), log: session.process.stderr(), jobs_at_halt }
}

// The log without its lines about repeats and failed writes.
fn Transcript.report(self) -> Text {
  @log.lines()
    .filter(line => not line.starts_with("move ") and not line.starts_with("can't write "))
    .map(line => "{line}\n")
    .join("")
}

fn Transcript.outcome(self) -> Text { copy @report().cut(':').0 }

fn check_shift(run: Transcript, edit floor: Plant, upset: Upset?) {
  if run.jobs_at_halt is some(jobs) { expect job_numbers(run.output) == jobs }
  check_log_of_repeats(run.output, run.log)
  report = run.report()
  if floor.is_end_delivered { expect cartons_in(report) == floor.setup.batch.size }
  if run.outcome() == "unconfirmed" {
    while not floor.working.is_empty() { _ = floor.advance() }
    check_report_in_doubt(floor, report)

    // Only the silent device's move is given up, and only after all its attempts.
    if upset is some(:silence(device)) {
      [command] = unconfirmed_commands(report) else panic("a device has one move")
      expect plant.device_of(command.words().map(word => copy word)) == device
      expect run.output.lines().count(line => line == command) == attempts
    }
  } else {
    check_report(floor.setup, floor, report)
    expect (run.outcome() == "complete") == (floor.next_on(0) is none and floor.next_on(1) is none)
  }
}

// The first word of a batch's outcome, and how many diversions the conveyor made.
data Shift { outcome: Text, diversions: Int }

fn run_shift(setup: Setup, seed: u64, upset: Upset? = none, at_tick: Int = 0) -> Shift {
  var outcome = "", diversions = 0
  with_plan(plan_file(setup), () => {
    var floor = Plant(setup, seed)
    run = drive_to_end(edit floor, upset, at_tick)
    outcome = run.outcome()
    diversions = floor.diversions
    check_shift(run, edit floor, upset)
  })

  Shift { outcome, diversions }
}

test "with a long enough loop, every batch is stacked" (seed: u64) with scenarios {
  var rng = random.new(seed)
  setup = Setup { ..random_setup(edit rng), loop_capacity: 15 }
  expect run_shift(setup, seed).outcome == "complete"
}

test "a long batch is stacked, though the scanner sees little of it at once" with scenarios {
  var rng = random.new(1)
  layers = List.filled_by(10, _ => List.filled_by(3, _ => "p{rng.below(5)}"))
  var batch = (layers + layers).flat_map(layer => layer)
  rng.shuffle(edit batch)
  setup = Setup {
    lane_capacities: [3, 2, 3],
    loop_capacity: 60,
    pallets: [layers, layers.reversed()],
    batch,
    scanner_reach: 3,
    loss_percent: 10,
  }

  expect run_shift(setup, 1).outcome == "complete"
}

test "a tight line only jams if it can't hold the batch" (seed: u64) with scenarios {
  var rng = random.new(seed)
  setup = random_setup(edit rng)
  outcome = run_shift(setup, seed).outcome
  is_too_small = setup.lane_capacities.sum() + setup.loop_capacity <= setup.batch.size
  expect outcome == "complete" or (outcome == "jammed" and is_too_small)
}

test "a stop at any moment leaves every carton accounted for" (seed: u64) with scenarios {
  var rng = random.new(seed)
  setup = Setup { ..random_setup(edit rng), loop_capacity: 15 }
  shift = run_shift(setup, seed, each(Upset.stop_line, :signal), at_tick: 1 + rng.below(80))
  expect shift.outcome is "stopped" | "complete"
}

test "input that ends at any moment leaves every carton accounted for" (seed: u64) with scenarios {
  var rng = random.new(seed)
  setup = Setup { ..random_setup(edit rng), loop_capacity: 15 }
  shift = run_shift(setup, seed, :end_of_input, at_tick: 1 + rng.below(80))
  expect shift.outcome is "unconfirmed" | "disconnected" | "complete"
}

test "output that fails at any moment leaves every carton accounted for" (seed: u64)
    with scenarios {
  var rng = random.new(seed)
  setup = Setup { ..random_setup(edit rng), loop_capacity: 15 }
  shift = run_shift(setup, seed, :closed_output, at_tick: 1 + rng.below(80))
  expect shift.outcome is "unconfirmed" | "disconnected" | "complete"
}

test "a device that falls silent leaves only its own carton in doubt" (seed: u64) with scenarios {
  var rng = random.new(seed)
  setup = Setup { ..random_setup(edit rng), loop_capacity: 15 }
  devices: List<Text> = ["a", "b", "conveyor"]
  shift = run_shift(setup, seed, :silence(devices[rng.below(3)]), at_tick: 1 + rng.below(40))
  expect shift.outcome is "unconfirmed" | "complete"
}

test "a carton that comes early isn't called back only to be sent around again" with scenarios {
  order = List.filled_by(20, index => "p{index}")
  setup = Setup {
    lane_capacities: [2],
    loop_capacity: 3,
    pallets: [[order], []],
    batch: order[19..] + order[..19],
    scanner_reach: 100,
    loss_percent: 0,
  }

  expect run_shift(setup, 1) == Shift { outcome: "complete", diversions: 1 }
}

// Whatever the line and the timing, it can wait on the loop while the others go straight through.
test "one carton that comes early costs at most one diversion" (seed: u64) with scenarios {
  var rng = random.new(seed), orders: List<List<Text>> = [[], []]
  var batch = List.filled_by(2 + rng.below(12), index => "p{index}")
  for product in batch { orders[rng.below(2)].push(product) }
  from = 1 + rng.below(batch.size - 1)
  early = batch.remove(from)
  batch.insert(rng.below(from), early)

  pallets = orders.map(order => order.map(product => List.filled(1, product)))
  shift = run_shift(Setup { ..random_setup(edit rng), pallets, batch }, seed)
  expect shift.outcome == "complete" and shift.diversions <= 1
}

test "a batch in one pallet's exact order is never diverted, whatever the timing" (seed: u64)
    with scenarios {
  var rng = random.new(seed), pallets: List<List<List<Text>>> = [[], []]
  batch = List.filled_by(1 + rng.below(30), _ => "p{rng.below(3)}")
  pallets[rng.below(2)].push(batch)
  lane_capacities = List.filled_by(1 + rng.below(4), _ => 1 + rng.below(6))
  setup = Setup {
    ..random_setup(edit rng),
    lane_capacities,
    pallets,
    batch,
    pick_slowdown: 1 + rng.below(4),
  }

  expect run_shift(setup, seed) == Shift { outcome: "complete", diversions: 0 }
}

// A batch that's worked by one run after another, on the same equipment and the same state file.
type Relay { floor: Plant, session: Session, is_resumed: Bool = false }

const with_state = "plan --timeout 500ms --attempts {attempts} --state run"

fn Relay.new(setup: Setup, seed: u64) -> Relay {
  Relay { floor: Plant(setup, seed), session: Session(with_state) }
}

fn Relay.start_again(edit self) {
  @is_resumed = read_file_bytes("run") is not none
  @session = Session(with_state)
}

// A run that isn't refused says how it starts before it logs or sends anything else.
fn Relay.check_opening(self) {
  log = @session.process.stderr()
  if @session.process.exit_code() == 2 or (log == "" and @session.process.stdout() == "") { return }
  if Stderr.write returned :failed(_) { return }  // A simulation may have lost that line.
  expect log.starts_with(if @is_resumed { "resumed run: " } else { "new run: " })
}

fn Relay.is_over(self) -> Bool { @session.process.exit_code() is some(0 | 1) }

// Lets one tick pass, and resumes a run that has ended too soon. The equipment goes on meanwhile.
fn Relay.advance(edit self) {
  has_ended = @session.process.exit_code() is not none
  pass_tick(edit @floor, edit @session)
  @check_opening()

  if has_ended and not @is_over() {
    // Only a disk that fails is a reason to refuse a start.
    log = @session.process.stderr()
    is_disk_at_fault = log.contains("can't be written: ") or log.contains(`the plan: "plan": `)
    expect @session.process.exit_code() != 2 or is_disk_at_fault
    @start_again()
  }
}

// Works the batch to its end, and returns the report of one more run, which only has what was
// saved.
fn Relay.finish(edit self, setup: Setup) -> Text {
  var ticks = 0
  while not @is_over() {
    ticks += 1
    expect ticks < 10_000
    @advance()
  }

  power_loss()
  again = run_command(with_state)
  expect again.exit_code == 0 and again.stdout == ""
  (opening, some(report)) = again.stderr.cut('\n') else panic("it has a report")
  expect opening == "resumed run: already complete, so nothing is moved"
  check_report(setup, @floor, report)
  report
}

// With a slow disk, runs often end in the middle of a save.
test "a batch is stacked, however often and however its runs are cut off" (seed: u64)
    with scenarios {
  var rng = random.new(seed)
  setup = Setup { ..random_setup(edit rng), loop_capacity: 15 }
  with_plan(plan_file(setup), () => {
    var relay = Relay(setup, seed)
    for _ in 0..12 {
      fault = [DiskFault.ok, :slow(70ms), :slow(130ms), :full, :error_after(rng.below(12))]
      set_disk_fault(fault[rng.below(5)], optional: true)
      for _ in 0..1 + rng.below(20) { relay.advance() }
      if relay.session.process.exit_code() is not none { continue }
      match rng.below(4) {
        0 => relay.session.process.signal(:kill)
        1 => power_loss()
        2 => relay.session.process.signal(:term)
        else => relay.session.process.close_output()
      }
    }

    set_disk_fault(:ok)
    report = relay.finish(setup)
    expect report.starts_with("complete: ") and relay.session.process.stderr().ends_with(report)
  })
}

// Tells the saved run of these lifts, and makes them only if it accepts. Then it's resumed.
fn Relay.try_to_lift(edit self, cartons: [Int]) {
  options = cartons.map(carton => "--lift {carton}").join(" ")
  result = run_command("{with_state} {options} --more")
  is_refused = result.exit_code == 2
  expect result.stdout == "" and is_refused == result.stderr.contains("can't be lifted")

  // A run that was killed may also have a pick underway.
  if @session.process.exit_code() is some(0 | 4) {
    expect is_refused == @floor.would_leave_gap(cartons)
  }

  if not is_refused {
    @floor.lift_and_replace(cartons, unconfirmed_commands(result.stderr))

    // It was given no input, so its report lists just the cartons that it began with.
    (opening, some(report)) = result.stderr.cut('\n') else panic("it has a report")
    stacked = listed_cartons(report).count(carton => carton.place.starts_with("pallet "))
    scanned = cartons_in(report) + @floor.lifted.size
    expect opening == "resumed run: {scanned} scanned, {stacked} stacked"
  }

  @start_again()
}

test "a batch is stacked in order, whichever stacked cartons the operator tries to replace" (
  seed: u64,
) with scenarios {
  var rng = random.new(seed)
  setup = Setup { ..random_setup(edit rng), loop_capacity: 15 }
  with_plan(plan_file(setup), () => {
    var relay = Relay(setup, seed)
    for _ in 0..6 {
      for _ in 0..1 + rng.below(60) { relay.advance() }
      if relay.session.process.exit_code() is none {
        relay.session.process.signal(if rng.below(2) == 0 { :kill } else { :term })
      }

      while relay.session.process.exit_code() is none { relay.advance() }
      var cartons = relay.floor.stacked.flat_map(pallet => pallet.last_items(3))
      rng.shuffle(edit cartons)
      cartons.truncate(1 + rng.below(4))
      if not cartons.is_empty() { relay.try_to_lift(cartons) }
    }

    expect relay.finish(relay.floor.setup).starts_with("complete: ")
  })
}

test "a crash, a power cut or a disk error at any write loses nothing" with scenarios {
  setup = Setup {
    lane_capacities: [1],
    loop_capacity: 2,
    pallets: [[["x"]], [["y"]]],
    batch: ["s", "y", "x"],
    scanner_reach: 2,
    loss_percent: 0,
  }

  with_plan(plan_file(setup), () => {
    var relay = simulate(() => {
      var started = Relay(setup, 1)
      for _ in 0..60 { started.advance() }
      started
    })

    expect relay.finish(setup).starts_with("complete: ") and relay.floor.diversions == 1
  })
}
