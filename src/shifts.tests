// Runs the real main for a whole batch, against equipment that's slow and loses messages.
import json
import random
import server/scenarios { start_command, wait }
import ./main as program
import ./plant { Plant, Setup }

fn random_layers(edit rng: random.Rng) -> List<List<Text>> {
  List.filled_by(rng.below(3), _ => List.filled_by(1 + rng.below(3), _ => "p{rng.below(5)}"))
}

// The batch has all that the pallets need and a few spare cartons, in any order.
fn random_setup(edit rng: random.Rng) -> Setup {
  pallets: List<List<List<Text>>> = [random_layers(edit rng), random_layers(edit rng)]
  var batch = pallets.flat_map(layers => layers.flat_map(layer => layer))
  for _ in 0..rng.below(3) { batch.push("p{rng.below(7)}") }
  rng.shuffle(edit batch)
  Setup {
    lane_capacities: List.filled_by(1 + rng.below(3), _ => 1 + rng.below(3)),
    loop_capacity: 1 + rng.below(4),
    pallets,
    batch,
    scanner_reach: [1, 3, 100][rng.below(3)],
    loss_percent: [0, 10, 30][rng.below(3)],
  }
}

fn plan_file(setup: Setup) -> Text {
  travel_ms = plant.tick.ms() * plant.ticks_around_loop
  """
    \{
      "lanes": {json.encode(setup.lane_capacities)},
      "recirculation": \{"capacity": {setup.loop_capacity}, "travel_ms": {travel_ms}},
      "pallets": \{"a": {json.encode(setup.pallets[0])}, "b": {json.encode(setup.pallets[1])}}
    }
    """
}

fn listing(setup: Setup, cartons: [Int]) -> Text {
  if cartons.is_empty() { return "empty" }
  cartons.map(carton => "{carton} {setup.batch[carton - 1]}").join(", ")
}

// The report has to put each carton where it really is.
fn check_report(setup: Setup, floor: Plant, report: Str) {
  expect floor.working.is_empty()
  for robot, name in ["a", "b"] {
    progress = if floor.next_on(robot) is some((_, _, next)) { "needs {next}" } else { "complete" }
    expect report.contains("pallet {name} ({progress}): {listing(setup, floor.stacked[robot])}\n")
  }

  for index, lane in floor.lanes {
    expect report.contains("lane {index + 1}: {listing(setup, lane)}\n")
  }

  expect report.contains("loop: {listing(setup, floor.circling)}\n")
  expect report.contains("diversions: {floor.diversions}\n")

  // The last cartons may not have been scanned.
  expect any last in floor.fed..=setup.batch.size {
    waiting = List.filled_by(last - floor.fed, index => floor.fed + index + 1)
    report.contains("infeed: {listing(setup, waiting)}\n")
  }
}

fn job_numbers(output: Str) -> Set<Text> {
  commands = output.lines().filter(line => not line.starts_with("seen"))
  Set.of(commands.map(line => copy line.words().list()[1]))
}

// Runs one batch, and returns the first word of the outcome.
fn run_shift(setup: Setup, seed: u64, stop_at_tick: Int? = none) -> Text {
  var outcome = ""
  scenarios.run(program.main, autostart: false, files: [("plan", plan_file(setup).bytes)], () => {
    process = start_command("plan --timeout 500ms --attempts 100")
    var floor = Plant(setup, seed), heard = 0, ticks = 0, jobs_at_stop: Set<Text>? = none
    while process.exit_code() is none {
      ticks += 1
      expect ticks < 10_000
      if ticks == stop_at_tick {
        process.type_text("stop\n")
        wait(1ms)
        jobs_at_stop = job_numbers(process.stdout())
        continue
      }

      process.type_text(floor.advance())
      wait(plant.tick)
      output = process.stdout()
      for line in output[replace(edit heard, output.size)..].lines() { floor.hear(line) }
    }

    if jobs_at_stop is some(jobs) { expect job_numbers(process.stdout()) == jobs }
    check_report(setup, floor, process.stderr())
    headline = process.stderr().lines().first_where(line => line.has(':')) else panic("a report")
    outcome = headline.cut(':').0
    expect (outcome == "complete") == (floor.next_on(0) is none and floor.next_on(1) is none)
  })

  outcome
}

test "with a long enough loop, every batch is stacked" (seed: u64) with scenarios {
  var rng = random.new(seed)
  setup = Setup { ..random_setup(edit rng), loop_capacity: 15 }
  expect run_shift(setup, seed) == "complete"
}

test "a tight line only jams if it can't hold the batch" (seed: u64) with scenarios {
  var rng = random.new(seed)
  setup = random_setup(edit rng)
  outcome = run_shift(setup, seed)
  is_too_small = setup.lane_capacities.sum() + setup.loop_capacity <= setup.batch.size
  expect outcome == "complete" or (outcome == "jammed" and is_too_small)
}

test "a stop at any moment leaves every carton accounted for" (seed: u64) with scenarios {
  var rng = random.new(seed)
  setup = Setup { ..random_setup(edit rng), loop_capacity: 15 }
  outcome = run_shift(setup, seed, stop_at_tick: 1 + rng.below(80))
  expect outcome == "stopped" or outcome == "complete"
}
