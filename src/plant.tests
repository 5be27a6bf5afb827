// Plays the scanner, the conveyor and both robots, and fails the test at any command that would do
// harm. It knows only the text of the messages, and uses none of the coordinator's code. Time
// passes in ticks. Moves take a varying time, and messages are lost, delayed and repeated.
import random

pub const tick = 100ms
pub const ticks_around_loop = 4

pub data Setup {
  lane_capacities: List<Int>,
  loop_capacity: Int,
  pallets: List<List<List<Text>>>,  // by robot, and then by layer
  batch: List<Text>,
  scanner_reach: Int,  // how many cartons on the infeed the scanner can see
  loss_percent: Int,
  knows_batch_size: Bool = false,  // before the scanner has seen the last carton
  pick_slowdown: Int = 1,          // how many times as long a pick takes as a conveyor move
}

data Work { number: Int, device: Text, words: List<Text>, ends: Int }

pub type Plant {
  pub setup: Setup,
  rng: random.Rng,
  now: Int = 0,
  pub fed: Int = 0,
  pub lanes: List<List<Int>>,
  pub circling: List<Int> = [],
  pub stacked: List<List<Int>> = [[], []],
  pub lifted: List<Int> = [],
  pub working: List<Work> = [],
  pub commands: Map<Int, Text> = Map(),
  pub diversions: Int = 0,
  pub seen: Int = 0,
  pub is_end_delivered: Bool = false,
  pub silent_device: Text? = none,  // It goes on making moves, but confirms none.
  back_at: Map<Int, Int> = Map(),
  diversion_before_lift: Text? = none,
  is_end_seen: Bool = false,
  outbox: List<(Int, Text)> = [],
}

pub fn Plant.new(take setup: Setup, seed: u64) -> Plant {
  lanes = List.filled(setup.lane_capacities.size, List<Int>())
  Plant { setup, rng: random.new(seed), lanes }
}

fn Plant.is_lost(edit self) -> Bool { @rng.below(100) < @setup.loss_percent }

fn Plant.send(edit self, message: Str) {
  for _ in 0..1 + @rng.below(5) / 4 {
    if not @is_lost() {
      @outbox.push((@now + @rng.below(4) * @rng.below(4), "{message}\n"))
    }
  }
}

fn Plant.confirm(edit self, words: [Text]) {
  if device_of(words) != @silent_device { @send("done {words[1]}") }
}

pub fn device_of(words: [Text]) -> Text {
  if words[0] == "pick" { words[7] } else { "conveyor" }
}

fn number(word: Str) -> Int { word.to_int() else panic("{word} is a number") }

pub fn Plant.hear(edit self, line: Str) {
  if @is_lost() { return }
  words = line.words().map(word => copy word)
  if words[0] == "seen" {
    // The scanner stops repeating what's acknowledged, so to acknowledge more would lose cartons.
    count = if words[1] == "all" { @setup.batch.size } else { number(words[1]) }
    expect @seen <= count <= @fed + @setup.scanner_reach
    @seen = count
    @is_end_seen = words[1] == "all"
    return
  }

  job = number(words[1])
  if @commands.get(job) is some(earlier) {
    expect earlier == line
    if not @working.any(work => work.number == job) { @confirm(words) }
    return
  }

  @commands[job] = line
  device = device_of(words)
  expect @working.all(work => work.device != device and work.words[3] != words[3])
  if words[0] == "divert" and @diversion_before_lift != line { expect @is_at_standstill() }

  @check(words)
  ticks = (1 + @rng.below(8)) * if words[0] == "pick" { @setup.pick_slowdown } else { 1 }
  @working.push(Work { number: job, device, words, ends: @now + ticks })
}

// The layer, slot and product that a robot has to stack next.
pub fn Plant.next_on(self, robot: Int) -> (Int, Int, Text)? {
  var slots = List<(Int, Int, Text)>()
  for layer, products in @setup.pallets[robot] {
    for slot, product in products { slots.push((layer + 1, slot + 1, product)) }
  }

  slots.get(@stacked[robot].size)
}

fn Plant.can_pick(self, robot: Int) -> Bool {
  (_, _, product) = @next_on(robot) else return false
  @lanes.any(lane => lane.first() is some(carton) and @setup.batch[carton - 1] == product)
}

fn Plant.is_at_standstill(self) -> Bool {
  @working.is_empty() and not @can_pick(0) and not @can_pick(1)
}

fn robot_of(words: [Text]) -> Int {
  if words[7] == "a" { 0 } else { 1 }
}

// A move has to be possible both when it starts and when it ends.
fn Plant.check(self, words: [Text]) {
  carton = number(words[3])
  lane = number(words[5]) - 1
  has_room = @lanes[lane].size < @setup.lane_capacities[lane]
  match words[0] {
    "feed" => expect carton == @fed + 1 and has_room
    "recall" => expect @circling.first() == carton and has_room and @back_at[carton] <= @now
    "divert" => expect @lanes[lane].first() == carton and @circling.size < @setup.loop_capacity
    "pick" => {
      expect @lanes[lane].first() == carton
      expect @next_on(robot_of(words))
        == (number(words[9]), number(words[11]), @setup.batch[carton - 1])
    }
    else => panic("{words[0]} isn't a command")
  }
}

fn Plant.finish(edit self, work: Work) {
  @check(work.words)
  lane = number(work.words[5]) - 1
  match work.words[0] {
    "feed" => {
      @fed += 1
      @lanes[lane].push(@fed)
    }
    "recall" => @lanes[lane].push(@circling.remove(0))
    "divert" => {
      @back_at[@lanes[lane][0]] = @now + ticks_around_loop
      @circling.push(@lanes[lane].remove(0))
      @diversions += 1
    }
    else => @stacked[robot_of(work.words)].push(@lanes[lane].remove(0))
  }

  @confirm(work.words)
}

fn Plant.scan(edit self) {
  if @is_end_seen { return }
  visible = min(@fed + @setup.scanner_reach, @setup.batch.size)
  for index in @seen..visible { @send("carton {index + 1} {@setup.batch[index]}") }
  if visible == @setup.batch.size or @setup.knows_batch_size { @send("end {@setup.batch.size}") }
}

// Where a carton really is, in the report's words.
pub fn Plant.place_of(self, carton: Int) -> Text {
  if carton > @fed { return "infeed" }
  if @circling.has(carton) { return "loop" }
  if @lanes.find_where(lane => lane.has(carton)) is some(index) { return "lane {index + 1}" }
  if @stacked[0].has(carton) { "pallet a" } else { "pallet b" }
}

// Lets one tick pass, and returns the messages that reach the coordinator.
pub fn Plant.advance(edit self) -> Text {
  @now += 1
  now = @now
  while @working.find_where(work => work.ends <= now) is some(at) { @finish(@working.remove(at)) }
  if now % 3 == 1 { @scan() }

  arriving = @outbox.filter(((at, _)) => at <= now).map(((_, text)) => text)
  @outbox.retain(((at, _)) => at > now)
  if arriving.any(text => text.starts_with("end ")) { @is_end_delivered = true }
  arriving.join("")
}

// Whether taking these cartons off would leave one that stays above an empty slot.
pub fn Plant.would_leave_gap(self, cartons: [Int]) -> Bool {
  @stacked.any(pallet => {
    staying = pallet.filter(carton => not cartons.has(carton))
    staying != pallet[..staying.size]
  })
}

// The operator takes these cartons off their pallets, and adds one like each to the infeed.
pub fn Plant.lift_and_replace(edit self, cartons: [Int], underway: [Text]) {
  expect not @would_leave_gap(cartons)

  // A diversion whose command was lost is judged now, since the lift may let a robot proceed.
  if underway.first_where(command => command.starts_with("divert ")) is some(diversion) {
    is_known = @diversion_before_lift == diversion or @commands.values().has(diversion)
    expect is_known or @is_at_standstill()
    @diversion_before_lift = diversion
  }

  for edit pallet in @stacked { pallet.retain(carton => not cartons.has(carton)) }
  for carton in cartons {
    @lifted.push(carton)
    @setup.batch.push(@setup.batch[carton - 1])
  }

  @outbox.retain(((_, text)) => not text.starts_with("end "))
  @is_end_seen = false
}
