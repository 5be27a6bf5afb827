// The lines of text that are exchanged with the equipment. README.md describes them.
import ./jobs { Job }
import ./plan { Plan, Product, listed_products }

// What the equipment can say.
pub type Message =
  | carton(number: Size, product: Text)  // `sighting` says when this may be several words.
  | end(total: Size)
  | done(job: Size)
  | stop

// `scanned` is how many cartons are on record.
pub fn parse(line: [u8], scanned: Size) -> Message? {
  text = try line.utf8()
  words = text.words().list()
  match words {
    ["carton", number, _, ..] => parse_carton(try parse_number(number), words[2..], scanned)
    ["end", total] => :end(try parse_number(total))
    ["done", job] => :done(try parse_number(job))
    ["stop"] => :stop
    else => none
  }
}

fn parse_carton(number: Size, words: [Str], scanned: Size) -> Message? {
  product = words.join(" ")
  match take sighting(number, product, scanned) {
    :first(word) => :carton(number, word)
    :again if words.all(word => Product.of(word) is not none) => :carton(number, product)
    :again | :unreadable => none
  }
}

// What a report of a carton amounts to.
pub type Sighting =
  | first(Product)  // The carton isn't on record.
  | again           // It's on record, so this is a repeat or a correction.
  | unreadable

// A product is one word. So several can say that a carton on record isn't what it was taken for,
// but can't be the product of any other. It's inline since each report comes here twice.
pub inline fn sighting(number: Size, product: Str, scanned: Size) -> Sighting {
  if 1 <= number <= scanned { return :again }
  :first(Product.of(product) else return :unreadable)
}

fn parse_number(digits: Str) -> Size? { Size.of(try digits.parse_digits(10)) }

// Whether the plan has a slot for this job, if it's a pick.
pub spec fn is_in_plan(plan: Plan, job: Job) -> Bool {
  if job.move.action is :pick(robot, position) {
    position < listed_products(plan, robot).size
  } else {
    true
  }
}

// A job's command. Lanes count from 1 here, as people count them.
pub fn command(plan: Plan, job: Job) -> Text {
  proved require is_in_plan(plan, job)

  subject = "{job.number} carton {job.move.carton.number} lane {job.move.lane + 1}"
  match job.move.action {
    :feed(:infeed) => "feed {subject}"
    :feed(:recirculation) => "recall {subject}"
    :divert => "divert {subject}"
    :pick(robot, position) => {
      slot = plan.slot(robot, position)
      "pick {subject} robot {robot.name} layer {slot.layer} slot {slot.number}"
    }
  }
}

// One line for each job.
pub fn commands(plan: Plan, jobs: [Job]) -> Text {
  proved require every job in jobs { is_in_plan(plan, job) }
  claim result.bytes == jobs.flat_map(job => command(plan, job).bytes + ['\n'])

  jobs.map(job => "{command(plan, job)}\n").join("")
}

// Tells the scanner how many of its reports have been recorded.
pub fn acknowledgment(scanned: Size, is_whole_batch: Bool) -> Text {
  if is_whole_batch { "seen all" } else { "seen {scanned}" }
}
