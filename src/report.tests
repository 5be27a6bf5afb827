// Compares reports with a plain model of the scanner's record, which uses none of the coordinator's
// code.
import ./listings { listed_cartons }
import ./retries { Patience }
import ./sample_lines { plan_of }

// There are few of each, so that reports often repeat or clash.
type Number = Int where 0 <= it <= 4

// What the scanner sends for a product, and how a report gives it.
table Label | sent: Str  | shown: Str {
  x         | "x"        | "x"
  y         | "y"        | "y"
  z         | "z"        | "z"
  two       | "x y"      | "x y"
  spaced    | " x \t y " | "x y"
  three     | "z z z"    | "z z z"
}

type Step = next_carton(Label) | carton(Number, Label) | end(Number) | confirm_oldest | stop

type Model {
  products: List<Text> = [],
  size: Int? = none,
  lines: List<Text> = [],
  changed: List<Int> = [],
}

fn Model.note(edit self, take line: Text) {
  if not @lines.has(line) { @lines.push(line) }
}

// Returns false for a line that's to be skipped.
fn Model.hear_carton(edit self, number: Int, product: Str) -> Bool {
  if product.has(' ') and not 1 <= number <= @products.size { return false }
  if @products.get(number - 1) is some(was) and was != product {
    @note("carton {number} was {was}, then {product}")
    @changed.push(number)
  }

  if number == 0 or number > (@size else number) {
    @note("carton {number} is outside the batch")
  } else if number == @products.size + 1 {
    @products.push(product)
  }

  true
}

fn Model.hear_end(edit self, total: Int) {
  match @size {
    some(was) => if was != total { @note("batch size was {was}, then {total}") }
    none if total < @products.size => @note("carton {@products.size} is outside the batch")
    none => @size = total
  }
}

test "a report names every disagreement, and marks just the cartons whose product changed" (
  steps: List<Step>,
) {
  chosen = plan_of([2], 2, "xy", "y")
  now = Clock.monotonic()
  var run = Coordinator(chosen, Patience { timeout: 10s, attempts: 1 }), model = Model {}
  for step in steps {
    text = match step {
      :next_carton(label) => "carton {model.products.size + 1} {label.sent}"
      :carton(number, label) => "carton {number} {label.sent}"
      :end(total) => "end {total}"
      :confirm_oldest => "done {run.jobs.underway.first()?.number else 0}"
      :stop => "stop"
    }

    is_readable = match step {
      :next_carton(label) => model.hear_carton(model.products.size + 1, label.shown)
      :carton(number, label) => model.hear_carton(number, label.shown)
      :end(total) => {
        model.hear_end(total)
        true
      }
      :confirm_oldest | :stop => true
    }

    message = messages.parse(text, run.jobs.line.scanned.size)
    expect (message is not none) == is_readable
    run.receive(message else continue, now)
    _ = run.start_moves(now)
  }

  outcome = run.abandon()
  report = account(chosen, run, outcome, is_unsaved: false)
  named = report.cut_text("contradicted: the scanner's reports disagree\n").1
  if model.lines.is_empty() {
    expect named is none
  } else {
    expected = model.lines.map(line => "  {line}\n").join("") + "pallet a "
    expect named is some(rest) and rest.starts_with(expected)
    expect exit_code(outcome, is_unsaved: false) == 3
  }

  var cartons = List<Text>()
  for index, product in model.products {
    is_moving = run.jobs.underway.any(job => job.move.carton.number == index + 1)
    unconfirmed = if is_moving { " (unconfirmed)" } else { "" }
    doubtful = if model.changed.has(index + 1) { " (doubtful)" } else { "" }
    cartons.push("{index + 1} {product}{unconfirmed}{doubtful}")
  }

  expect listed_cartons(report).map(carton => carton.entry).sorted() == cartons.sorted()
}
