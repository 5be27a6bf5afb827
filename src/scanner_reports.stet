// What a run makes of the scanner's reports. What's said first of a carton or of the batch's size
// stands. A report that says otherwise is kept as a disagreement, until the operator settles it.
part of coordinator

// A report that doesn't fit the scanner's earlier ones. `was` is what it said first.
pub type Disagreement =
  | product(carton: Size, was: Product, then: Text)
  | batch_size(was: Size, then: Size)
  | outside_batch(carton: Size)

// Whether the scanner reports a carton outside the batch, or goes back on what it has said. A
// lifted carton's product no longer matters.
spec fn is_contradiction(run: Coordinator, message: Message) -> Bool {
  scanned = run.jobs.line.scanned
  match message {
    :carton(number, product) => number < 1
      or number > (run.batch_size else number)
      or scanned.any(carton => {
        carton.number == number
          and carton.product != product
          and not run.jobs.line.lifted.has(carton)
      })
    :end(total) =>
      scanned.any(carton => carton.number > total) or total != (run.batch_size else total)
    :done(_) | :stop => false
  }
}

// What the operator is told of a message, if it's a contradiction.
spec fn disagreement_in(run: Coordinator, message: Message) -> Disagreement? {
  scanned = run.jobs.line.scanned
  match message {
    :carton(number, product) => if 1 <= number <= scanned.size {
      :product(number, scanned[number - 1].product, product)
    } else {
      :outside_batch(number)
    }
    :end(total) => if run.batch_size is some(size) {
      :batch_size(size, total)
    } else {
      :outside_batch(scanned.size)
    }
    :done(_) | :stop => none
  }
}

// What a message does to the disagreements: a contradiction that's new goes last, and nothing else
// is added, dropped or reordered.
spec fn is_noted(before: Coordinator, message: Message, after: Coordinator) -> Bool {
  noted = before.disagreements.keys()
  if is_contradiction(before, message) {
    disagreement_in(before, message) is some(heard)
      and after.disagreements.keys() == if noted.has(heard) { noted } else { noted + [heard] }
  } else {
    after.disagreements.keys() == noted
  }
}

// This and the next two return whether the record changed.
fn Coordinator.record_carton(edit self, number: Size, product: Text) -> Bool {
  claim is_noted(old self, :carton(number, product), self)

  if number == 0 or (@batch_size is some(total) and number > total) {
    return @halt_over(:outside_batch(number))
  }

  // A report that skips a number is dropped, since an earlier one was lost. Both will be repeated.
  scanned = @jobs.line.scanned.size
  if number > scanned + 1 { return false }

  match messages.sighting(number, product, scanned) {
    :again => {
      was = @jobs.line.scanned[number - 1].product
      prove @jobs.line.is_lifted(number) == @jobs.line.lifted.has(@jobs.line.scanned[number - 1])
      was != product
        and not @jobs.line.is_lifted(number)
        and @halt_over(:product(number, was, product))
    }
    :first(word) => {
      @jobs.scan(word)
      true
    }
    :unreadable => false
  }
}

fn Coordinator.record_end(edit self, total: Size) -> Bool {
  claim is_noted(old self, :end(total), self)

  scanned = @jobs.line.scanned.size
  if @batch_size is some(was) {
    was != total and @halt_over(:batch_size(was, total))
  } else if total < scanned {
    @halt_over(:outside_batch(scanned))
  } else {
    @batch_size = total
    true
  }
}

// The operator always has to hear of a contradiction, so it replaces any other reason to halt.
fn Coordinator.halt_over(edit self, take disagreement: Disagreement) -> Bool {
  @halt = :contradicted
  @disagreements.put(disagreement)
}

pub fn Coordinator.has_whole_batch(self) -> Bool { @batch_size == @jobs.line.scanned.size }

// A report that disagreed about the batch's size isn't on record, so the scanner has to keep it.
pub fn Coordinator.can_acknowledge_all(self) -> Bool {
  @has_whole_batch() and @disagreements.all(each => each is :product(_, _, _))
}

// Whether the record has the batch's end and every carton up to it, and the scanner has told of no
// other end or carton. Only then may it stop repeating everything.
pub spec fn is_batch_on_record(run: Coordinator) -> Bool {
  run.batch_size == run.jobs.line.scanned.size and every disagreement in run.disagreements {
    disagreement is not (:batch_size(_, _) | :outside_batch(_))
  }
}

// The numbers of the cartons whose product the scanner has changed.
pub fn Coordinator.doubtful_cartons(self) -> Set<Size> {
  claim every number: Size {
    result.has(number) == any disagreement in @disagreements {
      disagreement is :product(carton, _, _) and carton == number
    }
  }

  var doubtful = Set<Size>()
  for disagreement in @disagreements {
    if disagreement is :product(carton, _, _) { doubtful.add(carton) }
  }

  doubtful
}

// Lifting a carton settles the disagreements about its product, and --more settles all the others.
spec fn is_still_open(disagreement: Disagreement, amendments: Amendments) -> Bool {
  if disagreement is :product(carton, _, _) {
    not amendments.lifted.has(carton)
  } else {
    not amendments.has_more
  }
}

fn Amendments.unsettled(self, heard: Set<Disagreement>) -> Set<Disagreement> {
  claim result.keys() == heard.keys().filter(each => is_still_open(each, self))

  var left = Set<Disagreement>()
  for index, disagreement in heard.keys() {
    invariant left.keys() == heard.keys()[..index].filter(each => is_still_open(each, self))

    is_settled = match disagreement {
      :product(carton, _, _) => @lifted.has(carton)
      :batch_size(_, _) | :outside_batch(_) => @has_more
    }

    if not is_settled { left.add(disagreement) }
  }

  left
}
