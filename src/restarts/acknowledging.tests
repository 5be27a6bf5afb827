// A `seen` ends the scanner's repeats, so whatever it covers has to outlast the run.
import server/scenarios { power_loss, run_command, set_disk_fault, wait }
import ../listings { listed_cartons }
import ../sessions { complete, contradicted, with_plan }
import ./saved_runs { feed_x, picking, plan_text, report_of, start_run }

test "a carton that's reported during a save isn't acknowledged until it's saved too"
    with scenarios {
  with_plan(plan_text(), () => {
    var session = start_run()
    _ = session.say("")
    set_disk_fault(:slow(1s))
    expect session.say("carton 1 x\n") == "" and session.say("carton 2 y\n") == ""

    // A run's first save takes four syncs, and each later one takes two.
    expect session.output_after(5500ms) == "seen 1\n{feed_x}"
    expect session.output_after(1s) == "seen 2\n"
  })
}

type Mishap = kill | power_cut | full_disk

// The scanner sends `first`, and then `meanwhile` while that's being saved. The mishap cuts the
// next save short. Returns all that the run sent.
fn cut_off_after_one_save(first: Str, meanwhile: Str, mishap: Mishap) -> Text {
  var session = start_run()
  _ = session.say("")
  set_disk_fault(:slow(1s))
  expect session.say(first) == "" and session.say(meanwhile) == ""

  // This is during the last of that save's four syncs.
  expect session.output_after(3300ms) == ""
  if mishap == :full_disk { set_disk_fault(:full, optional: true) }
  wait(1s)
  if mishap == :power_cut { power_loss() } else { session.kill() }
  set_disk_fault(:ok)
  session.process.stdout()
}

test "a correction that comes during a save isn't acknowledged until it's saved too"
    with scenarios {
  with_plan(plan_text(a: `[["x"]]`), () => {
    expect cut_off_after_one_save("carton 1 x\nend 1\n", "carton 1 bleach\n", each(Mishap.all))
      == ""
    expect report_of("", "carton 1 bleach\nend 1\ndone 1\n", 3)
      .contains("{contradicted}  carton 1 was x, then bleach\npallet a (needs x): empty\n")
  })
}

test "that correction is acknowledged after the next save, if the run is still going"
    with scenarios {
  with_plan(plan_text(), () => {
    var session = picking()
    set_disk_fault(:slow(1s))
    expect session.say("carton 2 y\nend 2\n") == "" and session.say("carton 2 bleach\n") == ""
    expect session.output_after(3500ms) == "" and session.output_after(1s) == "seen all\n"
    session.kill()
    set_disk_fault(:ok)
    expect report_of("", "done 2\n", 3).contains("{contradicted}  carton 2 was y, then bleach\n")
  })
}

test "a carton beyond the batch's end isn't acknowledged, so it's stacked after --more"
    with scenarios {
  with_plan(plan_text(), () => {
    var session = start_run()
    expect session.say("carton 1 x\nend 1\n") == "seen all\n{feed_x}"
    expect session.say("carton 2 y\nend 2\n") == "seen 1\n"
    expect session.say("done 1\n") == "" and session.has_ended(3, contradicted)

    session = start_run("--more")
    session.work_through("carton 2 y\nend 2\n")
    expect session.process.stdout().lines().has("seen all")
    expect session.has_ended(0, "{complete}pallet a (complete): 1 x, 2 y\n")
  })
}

// There are few of each, so that reports often repeat or clash.
type Number = Int where 1 <= it <= 3
type Label = x | y
type Report = carton(Number, Label) | end(Number)
type Reports = List<Report> where it.size <= 4

fn scanner_lines(reports: [Report]) -> Text {
  lines = reports.map(report => match report {
    :carton(number, label) => "carton {number} {label.name}\n"
    :end(total) => "end {total}\n"
  })

  lines.join("")
}

// Whether any `seen` in this output ends the repeats of a carton's report, or with none, of an
// `end`.
fn is_covered(carton: Int?, output: Str) -> Bool {
  output.lines().filter_map(line => line.strip_prefix("seen ")).any(count => {
    count == "all" or (carton is some(number) and number <= (count.to_int() else panic("a count")))
  })
}

// The disagreements in a final report, and the cartons on its infeed, without their marks.
fn on_record(report: Str) -> Set<Text> {
  var found = Set<Text>()
  for line in report.lines() {
    if line.starts_with("  carton ") or line.starts_with("  batch ") { found.add(line) }
  }

  for carton in listed_cartons(report) {
    if carton.place == "infeed" { found.add(carton.without_marks()) }
  }

  found
}

test "whatever the scanner says during a save, it's either kept or left for it to repeat" (
  meanwhile: Reports,
  mishap: Mishap,
) with scenarios {
  with_plan(plan_text(), () => {
    var first: List<Report> = [:carton(1, :x)]
    if each(false, true) { first.push(:carton(2, :y)) }
    if each(false, true) { first.push(:end(first.size)) }

    output = cut_off_after_one_save(scanner_lines(first), scanner_lines(meanwhile), mishap)
    reports = first + meanwhile
    repeats = reports.filter(report => {
      not is_covered(if report is :carton(number, _) { number } else { none }, output)
    })

    resumed = run_command("plan --state run", input: scanner_lines(repeats))
    undisturbed = run_command("plan", input: scanner_lines(reports))
    expect on_record(resumed.stderr).has_all(on_record(undisturbed.stderr))
  })
}

// The scanner numbers on and never changes a product, but may send any `end` at any time.
type Event = next_carton | end(Number) | resume | resume_with_more
type Events = List<Event> where it.size <= 8

test "every carton that a `seen` covers is on record, whatever is said of the batch's size" (
  events: Events,
) with scenarios {
  with_plan(plan_text(), () => {
    // The pick is never confirmed, so a run that's contradicted still answers.
    var session = picking(), reported = 1, covered = 1
    for event in events {
      if event is :resume | :resume_with_more {
        session.kill()
        session = start_run(if event is :resume { "" } else { "--more" })
      }

      if event is :next_carton { reported += 1 }
      cartons =
        List.filled_by(reported - covered, at => "carton {covered + at + 1} soap\n").join("")
      output = session.say(cartons + if event is :end(total) { "end {total}\n" } else { "" })
      while covered < reported and is_covered(covered + 1, output) { covered += 1 }
    }

    session.kill()
    found = on_record(run_command("plan --state run").stderr)
    for number in 2..=covered { expect found.has("{number} soap") }
  })
}
