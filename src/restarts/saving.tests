// What a run does when a save fails or is slow.
import server/scenarios { DiskFault, set_disk_fault }
import ../sessions { Session, unsaved, with_plan }
import ./saved_runs { feed_x, finish, log_of, pick_x, picking, plan_text, start_run }

test "after a save fails, only the moves that were saved are seen through" with scenarios {
  with_plan(plan_text(), () => {
    var session = picking()
    set_disk_fault(each(DiskFault.full, :error, :error_after(1)))
    expect session.say("carton 2 y\n") == ""
    expect log_of(session).starts_with("can't save the run: ")
    expect session.output_after(10s) == pick_x
    expect session.say("done 2\n") == "" and session.has_ended(3, """
      \n{unsaved}pallet a (needs y): 1 x
      pallet b (complete): empty
      lane 1: empty
      loop: empty
      infeed: 2 y
      """)

    set_disk_fault(:ok)
    session = start_run()
    expect session.output_after(10100ms) == pick_x
    finish(edit session)
  })
}

test "a report that isn't saved says so, however the run ends" with scenarios {
  with_plan(plan_text(a: `[["x"]]`), () => {
    var session = picking("--attempts 1")
    set_disk_fault(:full)
    (input, headline) = each(
      ("done 2\n", ""),
      ("end 1\n", "unconfirmed: check by hand whether these moves were made\n  {pick_x}"[..]),
      (
        "end 0\ndone 2\n",
        "contradicted: the scanner's reports disagree\n  carton 1 is outside the batch\n",
      ),
    )

    session.process.type_text(input)
    if each(true, false) { session.process.close_input() }
    expect session.process.wait_for_exit(1m) == 3
    expect log_of(session).cut('\n').1 is some(report)
      and report.starts_with("{headline}{unsaved}pallet a ")
  })
}

// The feed of carton 1 has been confirmed, and its pick is being saved, which takes 30 s.
fn saving_slowly() -> Session {
  var session = start_run("--attempts 2")
  expect session.say("carton 1 x\n") == "seen 1\n{feed_x}"
  set_disk_fault(:slow(15s))
  expect session.say("done 1\n") == ""
  session
}

test "a stop that comes during a save holds back the new move" with scenarios {
  with_plan(plan_text(), () => {
    var session = saving_slowly()
    _ = session.say(each("", "done 2\n"))
    how = each(0..3)
    match how {
      0 => session.process.type_text("stop\n")
      1 => session.process.signal(:term)
      else => session.process.close_input()
    }

    expect session.output_after(2m) == ""
    expect session.has_ended(if how == 2 { 3 } else { 4 }, "lane 1: 1 x\n")

    set_disk_fault(:ok)
    session = start_run()
    expect session.output_after(100ms) == pick_x
    finish(edit session)
  })
}

test "a slow save doesn't use up a move's timeout" with scenarios {
  with_plan(plan_text(), () => {
    var session = saving_slowly()
    expect session.output_after(29s) == "" and session.output_after(2s) == pick_x
    expect session.output_after(8s) == "" and session.output_after(2s) == pick_x
  })
}
