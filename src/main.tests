// These tests run the real main on a simulated machine.
import server/scenarios { CommandResult, run_command, wait }
import ./sessions { Session, contradicted, stopped, three_carton_plan, with_plan }

test "a plan that's missing or wrong is refused" with scenarios {
  scenarios.run(main, autostart: false, files: [("wrong", `{"lanes": []}`)], () => {
    expect run_command("missing") == CommandResult {
      exit_code: 2,
      stderr: "palletizer: can't use the plan: \"missing\": no such file or folder\n",
    }

    expect run_command("wrong") == CommandResult {
      exit_code: 2,
      stderr: "palletizer: can't use the plan: \"lanes\": needs a lane\n",
    }
  })
}

const small_plan = `
  {
    "lanes": [2],
    "recirculation": {"capacity": 2, "travel_ms": 2000},
    "pallets": {"a": [["cola"]], "b": [["tea"]]}
  }
  `

test "a plan with a lane that holds nothing is refused" with scenarios {
  with_plan(small_plan.replace("[2]", "[2, 0]"), () => {
    expect run_command("plan") == CommandResult {
      exit_code: 2,
      stderr: "palletizer: can't use the plan: \"lanes[1]\": must be 1 to 1000000000\n",
    }
  })
}

fn with_session(scene: fn(edit Session)) {
  with_plan(small_plan, () => {
    var session = Session("plan --timeout 10s --attempts 2")
    scene(edit session)
  })
}

fn start_picking(edit session: Session) {
  expect session.say("carton 1 cola\n") == "seen 1\nfeed 1 carton 1 lane 1\n"
  expect session.say("done 1\n") == "pick 2 carton 1 lane 1 robot a layer 1 slot 1\n"
}

test "a run with a jam, from start to end" with scenarios {
  with_session((edit session) => {
    expect session.say("carton 1 soap\ncarton 2 cola\ncarton 3 tea\nend 3\n")
      == "seen all\nfeed 1 carton 1 lane 1\n"
    expect session.say("done 1\n") == "feed 2 carton 2 lane 1\n"
    expect session.say("done 2\n") == "divert 3 carton 1 lane 1\n"
    expect session.say("done 3\n")
      == "pick 4 carton 2 lane 1 robot a layer 1 slot 1\nfeed 5 carton 3 lane 1\n"
    expect session.say("done 5\ndone 4\n") == "pick 6 carton 3 lane 1 robot b layer 1 slot 1\n"
    expect session.say("done 6\n") == "" and session.process.exit_code() == 0
    expect session.process.stderr() == """
      complete: both pallets are stacked
      pallet a (complete): 2 cola
      pallet b (complete): 3 tea
      lane 1: empty
      loop: 1 soap
      infeed: empty
      diversions: 1

      """
  })
}

test "a move that's never confirmed is repeated, and then reported" with scenarios {
  with_session((edit session) => {
    start_picking(edit session)
    expect session.output_after(9s) == ""
    expect session.output_after(2s) == "pick 2 carton 1 lane 1 robot a layer 1 slot 1\n"
    expect session.output_after(10s) == "" and session.process.exit_code() == 3
    expect session.process.stderr() == """
      move 2 isn't confirmed, so asking again
      unconfirmed: check by hand whether these moves were made
        pick 2 carton 1 lane 1 robot a layer 1 slot 1
      pallet a (needs cola): empty
      pallet b (needs tea): empty
      lane 1: 1 cola (unconfirmed)
      loop: empty
      infeed: empty
      diversions: 0

      """
  })
}

test "a signal lets the move underway finish, and starts no other" with scenarios {
  with_session((edit session) => {
    start_picking(edit session)
    session.process.signal(each(:int, :term, :hup))
    expect session.say("carton 2 tea\n") == "seen 2\n" and session.process.exit_code() is none
    expect session.say("done 2\n") == "" and session.process.exit_code() == 4
    expect session.process.stderr().starts_with("stopped: ")
    expect session.process.stderr().contains("pallet a (complete): 1 cola\n")
  })
}

test "lines may come in pieces, and one that can't be read is skipped" with scenarios {
  with_session((edit session) => {
    expect session.say("\nhello\ncarton 1 co") == ""
    expect session.say("la\r\n") == "seen 1\nfeed 1 carton 1 lane 1\n"
    expect session.process.stderr() == "can't read line 2: hello\n"
  })
}

test "a confirmation that's cut off by the end of input doesn't count" with scenarios {
  with_session((edit session) => {
    start_picking(edit session)
    _ = session.say("done 2")
    session.process.close_input()
    expect session.process.wait_for_exit(1s) == 3
    expect session.process.stderr().contains("lane 1: 1 cola (unconfirmed)\n")
  })
}

test "a skipped number, a stray confirmation and a line that's cut off record nothing"
    with scenarios {
  with_plan(small_plan, () => {
    input = "carton 1 cola\r\ncarton 3 tea\r\ndone 1\r\nend 3\r\nstop\r\ncarton 2 tea"
    report = """
      {stopped}pallet a (needs cola): empty
      pallet b (needs tea): empty
      lane 1: empty
      loop: empty
      infeed: 1 cola
      unscanned: 2
      diversions: 0

      """
    expect run_command("plan", input: input) == CommandResult { exit_code: 4, stderr: report }
  })
}

test "confirmations are still taken after the equipment stops reading" with scenarios {
  with_session((edit session) => {
    start_picking(edit session)
    session.process.close_output()
    _ = session.say("carton 2 soap\n")
    _ = session.say("done 2\n")
    expect session.process.exit_code() == 3
    expect session.process.stderr().contains("disconnected: ")
    expect session.process.stderr().contains("pallet a (complete): 1 cola\n")
  })
}

// The exit code and the first line of the report, when this is all that the equipment says.
fn ending(input: Str, options: Str = "") -> (Int, Text) {
  result = run_command("plan {options}", input: input)
  (result.exit_code, copy result.stderr.lines()[0])
}

test "each way to end has its own message" with scenarios {
  with_plan(small_plan, () => {
    expect ending("carton 1 x\ncarton 2 x\ncarton 3 x\ncarton 4 tea\n")
      == (1, "jammed: no diversion can free a needed carton")
    expect ending("carton 1 x\nend 1\n")
      == (1, "short: the batch has no carton that either robot needs next")
    expect ending("") == (3, "disconnected: the link to the equipment was lost")
    expect ending("carton 1 x\ncarton 1 y\n") == (3, "contradicted: the scanner's reports disagree")
    expect ending("stop\n") == (4, "stopped: every move that was underway has finished")
    expect ending("", "--timeout 0s")
      == (2, "palletizer: --timeout: has to be more than 0s (see --help)")
    expect ending("", "--attempts 0")
      == (2, "palletizer: --attempts: has to be at least 1 (see --help)")
  })
}

test "an unconfirmed move doesn't hide that the scanner contradicted itself" with scenarios {
  with_session((edit session) => {
    start_picking(edit session)
    _ = session.say("carton 1 tea\n")
    expect session.process.wait_for_exit(1m) == 3
    expect session.process.stderr().contains("unconfirmed: ")
    expect session.process.stderr().contains("contradicted: ")
  })
}

// The report of a run that's contradicted before it sends anything.
fn contradicted_report(input: Str) -> Text {
  var report = ""
  with_plan(three_carton_plan, () => {
    result = run_command("plan", input: input)
    expect result.exit_code == 3 and result.stdout == ""
    report = result.stderr
  })

  report
}

// The indented lines between that report's headline and its first pallet.
fn disagreements(input: Str) -> List<Text> {
  report = contradicted_report(input)
  expect report.starts_with(contradicted)
  lines = report.cut_text("\npallet a").0.lines()
  lines[1..].map(line => copy (line.strip_prefix("  ") else panic("it's indented")))
}

test "the report says what the scanner disagreed about" with scenarios {
  expect disagreements("carton 1 tea\ncarton 2 eggs\ncarton 1 bleach\n")
    == ["carton 1 was tea, then bleach"]
  expect disagreements("carton 1 tea\nend 3\nend 4\nend 3\nend 4\n") == ["batch size was 3, then 4"]
  expect disagreements("end 1\ncarton 1 tea\ncarton 5 eggs\ncarton 0 cola\n")
    == ["carton 5 is outside the batch", "carton 0 is outside the batch"]
  expect disagreements("carton 1 tea\ncarton 2 eggs\ncarton 3 cola\nend 1\n")
    == ["carton 3 is outside the batch"]
}

test "each disagreement is given once, in the order first heard, even after a stop" with scenarios {
  before = "carton 1 tea\ncarton 2 eggs\nend 3\nstop\n"
  expect disagreements(
    before + "carton 2 cola\nend 1\ncarton 1 eggs\ncarton 2 cola\ncarton 2 tea\n"
  )
    == [
      "carton 2 was eggs, then cola",
      "batch size was 3, then 1",
      "carton 1 was tea, then eggs",
      "carton 2 was eggs, then tea",
    ]
}

test "several words change the product of a carton that's on record" with scenarios {
  expect disagreements("carton 1 x\ncarton 1 drain  cleaner\ncarton 1\tdrain cleaner \n")
    == ["carton 1 was x, then drain cleaner"]
}

test "several words for any other carton are logged and skipped" with scenarios {
  with_session((edit session) => {
    line = "carton {each(0, 2, 3)} iced tea"
    _ = session.say("carton 1 x\n{each("", "end 2\n")}{line}\nstop\n")
    (log, some(report)) = session.process.stderr().cut('\n') else panic("it has a report")
    expect log.starts_with("can't read line ") and log.ends_with(": \"{line}\"")
    expect report.starts_with("stopped: ") and report.contains("infeed: 1 x\n")
  })
}

test "an end that was refused isn't the size on record" with scenarios {
  expect disagreements(
    "carton 1 tea\ncarton 2 eggs\nend 1\nend 0\ncarton 3 cola\nend 1\nend 3\nend 1\n"
  )
    == [
      "carton 2 is outside the batch",
      "carton 3 is outside the batch",
      "batch size was 3, then 1",
    ]
}

test "disagreements follow any unconfirmed moves, and include those heard while waiting for them"
    with scenarios {
  with_session((edit session) => {
    start_picking(edit session)
    _ = session.say("carton 1 bleach\n")
    expect session.output_after(10s) == "pick 2 carton 1 lane 1 robot a layer 1 slot 1\n"
    _ = session.say("carton 0 tea\n")
    expect session.process.wait_for_exit(1m) == 3
    expect session.process.stderr() == """
      move 2 isn't confirmed, so asking again
      unconfirmed: check by hand whether these moves were made
        pick 2 carton 1 lane 1 robot a layer 1 slot 1
      contradicted: the scanner's reports disagree
        carton 1 was cola, then bleach
        carton 0 is outside the batch
      pallet a (needs cola): empty
      pallet b (needs tea): empty
      lane 1: 1 cola (unconfirmed) (doubtful)
      loop: empty
      infeed: empty
      diversions: 0

      """
  })
}

test "only a carton whose product was changed is doubtful, even if it's changed back"
    with scenarios {
  scans = "carton 1 tea\ncarton 2 eggs\ncarton 3 cola\n"
  expect contradicted_report(scans + "carton 2 bleach\ncarton 2 eggs\ncarton 1 tea\n")
    .contains("infeed: 1 tea, 2 eggs (doubtful), 3 cola\n")
  expect contradicted_report(scans + "end 1\n").contains("infeed: 1 tea, 2 eggs, 3 cola\n")
}

test "a doubtful carton is marked on a pallet, in a lane and on the loop" with scenarios {
  with_session((edit session) => {
    _ = session.say("carton 1 soap\ncarton 2 cola\ncarton 3 tea\ncarton 4 soap\n")
    for job in 1..=3 { _ = session.say("done {job}\n") }
    _ = session.say("carton 2 bleach\ncarton 1 bleach\n")
    _ = session.say("done 4\ndone 5\ncarton 3 bleach\n")
    expect session.process.exit_code() == 3
    expect session.process.stderr() == """
      contradicted: the scanner's reports disagree
        carton 2 was cola, then bleach
        carton 1 was soap, then bleach
        carton 3 was tea, then bleach
      pallet a (complete): 2 cola (doubtful)
      pallet b (needs tea): empty
      lane 1: 3 tea (doubtful)
      loop: 1 soap (doubtful)
      infeed: 4 soap
      diversions: 1

      """
  })
}

test "the report names every move that's in doubt, and marks just those cartons" with scenarios {
  with_session((edit session) => {
    start_picking(edit session)
    expect session.say("carton 2 tea\ncarton 3 tea\n") == "seen 3\nfeed 3 carton 2 lane 1\n"
    session.process.close_input()
    expect session.process.wait_for_exit(1s) == 3
    expect session.process.stderr() == """
      unconfirmed: check by hand whether these moves were made
        pick 2 carton 1 lane 1 robot a layer 1 slot 1
        feed 3 carton 2 lane 1
      pallet a (needs cola): empty
      pallet b (needs tea): empty
      lane 1: 1 cola (unconfirmed)
      loop: empty
      infeed: 2 tea (unconfirmed), 3 tea
      diversions: 0

      """
  })
}

test "each scanner report is acknowledged, even a repeat, but only as far as it's recorded"
    with scenarios {
  with_session((edit session) => {
    start_picking(edit session)
    expect session.say("carton 1 cola\n") == "seen 1\n"
    expect session.say("carton 3 soap\n") == "seen 1\n"
    expect session.say("end 2\n") == "seen 1\n"
    expect session.say("carton 2 soap\n") == "seen all\n"
    expect session.say("end 2\n") == "seen all\n"
  })
}

test "by default, a command is sent three times, 30 s apart" with scenarios {
  with_plan(small_plan, () => {
    var session = Session("plan")
    start_picking(edit session)
    for _ in 0..2 {
      expect session.output_after(29s) == ""
      expect session.output_after(1s) == "pick 2 carton 1 lane 1 robot a layer 1 slot 1\n"
    }

    expect session.output_after(29s) == "" and session.process.exit_code() is none
    expect session.output_after(1s) == "" and session.process.exit_code() == 3
  })
}

table Happening | text: Str {
  scan_cola     | "carton 1 cola\n"
  scan_tea      | "carton 2 tea\n"
  contradiction | "carton 1 soap\n"
  batch_end     | "end 2\n"
  done_1        | "done 1\n"
  done_2        | "done 2\n"
  done_3        | "done 3\n"
  stop          | "stop\n"
}

// Messages that arrive together.
type Burst = List<Happening> where it.size <= 4
type Bursts = List<Burst> where it.size <= 5

// All that a run writes, when `filler` follows each message and the input ends with the last burst.
fn transcript(bursts: Bursts, filler: Str) -> Text {
  var written = ""
  with_session((edit session) => {
    wait(1s)
    for index, burst in bursts {
      if index > 0 { wait(6s) }
      session.process.type_text(burst.map(happening => "{happening.text}{filler}").join(""))
    }

    session.process.close_input()
    expect session.process.wait_for_exit(1s) is not none
    written = session.process.stdout() + session.process.stderr()
  })

  written
}

test "all that has arrived is heard before anything is done, however many reads that takes" (
  bursts: Bursts,
) with scenarios {
  blank_line = " ".repeat(64 * 1024) + "\n"
  expect transcript(bursts, blank_line) == transcript(bursts, "")
}

test "no move starts once the input has ended, since it could never be confirmed" with scenarios {
  with_session((edit session) => {
    start_picking(edit session)
    session.process.type_text("carton 2 tea\ndone 2\n")
    session.process.close_input()
    expect session.output_after(1s) == "" and session.process.exit_code() == 3
    expect session.process.stderr().starts_with("disconnected: ")
  })
}

test "the report counts the cartons of the batch that haven't been scanned" with scenarios {
  with_session((edit session) => {
    _ = session.say("end 7\nstop\n")
    expect session.process.stderr().ends_with("infeed: empty\nunscanned: 7\ndiversions: 0\n")
  })
}

test "the log doesn't say that a command is repeated when it can't be sent" with scenarios {
  with_session((edit session) => {
    start_picking(edit session)
    session.process.close_output()
    expect session.process.wait_for_exit(1m) == 3
    expect session.process.stderr().starts_with("can't write to the equipment: ")
    expect not session.process.stderr().contains("asking again")
  })
}
