// palletizer PLAN [--timeout DURATION] [--attempts N] [--state FILE] [--lift N]... [--more]
//
// Commands go to the equipment on standard output, and its messages come on standard input. All
// that's for the operator goes to standard error.

// A crash would leave moves underway, and no report of where the cartons are.
must only panic explicitly

import cli
import io
import sockets
import ./coordinator { Amendments }
import ./link { Finished }
import ./plan
import ./report
import ./retries { Attempts, Patience, Timeout }
import ./startup

// Directs conveyor lanes and two stacking robots.
data Options {
  plan: cli.File,          // the lanes, the loop and each pallet's layers, in JSON
  timeout: Timeout = 30s,  // how long to wait for a confirmation
  attempts: Attempts = 3,  // how many times to send a command before giving up
  state: cli.File?,        // keep the run's record in FILE, and resume from it if it exists
  lift: List<Int>,         // carton N has been taken off the line or a pallet since the saved run
  more: Bool,              // cartons are being added to the saved run's batch
}

Options is cli.Cli {
  plan as "PLAN", timeout as "--timeout DURATION", state as "--state FILE", lift as "--lift N"
}

fn main() -> u8 {
  options = cli.read<Options>("palletizer") catch e { return cli.report(e) }
  chosen = plan.parse(io.read(options.plan.path())) catch e {
    return io.report(2, "palletizer: can't use the plan: {e}")
  }

  patience = Patience { timeout: options.timeout, attempts: options.attempts }
  amendments = Amendments { lifted: options.lift, has_more: options.more }
  sockets.receive_signals([:int, :term, :hup], signals => {
    start = startup.begin(options.state?.path(), chosen, patience, amendments) catch e {
      return io.report(2, "palletizer: can't start: {e}")
    }

    if report.opening(start) is some(line) { io.print_error(line) }

    Finished { coordinator, outcome, is_unsaved } =
      link.run(chosen, start, patience.timeout, signals)
    io.print_error(report.account(chosen, coordinator, outcome, is_unsaved))
    report.exit_code(outcome, is_unsaved)
  })
}
