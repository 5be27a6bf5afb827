// palletizer PLAN [--timeout DURATION] [--attempts N]
//
// Commands go to the equipment on standard output, and its messages come on standard input. All
// that's for the operator goes to standard error.

// A crash would leave moves underway, and no report of where the cartons are.
must only panic explicitly

import cli
import io
import sockets
import ./link
import ./plan
import ./report
import ./retries { Attempts, Patience, Timeout }

// Directs conveyor lanes and two stacking robots.
data Options {
  plan: cli.File,          // the lanes, the loop and each pallet's layers, in JSON
  timeout: Timeout = 30s,  // how long to wait for a confirmation
  attempts: Attempts = 3,  // how many times to send a command before giving up
}

Options is cli.Cli { plan as "PLAN", timeout as "--timeout DURATION" }

fn main() -> u8 {
  options = cli.read<Options>("palletizer") catch e { return cli.report(e) }
  chosen = plan.parse(io.read(options.plan.path())) catch e {
    return io.report(2, "palletizer: can't use the plan: {e}")
  }

  patience = Patience { timeout: options.timeout, attempts: options.attempts }
  sockets.receive_signals([:int, :term, :hup], signals => {
    (run, outcome) = link.run(chosen, patience, signals)
    io.print_error(report.account(chosen, run, outcome))
    report.exit_code(outcome)
  })
}
