// palletizer PLAN
import cli
import io
import ./plan

// Directs conveyor lanes and two stacking robots.
data Options {
  plan: cli.File,  // the lanes, the loop and each pallet's layers, in JSON
}

Options is cli.Cli { plan as "PLAN" }

fn main() -> u8 {
  options = cli.read<Options>("palletizer") catch e { return cli.report(e) }
  _ = plan.parse(io.read(options.plan.path())) catch e {
    return io.report(2, "palletizer: can't use the plan: {e}")
  }

  0
}
