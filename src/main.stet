// guardplan [OPTIONS] PLAN
//
// Reads a plan, simulates its fleet under each of its policies, and prints the comparison.
import cli
import io
import system
import ./device
import ./outcomes
import ./plan
import ./pool { Budget }
import ./report { Report }
import ./tables
import ./trial
import ./workload { Count }

// Simulates a fleet that puts sampled allocations against guard pages, and compares how quickly
// each policy exposes the bugs that are planted in it.
data Options {
  plan: cli.FileOrDash,  // a JSON file of workloads and policies, or - for standard input
  json: Bool,            // print JSON in place of tables
  seed: Int?,            // draw another fleet, in place of the plan's seed
  devices: Count?,       // run each workload on this many devices
  slots: List<Budget>,   // run each policy with this budget
}

Options is cli.Cli { plan as "PLAN" }

// Nothing is counted as caught, except by the two functions that are proved to judge an access.
claim never uses outcomes.Ledger.record_catch except [device.judge, trial.judge]

fn main() -> u8 {
  options = cli.read<Options>("guardplan") catch e { return cli.report(e) }
  text = io.reader_or_stdin(options.plan.path()).read_all() catch e { return refuse("{e}") }
  var chosen = plan.read(text) catch e { return refuse("{options.plan.text()}: {e}") }
  if options.seed is some(seed) { chosen.seed = seed }
  chosen.sweep(Set.of(options.slots))
  if options.devices is some(devices) {
    chosen.set_devices(devices) catch _ {
      return refuse("--devices: too many allocations to count")
    }
  }

  results = Report.of(chosen)
  output = if options.json { results.json() } else { tables.render(results) }
  io.write_stdout(output) catch e {
    return io.report(1, "guardplan: the output is incomplete: {e}")
  }

  0
}

fn refuse(message: Str) -> u8 { io.report(2, "guardplan: {system.unquoted_line(message)}") }
