// guardplan [OPTIONS] PLAN
//
// Reads a plan, simulates its fleet under each of its policies, and prints the comparison. With
// --fleets, it does so for many fleets, and recommends a budget.
import cli
import io
import system
import ./advice { Goal }
import ./device
import ./outcomes
import ./plan
import ./pool { Budget }
import ./ranges { Time }
import ./report { Report }
import ./report_tables
import ./study { Fleets, Study }
import ./study_tables
import ./trial
import ./workload { Count }

const usual_goal = 90

// Simulates a fleet that puts sampled allocations against guard pages, and compares how quickly
// each policy exposes the bugs that are planted in it.
data Options {
  plan: cli.FileOrDash,  // a JSON file of workloads and policies, or - for standard input
  json: Bool,            // print JSON in place of tables
  seed: Int?,            // draw another fleet, in place of the plan's seed
  devices: Count?,       // run each workload on this many devices
  slots: List<Budget>,   // run each policy with this budget
  fleets: Fleets?,       // run this many fleets, with consecutive seeds, and recommend a budget
  deadline: Time?,       // with --fleets, a bug has to be caught by this time
  goal: Goal?,           // with --fleets, this percentage of them have to be on time (default: 90)
}
  where deadline is none or fleets is not none, "--deadline needs --fleets",
    goal is none or fleets is not none, "--goal needs --fleets"

Options is cli.Cli {
  plan as "PLAN", deadline as "--deadline TIME", goal as "--goal PERCENT"
}

// Nothing is counted as caught, except by the two functions that are proved to judge an access.
claim never uses outcomes.Ledger.record_catch except [device.judge, trial.judge]

fn main() -> u8 {
  options = cli.read<Options>("guardplan") catch e { return cli.report(e) }
  text = io.reader_or_stdin(options.plan.path()).read_all() catch e { return refuse("{e}") }
  var chosen = plan.read(text) catch e { return refuse("{options.plan.text()}: {e}") }
  if options.seed is some(seed) { chosen.seed = seed }
  if options.devices is some(devices) {
    chosen.set_devices(devices) catch _ {
      return refuse("--devices: too many allocations to count")
    }
  }

  budgets = Set.of(options.slots)
  output = if options.fleets is some(fleets) {
    if not chosen.can_count(fleets) { return refuse("--fleets: too many allocations to count") }
    if chosen.seed.checked_add(fleets - 1) is none {
      return refuse("--fleets: the last seed would pass 2^63 - 1")
    }

    results =
      Study.of(chosen, budgets, fleets, options.deadline?.micros, options.goal else usual_goal)
    if options.json { results.json() } else { study_tables.render(results) }
  } else {
    chosen.sweep(budgets)
    results = Report.of(chosen)
    if options.json { results.json() } else { report_tables.render(results) }
  }

  io.write_stdout(output) catch e {
    return io.report(1, "guardplan: the output is incomplete: {e}")
  }

  0
}

fn refuse(message: Str) -> u8 { io.report(2, "guardplan: {system.unquoted_line(message)}") }
