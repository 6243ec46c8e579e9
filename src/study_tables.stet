// Prints a study of many fleets for people to read.
import printf
import ./advice { shortfalls }
import ./cells { aligned, bug_name, counted, moment, no_slot_share, percent }
import ./pool { Micros }
import ./ranges { Time }
import ./study { Best, BugRow, Study }
import ./timing { Timing }

const first_headings: List<Text> = ["policy", "on time", "median", "90th", "caught", "missed"]

pub fn render(study: Study) -> Text {
  var sections: List<Text> = [
    "{counted(study.fleets, "fleet")} of {counted(study.devices, "device")}, {seeds(study)}\n",
    summary(study),
  ]
  for bug in 0..study.policies[0].bugs.size { sections.push(bug_section(study, bug)) }
  sections.push(recommendation(study))
  sections.join("\n")
}

fn seeds(study: Study) -> Text {
  if study.fleets == 1 { return "seed {study.seed}" }
  "seeds {study.seed} to {study.seed + (study.fleets - 1)}"
}

fn summary(study: Study) -> Text {
  var rows: List<List<Text>> = [first_headings + ["sampled", "no slot", "hogged"]]
  for policy in study.policies {
    cells = first_cells(policy.name, policy.timing.value, policy.caught, policy.missed)
    rows.push(
      cells + [
        policy.sampled.with_commas(),
        no_slot_share(policy.guarded, policy.no_slot),
        percent(policy.hogged_share),
      ]
    )
  }

  // Every policy gets the same occurrences.
  left_out = study.fleets - study.policies[0].timing.value.counted
  if left_out == 0 { return aligned(rows) }
  "{aligned(rows)}Left out: {counted(left_out, "fleet")} in which no bug occurred.\n"
}

fn bug_section(study: Study, index: Size) -> Text {
  var rows: List<List<Text>> = [first_headings]
  for policy in study.policies {
    bug = policy.bugs[index]
    rows.push(first_cells(policy.name, bug.timing.value, bug.caught, bug.missed))
  }

  bug = study.policies[0].bugs[index]
  fleets = counted(bug.timing.value.counted, "fleet")
  "Bug: {name_of(bug)}, in {fleets}\n{aligned(rows)}"
}

fn name_of(bug: BugRow) -> Text { bug_name(bug.name, bug.workload, bug.site) }

fn on_time(timing: Timing) -> Text { "{timing.on_time}/{timing.counted}" }

fn first_cells(policy: Str, timing: Timing, caught: Int, missed: Int) -> List<Text> {
  [
    policy,
    on_time(timing),
    ranked_time(timing.median_us, timing.counted),
    ranked_time(timing.p90_us, timing.counted),
    caught.with_commas(),
    missed.with_commas(),
  ]
}

fn ranked_time(time: Micros?, fleets: Int) -> Text {
  if time is none and fleets > 0 { "never" } else { moment(time) }
}

fn recommendation(study: Study) -> Text {
  var rows: List<List<Text>> = [["policy", "smallest budget", "larger that fail"]]
  for advice in study.advice {
    failures = advice.larger_that_fail.map(slots => "{slots}")
    rows.push([
      advice.policy,
      advice.smallest.map(slots => "{slots}") else "none",
      if failures.is_empty() { "-" } else { failures.join(" ") },
    ])
  }

  deadline = study.deadline_us.map(micros => " by {Time { micros }}") else ""
  title = "Goal: every bug found{deadline}, in {study.goal_percent}% of fleets"
  "{title}\n{aligned(rows)}{verdict(study)}"
}

fn verdict(study: Study) -> Text {
  Best { name, row } = study.best else return "No policy meets the goal.\n"
  var lines = "Best: {printf.replace_control_chars(name)}, with {counted(row.slots, "slot")}.\n"
  for bug in shortfalls(row.bugs, study.goal_percent) {
    fleets = on_time(bug.timing.value)
    lines.add("Short of the goal: {name_of(bug)}, on time in {fleets} fleets.\n")
  }

  lines
}
