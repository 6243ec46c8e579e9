// Prints the report of one fleet for people to read.
import ./cells { aligned, bug_name, counted, moment, no_slot_share, percent }
import ./outcomes { Miss }
import ./ranges { Time }
import ./report { Report, all_found_by }

// For each policy. The JSON has them all.
const hogs_shown = 3

pub fn render(report: Report) -> Text {
  var sections: List<Text> = [
    "{counted(report.devices, "device")}, seed {report.seed}\n",
    summary(report),
  ]
  for bug in 0..report.policies[0].bugs.size { sections.push(bug_section(report, bug)) }
  sections.push(hog_section(report))
  sections.join("\n")
}

fn summary(report: Report) -> Text {
  var rows: List<List<Text>> = [
    [
      "policy", "slots used", "bugs found", "all found by", "caught", "missed", "sampled",
      "no slot", "hogged",
    ],
  ]

  for policy in report.policies {
    occurred = policy.bugs.filter(bug => bug.planted > 0)
    rows.push([
      policy.name,
      "{policy.most_slots_used}/{policy.slots}",
      "{occurred.count(bug => bug.caught > 0)}/{occurred.size}",
      moment(all_found_by(occurred)),
      policy.bugs.sum(bug => bug.caught).with_commas(),
      policy.bugs.sum(bug => bug.missed).with_commas(),
      policy.sampled.with_commas(),
      no_slot_share(policy.guarded, policy.no_slot),
      percent(policy.hogged_share),
    ])
  }

  // Every policy gets the same occurrences.
  left_out = report.policies[0].bugs.count(bug => bug.planted == 0)
  if left_out == 0 { return aligned(rows) }
  "{aligned(rows)}Left out: {counted(left_out, "bug")} that never occurred.\n"
}

// A reason for missing the bug gets a column only if it applied under some policy.
fn bug_section(report: Report, index: Size) -> Text {
  reasons = Miss.all.filter(
    reason => report.policies.any(policy => policy.bugs[index].missed_as(reason) > 0)
  )
  var heading: List<Text> = [
    "policy", "caught", "devices", "first catch", "device-h/catch", "missed",
  ]
  for reason in reasons { heading.push(reason.heading) }

  var rows: List<List<Text>> = [heading]
  for policy in report.policies {
    bug = policy.bugs[index]
    var row: List<Text> = [
      policy.name,
      bug.caught.with_commas(),
      bug.devices_that_caught.with_commas(),
      moment(bug.first_catch_us),
      bug.device_hours_per_catch.map(hours => three_digits(hours)) else "-",
      bug.missed.with_commas(),
    ]

    for reason in reasons { row.push(bug.missed_as(reason).with_commas()) }
    rows.push(row)
  }

  bug = report.policies[0].bugs[index]
  name = bug_name(bug.name, bug.workload, bug.site)
  "Bug: {name}, {counted(bug.planted, "occurrence")}\n{aligned(rows)}"
}

fn hog_section(report: Report) -> Text {
  var rows: List<List<Text>> = [["policy", "site", "blocks", "hogged", "mean slots", "at the end"]]
  for policy in report.policies {
    for hog in policy.hogs.first_items(hogs_shown) {
      rows.push([
        policy.name,
        "{hog.workload}/{hog.site}",
        hog.blocks.with_commas(),
        percent(hog.hogged_share),
        hog.mean_slots.to_fixed(2),
        hog.mean_slots_at_end.to_fixed(2),
      ])
    }
  }

  threshold = Time { micros: report.hog_after_us }
  if rows.size == 1 {
    return "No guarded block had a lifetime of {threshold} or more.\n"
  }

  "Worst hogs: guarded blocks with a lifetime of {threshold} or more\n{aligned(rows, names: 2)}"
}

// Shows at least three significant digits, and no exponent.
fn three_digits(number: F64) -> Text {
  var places = 0
  while number > 0.0 and number * F64(10).powi(places) < 100.0 { places += 1 }
  number.to_fixed(places)
}

expect [0.000_123_4, 1.0, 12.34, 12_345.6].map(n => three_digits(n))
  == ["0.000123", "1.00", "12.3", "12346"]
