// These tests run the real main on a simulated machine.
import json
import server/scenarios { CommandResult, run_command }

// This plan leaves nothing to chance, so its results can be worked out by hand. On each device, one
// block holds a slot for good, and another has two bugs.
const small: [u8] = embed "../test/small.json"
const small_tables: [u8] = embed "../test/small.out"

// More plans, as NAME.json, and their whole reports, as NAME.out.
const cases: [(Str, [u8])] = embed "../test/cases/"

fn with_tool(scene: fn()) {
  scenarios.run(main, autostart: false, files: [("small.json", small.utf8_lossy())], scene)
}

fn report_from(arguments: Str) -> Report {
  json.decode<Report>(run_command("--json {arguments}").stdout)
}

fn case_file(name: Str) -> Text {
  (_, bytes) = cases.first_where(((own, _)) => own == name) else panic("there is such a case")
  bytes.utf8_lossy()
}

// Runs the plan NAME.json, and expects the report NAME.out, unless another is named.
fn expect_case(name: Str, options: Str = "", report: Str? = none) {
  expect run_command("- {options}", input: case_file("{name}.json"))
    == CommandResult { stdout: case_file("{report else name}.out") }
}

// Expects the command to exit with 2 and print no report. Returns its message.
fn refusal(arguments: Str, input: Str = "") -> Text {
  result = run_command(arguments, input: input)
  expect result.exit_code == 2 and result.stdout == ""
  result.stderr
}

// ## A plain run

test "the report is printed as tables" with scenarios {
  with_tool(() => {
    expect run_command("small.json") == CommandResult { stdout: small_tables.utf8_lossy() }
  })
}

test "a plan can come from standard input" with scenarios {
  with_tool(() => {
    expect run_command("-", input: small.utf8_lossy()) == run_command("small.json")
  })
}

test "each policy's catches and misses are reported" with scenarios {
  with_tool(() => {
    [right, left, tight] = report_from("small.json").policies else panic("there are three")
    expect right.bugs.map(bug => bug.caught) == [3, 3]
    expect right.bugs.map(bug => bug.first_catch_us) == [90_000_000, 93_000_000]
    expect right.bugs[0].device_hours_per_catch == 1.0
    expect left.bugs[0].misses.get("short_of_guard") == 3 and left.bugs[1].in_freed_slot == 3
    expect tight.bugs.all(bug => bug.missed == 3 and bug.first_catch_us is none)
    expect (tight.most_slots_used, tight.sampled, tight.guarded, tight.no_slot) == (1, 6, 3, 3)
  })
}

test "the summary's no slot is a share of the samples that fit in a page" with scenarios {
  with_tool(() => expect_case(each("full_pool", "nothing_fits")))
}

test "the summary leaves out bugs that never occurred, and says so" with scenarios {
  with_tool(() => expect_case(each("one_bug_absent", "all_bugs_absent")))
}

test "a name can't send control characters to the terminal" with scenarios {
  with_tool(() => {
    name = each("app", "config", "parser", "off by one", "tight")
    result = run_command("-", input: small.utf8_lossy().replace(name, `\u001b[2J`))
    expect result.exit_code == 0 and not result.stdout.bytes.has(0x1b)
  })
}

test "--slots runs each policy once for each budget" with scenarios {
  with_tool(() => {
    policies = report_from("small.json --slots 0 --slots 3 --slots 0").policies
    expect policies.map(policy => policy.name)
      == ["right@0", "right@3", "left@0", "left@3", "tight@0", "tight@3"]
    expect policies.map(policy => policy.most_slots_used) == [0, 2, 0, 2, 0, 2]
    expect policies.map(policy => policy.bugs[0].caught) == [0, 3, 0, 0, 0, 3]
    expect run_command("small.json --slots 0").stdout
      .ends_with("No guarded block had a lifetime of 1m0s or more.\n")
  })
}

test "--seed and --devices replace the plan's" with scenarios {
  with_tool(() => {
    results = report_from("small.json --seed -7 --devices 10")
    expect results.seed == -7
      and results.devices == 10
      and results.policies[0].bugs[0].planted == 10
  })
}

// ## A plan's settings

// With 257 slots, a policy is run one device at a time. So the next two try both engines.
test "each call site alternates its own edges, starting on the right" with scenarios {
  with_tool(() => expect_case("alternating_edges", "--slots 4 --slots 257"))
}

test "sampling by bytes favors the site with larger blocks" with scenarios {
  with_tool(() => expect_case("sampling_by_bytes", "--slots 256 --slots 257"))
}

test "a reserve or a boost gets an unseen site a slot that hogs would take" with scenarios {
  with_tool(() => expect_case("unseen_sites"))
}

test "a freed slot can be reused in the microsecond that its quarantine ends" with scenarios {
  with_tool(() => expect_case("quarantine_ends"))
}

test "slots and guards both have the plan's page size" with scenarios {
  with_tool(() => expect_case("large_pages"))
}

// ## Hogs

test "long-lived blocks are reported, worst first" with scenarios {
  with_tool(() => {
    [right, _, tight] = report_from("small.json").policies else panic("there are three")
    expect right.hogged_share == 0.5 and tight.hogged_share == 1.0
    expect tight.hogs.map(hog => (hog.blocks, hog.mean_slots, hog.mean_slots_at_end))
      == [(3, 1.0, 1.0)]

    longer = small.utf8_lossy().replace(`"0s"`, `"45m"`).replace(`"1s"`, `"30m"`)
    hogs = json.decode<Report>(run_command("--json -", input: longer).stdout).policies[0].hogs
    expect hogs.map(hog => hog.site) == ["parser", "config"]
    expect hogs.map(hog => (hog.mean_slots, hog.mean_slots_at_end)) == [(0.5, 0.0), (0.25, 1.0)]
  })
}

test "the table of hogs has the three worst sites among all the workloads" with scenarios {
  with_tool(() => expect_case("worst_hogs"))
}

test "a long-lived block is a hog even if the run ends first" with scenarios {
  with_tool(() => expect_case(each("short_run", "hog_threshold", "long_threshold")))
}

test "the JSON has a long-lived block as a hog, unless it was too large to guard" with scenarios {
  with_tool(() => expect_case("hog_in_json", "--json"))
}

// ## Crashes

test "nothing happens after a crash, even in the same microsecond" with scenarios {
  with_tool(() => expect_case(each("crash_stops_device", "crash_in_a_microsecond")))
}

test "neither a miss nor another device's catch stops a device" with scenarios {
  with_tool(() => expect_case(each("crash_at_one_edge", "crash_on_some_devices")))
}

test "a plan can mix policies that crash few devices, most of them and none" with scenarios {
  with_tool(() => expect_case("crash_seldom_or_often"))
}

test "a crash ends a hog's time, and it's still a hog" with scenarios {
  with_tool(() => {
    expect_case("crash_cuts_hogs")
    expect_case("crash_in_json", "--json")
  })
}

test "a policy still crashes with --fleets and --slots" with scenarios {
  with_tool(() => expect_case("crash_in_fleets", "--fleets 3 --deadline 5s --slots 1 --slots 2"))
}

test "a bug that's hidden by another's crash is missed, and counts against the policy"
    with scenarios {
  with_tool(() => {
    input = small.utf8_lossy().replace(`"slots"`, `"on_catch": "crash", "slots"`)
    right =
      json.decode<Report>(run_command("- --json --devices 10", input: input).stdout).policies[0]
    expect right.bugs.map(bug => (bug.planted, bug.caught, bug.missed_as(:run_ended)))
      == [(10, 10, 0), (10, 0, 10)]
    expect run_command("- --fleets 2", input: input).stdout.ends_with("No policy meets the goal.\n")
    expect run_command("small.json --fleets 2").stdout.contains("Best: right")
  })
}

// ## Many fleets, and the recommendation

test "--fleets reports on many fleets, and recommends a budget" with scenarios {
  with_tool(() => {
    expect_case("ten_fleets", "--fleets 10 --deadline 10m --slots 1 --slots 4 --slots 16")
  })
}

test "--fleets has its own JSON, and a microsecond late is late" with scenarios {
  with_tool(() => {
    expect_case("fleets_in_json", "--fleets 2 --deadline 89999999us --slots 2 --slots 1 --json")
  })
}

test "fleets in which no bug occurred are left out, and meet no goal" with scenarios {
  with_tool(() => {
    expect_case("some_fleets_left_out", "--fleets 12 --goal 50 --seed -3 --devices 1")
    expect_case("all_fleets_left_out", "--fleets 2 --goal 1")
  })
}

test "larger budgets that fail are listed once each, ascending" with scenarios {
  with_tool(() => {
    budgets = "--slots 64 --slots 4 --slots 1 --slots 8 --slots 2{each("", " --slots 8")}"
    expect_case("larger_budgets_fail", "--fleets 3 {budgets}")
  })
}

test "a tie for best goes to fewer samples, and then to the plan's order" with scenarios {
  with_tool(() => expect_case("tied_policies", "--fleets 1 --deadline 90s --goal 100"))
}

test "the best policy has its name from the plan, even one with an @" with scenarios {
  with_tool(() => {
    input = case_file("one_catch.json").replace("plain", "plain@9")
    expect run_command("- --fleets 2 --slots 0 --slots 1", input: input).stdout
      .ends_with("Best: plain@9, with 1 slot.\n")
    results = json.decode<Study>(run_command("- --fleets 2 --slots 1 --json", input: input).stdout)
    expect results.best_name == "plain@9" and results.deadline_us is none
  })
}

test "the best policy isn't mistaken for another's row that has its name" with scenarios {
  with_tool(() => expect_case("named_like_a_row", "--fleets 10 --goal 50 --slots 2 --slots 1"))
}

test "a rare bug that the best policy never catches is named" with scenarios {
  with_tool(() => expect_case("blind_spot", "--fleets 100"))
}

test "each bug that's short of the goal at the recommended budget is named" with scenarios {
  with_tool(() => {
    budgets = "--slots 1 --slots 8 --slots 4"
    expect_case("short_of_goal", "--fleets 12 --deadline 30s --goal 50 {budgets}")
  })
}

test "no bug is said to fall short if no policy meets the goal, or in the JSON" with scenarios {
  with_tool(() => {
    options = "--fleets 12 --deadline 30s --slots 8"
    expect_case("short_of_goal", "{options} --goal 51", report: "short_with_no_best")
    expect_case("short_of_goal", "{options} --goal 50 --json", report: "short_in_json")
  })
}

test "with --fleets, a name can't send control characters to the terminal" with scenarios {
  with_tool(() => {
    name = each("app", "parser", "off by one", "right")
    result = run_command(
      "- --fleets 2",
      input: small.utf8_lossy().replace("\"name\": \"{name}", `"name": "\u001b[2J`),
    )
    expect result.stdout.contains("[2J") and not result.stdout.bytes.has(0x1b)
  })
}

// ## Refusals

test "a plan that's missing or wrong is refused with 2" with scenarios {
  with_tool(() => {
    expect refusal("x") == "guardplan: \"x\": no such file or folder\n"
    expect refusal("-", `{"workloads": []}`)
      == "guardplan: -: \"workloads\": must have a workload\n"
    expect refusal("").contains("PLAN")
  })
}

test "an unknown on_catch is refused with 2" with scenarios {
  with_tool(() => {
    input = case_file("crash_stops_device.json").replace(`"crash"`, `"restart"`)
    expect refusal("-", input).contains("on_catch")
  })
}

test "an option that's out of range is refused with 2" with scenarios {
  with_tool(() => {
    (option, bad) = each(("--devices", "0"), ("--slots", "-1"), ("--slots", "4294967296"))
    expect refusal("small.json {option} {bad}").contains(option)

    huge = small.utf8_lossy().replace(`"allocations": "1"`, `"allocations": "1000000000000"`)
    expect refusal("- --devices 4000000000", huge)
      == "guardplan: --devices: too many allocations to count\n"
  })
}

test "--deadline and --goal need --fleets" with scenarios {
  with_tool(() => {
    option = each("--deadline 5m", "--goal 90")
    expect refusal("- {option}", case_file("one_catch.json")).contains("needs --fleets")
  })
}

test "a bad number of fleets, deadline or goal is refused" with scenarios {
  with_tool(() => {
    input = case_file("one_catch.json")
    for bad in ["0", "10001", "-1", "2.5"] {
      expect refusal("- --fleets {bad}", input).contains("--fleets")
    }

    for bad in ["5", "-1s", "1s..2s", "40000y"] {
      expect refusal("- --fleets 2 --deadline {bad}", input).contains("--deadline")
    }

    for bad in ["0", "101", "99.5", "90%"] {
      expect refusal("- --fleets 2 --goal {bad}", input).contains("--goal")
    }
  })
}

test "the last seed may be 2^63 - 1, and no more" with scenarios {
  with_tool(() => {
    unseeded = case_file("one_catch.json")
    expect refusal("- --fleets 2 --seed 9223372036854775807", unseeded).contains("seed")

    input = unseeded.replace(`"workloads"`, `"seed": 9223372036854775806, "workloads"`)
    expect refusal("- --fleets 3", input).contains("seed")
    expect run_command("- --fleets 2", input: input).stdout
      .starts_with("2 fleets of 2 devices, seeds 9223372036854775806 to 9223372036854775807\n")
  })
}

test "the limit on allocations is for all the fleets together" with scenarios {
  with_tool(() => {
    input = case_file("one_catch.json")
      .replace(`"allocations": "1"`, "\"allocations\": \"{1 << 60}\"")
      .replace(`{"one_in": 1}`, "\{\"one_in\": {1 << 60}}")
    expect refusal(each("- --fleets 2", "- --fleets 4 --devices 1"), input)
      == "guardplan: --fleets: too many allocations to count\n"

    row = json.decode<Study>(
      run_command("- --fleets 3 --devices 1 --json", input: input).stdout
    ).policies[0]
    expect row.caught + row.missed == 3 << 60
  })
}
