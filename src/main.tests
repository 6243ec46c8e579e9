// These tests run the real main on a simulated machine.
import json
import server/scenarios { CommandResult, run_command }

// This plan leaves nothing to chance, so its results can be worked out by hand. On each device, one
// block holds a slot for good, and another has two bugs.
const small: [u8] = embed "../test/small.json"
const small_tables: [u8] = embed "../test/small.out"

// More such plans. Each NAME.json has its whole report in NAME.out.
const cases: [(Str, [u8])] = embed "../test/cases/"

fn with_tool(scene: fn()) {
  scenarios.run(main, autostart: false, files: [("small.json", small.utf8_lossy())], scene)
}

fn report_from(arguments: Str) -> Report {
  json.decode<Report>(run_command("--json {arguments}").stdout)
}

fn case_file(name: Str) -> Text {
  (_, bytes) = cases.first_where(((own, _)) => own == name) else panic("there is such a case")
  bytes.utf8_lossy()
}

fn expect_case(name: Str, arguments: Str = "-") {
  expect run_command(arguments, input: case_file("{name}.json"))
    == CommandResult { stdout: case_file("{name}.out") }
}

test "each policy's catches and misses are reported" with scenarios {
  with_tool(() => {
    [right, left, tight] = report_from("small.json").policies else panic("there are three")
    expect right.bugs.map(bug => bug.caught) == [3, 3]
    expect right.bugs.map(bug => bug.first_catch_us) == [90_000_000, 93_000_000]
    expect right.bugs[0].device_hours_per_catch == 1.0
    expect left.bugs[0].misses.get("short_of_guard") == 3 and left.bugs[1].in_freed_slot == 3
    expect tight.bugs.all(bug => bug.missed == 3 and bug.first_catch_us is none)
    expect (tight.most_slots_used, tight.sampled, tight.guarded, tight.no_slot) == (1, 6, 3, 3)
  })
}

test "long-lived blocks are reported, worst first" with scenarios {
  with_tool(() => {
    [right, _, tight] = report_from("small.json").policies else panic("there are three")
    expect right.hogged_share == 0.5 and tight.hogged_share == 1.0
    expect tight.hogs.map(hog => (hog.blocks, hog.mean_slots, hog.mean_slots_at_end))
      == [(3, 1.0, 1.0)]

    longer = small.utf8_lossy().replace(`"0s"`, `"45m"`).replace(`"1s"`, `"30m"`)
    hogs = json.decode<Report>(run_command("--json -", input: longer).stdout).policies[0].hogs
    expect hogs.map(hog => hog.site) == ["parser", "config"]
    expect hogs.map(hog => (hog.mean_slots, hog.mean_slots_at_end)) == [(0.5, 0.0), (0.25, 1.0)]
  })
}

test "a long-lived block is a hog even if the run ends first" with scenarios {
  with_tool(() => expect_case(each("short_run", "hog_threshold", "long_threshold")))
}

test "so it is in the JSON, unless it was too large to guard" with scenarios {
  with_tool(() => expect_case("hog_in_json", "- --json"))
}

test "the summary's no slot is a share of the samples that fit in a page" with scenarios {
  with_tool(() => expect_case(each("full_pool", "nothing_fits")))
}

test "the summary leaves out bugs that never occurred, and says so" with scenarios {
  with_tool(() => expect_case(each("one_bug_absent", "all_bugs_absent")))
}

test "the report is printed as tables" with scenarios {
  with_tool(() => {
    expect run_command("small.json") == CommandResult { stdout: small_tables.utf8_lossy() }
  })
}

test "a name can't send control characters to the terminal" with scenarios {
  with_tool(() => {
    name = each("app", "config", "parser", "off by one", "tight")
    result = run_command("-", input: small.utf8_lossy().replace(name, `\u001b[2J`))
    expect result.exit_code == 0 and not result.stdout.bytes.has(0x1b)
  })
}

test "--slots runs each policy once for each budget" with scenarios {
  with_tool(() => {
    policies = report_from("small.json --slots 0 --slots 3 --slots 0").policies
    expect policies.map(policy => policy.name)
      == ["right@0", "right@3", "left@0", "left@3", "tight@0", "tight@3"]
    expect policies.map(policy => policy.most_slots_used) == [0, 2, 0, 2, 0, 2]
    expect policies.map(policy => policy.bugs[0].caught) == [0, 3, 0, 0, 0, 3]
    expect run_command("small.json --slots 0").stdout
      .ends_with("No guarded block had a lifetime of 1m0s or more.\n")
  })
}

test "--seed and --devices replace the plan's" with scenarios {
  with_tool(() => {
    results = report_from("small.json --seed -7 --devices 10")
    expect results.seed == -7
      and results.devices == 10
      and results.policies[0].bugs[0].planted == 10
  })
}

test "an option that's out of range is refused with 2" with scenarios {
  with_tool(() => {
    expect run_command(
      "small.json {each("--devices 0", "--slots -1", "--slots 4294967296")}"
    ).exit_code == 2

    huge = small.utf8_lossy().replace(`"allocations": "1"`, `"allocations": "1000000000000"`)
    expect run_command("- --devices 4000000000", input: huge) == CommandResult {
      exit_code: 2,
      stderr: "guardplan: --devices: too many allocations to count\n",
    }
  })
}

test "a plan can come from standard input" with scenarios {
  with_tool(() => {
    expect run_command("-", input: small.utf8_lossy()) == run_command("small.json")
  })
}

test "a plan that's missing or wrong is refused with 2" with scenarios {
  with_tool(() => {
    expect run_command("x")
      == CommandResult { exit_code: 2, stderr: "guardplan: \"x\": no such file or folder\n" }
    expect run_command("-", input: `{"workloads": []}`) == CommandResult {
      exit_code: 2,
      stderr: "guardplan: -: \"workloads\": must have a workload\n",
    }

    expect run_command("").exit_code == 2
  })
}
