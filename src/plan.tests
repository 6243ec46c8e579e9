import random
import ./fixtures { off_by_one }
import ./policy { OnCatch }
import ./ranges { Time, Times }
import ./workload { Bug }

const one_site = """
  \{"name": "parser", "allocations": "10..20", "size": "8", "lifetime": "1ms..2s",
   "bugs": [\{"name": "off by one", "one_in": 5, "access": \{"overflow": "1"}}]}
  """

const one_policy = `{"name": "plain", "slots": 4, "quarantine": "5s", "sampling": {"one_in": 10}}`

fn plan_with(sites: Str = one_site, policies: Str = one_policy) -> Text {
  `{"workloads": [{"name": "app", "devices": 3, "duration": "1m", "sites": [`
    + "{sites}]}], \"policies\": [{policies}]}"
}

fn error_in(text: Str) -> Text {
  _ = read(text) catch e { return "{e}" }
  "none"
}

fn error_after(before: Str, after: Str) -> Text { error_in(plan_with().replace(before, after)) }

test "a plan is read, with its defaults" {
  plan = read(plan_with())
  expect plan.seed == 1 and plan.page_bytes == 4096
  expect plan.policies == [
    Policy {
      name: "plain",
      slots: 4,
      quarantine: Time { micros: 5_000_000 },
      sampling: :one_in(10),
      edge: :random,
      on_catch: :continue,
    },
  ]

  parser = plan.workloads[0].sites[0]
  expect parser.copies == 1 and parser.alignment == 16 and parser.during is none
  expect parser.lifetime == Times { low: 1000, high: 2_000_000 }
  expect parser.bugs == [Bug { ..off_by_one, name: "off by one", one_in: 5 }]
}

test "a value that's out of range is reported with its place" {
  expect error_after(`"8"`, `"0..8"`) == `"workloads[0].sites[0].size": must be at least 1`
  expect error_after(`"8"`, `"9..8"`).contains("must be a whole number or a rising range")
  expect error_after(`"5s"`, `"5"`).starts_with(`"policies[0].quarantine": must be a time`)
  expect error_after(`"1ms..2s"`, `"0s"`).ends_with(`lifetime": must be at least 1us`)
  expect error_after(`"slots": 4`, `"slots": -1`).ends_with(`slots": must be 0 to 4294967295`)
  expect error_after(`"one_in": 10`, `"one_in": 0`).ends_with(`one_in": must be 1 to 2^60`)
  expect error_after(`"size"`, `"alignment": 24, "size"`).contains("must be a power of two")
}

test "a range with three dots is refused" {
  expect error_after(`"1ms..2s"`, `"10ms...30s"`).contains("must be a time or a rising range")
}

test "a misspelled setting is refused" {
  expect error_after(`"slots"`, `"egde": "left", "slots"`).ends_with("Did you mean edge?")
}

test "on_catch is continue or crash, and anything else is refused by name" {
  for choice in OnCatch.all {
    text = plan_with().replace(`"slots"`, "\"on_catch\": \"{choice.name}\", \"slots\"")
    expect read(text).policies[0].on_catch == choice
  }

  bad = each(
    `"restart"`,
    `"Crash"`,
    `""`,
    "null",
    "true",
    "1",
    `["crash"]`,
    `{"crash": null}`,
    `{"crash": {}}`,
  )
  expect error_after(`"slots"`, "\"on_catch\": {bad}, \"slots\"")
    .starts_with(`"policies[0].on_catch`)
}

test "a site has to allocate before the run ends" {
  expect error_after(`"size"`, `"during": "30s..60s", "size"`) == "none"
  expect error_after(`"size"`, "\"during\": \"{each("30s..61s", "1m")}\", \"size\"")
    == `"workloads[0]": has a site that allocates after the run ends`
}

test "a fleet whose totals wouldn't fit is refused" {
  expect error_after(`"10..20"`, `"1000000000000000000"`) == "none"
  expect error_after(`"10..20"`, `"1000000000000000000", "copies": 2`)
    == `"workloads": make too many allocations to count`
}

// Splits a workload's call sites among a few sites, some of which allocate nothing.
fn workload_with(call_sites: Int, name: Str, edit rng: random.Rng) -> Text {
  var sites = List<Text>(), left = call_sites
  while left > 0 {
    copies = [1, rng.between(1, left), left][rng.below(3)]
    site = one_site.replace("10..20", ["0", "10..20"][rng.below(2)])
    sites.push(if copies == 1 { site } else { "\{\"copies\": {copies}, {site[1..]}" })
    left -= copies
  }

  "\{\"name\": \"{name}\", \"devices\": 3, \"duration\": \"1m\", \"sites\": [{sites.join(",")}]}"
}

test "a plan is read just if no workload has over a million call sites, or else says which has" {
  for seed in 0..300 {
    var rng = random.new(seed)
    sizes = [0, 1, 600_000, 1_000_000, 1_000_000, 1_000_001, 2_000_000, (1 << 32) - 1, 1 << 62]
    counts = List.filled_by(rng.between(1, 3), _ => sizes[rng.below(sizes.size)])
    workloads = List.filled_by(counts.size, at => workload_with(counts[at], "app {at}", edit rng))
    error = error_in("\{\"workloads\": [{workloads.join(",")}], \"policies\": [{one_policy}]}")
    if counts.find_where(count => count > 1_000_000) is some(first) {
      expect error.starts_with("\"workloads[{first}]") and error.contains("call sites")
    } else {
      expect error == "none"
    }
  }
}

test "there has to be a policy, and each needs its own name" {
  expect error_in(plan_with(policies: "")) == `"policies": must have a policy`
  expect error_in(plan_with(policies: "{one_policy}, {one_policy}"))
    == `"policies": must have different names`
}

test "damaged input is read or refused, and never panics" (position: u16, new_byte: u8?) {
  var input = copy plan_with().bytes
  index = Int(position) % input.size
  if new_byte is some(byte) { input[index] = byte } else { input.truncate(index) }
  plan = read(input) catch _ { return }
  expect plan.workloads.size == 1 and plan.policies.size == 1
}
