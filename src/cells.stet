// Writes the names, numbers and times that both kinds of report show, and lines them up in tables.
import printf
import unicode { Align }
import ./pool { Micros }

// The first columns have names, and the rest have numbers.
pub fn aligned(rows: [List<Text>], names: Size = 1) -> Text {
  alignments =
    List.filled_by(rows[0].size, column => if column < names { Align.left } else { Align.right })
  unicode.format_table(rows, alignments)
}

pub fn bug_name(bug: Str, workload: Str, site: Str) -> Text {
  printf.replace_control_chars("{bug}, at {workload}/{site}")
}

pub fn counted(count: Int, noun: Str) -> Text {
  "{count.with_commas()} {noun}{if count == 1 { "" } else { "s" }}"
}

pub fn percent(share: F64) -> Text { "{(100.0 * share).to_fixed(1)}%" }

pub fn no_slot_share(guarded: Int, no_slot: Int) -> Text {
  fitted = guarded + no_slot  // The other samples were larger than a page.
  if fitted > 0 { percent(F64(no_slot) / F64(fitted)) } else { "-" }
}

// Shows a time since the fleet started, rounded down.
pub fn moment(time: Micros?) -> Text {
  micros = time else return "-"
  seconds = micros / 1_000_000
  if micros < 1000 { return "{micros}us" }
  if seconds < 1 { return "{micros / 1000}ms" }
  if seconds < 60 { return "{seconds}.{micros / 100_000 % 10}s" }
  if seconds < 3600 { return "{seconds / 60}m{(seconds % 60).zero_pad(2)}s" }
  "{seconds / 3600}h{(seconds / 60 % 60).zero_pad(2)}m"
}

test "a time is shown in units that suit it" {
  times: List<Micros?> = [none, 999, 1000, 59_999_999, 60_000_000, 3_599_999_999, 90_060_000_000]
  expect times.map(time => moment(time))
    == ["-", "999us", "1ms", "59.9s", "1m00s", "59m59s", "25h01m"]
}
