// Counts a squad's occurrences that aren't sampled, by arithmetic on the gaps between samples.
//
// It hears of a sample from the chains, as that's found, and knows nothing of any trial. So if a
// sampled occurrence is later lost or played twice, or a chain isn't walked to its end, the
// verdicts don't add up to what was planted. It needn't hear of a sample that has no bug.
import ./outcomes { Total }
import ./rows { Lane, Row, Small, lanes }
import ./squad { Squad }

pub type Gaps {
  squad: read Squad,
  starts: List<Row>,                               // for each caller, where its open gap starts
  held: Map<(Size, Lane), List<Small>> = Map(),    // by caller, the samples that could yet be void
  pub readonly occurrences: List<[Total; lanes]>,  // for each bug, in the gaps that are closed
}

pub fn Gaps.new(squad: read Squad) -> Gaps {
  Gaps {
    squad,
    starts: List.filled(squad.callers.size, [0; lanes]),
    occurrences: List.filled(squad.model.bugs, [0; lanes]),
  }
}

// Each caller's samples have to come in order.
pub fn Gaps.add_sample(edit self, caller: Size, lane: Lane, index: Small) {
  @close(caller, lane, index)
  @starts[caller][lane] = index + 1
}

// Counts the occurrences from the caller's last sample up to the allocation at `end`.
pub fn Gaps.close(edit self, caller: Size, lane: Lane, end: Small) {
  require end >= @starts[caller][lane]

  start = replace(edit @starts[caller][lane], end)
  if start == end { return }
  site = @squad.model.sites[@squad.callers[caller].site]
  stream = @squad.stream(caller, lane)
  for bug in 0..stream.site.bugs.size {
    @occurrences[site.first_bug + bug][lane] += stream.occurrences_before(bug, end)
      - stream.occurrences_before(bug, start)
  }
}

// Holds a boosted sample until it's known whether the boost lasts that long.
pub fn Gaps.hold_sample(edit self, caller: Size, lane: Lane, index: Small) {
  @held.get_or_insert((caller, lane), []).push(index)
}

// A caller's boost ended at this sample, so those that are held after it are void.
pub inline fn Gaps.end_boost(edit self, caller: Size, lane: Lane, last: Small) {
  if @held.is_empty() or not @squad.has_bugs(caller) { return }
  held = @held.swap_remove((caller, lane)) else return
  for index in held {
    if index <= last { @add_sample(caller, lane, index) }
  }
}

// The boosts that are left have lasted for the whole window.
pub fn Gaps.end_window(edit self) {
  for (caller, lane), held in replace(edit @held, Map()) {
    for index in held { @add_sample(caller, lane, index) }
  }
}
