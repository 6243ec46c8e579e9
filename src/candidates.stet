// The step that every walk along a caller's chains is made of.
import ./rows { Mask, Row, every_lane, has_lane, lanes, lanes_where }
import ./samplers { Samplers }
import ./squad { Callers, SiteModel }

// The candidates that follow, and which of the present ones are `kept` as samples. A lane has
// `doubts` if an estimate does, or if it may have a bug, and is then for the exact code.
pub data Examined { next: Row, kept: Mask, too_large: Mask, doubts: Mask }

// Only the `due` lanes of the result mean anything.
pub inline fn examine(
  callers: Callers,
  site: SiteModel,
  samplers: Samplers,
  index: Row,
  boosted: Mask,
  due: Mask,
) -> Examined {
  claim every lane in 0..lanes {
    if callers.has_bug(site, lane, index[lane]) { has_lane(result.doubts, lane) }
  }

  (streams, dice) = (callers.streams, callers.sampling_dice)
  (next, gap_doubts) = samplers.following(dice, index, streams.count, boosted, due)
  var doubts = gap_doubts, kept = every_lane, too_large: Mask = 0
  if samplers.go_by_size() or site.may_be_too_large {
    (sizes, size_doubts) = streams.sizes(site.shape, index)
    doubts |= size_doubts
    kept = samplers.keep(dice, index, sizes, boosted)
    too_large = lanes_where(lane => sizes[lane] > site.page_bytes)
  }

  if site.shape.has_bugs() { doubts |= streams.suspects(site.shape, index) }
  Examined { next, kept, too_large, doubts }
}

// This does nothing, but a walk has to prove it of the lanes that it doesn't leave to the exact
// code.
pub inline fn have_no_bugs(callers: Callers, site: SiteModel, index: Row, passed: Mask) {
  proved require every lane in 0..lanes {
    not (has_lane(passed, lane) and callers.has_bug(site, lane, index[lane]))
  }
}
