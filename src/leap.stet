// Counts a long run of one device's samples, none of which can get a slot.
//
// That's a single chain, so it would use one lane. But two chains that land on the same allocation
// are the same from there on, and where samples are dense, any two soon do. So the run is cut into
// pieces, and each piece's chain starts from a guess a little before it. If each piece then begins
// where the one before it ends, the guesses were right.
import ./candidates { Examined, examine, have_no_bugs }
import ./outcomes { Total }
import ./policy { Sampler }
import ./rows { Mask, Row, Small, every_lane, for_each_lane, lanes, lanes_where }
import ./samplers { Samplers }
import ./squad { Callers, SiteModel }

// Enough to keep the processor busy while each row waits for its last step.
const most_rows = 6

// How many allocations it takes for two chains to meet, all but a few times in a million.
fn run_up(sampler: Sampler) -> Small {
  (12.0 / (sampler.top_chance * sampler.top_chance)).to_int_clamped(0, 1 << 46)
}

// Over fewer allocations than this, walking is as quick.
pub fn shortest_leap(sampler: Sampler) -> Int { 4 * lanes * run_up(sampler) }

// One device's caller, which is repeated in every lane.
pub data Chain { site: read SiteModel, samplers: read Samplers, is_boosted: Bool, callers: Callers }

// The counts leave out the `unsure` candidates, which are listed in order for the exact code.
pub data Leap { next: Small, sampled: Total = 0, too_large: Total = 0, unsure: List<Small> = [] }

// A piece of the run in each lane.
data Pieces { index: Row, end: Row }

// Passes the candidates from the one at `first` up to about `limit`. Returns none if a guess was
// wrong.
pub simd fn Chain.leap(self, first: Small, limit: Small) -> Leap? {
  require limit - first >= shortest_leap(@samplers.pick(@is_boosted))

  lead = run_up(@samplers.pick(@is_boosted))
  row_count = min((limit - first) / (2 * lanes * lead), most_rows)
  length = (limit - first) / (row_count * lanes)
  var rows = List.filled(row_count, Pieces { index: [0; lanes], end: [0; lanes] })
  for row, edit pieces in rows {
    for lane in 0..lanes {
      pieces.end[lane] = first + (row * lanes + lane) * length
      pieces.index[lane] = max(pieces.end[lane] - lead, first)
    }
  }

  _ = @walk(edit rows)
  guesses = rows.flat_map(pieces => copy pieces.index[..])
  for edit pieces in rows {
    for edit end in pieces.end { end += length }
  }

  var leap = @walk(edit rows)
  reached = rows.flat_map(pieces => copy pieces.index[..])
  if guesses[1..] != reached[..reached.size - 1] { return none }
  leap.unsure.sort()
  leap.next = reached[reached.size - 1]
  leap
}

// Takes each piece to its first candidate at or after its end, and counts those that it passes.
simd fn Chain.walk(self, edit rows: [Pieces]) -> Leap {
  boosted = if @is_boosted { every_lane } else { 0 }
  var leap = Leap { next: 0 }, goes_on = true
  while goes_on {
    goes_on = false
    for edit pieces in rows {
      index = pieces.index
      due = lanes_where(lane => index[lane] < pieces.end[lane])
      goes_on |= due != 0
      Examined { next, kept, too_large, doubts } =
        examine(@callers, @site, @samplers, index, boosted, due)
      sure = due & ~doubts
      have_no_bugs(@callers, @site, index, sure)
      leap.sampled += (sure & kept).count_ones()
      leap.too_large += (sure & kept & too_large).count_ones()

      var moved: Row = [0; lanes]
      for lane in 0..lanes {
        moved[lane] = if index[lane] < pieces.end[lane] { next[lane] } else { index[lane] }
      }

      pieces.index = moved
      if sure != due {
        @step_exactly(edit pieces, index, due & ~sure, edit leap.unsure)
      }
    }
  }

  leap
}

fn Chain.step_exactly(self, edit pieces: Pieces, from: Row, mask: Mask, edit unsure: List<Small>) {
  sampler = @samplers.pick(@is_boosted)
  for_each_lane(mask, lane => {
    unsure.push(from[lane])
    pieces.index[lane] = sampler.candidate(
      from[lane] + 1,
      @callers.streams.count[lane],
      @callers.sampling_dice.lane(lane),
    )
  })
}
