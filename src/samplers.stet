// Finds a call site's samples on eight devices. A lane that isn't doubtful gives exactly what a
// Sampler does.
import ./dice { Dice, DiceRow }
import ./estimate { Rounder }
import ./policy { Sampler, Sampling }
import ./ranges { Positive }
import ./rows { Mask, Row, every_lane, has_lane, lanes, lanes_where }
import ./workload { Site }

// In each method, `boosted` has the lanes whose device hasn't seen the site yet.
pub type Samplers {
  pub readonly seen: Sampler,
  pub readonly unseen: Sampler,
  seen_gaps: Rounder,
  unseen_gaps: Rounder,
  pub readonly boost_is_certain: Bool,  // An unseen site's every allocation is a candidate.
}

pub fn Samplers.new(sampling: Sampling, boost: Positive, site: Site) -> Samplers {
  (seen, unseen) = (Sampler.new(sampling, 1, site), Sampler.new(sampling, boost, site))
  Samplers {
    seen,
    unseen,
    seen_gaps: gaps_of(seen),
    unseen_gaps: gaps_of(unseen),
    boost_is_certain: unseen.top_chance == 1.0,
  }
}

// The smallest fraction is 2^-53, whose logarithm is above -37.
fn gaps_of(sampler: Sampler) -> Rounder {
  Rounder.new(0, -37.0 * sampler.gap_scale, -ln_error * sampler.gap_scale)
}

pub inline fn Samplers.pick(self, is_boosted: Bool) -> read Sampler {
  if is_boosted { @unseen } else { @seen }
}

// Returns each lane's first candidate from its start on, or its count if there's none, and the
// lanes in which that's doubtful.
pub inline fn Samplers.candidates(
  self,
  dice: DiceRow,
  starts: Row,
  count: Row,
  boosted: Mask,
) -> (Row, Mask) {
  var found: Row = [0; lanes], doubts = [false; lanes]
  for lane in 0..lanes {
    is_boosted = has_lane(boosted, lane)
    scale = if is_boosted { @unseen.gap_scale } else { @seen.gap_scale }
    gaps = Rounder.either(is_boosted, @unseen_gaps, @seen_gaps)
    gap = gaps.product(quick_ln(dice.lane(lane).at(2 * starts[lane])), scale)
    found[lane] = min(starts[lane] + gap.whole, count[lane])
    doubts[lane] = gap.is_doubtful
  }

  (found, lanes_where(lane => doubts[lane]))
}

// The same, for the candidates after these. Only the `wanted` lanes mean anything.
pub inline fn Samplers.following(
  self,
  dice: DiceRow,
  indexes: Row,
  count: Row,
  boosted: Mask,
  wanted: Mask,
) -> (Row, Mask) {
  var starts: Row = [0; lanes]
  for lane in 0..lanes { starts[lane] = min(indexes[lane] + 1, count[lane]) }
  if @boost_is_certain and wanted & ~boosted == 0 { return (starts, 0) }
  @candidates(dice, starts, count, boosted)
}

// Whether a candidate may be turned down for its size. If not, each of them is a sample.
pub fn Samplers.go_by_size(self) -> Bool { @seen.sampling is :per_bytes(_) }

// Returns the lanes whose candidates are samples.
pub inline fn Samplers.keep(self, dice: DiceRow, indexes: Row, sizes: Row, boosted: Mask) -> Mask {
  :per_bytes(bytes) = @seen.sampling else return every_lane
  lanes_where(lane => {
    boost = if has_lane(boosted, lane) { F64(@unseen.boost) } else { 1.0 }
    top_chance = if has_lane(boosted, lane) { @unseen.top_chance } else { @seen.top_chance }

    // The left side is at most 1, so it makes no difference that the chance isn't capped.
    dice.lane(lane).at(2 * indexes[lane] + 1).fraction() * top_chance
      <= boost * F64(sizes[lane]) / F64(bytes)
  })
}

const ln_error = 1e-8

// The polynomial that meets ln(x) at ten Chebyshev nodes between 1 and 2, lowest power first.
const terms = [
  -2.4796443198843527, 6.325065295627551, -8.830541778322312, 9.524661703197628, -7.380484559697811,
  4.040102470315928, -1.5258331601582702, 0.37860029933196293, -0.05558818652065729,
  0.0036622421681798746,
]

// Returns `dice.fraction().ln()`, to within `ln_error`. The terms are paired, and not nested,
// since each gap has to wait for the one before it.
inline fn quick_ln(dice: Dice) -> F64 {
  (x, halvings) = dice.split_fraction()
  x2 = x * x
  x4 = x2 * x2
  low = x.mul_add(terms[3], terms[2]).mul_add(x2, x.mul_add(terms[1], terms[0]))
  middle = x.mul_add(terms[7], terms[6]).mul_add(x2, x.mul_add(terms[5], terms[4]))
  high = x.mul_add(terms[9], terms[8]).mul_add(x4 * x4, F64(halvings) * F64(0.5).ln())
  middle.mul_add(x4, low) + high
}
