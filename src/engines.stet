// Says which engine runs each policy: squads of eight devices, or one device at a time. Both give
// the same totals, so a poor choice only costs time. Squads are usually much quicker, so they get
// every policy that `choose_squad_work` doesn't rule out.
//
// Two things show only once a squad is running, and hand work back to the other engine:
// - If a burst is too large to sort, the run fails with `Overcrowded`. fleet.stet then runs that
//   group's policies on all of the workload's devices, one at a time.
// - If a policy that crashes has a catch, group.stet runs it again on just that squad's devices.
import parallel
import ./device { Device }
import ./group { Group, groups_of }
import ./plan { Plan }
import ./pool { most_slots_in_rows }
import ./samplers { Samplers }
import ./schedule { usual_window }
import ./squad { Model, SiteModel }
import ./streams { fits_in_rows }
import ./window { KeyLayout }

// What squads are to run of one workload. A policy that's in no group is run one device at a time.
pub data SquadWork { model: Model, groups: List<Group> }

pub spec fn SquadWork.is_from(self, plan: Plan) -> Bool {
  @model.page_bytes == plan.page_bytes
    and every group in @groups { identical(group.policies, plan.policies[..]) }
}

// Returns none if the workload's times or counts are too large for any squad.
pub fn choose_squad_work(plan: read Plan, workload: Size) -> SquadWork? {
  claim if result is some(work) { work.is_from(plan) }

  if not fits_in_rows(plan.workloads[workload]) { return none }
  model = Model.new(plan.workloads[workload], plan.page_bytes)

  var numbers = plan.policy_numbers()
  numbers.retain(number => plan.policies[number].slots <= most_slots_in_rows)

  // For a single squad, it isn't worth finding out whether a policy really crashes.
  may_crash = numbers.filter(number => plan.policies[number].on_catch is :crash)
  ruled_out = if model.squads() == 1 {
    Set.of(may_crash)
  } else {
    mostly_crashing(plan, workload, may_crash, model.squads())
  }

  numbers.retain(number => not ruled_out.has(number))

  var groups = groups_of(plan.policies, numbers, model.workload)
  groups.retain(group => is_quicker_in_squads(model, group.samplers))
  SquadWork { model, groups }
}

// A squad only notices a crash between windows, and may by then have done far more than its devices
// did. If most devices run to the end, that's little beside their work. So this tries a few by
// themselves, as scouts, and returns the numbers of the policies that crash at least half of those.
fn mostly_crashing(plan: Plan, workload: Size, numbers: [Size], squads: Size) -> Set<Size> {
  require squads > 1

  if numbers.is_empty() { return Set() }

  // The more squads there are, the more a wrong guess could cost, so each doubling adds a scout.
  scouts = parallel.filled_by((squads - 1).bit_width(), scout => {
    device = Device.new(plan.workloads[workload], plan.page_bytes, plan.dice(workload).at(scout))
    Set.of(numbers.filter(number => {
      device.run(plan.policies[number], plan.hog_after.micros).has_catch()
    }))
  })

  Set.of(numbers.filter(number => 2 * scouts.count(crashes => crashes.has(number)) >= scouts.size))
}

// Too many call sites for the length of the run make squads slow, and so can a boost.
fn is_quicker_in_squads(model: Model, samplers: [Samplers]) -> Bool {
  window = usual_window(model.callers)
  if KeyLayout.new(model.callers, window, model.end) is none { return false }
  if samplers.all(own => own.unseen.boost == 1) { return true }

  // Each time that boosted sites start up, a whole window may turn out to be void. These costs are
  // in steps along a row of chains, as measured.
  periods = F64(model.periods.size)
  waste = periods * (F64(window) + F64(model.callers) / 16.0 + periods)
  var samples = 0.0
  for index, site in model.workload.sites {
    samples += F64(site.copies) * F64(site.allocations.high) * samplers[index].seen.top_chance
  }

  waste + burst_waste(model, samplers) < 4096.0 + 16.0 * (F64(model.callers) + samples)
}

// A window lasts at least a microsecond, however many samples that has. When a caller's boost ends
// in it, the rest of its samples there are void, and if it has new ones, all are sorted again.
fn burst_waste(model: Model, samplers: [Samplers]) -> F64 {
  var void = 0.0, sorts = 0.0, changes = List<(Int, F64)>()
  for index, SiteModel { shape, .. } in model.sites {
    (copies, span) = (F64(shape.site.copies), max(shape.span, 1))
    per_micro = F64(shape.site.allocations.high) / F64(span)
    boosted = copies * per_micro * samplers[index].unseen.top_chance
    void += boosted
    sorts += copies * min(per_micro * samplers[index].seen.top_chance, 1.0)
    changes.extend([(shape.start, boosted), (shape.start + span, -boosted)])
  }

  var crowd = 0.0, largest_crowd = 0.0
  for (_, change) in changes.sorted_by(change => change) {
    crowd += change
    largest_crowd = max(largest_crowd, crowd)
  }

  4.0 * void + sorts * largest_crowd
}
