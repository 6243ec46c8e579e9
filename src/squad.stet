// A squad is up to eight devices that run the same workload, and are simulated side by side.
import ./device { Device, caller_dice, is_drawn, roster }
import ./dice { Dice, DiceRow }
import ./outcomes { Total }
import ./pool { PageBytes }
import ./rows { Lane, Small, lanes }
import ./streams { Shape, Streams, fits_in_rows }
import ./workload { Stream, Workload }

// What a workload's squads have in common.
pub type Model {
  pub readonly workload: read Workload,
  pub readonly page_bytes: PageBytes,
  pub readonly end: Small,
  pub readonly sites: List<SiteModel>,
  pub readonly periods: List<Period>,  // in which sites allocate, without repeats
  pub readonly callers: Size,
  pub readonly bugs: Size,
}
  claim @end == @workload.duration.micros
  claim @sites.size == @workload.sites.size and are_models(@sites, @workload, @page_bytes)

spec fn are_models(sites: [SiteModel], workload: Workload, page_bytes: Int) -> Bool {
  sites.size <= workload.sites.size and every index, site in sites {
    identical(site.shape.site, workload.sites[index])
      and site.shape.end == workload.duration.micros
      and site.page_bytes == page_bytes
  }
}

// `first_bug` is the place of the site's first bug among all of the workload's.
pub data SiteModel {
  shape: Shape,
  period: Size,
  first_bug: Size,
  page_bytes: PageBytes,
  may_be_too_large: Bool,
}

pub data Period { start: Small, span: Small }

pub fn Model.new(workload: read Workload, page_bytes: PageBytes) -> Model {
  require fits_in_rows(workload)
  claim identical(result.workload, workload) and result.page_bytes == page_bytes

  var sites = List<SiteModel>(), periods = Map<Period, Size>(), bugs = 0
  for index in 0..workload.sites.size {
    invariant sites.size == index and are_models(sites, workload, page_bytes)

    shape = Shape.new(workload.sites[index], workload.duration)
    next_period = periods.size
    period = periods.get_or_insert(Period { start: shape.start, span: shape.span }, next_period)
    sites.push(SiteModel {
      shape,
      period,
      first_bug: bugs,
      page_bytes,
      may_be_too_large: shape.site.size.high > page_bytes,
    })

    bugs += shape.site.bugs.size
  }

  Model {
    workload,
    page_bytes,
    end: workload.duration.micros,
    sites,
    periods: periods.keys(),
    callers: workload.sites.sum(site => Int(site.copies)),
    bugs,
  }
}

pub fn Model.squads(self) -> Size { @workload.devices.ceil_div(lanes) }

// A squad is drawn once, before any policy is known, and its runs can only read it.
pub type Squad {
  pub readonly model: read Model,
  pub readonly devices: Size where it <= lanes,
  pub readonly callers: List<Callers>,
  pub readonly buggy: List<Size>,              // the callers whose sites have bugs
  pub readonly planted: List<[Total; lanes]>,  // for each of the workload's bugs
  dice: DiceRow,
}

// One copy of a site, on each of the devices.
pub data Callers { site: Size, number: Size, streams: Streams, sampling_dice: DiceRow }

pub spec fn Callers.has_bug(self, site: SiteModel, lane: Lane, index: Small) -> Bool {
  opaque

  @streams.lane(site.shape, lane).has_bug(index)
}

// Returns one device's caller in every lane.
pub fn Callers.repeat(self, lane: Lane) -> Callers {
  Callers { ..self, streams: @streams.repeat(lane), sampling_dice: @sampling_dice.repeat(lane) }
}

// Draws the devices from number `first` on, as far as the workload has any. `dice` are its own.
pub simd fn Squad.new(model: read Model, dice: Dice, first: Size) -> Squad {
  // Each lane has the allocations that its device would have by itself.
  claim are_drawn(result.callers, model, dice, first, roster(model.workload, model.sites.size))
  claim identical(result.model, model)

  devices = min(lanes, model.workload.devices - first)
  device_dice = DiceRow.by(lane => dice.at(first + lane))

  var callers = List<Callers>(), planted = List<[Total; lanes]>.filled(model.bugs, [0; lanes])
  var buggy = List<Size>()
  callers.reserve(model.callers)
  for site, SiteModel { shape, first_bug, .. } in model.sites {
    invariant are_drawn(callers, model, dice, first, roster(model.workload, site))

    for number in 0..shape.site.copies {
      invariant are_drawn(
        callers,
        model,
        dice,
        first,
        roster(model.workload, site + 1)[..callers.size],
      )

      stream_dice = DiceRow.by(lane => caller_dice(device_dice.lane(lane), site, number).stream)
      sampling_dice = DiceRow.by(lane => caller_dice(device_dice.lane(lane), site, number).sampling)
      streams = Streams.new(shape, stream_dice, devices)
      callers.push(Callers { site, number, streams, sampling_dice })
      prove callers[callers.size - 1].are_drawn(model, dice, first, (site, number))
      if shape.site.bugs.is_empty() { continue }
      buggy.push(callers.size - 1)
      for lane in 0..devices {
        stream = streams.lane(shape, lane)
        for bug in 0..shape.site.bugs.size {
          planted[first_bug + bug][lane] += stream.occurrences_before(bug, stream.count)
        }
      }
    }
  }

  Squad { model, devices, callers, buggy, planted, dice: device_dice }
}

spec fn are_drawn(
  callers: [Callers],
  model: Model,
  dice: Dice,
  first: Size,
  names: [(Int, Int)],
) -> Bool {
  callers.size == names.size
    and every place, own in callers { own.are_drawn(model, dice, first, names[place]) }
}

spec fn Callers.are_drawn(self, model: Model, dice: Dice, first: Size, name: (Int, Int)) -> Bool {
  opaque

  @site < model.sites.size and every lane in 0..lanes {
    is_drawn(
      @streams.lane(model.sites[@site].shape, lane),
      model.workload,
      dice.at(first + lane),
      name,
    )
  }
}

pub spec fn Squad.planted_on(self, bug: Size, lane: Int) -> Int {
  if bug < @planted.size and 0 <= lane < lanes { @planted[bug][lane] } else { 0 }
}

pub fn Squad.device(self, lane: Lane) -> Device {
  Device.new(@model.workload, @model.page_bytes, @dice.lane(lane))
}

pub fn Squad.stream(self, caller: Size, lane: Lane) -> Stream {
  @callers[caller].streams.lane(@model.sites[@callers[caller].site].shape, lane)
}

pub inline fn Squad.has_bugs(self, caller: Size) -> Bool {
  @model.sites[@callers[caller].site].shape.has_bugs()
}

pub fn Squad.edge_dice(self, caller: Size, lane: Lane) -> Dice {
  caller_dice(@dice.lane(lane), @callers[caller].site, @callers[caller].number).edge
}
