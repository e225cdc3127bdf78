// A quick estimate of what a draft does to one satellite's data, for the search to compare drafts
// by. Its counts of bytes are exact, but unlike a ledger it doesn't know which bytes they are.
import ./mission { Flow, Mission, PassId, Priority, SatelliteId, only_priorities, priority_count }
import ./recorder { Recorder }
import ./schedule { Contact }
import ./span { Span }
import ./tape
import ./timetable { Timetable }

// Less is better, and an earlier field outweighs any amount of a later one. `delay` is in
// byte-seconds, and measures how long data waits after a visit that left it behind.
pub data Cost { lost: Int = 0, undelivered: Int = 0, delay: i128 = 0 }

pub Cost is Ordered

pub fn Cost.plus(self, other: Cost) -> Cost {
  Cost {
    lost: @lost + other.lost,
    undelivered: @undelivered + other.undelivered,
    delay: @delay + other.delay,
  }
}

pub fn Cost.minus(self, other: Cost) -> Cost {
  Cost {
    lost: @lost - other.lost,
    undelivered: @undelivered - other.undelivered,
    delay: @delay - other.delay,
  }
}

// A second download in one visit is a chore for the operators. If it saves no data, it has to be
// worth as much as getting an average visit's data this many seconds sooner.
const split_seconds = 600

// A visit is a run of a satellite's passes that overlap, as it flies over several antennas. A leg
// runs from the end of one visit to the end of the next. The last leg has no visit.
data Leg { span: Span, passes: List<PassId> }

// What a leg does to a recorder that starts it empty, and to one that starts it full. Any other
// start follows from those two, so a change to one leg doesn't replay the later ones.
data Effect { empty: Recorder, full: Recorder, downloads: Int = 0 }

fn Effect.new(capacity: Int) -> Effect {
  var full = Recorder(capacity)
  full.run(capacity, 0)
  Effect { empty: Recorder(capacity), full }
}

fn Effect.run(edit self, inflow: Int, link: Int) {
  @empty.run(inflow, link)
  @full.run(inflow, link)
}

// Extra bytes at the start are sent while the link has room, then kept, and then lost.
fn Effect.received(self, stored: Int) -> Int { min(@empty.received + stored, @full.received) }

fn Effect.lost(self, stored: Int) -> Int {
  max(@full.lost - (@full.capacity - stored), @empty.lost)
}

fn Effect.stored_after(self, stored: Int) -> Int {
  stored + @empty.gathered - @received(stored) - @lost(stored)
}

pub type Forecast {
  capacity: Int,
  inflow: List<Flow>,
  pub readonly bytes_per_visit: Int,  // what's gathered in an average leg
  legs: List<Leg>,
  effects: List<Effect> = [],
  costs: List<Cost>,
  stored: List<Int>,  // at the start of each leg, and at the end of the last
}

// It covers the data of the `lowest` priority and above.
pub fn Forecast.new(
  lab: Mission,
  draft: Timetable,
  satellite: SatelliteId,
  lowest: Priority = 0,
) -> Forecast {
  batches = only_priorities(satellite.batches, lowest, priority_count - 1)
  inflow = tape.stretches_of(batches, lab.period).map(stretch => stretch.flow)
  legs = legs_of(lab, satellite, inflow[0].span.start)
  gathered = inflow.sum(flow => flow.bytes())
  var forecast = Forecast {
    // Room that can never fill changes nothing, but an Effect would fill it and could overflow.
    capacity: min(satellite.capacity, gathered),
    inflow,
    bytes_per_visit: gathered.ceil_div(legs.size),
    legs,
    costs: List.filled(legs.size, Cost {}),
    stored: List.filled(legs.size + 1, 0),
  }

  for at, leg in legs {
    forecast.effects.push(forecast.effect_of(lab, draft, leg))
    _ = forecast.settle(at)
  }

  forecast
}

fn legs_of(lab: Mission, satellite: SatelliteId, start: Int) -> List<Leg> {
  var legs = List<Leg>(), reached = start
  for id: PassId, pass in lab.passes {
    if pass.satellite != satellite { continue }
    if pass.span.start >= reached {
      legs.push(Leg { span: Span { start: reached, end: pass.span.end }, passes: [] })
    }

    edit leg = legs[legs.size - 1]
    leg.span = leg.span.hull(pass.span)
    leg.passes.push(id)
    reached = leg.span.end
  }

  if Span.between(reached, lab.period.end) is some(span) { legs.push(Leg { span, passes: [] }) }
  legs
}

// Takes in a change to the contacts on one of this satellite's passes, and returns the rise in
// cost.
pub fn Forecast.update(edit self, lab: Mission, draft: Timetable, pass: PassId) -> Cost {
  changed = @legs.partition_point(leg => leg.span.end <= pass.span.start)
  @effects[changed] = @effect_of(lab, draft, @legs[changed])

  var rise = Cost {}
  for at in changed..@legs.size {
    was_stored = @stored[at + 1]
    rise = rise.plus(@settle(at))
    if @stored[at + 1] == was_stored { break }
  }

  rise
}

// Works out a leg's cost and what it leaves stored, and returns the rise in its cost.
fn Forecast.settle(edit self, at: Int) -> Cost {
  effect = @effects[at]
  stored = @stored[at]
  left = effect.stored_after(stored)
  wait = if at + 1 < @legs.size { @legs[at + 1].span.seconds() } else { 0 }
  splits = max(effect.downloads - 1, 0)
  cost = Cost {
    lost: effect.lost(stored),
    undelivered: effect.empty.gathered - effect.received(stored),
    delay: i128(left) * wait + i128(@bytes_per_visit) * split_seconds * splits,
  }

  @stored[at + 1] = left
  cost.minus(replace(edit @costs[at], cost))
}

fn Forecast.effect_of(self, lab: Mission, draft: Timetable, leg: Leg) -> Effect {
  var downloads = List<Contact>()
  for pass in leg.passes { downloads.extend(draft.on_pass[pass]) }
  downloads.retain(contact => contact.is_download())
  downloads.sort_by(contact => contact.span.start)

  var effect = Effect { ..Effect(@capacity), downloads: downloads.size }, now = leg.span.start
  var current = @inflow.partition_point(flow => flow.span.end <= now)
  for contact in downloads {
    for whole in contact.pass.link {
      link = whole.during(contact.span) else continue
      @advance(edit effect, edit current, now, link.span.start, 0)
      @advance(edit effect, edit current, link.span.start, link.span.end, link.rate)
      now = link.span.end
    }
  }

  @advance(edit effect, edit current, now, leg.span.end, 0)
  effect
}

// Runs the time between two moments at one link rate. `current` follows it through the inflow.
fn Forecast.advance(
  self,
  edit effect: Effect,
  edit current: Int,
  take now: Int,
  end: Int,
  link_rate: Int,
) {
  while now < end {
    flow = @inflow[current]
    seconds = min(end, flow.span.end) - now
    effect.run(flow.rate * seconds, link_rate * seconds)
    now += seconds
    if now == flow.span.end { current += 1 }
  }
}
