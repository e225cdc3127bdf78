// A quick estimate of what a draft does to one satellite's data, for the search to compare drafts
// by. Its counts of bytes are exact, but unlike a ledger it doesn't know which bytes they are.
import ./leg { Leg }
import ./mission { Flow, Satellite, only_priorities, priority_count }
import ./recorder { Recorder }
import ./span { Span }
import ./tape

// What one forecast adds to a Score. `undelivered` includes what's lost. `delay` is in
// byte-seconds, and measures how long data waits after a flyover that left it behind.
pub data Cost { lost: Int = 0, undelivered: Int = 0, delay: i128 = 0 }

pub fn Cost.plus(self, other: Cost) -> Cost {
  Cost {
    lost: @lost + other.lost,
    undelivered: @undelivered + other.undelivered,
    delay: @delay + other.delay,
  }
}

pub fn Cost.minus(self, other: Cost) -> Cost {
  Cost {
    lost: @lost - other.lost,
    undelivered: @undelivered - other.undelivered,
    delay: @delay - other.delay,
  }
}

// A second download in one flyover is a chore for the operators. If it saves no data, it has to be
// worth as much as getting an average flyover's data this many seconds sooner.
const split_seconds = 600

// What a leg does to a recorder that starts it empty, and to one that starts it full. Any other
// start follows from those two, so a change to one leg doesn't replay the later ones.
data Effect { empty: Recorder, full: Recorder, downloads: Int = 0 }

fn Effect.new(capacity: Int) -> Effect {
  var full = Recorder(capacity)
  full.run(capacity, 0)
  Effect { empty: Recorder(capacity), full }
}

fn Effect.run(edit self, inflow: Int, link: Int) {
  @empty.run(inflow, link)
  @full.run(inflow, link)
}

// Extra bytes at the start are sent while the link has room, then kept, and then lost.
fn Effect.received(self, stored: Int) -> Int { min(@empty.received + stored, @full.received) }

fn Effect.lost(self, stored: Int) -> Int {
  max(@full.lost - (@full.capacity - stored), @empty.lost)
}

fn Effect.stored_after(self, stored: Int) -> Int {
  stored + @empty.gathered - @received(stored) - @lost(stored)
}

pub type Forecast {
  capacity: Int,
  inflow: List<Flow>,
  totals: List<Int>,                    // what's gathered before each of those flows
  pub readonly bytes_per_flyover: Int,  // what's gathered from one flyover to the next, on average
  effects: List<Effect> = [],
  is_served: List<Bool>,  // whether the flyover has had a download by the end of each leg
  pub readonly costs: List<Cost>,
  pub readonly stored: List<Int>,  // at the start of each leg, and at the end of the last
  pub readonly reached: Int = 0,   // the last leg that the latest update had any effect on
}

// It covers the data of the `lowest` priority and above.
pub fn Forecast.new(satellite: Satellite, lowest: Int, period: Span, legs: [Leg]) -> Forecast {
  lots = only_priorities(satellite.lots, lowest, priority_count - 1)
  inflow = tape.stretches_of(lots, period).map(stretch => stretch.flow)
  var totals = List<Int>(), gathered = 0
  for flow in inflow {
    totals.push(gathered)
    gathered += flow.bytes()
  }

  var forecast = Forecast {
    // Room that can never fill changes nothing, but an Effect would fill it and could overflow.
    capacity: min(satellite.capacity, gathered),
    inflow,
    totals,
    bytes_per_flyover: gathered.ceil_div(legs.count(leg => not leg.resumes_flyover)),
    is_served: List.filled(legs.size, false),
    costs: List.filled(legs.size, Cost {}),
    stored: List.filled(legs.size + 1, 0),
  }

  for at, leg in legs {
    forecast.effects.push(forecast.effect_of(leg))
    _ = forecast.settle(legs, at)
  }

  forecast
}

pub fn Forecast.total(self) -> Cost {
  var total = Cost {}
  for cost in @costs { total = total.plus(cost) }
  total
}

pub fn Forecast.inflow_at(self, second: Int) -> Flow {
  @inflow[@inflow.partition_point(flow => flow.span.end <= second)]
}

pub fn Forecast.gathered_in(self, span: Span) -> Int {
  @gathered_by(span.end) - @gathered_by(span.start)
}

fn Forecast.gathered_by(self, time: Int) -> Int {
  at = @inflow.partition_point(flow => flow.span.start <= time) - 1
  @totals[at] + @inflow[at].rate * (time - @inflow[at].span.start)
}

// Returns a recorder that holds what's stored at the start of a leg.
pub fn Forecast.recorder_before(self, leg: Int) -> Recorder {
  var recorder = Recorder(@capacity)
  recorder.run(@stored[leg], 0)
  recorder
}

// Takes in a change to one of the legs, and returns the rise in cost.
pub fn Forecast.update(edit self, legs: [Leg], changed: Int) -> Cost {
  @effects[changed] = @effect_of(legs[changed])

  var rise = Cost {}
  for at in changed..legs.size {
    before = (@stored[at + 1], @is_served[at])
    rise = rise.plus(@settle(legs, at))
    @reached = at
    if (@stored[at + 1], @is_served[at]) == before { break }
  }

  rise
}

// Works out a leg's cost and what it leaves stored, and returns the rise in its cost.
fn Forecast.settle(edit self, legs: [Leg], at: Int) -> Cost {
  effect = @effects[at]
  stored = @stored[at]
  left = effect.stored_after(stored)
  wait = if at + 1 < legs.size { legs[at + 1].span.seconds() } else { 0 }
  downloads = effect.downloads + Int(legs[at].resumes_flyover and @is_served[at - 1])
  splits = max(downloads - 1, 0)
  cost = Cost {
    lost: effect.lost(stored),
    undelivered: effect.empty.gathered - effect.received(stored),
    delay: i128(left) * wait + i128(@bytes_per_flyover) * split_seconds * splits,
  }

  @stored[at + 1] = left
  @is_served[at] = downloads > 0
  cost.minus(replace(edit @costs[at], cost))
}

fn Forecast.effect_of(self, leg: Leg) -> Effect {
  var effect = Effect { ..Effect(@capacity), downloads: leg.downloads.size }, now = leg.span.start
  var current = @inflow.partition_point(flow => flow.span.end <= now)
  for link in leg.links {
    while now < link.span.end {
      flow = @inflow[current]
      seconds = min(link.span.end, flow.span.end) - now
      effect.run(flow.rate * seconds, link.rate * seconds)
      now += seconds
      if now == flow.span.end { current += 1 }
    }
  }

  effect
}
