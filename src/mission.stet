// What the lab supplies, once it has been checked.
import ./outages { Outages, counts_add_up }
import ./recorder { ByteCount }
import ./span { Span, are_separate, includes }

pub type AntennaId = index of Mission.antennas
pub type SatelliteId = index of Mission.satellites
pub type PassId = index of Mission.passes
pub type CommandId = index of Mission.commands

pub data Mission {
  period: Span,
  antennas: List<Antenna>,
  satellites: List<Satellite>,
  passes: List<Pass>,       // cut to the period and around outages, and in order of their starts
  commands: List<Command>,  // the most important first
}

pub fn Mission.command_ids(self) -> List<CommandId> {
  List.filled_by(@commands.size, at => CommandId(at))
}

// Returns the mission with no recorders or data, and with a rate of 1 wherever there's a link.
pub fn Mission.without_data(self) -> Mission {
  claim result.has_same_sky(self) and result.has_no_data()

  satellites = List.filled(@satellites.size, Satellite { name: "", capacity: 0, lots: [] })
  Mission { ..self, satellites, passes: @passes.map(pass => pass.without_rates()) }
}

pub spec fn Mission.has_no_data(self) -> Bool {
  (every satellite in @satellites {
    satellite.name == "" and satellite.capacity == 0 and satellite.lots.size == 0
  })
    and every pass in @passes {
      every flow in pass.link { flow.rate <= 1 }
    }
}

// The recorders, the data and the speed of each link may all differ.
pub spec fn Mission.has_same_sky(self, other: Mission) -> Bool {
  @period == other.period
    and @antennas == other.antennas
    and @commands == other.commands
    and @satellites.size == other.satellites.size
    and @passes.size == other.passes.size
    and every at in 0..@passes.size { @passes[at].has_same_link(other.passes[at]) }
}

pub type TurnSeconds = Int where 0 <= it <= max_seconds
pub type CommandSeconds = Int where 1 <= it <= max_seconds

// This is longer than the time between any two dates, so it only keeps sums from overflowing.
const max_seconds = 1_000_000_000_000

pub data Antenna {
  name: Text,
  turn_seconds: TurnSeconds,
  can_command: Bool,
  outages: Outages = Outages.of([]),
}

// A turn makes no headway during an outage.
pub spec fn Antenna.can_turn(self, start: Int, end: Int) -> Bool {
  end - start - @outages.count_between(start, end) >= @turn_seconds
}

// Returns when a turn that begins at this time ends.
pub fn Antenna.turned_by(self, start: Int) -> Int {
  claim every end: Int { @can_turn(start, end) == (end >= result) } by {
    // Waiting longer never takes working time away.
    if end >= result { counts_add_up(@outages, start, result, end) }
  }

  @outages.after_working(start, @turn_seconds)
}

pub data Satellite { name: Text, capacity: ByteCount, lots: List<Lot> }

// Bytes that move at a steady rate for a while.
pub data Flow { span: Span, rate: ByteCount }

pub fn Flow.bytes(self) -> Int { @span.seconds() * @rate }

pub fn Flow.during(self, span: Span) -> Flow? {
  Flow { span: try @span.intersection(span), rate: @rate }
}

pub const priority_count = 10

// A higher one matters more.
pub type Priority = Int where 0 <= it < priority_count, "must be a whole number from 0 to 9"

// One entry of a satellite's data. One that's gathered at once, such as a picture, is a flow of one
// second. What's on the recorder at the start is one too, in the second before the period.
pub data Lot { name: Text, flow: Flow, priority: Priority = 0, due: Int? = none }

// Returns each priority that has any bytes, from the highest down, or just 0 if none has.
pub fn priorities_of(lots: [Lot]) -> List<Priority> {
  var priorities = lots.filter(lot => lot.flow.rate > 0).map(lot => lot.priority)
  if priorities.is_empty() { return [0] }
  priorities.sort_by(priority => -priority)
  priorities.dedup()
  priorities
}

// Empties the lots of other priorities, so that the rest keep their positions.
pub fn only_priorities(lots: [Lot], lowest: Int, highest: Int) -> List<Lot> {
  lots.map(lot => {
    rate = if lowest <= lot.priority <= highest { lot.flow.rate } else { 0 }
    Lot { ..lot, flow: Flow { ..lot.flow, rate } }
  })
}

// Time through which an antenna can follow a satellite. It can't during an outage, so each part
// that outages leave of one of the lab's passes is a Pass of its own.
pub data Pass {
  antenna: AntennaId,
  satellite: SatelliteId,
  span: Span,
  whole: Span,       // what the span would be with no outages
  link: List<Flow>,  // a rate of 0 is no link in either direction
} where covers(link, span)

// The flows are in order, and each second of the span is in exactly one of them.
fn covers(flows: [Flow], span: Span) -> Bool {
  flows.size > 0
    and flows[0].span.start == span.start
    and flows[flows.size - 1].span.end == span.end
    and every at in 1..flows.size { flows[at].span.start == flows[at - 1].span.end }
}

pub proof fn flows_are_in_order(pass: Pass) {
  claim every i in 0..pass.link.size {
    every j in i + 1..pass.link.size { pass.link[i].span.end <= pass.link[j].span.start }
  }
}

pub fn Pass.between_outages(self, outages: Outages) -> List<Pass> {
  // The link is lost in each second of an outage, and in no other.
  claim every second: Int {
    (any piece in result { piece.has_link_at(second) })
      == (@has_link_at(second) and not includes(outages.spans, second))
  }

  outages.working_parts(@span).map(span => @narrowed_to(span))
}

pub fn Pass.narrowed_to(self, span: Span) -> Pass {
  claim every second: Int {
    result.has_link_at(second) == (@has_link_at(second) and span.start <= second < span.end)
  }

  Pass { ..self, span, link: @link.filter_map(flow => flow.during(span)) }
}

fn Pass.without_rates(self) -> Pass {
  claim result.has_same_link(self) and every flow in result.link { flow.rate <= 1 }

  Pass { ..self, link: @link.map(flow => Flow { ..flow, rate: min(flow.rate, 1) }) }
}

pub spec fn Pass.has_same_link(self, other: Pass) -> Bool {
  (@antenna, @satellite, @span, @whole, @link.size)
      == (other.antenna, other.satellite, other.span, other.whole, other.link.size)
    and every at in 0..@link.size {
      @link[at].span == other.link[at].span and (@link[at].rate > 0) == (other.link[at].rate > 0)
    }
}

pub spec fn Pass.has_link_at(self, second: Int) -> Bool { has_link_in(@link, second) }

spec fn has_link_in(flows: [Flow], second: Int) -> Bool {
  any flow in flows { flow.span.start <= second < flow.span.end and flow.rate > 0 }
}

// Returns each unbroken stretch of the pass that has a link, in order.
pub fn Pass.linked_spans(self) -> List<Span> {
  claim are_separate(result) and every span in result { @span.contains(span) }
  claim every second: Int { @has_link_at(second) == includes(result, second) }

  var spans = List<Span>()
  for at, flow in @link {
    invariant every span in spans {
      at > 0 and @span.start <= span.start and span.end <= @link[at - 1].span.end
    }

    if flow.rate == 0 { continue }
    if spans.last() is some(last) and last.end == flow.span.start {
      spans[spans.size - 1] = last.hull(flow.span)
    } else {
      spans.push(flow.span)
    }
  }

  spans
}

// A required contact, which needs `seconds` without a break, somewhere in its window.
pub data Command { name: Text, satellite: SatelliteId, seconds: CommandSeconds, window: Window }

// The time between a start and an end, with the period's in place of one that the lab leaves out.
// Unlike a Span, it may have no time in it, as when the lab only gives a start after the period.
pub data Window { start: Int, end: Int }

pub fn Window.span(self) -> Span? { Span.between(@start, @end) }
