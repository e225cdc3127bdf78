// Reads the lab's JSON file as a Mission, and refuses one that makes no sense.
import json { Json }
import time
import ./mission {
  Antenna, AntennaId, Command, CommandSeconds, Flow, Lot, Mission, Pass, Priority, Satellite,
  SatelliteId, TurnSeconds, Window,
}
import ./outages { Outages }
import ./recorder { ByteCount }
import ./span { Span }

// Up to this total, no count of bytes can overflow.
const max_total_bytes = 1_000_000_000_000_000_000

pub data InvalidInput { message: Text }

type Name = Text where is_printable(it), "can't be blank or have control characters"

fn is_printable(name: Str) -> Bool {
  not name.is_blank() and not name.chars.any(c => c < ' ' or c.is_unsafe_to_print())
}

data MissionFile is Json {
  start: Text,
  end: Text,
  antennas: List<AntennaEntry>,
  satellites: List<SatelliteEntry>,
  passes: List<PassEntry>,
  commands: List<CommandEntry> = [],
}

data AntennaEntry {
  name: Name,
  turn_seconds: TurnSeconds,
  can_command: Bool = true,
  outages: List<OutageEntry> = [],
}

data OutageEntry { start: Text, end: Text }

data SatelliteEntry {
  name: Name,
  recorder_bytes: ByteCount,
  stored_bytes: ByteCount = 0,
  data: List<DataEntry> = [],
}

data DataEntry {
  name: Name,
  at: Text?,
  bytes: ByteCount?,
  start: Text?,
  end: Text?,
  bytes_per_second: ByteCount?,
  priority: Priority = 0,
  due: Text?,
}

data PassEntry { satellite: Name, antenna: Name, start: Text, end: Text, rates: List<RateEntry> }
data RateEntry { after_seconds: Int = 0, bytes_per_second: ByteCount }
data CommandEntry { name: Name, satellite: Name, seconds: CommandSeconds, start: Text?, end: Text? }

pub fn read_mission(source: [u8]) -> Mission {
  file = json.decode_strict<MissionFile>(source) catch e { fail InvalidInput { message: "{e}" } }
  period = Span.between(read_time(file.start, "start"), read_time(file.end, "end"))
    else fail invalid("end", "must be after the start")
  antenna_names = Names("antennas", file.antennas.map(entry => entry.name))
  satellite_names = Names("satellites", file.satellites.map(entry => entry.name))

  var antennas = List<Antenna>()
  for at, entry in file.antennas { antennas.push(read_antenna(entry, "antennas[{at}]")) }

  var satellites = List<Satellite>()
  for at, entry in file.satellites {
    satellites.push(read_satellite(entry, period, "satellites[{at}]"))
  }

  check_total(satellites.flat_map(each => each.lots.map(lot => lot.flow)), "satellites")

  var passes = List<Pass>()
  for at, entry in file.passes {
    path = "passes[{at}]"
    span = read_span(entry.start, entry.end, path)
    passes.push(Pass {
      antenna: AntennaId(antenna_names.find(entry.antenna, "{path}.antenna")),
      satellite: SatelliteId(satellite_names.find(entry.satellite, "{path}.satellite")),
      span,
      whole: span,
      link: read_link(entry.rates, span, "{path}.rates"),
    })
  }

  check_no_repeats(passes)
  check_total(passes.flat_map(pass => pass.link), "passes")

  var commands = List<Command>()
  for at, entry in file.commands {
    path = "commands[{at}]"
    commands.push(Command {
      name: entry.name,
      satellite: SatelliteId(satellite_names.find(entry.satellite, "{path}.satellite")),
      seconds: entry.seconds,
      window: read_window(entry.start, entry.end, period, path),
    })
  }

  usable = passes
    .filter_map(pass => cut_to(period, pass))
    .flat_map(pass => pass.between_outages(antennas[Int(pass.antenna)].outages))
    .sorted_by(pass => pass.span.start)
  Mission { period, antennas, satellites, passes: usable, commands }
}

fn invalid(path: Str, problem: Str) -> InvalidInput {
  InvalidInput { message: "\"{path}\": {problem}" }
}

fn out_of_order(path: Str) -> InvalidInput { invalid(path, "must end after it starts") }

// The position of each name in one of the file's lists.
type Names { list: Text, positions: Map<Text, Int> }

fn Names.new(list: Str, names: [Text]) -> Names {
  var positions = Map<Text, Int>()
  for at, name in names {
    if positions.has(name) {
      fail invalid("{list}[{at}].name", "\"{name}\" is used twice")
    }

    positions[name] = at
  }

  Names { list, positions }
}

fn Names.find(self, name: Str, path: Str) -> Int {
  @positions.get(name) else fail invalid(path, "\"{name}\" isn't one of the {@list}")
}

fn read_time(text: Str, path: Str) -> Int {
  some((seconds, 0)) = time.Timestamp.read(text)?.to_parts()
    else fail invalid(path, "must be a time in whole seconds, such as 2027-01-08T06:30:00Z")
  seconds
}

fn read_span(start: Str, end: Str, path: Str) -> Span {
  Span.between(read_time(start, "{path}.start"), read_time(end, "{path}.end"))
    else fail out_of_order(path)
}

fn read_window(start: Str?, end: Str?, period: Span, path: Str) -> Window {
  from = if start is some(text) { read_time(text, "{path}.start") } else { period.start }
  to = if end is some(text) { read_time(text, "{path}.end") } else { period.end }
  if start is not none and end is not none and to <= from { fail out_of_order(path) }
  Window { start: from, end: to }
}

fn read_antenna(entry: AntennaEntry, path: Str) -> Antenna {
  var spans = List<Span>()
  for at, outage in entry.outages {
    spans.push(read_span(outage.start, outage.end, "{path}.outages[{at}]"))
  }

  Antenna {
    name: entry.name,
    turn_seconds: entry.turn_seconds,
    can_command: entry.can_command,
    outages: Outages.of(spans),
  }
}

fn read_satellite(entry: SatelliteEntry, period: Span, path: Str) -> Satellite {
  if entry.stored_bytes > entry.recorder_bytes {
    fail invalid("{path}.stored_bytes", "is more than the recorder holds")
  }

  var lots = List<Lot>()
  if entry.stored_bytes > 0 {
    flow = Flow { span: Span.lasting(period.start - 1, 1), rate: entry.stored_bytes }
    lots.push(Lot { name: "(already stored)", flow })
  }

  for at, item in entry.data { lots.push(read_lot(item, period, "{path}.data[{at}]")) }

  Satellite { name: entry.name, capacity: entry.recorder_bytes, lots }
}

fn read_lot(entry: DataEntry, period: Span, path: Str) -> Lot {
  flow = read_gathering(entry, period, path)
  due = entry.due.map(text => read_time(text, "{path}.due"))
  if due is some(time) and time < flow.span.end {
    fail invalid(path, "is due before it's all gathered")
  }

  Lot { name: entry.name, flow, priority: entry.priority, due }
}

fn read_gathering(entry: DataEntry, period: Span, path: Str) -> Flow {
  (during, rate) = match (entry.at, entry.bytes, entry.bytes_per_second) {
    (some(at), some(bytes), none) if entry.start is none and entry.end is none =>
      (some(Span.lasting(read_time(at, "{path}.at"), 1)), bytes)
    (none, none, some(steady)) => (read_window(entry.start, entry.end, period, path).span(), steady)
    else => fail invalid(
      path,
      "needs either at and bytes, or bytes_per_second with an optional start and end",
    )
  }

  if during is some(span) and period.contains(span) { return Flow { span, rate } }
  fail invalid(path, "must be gathered within the plan's period")
}

// Each rate lasts until the next one begins, or the pass ends.
fn read_link(rates: [RateEntry], pass: Span, path: Str) -> List<Flow> {
  if rates.first()?.after_seconds != 0 { fail invalid(path, "must begin with a rate at 0 seconds") }
  for at in 1..rates.size {
    if not rates[at - 1].after_seconds < rates[at].after_seconds < pass.seconds() {
      fail invalid(
        "{path}[{at}].after_seconds",
        "must be after the rate before it, and before the pass ends",
      )
    }
  }

  List.filled_by(rates.size, at => {
    until = rates.get(at + 1)?.after_seconds else pass.seconds()
    span = Span { start: pass.start + rates[at].after_seconds, end: pass.start + until }
    Flow { span, rate: rates[at].bytes_per_second }
  })
}

// A satellite can't make two passes over one antenna at once, so one of them is a mistake.
fn check_no_repeats(passes: [Pass]) {
  var latest = Map<(AntennaId, SatelliteId), Int>()
  for at in List.filled_by(passes.size, at => at).sorted_by(at => passes[at].span.start) {
    pass = passes[at]
    pair = (pass.antenna, pass.satellite)
    if latest.get(pair) is some(earlier) and passes[earlier].span.overlaps(pass.span) {
      fail invalid("passes[{at}]", "overlaps passes[{earlier}], of the same satellite and antenna")
    }

    latest[pair] = at
  }
}

fn check_total(flows: [Flow], path: Str) {
  var room = max_total_bytes
  for flow in flows {
    if flow.rate > room / flow.span.seconds() {
      fail invalid(path, "come to more than 10^18 bytes")
    }

    room -= flow.bytes()
  }
}

fn cut_to(period: Span, pass: Pass) -> Pass? {
  span = try pass.span.intersection(period)
  Pass { ..pass.narrowed_to(span), whole: span }
}
