import ./drawn_missions { Shape, random_mission, with_outages }
import ./model
import ./sample_files { as_filed, as_read, stamp }
import ./samples { flow }

// The times are in 1970, so that they're small numbers of seconds.
const sample: [u8] = embed "../test/data/small.json"

fn read_with(before: Str, after: Str) -> Mission {
  require sample.contains(before)

  read_mission(sample.replace(before, after))
}

fn refusal(before: Str, after: Str) -> Text {
  _ = read_with(before, after) catch e { return e.message }
  "accepted"
}

test "reads every part of the format" {
  lab = read_mission(sample)
  expect lab.period == Span { start: 60, end: 3600 }
  expect lab.antennas == [
    Antenna { name: "roof", turn_seconds: 30, can_command: true },
    Antenna { name: "dish", turn_seconds: 45, can_command: false },
  ]
  expect lab.satellites[0].lots.map(lot => lot.flow)
    == [flow(59, 60, 400), flow(60, 3600, 1), flow(300, 301, 2000)]
  expect lab.passes[1] == Pass {
    antenna: AntennaId(0),
    satellite: SatelliteId(0),
    span: Span { start: 600, end: 720 },
    whole: Span { start: 600, end: 720 },
    link: [flow(600, 660, 10), flow(660, 720, 20)],
  }

  expect lab.commands == [
    Command {
      name: "reset",
      satellite: SatelliteId(0),
      seconds: 20,
      window: Window { start: 60, end: 1800 },
    },
  ]
}

test "passes are sorted, and cut to the period" {
  expect read_mission(sample).passes[0].link == [flow(60, 120, 7)]
  expect read_with("00:02:00Z", "00:01:00Z").passes.size == 1
}

test "a mission reads back from its file" (
  seed: u64,
  has_dropouts: Bool,
  has_priorities: Bool,
  has_dues: Bool,
) {
  lab = random_mission(seed, Shape { commands: 4, has_dropouts, has_priorities, has_dues })
  expect as_read(lab) == as_filed(lab)
}

type Second = Int where 0 <= it < 60

// Returns the satellite, the antenna and the rate of each pass that's under way.
fn links_at(lab: Mission, second: Int) -> List<(SatelliteId, AntennaId, Int)> {
  overhead = lab.passes.filter(pass => pass.span.start <= second < pass.span.end)
  overhead.map(pass => (pass.satellite, pass.antenna, model.rate_at(pass, second))).sorted()
}

test "a pass keeps its rates in each second of the period, and has no others" (
  seed: u64,
  a: Second,
  b: Second,
) {
  var whole = random_mission(seed, Shape { has_dropouts: true })
  for edit satellite in whole.satellites { satellite.lots = [] }
  period = Span { start: min(a, b), end: max(a, b) + 1 }
  cut = as_read(Mission { ..whole, period })
  expect cut.passes.map(pass => pass.span.start).is_sorted()
  expect cut.passes.all(pass => period.start <= pass.span.start and pass.span.end <= period.end)
  for second in period.start..period.end { expect links_at(cut, second) == links_at(whole, second) }
}

test "outages take just their own seconds from a pass, and don't change what's whole" (seed: u64) {
  written = with_outages(random_mission(seed, Shape { has_dropouts: true }), seed)
  lab = as_read(written)
  expect lab.antennas == written.antennas
  expect lab.passes.map(pass => pass.span.start).is_sorted()
  for second in 0..60 {
    expect links_at(lab, second) == links_at(written, second)
      .filter(link => not model.is_down(written.antennas[link.1], second))
  }

  wholes = written.passes.map(pass => (pass.satellite, pass.antenna, pass.span))
  expect lab.passes.all(pass => wholes.has((pass.satellite, pass.antenna, pass.whole)))
}

fn refusal_of_outage(start: Int?, end: Int?) -> Text {
  times = time_fields(start, end)
  refusal(`"name": "dish"`, "\"name\": \"dish\", \"outages\": [\{{times.trim_prefix(", ")}}]")
}

test "an outage needs both times, in order, but may be outside the period" {
  (start, end) = (each(edge_times), each(edge_times))
  answer = refusal_of_outage(start, end)
  match (start, end) {
    (some(from), some(to)) if from < to => expect answer == "accepted"
    (some(_), some(_)) => expect answer == `"antennas[1].outages[0]": must end after it starts`
    (some(_), none) => expect answer.starts_with(`"antennas[1].outages[0].end"`)
    (none, _) => expect answer.starts_with(`"antennas[1].outages[0].start"`)
  }
}

test "a time may have an offset" {
  expect read_with("01:00:00Z", "03:00:00+02:00") == read_mission(sample)
}

test refusal {
  "01:00:00Z", "00:01:00Z"                        => `"end": must be after the start`
  "00:10:00Z", "00:10:00.5Z"                      => `"passes[0].start": must be a time in whole seconds, such as 2027-01-08T06:30:00Z`
  "00:12:00Z", "00:10:00Z"                        => `"passes[0]": must end after it starts`
  `"name": "dish"`, `"name": "roof"`              => `"antennas[1].name": "roof" is used twice`
  `"name": "dish"`, `"name": "\u001b"`            => `"antennas[1].name": can't be blank or have control characters`
  `"antenna": "dish"`, `"antenna": "yard"`        => `"passes[1].antenna": "yard" isn't one of the antennas`
  `"stored_bytes": 400`, `"stored_bytes": 2501`   => `"satellites[0].stored_bytes": is more than the recorder holds`
  "00:05:00Z", "01:00:00Z"                        => `"satellites[0].data[1]": must be gathered within the plan's period`
  `"after_seconds": 0`, `"after_seconds": 1`      => `"passes[0].rates": must begin with a rate at 0 seconds`
  `"bytes": 2000`, `"bytes": 1000000000000000000` => `"satellites": come to more than 10^18 bytes`
  `second": 20`, `second": 9223372036854775807`   => `"passes": come to more than 10^18 bytes`
}

test "other mistakes are refused where they are" {
  expect refusal(`"bytes": 2000`, `"bytes_per_second": 2`)
    .starts_with(`"satellites[0].data[1]": needs either`)
  expect refusal(`"after_seconds": 60`, each(`"after_seconds": 0`, `"after_seconds": 120`))
    .starts_with(`"passes[0].rates[1].after_seconds": must be after`)
  expect refusal(`"seconds": 20`, `"seconds": 0`).starts_with(`"commands[0].seconds"`)
  expect refusal(`"turn_seconds": 30`, `"turn_seconds": -1`)
    .starts_with(`"antennas[0].turn_seconds"`)
}

test "a name can't be blank, break a line or belong to two satellites" {
  expect refusal(`"photo"`, each(`""`, `"  "`, `"a\nb"`, `"a\tb"`))
    == `"satellites[0].data[1].name": can't be blank or have control characters`
  expect refusal(`"name": "bee"`, `"name": "ada"`) == `"satellites[1].name": "ada" is used twice`
}

test "data is refused if even one second of it is outside the period" {
  outside = `"satellites[0].data[0]": must be gathered within the plan's period`
  health = `"name": "health"`
  expect refusal(health, health + `, "start": "1970-01-01T00:00:59Z"`) == outside
  expect refusal(health, health + `, "end": "1970-01-01T01:00:01Z"`) == outside
  expect refusal("00:05:00Z", "00:00:59Z") == outside.replace("data[0]", "data[1]")
  expect refusal("00:05:00Z", each("00:01:00Z", "00:59:59Z")) == "accepted"
}

test "steady data whose only time is outside the period is refused for that" {
  health = `"name": "health"`
  (field, time) =
    each(("start", "02:00:00"), ("start", "01:00:00"), ("end", "00:01:00"), ("end", "00:00:00"))
  expect refusal(health, "{health}, \"{field}\": \"1970-01-01T{time}Z\"")
    == `"satellites[0].data[0]": must be gathered within the plan's period`
}

// Leaves a time out, or puts it on or beside an end of the sample's period, from 60 to 3600.
const edge_times: List<Int?> = [none, 59, 60, 61, 3599, 3600, 3601]

fn time_field(key: Str, seconds: Int) -> Text { "\"{key}\": \"{stamp(seconds)}\"" }

fn time_fields(start: Int?, end: Int?) -> Text {
  [("start", start), ("end", end)]
    .filter_map(((key, time)) => time.map(given => ", {time_field(key, given)}"))
    .join("")
}

test "times are only called out of order if the file gives both, and they are" {
  (start, end) = (each(edge_times), each(edge_times))
  times = time_fields(start, end)
  command = refusal(`, "end": "1970-01-01T00:30:00Z"`, times)
  steady_data = refusal(`"name": "health"`, `"name": "health"` + times)
  if start is some(from) and end is some(to) and to <= from {
    expect command == `"commands[0]": must end after it starts`
    expect steady_data == `"satellites[0].data[0]": must end after it starts`
  } else if start is none | some(60..=3599) and end is none | some(61..=3600) {
    expect command == "accepted" and steady_data == "accepted"
  } else {
    expect command == "accepted"
    expect steady_data == `"satellites[0].data[0]": must be gathered within the plan's period`
  }
}

test "data that's gathered at once can't have a start or an end too" {
  field = each("start", "end")
  expect refusal(`"bytes": 2000`, "\"bytes\": 2000, \"{field}\": \"1970-01-01T00:06:00Z\"")
    .starts_with(`"satellites[0].data[1]": needs either`)
}

test "a priority is a whole number from 0 to 9" {
  photo = `"name": "photo"`
  priority = each(0, 9)
  lab = read_with(photo, "{photo}, \"priority\": {priority}")
  expect lab.satellites[0].lots.map(lot => lot.priority) == [0, 0, priority]

  wrong = each("-1", "10", "1.5", `"1"`, "true", "null")
  expect refusal(photo, "{photo}, \"priority\": {wrong}")
    .starts_with(`"satellites[0].data[1].priority"`)
}

test "a lot may be due as soon as its last second of gathering ends, and no sooner" {
  (at, name, end) = each((0, `"name": "health"`, 3600), (1, `"name": "photo"`, 301))
  expect refusal(name, "{name}, {time_field("due", end - 1)}")
    == "\"satellites[0].data[{at}]\": is due before it's all gathered"

  due = each(end, 1_000_000)
  lab = read_with(name, "{name}, {time_field("due", due)}")
  expect lab.satellites[0].lots[at + 1].due == due
  expect refusal(name, name + `, "due": "soon"`)
    .starts_with("\"satellites[0].data[{at}].due\": must be a time")
}

test "each limit is accepted, and one more is refused" {
  // The sample's other data comes to 4,010 bytes.
  expect refusal(`"bytes": 2000`, `"bytes": 999999999999995990`) == "accepted"
  expect refusal(`"bytes": 2000`, `"bytes": 999999999999995991`)
    == `"satellites": come to more than 10^18 bytes`

  (field, value) = each((`"seconds": `, "20"), (`"turn_seconds": `, "30"))
  expect refusal(field + value, field + "1000000000000") == "accepted"
  expect refusal(field + value, field + "1000000000001") != "accepted"
}

test "a misspelled field can't hide the required commands" {
  expect refusal("commands", "comands").contains("comands")
}

test "a pass that's listed twice is refused" {
  pass = read_mission(sample).passes[1]
  next = samples.pass_of(0, 0, [flow(pass.span.end, pass.span.end + 5, 1)])
  expect check_no_repeats([pass, next]) succeeds
  expect check_no_repeats([pass, pass]) fails InvalidInput {
    message: `"passes[1]": overlaps passes[0], of the same satellite and antenna`,
  }
}

test "a file's overlapping passes are found in any order" {
  passes =
    [flow(0, 10, 1), flow(20, 30, 1), flow(9, 12, 1)].map(link => samples.pass_of(0, 0, [link]))
  lab = samples.mission_of([0], [samples.satellite(0, [])], passes)
  expect as_read(lab) fails InvalidInput {
    message: `"passes[2]": overlaps passes[0], of the same satellite and antenna`,
  }
}
