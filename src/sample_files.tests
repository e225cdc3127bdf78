// Writes a sample mission as the lab would, in the format that README.md gives.
import time
import ./input
import ./mission { Batch, Command, Mission, Pass, Satellite }
import ./span { Span }

// The passes are listed by satellite and antenna, and not in order of time.
pub fn file_of(lab: Mission) -> Text {
  antennas = lab.antennas.map(antenna => object([
    name_field("name", antenna.name),
    field("turn_seconds", "{antenna.turn_seconds}"),
    field("can_command", "{antenna.can_command}"),
    list_field("outages", antenna.outages.spans.map(span => object([span_fields(span)]))),
  ]))
  passes = lab.passes.sorted_by(pass => (pass.satellite, pass.antenna))
  object([
    span_fields(lab.period),
    list_field("antennas", antennas),
    list_field("satellites", lab.satellites.map(each => satellite_entry(each, lab.period))),
    list_field("passes", passes.map(each => pass_entry(lab, each))),
    list_field("commands", lab.commands.map(each => command_entry(lab, each))),
  ])
}

// Returns the mission that its file stands for, in which what's stored at the start has its set
// name, and is left out if there's none.
pub fn as_filed(take lab: Mission) -> Mission {
  start = lab.period.start
  for edit satellite in lab.satellites {
    satellite.batches.retain(batch => batch.flow.span.start >= start or batch.flow.rate > 0)
    for edit batch in satellite.batches {
      if batch.flow.span.start < start { batch.name = "(already stored)" }
    }
  }

  lab
}

// Returns the mission as the planner gets it, with its passes cut around outages.
pub fn as_read(lab: Mission) -> Mission { input.read_mission(file_of(lab)) }

fn satellite_entry(satellite: Satellite, period: Span) -> Text {
  stored = satellite.batches.filter(batch => batch.flow.span.start < period.start)
  gathered = satellite.batches.filter(batch => batch.flow.span.start >= period.start)
  object([
    name_field("name", satellite.name),
    field("recorder_bytes", "{satellite.capacity}"),
    field("stored_bytes", "{stored.sum(batch => batch.flow.rate)}"),
    list_field("data", gathered.map(data_entry)),
  ])
}

fn data_entry(batch: Batch) -> Text {
  var fields: List<Text> = [name_field("name", batch.name)]
  span = batch.flow.span
  if span.seconds() == 1 {
    fields += [time_field("at", span.start), field("bytes", "{batch.flow.rate}")]
  } else {
    fields += [span_fields(span), field("bytes_per_second", "{batch.flow.rate}")]
  }

  if batch.priority > 0 { fields.push(field("priority", "{batch.priority}")) }
  if batch.due is some(due) { fields.push(time_field("due", due)) }
  object(fields)
}

fn pass_entry(lab: Mission, pass: Pass) -> Text {
  rates = pass.link.map(flow => object([
    field("after_seconds", "{flow.span.start - pass.span.start}"),
    field("bytes_per_second", "{flow.rate}"),
  ]))
  object([
    name_field("satellite", pass.satellite.name),
    name_field("antenna", pass.antenna.name),
    span_fields(pass.span),
    list_field("rates", rates),
  ])
}

fn command_entry(lab: Mission, command: Command) -> Text {
  object([
    name_field("name", command.name),
    name_field("satellite", command.satellite.name),
    field("seconds", "{command.seconds}"),
    time_field("start", command.window.start),
    time_field("end", command.window.end),
  ])
}

fn object(fields: [Text]) -> Text { "\{{fields.join(", ")}}" }
fn field(key: Str, value: Str) -> Text { "\"{key}\": {value}" }
fn name_field(key: Str, name: Str) -> Text { field(key, "\"{name}\"") }
fn list_field(key: Str, items: [Text]) -> Text { field(key, "[{items.join(", ")}]") }

pub fn time_field(key: Str, seconds: Int) -> Text {
  name_field(key, "{time.Timestamp.of(Moment.from_seconds(seconds))}")
}

fn span_fields(span: Span) -> Text {
  "{time_field("start", span.start)}, {time_field("end", span.end)}"
}
