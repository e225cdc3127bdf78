// Turns a sample mission into the file that the lab would write for it.
import time
import ./input
import ./lab_file { LabFile }
import ./mission { Antenna, Command, Lot, Mission, Pass, Satellite }
import ./span { Span }

// The passes are listed by satellite and antenna, and not in order of time.
pub fn file_of(lab: Mission) -> LabFile {
  passes = lab.passes.sorted_by(pass => (pass.satellite, pass.antenna))
  LabFile {
    start: stamp(lab.period.start),
    end: stamp(lab.period.end),
    antennas: lab.antennas.map(antenna_entry),
    satellites: lab.satellites.map(each => satellite_entry(each, lab.period)),
    passes: passes.map(each => pass_entry(lab, each)),
    commands: lab.commands.map(each => command_entry(lab, each)),
  }
}

// Returns the mission that its file stands for, in which what's stored at the start has its set
// name, and is left out if there's none.
pub fn as_filed(take lab: Mission) -> Mission {
  start = lab.period.start
  for edit satellite in lab.satellites {
    satellite.lots.retain(lot => lot.flow.span.start >= start or lot.flow.rate > 0)
    for edit lot in satellite.lots {
      if lot.flow.span.start < start { lot.name = "(already stored)" }
    }
  }

  lab
}

// Returns the mission as the planner gets it, with its passes cut around outages.
pub fn as_read(lab: Mission) -> Mission { input.read_mission(file_of(lab).as_json()) }

pub fn stamp(seconds: Int) -> Text { "{time.Timestamp.of(Moment.from_seconds(seconds))}" }

fn antenna_entry(antenna: Antenna) -> lab_file.Antenna {
  lab_file.Antenna {
    name: antenna.name,
    turn_seconds: antenna.turn_seconds,
    can_command: antenna.can_command,
    outages: antenna.outages.spans.map(span => lab_file.Outage {
      start: stamp(span.start),
      end: stamp(span.end),
    }),
  }
}

fn satellite_entry(satellite: Satellite, period: Span) -> lab_file.Satellite {
  stored = satellite.lots.filter(lot => lot.flow.span.start < period.start)
  gathered = satellite.lots.filter(lot => lot.flow.span.start >= period.start)
  lab_file.Satellite {
    name: satellite.name,
    recorder_bytes: satellite.capacity,
    stored_bytes: stored.sum(lot => lot.flow.rate),
    data: gathered.map(data_entry),
  }
}

fn data_entry(lot: Lot) -> lab_file.Lot {
  var entry = lab_file.Lot { name: lot.name, due: lot.due.map(stamp) }
  if lot.priority > 0 { entry.priority = lot.priority }

  (span, rate) = (lot.flow.span, lot.flow.rate)
  if span.seconds() == 1 {
    return lab_file.Lot { ..entry, at: stamp(span.start), bytes: rate }
  }

  lab_file.Lot { ..entry, start: stamp(span.start), end: stamp(span.end), bytes_per_second: rate }
}

fn pass_entry(lab: Mission, pass: Pass) -> lab_file.Pass {
  rates = pass.link.map(flow => (flow.span.start - pass.span.start, Int(flow.rate)))
  (start, end) = (stamp(pass.span.start), stamp(pass.span.end))
  lab_file.pass(pass.satellite.name, pass.antenna.name, start, end, rates)
}

fn command_entry(lab: Mission, command: Command) -> lab_file.Command {
  lab_file.Command {
    name: command.name,
    satellite: command.satellite.name,
    seconds: command.seconds,
    start: stamp(command.window.start),
    end: stamp(command.window.end),
  }
}
