// A mission file as the lab writes it, with the fields that README.md gives. This shares no types
// with `input`, so that it can catch a slip there.
//
// A time is a time of day on 2027-01-08, such as "00:10:00". Only one on another day, or with an
// offset, is written in full.
import json { Json }

pub data LabFile is Json {
  start: Text = "00:00:00",
  end: Text = "01:00:00",
  antennas: List<Antenna>,
  satellites: List<Satellite>,
  passes: List<Pass>,
  commands: List<Command> = [],
}

pub data Antenna {
  name: Text,
  turn_seconds: Int,
  can_command: Bool? = none,
  outages: List<Outage> = [],
}

pub data Outage { start: Text, end: Text }

pub data Satellite {
  name: Text,
  recorder_bytes: Int,
  stored_bytes: Int? = none,
  data: List<Lot> = [],
}

pub data Lot {
  name: Text,
  at: Text? = none,
  bytes: Int? = none,
  start: Text? = none,
  end: Text? = none,
  bytes_per_second: Int? = none,
  priority: Int? = none,
  due: Text? = none,
}

pub data Pass { satellite: Text, antenna: Text, start: Text, end: Text, rates: List<Rate> }
pub data Rate { after_seconds: Int, bytes_per_second: Int }

pub data Command {
  name: Text,
  satellite: Text,
  seconds: Int,
  start: Text? = none,
  end: Text? = none,
}

// Each rate is its `after_seconds` and its `bytes_per_second`.
pub fn pass(satellite: Str, antenna: Str, start: Str, end: Str, rates: [(Int, Int)]) -> Pass {
  entries =
    rates.map(((after_seconds, bytes_per_second)) => Rate { after_seconds, bytes_per_second })
  Pass { satellite, antenna, start, end, rates: entries }
}

pub fn LabFile.as_json(take self) -> Text {
  (@start, @end) = (in_full(@start), in_full(@end))
  for edit antenna in @antennas {
    for edit each in antenna.outages {
      (each.start, each.end) = (in_full(each.start), in_full(each.end))
    }
  }

  for edit satellite in @satellites {
    for edit lot in satellite.data {
      (lot.start, lot.end) = (lot.start.map(in_full), lot.end.map(in_full))
      (lot.at, lot.due) = (lot.at.map(in_full), lot.due.map(in_full))
    }
  }

  for edit each in @passes {
    (each.start, each.end) = (in_full(each.start), in_full(each.end))
  }

  for edit each in @commands {
    (each.start, each.end) = (each.start.map(in_full), each.end.map(in_full))
  }

  json.encode(self)
}

fn in_full(time: Str) -> Text {
  if time.contains("T") { time } else { "2027-01-08T{time}Z" }
}
