// An antenna has no contact in an outage, and can't turn in one.
import server/scenarios
import ../lab_file { Antenna, Command, LabFile, Lot, Outage, Satellite, pass }
import ../main { outline, text_plan }

fn roof(turn_seconds: Int, down: [(Str, Str)]) -> Antenna {
  Antenna { name: "roof", turn_seconds, outages: down.map(((start, end)) => Outage { start, end }) }
}

// It has more stored than its passes can carry.
const aurora = Satellite { name: "aurora", recorder_bytes: 100_000, stored_bytes: 90_000 }

const set_clock = Command { name: "set clock", satellite: "aurora", seconds: 60 }

test "the rest of a pass keeps its rates, and is a partial pass" with scenarios {
  photo = Lot { name: "photo", at: "00:01:40", bytes: 4000, priority: 5, due: "00:11:40" }
  lab = LabFile {
    antennas: [roof(turn_seconds: 30, down: [("00:05:00", "00:12:00")])],
    satellites: [Satellite { ..aurora, data: [photo] }],
    passes: [pass("aurora", "roof", "00:10:00", "00:15:00", [(0, 100), (60, 400), (240, 100)])],
  }

  expect outline(lab) == ["00:12:00 to 00:15:00 54000 bytes"]

  text = text_plan(lab)
  expect text.contains("00:12:00 to 00:15:00  aurora     download, partial pass  54,000")
  expect text.contains("photo  aurora     2027-01-08 00:11:40  delivered by 2027-01-08 00:12:10")
}

test "a download stops for outages that touch or overlap, and another follows" with scenarios {
  down = [
    ("00:12:40", "00:13:00"),
    ("2027-01-07T22:00:00Z", "2027-01-07T23:00:00Z"),
    ("00:11:40", "00:12:20"),
    ("00:58:20", "2027-01-09T01:00:00Z"),
    ("00:12:00", "00:12:40"),
  ]
  lab = LabFile {
    antennas: [roof(turn_seconds: 0, down: down)],
    satellites: [aurora],
    passes: [pass("aurora", "roof", "00:10:00", "00:15:00", [(0, 100)])],
  }

  expect outline(lab) == ["00:10:00 to 00:11:40 10000 bytes", "00:13:00 to 00:15:00 12000 bytes"]
}

test "another antenna carries on while one is down for days" with scenarios {
  lab = LabFile {
    antennas: [
      roof(turn_seconds: 30, down: [("2027-01-07T00:00:00Z", "2027-01-10T00:00:00Z")]),
      Antenna { name: "dish", turn_seconds: 60, can_command: false, outages: [] },
    ],
    satellites: [aurora],
    passes: [
      pass("aurora", "roof", "00:10:00", "00:15:00", [(0, 300)]),
      pass("aurora", "dish", "00:10:20", "00:14:40", [(0, 100)]),
    ],
    commands: [set_clock],
  }

  expect outline(lab, exit_code: 1) == ["00:10:20 to 00:14:40 26000 bytes", "set clock: no_pass"]

  text = text_plan(lab, exit_code: 1)
  expect text.contains("Antenna roof\n  none\n") and text.contains("download, whole pass  26,000")
  expect text.contains("no pass in its window has a link for long enough")
}

test "a command fits between two outages to the second, or is missed as no_pass" with scenarios {
  var lab = LabFile {
    antennas: [roof(turn_seconds: 30, down: [("00:08:20", "00:13:20"), ("00:14:20", "00:16:40")])],
    satellites: [aurora],
    passes: [pass("aurora", "roof", "00:10:00", "00:15:00", [(0, 100)])],
    commands: [set_clock],
  }

  expect outline(lab) == ["00:13:20 to 00:14:20 set clock"]

  lab.commands[0].seconds = 61
  expect outline(lab, exit_code: 1) == ["00:13:20 to 00:14:20 6000 bytes", "set clock: no_pass"]
}

test "outages that only meet a pass leave it whole" with scenarios {
  down = [("2027-01-08T01:05:00+01:00", "2027-01-08T01:10:00+01:00"), ("00:15:00", "00:20:00")]
  lab = LabFile {
    antennas: [roof(turn_seconds: 30, down: down)],
    satellites: [aurora],
    passes: [pass("aurora", "roof", "00:10:00", "00:15:00", [(0, 100)])],
  }

  expect text_plan(lab).contains("00:10:00 to 00:15:00  aurora     download, whole pass  30,000")
}

test "an antenna can't turn while it's locked, but may turn on both sides of that" with scenarios {
  // The turn has 20 seconds before the outage, and the other 25 after it.
  var lab = LabFile {
    end: "00:10:00",
    antennas: [roof(turn_seconds: 45, down: [("00:02:20", "00:07:35")])],
    satellites: ["aurora", "borealis"].map(name => Satellite { name, recorder_bytes: 0 }),
    passes: [
      pass("aurora", "roof", "00:01:00", "00:02:00", [(0, 100)]),
      pass("borealis", "roof", "00:08:00", "00:09:00", [(0, 100)]),
    ],
    commands: [set_clock, Command { name: "reboot", satellite: "borealis", seconds: 60 }],
  }

  expect outline(lab) == ["00:01:00 to 00:02:00 set clock", "00:08:00 to 00:09:00 reboot"]

  lab.antennas[0].outages[0].end = "00:07:36"
  expect outline(lab, exit_code: 1) == ["00:01:00 to 00:02:00 set clock", "reboot: crowded_out"]
}

test "the turn to pick up a pass again comes from the slower side of an outage" with scenarios {
  var lab = LabFile {
    antennas: [roof(turn_seconds: 30, down: [("00:12:00", "00:13:00")])],
    satellites: [aurora],
    passes: [pass("aurora", "roof", "00:10:00", "00:15:00", [(0, 100), (150, 200)])],
  }

  expect outline(lab) == ["00:10:00 to 00:11:30 9000 bytes", "00:13:00 to 00:15:00 24000 bytes"]

  lab.passes = [pass("aurora", "roof", "00:10:00", "00:15:00", [(0, 200), (150, 100)])]
  expect outline(lab) == ["00:10:00 to 00:12:00 24000 bytes", "00:13:30 to 00:15:00 9000 bytes"]
}

test "after an outage a pass takes a whole turn to pick up, but a first contact takes none"
    with scenarios {
  interrupted = LabFile {
    antennas: [roof(turn_seconds: 60, down: [("00:03:20", "00:06:00")])],
    satellites: [Satellite { name: "aurora", recorder_bytes: 1_000_000, stored_bytes: 900_000 }],
    passes: [pass("aurora", "roof", "00:00:00", "00:10:00", [(0, 2000), (300, 1000)])],
  }

  expect outline(interrupted)
    == ["00:00:00 to 00:03:20 400000 bytes", "00:07:00 to 00:10:00 180000 bytes"]

  locked_at_first = LabFile {
    antennas: [roof(turn_seconds: 60, down: [("2027-01-07T23:43:20Z", "00:05:00")])],
    satellites: [Satellite { name: "aurora", recorder_bytes: 1_000_000 }],
    passes: [pass("aurora", "roof", "00:00:00", "00:10:00", [(0, 1000)])],
    commands: [Command { ..set_clock, end: "00:06:00" }],
  }

  expect outline(locked_at_first) == ["00:05:00 to 00:06:00 set clock"]
}
