// A rate of 0 is no link. A command needs a link in every second, and a download doesn't.
import server/scenarios
import ../lab_file { Antenna, Command, LabFile, Lot, Satellite, pass }
import ../main { outline, text_plan }

const roof = Antenna { name: "roof", turn_seconds: 30 }
const empty_aurora = Satellite { name: "aurora", recorder_bytes: 10_000 }
const full_aurora = Satellite { name: "aurora", recorder_bytes: 10_000, stored_bytes: 10_000 }
const set_clock = Command { name: "set clock", satellite: "aurora", seconds: 60 }

test "a command gets the only minute with a link, and the download gets none" with scenarios {
  lab = LabFile {
    antennas: [roof],
    satellites: [full_aurora],
    passes: [pass("aurora", "roof", "00:10:00", "00:12:00", [(0, 0), (60, 100)])],
    commands: [set_clock],
  }

  expect outline(lab) == ["00:11:00 to 00:12:00 set clock"]
}

test "one second with no link is enough to miss a command" with scenarios {
  lab = LabFile {
    antennas: [roof],
    satellites: [Satellite { name: "aurora", recorder_bytes: 10_000, stored_bytes: 1000 }],
    passes: [pass("aurora", "roof", "00:10:00", "00:11:21", [(0, 100), (40, 0), (41, 100)])],
    commands: [Command { ..set_clock, seconds: 41 }],
  }

  expect outline(lab, exit_code: 1) == ["00:10:00 to 00:10:10 1000 bytes", "set clock: no_pass"]
  expect text_plan(lab, exit_code: 1).contains(
    "  no pass in its window has a link for long enough, on an antenna that can command\n"
  )
}

test "any rate above 0 carries a command, even if it changes" with scenarios {
  lab = LabFile {
    antennas: [roof],
    satellites: [full_aurora],
    passes: [pass("aurora", "roof", "00:10:00", "00:12:00", [(0, 0), (30, 1), (60, 500), (90, 0)])],
    commands: [set_clock],
  }

  expect outline(lab) == ["00:10:30 to 00:11:30 set clock"]
}

test "commands compete for the time that has a link" with scenarios {
  lab = LabFile {
    antennas: [roof],
    satellites: [empty_aurora],
    passes: [pass("aurora", "roof", "00:10:00", "00:13:00", [(0, 0), (60, 100), (120, 0)])],
    commands: [set_clock, Command { name: "aim camera", satellite: "aurora", seconds: 30 }],
  }

  expect outline(lab, exit_code: 1) == ["00:11:00 to 00:12:00 set clock", "aim camera: crowded_out"]
}

test "a command isn't moved to a pass with no link, even to save data" with scenarios {
  photo = Lot { name: "photo", at: "00:40:00", bytes: 6000 }
  lab = LabFile {
    antennas: [roof],
    satellites: [Satellite { ..full_aurora, data: [photo] }],
    passes: [
      pass("aurora", "roof", "00:10:00", "00:15:00", [(0, 0)]),
      pass("aurora", "roof", "00:30:00", "00:31:00", [(0, 100)]),
    ],
    commands: [set_clock],
  }

  expect outline(lab) == ["00:30:00 to 00:31:00 set clock"]
}

test "a command finds the link in a pass that's cut by the period and by its window"
    with scenarios {
  rates = [(0, 0), (50, 100), (90, 0), (120, 100)]
  lab = LabFile {
    antennas: [roof],
    satellites: [empty_aurora],
    passes: [pass("aurora", "roof", "2027-01-07T23:59:30Z", "00:02:30", rates)],
    commands: [Command { ..set_clock, seconds: 40, end: "00:02:09" }],
  }

  expect outline(lab) == ["00:00:20 to 00:01:00 set clock"]
}

test "a download runs across a stretch with no link" with scenarios {
  lab = LabFile {
    antennas: [roof],
    satellites: [full_aurora],
    passes: [pass("aurora", "roof", "00:10:00", "00:11:30", [(0, 100), (40, 0), (50, 100)])],
  }

  expect outline(lab) == ["00:10:00 to 00:11:30 8000 bytes"]
}
