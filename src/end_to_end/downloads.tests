// Which downloads are chosen, and how commands move for them.
import server/scenarios { CommandResult }
import ../input { read_mission }
import ../lab_file { Antenna, Command, LabFile, Lot, Satellite, pass }
import ../main { outline, run, text_plan }
import ../plan { Plan }

test "a few bytes of a higher priority outweigh another satellite's many" with scenarios {
  health = [
    Lot { name: "health 1", at: "00:00:00", bytes: 100, priority: 1 },
    Lot { name: "health 2", at: "00:02:00", bytes: 100, priority: 1 },
  ]
  survey = Lot { name: "survey", at: "00:02:00", bytes: 5000 }
  lab = LabFile {
    end: "00:10:00",
    antennas: [Antenna { name: "roof", turn_seconds: 45 }],
    satellites: [
      Satellite { name: "aurora", recorder_bytes: 100, data: health },
      Satellite { name: "borealis", recorder_bytes: 5000, stored_bytes: 5000, data: [survey] },
    ],
    passes: [
      pass("aurora", "roof", "00:01:00", "00:01:10", [(0, 10)]),
      pass("borealis", "roof", "00:01:00", "00:01:10", [(0, 500)]),
    ],
  }

  expect outline(lab) == ["00:01:00 to 00:01:10 100 bytes"]
}

// The antenna can either bring down a photo on time, or save another satellite's survey.
fn photo_or_survey(survey_priority: Int?) -> LabFile {
  photo = Lot { name: "flood photo", at: "00:00:10", bytes: 1000, due: "00:01:10" }
  surveys = [
    Lot { name: "survey 1", at: "00:00:00", bytes: 2000, priority: survey_priority },
    Lot { name: "survey 2", at: "00:02:00", bytes: 2000, priority: survey_priority },
  ]
  LabFile {
    end: "00:10:00",
    antennas: [Antenna { name: "roof", turn_seconds: 45 }],
    satellites: [
      Satellite { name: "aurora", recorder_bytes: 5000, data: [photo] },
      Satellite { name: "borealis", recorder_bytes: 2000, data: surveys },
    ],
    passes: [
      pass("aurora", "roof", "00:01:00", "00:01:10", [(0, 100)]),
      pass("borealis", "roof", "00:01:00", "00:01:10", [(0, 200)]),
      pass("aurora", "roof", "00:05:00", "00:05:10", [(0, 100)]),
    ],
  }
}

test "a lot that's on time outweighs lost bytes of its own priority" with scenarios {
  lab = photo_or_survey(survey_priority: none)
  expect outline(lab) == ["00:01:00 to 00:01:10 1000 bytes"]
  expect text_plan(lab)
    .contains("Bytes that will be overwritten: 2,000\nData on time: 1 of 1\n\nAntenna roof\n")
}

test "a lot is sent late to save a higher priority, and the exit code is 0" with scenarios {
  rows = """
    Bytes that will be overwritten: 0
    Data on time: 0 of 1

    LATE DATA
      Data         Satellite  Due                  Why
      flood photo  aurora     2027-01-08 00:01:10  delivered by 2027-01-08 00:05:10

    Antenna roof
      Time                             Satellite  Contact               Bytes  Recorder after
      2027-01-08 00:01:00 to 00:01:10  borealis   download, whole pass  2,000              0%
      2027-01-08 00:05:00 to 00:05:10  aurora     download, whole pass  1,000              0%
    """
  expect text_plan(photo_or_survey(survey_priority: 1), exit_code: 0).contains(rows)
}

// Aurora passes over a roof and a faster dish, which is blocked for two minutes from some second of
// the pass. The two together can just bring down `first_scan`.
fn blocked_dish(from: Int, data: [Lot]) -> LabFile {
  LabFile {
    antennas: ["roof", "dish"].map(name => Antenna { name, turn_seconds: 60 }),
    satellites: [Satellite { name: "aurora", recorder_bytes: 20_000_000, data }],
    passes: [
      pass("aurora", "roof", "00:10:00", "00:20:00", [(0, 9600)]),
      pass("aurora", "dish", "00:10:00", "00:20:00", [
        (0, 38_400),
        (from, 0),
        (from + 120, 38_400),
      ]),
    ],
  }
}

const first_scan = Lot { name: "first scan", at: "00:00:00", bytes: 19_584_000 }

const two_scans: List<Lot> = [
  first_scan,
  Lot { name: "second scan", at: "00:33:20", bytes: 20_000_000 },
]

const urgent_scan: List<Lot> = [Lot { ..first_scan, priority: 9, due: "00:30:00" }]

test "the roof takes over while the dish is blocked, to save data or a due time" with scenarios {
  expect outline(blocked_dish(300, two_scans)) == [
    "00:10:00 to 00:15:00 11520000 bytes",
    "00:15:00 to 00:17:00 1152000 bytes",
    "00:17:00 to 00:20:00 6912000 bytes",
  ]
  expect outline(blocked_dish(100, urgent_scan)) == [
    "00:10:00 to 00:11:40 3840000 bytes",
    "00:11:40 to 00:13:40 1152000 bytes",
    "00:13:40 to 00:20:00 14592000 bytes",
  ]
}

test "the first scan all comes down, wherever the dish is blocked" {
  set_time_limit(120s)
  data = each(two_scans, urgent_scan)
  for from in 1..480 {
    lab = read_mission(blocked_dish(from, data).as_json())
    expect Plan.of(lab).ledgers.items[0].totals.received == 19_584_000
  }
}

test "a command leaves the fast pass for data, though another is undecided" with scenarios {
  // Aurora has room for 20 of its 21 patches. An hour later, cirrus has a fast pass that would
  // empty its recorder before a photo fills it again, and then a slow one.
  patches = List.filled_by(21, at => Command {
    name: "patch {at + 1}",
    satellite: "aurora",
    seconds: 30,
    end: "00:40:{at.zero_pad(2)}",
  })

  photo = Lot { name: "photo", at: "01:10:00", bytes: 6000 }
  lab = LabFile {
    end: "02:46:40",
    antennas: [Antenna { name: "roof", turn_seconds: 30 }],
    satellites: [
      Satellite { name: "aurora", recorder_bytes: 6000 },
      Satellite { name: "borealis", recorder_bytes: 6000 },
      Satellite { name: "cirrus", recorder_bytes: 6000, stored_bytes: 6000, data: [photo] },
    ],
    passes: [
      pass("aurora", "roof", "00:00:00", "00:10:00", [(0, 100)]),
      pass("borealis", "roof", "00:30:00", "00:31:00", [(0, 100)]),
      pass("aurora", "roof", "00:31:00", "00:31:30", [(0, 100)]),
      pass("cirrus", "roof", "01:00:00", "01:01:00", [(0, 100)]),
      pass("cirrus", "roof", "01:30:00", "01:31:00", [(0, 1)]),
    ],
    commands: [Command { name: "reboot", satellite: "borealis", seconds: 60 }]
      + patches
      + [Command { name: "aim camera", satellite: "cirrus", seconds: 60 }],
  }

  expect outline(lab, exit_code: 1)[20..] == [
    "00:30:00 to 00:31:00 reboot",
    "01:00:00 to 01:01:00 6000 bytes",
    "01:30:00 to 01:31:00 aim camera",
    "patch 21: undecided",
  ]
}

// Both lots are only on time if borealis, which has the lower priority, is served first.
fn shared_flyover(end: Str, scan_due: Str, photo_due: Str, commands: [Command]) -> LabFile {
  scan = Lot { name: "scan", at: "00:00:00", bytes: 80_000, priority: 9, due: scan_due }
  photo = Lot { name: "photo", at: "00:00:00", bytes: 10_000, priority: 5, due: photo_due }
  LabFile {
    antennas: [Antenna { name: "roof", turn_seconds: 60 }],
    satellites: [
      Satellite { name: "aurora", recorder_bytes: 1_000_000, data: [scan] },
      Satellite { name: "borealis", recorder_bytes: 1_000_000, data: [photo] },
    ],
    passes: [
      pass("aurora", "roof", "00:00:30", end, [(0, 1000)]),
      pass("borealis", "roof", "00:00:00", end, [(0, 1000)]),
    ],
    commands,
  }
}

test "commands swap places to put both lots on time, however they're listed" with scenarios {
  patch = Command { name: "patch", satellite: "aurora", seconds: 240 }
  set_clock = Command { name: "set clock", satellite: "borealis", seconds: 30 }
  commands = each([patch, set_clock], [set_clock, patch])

  roomy =
    shared_flyover("00:07:10", scan_due: "00:50:00", photo_due: "00:50:00", commands: commands)
  expect text_plan(roomy)
    .contains("booked: 2 of 2\nBytes that will be overwritten: 0\nData on time: 2 of 2\n")

  tight =
    shared_flyover("00:07:00", scan_due: "00:03:00", photo_due: "00:00:10", commands: commands)
  expect outline(tight) == [
    "00:00:00 to 00:00:10 10000 bytes",
    "00:00:10 to 00:00:40 set clock",
    "00:01:40 to 00:03:00 80000 bytes",
    "00:03:00 to 00:07:00 patch",
  ]
}

test "passes that run past the period are cut to it, and are still whole" with scenarios {
  lab = LabFile {
    start: "2027-01-07T23:50:00Z",
    end: "00:10:00",
    antennas: [Antenna { name: "roof", turn_seconds: 30 }],
    satellites: [Satellite { name: "aurora", recorder_bytes: 100_000, stored_bytes: 90_000 }],
    passes: [
      pass("aurora", "roof", "2027-01-07T23:48:20Z", "2027-01-07T23:52:00Z", [(0, 500), (60, 100)]),
      pass("aurora", "roof", "2027-01-07T23:59:00Z", "00:01:00", [(0, 200)]),
      pass("aurora", "roof", "00:09:00", "00:11:40", [(0, 50), (100, 900)]),
    ],
  }

  expected = """
    Contact plan for 2027-01-07 23:50:00 to 2027-01-08 00:10:00 (all times are UTC)
    Required commands booked: 0 of 0
    Bytes that will be overwritten: 0

    Antenna roof
      Time                                        Satellite  Contact                Bytes  Recorder after
      2027-01-07 23:50:00 to 23:52:00             aurora     download, whole pass  12,000             78%
      2027-01-07 23:59:00 to 2027-01-08 00:01:00  aurora     download, whole pass  24,000             54%
      2027-01-08 00:09:00 to 00:10:00             aurora     download, whole pass   3,000             51%

    Recorders
      Satellite     Size  Peak  Gathered  Received  Still stored  Lost
      aurora     100,000   90%    90,000    39,000        51,000     0

    Expected deliveries
      Arrives                                     Satellite  Data               Bytes  Gathered
      2027-01-07 23:50:00 to 23:52:00             aurora     (already stored)  12,000  before the plan
      2027-01-07 23:59:00 to 2027-01-08 00:01:00  aurora     (already stored)  24,000  before the plan
      2027-01-08 00:09:00 to 00:10:00             aurora     (already stored)   3,000  before the plan

    Overwritten data
      none

    Totals by data
      Satellite  Data              Gathered  Received  Still stored  Lost  All delivered by
      aurora     (already stored)    90,000    39,000        51,000     0  -

    """
  expect run(lab, "--effort 500") == CommandResult { stdout: expected }
}
