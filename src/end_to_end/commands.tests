// Which commands are sent, and what the plan says about those that are missed.
import json
import server/scenarios { CommandResult }
import ../lab_file { Antenna, Command, LabFile, Lot, Satellite, pass }
import ../main { outline, run }
import ../sample_files { file_of }
import ../samples

const roof = Antenna { name: "roof", turn_seconds: 30 }

fn to_aurora(name: Str, seconds: Int, start: Text? = none, end: Text? = none) -> Command {
  Command { name, satellite: "aurora", seconds, start, end }
}

// Ada's only pass lasts 120 seconds.
fn ada_and_bee(commands: [Command]) -> LabFile {
  data = [
    Lot { name: "health", bytes_per_second: 1 },
    Lot { name: "photo", at: "00:05:00", bytes: 2000 },
  ]
  LabFile {
    start: "00:01:00",
    antennas: [roof, Antenna { name: "dish", turn_seconds: 45, can_command: false }],
    satellites: [
      Satellite { name: "ada", recorder_bytes: 2500, stored_bytes: 400, data },
      Satellite { name: "bee", recorder_bytes: 100, stored_bytes: 70 },
    ],
    passes: [
      pass("ada", "roof", "00:10:00", "00:12:00", [(0, 10), (60, 20)]),
      pass("bee", "dish", "00:00:00", "00:02:00", [(0, 7)]),
    ],
    commands,
  }
}

test "a missed command is explained, and the rest is still planned" with scenarios {
  lab = ada_and_bee([Command { name: "reset", satellite: "ada", seconds: 121, end: "00:30:00" }])
  outcome = run(lab, "-")
  expect outcome.exit_code == 1
  expect outcome.stderr == "contact-planner: 1 required command couldn't be booked\n"
  expect outcome.stdout.contains("Required commands booked: 0 of 1")
  expect outcome.stdout.contains("no pass in its window has a link for long enough")
  expect outcome.stdout.contains("00:10:00 to 00:12:00  ada        download, whole pass  1,800")
}

test "a command that's crowded out names its rival" with scenarios {
  lab = ada_and_bee([
    Command { name: "patch", satellite: "ada", seconds: 101 },
    Command { name: "reset", satellite: "ada", seconds: 20, end: "00:30:00" },
  ])
  outcome = run(lab)
  expect outcome.exit_code == 1
  expect outcome.stdout.contains("it can't fit together with patch (ada)")

  output = json.parse(run(lab, "--json").stdout)
  expect output.at("missed_commands").item(0).at("name").text() == "reset"
  expect output.at("missed_commands").item(0).at("reason").text() == "crowded_out"
}

test "a command that's crowded out of two passes names both rivals" with scenarios {
  // Each of its passes is one second too close to another satellite's.
  lab = LabFile {
    antennas: [roof],
    satellites: ["aurora", "borealis", "cirrus"].map(name => Satellite {
      name,
      recorder_bytes: 1000,
    }),
    passes: [
      pass("aurora", "roof", "00:10:00", "00:11:00", [(0, 100)]),
      pass("cirrus", "roof", "00:11:29", "00:12:29", [(0, 100)]),
      pass("cirrus", "roof", "00:30:00", "00:31:00", [(0, 100)]),
      pass("borealis", "roof", "00:31:29", "00:32:29", [(0, 100)]),
    ],
    commands: [
      Command { name: "set clock", satellite: "aurora", seconds: 60 },
      Command { name: "arm survey", satellite: "borealis", seconds: 60 },
      Command { name: "aim camera", satellite: "cirrus", seconds: 60 },
    ],
  }

  expected = """
    Contact plan for 2027-01-08 00:00:00 to 01:00:00 (all times are UTC)
    Required commands booked: 2 of 3
    Bytes that will be overwritten: 0

    MISSED COMMANDS
      Command     Satellite  Seconds  Window                           Why
      aim camera  cirrus          60  2027-01-08 00:00:00 to 01:00:00  it can't fit together with set clock (aurora), arm survey (borealis)

    Antenna roof
      Time                             Satellite  Contact              Bytes  Recorder after
      2027-01-08 00:10:00 to 00:11:00  aurora     command: set clock
      2027-01-08 00:31:29 to 00:32:29  borealis   command: arm survey

    Recorders
      Satellite   Size  Peak  Gathered  Received  Still stored  Lost
      aurora     1,000    0%         0         0             0     0
      borealis   1,000    0%         0         0             0     0
      cirrus     1,000    0%         0         0             0     0

    Expected deliveries
      none

    Overwritten data
      none

    Totals by data
      none

    """
  stderr = "contact-planner: 1 required command couldn't be booked\n"
  expect run(lab, "-") == CommandResult { exit_code: 1, stdout: expected, stderr }
}

test "an undecided command is missed too, and a higher effort decides it" with scenarios {
  lab = file_of(samples.undecidable_mission())
  expect outline(lab, exit_code: 1, effort: 1).last() == "command15: undecided"
  expect outline(lab, exit_code: 1, effort: 300).last() == "command15: crowded_out"
}

test "a command whose only time is outside the period is missed, and shows that time"
    with scenarios {
  lab = LabFile {
    antennas: [roof],
    satellites: [Satellite { name: "aurora", recorder_bytes: 10_000, stored_bytes: 6000 }],
    passes: [pass("aurora", "roof", "00:10:00", "00:11:00", [(0, 100)])],
    commands: [
      to_aurora("aim camera", 60, start: "02:00:00"),
      to_aurora("set clock", 60, start: "01:00:00"),
      to_aurora("arm survey", 60, end: "00:00:00"),
      to_aurora("reboot", 60, start: "02:00:00", end: "02:30:00"),
      to_aurora("ping", 1, start: "00:59:59"),
    ],
  }

  why = "no pass in its window has a link for long enough, on an antenna that can command"
  rows = """
    MISSED COMMANDS
      Command     Satellite  Seconds  Window                           Why
      aim camera  aurora          60  from 2027-01-08 02:00:00         {why}
      set clock   aurora          60  from 2027-01-08 01:00:00         {why}
      arm survey  aurora          60  until 2027-01-08 00:00:00        {why}
      reboot      aurora          60  2027-01-08 02:00:00 to 02:30:00  {why}
      ping        aurora           1  2027-01-08 00:59:59 to 01:00:00  {why}

    Antenna roof
      Time                             Satellite  Contact               Bytes  Recorder after
      2027-01-08 00:10:00 to 00:11:00  aurora     download, whole pass  6,000              0%
    """
  outcome = run(lab)
  expect outcome.stderr == "contact-planner: 5 required commands couldn't be booked\n"
  expect outcome.exit_code == 1 and outcome.stdout.contains(rows)
}

test "a command for later isn't sent in a pass that runs past the period" with scenarios {
  lab = LabFile {
    antennas: [roof],
    satellites: [Satellite { name: "aurora", recorder_bytes: 10_000 }],
    passes: [pass("aurora", "roof", "00:59:00", "01:02:00", [(0, 100)])],
    commands: [
      to_aurora("aim camera", 60, start: "01:00:00"),
      to_aurora("set clock", 60, start: "00:59:00"),
      to_aurora("arm survey", 60, end: "2027-01-07T23:50:00Z"),
    ],
  }

  expect outline(lab, exit_code: 1)
    == ["00:59:00 to 01:00:00 set clock", "aim camera: no_pass", "arm survey: no_pass"]
}

test "commands that fill their passes are all sent, with the latest end listed first"
    with scenarios {
  var lab = LabFile {
    end: "15:00:00",
    antennas: [Antenna { name: "roof", turn_seconds: 60 }],
    satellites: [Satellite { name: "aurora", recorder_bytes: 1000 }],
    passes: [],
  }

  // Each hour has a pass of ten minutes, and a command that ends with each of those minutes.
  var expected = List<Text>()
  for hour in List.filled_by(15, at => at.zero_pad(2)) {
    lab.passes.push(pass("aurora", "roof", "{hour}:10:00", "{hour}:20:00", [(0, 1000)]))
    for minute in 10..20 {
      (name, end) = ("c{expected.size + 1}", "{hour}:{minute + 1}:00")
      lab.commands.insert(0, to_aurora(name, 60, end: end))
      expected.push("{hour}:{minute}:00 to {end} {name}")
    }
  }

  expect outline(lab) == expected
}

test "--json says which of three like commands is sent, straight after its name" with scenarios {
  late = to_aurora("set clock", 60, start: "00:30:00", end: "01:00:00")
  early = to_aurora("set clock", 60, start: "00:00:00", end: "00:30:00")
  lab = LabFile {
    antennas: [roof],
    satellites: [Satellite { name: "aurora", recorder_bytes: 10_000 }],
    passes: [pass("aurora", "roof", "00:10:00", "00:11:00", [(0, 100)])],
    commands: [late, early, early],
  }

  expected = """
          "command": "set clock",
          "command_index": 1
        }
      ],
      "missed_commands": [
        \{
          "name": "set clock",
          "command_index": 0,
          "satellite": "aurora",
          "reason": "no_pass"
        },
        \{
          "name": "set clock",
          "command_index": 2,
          "satellite": "aurora",
          "reason": "crowded_out"
        }
      ],
    """
  outcome = run(lab, "--json")
  expect outcome.exit_code == 1 and outcome.stdout.contains(expected)
}

test "a command's index is its position in the file, and not in the plan" with scenarios {
  lab = LabFile {
    antennas: [roof],
    satellites: [
      Satellite { name: "aurora", recorder_bytes: 6000, stored_bytes: 6000 },
      Satellite { name: "borealis", recorder_bytes: 6000 },
    ],
    passes: [
      pass("aurora", "roof", "00:10:00", "00:11:00", [(0, 100)]),
      pass("aurora", "roof", "00:30:00", "00:31:00", [(0, 100)]),
      pass("aurora", "roof", "00:40:00", "00:41:00", [(0, 100)]),
      pass("borealis", "roof", "00:20:00", "00:21:00", [(0, 100)]),
    ],
    commands: [
      to_aurora("set clock", 60, start: "00:35:00"),
      Command { name: "set clock", satellite: "borealis", seconds: 60 },
      to_aurora("set clock", 60, end: "00:15:00"),
    ],
  }

  output = json.parse(run(lab, "--json").stdout)
  expect output.at("contacts").items().map(contact => contact.at("command_index").opt_int())
    == [2, 1, none, 0]
}
