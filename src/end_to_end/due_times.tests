// How the plan reports lots that are due.
import server/scenarios
import ../lab_file { Antenna, Command, LabFile, Lot, Satellite, pass }
import ../main { run, text_plan }

const roof = Antenna { name: "roof", turn_seconds: 45 }

test "late data is counted, and explained after the missed commands" with scenarios {
  flood = Lot { name: "flood photo", at: "00:00:10", bytes: 1500, priority: 9, due: "00:01:40" }
  ice = Lot { name: "ice photo", at: "00:00:05", bytes: 2200, due: "00:00:50" }
  lab = LabFile {
    end: "00:10:00",
    antennas: [roof],
    satellites: [
      Satellite { name: "aurora", recorder_bytes: 5000, data: [flood] },
      Satellite { name: "borealis", recorder_bytes: 1000, data: [ice] },
    ],
    passes: [
      pass("aurora", "roof", "00:01:00", "00:01:10", [(0, 150)]),
      pass("aurora", "roof", "00:05:00", "00:05:10", [(0, 100)]),
    ],
    commands: [
      Command { name: "set clock", satellite: "aurora", seconds: 10, end: "00:01:40" },
      Command { name: "reboot", satellite: "borealis", seconds: 5 },
    ],
  }

  why = "no pass in its window has a link for long enough, on an antenna that can command"
  top = """
    Contact plan for 2027-01-08 00:00:00 to 00:10:00 (all times are UTC)
    Required commands booked: 1 of 2
    Bytes that will be overwritten: 1,200
    Data on time: 0 of 2

    MISSED COMMANDS
      Command  Satellite  Seconds  Window                           Why
      reboot   borealis         5  2027-01-08 00:00:00 to 00:10:00  {why}

    LATE DATA
      Data         Satellite  Due                  Why
      flood photo  aurora     2027-01-08 00:01:40  500 of its bytes still stored
      ice photo    borealis   2027-01-08 00:00:50  1,200 of its bytes overwritten

    Antenna roof
      Time                             Satellite  Contact               Bytes  Recorder after
      2027-01-08 00:01:00 to 00:01:10  aurora     command: set clock
      2027-01-08 00:05:00 to 00:05:10  aurora     download, whole pass  1,000             10%
    """
  expect text_plan(lab, exit_code: 1).starts_with(top)
}

test "--json ends the row of a lot that's due with when, and whether it's on time" with scenarios {
  data = [
    Lot { name: "first", at: "00:00:00", bytes: 300, due: "2027-01-08T01:01:03+01:00" },
    Lot {
      name: "second",
      start: "00:00:10",
      end: "00:00:20",
      bytes_per_second: 30,
      due: "00:01:05",
    },
    Lot { name: "empty", at: "00:00:30", bytes: 0, due: "00:00:31" },
    Lot { name: "third", at: "00:00:40", bytes: 400, due: "00:59:00" },
    Lot { name: "fourth", at: "00:08:20", bytes: 250, due: "00:59:00" },
    Lot { name: "no hurry", at: "00:08:30", bytes: 50 },
  ]
  lab = LabFile {
    end: "00:10:00",
    antennas: [roof],
    satellites: [Satellite { name: "aurora", recorder_bytes: 5000, data }],
    passes: [pass("aurora", "roof", "00:01:00", "00:01:10", [(0, 100)])],
  }

  outcome = run(lab, "--json")
  expect outcome.exit_code == 0 and outcome.stderr == ""

  // Each lot's ending follows its `lost`, and the satellite's own `lost` comes first.
  compact = outcome.stdout.words().list().join(" ")
  endings = compact.split_text(`"lost": 0`).map(rest => rest.cut('}').0.trim())
  expect endings[2..] == [
    `, "delivered_by": "2027-01-08T00:01:03Z", "due": "2027-01-08T00:01:03Z", "on_time": true`,
    `, "delivered_by": "2027-01-08T00:01:06Z", "due": "2027-01-08T00:01:05Z", "on_time": false`,
    `, "due": "2027-01-08T00:00:31Z", "on_time": true`,
    `, "delivered_by": "2027-01-08T00:01:10Z", "due": "2027-01-08T00:59:00Z", "on_time": true`,
    `, "due": "2027-01-08T00:59:00Z", "on_time": false`,
    "",
  ]
}

test "a lot may be due at the latest time that can be written" with scenarios {
  photo = Lot { name: "photo", at: "00:00:00", bytes: 1, due: "9999-12-31T23:59:59Z" }
  lab = LabFile {
    end: "00:10:00",
    antennas: [roof],
    satellites: [Satellite { name: "aurora", recorder_bytes: 5, data: [photo] }],
    passes: [pass("aurora", "roof", "00:01:00", "00:01:10", [(0, 1)])],
  }

  expect run(lab, "--json").stdout.contains(`"due": "9999-12-31T23:59:59Z"`)
  expect text_plan(lab).contains("Data on time: 1 of 1\n\nAntenna roof")
}
