// What a recorder sends and overwrites, and in what order.
import json
import server/scenarios
import ../lab_file { Antenna, LabFile, Lot, Satellite, pass }
import ../main { run, text_plan }

test "the oldest bytes are overwritten, and then the first listed of those gathered together"
    with scenarios {
  data = [
    Lot { name: "mosaic", at: "00:00:10", bytes: 1500 },
    Lot { name: "left", at: "00:03:20", bytes: 300 },
    Lot { name: "right", at: "00:03:20", bytes: 900 },
  ]
  lab = LabFile {
    end: "00:10:00",
    antennas: [Antenna { name: "roof", turn_seconds: 30 }],
    satellites: [Satellite { name: "aurora", recorder_bytes: 1000, data }],
    passes: [pass("aurora", "roof", "00:01:00", "00:01:04", [(0, 100)])],
  }

  expected = """
    Contact plan for 2027-01-08 00:00:00 to 00:10:00 (all times are UTC)
    Required commands booked: 0 of 0
    Bytes that will be overwritten: 1,300

    Antenna roof
      Time                             Satellite  Contact               Bytes  Recorder after
      2027-01-08 00:01:00 to 00:01:04  aurora     download, whole pass    400             60%

    Recorders
      Satellite   Size  Peak  Gathered  Received  Still stored   Lost
      aurora     1,000  100%     2,700       400         1,000  1,300

    Expected deliveries
      Arrives                          Satellite  Data    Bytes  Gathered
      2027-01-08 00:01:00 to 00:01:04  aurora     mosaic    400  2027-01-08 00:00:10

    Overwritten data
      Recorder overflows               Satellite  Data    Bytes  Gathered
      2027-01-08 00:00:10 to 00:00:11  aurora     mosaic    500  2027-01-08 00:00:10
      2027-01-08 00:03:20 to 00:03:21  aurora     mosaic    600  2027-01-08 00:00:10
      2027-01-08 00:03:20 to 00:03:21  aurora     left      200  2027-01-08 00:03:20

    Totals by data
      Satellite  Data    Gathered  Received  Still stored   Lost  All delivered by
      aurora     mosaic     1,500       400             0  1,100  -
      aurora     left         300         0           100    200  -
      aurora     right        900         0           900      0  -

    """
  expect text_plan(lab) == expected
}

test "one overwritten row spans a download that leaves the recorder full" with scenarios {
  survey = Lot { name: "survey", bytes_per_second: 100 }
  lab = LabFile {
    antennas: [Antenna { name: "roof", turn_seconds: 30 }],
    satellites: [Satellite { name: "aurora", recorder_bytes: 6000, data: [survey] }],
    passes: [pass("aurora", "roof", "00:10:00", "00:11:00", [(0, 100)])],
  }

  rows = """
    Expected deliveries
      Arrives                          Satellite  Data    Bytes  Gathered
      2027-01-08 00:10:00 to 00:11:00  aurora     survey  6,000  2027-01-08 00:09:00 to 00:10:00

    Overwritten data
      Recorder overflows               Satellite  Data      Bytes  Gathered
      2027-01-08 00:01:00 to 01:00:00  aurora     survey  348,000  2027-01-08 00:00:00 to 00:59:00

    Totals by data
    """
  expect text_plan(lab).contains(rows)
}

test "a higher priority is sent first, even if that interrupts another lot" with scenarios {
  data = [
    Lot { name: "survey", at: "00:00:10", bytes: 600, priority: 1 },
    Lot { name: "map", at: "00:00:20", bytes: 500, priority: 1 },
    Lot { name: "flare alert", at: "00:01:03", bytes: 200, priority: 9 },
  ]
  lab = LabFile {
    end: "00:10:00",
    antennas: [Antenna { name: "roof", turn_seconds: 45 }],
    satellites: [Satellite { name: "aurora", recorder_bytes: 5000, stored_bytes: 1000, data }],
    passes: [pass("aurora", "roof", "00:01:00", "00:01:10", [(0, 100)])],
  }

  rows = """
    Expected deliveries
      Arrives                          Satellite  Data         Bytes  Gathered
      2027-01-08 00:01:00 to 00:01:08  aurora     survey         600  2027-01-08 00:00:10
      2027-01-08 00:01:03 to 00:01:05  aurora     flare alert    200  2027-01-08 00:01:03
      2027-01-08 00:01:08 to 00:01:10  aurora     map            200  2027-01-08 00:00:20

    Overwritten data
      none
    """
  expect text_plan(lab).contains(rows)
}

test "a lower priority is overwritten first, even as it's gathered" with scenarios {
  data = [
    Lot { name: "old photo", at: "00:00:10", bytes: 600, priority: 2 },
    Lot { name: "spectrum", at: "00:00:20", bytes: 300, priority: 1 },
    Lot { name: "new photo", at: "00:01:40", bytes: 400, priority: 2 },
    Lot { name: "last photo", at: "00:02:30", bytes: 100, priority: 2 },
    Lot {
      name: "magnetometer",
      start: "00:03:20",
      end: "00:05:00",
      bytes_per_second: 2,
      priority: 0,
    },
  ]
  lab = LabFile {
    end: "00:10:00",
    antennas: [Antenna { name: "roof", turn_seconds: 45 }],
    satellites: [Satellite { name: "aurora", recorder_bytes: 1000, stored_bytes: 200, data }],
    passes: [],
  }

  output = json.parse(run(lab, "--json").stdout)
  rows = output.at("satellites").item(0).at("overwritten").items().map(row => {
    times = "{row.at("start").text()[11..19]} to {row.at("end").text()[11..19]}"
    "{times} {row.at("bytes").int()} of {row.at("data").text()}"
  })

  expect rows == [
    "00:00:20 to 00:01:41 200 of (already stored)",
    "00:01:40 to 00:01:41 300 of spectrum",
    "00:02:30 to 00:02:31 100 of old photo",
    "00:03:20 to 00:05:00 200 of magnetometer",
  ]
}
