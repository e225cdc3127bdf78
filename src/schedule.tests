import ./outages { Outages }
import ./samples { command_for, download, flow, mission_of, pass_of, satellite, uplink }

// Satellite 0 passes over both antennas, while satellite 1 passes over the first.
fn accepts(contacts: [Contact]) -> Bool {
  link = [flow(0, 100, 1)]
  var lab = mission_of(
    [10, 10],
    [satellite(0, []), satellite(0, [])],
    [pass_of(0, 0, link), pass_of(1, 0, link), pass_of(0, 1, link)],
    [command_for(0, 20, start: 10, end: 50)],
  )
  lab.antennas[1].can_command = false
  is_valid(lab, contacts)
}

test "an antenna needs its whole turning time between passes, and none within one" {
  expect accepts([download(0, 0, 40), download(1, 50, 100)])
  expect not accepts([download(0, 0, 40), download(1, each(0, 39, 49), 100)])
  expect accepts([download(0, 0, 10), uplink(0, 10, 30, 0), download(0, 30, 100)])
  expect not accepts([download(0, 0, 11), uplink(0, 10, 30, 0)])
}

test "a satellite talks to one antenna at a time" {
  expect accepts([download(0, 0, 40), download(2, 40, 100), download(1, 50, 100)])
  expect not accepts([download(0, 0, 40), download(2, 39, 100)])
}

test "a contact stays inside its pass" {
  expect not accepts([each(download(0, -1, 40), download(0, 0, 101))])
}

test "a command needs its time, its window, its satellite and an antenna that can send" {
  expect accepts([uplink(0, 30, 50, 0)])
  expect not accepts([
    each(uplink(0, 30, 49, 0), uplink(0, 31, 51, 0), uplink(1, 30, 50, 0), uplink(2, 30, 50, 0)),
  ])
}

test "a command needs a link in every second, but a break stops no download and needs no turn" {
  link = [
    flow(0, 10, 0),
    flow(10, 15, 1),
    flow(15, 20, 9),
    flow(20, 21, 0),
    flow(21, 31, 1),
    flow(31, 40, 0),
  ]
  lab = mission_of(
    [30],
    [satellite(0, [])],
    [pass_of(0, 0, link)],
    List.filled(2, command_for(0, 10)),
  )
  for start in 0..=30 {
    expect is_valid(lab, [uplink(0, start, start + 10, 0)]) == (start is 10 | 21)
  }

  expect is_valid(lab, [uplink(0, 10, 20, 0), uplink(0, 21, 31, 1)])
  expect is_valid(lab, [download(0, 0, 40)])
}

test "a contact can't take in a second of an outage, even if its pass wasn't cut" {
  passes = [pass_of(0, 0, [flow(10, 20, 1)])]
  var lab = mission_of([0], [satellite(0, [])], passes, [command_for(0, 10)])
  (second, contact) = (each(9..=20), each(download(0, 10, 20), uplink(0, 10, 20, 0)))
  lab.antennas[0].outages = Outages.of([Span.lasting(second, 1)])
  expect is_valid(lab, [contact]) == (second is 9 | 20)
}
