import ./samples { command_for, download, flow, mission_of, pass_of, satellite, uplink }

fn two_at_once() -> Mission {
  link = [flow(0, 100, 1)]
  mission_of(
    [10],
    [satellite(0, []), satellite(0, [])],
    [pass_of(0, 0, link), pass_of(1, 0, link)],
    [command_for(0, 5), command_for(1, 5)],
  )
}

test "seizing the middle of another's download leaves time to turn there and back" {
  var draft = Timetable(two_at_once())
  seize(edit draft, PassId(0), Span { start: 0, end: 100 })
  seize(edit draft, PassId(1), Span { start: 40, end: 60 })
  expect draft.contacts() == [download(0, 0, 30), download(1, 40, 60), download(0, 70, 100)]
  seize(edit draft, PassId(0), Span { start: 30, end: 70 })
  expect draft.contacts() == [download(0, 0, 100)]
}

test "a download goes around a command, and a command cuts into a download" {
  var draft = Timetable(two_at_once())
  draft.add(uplink(0, 0, 5, 0))
  draft.add(uplink(1, 50, 55, 1))
  seize(edit draft, PassId(0), Span { start: 0, end: 100 })
  expect draft.contacts()
    == [uplink(0, 0, 5, 0), download(0, 5, 40), uplink(1, 50, 55, 1), download(0, 65, 100)]
  expect not move_commands(edit draft, [uplink(1, 50, 55, 1)], [uplink(1, 14, 19, 1)])
  expect move_commands(edit draft, [uplink(1, 50, 55, 1)], [uplink(1, 95, 100, 1)])
  expect draft.contacts()
    == [uplink(0, 0, 5, 0), download(0, 5, 40), download(0, 65, 85), uplink(1, 95, 100, 1)]
}

test "filling takes the longest gap, and the others only if it may split" {
  lab = two_at_once()
  var draft = Timetable(lab)
  draft.add(uplink(1, 30, 35, 1))
  fill(lab, edit draft, PassId(0), may_split: false)
  expect draft.on_pass[PassId(0)] == [download(0, 45, 100)]
  fill(lab, edit draft, PassId(0), may_split: true)
  expect draft.on_pass[PassId(0)] == [download(0, 0, 20), download(0, 45, 100)]
}

test "a pass is only faster where its satellite has a slower download" {
  lab = mission_of(
    [10, 10],
    [satellite(0, [])],
    [
      pass_of(0, 0, [flow(0, 20, 0), flow(20, 30, 1), flow(30, 50, 2), flow(50, 99, 0)]),
      pass_of(0, 1, [flow(10, 25, 3), flow(25, 80, 2)]),
    ],
    [command_for(0, 5)],
  )
  var draft = Timetable(lab)
  for contact in [download(0, 0, 60), uplink(1, 60, 65, 0), download(0, 65, 99)] {
    draft.add(contact)
  }

  expect faster_spans(lab, draft, PassId(1)).map(span => (span.start, span.end))
    == [(10, 30), (50, 60), (65, 80)]
  expect faster_spans(lab, draft, PassId(0)) == []
}
