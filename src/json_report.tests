// These read each field by the name that another program would use.
import json { Node }
import ./drawn_missions { Shape, random_mission }
import ./model { Byte, History, Row }
import ./plan_times { seconds, span_of }
import ./samples

test "each contact is printed with what it does to its recorder" (seed: u64, has_dropouts: Bool) {
  lab = random_mission(seed, Shape { commands: 4, has_dropouts })
  chosen = Plan.of(lab, 1)
  output = json.parse(as_json(lab, chosen))
  histories = List.filled_by(lab.satellites.size, at => model.history(lab, at, chosen.contacts))
  expect output.at("contacts").items().count() == chosen.contacts.size

  for at, contact in chosen.contacts {
    printed = output.at("contacts").item(at)
    expect printed.at("antenna").text() == "antenna{Int(lab.passes[contact.pass].antenna)}"
    expect printed.at("satellite").text() == "satellite{Int(lab.passes[contact.pass].satellite)}"
    expect span_of(printed) == contact.span

    history = histories[Int(lab.passes[contact.pass].satellite)]
    amounts = (printed.at("bytes").opt_int(), printed.at("stored_after").opt_int())
    if contact.purpose is :command(id) {
      expect printed.at("command").text() == "command{Int(id)}" and amounts == (none, none)
      expect printed.at("command_index").int() == Int(id)
    } else {
      expect not printed.at("command").has_value() and not printed.at("command_index").has_value()
      expect amounts.0 == history.sent_in(contact.span).size
      expect amounts.1 == history.stored_by.get(contact.span.end)
    }
  }
}

fn expect_totals(printed: Node, bytes: [Byte]) {
  expect printed.at("gathered").int() == bytes.size
  for place in model.Place.all {
    expect printed.at(place.name).int() == bytes.count(byte => byte.place == place)
  }
}

fn row_of(satellite: Satellite, printed: Node) -> Row {
  name = printed.at("data").text()
  lot = satellite.lots.find_where(each => each.name == name) else panic("it names a lot")

  // What was already stored has no times of gathering. The model gathers it just before the start.
  flow = satellite.lots[lot].flow
  was_stored = flow.span.start < 0
  for field in ["gathered_start", "gathered_end"] {
    expect printed.at(field).has_value() != was_stored
  }

  gathered = if was_stored { flow.span } else { span_of(printed, "gathered_") }
  Row { lot, bytes: printed.at("bytes").int(), gathered, during: span_of(printed) }
}

fn expect_satellite(printed: Node, satellite: Satellite, history: History, downloads: [Contact]) {
  expect printed.at("name").text() == satellite.name
  expect printed.at("peak").int() == history.peak()
  expect_totals(printed, history.bytes)

  expect printed.at("data").items().count() == satellite.lots.size
  for at, lot in satellite.lots {
    fate = printed.at("data").item(at)
    bytes = history.bytes.filter(byte => byte.lot == at)
    expect fate.at("name").text() == lot.name
    expect_totals(fate, bytes)
    if bytes.last() is some(last) and bytes.all(byte => byte.place == :received) {
      expect seconds(fate.at("delivered_by")) == last.left_in + 1
    } else {
      expect not fate.at("delivered_by").has_value()
    }

    if lot.due is some(due) {
      expect seconds(fate.at("due")) == due
      expect fate.at("on_time").bool() == history.is_on_time(at, due)
    } else {
      expect not fate.at("due").has_value() and not fate.at("on_time").has_value()
    }
  }

  deliveries = printed.at("deliveries").items().map(each => row_of(satellite, each))
  expect model.in_order(deliveries) == history.deliveries(downloads)
  losses = printed.at("overwritten").items().map(each => row_of(satellite, each))
  expect model.in_order(losses) == history.losses()
}

test "each satellite is printed as a recorder that moves one byte at a time would have it" (
  seed: u64,
  has_dropouts: Bool,
  has_priorities: Bool,
  has_dues: Bool,
) {
  lab = random_mission(seed, Shape { commands: 4, has_dropouts, has_priorities, has_dues })
  chosen = Plan.of(lab, 1)
  output = json.parse(as_json(lab, chosen))
  expect output.at("satellites").items().count() == lab.satellites.size

  for at, satellite in lab.satellites {
    own = chosen.contacts.filter(contact => Int(lab.passes[contact.pass].satellite) == at)
    history = model.history(lab, at, own)
    expect_satellite(output.at("satellites").item(at), satellite, history, own)
  }
}

fn printed_misses(lab: Mission, effort: plan.Effort) -> List<Text> {
  output = json.parse(as_json(lab, Plan.of(lab, effort)))
  output.at("missed_commands")
    .items()
    .map(miss => ["name", "satellite", "reason"].map(field => miss.at(field).text()).join(" "))
}

test "each command that can't fit is printed, with why" (seed: u64, has_dropouts: Bool) {
  lab = random_mission(seed, Shape { seconds: 18, commands: 6, has_dropouts })
  var booked = List<mission.CommandId>(), expected = List<Text>()
  for id: mission.CommandId, command in lab.commands {
    if model.can_all_fit(lab, [id] + booked) {
      booked.push(id)
    } else {
      reason = if model.can_all_fit(lab, [id]) { "crowded_out" } else { "no_pass" }
      expected.push("command{Int(id)} satellite{Int(command.satellite)} {reason}")
    }
  }

  expect printed_misses(lab, 10) == expected
}

test "an undecided command isn't printed as one that can't fit" {
  expect printed_misses(samples.undecidable_mission(), 1) == ["command15 satellite0 undecided"]
}

test "each command's position is printed once, on its own contact or among the missed" (seed: u64) {
  var lab = random_mission(seed, Shape { seconds: 18, commands: 6 })
  for edit command in lab.commands { command.name = "set clock" }
  chosen = Plan.of(lab, 1)
  output = json.parse(as_json(lab, chosen))

  var positions = output.at("missed_commands").items().map(miss => miss.at("command_index").int())
  expect positions == chosen.missed.map(miss => Int(miss.command))
  for contact in output.at("contacts").items() {
    position = contact.at("command_index").opt_int() else continue
    (command, span) = (lab.commands[position], span_of(contact))
    expect contact.at("satellite").text() == "satellite{Int(command.satellite)}"
    expect span.seconds() == command.seconds
    expect command.window.start <= span.start and span.end <= command.window.end
    positions.push(position)
  }

  expect positions.sorted() == [0, 1, 2, 3, 4, 5]
}
