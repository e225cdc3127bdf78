// Writes the text plan a second time, from the JSON plan, and compares the two cell by cell. The
// example in main.tests covers how the columns line up.
import json { Node }
import ./drawn_missions { Shape, random_mission }
import ./json_report
import ./miss { Miss }
import ./plan_times { span_of }
import ./samples

// Returns the lines that aren't blank, with a bar between the cells of a row.
fn cells_of(text: Str) -> List<Text> {
  text.lines().filter(line => not line.is_blank()).map(line => {
    cells = line.split_text("  ").map(cell => cell.trim()).filter(cell => not cell.is_empty())
    cells.join(" | ")
  })
}

fn section(title: Str, headings: Str, rows: [List<Text>]) -> List<Text> {
  if rows.is_empty() { return [title, "none"] }
  lines: List<Text> = [title, headings]
  lines + rows.map(row => row.join(" | "))
}

fn number(record: Node, field: Str) -> Text { record.at(field).int().with_commas() }

fn amounts(record: Node) -> List<Text> {
  ["gathered", "received", "stored", "lost"].map(field => number(record, field))
}

fn moment(stamp: Node) -> Text { stamp.text().replace("T", " ").replace("Z", "") }

// The missions here end on the day that they begin.
fn times(record: Node, prefix: Str = "") -> Text {
  "{moment(record.at("{prefix}start"))} to {record.at("{prefix}end").text()[11..19]}"
}

fn satellite_named(lab: Mission, name: Node) -> SatelliteId {
  wanted = name.text()
  SatelliteId(lab.satellites.find_where(each => each.name == wanted) else panic("it's listed"))
}

fn expected_miss(lab: Mission, miss: Miss, printed: Node) -> List<Text> {
  why: Text = match (printed.at("reason").text()[..], miss.reason) {
    ("no_pass", _) =>
      "no pass in its window has a link for long enough, on an antenna that can command"
    ("undecided", _) =>
      "the search stopped before it found room, and a higher --effort may find some"
    ("crowded_out", :crowded_out(others)) => "it can't fit together with "
      + others.map(other => "command{Int(other)} (satellite{Int(other.satellite)})").join(", ")
    else => panic("the JSON plan gives the command's reason")
  }

  name = printed.at("name").text()
  command = lab.commands.first_where(each => each.name == name) else panic("it's listed")
  window = period_text(command.window.span() else panic("these commands have both times"))
  [name, printed.at("satellite").text(), "{command.seconds}", window, why]
}

fn expected_contact(lab: Mission, antenna: AntennaId, printed: Node) -> List<Text> {
  row: List<Text> = [times(printed), printed.at("satellite").text()]
  if printed.at("command").opt_text() is some(name) { return row + ["command: {name}"] }

  satellite = satellite_named(lab, printed.at("satellite"))
  span = span_of(printed)
  is_whole =
    lab.passes.any(pass => (pass.antenna, pass.satellite, pass.span) == (antenna, satellite, span))
  row + [
    "download, {if is_whole { "whole" } else { "partial" }} pass",
    number(printed, "bytes"),
    fullness(printed.at("stored_after").int(), satellite.capacity),
  ]
}

fn expected_recorder(lab: Mission, printed: Node) -> List<Text> {
  size = satellite_named(lab, printed.at("name")).capacity
  row: List<Text> = [
    printed.at("name").text(),
    size.with_commas(),
    fullness(printed.at("peak").int(), size),
  ]
  row + amounts(printed)
}

fn expected_gathering(entry: Node) -> Text {
  if not entry.at("gathered_start").has_value() { return "before the plan" }
  if span_of(entry, "gathered_").seconds() == 1 { return moment(entry.at("gathered_start")) }
  times(entry, "gathered_")
}

fn expected_entries(satellites: [Node], field: Str) -> List<List<Text>> {
  rows = satellites.flat_map(satellite => satellite.at(field).items().map(entry => {
    names: List<Text> = [satellite.at("name").text(), entry.at("data").text()]
    [times(entry)] + names + [number(entry, "bytes"), expected_gathering(entry)]
  }))

  rows.sorted_by(row => row[0][..])
}

fn expected_lots(satellite: Node) -> List<List<Text>> {
  satellite.at("data").items().map(lot => {
    names: List<Text> = [satellite.at("name").text(), lot.at("name").text()]
    delivered_by = lot.at("delivered_by")
    names + amounts(lot) + [if delivered_by.has_value() { moment(delivered_by) } else { "-" }]
  })
}

fn expected_late(satellite: Node) -> List<List<Text>> {
  late = satellite.at("data").items().filter(lot => lot.at("on_time").opt_bool() == false)
  late.map(lot => {
    why = if lot.at("lost").int() > 0 {
      "{number(lot, "lost")} of its bytes overwritten"
    } else if lot.at("stored").int() > 0 {
      "{number(lot, "stored")} of its bytes still stored"
    } else {
      "delivered by {moment(lot.at("delivered_by"))}"
    }

    names: List<Text> = [lot.at("name").text(), satellite.at("name").text()]
    names + [moment(lot.at("due")), why]
  })
}

fn expected_lines(lab: Mission, chosen: Plan) -> List<Text> {
  output = json.parse(json_report.as_json(lab, chosen))
  contacts = output.at("contacts").items().list()
  satellites = output.at("satellites").items().list()
  booked = contacts.count(contact => contact.at("command").has_value())
  lost = satellites.map(satellite => satellite.at("lost").int()).sum()
  var lines: List<Text> = [
    "Contact plan for {period_text(lab.period)} (all times are UTC)",
    "Required commands booked: {booked} of {lab.commands.size}",
    "Bytes that will be overwritten: {lost.with_commas()}",
  ]

  verdicts = satellites.flat_map(
    satellite => satellite.at("data").items().filter_map(lot => lot.at("on_time").opt_bool())
  )
  if not verdicts.is_empty() {
    lines.push("Data on time: {verdicts.count(is_on_time => is_on_time)} of {verdicts.size}")
  }

  if booked < lab.commands.size {
    rows = List.filled_by(
      lab.commands.size - booked,
      at => expected_miss(lab, chosen.missed[at], output.at("missed_commands").item(at)),
    )
    lines += section("MISSED COMMANDS", "Command | Satellite | Seconds | Window | Why", rows)
  }

  if verdicts.has(false) {
    rows = satellites.flat_map(satellite => expected_late(satellite))
    lines += section("LATE DATA", "Data | Satellite | Due | Why", rows)
  }

  for id: AntennaId, antenna in lab.antennas {
    own = contacts.filter(contact => contact.at("antenna").text() == antenna.name)
    lines += section(
      "Antenna {antenna.name}",
      "Time | Satellite | Contact | Bytes | Recorder after",
      own.map(contact => expected_contact(lab, id, contact)),
    )
  }

  totals = "Gathered | Received | Still stored | Lost"
  entry = "Satellite | Data | Bytes | Gathered"
  recorder_rows = satellites.map(satellite => expected_recorder(lab, satellite))
  deliveries = expected_entries(satellites, "deliveries")
  losses = expected_entries(satellites, "overwritten")
  lot_rows = satellites.flat_map(satellite => expected_lots(satellite))
  lines
    + section("Recorders", "Satellite | Size | Peak | {totals}", recorder_rows)
    + section("Expected deliveries", "Arrives | {entry}", deliveries)
    + section("Overwritten data", "Recorder overflows | {entry}", losses)
    + section("Totals by data", "Satellite | Data | {totals} | All delivered by", lot_rows)
}

test "the text plan says what the JSON plan does" (
  seed: u64,
  has_dropouts: Bool,
  has_priorities: Bool,
  has_dues: Bool,
) {
  shape = Shape { seconds: each(18, 60), commands: 6, has_dropouts, has_priorities, has_dues }
  lab = random_mission(seed, shape)
  chosen = Plan.of(lab, 1)
  expect cells_of(as_text(lab, chosen)) == expected_lines(lab, chosen)
}

test "the two agree about a command that's undecided" {
  lab = samples.undecidable_mission()
  chosen = Plan.of(lab, 1)
  expect cells_of(as_text(lab, chosen)) == expected_lines(lab, chosen)
  expect as_text(lab, chosen).contains("a higher --effort may find some")
}
