// Writes a plan for people to read.
import time
import unicode { Align }
import ./ledger { Entry, Fate, Ledger }
import ./miss { Reason }
import ./mission { AntennaId, Mission, SatelliteId, Window }
import ./plan { Plan }
import ./schedule { Contact }
import ./span { Span }

pub fn as_text(lab: Mission, plan: Plan) -> Text {
  late = late_data(lab, plan)
  var sections: List<Text> = [summary(lab, plan) + on_time_line(lab, late.rows.size)]
  if not plan.missed.is_empty() { sections.push(missed_commands(lab, plan)) }
  if not late.rows.is_empty() { sections.push(late.titled("LATE DATA")) }
  for antenna: AntennaId, _ in lab.antennas { sections.push(antenna_schedule(lab, plan, antenna)) }
  sections.push(recorders(lab, plan))
  sections.push(entries(lab, plan, "Expected deliveries", "Arrives", ledger => ledger.deliveries))
  sections.push(
    entries(lab, plan, "Overwritten data", "Recorder overflows", ledger => ledger.losses)
  )
  sections.push(lots(lab, plan))
  sections.join("\n")
}

fn summary(lab: Mission, plan: Plan) -> Text {
  booked = lab.commands.size - plan.missed.size
  lost = plan.ledgers.items.sum(ledger => ledger.totals.lost)
  "Contact plan for {period_text(lab.period)} (all times are UTC)\n"
    + "Required commands booked: {booked} of {lab.commands.size}\n"
    + "Bytes that will be overwritten: {lost.with_commas()}\n"
}

fn on_time_line(lab: Mission, late: Int) -> Text {
  due = lab.satellites.sum(satellite => satellite.lots.count(lot => lot.due is not none))
  if due == 0 { "" } else { "Data on time: {due - late} of {due}\n" }
}

fn missed_commands(lab: Mission, plan: Plan) -> Text {
  var table =
    Table([left("Command"), left("Satellite"), right("Seconds"), left("Window"), left("Why")])
  for miss in plan.missed {
    command = miss.command
    table.rows.push([
      command.name,
      command.satellite.name,
      "{command.seconds}",
      window_text(lab, command.window),
      explain(lab, miss.reason),
    ])
  }

  table.titled("MISSED COMMANDS")
}

// An empty window shows just the one time that the lab gave.
fn window_text(lab: Mission, window: Window) -> Text {
  if window.span() is some(span) { return period_text(span) }
  if window.start >= lab.period.end {
    "from {time_text(window.start)}"
  } else {
    "until {time_text(window.end)}"
  }
}

fn explain(lab: Mission, reason: Reason) -> Text {
  match reason {
    :no_pass => "no pass in its window has a link for long enough, on an antenna that can command"
    :crowded_out(others) => {
      names = others.map(other => "{other.name} ({other.satellite.name})")
      "it can't fit together with {names.join(", ")}"
    }
    :undecided => "the search stopped before it found room, and a higher --effort may find some"
  }
}

fn late_data(lab: Mission, plan: Plan) -> Table {
  var table = Table(["Data", "Satellite", "Due", "Why"].map(left))
  for id: SatelliteId, satellite in lab.satellites {
    for at, fate in plan.ledgers[id].fates(satellite.lots.size) {
      lot = satellite.lots[at]
      if lot.due is some(due) and not fate.is_on_time(due) {
        table.rows.push([lot.name, satellite.name, time_text(due), why_late(fate)])
      }
    }
  }

  table
}

fn why_late(fate: Fate) -> Text {
  if fate.lost > 0 { return "{fate.lost.with_commas()} of its bytes overwritten" }
  time = fate.delivered_at else return "{fate.stored.with_commas()} of its bytes still stored"
  "delivered by {time_text(time)}"
}

fn antenna_schedule(lab: Mission, plan: Plan, antenna: AntennaId) -> Text {
  var table = Table([
    left("Time"),
    left("Satellite"),
    left("Contact"),
    right("Bytes"),
    right("Recorder after"),
  ])
  for contact in plan.contacts {
    if contact.pass.antenna == antenna { table.rows.push(contact_row(lab, plan, contact)) }
  }

  table.titled("Antenna {antenna.name}")
}

fn contact_row(lab: Mission, plan: Plan, contact: Contact) -> List<Text> {
  satellite = contact.pass.satellite
  when = period_text(contact.span)
  match contact.purpose {
    :command(command) => [when, satellite.name, "command: {command.name}"]
    :download => {
      receipt = plan.ledgers[satellite].receipt(contact)
      extent = if contact.span == contact.pass.whole { "whole" } else { "partial" }
      [
        when,
        satellite.name,
        "download, {extent} pass",
        receipt.bytes.with_commas(),
        fullness(receipt.stored_after, satellite.capacity),
      ]
    }
  }
}

fn recorders(lab: Mission, plan: Plan) -> Text {
  var table = Table(
    [left("Satellite")]
      + ["Size", "Peak", "Gathered", "Received", "Still stored", "Lost"].map(right)
  )
  for id: SatelliteId, satellite in lab.satellites {
    ledger = plan.ledgers[id]
    totals = ledger.totals
    row: List<Text> = [
      satellite.name,
      satellite.capacity.with_commas(),
      fullness(ledger.peak, satellite.capacity),
    ]
    table.rows.push(row + counts([totals.gathered, totals.received, totals.stored, totals.lost]))
  }

  table.titled("Recorders")
}

// Lists one kind of entry from all of the ledgers, in order of time.
fn entries(
  lab: Mission,
  plan: Plan,
  title: Str,
  time_heading: Str,
  kind: fn(Ledger) -> List<Entry>,
) -> Text {
  var all = List<(SatelliteId, Entry)>()
  for id: SatelliteId, _ in lab.satellites {
    all.append(kind(plan.ledgers[id]).map(entry => (id, entry)))
  }

  all.sort_by(((_, entry)) => (entry.during.start, entry.during.end))

  var table =
    Table([left(time_heading), left("Satellite"), left("Data"), right("Bytes"), left("Gathered")])
  for (satellite, entry) in all {
    parcel = entry.parcel
    table.rows.push([
      period_text(entry.during),
      satellite.name,
      satellite.lots[parcel.lot].name,
      parcel.bytes.with_commas(),
      gathered_text(lab, parcel.gathered),
    ])
  }

  table.titled(title)
}

fn lots(lab: Mission, plan: Plan) -> Text {
  var table = Table(
    [left("Satellite"), left("Data")]
      + ["Gathered", "Received", "Still stored", "Lost"].map(right)
      + [left("All delivered by")]
  )
  for id: SatelliteId, satellite in lab.satellites {
    for at, fate in plan.ledgers[id].fates(satellite.lots.size) {
      lot = satellite.lots[at]
      amounts = counts([lot.flow.bytes(), fate.received, fate.stored, fate.lost])
      table.rows.push(
        [satellite.name, lot.name] + amounts + [fate.delivered_at.map(time_text) else "-"]
      )
    }
  }

  table.titled("Totals by data")
}

fn counts(amounts: [Int]) -> List<Text> { amounts.map(amount => amount.with_commas()) }

// Only an empty recorder shows 0%, and only a full one 100%.
fn fullness(stored: Int, capacity: Int) -> Text {
  if stored == 0 { return "0%" }
  percent = i128(stored) * 100 / capacity
  if percent == 0 { "<1%" } else { "{percent}%" }
}

fn gathered_text(lab: Mission, span: Span) -> Text {
  if span.start < lab.period.start { return "before the plan" }
  if span.seconds() == 1 { time_text(span.start) } else { period_text(span) }
}

fn period_text(span: Span) -> Text {
  end = if date_of(span.start) == date_of(span.end) {
    clock_text(span.end)
  } else {
    time_text(span.end)
  }

  "{time_text(span.start)} to {end}"
}

fn time_text(seconds: Int) -> Text { "{date_of(seconds)} {clock_text(seconds)}" }

fn date_of(seconds: Int) -> time.Date { time.date(Moment.from_seconds(seconds)) }

fn clock_text(seconds: Int) -> Text {
  clock = time.time_of_day(Moment.from_seconds(seconds))
  "{clock.hour.zero_pad(2)}:{clock.minute.zero_pad(2)}:{clock.second.zero_pad(2)}"
}

data Column { heading: Text, align: Align }

fn left(heading: Str) -> Column { Column { heading, align: :left } }
fn right(heading: Str) -> Column { Column { heading, align: :right } }

type Table { columns: List<Column>, rows: List<List<Text>> = [] }

fn Table.new(take columns: List<Column>) -> Table { Table { columns } }

fn Table.titled(self, title: Str) -> Text {
  if @rows.is_empty() { return "{title}\n  none\n" }
  headings = @columns.map(column => column.heading)
  body = unicode.format_table([headings] + @rows, @columns.map(column => column.align))
  "{title}\n" + body.lines().map(line => "  {line}\n").join("")
}

test fullness {
  0, 0       => "0%"
  1, 1000    => "<1%"
  999, 1000  => "99%"
  1000, 1000 => "100%"
}

test "a period that passes midnight shows both dates" {
  expect period_text(Span.lasting(86_000, 399)) == "1970-01-01 23:53:20 to 23:59:59"
  expect period_text(Span.lasting(86_000, 400)) == "1970-01-01 23:53:20 to 1970-01-02 00:00:00"
}
