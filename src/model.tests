// Slow and obvious versions of the rules, which call none of the planner's code.
import ./mission { CommandId, Mission, PassId }
import ./schedule { Contact }
import ./span { Span }

pub type Place = stored | received | lost
pub data Byte { batch: Int, gathered_in: Int, place: Place = :stored, left_in: Int = 0 }
pub data History { bytes: List<Byte>, peak: Int }

pub fn History.count(self, place: Place) -> Int { @bytes.count(byte => byte.place == place) }

pub fn link_rate(lab: Mission, satellite: Int, contacts: [Contact], second: Int) -> Int {
  for contact in contacts {
    pass = lab.passes[contact.pass]
    if contact.purpose != :download or Int(pass.satellite) != satellite { continue }
    if not contact.span.start <= second < contact.span.end { continue }
    for flow in pass.link {
      if flow.span.start <= second < flow.span.end { return flow.rate }
    }
  }

  0
}

// Runs a recorder one byte at a time.
pub fn history(lab: Mission, satellite: Int, contacts: [Contact]) -> History {
  var bytes = List<Byte>(), oldest = 0, peak = 0
  for second in lab.period.start - 1..lab.period.end {
    for at, batch in lab.satellites[satellite].batches {
      if batch.flow.span.start <= second < batch.flow.span.end {
        bytes.grow_by(batch.flow.rate, Byte { batch: at, gathered_in: second })
      }
    }

    var sendable = link_rate(lab, satellite, contacts, second)
    while bytes.size - oldest > if sendable > 0 { 0 } else { lab.satellites[satellite].capacity } {
      bytes[oldest].place = if sendable > 0 { :received } else { :lost }
      bytes[oldest].left_in = second
      oldest += 1
      sendable -= 1
    }

    peak = max(peak, bytes.size - oldest)
  }

  History { bytes, peak }
}

// Tries each command at every second of every pass.
pub fn can_all_fit(lab: Mission, commands: [CommandId], placed: [Contact] = []) -> Bool {
  id = commands.first() else return true
  command = lab.commands[id]
  for at: PassId, pass in lab.passes {
    if pass.satellite != command.satellite or not lab.antennas[pass.antenna].can_command {
      continue
    }

    for start in max(pass.span.start, command.window.start)
        ..=min(pass.span.end, command.window.end) - command.seconds {
      contact = Contact {
        pass: at,
        span: Span { start, end: start + command.seconds },
        purpose: :command(id),
      }

      if placed.any(other => clash(lab, contact, other)) { continue }
      if can_all_fit(lab, commands[1..], placed + [contact]) { return true }
    }
  }

  false
}

pub fn clash(lab: Mission, a: Contact, b: Contact) -> Bool {
  same_antenna = a.pass.antenna == b.pass.antenna
  turn = if same_antenna and a.pass != b.pass { a.pass.antenna.turn_seconds } else { 0 }
  is_close = a.span.start < b.span.end + turn and b.span.start < a.span.end + turn
  is_close and (same_antenna or a.pass.satellite == b.pass.satellite)
}
