// A slow and obvious recorder, which moves one byte at a time. It calls none of the planner's code.
import ./mission { Mission }
import ./schedule { Contact }

pub type Place = stored | received | lost
pub data Byte { batch: Int, gathered_in: Int, place: Place = :stored, left_in: Int = 0 }
pub data History { bytes: List<Byte>, peak: Int }

pub fn History.count(self, place: Place) -> Int { @bytes.count(byte => byte.place == place) }

pub fn link_rate(lab: Mission, satellite: Int, contacts: [Contact], second: Int) -> Int {
  for contact in contacts {
    pass = lab.passes[contact.pass]
    if contact.purpose != :download or Int(pass.satellite) != satellite { continue }
    if not contact.span.start <= second < contact.span.end { continue }
    for flow in pass.link {
      if flow.span.start <= second < flow.span.end { return flow.rate }
    }
  }

  0
}

pub fn history(lab: Mission, satellite: Int, contacts: [Contact]) -> History {
  var bytes = List<Byte>(), oldest = 0, peak = 0
  for second in lab.period.start - 1..lab.period.end {
    for at, batch in lab.satellites[satellite].batches {
      if batch.flow.span.start <= second < batch.flow.span.end {
        bytes.grow_by(batch.flow.rate, Byte { batch: at, gathered_in: second })
      }
    }

    var sendable = link_rate(lab, satellite, contacts, second)
    while bytes.size - oldest > if sendable > 0 { 0 } else { lab.satellites[satellite].capacity } {
      bytes[oldest].place = if sendable > 0 { :received } else { :lost }
      bytes[oldest].left_in = second
      oldest += 1
      sendable -= 1
    }

    peak = max(peak, bytes.size - oldest)
  }

  History { bytes, peak }
}
