// Writes a plan for other programs to read, such as an antenna's controller.
import json { Json }
import time { Timestamp }
import ./ledger { Entry, Ledger }
import ./miss { Miss }
import ./mission { Mission, Satellite }
import ./plan { Plan }
import ./schedule { Contact }

data PlanJson is Json {
  contacts: List<ContactJson>,
  missed_commands: List<MissJson>,
  satellites: List<SatelliteJson>,
}

// A command contact has `command` and `command_index`, and a download `bytes` and `stored_after`.
data ContactJson {
  antenna: Text,
  satellite: Text,
  start: Timestamp,
  end: Timestamp,
  command: Text? = none,
  command_index: Int? = none,
  bytes: Int? = none,
  stored_after: Int? = none,
}

data MissJson { name: Text, command_index: Int, satellite: Text, reason: Text }

data SatelliteJson {
  name: Text,
  peak: Int,
  gathered: Int,
  received: Int,
  stored: Int,
  lost: Int,
  data: List<LotJson>,
  deliveries: List<EntryJson>,
  overwritten: List<EntryJson>,
}

data LotJson {
  name: Text,
  gathered: Int,
  received: Int,
  stored: Int,
  lost: Int,
  delivered_by: Timestamp?,
  due: Timestamp?,
  on_time: Bool?,
}

// The times of gathering are unknown for data that was already stored.
data EntryJson {
  data: Text,
  bytes: Int,
  start: Timestamp,
  end: Timestamp,
  gathered_start: Timestamp?,
  gathered_end: Timestamp?,
}

pub fn as_json(lab: Mission, plan: Plan) -> Text {
  whole = PlanJson {
    contacts: plan.contacts.map(contact => contact_json(lab, plan, contact)),
    missed_commands: plan.missed.map(miss => miss_json(lab, miss)),
    satellites: List.filled_by(
      lab.satellites.size,
      at => satellite_json(lab, lab.satellites[at], plan.ledgers.items[at]),
    ),
  }

  json.pretty(json.encode(whole)) + "\n"
}

fn contact_json(lab: Mission, plan: Plan, contact: Contact) -> ContactJson {
  satellite = contact.pass.satellite
  common = ContactJson {
    antenna: contact.pass.antenna.name,
    satellite: satellite.name,
    start: timestamp(contact.span.start),
    end: timestamp(contact.span.end),
  }

  match contact.purpose {
    :command(command) => ContactJson {
      ..common,
      command: command.name,
      command_index: Int(command),
    }
    :download => {
      receipt = plan.ledgers[satellite].receipt(contact)
      ContactJson { ..common, bytes: receipt.bytes, stored_after: receipt.stored_after }
    }
  }
}

fn miss_json(lab: Mission, miss: Miss) -> MissJson {
  reason = match miss.reason {
    :no_pass => "no_pass"
    :crowded_out(_) => "crowded_out"
    :undecided => "undecided"
  }

  MissJson {
    name: miss.command.name,
    command_index: Int(miss.command),
    satellite: miss.command.satellite.name,
    reason,
  }
}

fn satellite_json(lab: Mission, satellite: Satellite, ledger: Ledger) -> SatelliteJson {
  fates = ledger.fates(satellite.lots.size)
  SatelliteJson {
    name: satellite.name,
    peak: ledger.peak,
    gathered: ledger.totals.gathered,
    received: ledger.totals.received,
    stored: ledger.totals.stored,
    lost: ledger.totals.lost,
    data: List.filled_by(fates.size, at => LotJson {
      name: satellite.lots[at].name,
      gathered: satellite.lots[at].flow.bytes(),
      received: fates[at].received,
      stored: fates[at].stored,
      lost: fates[at].lost,
      delivered_by: fates[at].delivered_at.map(timestamp),
      due: satellite.lots[at].due.map(timestamp),
      on_time: satellite.lots[at].due.map(due => fates[at].is_on_time(due)),
    }),
    deliveries: ledger.deliveries.map(entry => entry_json(lab, satellite, entry)),
    overwritten: ledger.losses.map(entry => entry_json(lab, satellite, entry)),
  }
}

fn entry_json(lab: Mission, satellite: Satellite, entry: Entry) -> EntryJson {
  gathered = entry.parcel.gathered.intersection(lab.period)
  EntryJson {
    data: satellite.lots[entry.parcel.lot].name,
    bytes: entry.parcel.bytes,
    start: timestamp(entry.during.start),
    end: timestamp(entry.during.end),
    gathered_start: gathered.map(span => timestamp(span.start)),
    gathered_end: gathered.map(span => timestamp(span.end)),
  }
}

fn timestamp(seconds: Int) -> Timestamp { Timestamp.of(Moment.from_seconds(seconds)) }
