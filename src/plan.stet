// Makes a whole plan: commands first, then downloads around them, and then the checks.
import ./booking { book_commands, booking_ignores_data }
import ./budget { Budget }
import ./edits
import ./ledger { Ledger }
import ./miss { Miss }
import ./mission { CommandId, Mission, SatelliteId }
import ./recording { Course, carried_by, receives_only_by_contacts, total_gathered }
import ./room { find_room, has_no_room }
import ./schedule { Contact, Schedule, is_in_order, is_known, keeps_the_rules, turns_avoid_outages }
import ./search
import ./span { includes }

// Both searches take time in proportion to this.
pub type Effort = u32 where it >= 1

pub const default_effort: Effort = 100

const tightening_rounds = 3

pub type Plan {
  pub readonly contacts: List<Contact>,  // in order of their starts
  pub readonly missed: List<Miss>,
  pub readonly ledgers: SideTable<SatelliteId, Ledger>,
}

spec fn has_all_purposes(contacts: [Contact], booked: [Contact]) -> Bool {
  every each in booked {
    any contact in contacts { contact.purpose == each.purpose }
  }
}

spec fn is_sent(contacts: [Contact], command: Int) -> Bool {
  any contact in contacts { contact.purpose is :command(id) and Int(id) == command }
}

spec fn is_listed_once(contacts: [Contact], missed: [Miss], command: Int) -> Bool {
  contacts.count(contact => contact.purpose is :command(id) and Int(id) == command)
      + missed.count(miss => Int(miss.command) == command)
    == 1
}

// If they share an antenna, it either follows one pass from one to the other with no outage, or has
// its whole turning time outside its outages.
spec fn can_get_from(lab: Mission, a: Contact, b: Contact) -> Bool {
  if not is_known(lab, a) or not is_known(lab, b) { return false }
  antenna = lab.antennas[lab.passes[a.pass].antenna]
  lab.passes[a.pass].antenna != lab.passes[b.pass].antenna
    or antenna.can_turn(a.span.end, b.span.start)
    or (a.pass == b.pass
      and every second in a.span.end..b.span.start { not includes(antenna.outages.spans, second) })
}

spec fn has_room_for_all(lab: Mission) -> Bool {
  any schedule: Schedule {
    keeps_the_rules(lab, schedule.contacts)
      and every at in 0..lab.commands.size { is_sent(schedule.contacts, at) }
  }
}

proof fn a_true_reason_shows_no_room(lab: Mission, miss: Miss, missed: [Miss]) {
  require Int(miss.command) < lab.commands.size,
    miss.has_true_reason(lab),
    miss.is_outranked(missed)
  claim miss.reason is :undecided or not has_room_for_all(lab)

  group = if miss.reason is :crowded_out(others) { [miss.command] + others } else { [miss.command] }
  prove every schedule: Schedule {
    if keeps_the_rules(lab, schedule.contacts)
        and every at in 0..lab.commands.size { is_sent(schedule.contacts, at) } {
      schedule.sends_all(lab, group)
    }
  } by {
    prove every command in group { is_sent(schedule.contacts, Int(command)) }
  }
}

pub fn Plan.of(lab: Mission, effort: Effort = default_effort) -> Plan {
  claim keeps_the_rules(lab, result.contacts) and is_in_order(result.contacts)

  // No contact uses an antenna in any second of its outages.
  claim every contact in result.contacts {
    every second in contact.span.start..contact.span.end {
      not includes(lab.antennas[lab.passes[contact.pass].antenna].outages.spans, second)
    }
  }

  // Nor does an antenna ever have to move in one of those seconds.
  claim every i in 0..result.contacts.size {
    every j in i + 1..result.contacts.size {
      can_get_from(lab, result.contacts[i], result.contacts[j])
    }
  } by {
    turns_avoid_outages(lab, result.contacts[i], result.contacts[j])
  }

  // Every command that's booked when there are no downloads is still in the plan.
  claim has_all_purposes(result.contacts, book_commands(lab, Budget.for_effort(effort)).contacts)
  claim result.missed == book_commands(lab, Budget.for_effort(effort)).missed

  // Each command is either sent or reported as missed, and only once.
  claim every at in 0..lab.commands.size { is_listed_once(result.contacts, result.missed, at) }

  // A command is missed only if it can't fit, or if the plan says that it's undecided.
  claim every miss in result.missed {
    miss.has_true_reason(lab) and miss.is_outranked(result.missed)
  }

  // So if there's any way to send them all, the lab is never told that one can't be sent.
  claim every miss in result.missed { miss.reason is :undecided or not has_room_for_all(lab) } by {
    a_true_reason_shows_no_room(lab, miss, result.missed)
  }

  // Even one that's undecided is never kept out by a download, or by a command listed after it.
  claim every miss in result.missed { has_no_room(lab, miss.command, result.contacts) }

  // For each satellite, bytes gathered equal bytes received, still stored or reported lost.
  claim result.ledgers.items.size == lab.satellites.size
  claim every at, ledger in result.ledgers.items {
    total_gathered(lab.satellites[at])
      == ledger.deliveries.sum(entry => entry.parcel.bytes)
        + ledger.kept.sum(parcel => parcel.bytes)
        + ledger.losses.sum(entry => entry.parcel.bytes)
  }

  // So do those of each lot.
  claim every at, ledger in result.ledgers.items { ledger.lists_each_of(lab.satellites[at].lots) }

  // Those bytes are what the satellite's own recorder does, given the plan's contacts and their
  // passes' rates.
  claim every id, ledger in result.ledgers.items {
    ledger.is_true_to(Course { lab, id, satellite: lab.satellites[id], contacts: result.contacts })
  }

  // The lab is never promised more than its downloads can carry, or than a recorder can hold.
  claim every id, ledger in result.ledgers.items {
    ledger.totals.received
        <= result.contacts.sum(contact => carried_by(lab, id, contact, lab.period.end))
      and ledger.totals.stored <= ledger.peak <= lab.satellites[id].capacity
  } by {
    receives_only_by_contacts(
      Course { lab, id, satellite: lab.satellites[id], contacts: result.contacts },
      lab.period.end,
    )
  }

  bookings = book_commands(lab, Budget.for_effort(effort))

  // No move can leave room for a command that's missed for another reason.
  undecided = bookings.missed.filter(miss => miss.reason is :undecided).map(miss => miss.command)
  proposed =
    search.add_downloads(lab, bookings.contacts, search.Settings { rounds: effort, undecided })
  contacts = tightened(lab, proposed)

  if not schedule.is_valid(lab, contacts) {
    panic("the search proposed a schedule that breaks a rule")
  }

  if not keeps_commands(bookings.contacts, contacts) { panic("the search dropped a command") }
  if not accounts_for_commands(lab, contacts, bookings.missed) {
    panic("a command has to be either sent or reported, and only once")
  }

  if bookings.missed.any(miss => find_room(lab, miss.command, contacts) is not none) {
    panic("the plan has room for a command that it misses")
  }

  Plan { contacts, missed: bookings.missed, ledgers: ledgers_for(lab, contacts) }
}

// No command is given up for download time: the same ones are sent whatever there is to download,
// even if that's nothing.
pub proof fn commands_ignore_data(lab: Mission, other: Mission, effort: Effort) {
  require lab.has_same_sky(other)
  claim if Plan.of(lab, effort) returns first and Plan.of(other, effort) returns second {
    first.missed == second.missed and every at in 0..lab.commands.size {
      is_sent(first.contacts, at) == is_sent(second.contacts, at)
    }
  }

  booking_ignores_data(lab, other, Budget.for_effort(effort))
}

fn keeps_commands(booked: [Contact], contacts: [Contact]) -> Bool {
  claim if result { has_all_purposes(contacts, booked) }

  commands = contacts.filter(contact => not contact.is_download())
  booked.all(each => commands.any(contact => contact.purpose == each.purpose))
}

fn accounts_for_commands(lab: Mission, contacts: [Contact], missed: [Miss]) -> Bool {
  claim if result {
    every at in 0..lab.commands.size { is_listed_once(contacts, missed, at) }
  }

  for id: CommandId, _ in lab.commands {
    sent = contacts.count(contact => contact.purpose == :command(id))
    if sent + missed.count(miss => miss.command == id) != 1 { return false }
  }

  true
}

fn ledgers_for(lab: Mission, contacts: [Contact]) -> SideTable<SatelliteId, Ledger> {
  var ledgers = SideTable<SatelliteId, Ledger>()
  for id: SatelliteId, _ in lab.satellites { ledgers.push(Ledger.of(lab, id, contacts)) }
  ledgers
}

// Time that one download leaves idle may let another start sooner, which frees time for a third.
fn tightened(lab: Mission, proposed: [Contact]) -> List<Contact> {
  var contacts = without_idle_time(lab, proposed)
  for _ in 0..tightening_rounds {
    contacts = without_idle_time(lab, edits.stretched(lab, contacts))
  }

  contacts
}

// The search hands out all the time that it can. This gives back what comes before a download's
// first byte or after its last, so that the antenna is free for other work.
fn without_idle_time(lab: Mission, contacts: [Contact]) -> List<Contact> {
  ledgers = ledgers_for(lab, contacts)
  trimmed = contacts.filter_map(contact => {
    if not contact.is_download() { return some(contact) }
    some(Contact { ..contact, span: try ledgers[contact.pass.satellite].receipt(contact).busy })
  })

  trimmed.sorted_by(contact => contact.span.start)
}
