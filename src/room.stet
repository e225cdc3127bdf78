// Whether a command fits into a schedule, given all the time of downloads and of later commands.
import ./mission { CommandId, Mission }
import ./opening { Opening, openings_for, would_do }
import ./schedule { Contact, are_compatible }
import ./timetable { gap_between }

// Wherever the command could be sent, one that's listed before it is in the way.
pub spec fn has_no_room(lab: Mission, command: CommandId, contacts: [Contact]) -> Bool {
  every wanted: Contact {
    if would_do(lab, command, wanted) {
      any other in contacts {
        other.purpose is :command(id)
          and Int(id) < Int(command)
          and not are_compatible(lab, other, wanted)
      }
    }
  }
}

// Returns a place for the command that no earlier one is in the way of, or none if there's none.
pub fn find_room(lab: Mission, command: CommandId, contacts: [Contact]) -> Contact? {
  claim if result is none { has_no_room(lab, command, contacts) }

  earlier = contacts.filter(other => other.purpose is :command(id) and id < command)
  for opening in openings_for(lab, command) {
    if first_place(lab, opening, earlier) is some(contact) { return contact }
  }

  none
}

spec fn is_blocked(lab: Mission, wanted: Contact, others: [Contact]) -> Bool {
  any other in others { not are_compatible(lab, other, wanted) }
}

fn first_place(lab: Mission, opening: Opening, others: [Contact]) -> Contact? {
  claim if result is none {
    every wanted: Contact {
      if opening.holds(wanted) { is_blocked(lab, wanted, others) }
    }
  }

  var start = opening.span.start
  while start + opening.seconds <= opening.span.end {
    // Every start that has been skipped is blocked.
    invariant every wanted: Contact {
      if opening.holds(wanted) and wanted.span.start < start { is_blocked(lab, wanted, others) }
    }

    contact = opening.contact_at(start)
    start = blocked_until(lab, contact, others) else return contact
  }

  none
}

// Returns the end of the time that some other contact blocks, or none if none is in the way.
fn blocked_until(lab: Mission, contact: Contact, others: [Contact]) -> Int? {
  for other in others {
    gap = gap_between(lab, other.pass, contact.pass) else continue
    blocked = other.span.widened(gap)
    if blocked.overlaps(contact.span) { return blocked.end }
  }

  none
}
