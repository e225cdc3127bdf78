// Books the required commands. This comes before any download is planned, and isn't shown the data
// or how fast a link is, so download time has no say in which commands are sent.
import ./mission { CommandId, Mission }
import ./opening { openings_for }
import ./packing
import ./refill
import ./room { find_room, has_no_room }
import ./schedule { Contact, can_all_be_sent, same_sky_same_choices }
import ./timetable { Timetable }

pub type Reason =
  | no_pass  // no pass in its window has a link for long enough, on an antenna that can send
  | crowded_out(List<CommandId>)  // it can't fit together with these, which are listed before it
  | undecided  // both searches ran out of budget

pub data Miss { command: CommandId, reason: Reason }
pub data Bookings { contacts: List<Contact>, missed: List<Miss> }

// No schedule at all could send the command, or send it together with the ones that it names.
pub spec fn Miss.has_true_reason(self, lab: Mission) -> Bool {
  match @reason {
    :no_pass => not can_all_be_sent(lab, [@command])
    :crowded_out(others) => not can_all_be_sent(lab, [@command] + others)
    :undecided => true
  }
}

// It only gives way to commands that are listed before it, and that aren't missed themselves.
pub spec fn Miss.is_outranked(self, missed: [Miss]) -> Bool {
  :crowded_out(others) = @reason else return true
  every other in others {
    Int(other) < Int(@command) and every miss in missed { miss.command != other }
  }
}

pub fn book(lab: Mission, budget: Int) -> Bookings {
  claim every miss in result.missed {
    miss.has_true_reason(lab) and miss.is_outranked(result.missed)
  }

  claim every miss in result.missed { Int(miss.command) < lab.commands.size }
  claim every miss in result.missed { has_no_room(lab, miss.command, result.contacts) }

  bare = lab.without_data()
  proof same_sky_same_choices(bare, lab)
  book_all(bare, budget)
}

pub proof fn booking_ignores_data(lab: Mission, other: Mission, budget: Int) {
  require lab.has_same_sky(other)
  claim if book(lab, budget) returns first and book(other, budget) returns second {
    first == second
  }
}

// Moving commands to book a later one may open room for one that's undecided. That one then gets
// the room, and those after it are booked afresh. This ends, because each round sends a command
// that was missed, and keeps all those before it.
fn book_all(lab: Mission, budget: Int) -> Bookings {
  claim every miss in result.missed {
    miss.has_true_reason(lab) and miss.is_outranked(result.missed)
  }

  claim every miss in result.missed { has_no_room(lab, miss.command, result.contacts) }

  var bookings = book_in_order(lab, 0, Bookings { contacts: [], missed: [] }, budget)
  loop {
    invariant every miss in bookings.missed {
      Int(miss.command) < lab.commands.size
        and miss.has_true_reason(lab)
        and miss.is_outranked(bookings.missed)
    }

    (command, contact) = first_with_room(lab, bookings) else return bookings
    earlier = bookings.contacts.filter(other => other.purpose is :command(id) and id < command)
    settled = Bookings {
      contacts: earlier + [contact],
      missed: bookings.missed.filter(miss => miss.command < command),
    }

    bookings = book_in_order(lab, Int(command) + 1, settled, budget)
  }
}

fn first_with_room(lab: Mission, bookings: Bookings) -> (CommandId, Contact)? {
  claim if result is none {
    every miss in bookings.missed { has_no_room(lab, miss.command, bookings.contacts) }
  }

  for miss in bookings.missed {
    if find_room(lab, miss.command, bookings.contacts) is some(contact) {
      return (miss.command, contact)
    }
  }

  none
}

// Takes the commands in order, from `first` on. Earlier ones may move to make room, but are never
// dropped. Each command gets the whole budget, for each of two searches.
fn book_in_order(lab: Mission, first: Size, settled: Bookings, budget: Int) -> Bookings {
  proved require first <= lab.commands.size
  proved require every miss in settled.missed {
    Int(miss.command) < first and miss.has_true_reason(lab) and miss.is_outranked(settled.missed)
  }

  claim every miss in result.missed {
    Int(miss.command) < lab.commands.size
      and miss.has_true_reason(lab)
      and miss.is_outranked(result.missed)
  }

  var draft = Timetable(lab), missed = settled.missed
  for contact in settled.contacts { draft.add(contact) }
  draft.commit()

  for at in first..lab.commands.size {
    invariant every miss in missed {
      Int(miss.command) < at and miss.has_true_reason(lab) and miss.is_outranked(missed)
    }

    command = CommandId(at)
    if book_one(lab, edit draft, command, budget) is some(reason) {
      if reason is :crowded_out(others)
          and not others.all(
            other => other < command and not missed.any(miss => miss.command == other)
          ) {
        panic("a command only gives way to those that were booked before it")
      }

      missed.push(Miss { command, reason })
    }

    draft.commit()
  }

  Bookings { contacts: draft.contacts(), missed }
}

// Books a command, moving others if it has to, or returns why it can't.
fn book_one(lab: Mission, edit draft: Timetable, command: CommandId, budget: Int) -> Reason? {
  claim if result is some(reason) { Miss { command, reason }.has_true_reason(lab) }

  if draft.book_in_free_time(openings_for(lab, command)) { return none }
  reason = try rearrange(lab, edit draft, command, budget)
  if reason is not :undecided { return reason }
  draft = refill.with_command(lab, copy draft, command, budget) else return reason
  none
}

// Makes room for a command, or returns why it can't. The exact search only gets a small group,
// which grows by the commands that it pushes out and that find no other place.
fn rearrange(lab: Mission, edit draft: Timetable, command: CommandId, take budget: Int) -> Reason? {
  claim if result is some(reason) { Miss { command, reason }.has_true_reason(lab) }

  var group: List<CommandId> = [command]
  loop {
    invariant group.size > 0 and group[0] == command

    packed = match packing.pack(lab, group, edit budget) {
      :packed(contacts) => contacts
      :impossible if group.size == 1 => return :no_pass
      :impossible => return :crowded_out(group[1..].sorted())
      :undecided => return :undecided
    }

    stranded = install(lab, edit draft, packed)
    if stranded.is_empty() { return none }
    draft.undo()
    group.extend(stranded)
  }
}

// Moves the packed commands to their new times, and returns those that this leaves with no place.
fn install(lab: Mission, edit draft: Timetable, packed: [Contact]) -> List<CommandId> {
  moving = Set.of(packed.map(contact => contact.purpose))
  for contact in draft.contacts() {
    if moving.has(contact.purpose) { draft.remove(contact) }
  }

  var displaced = List<Contact>()
  for contact in packed {
    for other in draft.clashes(contact.pass, contact.span) {
      draft.remove(other)
      displaced.push(other)
    }

    draft.add(contact)
  }

  var stranded = List<CommandId>()
  for contact in displaced {
    command = contact.command()
    if not draft.book_in_free_time(openings_for(lab, command)) { stranded.push(command) }
  }

  stranded
}
