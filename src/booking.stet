// Books the required commands. This comes before any download is planned, and isn't shown the data
// or how fast a link is, so download time has no say in which commands are sent.
import ./mission { CommandId, Mission }
import ./opening { openings_for }
import ./packing
import ./schedule { Contact }
import ./timetable { Timetable }

pub type Reason =
  | no_pass  // no pass in its window has a link for long enough, on an antenna that can send
  | crowded_out(List<CommandId>)  // it can't fit together with these, which are listed before it
  | undecided  // the search ran out of budget

pub data Miss { command: CommandId, reason: Reason }
pub data Bookings { contacts: List<Contact>, missed: List<Miss> }

pub fn book(lab: Mission, budget: Int) -> Bookings { book_in_order(lab.without_data(), budget) }

pub proof fn booking_ignores_data(lab: Mission, other: Mission, budget: Int) {
  require lab.has_same_sky(other)
  claim if book(lab, budget) returns first and book(other, budget) returns second {
    first == second
  }

  if lab.without_data() returns a and other.without_data() returns b {
    mission.sky_is_all_that_is_left(a, b)
  }
}

// Takes the commands in order. Earlier ones may move to make room, but are never dropped. Each
// command gets the whole budget.
fn book_in_order(lab: Mission, budget: Int) -> Bookings {
  var draft = Timetable(lab), missed = List<Miss>()
  for command: CommandId, _ in lab.commands {
    if not book_in_free_time(lab, edit draft, command)
        and rearrange(lab, edit draft, command, budget) is some(reason) {
      missed.push(Miss { command, reason })
    }

    draft.commit()
  }

  Bookings { contacts: draft.contacts(), missed }
}

fn book_in_free_time(lab: Mission, edit draft: Timetable, command: CommandId) -> Bool {
  for opening in openings_for(lab, command) {
    for free in draft.free_spans(opening.pass, opening.span) {
      if free.seconds() >= opening.seconds {
        draft.add(opening.contact_at(free.start))
        return true
      }
    }
  }

  false
}

// Makes room for a command, or returns why it can't. The exact search only gets a small group,
// which grows by the commands that it pushes out and that find no other place.
fn rearrange(lab: Mission, edit draft: Timetable, command: CommandId, take budget: Int) -> Reason? {
  var group: List<CommandId> = [command]
  loop {
    packed = match packing.pack(lab, group, edit budget) {
      :packed(contacts) => contacts
      :impossible if group.size == 1 => return :no_pass
      :impossible => return :crowded_out(group[1..].sorted())
      :undecided => return :undecided
    }

    stranded = install(lab, edit draft, packed)
    if stranded.is_empty() { return none }
    draft.undo()
    group.extend(stranded)
  }
}

// Moves the packed commands to their new times, and returns those that this leaves with no place.
fn install(lab: Mission, edit draft: Timetable, packed: [Contact]) -> List<CommandId> {
  moving = Set.of(packed.map(contact => contact.purpose))
  for contact in draft.contacts() {
    if moving.has(contact.purpose) { draft.remove(contact) }
  }

  var displaced = List<Contact>()
  for contact in packed {
    for other in draft.clashes(contact.pass, contact.span) {
      draft.remove(other)
      displaced.push(other)
    }

    draft.add(contact)
  }

  var stranded = List<CommandId>()
  for contact in displaced {
    :command(command) = contact.purpose else panic("no download has been planned yet")
    if not book_in_free_time(lab, edit draft, command) { stranded.push(command) }
  }

  stranded
}
