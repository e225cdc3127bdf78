// Makes room for a command by moving those that are booked already. None of them is dropped.
import ./miss { Miss, Reason }
import ./mission { CommandId, Mission }
import ./opening { openings_for }
import ./packing
import ./refill
import ./schedule { Contact }
import ./timetable { Timetable }

// Adds the command to the draft, or returns why it can't. The exact search goes first, and then
// `refill`. Each gets all of the `looks`, and adds what it uses to `spent`.
pub fn fit_in(
  lab: Mission,
  edit draft: Timetable,
  command: CommandId,
  looks: Int,
  edit spent: Int,
) -> Reason? {
  claim if result is some(reason) { Miss { command, reason }.has_true_reason(lab) }

  var left = looks
  reason = repack(lab, edit draft, command, edit left)
  spent += looks - left
  if reason is not some(:undecided) { return reason }

  left = looks
  refilled = refill.with_command(lab, copy draft, command, edit left)
  spent += looks - left
  draft = take refilled else return reason
  none
}

// Adds the command to the draft, or returns why it can't. The exact search only gets a small group,
// which grows by the commands that it pushes out and that find no other place.
fn repack(lab: Mission, edit draft: Timetable, command: CommandId, edit budget: Int) -> Reason? {
  claim if result is some(reason) { Miss { command, reason }.has_true_reason(lab) }

  var group: List<CommandId> = [command]
  loop {
    invariant group.size > 0 and group[0] == command

    packed = match packing.pack(lab, group, edit budget) {
      :packed(contacts) => contacts
      :impossible if group.size == 1 => return :no_pass
      :impossible => return :crowded_out(group[1..].sorted())
      :undecided => return :undecided
    }

    stranded = install(lab, edit draft, packed)
    if stranded.is_empty() { return none }
    draft.undo()
    group.extend(stranded)
  }
}

// Moves the packed commands to their new times, and returns those that this leaves with no place.
fn install(lab: Mission, edit draft: Timetable, packed: [Contact]) -> List<CommandId> {
  moving = Set.of(packed.map(contact => contact.purpose))
  for contact in draft.contacts() {
    if moving.has(contact.purpose) { draft.remove(contact) }
  }

  var displaced = List<Contact>()
  for contact in packed {
    for other in draft.clashes(contact.pass, contact.span) {
      draft.remove(other)
      displaced.push(other)
    }

    draft.add(contact)
  }

  var stranded = List<CommandId>()
  for contact in displaced {
    command = contact.command()
    if not draft.book_in_free_time(openings_for(lab, command)) { stranded.push(command) }
  }

  stranded
}
