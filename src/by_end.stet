// Books commands by soonest end, and not as they're listed. That packs them well, since none takes
// a pass from one that's more urgent. But it can't say who should win, so it sends all or gives up.
import ./budget { Budget }
import ./mission { CommandId, Mission }
import ./roster { Roster }
import ./schedule { Contact }

// Returns a contact for each of the commands that has a pass, or none if it misses one. Their order
// makes no difference, except that two which differ only in name may swap places. An undecided one
// may still get room as later ones are booked, so this goes on past `max_undecided` of them.
pub fn fit_all(
  lab: Mission,
  commands: [CommandId],
  budget: Budget,
  max_undecided: Int = 0,
) -> List<Contact>? {
  // A roster books all of a mission's commands, and ranks them by their ids, which are positions in
  // its list. So it gets a copy of the mission that lists just these, in the order that's wanted.
  order = in_order_of_ends(lab, commands)
  relisted = Mission { ..lab, commands: order.map(id => lab.commands[id]) }
  var roster = Roster(relisted, budget)
  while roster.waiting.pop() is some(command) {
    roster.book(relisted, command)
    if roster.missed.any(miss => miss.reason is :crowded_out(_)) { return none }
    if roster.undecided() > max_undecided { return none }
  }

  if roster.undecided() > 0 { return none }

  // The contacts have the copy's ids, which are positions in `order`.
  roster.draft.contacts()
    .map(contact => Contact { ..contact, purpose: :command(order[Int(contact.command())]) })
}

// Among those with one end, the hardest to fit go first.
fn in_order_of_ends(lab: Mission, commands: [CommandId]) -> List<CommandId> {
  commands.sorted_by(id => (id.window.end, -id.window.start, -id.seconds, id.satellite, id))
}

// Books the `sent` commands again, along with as many from the start of `more` as it finds room
// for. Returns none if it finds room for none of those.
pub fn fit_more(
  lab: Mission,
  sent: [CommandId],
  more: [CommandId],
  budget: Budget,
) -> List<Contact>? {
  var best = try fit_all(lab, sent + more[..1], budget)
  var fitting = 1, too_many = more.size + 1
  while too_many - fitting > 1 {
    count = (fitting + too_many) / 2
    if fit_all(lab, sent + more[..count], budget) is some(contacts) {
      best = contacts
      fitting = count
    } else {
      too_many = count
    }
  }

  best
}
