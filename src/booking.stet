// Books the required commands. This comes before any download is planned, and isn't shown the data
// or how fast a link is, so download time has no say in which commands are sent.
import ./budget { Budget }
import ./miss { Miss }
import ./mission { CommandId, Mission }
import ./room { find_room, has_no_room }
import ./roster { Roster }
import ./schedule { Contact, commands_in, same_sky_same_choices }

// Booking everything again by soonest end takes a while, so it's only tried for this many commands.
const max_restarts = 10

// An undecided command may still get room when later ones are booked, so a try at booking them all
// goes on until more than this many are undecided.
const max_undecided_so_far = 5

pub data Bookings { contacts: List<Contact>, missed: List<Miss> }

pub fn book_commands(lab: Mission, budget: Budget) -> Bookings {
  claim every miss in result.missed {
    miss.has_true_reason(lab) and miss.is_outranked(result.missed)
  }

  claim every miss in result.missed { Int(miss.command) < lab.commands.size }
  claim every miss in result.missed { has_no_room(lab, miss.command, result.contacts) }

  bare = lab.without_data()
  proof same_sky_same_choices(bare, lab)
  book_all(bare, budget)
}

pub proof fn booking_ignores_data(lab: Mission, other: Mission, budget: Budget) {
  require lab.has_same_sky(other)
  claim if book_commands(lab, budget) returns first
      and book_commands(other, budget) returns second {
    first == second
  }
}

// The order of the list only matters if the commands can't all be sent.
fn book_all(lab: Mission, budget: Budget) -> Bookings {
  claim every miss in result.missed { miss.is_justified(lab) }
  claim every miss in result.missed { miss.is_outranked(result.missed) }
  claim every miss in result.missed { has_no_room(lab, miss.command, result.contacts) }

  // The second try is so that one more command at the end of the list can't cost any of the others.
  all = lab.command_ids()
  settled = by_soonest_end(lab, all, budget, max_undecided_so_far)
    else by_soonest_end(lab, all[..all.size - 1], budget, max_undecided_so_far)
    else []
  bookings = book_in_order(lab, settled, budget)
  if bookings.contacts == settled { return bookings }

  // The winners get the times that they'd have had alone, if that leaves no room for a loser.
  winners = commands_in(bookings.contacts)
  contacts = by_soonest_end(lab, winners, budget) else return bookings
  tidied = Bookings { contacts, missed: bookings.missed }
  if tidied.has_room_for_a_miss(lab) { bookings } else { tidied }
}

// Returns a contact for each of the commands that has a pass, or none if it misses one. Their order
// makes no difference, except that two which differ only in name may swap places.
fn by_soonest_end(
  lab: Mission,
  commands: [CommandId],
  budget: Budget,
  max_undecided: Int = 0,
) -> List<Contact>? {
  order = in_order_of_ends(lab, commands)
  sorted = Mission { ..lab, commands: order.map(id => lab.commands[id]) }
  var roster = Roster(sorted, budget)
  while roster.waiting.pop() is some(command) {
    roster.book(sorted, command)
    if roster.missed.any(miss => miss.reason is :crowded_out(_)) { return none }
    if roster.undecided() > max_undecided { return none }
  }

  if roster.undecided() > 0 { return none }
  roster.draft.contacts()
    .map(contact => Contact { ..contact, purpose: :command(order[Int(contact.command())]) })
}

// Among those with one end, the hardest to fit go first.
fn in_order_of_ends(lab: Mission, commands: [CommandId]) -> List<CommandId> {
  commands.sorted_by(id => (id.window.end, -id.window.start, -id.seconds, id.satellite, id))
}

// Books the commands that aren't settled, in the order that they're listed.
fn book_in_order(lab: Mission, settled: [Contact], budget: Budget) -> Bookings {
  claim every miss in result.missed { miss.is_justified(lab) }
  claim every miss in result.missed { miss.is_outranked(result.missed) }
  claim every miss in result.missed { has_no_room(lab, miss.command, result.contacts) }

  var roster = Roster(lab, budget), restarts = 0
  roster.adopt(lab, settled)
  while roster.waiting.pop() is some(command) {
    roster.book(lab, command)
    if restarts == max_restarts or not roster.missed.has(Miss { command, reason: :undecided }) {
      continue
    }

    // Commands that could wait may hold its time, in a chain that's too long for the searches.
    sent = commands_in(roster.draft.contacts())
    if sent.all(other => other.window.end <= command.window.end) { continue }
    restarts += 1
    if with_most_of(lab, sent, [command] + roster.waiting.reversed(), budget.for_restart())
        is some(contacts) {
      roster.adopt(lab, contacts)
    }
  }

  checked(lab, roster.draft.contacts(), roster.missed)
}

// Books the `sent` commands again by soonest end, along with as many from the start of `more` as it
// finds room for. Returns none if it finds room for none of those.
fn with_most_of(
  lab: Mission,
  sent: [CommandId],
  more: [CommandId],
  budget: Budget,
) -> List<Contact>? {
  var best = try by_soonest_end(lab, sent + more[..1], budget)
  var fitting = 1, too_many = more.size + 1
  while too_many - fitting > 1 {
    count = (fitting + too_many) / 2
    if by_soonest_end(lab, sent + more[..count], budget) is some(contacts) {
      best = contacts
      fitting = count
    } else {
      too_many = count
    }
  }

  best
}

fn checked(lab: Mission, contacts: [Contact], misses: [Miss]) -> Bookings {
  claim every miss in result.missed { misses.has(miss) and miss.is_outranked(result.missed) }
  claim every miss in result.missed { has_no_room(lab, miss.command, result.contacts) }

  missed = misses.sorted_by(miss => miss.command)
  if not missed.all(miss => names_only_winners(miss, missed)) {
    panic("a command only gives way to those that are listed before it, and sent")
  }

  bookings = Bookings { contacts, missed }
  if bookings.has_room_for_a_miss(lab) { panic("a missed command gets any room that opens for it") }
  bookings
}

fn names_only_winners(miss: Miss, missed: [Miss]) -> Bool {
  claim if result { miss.is_outranked(missed) }

  :crowded_out(others) = miss.reason else return true
  others.all(other => other < miss.command and not missed.any(each => each.command == other))
}

fn Bookings.has_room_for_a_miss(self, lab: Mission) -> Bool {
  claim result or every miss in @missed { has_no_room(lab, miss.command, @contacts) }

  @missed.any(miss => find_room(lab, miss.command, @contacts) is not none)
}
