// Books the required commands. This comes before any download is planned, and isn't shown the data
// or how fast a link is, so download time has no say in which commands are sent.
import ./budget { Budget }
import ./by_end
import ./miss { Miss }
import ./mission { CommandId, Mission }
import ./room { find_room, has_no_room }
import ./roster { Roster }
import ./schedule { Contact, commands_in, same_sky_same_choices }

// Booking everything again by soonest end takes a while, so it's only tried for this many commands.
const max_restarts = 10

// The first tries by soonest end go on past this many undecided commands, which may yet get room.
const max_undecided_so_far = 5

pub data Bookings { contacts: List<Contact>, missed: List<Miss> }

pub fn book_commands(lab: Mission, budget: Budget) -> Bookings {
  claim every miss in result.missed { miss.is_justified(lab) }
  claim every miss in result.missed { miss.is_outranked(result.missed) }
  claim every miss in result.missed { has_no_room(lab, miss.command, result.contacts) }

  bare = lab.without_data()
  proof same_sky_same_choices(bare, lab)
  choose_bookings(bare, budget)
}

pub proof fn booking_ignores_data(lab: Mission, other: Mission, budget: Budget) {
  require lab.has_same_sky(other)
  claim if book_commands(lab, budget) returns first
      and book_commands(other, budget) returns second {
    first == second
  }
}

// The order of the list only matters if the commands can't all be sent.
fn choose_bookings(lab: Mission, budget: Budget) -> Bookings {
  claim every miss in result.missed { miss.is_justified(lab) }
  claim every miss in result.missed { miss.is_outranked(result.missed) }
  claim every miss in result.missed { has_no_room(lab, miss.command, result.contacts) }

  settled = settled_by_end(lab, budget)
  bookings = book_as_listed(lab, settled, budget)
  if bookings.contacts == settled { bookings } else { with_winners_rebooked(lab, bookings, budget) }
}

// Returns contacts for all of the commands, or else for all but the last, or else for none. The
// second try is so that one more command at the end of the list can't cost any of the others.
fn settled_by_end(lab: Mission, budget: Budget) -> List<Contact> {
  all = lab.command_ids()
  by_end.fit_all(lab, all, budget, max_undecided_so_far)
    else by_end.fit_all(lab, all[..all.size - 1], budget, max_undecided_so_far)
    else []
}

// Books the commands that aren't settled, in the order that they're listed.
fn book_as_listed(lab: Mission, settled: [Contact], budget: Budget) -> Bookings {
  claim every miss in result.missed { miss.is_justified(lab) }
  claim every miss in result.missed { miss.is_outranked(result.missed) }
  claim every miss in result.missed { has_no_room(lab, miss.command, result.contacts) }

  var roster = Roster(lab, budget), restarts = 0
  roster.adopt(lab, settled)
  while roster.waiting.pop() is some(command) {
    roster.book(lab, command)
    if restarts == max_restarts or not may_gain_by_restart(lab, roster, command) { continue }

    restarts += 1
    sent = commands_in(roster.draft.contacts())
    unsent = [command] + roster.waiting.reversed()
    if by_end.fit_more(lab, sent, unsent, budget.for_restart()) is some(contacts) {
      roster.adopt(lab, contacts)
    }
  }

  checked(lab, roster.draft.contacts(), roster.missed)
}

// Commands that could wait may hold an undecided one's time, in a chain that's too long for the
// searches. Booking them all again by soonest end undoes such a chain.
fn may_gain_by_restart(lab: Mission, roster: Roster, command: CommandId) -> Bool {
  roster.missed.has(Miss { command, reason: :undecided })
    and commands_in(roster.draft.contacts()).any(other => other.window.end > command.window.end)
}

// Gives the winners the times that they'd have had alone, unless that leaves room for a loser.
fn with_winners_rebooked(lab: Mission, bookings: Bookings, budget: Budget) -> Bookings {
  claim result.missed == bookings.missed
  claim result.contacts == bookings.contacts
    or every miss in result.missed { has_no_room(lab, miss.command, result.contacts) }

  contacts = by_end.fit_all(lab, commands_in(bookings.contacts), budget) else return bookings
  rebooked = Bookings { contacts, missed: bookings.missed }
  if rebooked.has_room_for_a_miss(lab) { bookings } else { rebooked }
}

fn checked(lab: Mission, contacts: [Contact], misses: [Miss]) -> Bookings {
  claim every miss in result.missed { misses.has(miss) and miss.is_outranked(result.missed) }
  claim every miss in result.missed { has_no_room(lab, miss.command, result.contacts) }

  missed = misses.sorted_by(miss => miss.command)
  if not missed.all(miss => names_only_winners(miss, missed)) {
    panic("a command only gives way to those that are listed before it, and sent")
  }

  bookings = Bookings { contacts, missed }
  if bookings.has_room_for_a_miss(lab) { panic("a missed command gets any room that opens for it") }
  bookings
}

fn names_only_winners(miss: Miss, missed: [Miss]) -> Bool {
  claim if result { miss.is_outranked(missed) }

  :crowded_out(others) = miss.reason else return true
  others.all(other => other < miss.command and not missed.any(each => each.command == other))
}

fn Bookings.has_room_for_a_miss(self, lab: Mission) -> Bool {
  claim result or every miss in @missed { has_no_room(lab, miss.command, @contacts) }

  @missed.any(miss => find_room(lab, miss.command, @contacts) is not none)
}
