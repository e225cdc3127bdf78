// An exact search for a way to fit a group of commands together.
part proofs/packing

import ./coverage { Demand, Slot, seconds_covered }
import ./mission { CommandId, Mission, PassId, Window }
import ./opening { Opening, allows, are_in_order, openings_for, would_do }
import ./outages { counts_add_up }
import ./schedule { Contact, Schedule, are_compatible, can_all_be_sent, time_to_turn }
import ./span { Span }
import ./timetable { gap_between }

pub type Outcome = packed(List<Contact>) | impossible | undecided

// The problem is NP-hard, so the search takes what it does out of `budget`, which counts the
// openings that it looks at. If that runs out, the outcome is undecided.
pub fn pack(lab: Mission, commands: [CommandId], edit budget: Int) -> Outcome {
  require every i in 0..commands.size { not commands[..i].has(commands[i]) }
  claim if result is :impossible { not can_all_be_sent(lab, commands) }
  claim if result is :undecided { budget < 0 }

  var dead_ends = Set<List<Opening>>()
  openings = all_openings(lab, commands)
  prove every schedule: Schedule {
    if schedule.sends_all(lab, commands) {
      command_count(openings) >= commands.size and not is_dead_end(lab, openings)
    }
  } by {
    a_schedule_is_a_packing(lab, commands, openings, schedule)
  }

  pack_from_start(lab, openings, commands.size, edit dead_ends, edit budget)
}

fn all_openings(lab: Mission, commands: [CommandId]) -> List<Opening> {
  proved require commands.all_distinct(command => command)
  claim are_searchable(lab, result) and are_openings_of(lab, commands, result)

  var openings = List<Opening>()
  for at, command in commands {
    invariant are_openings_of(lab, commands[..at], openings)

    openings.append(openings_for(lab, command))
  }

  openings
}

// Builds the contacts in order of time, since any packing still works if its first contact is moved
// as early as it can go. Each command's openings are next to each other in the list.
fn pack_from_start(
  lab: Mission,
  openings: [Opening],
  count: Int,
  edit dead_ends: Set<List<Opening>>,
  edit budget: Int,
) -> Outcome {
  proved require are_searchable(lab, openings), count >= 0
  proved require every known in dead_ends { is_dead_end(lab, known) }
  claim every known in dead_ends { is_dead_end(lab, known) }
  claim if result is :impossible {
    command_count(openings) < count or is_dead_end(lab, openings)
  }

  claim if result is :undecided { budget < 0 }

  if count == 0 { return :packed([]) }
  budget -= openings.size
  by_command = openings.chunks_by(opening => opening.command)
  proof chunks_are_by_command(openings)
  if by_command.size < count
      or dead_ends.has(openings)
      or Resource.all.any(resource => resource.is_overbooked(lab, openings, by_command)) {
    return :impossible
  }

  if budget < 0 { return :undecided }

  firsts = candidates(lab, openings, by_command)
  for at, first in firsts {
    invariant every known in dead_ends { is_dead_end(lab, known) }
    invariant every i in 0..at { not can_go_first(lab, openings, firsts[i]) }

    rest = openings_after(lab, first, openings)
    prove every packing: Packing {
      if packing.can_begin_with(lab, openings, first) {
        not is_dead_end(lab, rest) and command_count(rest) >= count - 1
      }
    } by {
      rest_has_a_packing(lab, first, openings, rest, packing)
    }

    match pack_from_start(lab, rest, count - 1, edit dead_ends, edit budget) {
      :packed(contacts) => return :packed(contacts + [first.earliest()])
      :undecided => return :undecided
      :impossible => {}
    }
  }

  dead_ends.add(openings)
  :impossible
}

// Returns the openings that are worth trying first, starting with the most urgent command's.
fn candidates(lab: Mission, openings: [Opening], by_command: [[Opening]]) -> List<Opening> {
  proved require are_searchable(lab, openings), are_by_command(by_command, openings)
  claim every first in result { openings.has(first) }
  claim is_dead_end(lab, openings) or any first in result { can_go_first(lab, openings, first) }

  by_urgency = by_command.sorted_by(
    own => own.map(opening => opening.span.end).max() else panic("no group is empty")
  )

  // Nothing is gained by waiting so long that a whole command and its turn could have gone first.
  limit = openings
      .map(opening => lab.antennas[opening.pass.antenna].turned_by(opening.earliest().span.end))
      .min()
    else panic("a command is left")
  prove any opening in openings { has_turned_by(lab, opening, limit) }
  prove every own in by_urgency { by_command.has(own) }
  prove every own in by_command { by_urgency.has(own) }

  // Commands that differ only in name can swap places, so one stands for them all. The one that
  // goes first only needs its earliest opening in each pass.
  var tried = Set<(PassId, Int, Window)>(), chosen = List<Opening>()
  for done, own in by_urgency {
    invariant are_tried(lab, tried, chosen)
    invariant every first in chosen { openings.has(first) and is_earliest(openings, first) }
    invariant every i in 0..done { have_been_tried(lab, tried, by_urgency[i], limit) }

    prove by_command.has(own)
    for at, opening in own {
      invariant are_tried(lab, tried, chosen)
      invariant every first in chosen { openings.has(first) and is_earliest(openings, first) }
      invariant every i in 0..done { have_been_tried(lab, tried, by_urgency[i], limit) }
      invariant have_been_tried(lab, tried, own[..at], limit)

      if opening.span.start < limit
          and tried.add((opening.pass, opening.seconds, opening.command.window)) {
        prove is_earliest(own, opening)
        chosen.push(opening)
      }
    }
  }

  prove have_been_tried(lab, tried, openings, limit)
  proof a_candidate_can_go_first(lab, openings, chosen, limit)
  chosen
}

fn openings_after(lab: Mission, first: Opening, openings: [Opening]) -> List<Opening> {
  proved require are_searchable(lab, openings), first.is_sound(lab)
  claim are_searchable(lab, result) and is_left_after(lab, first, openings, result)

  rest = openings.filter_map(opening => left_after(lab, first, opening))
  proof twins_stay_alike(lab, first, openings, rest)
  rest
}

// Returns what's left of an opening once `first` has been given its earliest time.
fn left_after(lab: Mission, first: Opening, opening: Opening) -> Opening? {
  if opening.command == first.command { return none }
  gap = gap_between(lab, first.pass, opening.pass) else return opening
  opening.narrowed(first.earliest().span.end + gap, opening.span.end)
}

type Resource = antenna | satellite

// Tests whether the commands need more seconds than the antennas have, or the satellites. Without
// this, the search would try every order of the commands in a pass that's simply too short.
fn Resource.is_overbooked(
  self,
  lab: Mission,
  openings: [Opening],
  by_command: [[Opening]],
) -> Bool {
  proved require are_sound(lab, openings), are_by_command(by_command, openings)
  claim if result { is_dead_end(lab, openings) }

  needed = by_command.sum(own => own[0].seconds)
  offered = openings.map(opening => {
    owner = if self is :antenna { Int(opening.pass.antenna) } else { Int(opening.pass.satellite) }
    Slot { owner, span: opening.span }
  })

  prove every packing: Packing {
    if packing.solves(lab, openings) {
      any demand: Demand { demand.fits(offered) and demand.seconds() == needed }
    }
  } by {
    a_packing_is_a_demand(lab, openings, by_command, self, offered, packing)
  }

  needed > seconds_covered(offered)
}
