// An exact search for a way to fit a group of commands together.
import ./coverage { Slot, seconds_covered }
import ./mission { CommandId, Mission, PassId }
import ./opening { Opening, openings_for }
import ./schedule { Contact }
import ./span { Span }
import ./timetable { gap_between }

pub type Outcome = packed(List<Contact>) | impossible | undecided

// The problem is NP-hard, so the search takes what it does out of `budget`, which counts the
// openings that it looks at. If that runs out, the outcome is undecided.
pub fn pack(lab: Mission, commands: [CommandId], edit budget: Int) -> Outcome {
  var dead_ends = Set<List<Opening>>()
  search(
    lab,
    commands.flat_map(command => openings_for(lab, command)),
    commands.size,
    edit dead_ends,
    edit budget,
  )
}

// Builds the contacts in order of time, since any packing still works if its first contact is moved
// as early as it can go. Each command's openings are next to each other in the list.
fn search(
  lab: Mission,
  openings: [Opening],
  count: Int,
  edit dead_ends: Set<List<Opening>>,
  edit budget: Int,
) -> Outcome {
  if count == 0 { return :packed([]) }
  budget -= openings.size
  by_command = openings.chunks_by(opening => opening.command)
  if by_command.size < count or dead_ends.has(openings) or is_overbooked(lab, openings) {
    return :impossible
  }

  if budget < 0 { return :undecided }

  for first in candidates(lab, by_command) {
    rest = openings.filter_map(opening => left_after(lab, first, opening))
    match search(lab, rest, count - 1, edit dead_ends, edit budget) {
      :packed(contacts) => return :packed(contacts + [first.earliest()])
      :undecided => return :undecided
      :impossible => {}
    }
  }

  dead_ends.add(openings)
  :impossible
}

// Returns the openings that are worth trying first, starting with the most urgent command's.
fn candidates(lab: Mission, by_command: [[Opening]]) -> List<Opening> {
  by_urgency = by_command.sorted_by(
    own => own.map(opening => opening.span.end).max() else panic("no group is empty")
  )
  openings = by_urgency.flat_map(own => own)

  // Nothing is gained by waiting so long that a whole command and its turn could have gone first.
  limit = openings
      .map(opening => opening.earliest().span.end + opening.pass.antenna.turn_seconds)
      .min()
    else panic("a command is left")

  // Commands that differ only in name can swap places, so one stands for them all. The one that
  // goes first only needs its earliest opening in each pass.
  var tried = Set<(PassId, Int, Span)>()
  openings.filter(
    opening => opening.span.start < limit
      and tried.add((opening.pass, opening.seconds, opening.command.window))
  )
}

// Returns what's left of an opening once `first` has been given its earliest time.
fn left_after(lab: Mission, first: Opening, opening: Opening) -> Opening? {
  if opening.command == first.command { return none }
  gap = gap_between(lab, first.pass, opening.pass) else return opening
  opening.narrowed(first.earliest().span.end + gap, opening.span.end)
}

// Tests whether the commands need more seconds than the antennas have, or the satellites. Without
// this, the search would try every order of the commands in a pass that's simply too short.
fn is_overbooked(lab: Mission, openings: [Opening]) -> Bool {
  needed = openings.chunks_by(opening => opening.command).sum(own => own[0].seconds)
  needed > seconds_covered(openings.map(opening => antenna_slot(lab, opening.pass, opening.span)))
    or needed
      > seconds_covered(openings.map(opening => satellite_slot(lab, opening.pass, opening.span)))
}

fn antenna_slot(lab: Mission, pass: PassId, span: Span) -> Slot {
  Slot { owner: Int(pass.antenna), span }
}

fn satellite_slot(lab: Mission, pass: PassId, span: Span) -> Slot {
  Slot { owner: Int(pass.satellite), span }
}
