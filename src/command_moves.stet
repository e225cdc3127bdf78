// The moves that the search tries on commands. These only propose places, and leave the draft as it
// is.
import random { Rng }
import ./lineup { Place }
import ./mission { CommandId, Mission, PassId }
import ./opening { Opening, opening_of, openings_for }
import ./pick
import ./schedule { Contact }
import ./timetable { Timetable }

// How often a command stays in its opening. Then how often it's nudged, and if not, how often it
// trades places.
const stay_odds = 0.4
const nudge_odds = 0.4
const trade_odds = 0.3

// In each pass, about this many commands get to push others aside in a round.
const pushing_commands = 4

// How often a command that pushes in brings the others in its pass along, and how often it pushes
// the rest as far as they go.
const bring_along_odds = 0.5
const push_far_odds = 0.5

// Where a command is now, and where else it could be.
data Placement { place: Place, openings: List<Opening> }

pub type Placements { by_command: Map<CommandId, Placement> }

pub fn Placements.new(lab: Mission, contacts: [Contact]) -> Placements {
  Placements {
    by_command: Map.of(contacts, contact => (contact.command(), Placement(lab, contact))),
  }
}

fn Placement.new(lab: Mission, contact: Contact) -> Placement {
  openings = openings_for(lab, contact.command())
  place = Place { opening: opening_of(openings, contact), start: contact.span.start }
  Placement { place, openings }
}

pub fn Placements.commands(self) -> List<CommandId> { @by_command.keys() }

pub fn Placements.place_of(self, command: CommandId) -> Place { @by_command[command].place }

// Call this when the search keeps a move.
pub fn Placements.update(edit self, places: [Place]) {
  for place in places { @by_command[place.opening.command].place = place }
}

type Move =
  | nudge           // a little earlier or later
  | trade           // to the far side of another contact on its pass
  | jump            // to any time in its opening
  | change_opening  // to any time in any of its openings

fn pick_move(edit rng: Rng) -> Move {
  if not rng.chance(stay_odds) { return :change_opening }
  if rng.chance(nudge_odds) { return :nudge }
  if rng.chance(trade_odds) { :trade } else { :jump }
}

// Picks a new place for a command, whether or not others are in the way there.
pub fn Placements.pick_place(
  self,
  lab: Mission,
  draft: Timetable,
  edit rng: Rng,
  command: CommandId,
) -> Place {
  placement = @by_command[command]
  Place { opening, start } = placement.place
  match pick_move(edit rng) {
    :nudge => closest_to(start + pick.shift(edit rng, opening.span), opening)
    :trade => traded(draft, edit rng, placement.place)
    :jump => anywhere_in(lab, edit rng, opening)
    :change_opening => {
      other = rng.choice(placement.openings) else panic("a booked command has an opening")
      anywhere_in(lab, edit rng, other)
    }
  }
}

fn closest_to(start: Int, opening: Opening) -> Place {
  Place { opening, start: start.clamp(opening.span.start, opening.span.end - opening.seconds) }
}

// Trading places with a download takes no time from any other pass.
fn traded(draft: Timetable, edit rng: Rng, current: Place) -> Place {
  opening = current.opening
  other = rng.choice(draft.on_pass[opening.pass]) else panic("the command is on its pass")
  is_earlier = other.span.start < current.start
  closest_to(if is_earlier { other.span.start } else { other.span.end - opening.seconds }, opening)
}

// The command either starts or ends at the time that's picked.
fn anywhere_in(lab: Mission, edit rng: Rng, opening: Opening) -> Place {
  time = pick.time_in(edit rng, lab, opening.pass)
  closest_to(time - rng.below(2) * opening.seconds, opening)
}

// Returns the new places of a command and of those that it pushes aside, or none if it gets no try
// at that or they don't fit.
pub fn Placements.push_in(
  self,
  lab: Mission,
  draft: Timetable,
  edit rng: Rng,
  wanted: Place,
) -> List<Place>? {
  nearby = commands_near(lab, draft, wanted.opening.pass)

  // A crowded pass gets no more of these tries than others do, since each takes longer.
  if nearby.is_empty() or rng.below(nearby.size) >= pushing_commands { return none }

  var others = nearby.map(contact => @place_of(contact.command())), movers: List<Place> = [wanted]
  others.retain(place => place.opening.command != wanted.opening.command)
  if rng.chance(bring_along_odds) { bring_along(wanted, edit others, edit movers) }

  others.sort_by(place => place.start)
  at = pick_position(edit rng, wanted, others)
  if rng.chance(push_far_odds) { push_far(edit others, at) }

  places = try lineup.spaced_out(lab, others[..at] + movers + others[at..], favored: at)
  places.filter(place => place != @place_of(place.opening.command))
}

// Returns the commands on a pass's antenna that are in the way of any part of it.
fn commands_near(lab: Mission, draft: Timetable, pass: PassId) -> List<Contact> {
  var nearby = draft.clashes(pass, pass.span)
  nearby.retain(contact => not contact.is_download() and contact.pass.antenna == pass.antenna)
  nearby
}

// The others in the wanted pass move with it, since there may only be time to serve each satellite
// once.
fn bring_along(wanted: Place, edit others: List<Place>, edit movers: List<Place>) {
  pass = wanted.opening.pass
  for place in others {
    if place.opening.pass == pass { movers.push(Place { ..place, start: wanted.start }) }
  }

  others.retain(place => place.opening.pass != pass)
}

// Picks how many of the others go first. Any that the wanted place overlaps may go on either side.
fn pick_position(edit rng: Rng, wanted: Place, others: [Place]) -> Int {
  span = wanted.contact().span
  rng.between(
    others.count(place => place.contact().span.end <= span.start),
    others.count(place => place.start < span.end),
  )
}

// Pushes the others away from a position as far as they go, which leaves time for downloads.
fn push_far(edit others: [Place], at: Int) {
  for edit place in others[..at] { place.start = place.opening.span.start }
  for edit place in others[at..] { place.start = place.opening.span.end }
}
