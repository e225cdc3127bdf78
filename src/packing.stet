// An exact search for a way to fit a group of commands together.
import ./mission { CommandId, Mission, PassId }
import ./schedule { Contact, is_possible }
import ./span { Span, includes, unbroken_time_is_in_one }
import ./timetable { gap_between }

// A part of a pass that a command may use, and that's long enough for it. It has a link throughout,
// so a pass whose link breaks may have several.
pub data Opening { command: CommandId, pass: PassId, span: Span, seconds: Int }

// Returns none if the command wouldn't fit between the two times.
pub fn Opening.narrowed(self, start: Int, end: Int) -> Opening? {
  span = try Span.between(max(@span.start, start), min(@span.end, end))
  if span.seconds() >= @seconds { Opening { ..self, span } } else { none }
}

pub fn Opening.contact_at(self, start: Int) -> Contact {
  Contact { pass: @pass, span: Span.lasting(start, @seconds), purpose: :command(@command) }
}

pub fn Opening.earliest(self) -> Contact { @contact_at(@span.start) }

// The contact would do for the opening's command, whatever its purpose is now.
spec fn Opening.holds(self, contact: Contact) -> Bool {
  contact.pass == @pass
    and @span.start <= contact.span.start
    and contact.span.end <= @span.end
    and contact.span.end - contact.span.start == @seconds
}

spec fn allows(openings: [Opening], command: CommandId, contact: Contact) -> Bool {
  any opening in openings { opening.command == command and opening.holds(contact) }
}

spec fn would_do(lab: Mission, command: CommandId, contact: Contact) -> Bool {
  is_possible(lab, Contact { ..contact, purpose: :command(command) })
}

// The opening has its own command's satellite and length, and room for that.
spec fn Opening.is_sound(self, lab: Mission) -> Bool {
  Int(@pass) < lab.passes.size
    and Int(lab.passes[@pass].antenna) < lab.antennas.size
    and Int(@command) < lab.commands.size
    and lab.passes[@pass].satellite == lab.commands[@command].satellite
    and @seconds == lab.commands[@command].seconds
    and @seconds <= @span.end - @span.start
}

spec fn are_in_order(openings: [Opening]) -> Bool {
  every i in 0..openings.size {
    every j in i + 1..openings.size {
      if openings[i].command == openings[j].command and openings[i].pass == openings[j].pass {
        openings[i].span.start <= openings[j].span.start
      }
    }
  }
}

pub fn openings_for(lab: Mission, command: CommandId) -> List<Opening> {
  // The openings allow every contact that the rules do, and no other.
  claim every contact: Contact {
    allows(result, command, contact) == would_do(lab, command, contact)
  }

  claim every opening in result { opening.command == command and opening.is_sound(lab) }
  claim are_in_order(result)

  var openings = List<Opening>()
  for id: PassId, pass in lab.passes {
    invariant every contact: Contact {
      allows(openings, command, contact)
        == (Int(contact.pass) < id and would_do(lab, command, contact))
    }

    invariant every opening in openings {
      Int(opening.pass) < id and opening.command == command and opening.is_sound(lab)
    }

    invariant are_in_order(openings)

    if pass.satellite != command.satellite or not pass.antenna.can_command { continue }
    if not pass.span.overlaps(command.window) { continue }
    openings.append(openings_in(lab, command, id))
  }

  openings
}

fn openings_in(lab: Mission, command: CommandId, pass: PassId) -> List<Opening> {
  require pass.satellite == command.satellite, pass.antenna.can_command
  claim every contact: Contact {
    allows(result, command, contact) == (contact.pass == pass and would_do(lab, command, contact))
  }

  claim every opening in result {
    opening.pass == pass and opening.command == command and opening.is_sound(lab)
  }

  claim are_in_order(result)

  spans = lab.passes[pass].linked_spans()
  openings = spans.filter_map(span => {
    whole = Opening { command, pass, span, seconds: command.seconds }
    whole.narrowed(command.window.start, command.window.end)
  })

  prove every contact: Contact {
    if contact.pass == pass and would_do(lab, command, contact) {
      allows(openings, command, contact)
    }
  } by {
    unbroken_time_is_in_one(spans, contact.span)
  }

  prove every opening in openings {
    any span in spans { span.contains(opening.span) }
  }

  prove every opening in openings {
    every second in opening.span.start..opening.span.end { includes(spans, second) }
  }

  openings
}

pub type Outcome = packed(List<Contact>) | impossible | undecided

// The problem is NP-hard, so the search takes what it does out of `budget`, which counts the
// openings that it looks at. If that runs out, the outcome is undecided.
pub fn pack(lab: Mission, commands: [CommandId], edit budget: Int) -> Outcome {
  var dead_ends = Set<List<Opening>>()
  search(
    lab,
    commands.flat_map(command => openings_for(lab, command)),
    commands.size,
    edit dead_ends,
    edit budget,
  )
}

// Builds the contacts in order of time, since any packing still works if its first contact is moved
// as early as it can go. Each command's openings are next to each other in the list.
fn search(
  lab: Mission,
  openings: [Opening],
  count: Int,
  edit dead_ends: Set<List<Opening>>,
  edit budget: Int,
) -> Outcome {
  if count == 0 { return :packed([]) }
  budget -= openings.size
  by_command = openings.chunks_by(opening => opening.command)
  if by_command.size < count or dead_ends.has(openings) or is_overbooked(lab, openings) {
    return :impossible
  }

  if budget < 0 { return :undecided }

  for first in candidates(lab, by_command) {
    rest = openings.filter_map(opening => left_after(lab, first, opening))
    match search(lab, rest, count - 1, edit dead_ends, edit budget) {
      :packed(contacts) => return :packed(contacts + [first.earliest()])
      :undecided => return :undecided
      :impossible => {}
    }
  }

  dead_ends.add(openings)
  :impossible
}

// Returns the openings that are worth trying first, starting with the most urgent command's.
fn candidates(lab: Mission, by_command: [[Opening]]) -> List<Opening> {
  by_urgency = by_command.sorted_by(
    own => own.map(opening => opening.span.end).max() else panic("no group is empty")
  )
  openings = by_urgency.flat_map(own => own)

  // Nothing is gained by waiting so long that a whole command and its turn could have gone first.
  limit = openings
      .map(opening => opening.earliest().span.end + opening.pass.antenna.turn_seconds)
      .min()
    else panic("a command is left")

  // Commands that differ only in name can swap places, so one stands for them all. The one that
  // goes first only needs its earliest opening in each pass.
  var tried = Set<(PassId, Int, Span)>()
  openings.filter(
    opening => opening.span.start < limit
      and tried.add((opening.pass, opening.seconds, opening.command.window))
  )
}

// Returns what's left of an opening once `first` has been given its earliest time.
fn left_after(lab: Mission, first: Opening, opening: Opening) -> Opening? {
  if opening.command == first.command { return none }
  gap = gap_between(lab, first.pass, opening.pass) else return opening
  opening.narrowed(first.earliest().span.end + gap, opening.span.end)
}

// Tests whether the commands need more seconds than the antennas have, or the satellites. Without
// this, the search would try every order of the commands in a pass that's simply too short.
fn is_overbooked(lab: Mission, openings: [Opening]) -> Bool {
  needed = openings.chunks_by(opening => opening.command).sum(own => own[0].seconds)
  needed > seconds_covered(openings.map(opening => (Int(opening.pass.antenna), opening.span)))
    or needed
      > seconds_covered(openings.map(opening => (Int(opening.pass.satellite), opening.span)))
}

// Adds up the time that each owner's spans cover.
fn seconds_covered(take spans: List<(Int, Span)>) -> Int {
  spans.sort_by(((owner, span)) => (owner, span.start))

  var total = 0
  for own in spans.chunks_by(((owner, _)) => owner) {
    var reached = own[0].1.start
    for (_, span) in own {
      if span.end <= reached { continue }
      total += span.end - max(reached, span.start)
      reached = span.end
    }
  }

  total
}
