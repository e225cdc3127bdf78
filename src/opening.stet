// The times at which a command could be sent, if it were the only one.
import ./mission { CommandId, Mission, PassId }
import ./schedule { Contact, is_possible }
import ./span { Span, unbroken_time_is_in_one }

// A part of a pass that a command may use, and that's long enough for it. It has a link throughout,
// so a pass whose link breaks may have several.
pub data Opening { command: CommandId, pass: PassId, span: Span, seconds: Int }

// Returns none if the command wouldn't fit between the two times.
pub fn Opening.narrowed(self, start: Int, end: Int) -> Opening? {
  span = try Span.between(max(@span.start, start), min(@span.end, end))
  if span.seconds() >= @seconds { Opening { ..self, span } } else { none }
}

pub fn Opening.contact_at(self, start: Int) -> Contact {
  Contact { pass: @pass, span: Span.lasting(start, @seconds), purpose: :command(@command) }
}

pub fn Opening.earliest(self) -> Contact { @contact_at(@span.start) }

// Returns the one of a command's openings that its contact is in.
pub fn opening_of(openings: [Opening], contact: Contact) -> Opening {
  openings.first_where(each => each.pass == contact.pass and each.span.contains(contact.span))
    else panic("a booked command is in one of its openings")
}

// The contact would do for the opening's command, whatever its purpose is now.
pub spec fn Opening.holds(self, contact: Contact) -> Bool {
  contact.pass == @pass
    and @span.start <= contact.span.start
    and contact.span.end <= @span.end
    and contact.span.end - contact.span.start == @seconds
}

pub spec fn allows(openings: [Opening], command: CommandId, contact: Contact) -> Bool {
  any opening in openings { opening.command == command and opening.holds(contact) }
}

pub spec fn would_do(lab: Mission, command: CommandId, contact: Contact) -> Bool {
  is_possible(lab, Contact { ..contact, purpose: :command(command) })
}

// The opening is in its pass, and has its own command's satellite and length, and room for that.
pub spec fn Opening.is_sound(self, lab: Mission) -> Bool {
  Int(@pass) < lab.passes.size
    and Int(lab.passes[@pass].antenna) < lab.antennas.size
    and Int(@command) < lab.commands.size
    and lab.passes[@pass].satellite == lab.commands[@command].satellite
    and @seconds == lab.commands[@command].seconds
    and @seconds <= @span.end - @span.start
    and lab.passes[@pass].span.contains(@span)
}

pub spec fn are_in_order(openings: [Opening]) -> Bool {
  every i in 0..openings.size {
    every j in i + 1..openings.size {
      if openings[i].command == openings[j].command and openings[i].pass == openings[j].pass {
        openings[i].span.start <= openings[j].span.start
      }
    }
  }
}

pub fn openings_for(lab: Mission, command: CommandId) -> List<Opening> {
  // The openings allow every contact that the rules do, and no other.
  claim every contact: Contact {
    allows(result, command, contact) == would_do(lab, command, contact)
  }

  claim every opening in result { opening.command == command and opening.is_sound(lab) }
  claim are_in_order(result)

  window = command.window.span() else return []
  var openings = List<Opening>()
  for id: PassId, pass in lab.passes {
    invariant every opening in openings {
      Int(opening.pass) < id and opening.command == command and opening.is_sound(lab)
    }

    if pass.satellite != command.satellite or not pass.antenna.can_command { continue }
    if not pass.span.overlaps(window) { continue }
    openings.append(openings_in(lab, command, id))
  }

  openings
}

fn openings_in(lab: Mission, command: CommandId, pass: PassId) -> List<Opening> {
  require pass.satellite == command.satellite, pass.antenna.can_command
  claim every contact: Contact {
    allows(result, command, contact) == (contact.pass == pass and would_do(lab, command, contact))
  }

  claim every opening in result {
    opening.pass == pass and opening.command == command and opening.is_sound(lab)
  }

  claim are_in_order(result)

  spans = lab.passes[pass].linked_spans()
  openings = spans.filter_map(span => {
    whole = Opening { command, pass, span, seconds: command.seconds }
    whole.narrowed(command.window.start, command.window.end)
  })

  prove every contact: Contact {
    if contact.pass == pass and would_do(lab, command, contact) {
      allows(openings, command, contact)
    }
  } by {
    unbroken_time_is_in_one(spans, contact.span)
  }

  prove every opening in openings {
    any span in spans { span.contains(opening.span) }
  }

  openings
}
