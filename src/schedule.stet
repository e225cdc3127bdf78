// Contacts, and the rules that a schedule of them has to keep. The search proposes a schedule, and
// `is_valid` decides. They share no unproved code, so that a slip in one can't hide in the other.
import ./mission { Antenna, CommandId, Mission, Pass, PassId }
import ./outages { counts_add_up, none_are_counted }
import ./span { Span }

pub type Purpose = download | command(CommandId)
pub data Contact { pass: PassId, span: Span, purpose: Purpose }

pub fn Contact.is_download(self) -> Bool { @purpose is :download }

pub fn Contact.command(self) -> CommandId {
  :command(id) = @purpose else panic("a download has no command")
  id
}

pub fn commands_in(contacts: [Contact]) -> List<CommandId> {
  contacts.map(contact => contact.command())
}

// The contact names a pass and an antenna that exist.
pub spec fn is_known(lab: Mission, contact: Contact) -> Bool {
  Int(contact.pass) < lab.passes.size and Int(lab.passes[contact.pass].antenna) < lab.antennas.size
}

// The satellite is overhead throughout. A command has all of its time, inside its window, with its
// own satellite, an antenna that can send, and a link in every second.
pub spec fn is_possible(lab: Mission, contact: Contact) -> Bool {
  if not is_known(lab, contact) { return false }
  pass = lab.passes[contact.pass]
  span = contact.span
  if span.start < pass.span.start or span.end > pass.span.end { return false }
  :command(id) = contact.purpose else return true
  if Int(id) >= lab.commands.size { return false }
  command = lab.commands[id]
  command.satellite == pass.satellite
    and lab.antennas[pass.antenna].can_command
    and span.end - span.start == command.seconds
    and command.window.start <= span.start
    and span.end <= command.window.end
    and every second in span.start..span.end { pass.has_link_at(second) }
}

// Contacts that share an antenna or a satellite don't overlap, and an antenna has its turning time
// between different passes, on top of any time between them in which it's locked in place.
pub spec fn are_compatible(lab: Mission, a: Contact, b: Contact) -> Bool {
  if not is_known(lab, a) or not is_known(lab, b) { return false }
  first = lab.passes[a.pass]
  second = lab.passes[b.pass]
  gap = max(b.span.start - a.span.end, a.span.start - b.span.end)
  if first.antenna == second.antenna and a.pass != b.pass {
    gap >= time_to_turn(lab.antennas[first.antenna], first.span, second.span)
  } else {
    gap >= 0 or (first.antenna != second.antenna and first.satellite != second.satellite)
  }
}

pub spec fn time_to_turn(antenna: Antenna, a: Span, b: Span) -> Int {
  antenna.turn_seconds + antenna.outages.count_between(min(a.end, b.end), max(a.start, b.start))
}

pub spec fn keeps_the_rules(lab: Mission, contacts: [Contact]) -> Bool {
  (every contact in contacts { is_possible(lab, contact) }) and every i in 0..contacts.size {
    every j in i + 1..contacts.size { are_compatible(lab, contacts[i], contacts[j]) }
  }
}

// Passes are cut around outages as they're read. This says that the contact's pass really was.
pub spec fn is_clear_of_outages(lab: Mission, contact: Contact) -> Bool {
  if not is_known(lab, contact) { return false }
  pass = lab.passes[contact.pass]
  every outage in lab.antennas[pass.antenna].outages.spans { not outage.overlaps(pass.span) }
}

// If two passes are clear, the outages between them are all that lie between their contacts.
pub proof fn turns_avoid_outages(lab: Mission, a: Contact, b: Contact) {
  require is_possible(lab, a), is_clear_of_outages(lab, a)
  require is_possible(lab, b), is_clear_of_outages(lab, b), a.span.start <= b.span.start
  claim if a.pass != b.pass and lab.passes[a.pass].antenna == lab.passes[b.pass].antenna {
    are_compatible(lab, a, b)
      == lab.antennas[lab.passes[a.pass].antenna].can_turn(a.span.end, b.span.start)
  }

  (first, second) = (lab.passes[a.pass], lab.passes[b.pass])
  outages = lab.antennas[first.antenna].outages

  // The gap is the rest of one pass, the time between the passes, and the start of the other.
  if first.antenna == second.antenna {
    none_are_counted(outages, first.span, a.span.end, min(first.span.end, b.span.start))
    none_are_counted(outages, second.span, max(first.span.end, second.span.start), b.span.start)
    if first.span.end <= b.span.start {
      counts_add_up(outages, a.span.end, first.span.end, b.span.start)
      counts_add_up(outages, first.span.end, max(first.span.end, second.span.start), b.span.start)
    }
  }
}

// Any contacts at all, whether or not the planner would think of them.
pub spec data Schedule { contacts: List<Contact> }

pub spec fn Schedule.sends_all(self, lab: Mission, commands: [CommandId]) -> Bool {
  keeps_the_rules(lab, @contacts) and every command in commands {
    any contact in @contacts { contact.purpose == :command(command) }
  }
}

pub spec fn can_all_be_sent(lab: Mission, commands: [CommandId]) -> Bool {
  any schedule: Schedule { schedule.sends_all(lab, commands) }
}

pub proof fn same_sky_same_choices(a: Mission, b: Mission) {
  require a.has_same_sky(b)
  claim every schedule: Schedule {
    keeps_the_rules(a, schedule.contacts) == keeps_the_rules(b, schedule.contacts)
  }
}

pub spec fn is_in_order(contacts: [Contact]) -> Bool {
  every i in 0..contacts.size {
    every j in i + 1..contacts.size { contacts[i].span.start <= contacts[j].span.start }
  }
}

pub fn is_valid(lab: Mission, contacts: [Contact]) -> Bool {
  claim result
    == (is_in_order(contacts)
      and keeps_the_rules(lab, contacts)
      and every contact in contacts { is_clear_of_outages(lab, contact) })

  if not starts_never_fall(contacts) { return false }
  for contact in contacts {
    if not fits_its_pass(lab, contact) { return false }
  }

  if contacts.any(contact => meets_an_outage(lab, lab.passes[contact.pass])) { return false }
  for at in 0..contacts.size {
    if not suits_later_contacts(lab, contacts, at) { return false }
  }

  true
}

fn meets_an_outage(lab: Mission, pass: Pass) -> Bool {
  lab.antennas[pass.antenna].outages.spans.any(outage => outage.overlaps(pass.span))
}

fn starts_never_fall(contacts: [Contact]) -> Bool {
  claim result == is_in_order(contacts)

  for at in 1..contacts.size {
    if contacts[at].span.start < contacts[at - 1].span.start { return false }
  }

  true
}

fn fits_its_pass(lab: Mission, contact: Contact) -> Bool {
  claim result == is_possible(lab, contact)

  pass = lab.passes[contact.pass]
  antenna = lab.antennas[pass.antenna]
  if not pass.span.contains(contact.span) { return false }
  :command(id) = contact.purpose else return true
  command = lab.commands[id]
  antenna.can_command
    and command.satellite == pass.satellite
    and command.seconds == contact.span.seconds()
    and command.window.start <= contact.span.start
    and contact.span.end <= command.window.end
    and has_link_throughout(pass, contact.span)
}

// One sweep finds a whole link if the flows are in order. Repeating it spares the claim from
// assuming that they are.
fn has_link_throughout(pass: Pass, span: Span) -> Bool {
  claim result == every second in span.start..span.end { pass.has_link_at(second) }

  var reached = span.start
  while reached < span.end {
    // `reached` is as far as the link is known to be unbroken.
    invariant every second in span.start..reached { pass.has_link_at(second) }

    before = reached
    for at, flow in pass.link {
      invariant reached > before or every i in 0..at {
        not (pass.link[i].span.start <= before < pass.link[i].span.end and pass.link[i].rate > 0)
      }

      if flow.rate > 0 and flow.span.start <= reached < flow.span.end { reached = flow.span.end }
    }

    if reached == before { return false }
  }

  true
}

fn suits_later_contacts(lab: Mission, contacts: [Contact], at: Size) -> Bool {
  proved require at < contacts.size, is_in_order(contacts)
  proved require every contact in contacts {
    is_possible(lab, contact) and is_clear_of_outages(lab, contact)
  }

  claim result
    == every j in at + 1..contacts.size { are_compatible(lab, contacts[at], contacts[j]) }

  contact = contacts[at]
  pass = lab.passes[contact.pass]
  turned_by = lab.antennas[pass.antenna].turned_by(contact.span.end)
  prove every j in at + 1..contacts.size {
    if contacts[j].pass != contact.pass and lab.passes[contacts[j].pass].antenna == pass.antenna {
      are_compatible(lab, contact, contacts[j]) == (contacts[j].span.start >= turned_by)
    }
  } by {
    turns_avoid_outages(lab, contact, contacts[j])
  }

  for next in at + 1..contacts.size {
    later = contacts[next]
    if later.span.start >= turned_by { return true }  // The rest start later still.
    other = lab.passes[later.pass]
    if other.antenna == pass.antenna and later.pass != contact.pass { return false }
    if other.satellite == pass.satellite and later.span.start < contact.span.end { return false }
  }

  true
}
