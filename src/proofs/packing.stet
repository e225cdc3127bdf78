// Why the search misses no packing. If there is one, then some candidate can go first, and leaves
// openings that have a packing too.
part of packing

// A contact for each command, at the command's position. Their purposes don't matter.
spec data Packing { contacts: List<Contact> }

spec fn Packing.solves(self, lab: Mission, openings: [Opening]) -> Bool {
  (every opening in openings {
    Int(opening.command) < @contacts.size
      and allows(openings, opening.command, @contacts[Int(opening.command)])
  })
    and every a in openings {
      every b in openings {
        a.command == b.command
          or are_compatible(lab, @contacts[Int(a.command)], @contacts[Int(b.command)])
      }
    }
}

spec fn is_dead_end(lab: Mission, openings: [Opening]) -> Bool {
  every packing: Packing { not packing.solves(lab, openings) }
}

spec fn has_command(openings: [Opening], command: CommandId) -> Bool {
  any opening in openings { opening.command == command }
}

spec fn command_count(openings: [Opening]) -> Int {
  openings.chunks_by(opening => opening.command).size
}

// Each command's openings are next to each other.
spec fn are_grouped(openings: [Opening]) -> Bool {
  every i in 0..openings.size {
    every j in i + 1..openings.size {
      every k in j + 1..openings.size {
        openings[i].command != openings[k].command or openings[j].command == openings[i].command
      }
    }
  }
}

// The commands differ only in name.
spec fn are_twins(lab: Mission, a: CommandId, b: CommandId) -> Bool {
  Int(a) < lab.commands.size
    and Int(b) < lab.commands.size
    and lab.commands[a].satellite == lab.commands[b].satellite
    and lab.commands[a].seconds == lab.commands[b].seconds
    and lab.commands[a].window == lab.commands[b].window
}

spec fn treat_twins_alike(lab: Mission, openings: [Opening]) -> Bool {
  every a in openings {
    every b in openings {
      every contact: Contact {
        if are_twins(lab, a.command, b.command) and a.holds(contact) {
          allows(openings, b.command, contact)
        }
      }
    }
  }
}

spec fn are_sound(lab: Mission, openings: [Opening]) -> Bool {
  every opening in openings { opening.is_sound(lab) }
}

spec fn are_searchable(lab: Mission, openings: [Opening]) -> Bool {
  are_sound(lab, openings)
    and are_grouped(openings)
    and are_in_order(openings)
    and treat_twins_alike(lab, openings)
}

// Each list has all of one command's openings, and each command has one list.
spec fn are_by_command(lists: [List<Opening>], openings: [Opening]) -> Bool {
  (every own in lists {
    own.size > 0
      and are_in_order(own)
      and (every opening in own { opening.command == own[0].command and openings.has(opening) })
      and every opening in openings { opening.command != own[0].command or own.has(opening) }
  })
    and (every opening in openings {
      any own in lists { own[0].command == opening.command }
    })
    and every i in 0..lists.size {
      every j in i + 1..lists.size { lists[i][0].command != lists[j][0].command }
    }
}

proof fn chunks_are_by_command(openings: [Opening]) {
  require are_grouped(openings), are_in_order(openings)
  decreases openings.size
  claim are_by_command(openings.chunks_by(opening => opening.command), openings)

  if openings.size > 0 {
    chunks = openings.chunks_by(opening => opening.command)
    end = chunks[0].size
    prove chunks == [openings[..end]] + openings[end..].chunks_by(opening => opening.command)
    prove every at in 0..end { openings[at].command == openings[0].command }
    prove end == openings.size or openings[end].command != openings[0].command
    prove every at in end..openings.size { openings[at].command != openings[0].command }
    chunks_are_by_command(openings[end..])
    prove every opening in openings { openings[..end].has(opening) or openings[end..].has(opening) }
  }
}

// The contact leaves room for the opening's command to go before it, as early as that can.
spec fn follows(lab: Mission, first: Opening, contact: Contact) -> Bool {
  if not first.is_sound(lab) or Int(contact.pass) >= lab.passes.size { return false }
  a = lab.passes[first.pass]
  b = lab.passes[contact.pass]
  end = first.span.start + first.seconds
  if first.pass != contact.pass and a.antenna == b.antenna {
    end + time_to_turn(lab.antennas[a.antenna], a.span, b.span) <= contact.span.start
  } else {
    a.satellite != b.satellite or end <= contact.span.start
  }
}

spec fn Packing.can_begin_with(self, lab: Mission, openings: [Opening], first: Opening) -> Bool {
  @solves(lab, openings) and every opening in openings {
    opening.command == first.command or follows(lab, first, @contacts[Int(opening.command)])
  }
}

spec fn can_go_first(lab: Mission, openings: [Opening], first: Opening) -> Bool {
  any packing: Packing { packing.can_begin_with(lab, openings, first) }
}

spec fn is_left_after(lab: Mission, first: Opening, openings: [Opening], rest: [Opening]) -> Bool {
  (every opening in rest {
    opening.command != first.command and has_command(openings, opening.command)
  })
    and every command: CommandId {
      every contact: Contact {
        allows(rest, command, contact)
          == (command != first.command
            and allows(openings, command, contact)
            and follows(lab, first, contact))
      }
    }
}

proof fn twins_stay_alike(lab: Mission, first: Opening, openings: [Opening], rest: [Opening]) {
  require treat_twins_alike(lab, openings), is_left_after(lab, first, openings, rest)
  claim treat_twins_alike(lab, rest)
}

proof fn rest_has_a_packing(
  lab: Mission,
  first: Opening,
  openings: [Opening],
  rest: [Opening],
  packing: Packing,
) {
  require are_grouped(openings), are_in_order(openings), are_grouped(rest), are_in_order(rest)
  require packing.can_begin_with(lab, openings, first), is_left_after(lab, first, openings, rest)
  claim packing.solves(lab, rest) and command_count(rest) >= command_count(openings) - 1

  prove every opening in openings {
    opening.command == first.command
      or allows(rest, opening.command, packing.contacts[Int(opening.command)])
  }

  chunks_are_by_command(openings)
  chunks_are_by_command(rest)
  before = openings.chunks_by(opening => opening.command).map(own => command_of(own))
  after = rest.chunks_by(opening => opening.command).map(own => command_of(own))
  prove every opening in rest { after.has(Int(opening.command)) }

  pigeonhole(before, command => command, after + [Int(first.command)])
}

spec fn command_of(own: [Opening]) -> Int {
  if own.size > 0 { Int(own[0].command) } else { 0 }
}

// An opening that starts at this time or later could have had the whole of this one before it.
spec fn has_turned_by(lab: Mission, opening: Opening, time: Int) -> Bool {
  if not opening.is_sound(lab) { return false }
  antenna = lab.antennas[lab.passes[opening.pass].antenna]
  antenna.can_turn(opening.span.start + opening.seconds, time)
}

proof fn a_later_contact_follows(lab: Mission, first: Opening, limit: Int, contact: Contact) {
  require has_turned_by(lab, first, limit), limit <= contact.span.start
  require Int(contact.pass) < lab.passes.size, lab.passes[contact.pass].span.contains(contact.span)
  claim follows(lab, first, contact)

  pass = lab.passes[first.pass]
  antenna = lab.antennas[pass.antenna]
  other = lab.passes[contact.pass].span
  end = first.span.start + first.seconds
  counts_add_up(antenna.outages, end, limit, contact.span.start)
  if pass.span.end < other.start {
    counts_add_up(antenna.outages, end, pass.span.end, contact.span.start)
    counts_add_up(antenna.outages, pass.span.end, other.start, contact.span.start)
  }
}

spec fn Packing.start_of(self, opening: Opening) -> Int {
  if Int(opening.command) < @contacts.size { @contacts[Int(opening.command)].span.start } else { 0 }
}

spec fn find_earliest(packing: Packing, openings: [Opening]) -> Int {
  require openings.size > 0
  claim 0 <= result < openings.size
  claim every opening in openings {
    packing.start_of(openings[result]) <= packing.start_of(opening)
  }

  last = openings.size - 1
  if last == 0 { return 0 }
  best = find_earliest(packing, openings[..last])
  if packing.start_of(openings[last]) < packing.start_of(openings[best]) { last } else { best }
}

proof fn an_early_opening_can_go_first(
  lab: Mission,
  openings: [Opening],
  quickest: Opening,
  limit: Int,
  packing: Packing,
) {
  require are_sound(lab, openings), openings.has(quickest), packing.solves(lab, openings)
  require has_turned_by(lab, quickest, limit)
  claim any first in openings {
    first.span.start < limit and packing.can_begin_with(lab, openings, first)
  }

  command = openings[find_earliest(packing, openings)].command
  contact = packing.contacts[Int(command)]

  // The packing's own first opening can go first. If that starts late, there's time for the
  // quickest before every contact.
  if openings.first_where(opening => opening.command == command and opening.holds(contact))
      is some(first) {
    is_late = first.span.start >= limit
    if is_late {
      prove every opening in openings {
        follows(lab, quickest, packing.contacts[Int(opening.command)])
      } by {
        a_later_contact_follows(lab, quickest, limit, packing.contacts[Int(opening.command)])
      }
    }

    // This is the opening that the claim asks for.
    prove packing.can_begin_with(lab, openings, if is_late { quickest } else { first })
  }
}

// None of its command's openings in its pass is earlier.
spec fn is_earliest(openings: [Opening], first: Opening) -> Bool {
  every opening in openings {
    if opening.command == first.command and opening.pass == first.pass {
      first.span.start <= opening.span.start
    }
  }
}

spec fn stands_for(lab: Mission, candidate: Opening, opening: Opening) -> Bool {
  candidate.pass == opening.pass and are_twins(lab, candidate.command, opening.command)
}

proof fn twins_can_swap(
  lab: Mission,
  openings: [Opening],
  first: Opening,
  twin: Opening,
  packing: Packing,
) {
  require are_sound(lab, openings),
    treat_twins_alike(lab, openings),
    openings.has(first),
    openings.has(twin)
  require stands_for(lab, twin, first), is_earliest(openings, twin)
  require packing.can_begin_with(lab, openings, first)
  claim can_go_first(lab, openings, twin)

  soonest = Contact {
    pass: first.pass,
    span: Span { start: first.span.start, end: first.span.start + first.seconds },
    purpose: :download,
  }

  prove allows(openings, twin.command, soonest)

  a = Int(first.command)
  b = Int(twin.command)
  swapped = Packing {
    contacts: packing.contacts
      .with_item_at(a, packing.contacts[b])
      .with_item_at(b, packing.contacts[a]),
  }

  prove allows(openings, twin.command, packing.contacts[a])
  prove swapped.solves(lab, openings)
}

// Every opening that starts before the limit has a candidate that stands for it.
spec fn stand_for_all(lab: Mission, chosen: [Opening], openings: [Opening], limit: Int) -> Bool {
  every opening in openings {
    opening.span.start >= limit or any candidate in chosen { stands_for(lab, candidate, opening) }
  }
}

spec fn are_tried(lab: Mission, tried: Set<(PassId, Int, Window)>, chosen: [Opening]) -> Bool {
  every key in tried {
    any opening in chosen {
      opening.is_sound(lab)
        and key == (opening.pass, opening.seconds, lab.commands[opening.command].window)
    }
  }
}

spec fn have_been_tried(
  lab: Mission,
  tried: Set<(PassId, Int, Window)>,
  openings: [Opening],
  limit: Int,
) -> Bool {
  every opening in openings {
    if opening.span.start < limit and opening.is_sound(lab) {
      tried.has((opening.pass, opening.seconds, lab.commands[opening.command].window))
    }
  }
}

proof fn a_candidate_can_go_first(
  lab: Mission,
  openings: [Opening],
  chosen: [Opening],
  limit: Int,
) {
  require are_sound(lab, openings),
    treat_twins_alike(lab, openings),
    stand_for_all(lab, chosen, openings, limit)
  require any opening in openings { has_turned_by(lab, opening, limit) }
  require every candidate in chosen { openings.has(candidate) and is_earliest(openings, candidate) }
  claim is_dead_end(lab, openings)
    or any candidate in chosen { can_go_first(lab, openings, candidate) }

  prove every packing: Packing {
    if packing.solves(lab, openings) {
      any candidate in chosen { can_go_first(lab, openings, candidate) }
    }
  } by {
    if openings.first_where(opening => has_turned_by(lab, opening, limit)) is some(quickest) {
      an_early_opening_can_go_first(lab, openings, quickest, limit, packing)
      if openings.first_where(
        opening => opening.span.start < limit and packing.can_begin_with(lab, openings, opening)
      ) is some(first)
          and chosen.first_where(candidate => stands_for(lab, candidate, first)) is some(twin) {
        twins_can_swap(lab, openings, first, twin, packing)
      }
    }
  }
}

spec fn Resource.slot_of(self, lab: Mission, pass: PassId, span: Span) -> Slot {
  if Int(pass) >= lab.passes.size { return Slot { owner: 0, span } }
  owner = if self is :antenna {
    Int(lab.passes[pass].antenna)
  } else {
    Int(lab.passes[pass].satellite)
  }

  Slot { owner, span }
}

spec fn Packing.slot_of(self, lab: Mission, resource: Resource, own: [Opening]) -> Slot {
  contact = @contacts.get(command_of(own))
    else return Slot { owner: 0, span: Span { start: 0, end: 1 } }
  resource.slot_of(lab, contact.pass, contact.span)
}

spec fn seconds_of(own: [Opening]) -> Int {
  if own.size > 0 { own[0].seconds } else { 0 }
}

proof fn a_packing_is_a_demand(
  lab: Mission,
  openings: [Opening],
  by_command: [List<Opening>],
  resource: Resource,
  offered: [Slot],
  packing: Packing,
) {
  require are_sound(lab, openings),
    are_by_command(by_command, openings),
    packing.solves(lab, openings)
  require offered == openings.map(opening => resource.slot_of(lab, opening.pass, opening.span))
  claim any demand: Demand {
    demand.fits(offered) and demand.seconds() == by_command.sum(own => seconds_of(own))
  }

  demand = Demand { slots: by_command.map(own => packing.slot_of(lab, resource, own)) }
  prove every own in by_command { openings.has(own[0]) }
  prove every own in by_command {
    packing.slot_of(lab, resource, own).span.end - packing.slot_of(lab, resource, own).span.start
      == seconds_of(own)
  }

  prove demand.seconds() == by_command.sum(own => seconds_of(own))
  prove every opening in openings {
    offered.has(resource.slot_of(lab, opening.pass, opening.span))
  }

  prove demand.fits(offered)
}

spec fn are_openings_of(lab: Mission, commands: [CommandId], openings: [Opening]) -> Bool {
  (every opening in openings { commands.has(opening.command) }) and every command in commands {
    every contact: Contact {
      allows(openings, command, contact) == would_do(lab, command, contact)
    }
  }
}

spec fn contact_for(schedule: Schedule, command: Int) -> Contact {
  schedule.contacts.first_where(contact => contact.purpose is :command(id) and Int(id) == command)
    else Contact { pass: PassId(0), span: Span { start: 0, end: 1 }, purpose: :download }
}

proof fn a_schedule_is_a_packing(
  lab: Mission,
  commands: [CommandId],
  openings: [Opening],
  schedule: Schedule,
) {
  require commands.all_distinct(command => command), are_openings_of(lab, commands, openings)
  require are_grouped(openings), are_in_order(openings), schedule.sends_all(lab, commands)
  claim command_count(openings) >= commands.size and not is_dead_end(lab, openings)

  packing = Packing {
    contacts: range_list(0, lab.commands.size).map(command => contact_for(schedule, command)),
  }

  prove every a in schedule.contacts {
    every b in schedule.contacts { a == b or are_compatible(lab, a, b) }
  }

  prove packing.solves(lab, openings)

  chunks_are_by_command(openings)
  found = openings.chunks_by(opening => opening.command).map(own => command_of(own))
  prove every opening in openings { found.has(Int(opening.command)) }
  pigeonhole(commands, command => Int(command), found)
}
