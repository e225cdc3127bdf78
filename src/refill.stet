// A second way to look for room, once the exact search has given up on a command. It's often
// quicker to find some, but can never show that there's none.
import random
import ./mission { CommandId, Mission }
import ./opening { Opening, opening_of, openings_for }
import ./schedule { Contact }
import ./timetable { Timetable }

// Commands can only trade places if more than one opening is cleared.
const openings_per_try = 2

// To get out of dead ends, a try is kept even if it leaves out up to this much more time.
const tolerance = 0.15

// Looking at an opening takes longer in a crowded pass, so this many contacts count as another
// look.
const contacts_per_look = 8

type Refill {
  draft: Timetable,
  openings: Map<CommandId, List<Opening>> = Map(),  // of the commands that have had to move
  rng: random.Rng,
  looks: Int = 0,  // at openings, in the current try
}

// Returns the draft with the command in it too, or none if the budget runs out first. Each try
// takes some commands out, and books them again in another order, along with what's left out.
pub fn with_command(
  lab: Mission,
  take draft: Timetable,
  command: CommandId,
  edit budget: Int,
) -> Timetable? {
  var state = Refill { draft, rng: random.new(1) }, left_out: List<CommandId> = [command]
  state.openings[command] = openings_for(lab, command)
  while not left_out.is_empty() {
    if budget < 0 { return none }

    // Clearing looks at all of a command's openings and squeezing at one, so this shares out time.
    next = if state.rng.below(state.openings[command].size + 1) == 0 {
      state.book_again(state.clear_openings(lab, left_out))
    } else {
      state.squeeze_in(lab, left_out)
    }

    budget -= replace(edit state.looks, 0)
    allowed = F64(seconds_of(lab, left_out)) * (1.0 + tolerance * state.rng.float())
    if F64(seconds_of(lab, next)) <= allowed {
      state.draft.commit()
      left_out = next
    } else {
      state.draft.undo()
    }
  }

  take state.draft
}

fn seconds_of(lab: Mission, commands: [CommandId]) -> Int {
  commands.sum(command => command.seconds)
}

// Returns the commands that were waiting already, and those that this takes out of the draft.
fn Refill.clear_openings(
  edit self,
  lab: Mission,
  take waiting: List<CommandId>,
) -> List<CommandId> {
  for _ in 0..openings_per_try {
    chosen = @rng.choice(waiting) else panic("a command is waiting")
    opening = @rng.choice(@openings[chosen]) else panic("it would have been missed as no_pass")
    for contact in @draft.clashes(opening.pass, opening.span) {
      waiting.push(@take_out(lab, contact))
    }
  }

  waiting
}

fn Refill.take_out(edit self, lab: Mission, contact: Contact) -> CommandId {
  command = contact.command()
  @draft.remove(contact)
  if not @openings.has(command) { @openings[command] = openings_for(lab, command) }
  command
}

// Books the commands in a random order, and returns those that find no place.
fn Refill.book_again(edit self, take waiting: List<CommandId>) -> List<CommandId> {
  @rng.shuffle(edit waiting)

  var left_out = List<CommandId>()
  for command in waiting {
    @looks += @openings[command].sum(opening => @looks_for(opening))
    if not @draft.book_in_free_time(@openings[command]) { left_out.push(command) }
  }

  left_out
}

// Adds a waiting command to a flyover, and returns those that are then left out. The others keep
// their openings, and go in order of those openings' ends, which wastes few turns. One goes last
// instead, so that any of them may be the one to give way.
fn Refill.squeeze_in(edit self, lab: Mission, take waiting: List<CommandId>) -> List<CommandId> {
  chosen = waiting.swap_remove(@rng.below(waiting.size))
  wanted = @rng.choice(@openings[chosen]) else panic("it would have been missed as no_pass")

  var in_order: List<Opening> = [wanted]
  for rival in copy @draft.rivals[wanted.pass] {
    while @draft.on_pass[rival.pass].last() is some(contact) {
      command = @take_out(lab, contact)
      in_order.push(opening_of(@openings[command], contact))
    }
  }

  in_order.sort_by(opening => (opening.span.end, opening.pass))
  in_order.push(in_order.remove(@rng.below(in_order.size)))
  for opening in in_order {
    @looks += @looks_for(opening)
    if not @draft.book_in_free_time([opening]) { waiting.push(opening.command) }
  }

  waiting
}

fn Refill.looks_for(self, opening: Opening) -> Int {
  1 + @draft.on_pass[opening.pass].size / contacts_per_look
}
