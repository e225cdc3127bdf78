// A second way to look for room, once the exact search has given up on a command. It's often
// quicker to find some, but can never show that there's none.
import random
import ./mission { CommandId, Mission }
import ./opening { Opening, openings_for }
import ./timetable { Timetable }

// Commands can only trade places if more than one opening is cleared.
const openings_per_try = 2

// To get out of dead ends, a try is kept even if it leaves out up to this much more time.
const tolerance = 0.15

// Looking at an opening takes longer in a crowded pass, so this many contacts count as another
// look.
const contacts_per_look = 8

type Refill {
  draft: Timetable,
  openings: Map<CommandId, List<Opening>> = Map(),  // of the commands that have had to move
  rng: random.Rng,
  budget: Int,  // how many more openings it may look at
}

// Returns the draft with the command in it too, or none if the budget runs out first. Each try
// clears some openings, and books what was in them again in another order, along with what's left
// out.
pub fn with_command(
  lab: Mission,
  take draft: Timetable,
  command: CommandId,
  budget: Int,
) -> Timetable? {
  var search = Refill { draft, rng: random.new(1), budget }, left_out: List<CommandId> = [command]
  search.openings[command] = openings_for(lab, command)
  while not left_out.is_empty() {
    if search.budget < 0 { return none }
    next = search.book_again(search.clear_openings(lab, left_out))
    allowed = F64(seconds_of(lab, left_out)) * (1.0 + tolerance * search.rng.float())
    if F64(seconds_of(lab, next)) <= allowed {
      search.draft.commit()
      left_out = next
    } else {
      search.draft.undo()
    }
  }

  take search.draft
}

fn seconds_of(lab: Mission, commands: [CommandId]) -> Int {
  commands.sum(command => command.seconds)
}

// Returns the commands that were waiting already, and those that this takes out of the draft.
fn Refill.clear_openings(
  edit self,
  lab: Mission,
  take waiting: List<CommandId>,
) -> List<CommandId> {
  for _ in 0..openings_per_try {
    chosen = @rng.choice(waiting) else panic("a command is waiting")
    opening = @rng.choice(@openings[chosen]) else panic("it would have been missed as no_pass")
    for contact in @draft.clashes(opening.pass, opening.span) {
      :command(command) = contact.purpose else panic("no download has been planned yet")
      @draft.remove(contact)
      waiting.push(command)
      if not @openings.has(command) { @openings[command] = openings_for(lab, command) }
    }
  }

  waiting
}

// Books the commands in a random order, and returns those that find no place.
fn Refill.book_again(edit self, take waiting: List<CommandId>) -> List<CommandId> {
  @rng.shuffle(edit waiting)

  var left_out = List<CommandId>()
  for command in waiting {
    @budget -= @openings[command].sum(
      opening => 1 + @draft.on_pass[opening.pass].size / contacts_per_look
    )
    if not @draft.book_in_free_time(@openings[command]) { left_out.push(command) }
  }

  left_out
}
