// Keeps the search from leaving room for an undecided command. If a download then had that room,
// the command would have been given up for download time.
import ./mission { CommandId, Mission, PassId }
import ./opening { Opening, openings_for }
import ./schedule { Contact }
import ./timetable { Timetable }

pub type Undecided { openings: SideTable<PassId, List<Opening>> }

pub fn Undecided.new(lab: Mission, commands: [CommandId]) -> Undecided {
  var openings = SideTable<PassId, List<Opening>>.filled(lab.passes, [])
  for command in commands {
    for opening in openings_for(lab, command) { openings[opening.pass].push(opening) }
  }

  Undecided { openings }
}

// Tests a draft that had room for none of them, after commands have left the `vacated` contacts.
pub fn Undecided.has_gained_room(self, draft: Timetable, vacated: [Contact]) -> Bool {
  vacated.chunks_by(contact => contact.pass).any(run => @has_room_near(draft, run))
}

// Only an opening that the vacated contacts were in the way of can have gained room. They're all on
// one pass.
fn Undecided.has_room_near(self, draft: Timetable, vacated: [Contact]) -> Bool {
  var span = vacated[0].span
  for contact in vacated { span = span.hull(contact.span) }
  draft.rivals[vacated[0].pass].any(rival => {
    freed = span.widened(rival.gap)
    @openings[rival.pass].any(
      opening => opening.span.overlaps(freed) and draft.has_room_in(opening)
    )
  })
}
