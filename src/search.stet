// Chooses the downloads by simulated annealing. It tries one small change after another, and keeps
// those that help. Early on it also keeps some that hurt a little, to get out of dead ends.
// It does that once for each stage.
import random
import ./command_moves { Placements }
import ./download_moves
import ./edits
import ./lineup { Place }
import ./mission { CommandId, Mission, PassId, SatelliteId }
import ./outlook { Outlook }
import ./round { Credit, Round }
import ./schedule { Contact }
import ./score { Score }
import ./stage { Stage, stages_for }
import ./timetable { Timetable }
import ./undecided { Undecided }

// A round tries this many changes for each pass, and for each command.
const tries_per_round = 4

// How often the time that a change frees may go to a satellite's second download in one flyover.
const split_odds = 0.3

pub data Settings { rounds: Int, undecided: List<CommandId> = [] }

type Search {
  draft: Timetable,
  placements: Placements,
  undecided: Undecided,
  stage: Stage,
  outlooks: SideTable<SatelliteId, Outlook> = SideTable(),
  rng: random.Rng,
}

// Returns the commands, perhaps at other times, with downloads around them. They come with no room
// for an undecided command, and no move opens any, or it would have been given up for downloads.
pub fn add_downloads(lab: Mission, commands: [Contact], settings: Settings) -> List<Contact> {
  stages = stages_for(lab, settings.rounds)
  var search = Search(lab, commands, settings.undecided, stages[0])
  for each in stages { search.anneal(lab, each) }
  search.draft.contacts()
}

fn Search.anneal(edit self, lab: Mission, stage: Stage) {
  @begin(lab, stage)
  stakes = @stakes(lab)
  for number in 0..stage.rounds {
    if stage.may_stop(@score()) { return }
    @run_round(lab, Round.of(stage, number), stakes)
  }
}

fn Search.begin(edit self, lab: Mission, stage: Stage) {
  @stage = stage
  @outlooks = SideTable()
  for id: SatelliteId, _ in lab.satellites {
    @outlooks.push(Outlook(lab, @draft, id, stage.lowest_priority()))
    @outlooks[id].drop_hopeless(lab, id)
    @outlooks[id].counts_distance = stage.counts_distance()
  }
}

// Returns the harm that's at stake in each pass, which the temperature there is a share of.
fn Search.stakes(self, lab: Mission) -> SideTable<PassId, F64> {
  SideTable<PassId, F64>.filled_by(lab.passes, pass => {
    carried = pass.link.sum(flow => flow.bytes())
    @stage.stake(min(carried, @outlooks[pass.satellite].bytes_per_flyover()))
  })
}

fn Search.score(self) -> Score {
  var total = Score {}
  for each in @outlooks.items { each.add_to(edit total) }
  total
}

fn Search.run_round(edit self, lab: Mission, round: Round, stakes: SideTable<PassId, F64>) {
  @give_credit(round.credit)
  for pass: PassId, _ in lab.passes {
    for _ in 0..tries_per_round { @try_download(lab, pass, round.heat * stakes[pass]) }
    if round.tries_handovers { @try_handover(lab, pass) }
  }

  for command in @placements.commands() {
    for _ in 0..tries_per_round {
      @try_command(lab, command, round.heat * stakes[@placements.place_of(command).opening.pass])
    }
  }
}

fn Search.give_credit(edit self, credit: Credit) {
  match credit {
    :as_before => {}
    :everyone => for edit each in @outlooks.items { each.counts_distance = true }
    :random_half => for edit each in @outlooks.items { each.counts_distance = @rng.chance(0.5) }
  }
}

// Starts from first come, first served. The seed is fixed, so that a mission always gets one plan.
fn Search.new(lab: Mission, commands: [Contact], undecided: [CommandId], stage: Stage) -> Search {
  var draft = Timetable(lab)
  for contact in commands { draft.add(contact) }
  for pass: PassId, _ in lab.passes { edits.fill(lab, edit draft, pass, may_split: true) }
  draft.commit()

  Search {
    draft,
    placements: Placements(lab, commands),
    undecided: Undecided(lab, undecided),
    stage,
    rng: random.new(1),
  }
}

fn Search.try_download(edit self, lab: Mission, pass: PassId, temperature: F64) {
  download_moves.make_any(lab, edit @draft, edit @rng, pass)
  _ = @conclude(lab, pass, temperature)
}

fn Search.try_handover(edit self, lab: Mission, pass: PassId) {
  if download_moves.hand_over(lab, edit @draft, edit @rng, pass) {
    _ = @conclude(lab, pass, temperature: 0.0)
  }
}

// A command only pushes others aside if they're in the way of the place that's picked for it.
fn Search.try_command(edit self, lab: Mission, command: CommandId, temperature: F64) {
  wanted = @placements.pick_place(lab, @draft, edit @rng, command)
  if @try_places(lab, [wanted], temperature) { return }
  if @placements.push_in(lab, @draft, edit @rng, wanted) is some(places) {
    _ = @try_places(lab, places, temperature)
  }
}

// Returns false if other commands are in the way.
fn Search.try_places(edit self, lab: Mission, places: [Place], temperature: F64) -> Bool {
  vacated = places.map(place => @placements.place_of(place.opening.command).contact())
  if not edits.move_commands(edit @draft, vacated, places.map(place => place.contact())) {
    return false
  }

  if @undecided.has_gained_room(@draft, vacated) {
    @draft.undo()
  } else if @conclude(lab, none, temperature) {
    @placements.update(places)
  }

  true
}

// Hands out the time that a change freed, and then keeps or undoes it all. Returns true if it's
// kept.
fn Search.conclude(edit self, lab: Mission, moved: PassId?, temperature: F64) -> Bool {
  var neighbors = @passes_near_freed_time(lab)
  @rng.shuffle(edit neighbors)

  // A download that has given up time goes last, or it would just take it back.
  neighbors.sort_by(pass => pass == moved)
  may_split = @rng.chance(split_odds)
  for pass in neighbors { edits.fill(lab, edit @draft, pass, may_split) }

  changed = @changed_passes()
  if @accepts(@update_outlooks(lab, changed), temperature) {
    @draft.commit()
    for pass in changed { @outlooks[pass.satellite].commit() }
    return true
  }

  @draft.undo()
  for pass in changed { @outlooks[pass.satellite].undo(lab, @draft, pass) }
  false
}

fn Search.passes_near_freed_time(self, lab: Mission) -> List<PassId> {
  var passes = List<PassId>()
  for change in @draft.changes {
    if change.was_added { continue }
    for rival in @draft.rivals[change.contact.pass] {
      if change.contact.span.widened(rival.gap).overlaps(rival.pass.span) {
        passes.push(rival.pass)
      }
    }
  }

  passes.sort()
  passes.dedup()
  passes
}

fn Search.changed_passes(self) -> List<PassId> {
  var passes = List<PassId>()
  for change in @draft.changes { passes.push_unique(change.contact.pass) }
  passes
}

fn Search.update_outlooks(edit self, lab: Mission, changed: [PassId]) -> Score {
  var rise = Score {}
  for pass in changed {
    @outlooks[pass.satellite].update(lab, @draft, pass, edit rise)
  }

  rise
}

fn Search.accepts(edit self, rise: Score, temperature: F64) -> Bool {
  match @stage.ruling(rise) {
    :keep => true
    :undo => false
    :risk(harm) => temperature > 0.0 and @rng.float() < (-harm / temperature).exp()
  }
}
