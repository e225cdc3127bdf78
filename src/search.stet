// Chooses the downloads by simulated annealing. It tries one small change after another, and keeps
// those that help. Early on it also keeps some that hurt a little, to get out of dead ends.
// It does that once for each stage.
import random
import ./mission { CommandId, Mission, PassId, SatelliteId }
import ./moves
import ./opening { Opening, openings_for }
import ./outlook { Outlook }
import ./schedule { Contact }
import ./score { Score }
import ./span { Span }
import ./stage { Stage, stages_for }
import ./timetable { Timetable }

// The share of the rounds that explore. The rest only keep what lowers the cost, or leaves it.
const exploring_share = 0.7

// The share of the rounds in which late lots yield to one another.
const yielding_share = 0.2

// The temperature falls between these, as shares of the harm that's at stake in a pass.
const first_heat = 1.0
const last_heat = 0.002

// A round tries this many changes for each pass, and for each command.
const tries_per_round = 4

pub data Settings { rounds: Int, undecided: List<CommandId> = [] }

data Booking { contact: Contact, openings: List<Opening> }

type Search {
  draft: Timetable,
  stage: Stage,
  outlooks: SideTable<SatelliteId, Outlook> = SideTable(),
  undecided_openings: SideTable<PassId, List<Opening>>,  // the draft has room in none of these
  rng: random.Rng,
}

// Returns the commands, perhaps at other times, with downloads around them. They come with no room
// for an undecided command, and no move opens any, or it would have been given up for downloads.
pub fn add_downloads(lab: Mission, commands: [Contact], settings: Settings) -> List<Contact> {
  stages = stages_for(lab, settings.rounds)
  var search = Search(lab, commands, settings.undecided, stages[0])
  var bookings = commands.map(contact => Booking(lab, contact))
  for each in stages { search.anneal(lab, edit bookings, each) }
  search.draft.contacts()
}

fn Search.anneal(edit self, lab: Mission, edit bookings: List<Booking>, stage: Stage) {
  @stage = stage
  @outlooks = SideTable()
  for id: SatelliteId, _ in lab.satellites {
    @outlooks.push(Outlook(lab, @draft, id, stage.lowest_priority()))
    @outlooks[id].drop_hopeless(lab, id)
  }

  stakes = SideTable<PassId, F64>.filled_by(
    lab.passes,
    pass => stage.stake(
      min(pass.link.sum(flow => flow.bytes()), @outlooks[pass.satellite].bytes_per_visit())
    ),
  )

  for round in 0..stage.rounds {
    if stage.may_stop(@score()) { return }
    progress = F64(round) / F64(stage.rounds)
    if stage.aim.harm is :late and round % 2 == 0 { @choose_distances(progress) }
    heat = heat_at(progress)
    for pass: PassId, _ in lab.passes {
      for _ in 0..tries_per_round { @try_download(lab, pass, heat * stakes[pass]) }
      if heat == 0.0 or round == 0 { @try_handover(lab, pass) }
    }

    for edit booking in bookings {
      for _ in 0..tries_per_round {
        @try_command(lab, edit booking, heat * stakes[booking.contact.pass])
      }
    }
  }
}

fn Search.score(self) -> Score {
  var total = Score {}
  for each in @outlooks.items { each.add_to(edit total) }
  total
}

// A lot that a command or a higher priority keeps late may hold time that would rescue another. So
// for a while after exploring, half of the satellites at a time get nothing for coming close.
fn Search.choose_distances(edit self, progress: F64) {
  is_yielding = exploring_share <= progress < exploring_share + yielding_share
  for edit each in @outlooks.items { each.counts_distance = not is_yielding or @rng.chance(0.5) }
}

fn heat_at(progress: F64) -> F64 {
  if progress >= exploring_share { return 0.0 }
  first_heat * (last_heat / first_heat).pow(progress / exploring_share)
}

fn Booking.new(lab: Mission, contact: Contact) -> Booking {
  :command(command) = contact.purpose else panic("only commands are booked")
  Booking { contact, openings: openings_for(lab, command) }
}

// Starts from first come, first served. The seed is fixed, so that a mission always gets one plan.
fn Search.new(lab: Mission, commands: [Contact], undecided: [CommandId], stage: Stage) -> Search {
  var draft = Timetable(lab)
  for contact in commands { draft.add(contact) }
  for pass: PassId, _ in lab.passes { moves.fill(lab, edit draft, pass, may_split: true) }
  draft.commit()

  var undecided_openings = SideTable<PassId, List<Opening>>.filled(lab.passes, [])
  for command in undecided {
    for opening in openings_for(lab, command) { undecided_openings[opening.pass].push(opening) }
  }

  Search { draft, stage, undecided_openings, rng: random.new(1) }
}

fn Search.try_download(edit self, lab: Mission, pass: PassId, temperature: F64) {
  current = @rng.choice(@draft.on_pass[pass])
  if current is some(contact) and contact.is_download() and @rng.chance(0.6) {
    if pass.span != pass.whole and @rng.chance(0.2) {
      @hop(lab, contact)
    } else {
      @adjust(lab, contact)
    }
  } else {
    (a, b) = (@pick_time(lab, pass), @pick_time(lab, pass))
    moves.seize(edit @draft, pass, Span.between(min(a, b), max(a, b)) else pass.span)
  }

  _ = @conclude(lab, pass, temperature)
}

// Moves the satellite to this pass for just as long as it's the faster one, as when another antenna
// is blocked. Times that are picked at random would seldom hit both ends of that.
fn Search.try_handover(edit self, lab: Mission, pass: PassId) {
  span = @rng.choice(moves.faster_spans(lab, @draft, pass)) else return
  moves.seize(edit @draft, pass, span)
  _ = @conclude(lab, pass, temperature: 0.0)
}

// A download can't slide past an outage, so this moves it to any part of its visit in one step.
fn Search.hop(edit self, lab: Mission, contact: Contact) {
  visit =
    @draft.rivals[contact.pass].filter(rival => rival.pass.satellite == contact.pass.satellite)
  target = @rng.choice(visit) else panic("each pass is its own rival")
  @draft.remove(contact)
  moves.seize(edit @draft, target.pass, target.pass.span)
}

type Adjustment = move_start | move_end | slide | give_up

fn Search.adjust(edit self, lab: Mission, contact: Contact) {
  pass = contact.pass
  Span { start, end } = contact.span
  wanted = match Adjustment.all[@rng.below(Adjustment.all.size)] {
    :move_start => Span.between(@pick_time_near(lab, pass, start), end)
    :move_end => Span.between(start, @pick_time_near(lab, pass, end))
    :slide => some(Span.lasting(start + @pick_shift(pass.span), end - start))
    :give_up => none
  }

  @draft.remove(contact)
  if wanted?.intersection(pass.span) is some(span) { moves.seize(edit @draft, pass, span) }
}

fn Search.try_command(edit self, lab: Mission, edit booking: Booking, temperature: F64) {
  current = booking.contact
  stays = @rng.chance(0.4)
  chosen = if stays {
    booking.openings.first_where(
      each => each.pass == current.pass and each.span.contains(current.span)
    )
  } else {
    @rng.choice(booking.openings)
  }

  opening = chosen else panic("a booked command is in one of its openings")
  wanted = if stays and @rng.chance(0.5) {
    current.span.start + @pick_shift(opening.span)
  } else {
    @pick_time(lab, opening.pass) - @rng.below(2) * opening.seconds
  }

  moved = opening.contact_at(wanted.clamp(opening.span.start, opening.span.end - opening.seconds))
  if not moves.move_command(edit @draft, current, moved) { return }
  if @has_room_for_undecided(current) {
    @draft.undo()
  } else if @conclude(lab, none, temperature) {
    booking.contact = moved
  }
}

// Only an opening that the vacated contact was in the way of can have gained room.
fn Search.has_room_for_undecided(self, vacated: Contact) -> Bool {
  @draft.rivals[vacated.pass].any(rival => {
    freed = vacated.span.widened(rival.gap)
    @undecided_openings[rival.pass].any(
      opening => opening.span.overlaps(freed) and @draft.has_room_in(opening)
    )
  })
}

// Picks a time in a pass, and favors its ends and the moments when its rate changes.
fn Search.pick_time(edit self, lab: Mission, pass: PassId) -> Int {
  match @rng.below(4) {
    0 => pass.span.start
    1 => pass.span.end
    2 => pass.link[@rng.below(pass.link.size)].span.start
    else => @rng.between(pass.span.start, pass.span.end)
  }
}

fn Search.pick_time_near(edit self, lab: Mission, pass: PassId, time: Int) -> Int {
  if @rng.chance(0.7) { time + @pick_shift(pass.span) } else { @pick_time(lab, pass) }
}

// Picks a distance either way, with each order of magnitude up to the span's length as likely.
fn Search.pick_shift(edit self, span: Span) -> Int {
  distance =
    F64(span.seconds()).pow(@rng.float()).to_int() else panic("it's at most the span's length")
  if @rng.chance(0.5) { distance } else { -distance }
}

// Hands out the time that a change freed, and then keeps or undoes it all. Returns true if it's
// kept.
fn Search.conclude(edit self, lab: Mission, yielding: PassId?, temperature: F64) -> Bool {
  var neighbors = @passes_near_freed_time(lab)
  @rng.shuffle(edit neighbors)

  // A download that has given up time goes last, or it would just take it back.
  neighbors.sort_by(pass => pass == yielding)
  may_split = @rng.chance(0.3)
  for pass in neighbors { moves.fill(lab, edit @draft, pass, may_split) }

  changed = @changed_passes()
  if @accepts(@update_outlooks(lab, changed), temperature) {
    @draft.commit()
    return true
  }

  @draft.undo()
  _ = @update_outlooks(lab, changed)
  false
}

fn Search.passes_near_freed_time(self, lab: Mission) -> List<PassId> {
  var passes = List<PassId>()
  for change in @draft.changes {
    if change.was_added { continue }
    for rival in @draft.rivals[change.contact.pass] {
      if change.contact.span.widened(rival.gap).overlaps(rival.pass.span) {
        passes.push(rival.pass)
      }
    }
  }

  passes.sort()
  passes.dedup()
  passes
}

fn Search.changed_passes(self) -> List<PassId> {
  var passes = List<PassId>()
  for change in @draft.changes { passes.push_unique(change.contact.pass) }
  passes
}

fn Search.update_outlooks(edit self, lab: Mission, changed: [PassId]) -> Score {
  var rise = Score {}
  for pass in changed {
    @outlooks[pass.satellite].update(lab, @draft, pass, edit rise)
  }

  rise
}

fn Search.accepts(edit self, rise: Score, temperature: F64) -> Bool {
  match @stage.ruling(rise) {
    :keep => true
    :undo => false
    :risk(harm) => temperature > 0.0 and @rng.float() < (-harm / temperature).exp()
  }
}
