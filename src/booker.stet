// Books commands one at a time, in the order that they're listed. Earlier ones may move to make
// room, but are never dropped.
import ./booking { Miss, Reason }
import ./mission { CommandId, Mission }
import ./opening { openings_for }
import ./packing
import ./refill
import ./room { find_room }
import ./schedule { Contact }
import ./timetable { Timetable }

// A command first gets a short search, with this fraction of the budget.
const short_search_divisor = 50

// Only if that doesn't settle it does it get a long one. All of those together may use the budget
// this many times, so that each further command that doesn't fit adds little time.
pub const long_searches = 16

// One long search may only have this fraction of what's left of that, so they shorten by degrees.
const reserve_divisor = 10

pub fn all_commands(lab: Mission) -> List<CommandId> {
  List.filled_by(lab.commands.size, at => CommandId(at))
}

pub fn commands_in(contacts: [Contact]) -> List<CommandId> {
  contacts.map(contact => contact.command())
}

// Each command is in the draft, missed or waiting.
pub type Booker {
  pub readonly draft: Timetable,
  pub readonly missed: List<Miss> = [],
  pub waiting: List<CommandId>,      // from the last listed to the first, which goes next
  given_up: Set<CommandId> = Set(),  // the searches have failed for these, and aren't run again
  budget: Int,
  reserve: Int,  // what's left for long searches
}

pub fn Booker.new(lab: Mission, budget: Int, reserve_percent: Int = 100) -> Booker {
  waiting = all_commands(lab).reversed()
  reserve = budget * long_searches * reserve_percent / 100
  Booker { draft: Timetable(lab), waiting, budget, reserve }
}

pub fn Booker.undecided(self) -> Int { @missed.count(miss => miss.reason is :undecided) }

// Replaces the draft with contacts that send all of its commands, and perhaps more.
pub fn Booker.adopt(edit self, lab: Mission, contacts: [Contact]) {
  claim every miss in @missed { (old @missed).has(miss) }

  for contact in @draft.contacts() { @draft.remove(contact) }
  for contact in contacts { @draft.add(contact) }

  sent = Set.of(commands_in(contacts))
  @waiting.retain(command => not sent.has(command))
  @missed.retain(miss => not sent.has(miss.command))
  @reopen_undecided(lab)
}

// Books a command or reports it as missed. This may set others waiting again, but booking ends,
// because that only follows sending a command while keeping all those that are listed before it.
pub fn Booker.book(edit self, lab: Mission, command: CommandId) {
  proved require every miss in @missed { miss.is_justified(lab) }
  claim every miss in @missed { miss.is_justified(lab) }

  if @draft.book_in_free_time(openings_for(lab, command)) { return }
  if @make_room(lab, command) is some(reason) {
    contact = find_room(lab, command, @draft.contacts()) else {
      // A search that had to keep a later command doesn't show that this one can't be sent.
      is_open = reason is :crowded_out(others) and others.any(other => other > command)
      @missed.push(Miss { command, reason: if is_open { :undecided } else { reason } })
      return
    }

    @displace_later(contact)
  }

  @reopen_undecided(lab)
}

// Books a command by moving others, or returns why it can't.
fn Booker.make_room(edit self, lab: Mission, command: CommandId) -> Reason? {
  claim if result is some(reason) { Miss { command, reason }.has_true_reason(lab) }

  if @given_up.has(command) { return :undecided }
  @draft.commit()
  var spent = 0
  var reason = try search(lab, edit @draft, command, @budget / short_search_divisor, edit spent)
  if reason is :undecided and @long_budget() is some(budget) {
    outcome = search(lab, edit @draft, command, budget, edit spent)
    @reserve -= spent
    reason = try outcome
  }

  if reason is :undecided { @given_up.add(command) }
  reason
}

// Returns none once a long search would be no longer than a short one.
fn Booker.long_budget(self) -> Int? {
  budget = min(@budget, @reserve / reserve_divisor)
  if budget > @budget / short_search_divisor { budget } else { none }
}

// Gives a command the time of those that are listed after it. They wait again, as does any that
// they had crowded out. While there's time for long searches all of them do, so that none is in the
// way when an earlier one is searched for.
fn Booker.displace_later(edit self, contact: Contact) {
  claim every miss in @missed { (old @missed).has(miss) }

  in_the_way = if @long_budget() is not none {
    @draft.contacts().filter(other => other.command() > contact.command())
  } else {
    @draft.clashes(contact.pass, contact.span)
  }

  for other in in_the_way { @draft.remove(other) }
  @draft.add(contact)

  displaced = commands_in(in_the_way)
  excused = @missed.filter(
    miss => miss.reason is :crowded_out(others) and others.any(other => displaced.has(other))
  )
  @wait_again(displaced + excused.map(miss => miss.command))
}

// Moving commands to book a later one may open room for one that's undecided, which then gets it.
fn Booker.reopen_undecided(edit self, lab: Mission) {
  claim every miss in @missed { (old @missed).has(miss) }

  with_room = @missed.filter(
    miss => miss.reason is :undecided
      and openings_for(lab, miss.command).any(opening => @draft.has_room_in(opening))
  )
  @wait_again(with_room.map(miss => miss.command))
}

fn Booker.wait_again(edit self, commands: [CommandId]) {
  claim every miss in @missed { (old @missed).has(miss) }

  @missed.retain(miss => not commands.has(miss.command))
  for command in commands {
    @waiting.insert(@waiting.partition_point(other => other > command), command)
  }
}

// Each of the two searches gets the whole budget, and adds what it uses to `spent`.
fn search(
  lab: Mission,
  edit draft: Timetable,
  command: CommandId,
  budget: Int,
  edit spent: Int,
) -> Reason? {
  claim if result is some(reason) { Miss { command, reason }.has_true_reason(lab) }

  var left = budget
  reason = rearrange(lab, edit draft, command, edit left)
  spent += budget - left
  if reason is not some(:undecided) { return reason }

  left = budget
  refilled = refill.with_command(lab, copy draft, command, edit left)
  spent += budget - left
  draft = take refilled else return reason
  none
}

// Makes room for a command, or returns why it can't. The exact search only gets a small group,
// which grows by the commands that it pushes out and that find no other place.
fn rearrange(lab: Mission, edit draft: Timetable, command: CommandId, edit budget: Int) -> Reason? {
  claim if result is some(reason) { Miss { command, reason }.has_true_reason(lab) }

  var group: List<CommandId> = [command]
  loop {
    invariant group.size > 0 and group[0] == command

    packed = match packing.pack(lab, group, edit budget) {
      :packed(contacts) => contacts
      :impossible if group.size == 1 => return :no_pass
      :impossible => return :crowded_out(group[1..].sorted())
      :undecided => return :undecided
    }

    stranded = install(lab, edit draft, packed)
    if stranded.is_empty() { return none }
    draft.undo()
    group.extend(stranded)
  }
}

// Moves the packed commands to their new times, and returns those that this leaves with no place.
fn install(lab: Mission, edit draft: Timetable, packed: [Contact]) -> List<CommandId> {
  moving = Set.of(packed.map(contact => contact.purpose))
  for contact in draft.contacts() {
    if moving.has(contact.purpose) { draft.remove(contact) }
  }

  var displaced = List<Contact>()
  for contact in packed {
    for other in draft.clashes(contact.pass, contact.span) {
      draft.remove(other)
      displaced.push(other)
    }

    draft.add(contact)
  }

  var stranded = List<CommandId>()
  for contact in displaced {
    command = contact.command()
    if not draft.book_in_free_time(openings_for(lab, command)) { stranded.push(command) }
  }

  stranded
}
