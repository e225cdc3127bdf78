// Books the required commands. This comes before any download is planned, and isn't shown the data
// or how fast a link is, so download time has no say in which commands are sent.
import ./mission { CommandId, Mission }
import ./opening { openings_for }
import ./packing
import ./refill
import ./room { find_room, has_no_room }
import ./schedule { Contact, can_all_be_sent, same_sky_same_choices }
import ./timetable { Timetable }

// A command first gets a short search, with this fraction of the budget.
const short_search_divisor = 50

// Only if that doesn't settle it does it get a long one. All of those together may use the budget
// this many times, so that each further command that doesn't fit adds little time.
const long_searches = 16

// One long search may only have this fraction of what's left of that, so they shorten by degrees.
const reserve_divisor = 10

// Booking everything again by soonest end takes a while, so it's only tried for this many commands.
const max_restarts = 10

pub type Reason =
  | no_pass  // no pass in its window has a link for long enough, on an antenna that can send
  | crowded_out(List<CommandId>)  // it can't fit together with these, which are listed before it
  | undecided  // both searches ran out of budget

pub data Miss { command: CommandId, reason: Reason }
pub data Bookings { contacts: List<Contact>, missed: List<Miss> }

// No schedule at all could send the command, or send it together with the ones that it names.
pub spec fn Miss.has_true_reason(self, lab: Mission) -> Bool {
  match @reason {
    :no_pass => not can_all_be_sent(lab, [@command])
    :crowded_out(others) => not can_all_be_sent(lab, [@command] + others)
    :undecided => true
  }
}

spec fn Miss.is_justified(self, lab: Mission) -> Bool {
  Int(@command) < lab.commands.size and @has_true_reason(lab)
}

// It only gives way to commands that are listed before it, and that aren't missed themselves.
pub spec fn Miss.is_outranked(self, missed: [Miss]) -> Bool {
  :crowded_out(others) = @reason else return true
  every other in others {
    Int(other) < Int(@command) and every miss in missed { miss.command != other }
  }
}

pub fn book(lab: Mission, budget: Int) -> Bookings {
  claim every miss in result.missed {
    miss.has_true_reason(lab) and miss.is_outranked(result.missed)
  }

  claim every miss in result.missed { Int(miss.command) < lab.commands.size }
  claim every miss in result.missed { has_no_room(lab, miss.command, result.contacts) }

  bare = lab.without_data()
  proof same_sky_same_choices(bare, lab)
  book_all(bare, budget)
}

pub proof fn booking_ignores_data(lab: Mission, other: Mission, budget: Int) {
  require lab.has_same_sky(other)
  claim if book(lab, budget) returns first and book(other, budget) returns second {
    first == second
  }
}

// The order of the list only matters if the commands can't all be sent.
fn book_all(lab: Mission, budget: Int) -> Bookings {
  claim every miss in result.missed { miss.is_justified(lab) }
  claim every miss in result.missed { miss.is_outranked(result.missed) }
  claim every miss in result.missed { has_no_room(lab, miss.command, result.contacts) }

  // The second try is so that one more command at the end of the list can't cost any of the others.
  all = all_commands(lab)
  settled = by_soonest_end(lab, all, budget, :thorough)
    else by_soonest_end(lab, all[..all.size - 1], budget, :thorough)
    else []
  bookings = book_in_order(lab, settled, budget)
  if bookings.contacts == settled { return bookings }

  // The winners get the times that they'd have had alone, if that leaves no room for a loser.
  winners = commands_in(bookings.contacts)
  contacts = by_soonest_end(lab, winners, budget, :plain) else return bookings
  tidied = Bookings { contacts, missed: bookings.missed }
  if tidied.leave_room(lab) { bookings } else { tidied }
}

// An undecided command may still get room when later ones are booked, so it can pay to go on.
table Attempt | has_long_searches: Bool | max_undecided: Int {
  quick       | false                   | 0
  plain       | true                    | 0
  thorough    | true                    | 5
}

// Returns a contact for each of the commands that has a pass, or none if it misses one. Their order
// makes no difference, except that two which differ only in name may swap places.
fn by_soonest_end(
  lab: Mission,
  commands: [CommandId],
  budget: Int,
  attempt: Attempt,
) -> List<Contact>? {
  order = in_order_of_ends(lab, commands)
  sorted = Mission { ..lab, commands: order.map(id => lab.commands[id]) }
  var booker = Booker(sorted, budget)
  if not attempt.has_long_searches { booker.reserve = 0 }
  while booker.waiting.pop() is some(command) {
    booker.book(sorted, command)
    if booker.missed.any(miss => miss.reason is :crowded_out(_)) { return none }
    if booker.undecided() > attempt.max_undecided { return none }
  }

  if booker.undecided() > 0 { return none }
  booker.draft.contacts()
    .map(contact => Contact { ..contact, purpose: :command(order[Int(contact.command())]) })
}

// Among those with one end, the hardest to fit go first.
fn in_order_of_ends(lab: Mission, commands: [CommandId]) -> List<CommandId> {
  commands.sorted_by(id => (id.window.end, -id.window.start, -id.seconds, id.satellite, id))
}

fn commands_in(contacts: [Contact]) -> List<CommandId> {
  contacts.map(contact => contact.command())
}

// Books the commands that aren't settled, in the order that they're listed.
fn book_in_order(lab: Mission, settled: [Contact], budget: Int) -> Bookings {
  claim every miss in result.missed { miss.is_justified(lab) }
  claim every miss in result.missed { miss.is_outranked(result.missed) }
  claim every miss in result.missed { has_no_room(lab, miss.command, result.contacts) }

  var booker = Booker(lab, budget), restarts = 0
  booker.adopt(lab, settled)
  while booker.waiting.pop() is some(command) {
    booker.book(lab, command)
    if restarts == max_restarts or not booker.missed.has(Miss { command, reason: :undecided }) {
      continue
    }

    // Commands that could wait may hold its time, in a chain that's too long for the searches.
    sent = commands_in(booker.draft.contacts())
    if sent.all(other => other.window.end <= command.window.end) { continue }
    restarts += 1
    if with_most_of(lab, sent, [command] + booker.waiting.reversed(), budget) is some(contacts) {
      booker.adopt(lab, contacts)
    }
  }

  booker.finish(lab)
}

// Books the `sent` commands again by soonest end, along with as many from the start of `more` as it
// finds room for. Returns none if it finds room for none of those.
fn with_most_of(lab: Mission, sent: [CommandId], more: [CommandId], budget: Int) -> List<Contact>? {
  var best = try by_soonest_end(lab, sent + more[..1], budget, :quick)
  var fitting = 1, too_many = more.size + 1
  while too_many - fitting > 1 {
    count = (fitting + too_many) / 2
    if by_soonest_end(lab, sent + more[..count], budget, :quick) is some(contacts) {
      best = contacts
      fitting = count
    } else {
      too_many = count
    }
  }

  best
}

// Each command is in the draft, missed or waiting.
type Booker {
  draft: Timetable,
  missed: List<Miss> = [],
  waiting: List<CommandId>,          // from the last listed to the first, which goes next
  given_up: Set<CommandId> = Set(),  // the searches have failed for these, and aren't run again
  budget: Int,
  reserve: Int,  // what's left for long searches
}

fn Booker.new(lab: Mission, budget: Int) -> Booker {
  waiting = all_commands(lab).reversed()
  Booker { draft: Timetable(lab), waiting, budget, reserve: budget * long_searches }
}

fn all_commands(lab: Mission) -> List<CommandId> {
  List.filled_by(lab.commands.size, at => CommandId(at))
}

fn Booker.undecided(self) -> Int { @missed.count(miss => miss.reason is :undecided) }

// Replaces the draft with contacts that send all of its commands, and perhaps more.
fn Booker.adopt(edit self, lab: Mission, contacts: [Contact]) {
  claim every miss in @missed { (old @missed).has(miss) }

  for contact in @draft.contacts() { @draft.remove(contact) }
  for contact in contacts { @draft.add(contact) }

  sent = Set.of(commands_in(contacts))
  @waiting.retain(command => not sent.has(command))
  @missed.retain(miss => not sent.has(miss.command))
  @reopen_undecided(lab)
}

// Books a command or reports it as missed. This may set others waiting again, but booking ends,
// because that only follows sending a command while keeping all those that are listed before it.
fn Booker.book(edit self, lab: Mission, command: CommandId) {
  proved require every miss in @missed { miss.is_justified(lab) }
  claim every miss in @missed { miss.is_justified(lab) }

  if @draft.book_in_free_time(openings_for(lab, command)) { return }
  if @make_room(lab, command) is some(reason) {
    contact = find_room(lab, command, @draft.contacts()) else {
      // A search that had to keep a later command doesn't show that this one can't be sent.
      is_open = reason is :crowded_out(others) and others.any(other => other > command)
      @missed.push(Miss { command, reason: if is_open { :undecided } else { reason } })
      return
    }

    @displace_later(contact)
  }

  @reopen_undecided(lab)
}

// Books a command by moving others, or returns why it can't.
fn Booker.make_room(edit self, lab: Mission, command: CommandId) -> Reason? {
  claim if result is some(reason) { Miss { command, reason }.has_true_reason(lab) }

  if @given_up.has(command) { return :undecided }
  @draft.commit()
  var spent = 0
  var reason = try search(lab, edit @draft, command, @budget / short_search_divisor, edit spent)
  if reason is :undecided and @long_budget() is some(budget) {
    outcome = search(lab, edit @draft, command, budget, edit spent)
    @reserve -= spent
    reason = try outcome
  }

  if reason is :undecided { @given_up.add(command) }
  reason
}

// Returns none once a long search would be no longer than a short one.
fn Booker.long_budget(self) -> Int? {
  budget = min(@budget, @reserve / reserve_divisor)
  if budget > @budget / short_search_divisor { budget } else { none }
}

// Gives a command the time of those that are listed after it. They wait again, as does any that
// they had crowded out. While there's time for long searches all of them do, so that none is in the
// way when an earlier one is searched for.
fn Booker.displace_later(edit self, contact: Contact) {
  claim every miss in @missed { (old @missed).has(miss) }

  in_the_way = if @long_budget() is not none {
    @draft.contacts().filter(other => other.command() > contact.command())
  } else {
    @draft.clashes(contact.pass, contact.span)
  }

  for other in in_the_way { @draft.remove(other) }
  @draft.add(contact)

  displaced = commands_in(in_the_way)
  excused = @missed.filter(
    miss => miss.reason is :crowded_out(others) and others.any(other => displaced.has(other))
  )
  @wait_again(displaced + excused.map(miss => miss.command))
}

// Moving commands to book a later one may open room for one that's undecided, which then gets it.
fn Booker.reopen_undecided(edit self, lab: Mission) {
  claim every miss in @missed { (old @missed).has(miss) }

  with_room = @missed.filter(
    miss => miss.reason is :undecided
      and openings_for(lab, miss.command).any(opening => @draft.has_room_in(opening))
  )
  @wait_again(with_room.map(miss => miss.command))
}

fn Booker.wait_again(edit self, commands: [CommandId]) {
  claim every miss in @missed { (old @missed).has(miss) }

  @missed.retain(miss => not commands.has(miss.command))
  for command in commands {
    @waiting.insert(@waiting.partition_point(other => other > command), command)
  }
}

fn Booker.finish(self, lab: Mission) -> Bookings {
  claim every miss in result.missed { @missed.has(miss) and miss.is_outranked(result.missed) }
  claim every miss in result.missed { has_no_room(lab, miss.command, result.contacts) }

  missed = @missed.sorted_by(miss => miss.command)
  if not missed.all(miss => miss.names_only_winners(missed)) {
    panic("a command only gives way to those that are listed before it, and sent")
  }

  bookings = Bookings { contacts: @draft.contacts(), missed }
  if bookings.leave_room(lab) { panic("a missed command gets any room that opens for it") }
  bookings
}

fn Miss.names_only_winners(self, missed: [Miss]) -> Bool {
  claim if result { @is_outranked(missed) }

  :crowded_out(others) = @reason else return true
  others.all(other => other < @command and not missed.any(miss => miss.command == other))
}

fn Bookings.leave_room(self, lab: Mission) -> Bool {
  claim result or every miss in @missed { has_no_room(lab, miss.command, @contacts) }

  @missed.any(miss => find_room(lab, miss.command, @contacts) is not none)
}

// Each of the two searches gets the whole budget, and adds what it uses to `spent`.
fn search(
  lab: Mission,
  edit draft: Timetable,
  command: CommandId,
  budget: Int,
  edit spent: Int,
) -> Reason? {
  claim if result is some(reason) { Miss { command, reason }.has_true_reason(lab) }

  var left = budget
  reason = rearrange(lab, edit draft, command, edit left)
  spent += budget - left
  if reason is not some(:undecided) { return reason }

  left = budget
  refilled = refill.with_command(lab, copy draft, command, edit left)
  spent += budget - left
  draft = take refilled else return reason
  none
}

// Makes room for a command, or returns why it can't. The exact search only gets a small group,
// which grows by the commands that it pushes out and that find no other place.
fn rearrange(lab: Mission, edit draft: Timetable, command: CommandId, edit budget: Int) -> Reason? {
  claim if result is some(reason) { Miss { command, reason }.has_true_reason(lab) }

  var group: List<CommandId> = [command]
  loop {
    invariant group.size > 0 and group[0] == command

    packed = match packing.pack(lab, group, edit budget) {
      :packed(contacts) => contacts
      :impossible if group.size == 1 => return :no_pass
      :impossible => return :crowded_out(group[1..].sorted())
      :undecided => return :undecided
    }

    stranded = install(lab, edit draft, packed)
    if stranded.is_empty() { return none }
    draft.undo()
    group.extend(stranded)
  }
}

// Moves the packed commands to their new times, and returns those that this leaves with no place.
fn install(lab: Mission, edit draft: Timetable, packed: [Contact]) -> List<CommandId> {
  moving = Set.of(packed.map(contact => contact.purpose))
  for contact in draft.contacts() {
    if moving.has(contact.purpose) { draft.remove(contact) }
  }

  var displaced = List<Contact>()
  for contact in packed {
    for other in draft.clashes(contact.pass, contact.span) {
      draft.remove(other)
      displaced.push(other)
    }

    draft.add(contact)
  }

  var stranded = List<CommandId>()
  for contact in displaced {
    command = contact.command()
    if not draft.book_in_free_time(openings_for(lab, command)) { stranded.push(command) }
  }

  stranded
}
