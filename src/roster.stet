// Keeps track of which commands are booked, missed or still waiting, as they're booked one at a
// time in the order that they're listed. Earlier ones may move to make room, but are never dropped.
import ./budget { Budget }
import ./miss { Miss, Reason }
import ./mission { CommandId, Mission }
import ./opening { openings_for }
import ./rearrange { fit_in }
import ./room { find_room }
import ./schedule { Contact, commands_in }
import ./timetable { Timetable }

// Each command is in the draft, missed or waiting.
pub type Roster {
  pub readonly draft: Timetable,
  pub readonly missed: List<Miss> = [],
  pub waiting: List<CommandId>,      // from the last listed to the first, which goes next
  given_up: Set<CommandId> = Set(),  // the searches have failed for these, and aren't run again
  budget: Budget,
}

pub fn Roster.new(lab: Mission, budget: Budget) -> Roster {
  Roster { draft: Timetable(lab), waiting: lab.command_ids().reversed(), budget }
}

pub fn Roster.undecided(self) -> Int { @missed.count(miss => miss.reason is :undecided) }

// Replaces the draft with contacts that send all of its commands, and perhaps more.
pub fn Roster.adopt(edit self, lab: Mission, contacts: [Contact]) {
  claim every miss in @missed { (old @missed).has(miss) }

  for contact in @draft.contacts() { @draft.remove(contact) }
  for contact in contacts { @draft.add(contact) }

  sent = Set.of(commands_in(contacts))
  @waiting.retain(command => not sent.has(command))
  @missed.retain(miss => not sent.has(miss.command))
  @reopen_undecided(lab)
}

// Books a command or reports it as missed. This may set others waiting again, but booking ends,
// because that only follows sending a command while keeping all those that are listed before it.
pub fn Roster.book(edit self, lab: Mission, command: CommandId) {
  proved require every miss in @missed { miss.is_justified(lab) }
  claim every miss in @missed { miss.is_justified(lab) }

  if @draft.book_in_free_time(openings_for(lab, command)) { return }
  if @make_room(lab, command) is some(reason) {
    contact = find_room(lab, command, @draft.contacts()) else {
      // A search that had to keep a later command doesn't show that this one can't be sent.
      is_open = reason is :crowded_out(others) and others.any(other => other > command)
      @missed.push(Miss { command, reason: if is_open { :undecided } else { reason } })
      return
    }

    @displace_later(contact)
  }

  @reopen_undecided(lab)
}

// Books a command by moving others, or returns why it can't.
fn Roster.make_room(edit self, lab: Mission, command: CommandId) -> Reason? {
  claim if result is some(reason) { Miss { command, reason }.has_true_reason(lab) }

  if @given_up.has(command) { return :undecided }
  @draft.commit()
  var spent = 0
  var reason = try fit_in(lab, edit @draft, command, @budget.short_search(), edit spent)
  if reason is :undecided and @budget.long_search() is some(looks) {
    outcome = fit_in(lab, edit @draft, command, looks, edit spent)
    @budget.spend(spent)
    reason = try outcome
  }

  if reason is :undecided { @given_up.add(command) }
  reason
}

// Gives a command the time of those that are listed after it. They wait again, as does any that
// they had crowded out. While there's time for long searches all of them do, so that none is in the
// way when an earlier one is searched for.
fn Roster.displace_later(edit self, contact: Contact) {
  claim every miss in @missed { (old @missed).has(miss) }

  in_the_way = if @budget.long_search() is not none {
    @draft.contacts().filter(other => other.command() > contact.command())
  } else {
    @draft.clashes(contact.pass, contact.span)
  }

  for other in in_the_way { @draft.remove(other) }
  @draft.add(contact)

  displaced = commands_in(in_the_way)
  excused = @missed.filter(
    miss => miss.reason is :crowded_out(others) and others.any(other => displaced.has(other))
  )
  @wait_again(displaced + excused.map(miss => miss.command))
}

// Moving commands to book a later one may open room for one that's undecided, which then gets it.
fn Roster.reopen_undecided(edit self, lab: Mission) {
  claim every miss in @missed { (old @missed).has(miss) }

  with_room = @missed.filter(
    miss => miss.reason is :undecided
      and openings_for(lab, miss.command).any(opening => @draft.has_room_in(opening))
  )
  @wait_again(with_room.map(miss => miss.command))
}

fn Roster.wait_again(edit self, commands: [CommandId]) {
  claim every miss in @missed { (old @missed).has(miss) }

  @missed.retain(miss => not commands.has(miss.command))
  for command in commands {
    @waiting.insert(@waiting.partition_point(other => other > command), command)
  }
}
