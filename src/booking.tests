import random
import ./budget { long_searches }
import ./drawn_missions {
  Shape, mission_listed_by_end, random_mission, solvable_mission, tight_mission,
}
import ./miss { Reason }
import ./model
import ./samples { command_for, flow, mission_of, pass_of, satellite, uplink }

fn shared_pass(commands: [mission.Command]) -> Mission {
  link = [flow(0, 100, 1)]
  mission_of(
    [10],
    [satellite(0, []), satellite(0, [])],
    [pass_of(0, 0, link), pass_of(1, 0, link)],
    commands,
  )
}

test "an earlier command moves over for one with a tighter window" {
  lab = shared_pass([command_for(0, 50), command_for(1, 40, end: 40)])
  expect book_commands(lab, Budget(1000))
    == Bookings { contacts: [uplink(1, 0, 40, 1), uplink(0, 50, 100, 0)], missed: [] }
}

test "the command that's listed first wins, and the others say why they're missed" {
  lab = shared_pass([command_for(0, 50), command_for(1, 41), command_for(1, 101)])
  expect book_commands(lab, Budget(1000)) == Bookings {
    contacts: [uplink(0, 0, 50, 0)],
    missed: [
      Miss { command: CommandId(1), reason: :crowded_out([CommandId(0)]) },
      Miss { command: CommandId(2), reason: :no_pass },
    ],
  }
}

test "an earlier command moves past a break in the link, with no turn" {
  lab = mission_of(
    [30],
    [satellite(0, [])],
    [pass_of(0, 0, [flow(0, 50, 1), flow(50, 51, 0), flow(51, 91, 1)])],
    [command_for(0, 40), command_for(0, 50)],
  )
  expect book_commands(lab, Budget(1000))
    == Bookings { contacts: [uplink(0, 0, 50, 1), uplink(0, 51, 91, 0)], missed: [] }
}

test "a search that's cut short says so, and keeps the earlier commands" {
  lab = shared_pass([command_for(0, 50), command_for(1, 41)])
  expect book_commands(lab, Budget(1)) == Bookings {
    contacts: [uplink(0, 0, 50, 0)],
    missed: [Miss { command: CommandId(1), reason: :undecided }],
  }
}

test "a command is missed only if it can't fit with those booked before it" (
  seed: u64,
  has_dropouts: Bool,
) {
  lab = random_mission(seed, Shape { seconds: 18, commands: 6, has_dropouts })
  bookings = book_commands(lab, Budget(1_000_000))
  expect schedule.is_valid(lab, bookings.contacts)

  var booked = List<CommandId>()
  for id: CommandId, _ in lab.commands {
    fits = model.can_all_fit(lab, [id] + booked)
    if fits { booked.push(id) }
    expect bookings.contacts.count(contact => contact.purpose == :command(id)) == Int(fits)
    expect bookings.missed.count(miss => miss.command == id) == Int(not fits)
  }

  for miss in bookings.missed {
    rivals = if miss.reason is :crowded_out(others) { others } else { List<CommandId>() }
    expect not model.can_all_fit(lab, [miss.command] + rivals)
    expect (miss.reason is :no_pass) == not model.can_all_fit(lab, [miss.command])
  }
}

test "however soon the search stops, no missed command fits around those listed before it" (
  seed: u64,
) {
  lab = tight_mission(seed)
  for looks in 50..1000 by 50 {
    bookings = book_commands(lab, Budget(looks))
    expect schedule.is_valid(lab, bookings.contacts)
    expect bookings.contacts.size + bookings.missed.size == lab.commands.size
    for miss in bookings.missed {
      expect not model.has_room(lab, miss.command, bookings.contacts)
    }
  }
}

// No search of a bounded length can always find a way, so this measures how often booking does.
test "nearly always sends every command of a mission whose commands only just fit" {
  set_time_limit(120s)
  var all_sent = 0
  for seed in 0..100 {
    lab = solvable_mission(u64(seed))
    bookings = book_commands(lab, Budget(200_000))
    expect schedule.is_valid(lab, bookings.contacts)
    expect bookings.missed.all(miss => miss.reason is :undecided)
    all_sent += Int(bookings.contacts.size == lab.commands.size)
  }

  expect all_sent >= 95
}

test "once the long searches are used up, a short one still settles an easy command" {
  var lab = samples.undecidable_mission()
  lab.passes.push(pass_of(0, 0, [flow(5000, 5100, 1)]))
  for edit command in lab.commands { command.window.end = 4000 }
  lab.commands.grow_by(2 * long_searches, command_for(0, 92, end: 4000))
  lab.commands.extend([5100, 5050, 5100].map(end => command_for(0, 50, start: 5000, end: end)))

  first = lab.commands.size - 3
  expect book_commands(lab, Budget(20_000)).missed.map(miss => miss.reason)
    == List.filled(2 * long_searches + 1, Reason.undecided)
      + [Reason.crowded_out([CommandId(first), CommandId(first + 1)])]
}

fn names_missed(lab: Mission) -> List<Text> {
  missed = book_commands(lab, Budget(20_000)).missed.filter(miss => miss.reason is not :no_pass)
  missed.map(miss => miss.command.name)
}

test "commands that are all sent by soonest end are in any order, whatever is added at the end" {
  set_time_limit(120s)
  var all_sent = 0
  for seed in 0..60 {
    var lab = mission_listed_by_end(u64(seed)), rng = random.new(seed)
    if not names_missed(lab).is_empty() { continue }
    all_sent += 1
    if seed % 2 == 0 { lab.commands.reverse() } else { rng.shuffle(edit lab.commands) }
    expect names_missed(lab) == []

    extra = command_for(0, 200, end: rng.between(200, 4000))
    lab.commands.push(extra)
    expect names_missed(lab).all(name => name == extra.name)
  }

  expect all_sent >= 40
}

test "commands that can't fit cost none of the others, at the top of the list or at its end" {
  passes = List.filled_by(13, at => pass_of(0, 0, [flow(500 * at, 500 * at + 50, 1)]))
  fitting = List.filled_by(60, at => command_for(0, 10, end: 500 * (at / 5) + 10 * (at % 5 + 1)))
  commands = List.filled(2, command_for(0, 50, start: 6000)) + fitting.reversed() + fitting[57..]
  lab = mission_of([0], [satellite(0, [])], passes, commands)
  expect book_commands(lab, Budget(20_000)).missed.map(miss => Int(miss.command)) == [1, 62, 63, 64]
}
