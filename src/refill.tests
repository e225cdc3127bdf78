import random
import ./samples { command_for, flow, mission_of, pass_of, satellite }

test "three satellites fill a flyover to the second, with just two turns" (seed: u64) {
  var commands = List.filled_by(22, at => command_for(at % 3, 40)), rng = random.new(seed)
  rng.shuffle(edit commands)
  passes = List.filled_by(3, owner => pass_of(owner, 0, [flow(200 * owner, 200 * owner + 600, 1)]))
  lab = mission_of([60], List.filled(3, satellite(0, [])), passes, commands)

  var draft = Timetable(lab)
  for command: CommandId, _ in lab.commands {
    var budget = 10_000
    draft = with_command(lab, draft, command, edit budget) else panic("they all fit")
  }

  expect draft.contacts().size == 22 and schedule.is_valid(lab, draft.contacts())
}
