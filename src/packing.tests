import ./drawn_missions { Shape, random_mission }
import ./model
import ./samples { command_for, flow, mission_of, pass_of, satellite }

fn pack_all(lab: Mission, take budget: Int) -> Outcome { pack(lab, lab.command_ids(), edit budget) }

test "finds a packing whenever trying every second does" (seed: u64, has_dropouts: Bool) {
  lab = random_mission(seed, Shape { seconds: 18, commands: 5, has_dropouts })
  outcome = pack_all(lab, 1_000_000)
  if model.can_all_fit(lab, lab.command_ids()) {
    expect outcome is :packed(contacts)
      and schedule.is_valid(lab, contacts.sorted_by(contact => contact.span.start))
      and lab.command_ids()
        .all(id => contacts.count(contact => contact.purpose == :command(id)) == 1)
  } else {
    expect outcome == :impossible
  }
}

fn with_passes(lengths: [Int], commands: [Int]) -> Mission {
  passes =
    List.filled_by(lengths.size, at => pass_of(0, 0, [flow(1000 * at, 1000 * at + lengths[at], 1)]))
  mission_of([30], [satellite(0, [])], passes, commands.map(seconds => command_for(0, seconds)))
}

test "too many commands for their passes are refused without trying every order" {
  expect pack_all(with_passes([819], List.filled_by(40, at => at + 1)), 100) == :impossible
  expect pack_all(with_passes([650, 650], List.filled(21, 60)), 10_000) == :impossible
}

test "running out of budget isn't taken for impossible" {
  lab = with_passes([50, 50], [10, 20, 30, 40])
  expect pack_all(lab, 10) == :undecided
  expect pack_all(lab, 1000) is :packed(_)
}
