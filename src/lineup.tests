import ./mission { CommandId }
import ./samples { command_for, flow, mission_of, pass_of, satellite }

// Three commands of 20 seconds, and a turn of 10 before the last.
fn starts(wanted: [Int], favored: Int, pass_end: Int = 100) -> List<Int>? {
  link = [flow(0, pass_end, 1)]
  lab = mission_of(
    [10],
    List.filled(2, satellite(0, [])),
    [pass_of(0, 0, link), pass_of(1, 0, link)],
    [0, 0, 1].map(owner => command_for(owner, 20)),
  )
  places = List.filled_by(3, at => Place {
    opening: opening.openings_for(lab, CommandId(at))[0],
    start: wanted[at],
  })

  (try spaced_out(lab, places, favored)).map(place => place.start)
}

test "the favored command pushes the others, and only moves if they can go no further" {
  expect starts([0, 30, 80], favored: 1) == [0, 30, 80]
  expect starts([40, 40, 40], favored: 1) == [20, 40, 70]
  expect starts([40, 40, 40], favored: 0) == [30, 50, 80]
  expect starts([40, 40, 40], favored: 2) == [0, 20, 50]
  expect starts([40, 40, 40], favored: each(0..3), pass_end: 70) == [0, 20, 50]
  expect starts([40, 40, 40], favored: each(0..3), pass_end: 69) is none
}
