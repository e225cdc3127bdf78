import random
import ./model
import ./samples { Shape, download, random_mission }

// Returns the numbers in the order of `model.aims`.
fn Score.numbers(self) -> List<Int> { @harms.flat_map(harm => [harm.late, harm.lost]) + @left }

test "after each change, agrees with a recorder that moves one byte at a time" (seed: u64) {
  lab = random_mission(seed, Shape { satellites: 1, has_priorities: true })
  var draft = Timetable(lab), rng = random.new(seed)
  var outlook = Outlook(lab, draft, SatelliteId(0)), rise = Score {}
  at_first = model.aims(lab, [])
  for _ in 0..20 {
    at = rng.below(lab.passes.size)
    pass = lab.passes[at].span
    contact = download(at, rng.between(pass.start, pass.end - 1), pass.end)
    for other in draft.clashes(contact.pass, contact.span) { draft.remove(other) }
    if rng.chance(0.8) { draft.add(contact) }

    for change in draft.changes { outlook.update(lab, draft, change.contact.pass, edit rise) }
    draft.commit()
    expected = model.aims(lab, draft.contacts())
    expect rise.numbers() == List.filled_by(expected.size, aim => expected[aim] - at_first[aim])
  }
}

test "each number outweighs any amount of the later ones" (a: [u8; 30], b: [u8; 30], same: u8) {
  other = a[..same % 31] + b[same % 31..]
  expect (score_of(a) < score_of(other)) == (a[..] < other[..])
}

fn score_of(numbers: [u8]) -> Score {
  var score = Score {}
  for rank in 0..10 {
    score.harms[rank] = Harm { late: numbers[2 * rank], lost: numbers[2 * rank + 1] }
    score.left[rank] = numbers[20 + rank]
  }

  score
}
