import random
import ./model
import ./samples { Shape, download, random_mission }

test "after each change, agrees with a recorder that moves one byte at a time" (seed: u64) {
  lab = random_mission(seed, Shape {
    satellites: 1,
    has_priorities: each(false, true),
    has_dues: each(false, true),
  })

  var draft = Timetable(lab), rng = random.new(seed)
  var outlook = Outlook(lab, draft, SatelliteId(0)), rise = Score {}
  at_first = model.aims(lab, [])
  for _ in 0..20 {
    at = rng.below(lab.passes.size)
    pass = lab.passes[at].span
    contact = download(at, rng.between(pass.start, pass.end - 1), pass.end)
    for other in draft.clashes(contact.pass, contact.span) { draft.remove(other) }
    if rng.chance(0.8) { draft.add(contact) }

    for change in draft.changes { outlook.update(lab, draft, change.contact.pass, edit rise) }
    draft.commit()
    expected = model.aims(lab, draft.contacts())
    expect rise.counts[..] == List.filled_by(expected.size, aim => expected[aim] - at_first[aim])
  }
}
