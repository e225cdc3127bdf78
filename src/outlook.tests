import random
import ./model
import ./samples { Shape, download, random_mission }

test "after each change, agrees with a recorder that moves one byte at a time" (seed: u64) {
  lab = random_mission(seed, Shape {
    satellites: 1,
    has_priorities: each(false, true),
    has_dues: each(false, true),
  })

  var draft = Timetable(lab), rng = random.new(seed)
  var outlook = Outlook(lab, draft, SatelliteId(0), lowest: 0), total = Score {}
  outlook.add_to(edit total)
  for _ in 0..20 {
    at = rng.below(lab.passes.size)
    pass = lab.passes[at].span
    contact = download(at, rng.between(pass.start, pass.end - 1), pass.end)
    for other in draft.clashes(contact.pass, contact.span) { draft.remove(other) }
    if rng.chance(0.8) { draft.add(contact) }

    for change in draft.changes { outlook.update(lab, draft, change.contact.pass, edit total) }
    draft.commit()
    expect total.counts[..] == model.aims(lab, draft.contacts())

    var fresh = Score {}
    Outlook(lab, draft, SatelliteId(0), lowest: 0).add_to(edit fresh)
    expect total == fresh
  }
}
