import random
import ./drawn_missions { Shape, random_mission, with_outages }
import ./model
import ./sample_files { as_read }
import ./samples { download }
import ./schedule

test "after each change or undo, agrees with a recorder that moves one byte at a time" (seed: u64) {
  lab = random_mission(seed, Shape {
    satellites: 1,
    has_priorities: each(false, true),
    has_dues: each(false, true),
  })

  var draft = Timetable(lab), rng = random.new(seed)
  var outlook = Outlook(lab, draft, SatelliteId(0), lowest: 0), total = Score {}
  outlook.add_to(edit total)
  for _ in 0..20 {
    at = rng.below(lab.passes.size)
    pass = lab.passes[at].span
    contact = download(at, rng.between(pass.start, pass.end - 1), pass.end)
    for other in draft.clashes(contact.pass, contact.span) { draft.remove(other) }
    if rng.chance(0.8) { draft.add(contact) }

    changed = draft.changes.map(change => change.contact.pass)
    var updated = total
    for id in changed { outlook.update(lab, draft, id, edit updated) }
    expect updated.counts[..] == model.aims(lab, draft.contacts())

    if rng.chance(0.7) {
      draft.commit()
      outlook.commit()
      total = updated
    } else {
      draft.undo()
      for id in changed { outlook.undo(lab, draft, id) }
    }

    expect total.counts[..] == model.aims(lab, draft.contacts())

    var fresh = Score {}
    Outlook(lab, draft, SatelliteId(0), lowest: 0).add_to(edit fresh)
    expect total == fresh
  }
}

test "a lot is hopeless just if it's late with the fastest pass in every second" (seed: u64) {
  drawn = random_mission(seed, Shape { satellites: 1, has_priorities: true, has_dues: true })
  lab = each(drawn, as_read(with_outages(drawn, seed)))
  var fastest = List<schedule.Contact>()
  for second in lab.period.start..lab.period.end {
    choices = model.choices_in(lab, second).filter_map(choice => choice)
    if choices.max_by(each => model.link_rate(lab, 0, [each], second)) is some(contact) {
      fastest.push(contact)
    }
  }

  var outlook = Outlook(lab, Timetable(lab), SatelliteId(0), lowest: 0), total = Score {}
  outlook.drop_hopeless(lab, SatelliteId(0))
  outlook.add_to(edit total)
  (worst, best) = (model.aims(lab, []), model.aims(lab, fastest))
  for aim in lab.satellites[0].lots.map(model.late_aim) {
    expect total.counts[aim] == worst[aim] - best[aim]
  }
}
