import random
import ./drawn_missions { Shape, random_mission, with_outages }
import ./leg { leg_at, legs_of }
import ./mission { SatelliteId }
import ./model
import ./sample_files { as_read }
import ./samples { download }
import ./timetable { Timetable }

test "after each change, agrees with a recorder that moves one byte at a time" (seed: u64) {
  drawn = random_mission(seed, Shape { satellites: 1 })
  lab = each(drawn, as_read(with_outages(drawn, seed)))
  var draft = Timetable(lab), rng = random.new(seed)
  var legs = legs_of(lab, draft, SatelliteId(0))
  var forecast = Forecast(lab.satellites[0], 0, lab.period, legs)
  var cost = forecast.total()
  for _ in 0..12 {
    at = rng.below(lab.passes.size)
    pass = lab.passes[at].span
    contact = download(at, rng.between(pass.start, pass.end - 1), pass.end)
    clashes = draft.clashes(contact.pass, contact.span)
    for other in clashes { draft.remove(other) }
    if clashes.is_empty() { draft.add(contact) }

    for change in draft.changes {
      changed = leg_at(legs, change.contact.span.start)
      if legs[changed].update(lab, draft) { cost = cost.plus(forecast.update(legs, changed)) }
    }

    draft.commit()
    expected = model.history(lab, 0, draft.contacts())
    expect cost.lost == expected.count(:lost)
    expect cost.undelivered == expected.count(:lost) + expected.count(:stored)
    fresh = legs_of(lab, draft, SatelliteId(0))
    expect cost == Forecast(lab.satellites[0], 0, lab.period, fresh).total()
  }
}
