import random
import ./model
import ./samples { Shape, download, random_mission }

fn Forecast.total(self) -> Cost {
  var total = Cost {}
  for cost in @costs { total = total.plus(cost) }
  total
}

test "after each change, agrees with a recorder that moves one byte at a time" (seed: u64) {
  lab = random_mission(seed, Shape { satellites: 1 })
  var draft = Timetable(lab), rng = random.new(seed)
  var forecast = Forecast(lab, draft, SatelliteId(0))
  var cost = forecast.total()
  for _ in 0..12 {
    at = rng.below(lab.passes.size)
    pass = lab.passes[at].span
    contact = download(at, rng.between(pass.start, pass.end - 1), pass.end)
    clashes = draft.clashes(contact.pass, contact.span)
    for other in clashes { draft.remove(other) }
    if clashes.is_empty() { draft.add(contact) }

    for change in draft.changes {
      cost = cost.plus(forecast.update(lab, draft, change.contact.pass))
    }

    draft.commit()
    expected = model.history(lab, 0, draft.contacts())
    expect cost.lost == expected.count(:lost)
    expect cost.undelivered == expected.count(:lost) + expected.count(:stored)
    expect cost == Forecast(lab, draft, SatelliteId(0)).total()
  }
}

test "one lost byte outweighs any number that are late" {
  expect Cost { undelivered: 1_000_000, delay: 1_000_000 } < Cost { lost: 1 }
}
