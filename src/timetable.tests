import random
import ./drawn_missions { Shape, random_mission, with_outages }
import ./sample_files { as_read }
import ./samples { download }

test "time is free exactly when the rules would allow a contact in it" (seed: u64) {
  drawn = random_mission(seed, Shape {})
  lab = each(drawn, as_read(with_outages(drawn, seed)))
  var draft = Timetable(lab), rng = random.new(seed)
  for _ in 0..60 {
    at = rng.below(lab.passes.size)
    pass = lab.passes[at].span
    start = rng.between(pass.start, pass.end - 1)
    contact = download(at, start, rng.between(start + 1, pass.end))
    is_allowed =
      schedule.is_valid(lab, (draft.contacts() + [contact]).sorted_by(each => each.span.start))
    expect draft.clashes(contact.pass, contact.span).is_empty() == is_allowed
    expect draft.free_spans(contact.pass, pass).any(free => free.contains(contact.span))
      == is_allowed
    if is_allowed { draft.add(contact) }
  }
}

test "undo goes back to the last commit" {
  lab = samples.mission_of(
    [0],
    [samples.satellite(0, [])],
    [samples.pass_of(0, 0, [samples.flow(0, 9, 1)])],
  )
  var draft = Timetable(lab)
  draft.add(download(0, 5, 9))
  draft.add(download(0, 0, 2))
  draft.commit()
  draft.remove(download(0, 0, 2))
  draft.add(download(0, 1, 4))
  expect draft.contacts() == [download(0, 1, 4), download(0, 5, 9)]
  draft.undo()
  expect draft.contacts() == [download(0, 0, 2), download(0, 5, 9)]
}
