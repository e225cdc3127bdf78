type Second = Int where 0 <= it < 30

data Drawn { start: Second, extra: Second }

fn Drawn.span(self) -> Span { Span.lasting(@start, 1 + @extra / 4) }

fn is_in(spans: [Span], second: Int) -> Bool { spans.any(span => span.start <= second < span.end) }

test "outages that touch, overlap or lie inside one another are joined" {
  listed = [(20, 21), (5, 9), (0, 5), (1, 2), (8, 12)].map(((start, end)) => Span { start, end })
  expect Outages.of(listed).spans == [Span.lasting(0, 12), Span.lasting(20, 1)]
}

test "the working parts of a span have just its seconds that are in no outage" (
  drawn: List<Drawn>,
  a: Second,
  b: Second,
) {
  listed = drawn.map(each => each.span())
  span = Span { start: min(a, b), end: max(a, b) + 1 }
  parts = Outages.of(listed).working_parts(span)
  for at in 1..parts.size { expect parts[at - 1].end < parts[at].start }
  for second in -1..40 {
    expect is_in(parts, second) == (is_in([span], second) and not is_in(listed, second))
  }
}

test "time is counted as it would be a second at a time" (
  drawn: List<Drawn>,
  start: Second,
  wanted: Second,
) {
  listed = drawn.map(each => each.span())
  outages = Outages.of(listed)
  var now: Int = start, lost = 0
  while now - start - lost < wanted {
    lost += Int(is_in(listed, now))
    now += 1
    expect outages.seconds_between(start, now) == lost
  }

  expect outages.after_working(start, wanted) == now
}
