// Stretches of time, in whole seconds since 1970.

// A span includes its start and not its end, so two that meet don't overlap.
pub data Span { start: Int, end: Int } where start < end

// Returns none if there's no time between the two.
pub fn Span.between(start: Int, end: Int) -> Span? {
  if start < end { Span { start, end } } else { none }
}

pub fn Span.lasting(start: Int, seconds: Int) -> Span { Span { start, end: start + seconds } }

pub fn Span.seconds(self) -> Int { @end - @start }

pub fn Span.contains(self, other: Span) -> Bool { @start <= other.start and other.end <= @end }

pub fn Span.overlaps(self, other: Span) -> Bool { @start < other.end and other.start < @end }

pub fn Span.intersection(self, other: Span) -> Span? {
  Span.between(max(@start, other.start), min(@end, other.end))
}

pub fn Span.widened(self, margin: Int) -> Span {
  Span { start: @start - margin, end: @end + margin }
}

// The shortest span that contains both.
pub fn Span.hull(self, other: Span) -> Span {
  Span { start: min(@start, other.start), end: max(@end, other.end) }
}

pub spec fn includes(spans: [Span], second: Int) -> Bool {
  any span in spans { span.start <= second < span.end }
}

// The spans are in order, with time between them.
pub spec fn are_separate(spans: [Span]) -> Bool {
  every i in 0..spans.size {
    every j in i + 1..spans.size { spans[i].end < spans[j].start }
  }
}

pub proof fn unbroken_time_is_in_one(spans: [Span], time: Span) {
  require are_separate(spans), every second in time.start..time.end { includes(spans, second) }
  claim any span in spans { span.contains(time) }

  if spans.first_where(span => span.start <= time.start < span.end) is some(span) {
    prove not includes(spans, span.end)
  }
}

test "spans that only meet don't overlap" {
  first = Span.lasting(0, 10)
  expect not first.overlaps(Span.lasting(10, 5))
  expect first.intersection(Span.lasting(10, 5)) is none
  expect first.overlaps(Span.lasting(9, 5))
  expect first.intersection(Span.lasting(9, 5)) == Span.lasting(9, 1)
  expect first.contains(first) and not first.contains(Span.lasting(1, 10))
}
