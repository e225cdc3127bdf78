// The time in which an antenna is switched off and locked in place.
import ./span { Span, are_separate, includes }

pub type Outages {
  pub readonly spans: List<Span>,
  totals: List<Int>,  // the seconds in the spans before each position, and then in all of them
}
  claim are_separate(@spans)

// The listed spans may be in any order, and may touch or overlap.
pub fn Outages.of(listed: [Span]) -> Outages {
  var spans = List<Span>()
  for span in listed.sorted_by(each => each.start) {
    if spans.last() is some(last) and span.start <= last.end {
      spans[spans.size - 1] = last.hull(span)
    } else {
      spans.push(span)
    }
  }

  var totals: List<Int> = [0]
  for at, span in spans { totals.push(totals[at] + span.seconds()) }
  Outages { spans, totals }
}

// Counts the seconds from one time until another that are in an outage, one by one.
pub spec fn Outages.count_between(self, start: Int, end: Int) -> Int {
  decreases end - start

  if end <= start { return 0 }
  @count_between(start, end - 1) + Int(includes(@spans, end - 1))
}

// Returns the position of the first outage that isn't over by this time.
fn Outages.next_at(self, time: Int) -> Int { @spans.partition_point(outage => outage.end <= time) }

// Returns each unbroken stretch of the span in which the antenna works, in order.
pub fn Outages.working_parts(self, span: Span) -> List<Span> {
  var parts = List<Span>(), from = span.start
  for at in @next_at(span.start)..@spans.size {
    outage = @spans[at]
    if outage.start >= span.end { break }
    if Span.between(from, outage.start) is some(before) { parts.push(before) }
    from = outage.end
  }

  if Span.between(from, span.end) is some(rest) { parts.push(rest) }
  parts
}

pub fn Outages.seconds_between(self, start: Int, end: Int) -> Int {
  if end <= start { 0 } else { @seconds_before(end) - @seconds_before(start) }
}

fn Outages.seconds_before(self, time: Int) -> Int {
  at = @next_at(time)
  @totals[at] + if at < @spans.size { max(time - @spans[at].start, 0) } else { 0 }
}

// Returns the earliest time by which the antenna has had this many working seconds since `start`.
pub fn Outages.after_working(self, start: Int, seconds: Size) -> Int {
  var end = start + seconds
  for at in @next_at(start)..@spans.size {
    outage = @spans[at]
    from = max(outage.start, start)
    if from >= end { break }
    end += outage.end - from
  }

  end
}
