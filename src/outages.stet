// The time in which an antenna is switched off and locked in place.
import ./span { Span, are_separate, includes }

pub type Outages { pub readonly spans: List<Span> }
  claim are_separate(@spans)

// The listed spans may be in any order, and may touch or overlap.
pub fn Outages.of(listed: [Span]) -> Outages {
  var spans = List<Span>()
  for span in listed.sorted_by(each => each.start) {
    if spans.last() is some(last) and span.start <= last.end {
      spans[spans.size - 1] = last.hull(span)
    } else {
      spans.push(span)
    }
  }

  Outages { spans }
}

// Returns the position of the first outage that isn't over by this time.
fn Outages.next_at(self, time: Int) -> Int { @spans.partition_point(outage => outage.end <= time) }

// Returns each unbroken stretch of the span in which the antenna works, in order.
pub fn Outages.working_parts(self, span: Span) -> List<Span> {
  var parts = List<Span>(), from = span.start
  for at in @next_at(span.start)..@spans.size {
    outage = @spans[at]
    if outage.start >= span.end { break }
    if Span.between(from, outage.start) is some(before) { parts.push(before) }
    from = outage.end
  }

  if Span.between(from, span.end) is some(rest) { parts.push(rest) }
  parts
}
