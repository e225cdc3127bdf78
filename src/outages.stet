// The time in which an antenna is switched off and locked in place.
import ./span { Span, are_separate, includes }

pub type Outages {
  pub readonly spans: List<Span>,
  totals: List<Int>,  // the seconds in the spans before each position, and then in all of them
}
  claim are_separate(@spans)
  claim @totals.size == @spans.size + 1
    and every at, span in @spans { @totals[at + 1] == @totals[at] + span.end - span.start }

// The listed spans may be in any order, and may touch or overlap.
pub fn Outages.of(listed: [Span]) -> Outages {
  claim every second: Int { includes(result.spans, second) == includes(listed, second) }

  sorted = listed.sorted_by(span => span.start)
  var spans = List<Span>()
  for at, span in sorted {
    invariant every joined in spans {
      every i in at..sorted.size { joined.start <= sorted[i].start }
    }

    invariant every second: Int { includes(spans, second) == includes(sorted[..at], second) }

    if spans.last() is some(last) and span.start <= last.end {
      spans[spans.size - 1] = last.hull(span)
    } else {
      spans.push(span)
    }
  }

  var totals: List<Int> = [0]
  for at, span in spans { totals.push(totals[at] + span.seconds()) }
  Outages { spans, totals }
}

// Counts the seconds from one time until another that are in an outage, one by one.
pub spec fn Outages.count_between(self, start: Int, end: Int) -> Int {
  decreases end - start
  claim 0 <= result <= max(end - start, 0)

  if end <= start { return 0 }
  @count_between(start, end - 1) + Int(includes(@spans, end - 1))
}

// Returns the position of the first outage that isn't over by this time.
fn Outages.next_at(self, time: Int) -> Int { @spans.partition_point(outage => outage.end <= time) }

// Returns each unbroken stretch of the span in which the antenna works, in order.
pub fn Outages.working_parts(self, span: Span) -> List<Span> {
  claim are_separate(result)
  claim every second: Int {
    includes(result, second) == (span.start <= second < span.end and not includes(@spans, second))
  }

  var parts = List<Span>(), from = span.start
  for at in @next_at(span.start)..@spans.size {
    outage = @spans[at]
    if outage.start >= span.end { break }
    if Span.between(from, outage.start) is some(before) { parts.push(before) }
    from = outage.end
  }

  if Span.between(from, span.end) is some(rest) { parts.push(rest) }
  parts
}

pub fn Outages.seconds_between(self, start: Int, end: Int) -> Int {
  claim result == @count_between(start, end)

  proof totals_give_counts(self, start, end)
  if end <= start { 0 } else { @seconds_before(end) - @seconds_before(start) }
}

fn Outages.seconds_before(self, time: Int) -> Int {
  claim result == @total_by(time)

  at = @next_at(time)
  @totals[at] + if at < @spans.size { max(time - @spans[at].start, 0) } else { 0 }
}

// Returns the earliest time by which the antenna has had this many working seconds since `start`.
pub fn Outages.after_working(self, start: Int, seconds: Size) -> Int {
  claim result - start - @count_between(start, result) == seconds
  claim every sooner in start..result { sooner - start - @count_between(start, sooner) < seconds }

  prove every time: Int {
    time < start or @count_between(start, time) == @total_by(time) - @total_by(start)
  }

  var end = start + seconds
  for at in @next_at(start)..@spans.size {
    // `end` has been put off by just the outages that are behind it.
    invariant end == start + seconds + max(@totals[at] - @total_by(start), 0)
    invariant every i in 0..at { @spans[i].end <= start or @spans[i].end < end }

    outage = @spans[at]
    from = max(outage.start, start)
    if from >= end { break }
    end += outage.end - from
  }

  end
}

spec fn Outages.total_by(self, time: Int) -> Int {
  at = @spans.find_where(outage => time < outage.end) else return @totals[@spans.size]
  @totals[at] + max(time - @spans[at].start, 0)
}

proof fn totals_give_counts(outages: Outages, start: Int, end: Int) {
  decreases end - start
  claim end < start
    or outages.count_between(start, end) == outages.total_by(end) - outages.total_by(start)

  if start < end { totals_give_counts(outages, start, end - 1) }
}

pub proof fn counts_add_up(outages: Outages, start: Int, middle: Int, end: Int) {
  require start <= middle <= end
  decreases end - middle
  claim outages.count_between(start, end)
    == outages.count_between(start, middle) + outages.count_between(middle, end)

  if middle < end { counts_add_up(outages, start, middle, end - 1) }
}

pub proof fn none_are_counted(outages: Outages, clear: Span, start: Int, end: Int) {
  require every outage in outages.spans { not outage.overlaps(clear) }
  require clear.start <= start, end <= clear.end
  decreases end - start
  claim outages.count_between(start, end) == 0

  if start < end { none_are_counted(outages, clear, start, end - 1) }
}
