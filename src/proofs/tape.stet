// Why each stretch has the right rate. A stretch's sources are those left from the one before it,
// and those that begin with it.
part of tape

spec fn is_left(source: Source, lots: [Lot], time: Int) -> Bool {
  0 <= source.lot < lots.size and lots[source.lot].flow.span.end > time
}

// The rate of the sources that haven't ended by a time.
spec fn rate_left(sources: [Source], lots: [Lot], time: Int) -> Int {
  sources.sum(source => if is_left(source, lots, time) { source.rate } else { 0 })
}

// The same, for the lots that start between two other times.
spec fn rate_begun(lots: [Lot], from: Int, until: Int, time: Int) -> Int {
  lots.sum(lot => if from <= lot.flow.span.start < until and lot.flow.span.end > time {
    lot.flow.rate
  } else {
    0
  })
}

spec fn are_begun_at(sources: [Source], lots: [Lot], start: Int) -> Bool {
  every time: Int {
    rate_left(sources, lots, time) == rate_begun(lots, start, start + 1, time)
  }
}

// From now on, the sources account for every lot that has started since `first`.
spec fn are_under_way(sources: [Source], lots: [Lot], first: Int, now: Int) -> Bool {
  every time: Int {
    time < now or rate_left(sources, lots, time) == rate_begun(lots, first, now, time)
  }
}

// No data starts or stops partway through the span.
spec fn is_steady(lots: [Lot], span: Span) -> Bool {
  every lot in lots {
    lot.flow.rate == 0
      or (not span.start < lot.flow.span.start < span.end
        and not span.start < lot.flow.span.end < span.end)
  }
}

proof fn next_stretch(
  lots: [Lot],
  first: Int,
  span: Span,
  before: [Source],
  begun: [Source],
  after: [Source],
) {
  require first <= span.start, every lot in lots { first <= lot.flow.span.start }
  require is_steady(lots, span), are_under_way(before, lots, first, span.start)
  require are_begun_at(begun, lots, span.start)
  require every source in begun { is_left(source, lots, span.start) }
  require is_permutation(after, before.filter(source => is_left(source, lots, span.start)) + begun)
  claim are_under_way(after, lots, first, span.end)
  claim every second in span.start..span.end {
    after.sum(source => source.rate) == gathered_in(lots, second)
  }

  kept = before.filter(source => is_left(source, lots, span.start))
  prove every time: Int {
    time < span.start or rate_left(kept, lots, time) == rate_left(before, lots, time)
  }

  prove every time: Int {
    rate_begun(lots, first, span.end, time)
      == rate_begun(lots, first, span.start, time)
        + rate_begun(lots, span.start, span.start + 1, time)
  }

  prove after.sum(source => source.rate) == rate_left(after, lots, span.start)
}
