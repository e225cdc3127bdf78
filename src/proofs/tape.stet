// Why each stretch has the right rate. A stretch's sources are those left from the one before it,
// and those that begin with it.
part of tape

spec fn is_left(source: Source, batches: [Batch], time: Int) -> Bool {
  0 <= source.batch < batches.size and batches[source.batch].flow.span.end > time
}

// The rate of the sources that haven't ended by a time.
spec fn rate_left(sources: [Source], batches: [Batch], time: Int) -> Int {
  sources.sum(source => if is_left(source, batches, time) { source.rate } else { 0 })
}

// The same, for the batches that start between two other times.
spec fn rate_begun(batches: [Batch], from: Int, until: Int, time: Int) -> Int {
  batches.sum(batch => if from <= batch.flow.span.start < until and batch.flow.span.end > time {
    batch.flow.rate
  } else {
    0
  })
}

spec fn are_begun_at(sources: [Source], batches: [Batch], start: Int) -> Bool {
  every time: Int {
    rate_left(sources, batches, time) == rate_begun(batches, start, start + 1, time)
  }
}

// From now on, the sources account for every batch that has started since `first`.
spec fn are_under_way(sources: [Source], batches: [Batch], first: Int, now: Int) -> Bool {
  every time: Int {
    time < now or rate_left(sources, batches, time) == rate_begun(batches, first, now, time)
  }
}

// No data starts or stops partway through the span.
spec fn is_steady(batches: [Batch], span: Span) -> Bool {
  every batch in batches {
    batch.flow.rate == 0
      or (not span.start < batch.flow.span.start < span.end
        and not span.start < batch.flow.span.end < span.end)
  }
}

proof fn next_stretch(
  batches: [Batch],
  first: Int,
  span: Span,
  before: [Source],
  begun: [Source],
  after: [Source],
) {
  require first <= span.start, every batch in batches { first <= batch.flow.span.start }
  require is_steady(batches, span), are_under_way(before, batches, first, span.start)
  require are_begun_at(begun, batches, span.start)
  require every source in begun { is_left(source, batches, span.start) }
  require is_permutation(
    after,
    before.filter(source => is_left(source, batches, span.start)) + begun,
  )
  claim are_under_way(after, batches, first, span.end)
  claim every second in span.start..span.end {
    after.sum(source => source.rate) == gathered_in(batches, second)
  }

  kept = before.filter(source => is_left(source, batches, span.start))
  prove every time: Int {
    time < span.start or rate_left(kept, batches, time) == rate_left(before, batches, time)
  }

  prove every time: Int {
    rate_begun(batches, first, span.end, time)
      == rate_begun(batches, first, span.start, time)
        + rate_begun(batches, span.start, span.start + 1, time)
  }

  prove after.sum(source => source.rate) == rate_left(after, batches, span.start)
}
