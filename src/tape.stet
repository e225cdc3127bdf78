// The order in which a satellite's bytes are recorded, which is also the order in which they're
// sent or overwritten. Within one second, batches are recorded in the order that they're listed.
import ./mission { Batch, Flow }
import ./recorder { ByteCount }
import ./span { Span }

// A time in which the same batches are being gathered. Its flow is the sum of theirs.
pub data Stretch { flow: Flow, sources: List<Source> }
pub data Source { batch: Int, rate: ByteCount }

// Returns stretches that are in order, and cover the period and the second before it.
pub fn stretches_of(batches: [Batch], period: Span) -> List<Stretch> {
  var edges: List<Int> = [period.start - 1, period.end], starting = Map<Int, List<Source>>()
  for at, batch in batches {
    Flow { span, rate } = batch.flow
    if rate == 0 { continue }
    edges.extend([span.start, span.end])
    starting.get_or_insert(span.start, []).push(Source { batch: at, rate })
  }

  edges.sort()
  edges.dedup()

  var stretches = List<Stretch>(), sources = List<Source>()
  for at in 1..edges.size {
    span = Span { start: edges[at - 1], end: edges[at] }
    sources.retain(source => batches[source.batch].flow.span.end > span.start)
    if starting.get(span.start) is some(begun) { sources.extend(begun) }
    sources.sort_by(source => source.batch)
    stretches.push(Stretch {
      flow: Flow { span, rate: sources.sum(source => source.rate) },
      sources,
    })
  }

  stretches
}

// Some of one batch's bytes, and when they were gathered.
pub data Parcel { batch: Int, bytes: ByteCount, gathered: Span }

pub fn Parcel.joined(self, other: Parcel) -> Parcel {
  require @batch == other.batch

  Parcel { batch: @batch, bytes: @bytes + other.bytes, gathered: @gathered.hull(other.gathered) }
}

// The oldest byte that's left is `offset` bytes into the stretch at `current`.
pub type Tape { stretches: [Stretch], current: Int = 0, offset: Int = 0 }

pub fn Tape.new(stretches: [Stretch]) -> Tape { Tape { stretches } }

pub fn Tape.remove_oldest(edit self, bytes: ByteCount) -> List<Parcel> {
  claim result.sum(parcel => parcel.bytes) == bytes

  var parcels = List<Parcel>(), left: ByteCount = bytes
  while left > 0 {
    stretch = @stretches[@current]
    until = min(@offset + left, stretch.flow.bytes())
    for parcel in stretch.parcels_between(@offset, until) {
      parcels.push(parcel)
      left -= parcel.bytes
    }

    @offset = until
    if until == stretch.flow.bytes() {
      @current += 1
      @offset = 0
    }
  }

  parcels
}

// Shares out the bytes between two offsets among the batches that they belong to.
fn Stretch.parcels_between(self, from: Int, until: Int) -> List<Parcel> {
  var parcels = List<Parcel>(), ahead = 0
  for source in @sources {
    first = @share_before(from, source, ahead)
    last = @share_before(until, source, ahead)
    ahead += source.rate
    if first == last { continue }
    start = @flow.span.start
    gathered = Span { start: start + first / source.rate, end: start + last.ceil_div(source.rate) }
    parcels.push(Parcel { batch: source.batch, bytes: last - first, gathered })
  }

  parcels
}

// Counts the source's bytes before an offset. In each second, `ahead` bytes of others come first.
fn Stretch.share_before(self, offset: Int, source: Source, ahead: Int) -> Int {
  offset / @flow.rate * source.rate + (offset % @flow.rate - ahead).clamp(0, source.rate)
}
