// The order in which a satellite's bytes are recorded, which is also the order in which those of
// one priority are sent or overwritten. Within one second, lots are recorded in the order that
// they're listed.
part proofs/tape

import ./mission { Flow, Lot }
import ./recorder { ByteCount }
import ./recording { gathered_in }
import ./span { Span }

// A time in which the same lots are being gathered. Its flow is the sum of theirs.
pub data Stretch { flow: Flow, sources: List<Source> }
pub data Source { lot: Int, rate: ByteCount }

// The stretches follow one another with no gap, and each has the rate of every one of its seconds.
pub spec fn are_stretches_of(stretches: [Stretch], lots: [Lot]) -> Bool {
  (every at in 1..stretches.size {
    stretches[at].flow.span.start == stretches[at - 1].flow.span.end
  }) and every stretch in stretches { has_true_rate(stretch.flow, lots) }
}

pub spec fn has_true_rate(flow: Flow, lots: [Lot]) -> Bool {
  every second in flow.span.start..flow.span.end { flow.rate == gathered_in(lots, second) }
}

// Returns stretches that are in order, and cover the period and the second before it.
pub fn stretches_of(lots: [Lot], period: Span) -> List<Stretch> {
  require every lot in lots {
    period.start - 1 <= lot.flow.span.start and lot.flow.span.end <= period.end
  }

  claim result.size > 0 and result[0].flow.span.start == period.start - 1
  claim are_stretches_of(result, lots)

  edges = edges_of(lots, period)
  starting = sources_by_start(lots)
  var stretches = List<Stretch>(), sources = List<Source>()
  for at in 1..edges.size {
    invariant stretches.size == at - 1
    invariant every i in 0..stretches.size {
      stretches[i].flow.span.start == edges[i] and stretches[i].flow.span.end == edges[i + 1]
    }

    invariant are_under_way(sources, lots, period.start - 1, edges[at - 1])

    span = Span { start: edges[at - 1], end: edges[at] }
    spec before = sources
    sources.retain(source => lots[source.lot].flow.span.end > span.start)
    if starting.get(span.start) is some(begun) { sources.extend(begun) }
    sources.sort_by(source => source.lot)
    proof next_stretch(
      lots,
      period.start - 1,
      span,
      before,
      starting.get(span.start) else [],
      sources,
    )
    stretches.push(Stretch {
      flow: Flow { span, rate: sources.sum(source => source.rate) },
      sources,
    })
  }

  stretches
}

// Returns the times at which the rate may change, in order.
fn edges_of(lots: [Lot], period: Span) -> List<Int> {
  claim every i in 0..result.size {
    every j in i + 1..result.size { result[i] < result[j] }
  }

  claim result.has(period.start - 1) and result.has(period.end)
  claim every lot in lots {
    lot.flow.rate == 0 or (result.has(lot.flow.span.start) and result.has(lot.flow.span.end))
  }

  claim if every lot in lots { period.start - 1 <= lot.flow.span.start } {
    every edge in result { edge >= period.start - 1 }
  }

  var edges: List<Int> = [period.start - 1, period.end]
  for lot in lots {
    if lot.flow.rate > 0 { edges.extend([lot.flow.span.start, lot.flow.span.end]) }
  }

  edges.sort()
  edges.dedup()
  edges
}

fn sources_by_start(lots: [Lot]) -> Map<Int, List<Source>> {
  claim every start: Int { are_begun_at(result.get(start) else [], lots, start) }
  claim every start, sources in result {
    every source in sources { is_left(source, lots, start) }
  }

  var starting = Map<Int, List<Source>>()
  for at, lot in lots {
    invariant every start: Int {
      every time: Int {
        rate_left(starting.get(start) else [], lots, time)
          == rate_begun(lots[..at], start, start + 1, time)
      }
    }

    Flow { span, rate } = lot.flow
    if rate > 0 {
      starting.get_or_insert(span.start, []).push(Source { lot: at, rate })
    }
  }

  starting
}

// Some of one lot's bytes, and when they were gathered.
pub data Parcel { lot: Int, bytes: ByteCount, gathered: Span }

pub fn Parcel.joined(self, other: Parcel) -> Parcel {
  require @lot == other.lot

  Parcel { lot: @lot, bytes: @bytes + other.bytes, gathered: @gathered.hull(other.gathered) }
}

// The oldest byte that's left is `offset` bytes into the stretch at `current`.
pub type Tape { stretches: List<Stretch>, current: Int = 0, offset: Int = 0 }

pub fn Tape.new(take stretches: List<Stretch>) -> Tape { Tape { stretches } }

// A parcel that's removed from the tape, with the positions of its first byte and its last among
// all that are removed with it. Other lots' bytes may lie between the two.
pub data Piece { parcel: Parcel, first: Int, last: Int }

pub fn Tape.remove_oldest(edit self, bytes: ByteCount) -> List<Piece> {
  claim result.sum(piece => piece.parcel.bytes) == bytes

  var pieces = List<Piece>(), left: ByteCount = bytes
  while left > 0 {
    stretch = @stretches[@current]
    until = min(@offset + left, stretch.flow.bytes())
    for piece in stretch.pieces_between(@offset, until, removed: bytes - left) {
      pieces.push(piece)
      left -= piece.parcel.bytes
    }

    @offset = until
    if until == stretch.flow.bytes() {
      @current += 1
      @offset = 0
    }
  }

  pieces
}

// Shares out the bytes between two offsets among the lots that they belong to. They come after
// `removed` bytes of earlier stretches.
fn Stretch.pieces_between(self, from: Int, until: Int, removed: Int) -> List<Piece> {
  var pieces = List<Piece>(), ahead = 0
  for source in @sources {
    first = @share_before(from, source, ahead)
    end = @share_before(until, source, ahead)
    if first < end {
      start = @flow.span.start
      gathered = Span { start: start + first / source.rate, end: start + end.ceil_div(source.rate) }
      pieces.push(Piece {
        parcel: Parcel { lot: source.lot, bytes: end - first, gathered },
        first: removed + @offset_of(first, source, ahead) - from,
        last: removed + @offset_of(end - 1, source, ahead) - from,
      })
    }

    ahead += source.rate
  }

  pieces
}

// Counts the source's bytes before an offset. In each second, `ahead` bytes of others come first.
fn Stretch.share_before(self, offset: Int, source: Source, ahead: Int) -> Int {
  offset / @flow.rate * source.rate + (offset % @flow.rate - ahead).clamp(0, source.rate)
}

// Returns the offset of the byte that has `share` of its source's bytes before it.
fn Stretch.offset_of(self, share: Int, source: Source, ahead: Int) -> Int {
  share / source.rate * @flow.rate + ahead + share % source.rate
}

// Finds bytes by their positions, which count from the first byte that's ever recorded.
pub type Index { stretches: List<Stretch>, starts: List<Int> }

pub fn Index.new(take stretches: List<Stretch>) -> Index {
  var starts = List<Int>(), position = 0
  for stretch in stretches {
    starts.push(position)
    position += stretch.flow.bytes()
  }

  Index { stretches, starts }
}

pub fn Index.gathered_by(self, time: Int) -> Int {
  at = @stretch_at(time)
  flow = @stretches[at].flow
  @starts[at] + flow.rate * (time - flow.span.start)
}

// Returns the position of the first byte that a lot gathers in one of its seconds.
pub fn Index.position_of(self, lot: Int, second: Int) -> Int {
  sources = @stretches[@stretch_at(second)].sources
  @gathered_by(second) + sources.sum(source => if source.lot < lot { source.rate } else { 0 })
}

// Tests whether any of the bytes between two positions belong to a lot.
pub fn Index.has_any(self, lot: Int, from: Int, until: Int) -> Bool {
  if from == until { return false }
  for at in @starts.partition_point(start => start <= from) - 1..@starts.size {
    start = @starts[at]
    if start >= until { break }
    stretch = @stretches[at]
    if stretch.has_any(lot, max(from - start, 0), min(until - start, stretch.flow.bytes())) {
      return true
    }
  }

  false
}

fn Index.stretch_at(self, time: Int) -> Int {
  @stretches.partition_point(stretch => stretch.flow.span.start <= time) - 1
}

fn Stretch.has_any(self, lot: Int, from: Int, until: Int) -> Bool {
  at = @sources.find_where(source => source.lot == lot) else return false
  ahead = @sources[..at].sum(source => source.rate)
  @share_before(from, @sources[at], ahead) < @share_before(until, @sources[at], ahead)
}
