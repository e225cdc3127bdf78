// Which bytes are on a recorder. Each priority has its own queue, whose oldest bytes leave first.
import ./mission { Lot, only_priorities, priority_count }
import ./recorder { ByteCount }
import ./span { Span }
import ./tape { Piece, Tape, stretches_of }

// An amount for each priority, from 0 up.
pub type ByPriority = [ByteCount; priority_count]

pub type Queues { tapes: List<Tape>, stored: ByPriority = [0; priority_count] }

pub fn Queues.new(lots: [Lot], period: Span) -> Queues {
  tapes = List.filled_by(
    priority_count,
    priority => Tape(stretches_of(only_priorities(lots, priority, priority), period)),
  )
  Queues { tapes }
}

pub fn Queues.gather(edit self, rates: ByPriority, seconds: Size) {
  for priority, rate in rates { @stored[priority] += rate * seconds }
}

pub fn Queues.send(edit self, bytes: ByteCount) -> List<Piece> {
  claim result.sum(piece => piece.parcel.bytes) == bytes

  // No byte is sent while one of a higher priority is held.
  claim every low in 0..priority_count {
    every high in low + 1..priority_count {
      @stored[low] == (old @stored)[low] or @stored[high] == 0
    }
  }

  var pieces = List<Piece>(), removed = 0, priority = priority_count
  while removed < bytes {
    invariant every high in priority..priority_count {
      @stored[high] == 0 or (high == priority and removed == bytes)
    }

    priority -= 1
    @drain(priority, bytes, edit removed, edit pieces)
  }

  pieces
}

pub fn Queues.overwrite(edit self, bytes: ByteCount) -> List<Piece> {
  claim result.sum(piece => piece.parcel.bytes) == bytes

  // No byte is overwritten while one of a lower priority is kept.
  claim every low in 0..priority_count {
    every high in low + 1..priority_count {
      @stored[high] == (old @stored)[high] or @stored[low] == 0
    }
  }

  var pieces = List<Piece>(), removed = 0, priority = 0
  while removed < bytes {
    invariant every low in 0..priority {
      @stored[low] == 0 or (low == priority - 1 and removed == bytes)
    }

    @drain(priority, bytes, edit removed, edit pieces)
    priority += 1
  }

  pieces
}

// Takes from one queue until it's empty, or `wanted` bytes have been removed in all.
fn Queues.drain(
  edit self,
  priority: Int,
  wanted: Int,
  edit removed: Int,
  edit pieces: List<Piece>,
) {
  bytes = min(wanted - removed, @stored[priority])
  if bytes == 0 { return }
  for piece in @tapes[priority].remove_oldest(bytes) {
    pieces.push(Piece { ..piece, first: removed + piece.first, last: removed + piece.last })
  }

  @stored[priority] -= bytes
  removed += bytes
}
