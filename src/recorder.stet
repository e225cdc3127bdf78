// Counts the bytes that enter and leave one satellite's recorder.

pub type ByteCount = Int where it >= 0

pub type Recorder {
  pub readonly capacity: ByteCount,
  pub readonly gathered: ByteCount = 0,
  pub readonly received: ByteCount = 0,
  pub readonly stored: ByteCount = 0,
  pub readonly lost: ByteCount = 0,
}
  // Bytes gathered equal bytes received, still stored or lost.
  claim @gathered == @received + @stored + @lost
  claim @stored <= @capacity

pub fn Recorder.new(capacity: ByteCount) -> Recorder { Recorder { capacity } }

// Passes a stretch of time in which the satellite gathers `inflow` bytes and its link can carry
// `link` bytes, both at a steady rate.
pub fn Recorder.run(edit self, inflow: ByteCount, link: ByteCount) {
  claim @capacity == old @capacity
  claim @gathered == old @gathered + inflow

  // The link carries no more than it can, and only idles if the recorder is empty.
  claim old @received <= @received <= old @received + link
  claim @received == old @received + link or @stored == 0

  // Nothing is lost unless the recorder is full, and no loss is forgotten.
  claim @lost == old @lost or (@lost > old @lost and @stored == @capacity)

  // Nothing is lost that the link had room for.
  claim @lost == old @lost or @received == old @received + link

  available = @stored + inflow
  sent = min(available, link)
  kept = min(available - sent, @capacity)
  @gathered += inflow
  @received += sent
  @stored = kept
  @lost += available - sent - kept
}

test "a recorder fills, overflows and empties" {
  var recorder = Recorder(100)
  recorder.run(130, 10)
  expect (recorder.received, recorder.stored, recorder.lost) == (10, 100, 20)

  recorder.run(5, 500)
  expect (recorder.gathered, recorder.received, recorder.stored, recorder.lost) == (135, 115, 0, 20)
}
