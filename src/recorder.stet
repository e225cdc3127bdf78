// Counts the bytes that enter and leave one satellite's recorder.

pub type ByteCount = Int where it >= 0

pub type Recorder {
  pub readonly capacity: ByteCount,
  pub readonly gathered: ByteCount = 0,
  pub readonly received: ByteCount = 0,
  pub readonly stored: ByteCount = 0,
  pub readonly lost: ByteCount = 0,
}
  // Bytes gathered equal bytes received, still stored or lost.
  claim @gathered == @received + @stored + @lost
  claim @stored <= @capacity

pub fn Recorder.new(capacity: ByteCount) -> Recorder { Recorder { capacity } }

// Passes a stretch of time in which the satellite gathers `inflow` bytes and its link can carry
// `link` bytes, both at a steady rate.
pub fn Recorder.run(edit self, inflow: ByteCount, link: ByteCount) {
  claim @capacity == old @capacity
  claim @gathered == old @gathered + inflow

  // The link carries no more than it can, and only idles if the recorder is empty.
  claim old @received <= @received <= old @received + link
  claim @received == old @received + link or @stored == 0

  // Nothing is lost unless the recorder is full, and no loss is forgotten.
  claim @lost == old @lost or (@lost > old @lost and @stored == @capacity)

  // Nothing is lost that the link had room for.
  claim @lost == old @lost or @received == old @received + link

  available = @stored + inflow
  sent = min(available, link)
  kept = min(available - sent, @capacity)
  @gathered += inflow
  @received += sent
  @stored = kept
  @lost += available - sent - kept
}

fn Recorder.after(self, inflow: ByteCount, link: ByteCount) -> Recorder {
  var next = self
  next.run(inflow, link)
  next
}

// This is why the planner can cross hours of steady rates in one step.
pub proof fn one_step_equals_many(
  recorder: Recorder,
  inflow: ByteCount,
  link: ByteCount,
  seconds: Size,
) {
  require inflow * (seconds + 1) <= Int.max_value(), link * (seconds + 1) <= Int.max_value()
  claim recorder.after(inflow * seconds, link * seconds).after(inflow, link)
    == recorder.after(inflow * (seconds + 1), link * (seconds + 1))
}

test "a recorder fills, overflows and empties" {
  full = Recorder(100).after(130, 10)
  expect (full.received, full.stored, full.lost) == (10, 100, 20)

  emptied = full.after(5, 500)
  expect (emptied.gathered, emptied.received, emptied.stored, emptied.lost) == (135, 115, 0, 20)
}
