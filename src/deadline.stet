// Whether a draft gets a lot down by its due time. This follows the front of the lot's queue from
// one leg to the next, and only replays a leg if the forecasts' totals leave the answer in doubt.
import ./forecast { Forecast }
import ./leg { Leg, leg_at }
import ./mission { Batch, Flow }
import ./recorder { Recorder }
import ./score { distance_per_lot }
import ./span { Span }
import ./tape { Index }

pub data Deadline {
  batch: Int,
  first_byte: Int,  // a position in the queue, where other lots' bytes may lie before the last one
  last_byte: Int,
  first_leg: Int,
  time: Int,  // the due time, or the period's end if that's sooner
}

pub data Verdict {
  shortfall: Int,  // 0 if the lot is on time, or else about how many more bytes have to be sent
  last_leg: Int,   // no change to a later leg can alter the verdict
}

pub fn Verdict.is_late(self) -> Bool { @shortfall > 0 }

// This falls fastest as a lot gets close, so that the search finishes some lots rather than helping
// them all a little.
pub fn Deadline.distance(self, verdict: Verdict) -> Int {
  share = F64(verdict.shortfall) / F64(@last_byte + 1 - @first_byte)
  ((1.0 + share).ln() * distance_per_lot).to_int() else panic("the log of a count is small")
}

// One priority's bytes, which are those of its tier that aren't in the tier above.
pub data Queue { legs: [Leg], index: read Index, tier: read Forecast, above: read Forecast }

// A lot of no bytes is always on time, so it has no deadline.
pub fn Queue.deadlines(self, batches: [Batch], period: Span) -> List<Deadline> {
  var deadlines = List<Deadline>()
  for at, batch in batches {
    due = batch.due else continue
    Flow { span, rate } = batch.flow
    if rate == 0 { continue }
    deadlines.push(Deadline {
      batch: at,
      first_byte: @index.position_of(at, span.start),
      last_byte: @index.position_of(at, span.end - 1) + rate - 1,
      first_leg: leg_at(@legs, span.start),
      time: min(due, period.end),
    })
  }

  deadlines
}

pub fn Queue.judge(self, deadline: Deadline) -> Verdict {
  for at in deadline.first_leg..@legs.size {
    if @shortfall_in(at, deadline) is some(shortfall) { return Verdict { shortfall, last_leg: at } }
  }

  panic("every deadline has come by the end of the last leg")
}

// Returns none if the lot is still waiting when the leg ends, with time left and nothing lost.
fn Queue.shortfall_in(self, at: Int, deadline: Deadline) -> Int? {
  end = @legs[at].span.end
  front = @index.gathered_by(end) - @stored_before(at + 1)
  may_be_hit = front > deadline.first_byte and @tier.costs[at].lost > @above.costs[at].lost
  if may_be_hit or deadline.time <= end { return @replay(at, deadline) }
  if front > deadline.last_byte { 0 } else { none }
}

fn Queue.stored_before(self, leg: Int) -> Int { @tier.stored[leg] - @above.stored[leg] }

// `front` is the position of the oldest byte that's left in the queue.
data Progress { now: Int, front: Int, tier: Recorder, above: Recorder }

fn Progress.sent(self) -> Int { @tier.received - @above.received }
fn Progress.lost(self) -> Int { @tier.lost - @above.lost }

fn Queue.replay(self, at: Int, deadline: Deadline) -> Int? {
  start = @legs[at].span.start
  var state = Progress {
    now: start,
    front: @index.gathered_by(start) - @stored_before(at),
    tier: @tier.recorder_before(at),
    above: @above.recorder_before(at),
  }

  for link in @legs[at].links {
    while state.now < link.span.end {
      var next = @advanced(state, min(link.span.end, deadline.time), link.rate)

      // While the queue sends and overwrites by turns, only single seconds show which bytes are
      // lost.
      while next.now > state.now + 1
          and next.sent() > state.sent()
          and next.lost() > state.lost()
          and @index.has_any(deadline.batch, state.front, next.front) {
        next = @advanced(state, state.now + (next.now - state.now) / 2, link.rate)
      }

      first_lost = next.front - (next.lost() - state.lost())
      if @index.has_any(deadline.batch, first_lost, next.front) {
        lost_later = @tier.costs[at].lost - next.tier.lost
        return next.front - max(first_lost, deadline.first_byte) + lost_later
      }

      state = next
      waiting = deadline.last_byte + 1 - state.front
      if waiting <= 0 { return 0 }
      if state.now == deadline.time { return waiting + state.above.stored }
    }
  }

  none
}

// Moves on to a time, or to the next change in what's gathered if that comes first.
fn Queue.advanced(self, state: Progress, time: Int, link_rate: Int) -> Progress {
  inflow = @tier.inflow_at(state.now)
  var next = Progress { ..state, now: min(time, inflow.span.end) }
  seconds = next.now - state.now
  next.tier.run(inflow.rate * seconds, link_rate * seconds)
  next.above.run(@above.inflow_at(state.now).rate * seconds, link_rate * seconds)
  next.front += next.sent() - state.sent() + next.lost() - state.lost()
  next
}
