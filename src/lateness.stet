// Whether a draft gets a lot down by its due time. This follows the front of the lot's queue from
// one leg to the next, and only replays a leg if the forecasts' totals leave the answer in doubt.
// All the lots that are in doubt share that replay.
import ./forecast { Forecast }
import ./leg { Leg, leg_at }
import ./mission { Flow, Lot }
import ./recorder { Recorder }
import ./score { distance_per_lot }
import ./span { Span }
import ./tape { Index }

// A lot that has a due time, and where its bytes are in the queue.
pub data DueLot {
  id: Int,          // its position among the satellite's lots
  first_byte: Int,  // a position in the queue, where other lots' bytes may lie before the last one
  last_byte: Int,
  first_leg: Int,
  due: Int,  // its due time, or the period's end if that's sooner
}

pub data Verdict {
  shortfall: Int,  // 0 if the lot is on time, or else about how many more bytes have to be sent
  last_leg: Int,   // no change to a later leg can alter the verdict
}

pub fn Verdict.is_late(self) -> Bool { @shortfall > 0 }

// This falls fastest as a lot gets close, so that the search finishes some lots rather than helping
// them all a little.
pub fn DueLot.distance(self, verdict: Verdict) -> Int {
  share = F64(verdict.shortfall) / F64(@last_byte + 1 - @first_byte)
  ((1.0 + share).ln() * distance_per_lot).to_int() else panic("the log of a count is small")
}

// One priority's bytes, which are those of its tier that aren't in the tier above. They wait in a
// queue of their own.
pub data Layer { legs: [Leg], index: read Index, tier: read Forecast, above: read Forecast }

// A lot of no bytes is always on time, so it's left out.
pub fn Layer.due_lots(self, lots: [Lot], period: Span) -> List<DueLot> {
  var due_lots = List<DueLot>()
  for at, lot in lots {
    due = lot.due else continue
    Flow { span, rate } = lot.flow
    if rate == 0 { continue }
    due_lots.push(DueLot {
      id: at,
      first_byte: @index.position_of(at, span.start),
      last_byte: @index.position_of(at, span.end - 1) + rate - 1,
      first_leg: leg_at(@legs, span.start),
      due: min(due, period.end),
    })
  }

  due_lots
}

// What a layer does in one leg. Its front is the position of the oldest byte that's left in it.
pub type LegSummary {
  is_known: Bool = false,  // the rest is only worked out when a lot needs it
  idle_until: Int = 0,     // nothing is sent before this time
  end: Int = 0,
  first_front: Int = 0,
  last_front: Int = 0,
  has_loss: Bool = false,
  steps: List<Step> = [],  // empty until a lot needs the leg replayed
}

pub fn LegSummary.new() -> LegSummary { LegSummary {} }

// Call this when the leg changes, or what's stored at its start does.
pub fn LegSummary.forget(edit self) { @is_known = false }

fn Layer.work_out(self, at: Int, edit summary: LegSummary) {
  leg = @legs[at]
  summary.idle_until = if leg.links[0].rate == 0 { leg.links[0].span.end } else { leg.span.start }
  summary.end = leg.span.end
  summary.first_front = @index.gathered_by(leg.span.start) - @stored_before(at)
  summary.last_front = @index.gathered_by(leg.span.end) - @stored_before(at + 1)
  summary.has_loss = @tier.costs[at].lost > @above.costs[at].lost
  summary.steps.clear()
  summary.is_known = true
}

fn Layer.stored_before(self, leg: Int) -> Int { @tier.stored[leg] - @above.stored[leg] }

// The caller has to know that no leg before `first_leg` gives the verdict.
pub fn Layer.judge(self, lot: DueLot, first_leg: Int, edit summaries: [LegSummary]) -> Verdict {
  for at in max(first_leg, lot.first_leg)..summaries.size {
    if @shortfall_in(at, lot, edit summaries[at]) is some(shortfall) {
      return Verdict { shortfall, last_leg: at }
    }
  }

  panic("every lot is due by the end of the last leg")
}

// Returns none if the lot is still waiting when the leg ends, with time left and nothing lost.
inline fn Layer.shortfall_in(self, at: Int, lot: DueLot, edit summary: LegSummary) -> Int? {
  if not summary.is_known { @work_out(at, edit summary) }
  may_be_hit = summary.has_loss and summary.last_front > lot.first_byte
  if not may_be_hit and lot.due > summary.end {
    return if summary.last_front > lot.last_byte { 0 } else { none }
  }

  if not may_be_hit and lot.due <= summary.idle_until {
    return lot.last_byte + 1 - summary.first_front + @above.stored[at]
  }

  if summary.steps.is_empty() { @replay(at, edit summary) }
  @follow(at, lot, summary.steps)
}

data Progress { now: Int, front: Int, tier: Recorder, above: Recorder }

fn Progress.sent(self) -> Int { @tier.received - @above.received }
fn Progress.lost(self) -> Int { @tier.lost - @above.lost }

// A time with no link, or in which neither the link nor what's gathered changes.
data Step { start: Progress, end: Progress, link_rate: Int }

fn Layer.replay(self, at: Int, edit summary: LegSummary) {
  var state = Progress {
    now: @legs[at].span.start,
    front: summary.first_front,
    tier: @tier.recorder_before(at),
    above: @above.recorder_before(at),
  }

  for link in @legs[at].links {
    while state.now < link.span.end {
      var until = link.span.end
      if link.rate > 0 { until = min(until, @tier.inflow_at(state.now).span.end) }
      next = @advanced(state, until, link.rate)
      summary.steps.push(Step { start: state, end: next, link_rate: link.rate })
      state = next
    }
  }
}

// Follows a lot through a leg, from the step in which it reaches the front or falls due.
fn Layer.follow(self, at: Int, lot: DueLot, steps: [Step]) -> Int? {
  first = steps.partition_point(step => step.end.front <= lot.first_byte and step.end.now < lot.due)
  for step in steps[first..] {
    var state = step.start
    while state.now < step.end.now {
      var next = step.end
      if lot.due < next.now { next = @advanced(state, lot.due, step.link_rate) }

      // While the queue sends and overwrites by turns, only single seconds show which bytes are
      // lost.
      while next.now > state.now + 1
          and next.sent() > state.sent()
          and next.lost() > state.lost()
          and @has_any(lot, state.front, next.front) {
        next = @advanced(state, state.now + (next.now - state.now) / 2, step.link_rate)
      }

      first_lost = next.front - (next.lost() - state.lost())
      if @has_any(lot, first_lost, next.front) {
        lost_later = @tier.costs[at].lost - next.tier.lost
        return next.front - max(first_lost, lot.first_byte) + lost_later
      }

      state = next
      waiting = lot.last_byte + 1 - state.front
      if waiting <= 0 { return 0 }
      if state.now == lot.due { return waiting + state.above.stored }
    }
  }

  none
}

// One long wait may overwrite very many lots, so this only looks at where the lot's own bytes are.
fn Layer.has_any(self, lot: DueLot, from: Int, until: Int) -> Bool {
  (first, end) = (max(from, lot.first_byte), min(until, lot.last_byte + 1))
  first < end and @index.has_any(lot.id, first, end)
}

// Moves on to a time in the same step.
fn Layer.advanced(self, state: Progress, time: Int, link_rate: Int) -> Progress {
  var next = Progress { ..state, now: time }
  span = Span { start: state.now, end: time }
  next.tier.run(@tier.gathered_in(span), link_rate * span.seconds())
  next.above.run(@above.gathered_in(span), link_rate * span.seconds())
  next.front += next.sent() - state.sent() + next.lost() - state.lost()
  next
}
