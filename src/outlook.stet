// What a draft does to each priority of one satellite's data, for the search to compare drafts by.
//
// Lower priorities never get in the way of higher ones. So a tier, which is one priority with all
// those above it, fares as if it had the recorder to itself, and a plain forecast covers it. What
// happens to one priority is the difference between two tiers.
import ./deadline { Deadline, Queue, Verdict }
import ./forecast { Cost, Forecast }
import ./leg { Leg, leg_at, legs_of }
import ./mission {
  Mission, PassId, Priority, Satellite, SatelliteId, only_priorities, priorities_of, priority_count,
}
import ./score { Score }
import ./tape { Index, stretches_of }
import ./timetable { Timetable }

// The index only has the bytes of the tier's lowest priority.
data Tier { priority: Priority, forecast: Forecast, index: Index }

data Watch { tier: Int, deadline: Deadline, verdict: Verdict }

pub type Outlook {
  lowest: Priority,
  legs: List<Leg>,
  no_data: Forecast,       // what's above the first tier
  tiers: List<Tier> = [],  // from the highest priority down
  watches: List<Watch> = [],
  pub counts_distance: Bool = true,
}

// It covers the data of the `lowest` priority and above, and only that priority's distances.
pub fn Outlook.new(lab: Mission, draft: Timetable, id: SatelliteId, lowest: Priority) -> Outlook {
  Outlook.over(lab, lab.satellites[id], legs_of(lab, draft, id), lowest)
}

// Stops counting the lots that no draft could get down on time, so that they don't draw antenna
// time away from those that have a chance.
pub fn Outlook.drop_hopeless(edit self, lab: Mission, id: SatelliteId) {
  if @watches.is_empty() { return }
  best = Outlook.over(lab, lab.satellites[id], @legs.map(leg => leg.at_best(lab)), @lowest)
  for at, watch in reverse best.watches {
    if watch.verdict.is_late() { _ = @watches.swap_remove(at) }
  }
}

fn Outlook.over(lab: Mission, satellite: Satellite, legs: [Leg], lowest: Priority) -> Outlook {
  no_data = Forecast(satellite, priority_count, lab.period, legs)
  var outlook = Outlook { lowest, legs, no_data }
  for tier, priority in priorities_of(satellite.batches) {
    if priority < lowest { break }
    batches = only_priorities(satellite.batches, priority, priority)
    outlook.tiers.push(Tier {
      priority,
      forecast: Forecast(satellite, priority, lab.period, legs),
      index: Index(stretches_of(batches, lab.period)),
    })

    for deadline in outlook.queue(tier).deadlines(batches, lab.period) {
      outlook.watches.push(Watch { tier, deadline, verdict: outlook.queue(tier).judge(deadline) })
    }
  }

  outlook
}

fn Outlook.queue(self, at: Int) -> Queue {
  above = if at == 0 { @no_data } else { @tiers[at - 1].forecast }
  Queue { legs: @legs, index: @tiers[at].index, tier: @tiers[at].forecast, above }
}

pub fn Outlook.bytes_per_visit(self) -> Int { @tiers.last()?.forecast.bytes_per_visit else 0 }

pub fn Outlook.add_to(self, edit total: Score) {
  var above = Cost {}
  for tier in @tiers {
    cost = tier.forecast.total()
    add_cost(edit total, tier.priority, cost.minus(above))
    above = cost
  }

  for watch in @watches { @add_watch(edit total, watch, times: 1) }
}

fn Outlook.add_watch(self, edit total: Score, watch: Watch, times: Int) {
  if not watch.verdict.is_late() { return }
  priority = @tiers[watch.tier].priority
  total.add(:late, priority, times)
  if priority == @lowest and @counts_distance {
    total.distance += times * watch.deadline.distance(watch.verdict)
  }
}

// Takes in a change to the contacts on one of this satellite's passes, and adds to `rise`.
pub fn Outlook.update(edit self, lab: Mission, draft: Timetable, pass: PassId, edit rise: Score) {
  changed = leg_at(@legs, pass.span.start)
  if not @legs[changed].update(lab, draft) { return }

  var above = Cost {}, reached = changed
  for edit tier in @tiers {
    cost = tier.forecast.update(@legs, changed)
    add_cost(edit rise, tier.priority, cost.minus(above))
    above = cost
    reached = max(reached, tier.forecast.reached)
  }

  for at in 0..@watches.size {
    watch = @watches[at]
    if watch.verdict.last_leg < changed or watch.deadline.first_leg > reached { continue }
    @add_watch(edit rise, watch, times: -1)
    @watches[at].verdict = @queue(watch.tier).judge(watch.deadline)
    @add_watch(edit rise, @watches[at], times: 1)
  }
}

fn add_cost(edit total: Score, priority: Priority, cost: Cost) {
  total.add(:lost, priority, cost.lost)
  total.add(:left, priority, cost.undelivered - cost.lost)
  total.delay += cost.delay
}
