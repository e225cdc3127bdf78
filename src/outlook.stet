// What a draft does to each priority of one satellite's data, for the search to compare drafts by.
//
// Lower priorities never get in the way of higher ones. So a tier, which is one priority with all
// those above it, fares as if it had the recorder to itself, and a plain forecast covers it. What
// happens to one priority is the difference between two tiers.
import ./lateness { DueLot, Layer, LegSummary, Verdict }
import ./forecast { Cost, Forecast }
import ./leg { Leg, leg_at, legs_of }
import ./mission {
  Mission, PassId, Priority, Satellite, SatelliteId, only_priorities, priorities_of, priority_count,
}
import ./score { Score }
import ./tape { Index, stretches_of }
import ./timetable { Timetable }

// The index only has the bytes of the tier's lowest priority.
data Tier { priority: Priority, forecast: Forecast, index: Index }

data Watch { lot: DueLot, verdict: Verdict }

// The lots of one priority that are due, and what their layer does in each leg.
data Watchlist {
  tier: Int,
  watches: List<Watch>,
  summaries: List<LegSummary>,
  overturned: List<(Int, Verdict)> = [],  // since the last commit or undo, by position in `watches`
}

pub type Outlook {
  lowest: Priority,
  legs: List<Leg>,
  no_data: Forecast,                 // what's above the first tier
  tiers: List<Tier> = [],            // from the highest priority down
  watchlists: List<Watchlist> = [],  // for each tier that has due times
  pub counts_distance: Bool = true,
}

// It covers the data of the `lowest` priority and above, and only that priority's distances.
pub fn Outlook.new(lab: Mission, draft: Timetable, id: SatelliteId, lowest: Priority) -> Outlook {
  Outlook.over(lab, lab.satellites[id], legs_of(lab, draft, id), lowest)
}

// Stops counting the lots that no draft could get down on time, so that they don't draw antenna
// time away from those that have a chance.
pub fn Outlook.drop_hopeless(edit self, lab: Mission, id: SatelliteId) {
  if @watchlists.is_empty() { return }
  best = Outlook.over(lab, lab.satellites[id], @legs.map(leg => leg.at_best(lab)), @lowest)
  for listed, list in best.watchlists {
    for at, watch in reverse list.watches {
      if watch.verdict.is_late() { _ = @watchlists[listed].watches.swap_remove(at) }
    }
  }
}

fn Outlook.over(lab: Mission, satellite: Satellite, legs: [Leg], lowest: Priority) -> Outlook {
  no_data = Forecast(satellite, priority_count, lab.period, legs)
  var outlook = Outlook { lowest, legs, no_data }
  for tier, priority in priorities_of(satellite.lots) {
    if priority < lowest { break }
    lots = only_priorities(satellite.lots, priority, priority)
    outlook.tiers.push(Tier {
      priority,
      forecast: Forecast(satellite, priority, lab.period, legs),
      index: Index(stretches_of(lots, lab.period)),
    })

    layer = layer_of(legs, outlook.no_data, outlook.tiers, tier)
    var summaries = List.filled(legs.size, LegSummary())
    watches = layer.due_lots(lots, lab.period)
      .map(lot => Watch { lot, verdict: layer.judge(lot, 0, edit summaries) })

    if not watches.is_empty() {
      outlook.watchlists.push(Watchlist { tier, watches, summaries })
    }
  }

  outlook
}

fn layer_of(legs: [Leg], no_data: Forecast, tiers: [Tier], at: Int) -> Layer {
  tier = tiers[at]
  above = if at == 0 { no_data } else { tiers[at - 1].forecast }
  Layer { legs, index: tier.index, tier: tier.forecast, above }
}

pub fn Outlook.bytes_per_flyover(self) -> Int { @tiers.last()?.forecast.bytes_per_flyover else 0 }

pub fn Outlook.add_to(self, edit total: Score) {
  var above = Cost {}
  for tier in @tiers {
    cost = tier.forecast.total()
    add_cost(edit total, tier.priority, cost.minus(above))
    above = cost
  }

  for list in @watchlists {
    (priority, has_distance) = (@tiers[list.tier].priority, @has_distance(list.tier))
    for watch in list.watches { watch.add_to(edit total, priority, has_distance, times: 1) }
  }
}

fn Outlook.has_distance(self, tier: Int) -> Bool {
  @counts_distance and @tiers[tier].priority == @lowest
}

fn Watch.add_to(self, edit total: Score, priority: Priority, has_distance: Bool, times: Int) {
  if not @verdict.is_late() { return }
  total.add(:late, priority, times)
  if has_distance { total.distance += times * @lot.distance(@verdict) }
}

// Takes in a change to the contacts on one of this satellite's passes, and adds to `rise`.
pub fn Outlook.update(edit self, lab: Mission, draft: Timetable, pass: PassId, edit rise: Score) {
  (first, last) = @update_legs(lab, draft, pass, edit rise) else return
  for listed in 0..@watchlists.size { @judge_again(listed, first, last, edit rise) }
}

pub fn Outlook.commit(edit self) {
  for edit list in @watchlists { list.overturned.clear() }
}

// Goes back to the last commit, without judging the lots again. Undo the draft first, and then call
// this for each pass that was updated.
pub fn Outlook.undo(edit self, lab: Mission, draft: Timetable, pass: PassId) {
  var rise = Score {}
  _ = @update_legs(lab, draft, pass, edit rise)
  for edit list in @watchlists {
    while list.overturned.pop() is some((at, verdict)) { list.watches[at].verdict = verdict }
  }
}

// Returns the first and the last leg that the change has an effect on, or none if there's no
// change.
fn Outlook.update_legs(
  edit self,
  lab: Mission,
  draft: Timetable,
  pass: PassId,
  edit rise: Score,
) -> (Int, Int)? {
  changed = leg_at(@legs, pass.span.start)
  if not @legs[changed].update(lab, draft) { return none }

  var above = Cost {}, reached = changed
  for edit tier in @tiers {
    cost = tier.forecast.update(@legs, changed)
    add_cost(edit rise, tier.priority, cost.minus(above))
    above = cost
    reached = max(reached, tier.forecast.reached)
  }

  for edit list in @watchlists {
    for edit summary in list.summaries[changed..reached + 1] { summary.forget() }
  }

  (changed, reached)
}

// Takes in a change to the legs from `first` through `last`.
fn Outlook.judge_again(edit self, listed: Int, first: Int, last: Int, edit rise: Score) {
  tier = @watchlists[listed].tier
  (priority, has_distance) = (@tiers[tier].priority, @has_distance(tier))
  layer = layer_of(@legs, @no_data, @tiers, tier)
  edit list = @watchlists[listed]
  for at, edit watch in list.watches {
    if watch.verdict.last_leg < first or watch.lot.first_leg > last { continue }
    verdict = layer.judge(watch.lot, first, edit list.summaries)
    if verdict == watch.verdict { continue }
    watch.add_to(edit rise, priority, has_distance, times: -1)
    list.overturned.push((at, replace(edit watch.verdict, verdict)))
    watch.add_to(edit rise, priority, has_distance, times: 1)
  }
}

fn add_cost(edit total: Score, priority: Priority, cost: Cost) {
  total.add(:lost, priority, cost.lost)
  total.add(:left, priority, cost.undelivered - cost.lost)
  total.delay += cost.delay
}
