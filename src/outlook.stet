// What a draft does to each priority of one satellite's data, for the search to compare drafts by.
//
// Lower priorities never get in the way of higher ones. So a tier, which is one priority with all
// those above it, fares as if it had the recorder to itself, and a plain forecast covers it. What
// happens to one priority is the difference between two tiers.
import ./forecast { Cost, Forecast }
import ./leg { Leg, leg_at, legs_of }
import ./mission { Mission, PassId, Priority, SatelliteId, priorities_of, priority_count }
import ./timetable { Timetable }

pub data Harm { late: Int = 0, lost: Int = 0 }

// Less is better, and each number outweighs any amount of the later ones. The arrays go by rank.
pub data Score {
  harms: [Harm; priority_count] = [Harm {}; priority_count],
  left: [Int; priority_count] = [0; priority_count],
  delay: i128 = 0,
}

pub Harm is Ordered
pub Score is Ordered

// The highest priority has a rank of 0.
pub fn rank_of(priority: Priority) -> Int { priority_count - 1 - priority }

data Tier { priority: Priority, forecast: Forecast }

// The tiers go from the highest priority down, so the last has all of the data.
pub type Outlook { legs: List<Leg>, tiers: List<Tier> }

pub fn Outlook.new(lab: Mission, draft: Timetable, satellite: SatelliteId) -> Outlook {
  legs = legs_of(lab, draft, satellite)
  tiers = priorities_of(satellite.batches).map(priority => Tier {
    priority,
    forecast: Forecast(lab.satellites[satellite], priority, lab.period, legs),
  })

  Outlook { legs, tiers }
}

pub fn Outlook.bytes_per_visit(self) -> Int { @tiers[@tiers.size - 1].forecast.bytes_per_visit }

// Takes in a change to the contacts on one of this satellite's passes, and adds to `rise`.
pub fn Outlook.update(edit self, lab: Mission, draft: Timetable, pass: PassId, edit rise: Score) {
  changed = leg_at(@legs, pass.span.start)
  if not @legs[changed].update(lab, draft) { return }

  var above = Cost {}
  for edit tier in @tiers {
    cost = tier.forecast.update(@legs, changed)
    own = cost.minus(above)
    rank = rank_of(tier.priority)
    rise.harms[rank].lost += own.lost
    rise.left[rank] += own.undelivered - own.lost
    rise.delay += own.delay
    above = cost
  }
}
