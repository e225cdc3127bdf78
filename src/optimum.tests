// The best that any schedule can do for a small mission. Like the model, it calls none of the
// planner's code.
import ./mission { Lot, Mission, Satellite }
import ./model { can_turn, clash, late_aim, left_aim, link_rate, lost_aim }
import ./schedule { Contact }

// `held` has the lot of each byte on a recorder, in the order that they'd be sent. `late` has a
// bit for each lot that's known to be late, and so isn't counted again.
data Craft { held: List<u8> = [], late: u64 = 0 }

// `latest` is the antenna's latest second of work, if it's still turning from it.
data State { crafts: List<Craft>, latest: Contact? }

// The least `model.aims` of any schedule for one antenna and no commands, found by trying each
// pass, and none, in every second.
pub fn best_aims(lab: Mission) -> List<Int> {
  require lab.antennas.size == 1, lab.commands.is_empty()

  start = State { crafts: lab.satellites.map(_ => Craft {}), latest: none }
  var best = Map.of_pairs([(start, List.filled(30, 0))])
  for second in lab.period.start - 1..lab.period.end {
    var next = Map<State, List<Int>>()
    for choice in model.choices_in(lab, second) {
      for state, aims in best {
        if choice is some(a) and state.latest is some(b) and clash(lab, a, b) { continue }
        (after, counts) = one_second(lab, state, aims, choice, second)
        if next.get(after) is some(least) and least <= counts { continue }
        next[after] = counts
      }
    }

    best = next
  }

  best.map((state, aims) => at_the_end(lab, state, aims)).min() else panic("idling is allowed")
}

// The least `model.score`, for a mission whose only aims are the two that it counts.
pub fn best_score(lab: Mission) -> (Int, Int) {
  lots = lab.satellites.flat_map(satellite => satellite.lots)
  if not lots.all(lot => lot.priority == 0 and lot.due is none) { panic("it has other aims") }

  // The lots all have one priority, so any of them gives the positions of those aims.
  aims = best_aims(lab)
  (aims[lost_aim(lots[0])], aims[left_aim(lots[0])])
}

fn one_second(
  lab: Mission,
  take state: State,
  take aims: List<Int>,
  choice: Contact?,
  second: Int,
) -> (State, List<Int>) {
  for at, edit craft in state.crafts {
    rate = if choice is some(contact) { link_rate(lab, at, [contact], second) } else { 0 }
    craft.run(lab.satellites[at], second, rate, edit aims)
  }

  state.latest = choice else state.latest
  if state.latest is some(latest) and can_turn(lab.antennas[0], latest.span.end, second + 1) {
    state.latest = none
  }

  (state, aims)
}

fn Craft.run(edit self, satellite: Satellite, second: Int, rate: Int, edit aims: List<Int>) {
  lots = satellite.lots
  for at, lot in lots {
    if lot.flow.span.start <= second < lot.flow.span.end { @held.grow_by(lot.flow.rate, u8(at)) }
  }

  @held.sort_by(at => -lots[at].priority)
  @held.remove_range(0, min(rate, @held.size))
  while @held.size > satellite.capacity {
    lost = @held.remove(@held.find_min_by(at => lots[at].priority) else panic("it's too full"))
    aims[lost_aim(lots[lost])] += 1
    @count_late(lots, lost, edit aims)
  }

  for at, lot in lots {
    if lot.due == second + 1 and @held.has(u8(at)) { @count_late(lots, at, edit aims) }
  }
}

fn Craft.count_late(edit self, lots: [Lot], at: Int, edit aims: List<Int>) {
  bit = u64(1) << at
  if lots[at].due is none or (@late & bit) != 0 { return }
  @late |= bit
  aims[late_aim(lots[at])] += 1
}

fn at_the_end(lab: Mission, take state: State, take aims: List<Int>) -> List<Int> {
  for id, edit craft in state.crafts {
    lots = lab.satellites[id].lots
    for at in copy craft.held {
      aims[left_aim(lots[at])] += 1
      craft.count_late(lots, at, edit aims)
    }
  }

  aims
}
