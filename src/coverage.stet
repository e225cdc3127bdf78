// How much time some spans cover, which limits what can be fitted into them.
part proofs/coverage

import ./span { Span }

// Time that an antenna or a satellite has, or that's asked of it.
pub data Slot { owner: Int, span: Span }

pub spec data Demand { slots: List<Slot> }

pub spec fn Demand.seconds(self) -> Int { @slots.sum(slot => slot.span.end - slot.span.start) }

// No owner is asked for a second twice, or for time that it doesn't have.
pub spec fn Demand.fits(self, offered: [Slot]) -> Bool {
  are_apart(@slots) and every slot in @slots {
    any each in offered { each.owner == slot.owner and each.span.contains(slot.span) }
  }
}

spec fn are_apart(slots: [Slot]) -> Bool {
  every i in 0..slots.size {
    every j in i + 1..slots.size {
      slots[i].owner != slots[j].owner or not slots[i].span.overlaps(slots[j].span)
    }
  }
}

// Adds up the time that each owner's spans cover.
pub fn seconds_covered(take slots: List<Slot>) -> Int {
  claim every demand: Demand {
    if demand.fits(old slots) { demand.seconds() <= result }
  }

  slots.sort_by(slot => (slot.owner, slot.span.start))
  first = slots.first() else return 0

  var total = 0, owner = first.owner, reached = first.span.start
  for at, slot in slots {
    // The sweep has passed every earlier slot.
    invariant every i in 0..at { is_behind(slots[i], owner, reached) }
    invariant every i in at..slots.size { owner <= slots[i].owner }
    invariant every demand: Demand {
      if demand.fits(slots) { demand.seconds_before(owner, reached) <= total }
    }

    start = if slot.owner == owner { max(reached, slot.span.start) } else { slot.span.start }
    end = max(start, slot.span.end)
    prove every demand: Demand {
      if demand.fits(slots) {
        demand.seconds_before(slot.owner, end) <= total + end - start
      }
    } by {
      sweep_one_slot(demand, slots, at, owner, reached, start, end)
    }

    total += end - start
    owner = slot.owner
    reached = end
  }

  total
}

test "time that one owner has twice is counted once" {
  slots = [(0, 5, 9), (1, 0, 3), (0, 0, 7), (0, 1, 2), (0, 20, 21)].map(
    ((owner, start, end)) => Slot { owner, span: Span { start, end } }
  )
  expect seconds_covered(slots) == 9 + 1 + 3
  expect seconds_covered([]) == 0
}
