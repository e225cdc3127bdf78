// Why no demand is larger than the time that's covered. Each second that the sweep counts can
// serve only one of a demand's slots, and those that it skips serve none.
part of coverage

spec fn is_behind(slot: Slot, owner: Int, time: Int) -> Bool {
  slot.owner < owner or (slot.owner == owner and slot.span.end <= time)
}

// The sweep takes the owners in order, and each one's time in order.
spec fn swept(slot: Slot, owner: Int, time: Int) -> Int {
  if is_behind(slot, owner, time) { return slot.span.end - slot.span.start }
  if slot.owner == owner { max(time - slot.span.start, 0) } else { 0 }
}

spec fn Demand.seconds_before(self, owner: Int, time: Int) -> Int {
  @slots.sum(slot => swept(slot, owner, time))
}

proof fn sweep_one_slot(
  demand: Demand,
  slots: [Slot],
  at: Int,
  owner: Int,
  reached: Int,
  start: Int,
  end: Int,
) {
  require 0 <= at < slots.size, demand.fits(slots), start <= end
  require every i in 0..at { is_behind(slots[i], owner, reached) }
  require every i in at..slots.size {
    (slots[at].owner, slots[at].span.start) <= (slots[i].owner, slots[i].span.start)
  }

  require start == slots[at].span.start or (slots[at].owner == owner and start == reached)
  claim demand.seconds_before(slots[at].owner, end)
    <= demand.seconds_before(owner, reached) + end - start

  sweep_seconds(demand, slots[at].owner, start, end)
}

proof fn sweep_seconds(demand: Demand, owner: Int, start: Int, end: Int) {
  require are_apart(demand.slots), start <= end
  decreases end - start
  claim demand.seconds_before(owner, end) <= demand.seconds_before(owner, start) + end - start

  if start < end { sweep_seconds(demand, owner, start, end - 1) }
}
