// Plays a satellite's downloads against what it gathers, and says where every byte ends up.
part proofs/ledger

import ./mission { Flow, Lot, Mission, Pass, SatelliteId, flows_are_in_order, priority_count }
import ./queues { ByPriority, Queues }
import ./recorder { ByteCount, Recorder }
import ./recording {
  Course, Reading, gathered_in, gathers_everything, is_download_from, rate_in, total_gathered,
}
import ./schedule { Contact }
import ./span { Span }
import ./tape { Parcel, Stretch, are_stretches_of, stretches_of }

// The bytes of one lot that leave the recorder in one download, or in one overflow. `during` runs
// from the second in which the first leaves through the one in which the last does.
pub data Entry { parcel: Parcel, during: Span }

// What a download achieves. `busy` runs from its first byte to its last.
pub data Receipt { bytes: Int, busy: Span?, stored_after: Int }

pub type Ledger {
  pub readonly totals: Recorder,
  pub readonly deliveries: List<Entry>,
  pub readonly losses: List<Entry>,
  pub readonly kept: List<Parcel>,  // what's still stored when the period ends
  receipts: Map<Contact, Receipt>,
  pub readonly peak: Int,  // the most that's ever stored
}
  // Every byte that the recorder counted is in one of the three lists.
  claim @deliveries.sum(entry => entry.parcel.bytes) == @totals.received
  claim @losses.sum(entry => entry.parcel.bytes) == @totals.lost
  claim @kept.sum(parcel => parcel.bytes) == @totals.stored

// The ledger's numbers are those of the satellite's own recorder, as it goes through the schedule.
pub spec fn Ledger.is_true_to(self, course: Course) -> Bool {
  @totals.capacity == course.satellite.capacity
    and shows(@totals, @peak, course.reading_at(course.lab.period.end))
    and every contact in course.contacts {
      if is_download_from(course.lab, course.id, contact) {
        @receipts.get(contact) is some(receipt) and receipt.is_true_to(course, contact.span)
      }
    }
}

spec fn shows(totals: Recorder, peak: Int, reading: Reading) -> Bool {
  reading == Reading {
    gathered: totals.gathered,
    received: totals.received,
    stored: totals.stored,
    lost: totals.lost,
    peak,
  }
}

spec fn Receipt.is_true_to(self, course: Course, span: Span) -> Bool {
  @bytes == course.reading_at(span.end).received - course.reading_at(span.start).received
    and @stored_after == course.reading_at(span.end).stored
}

// The satellite's downloads have to be in order, and inside their passes.
pub fn Ledger.of(lab: Mission, id: SatelliteId, contacts: [Contact]) -> Ledger {
  claim Int(id) < lab.satellites.size
  claim result.is_true_to(Course { lab, id: Int(id), satellite: lab.satellites[id], contacts })

  // The three lists add up to the data that the lab said would be gathered.
  claim result.totals.gathered == total_gathered(lab.satellites[id])
  claim result.lists_each_of(lab.satellites[id].lots)

  satellite = lab.satellites[id]
  spec course = Course { lab, id: Int(id), satellite, contacts }
  stretches = stretches_of(satellite.lots, lab.period)
  var replay = Replay {
    course: proof_only(course),
    lots: satellite.lots,
    stretches,
    queues: Queues(satellite.lots, lab.period),
    now: lab.period.start - 1,
    totals: Recorder(satellite.capacity),
  }

  downloads = downloads_from(lab, id, contacts)
  var receipts = Map<Contact, Receipt>()
  for at, contact in downloads {
    invariant at == 0 or replay.now == downloads[at - 1].span.end
    invariant every i in 0..at {
      receipts.get(downloads[i]) is some(receipt) and receipt.is_true_to(course, downloads[i].span)
    }

    replay.wait_until(contact.span.start)
    receipts[contact] = replay.download(lab.passes[contact.pass], contact.span)
  }

  replay.wait_until(lab.period.end)
  proof gathers_everything(course)
  ledger = replay.finish(receipts)
  if not ledger.accounts_for(satellite.lots) { panic("each lot's bytes have to add up") }
  ledger
}

fn downloads_from(lab: Mission, id: SatelliteId, contacts: [Contact]) -> List<Contact> {
  claim result == contacts.filter(contact => is_download_from(lab, Int(id), contact))
  claim every i in 0..result.size {
    every j in i + 1..result.size { result[i].span.end <= result[j].span.start }
  }

  downloads = contacts.filter(contact => contact.is_download() and contact.pass.satellite == id)
  for at in 1..downloads.size {
    if downloads[at].span.start < downloads[at - 1].span.end {
      panic("a satellite's downloads follow one another")
    }
  }

  downloads
}

pub fn Ledger.receipt(self, download: Contact) -> Receipt {
  @receipts.get(download) else panic("the ledger was made from this download")
}

// A list of entries in which each lot appears once for each episode.
type Journal { entries: List<Entry> = [], episode: Map<Int, Int> = Map() }

fn Journal.add(edit self, added: [Entry]) {
  claim @entries.sum(entry => entry.parcel.bytes)
    == (old @entries).sum(entry => entry.parcel.bytes) + added.sum(entry => entry.parcel.bytes)

  for entry in added {
    Entry { parcel, during } = entry
    if @episode.get(parcel.lot) is some(at) {
      earlier = @entries[at]
      @entries[at] = Entry {
        parcel: earlier.parcel.joined(parcel),
        during: earlier.during.hull(during),
      }
    } else {
      @episode[parcel.lot] = @entries.size
      @entries.push(entry)
    }
  }
}

fn Journal.end_episode(edit self) { @episode.clear() }

type Replay {
  course: ProofOnly<Course>,
  lots: [Lot],
  stretches: [Stretch],
  current: Int = 0,  // the stretch that `now` is in
  now: Int,
  queues: Queues,
  totals: Recorder,
  deliveries: Journal = Journal {},
  losses: Journal = Journal {},
  peak: Int = 0,
}
  claim @deliveries.entries.sum(entry => entry.parcel.bytes) == @totals.received
  claim @losses.entries.sum(entry => entry.parcel.bytes) == @totals.lost

  // So far, the replay agrees with a recorder that goes a second at a time.
  claim @totals.capacity == @course.satellite.capacity and @now >= @course.lab.period.start - 1
  claim shows(@totals, @peak, @course.reading_at(@now))
  claim are_stretches_of(@stretches, @course.satellite.lots)
  claim if 0 <= @current < @stretches.size {
    @stretches[@current].flow.span.start <= @now < @stretches[@current].flow.span.end
  }

fn Replay.wait_until(edit self, time: Int) {
  require @now <= time
  proved require every second in @now..time { @course.link_in(second) == 0 }
  claim @now == time and identical(@course, old @course)

  while @now < time { @step(time, 0) }
}

fn Replay.download(edit self, pass: Pass, span: Span) -> Receipt {
  require pass.span.contains(span)
  proved require @now == span.start
  proved require every second in span.start..span.end {
    @course.link_in(second) == pass.link.sum(flow => rate_in(flow, second))
  }

  claim @now == span.end and identical(@course, old @course)
  claim result.is_true_to(@course, span)

  first_entry = @deliveries.entries.size
  received_before = @totals.received
  for at, whole in pass.link {
    invariant @now
      == if at == 0 {
        span.start
      } else {
        min(max(pass.link[at - 1].span.end, span.start), span.end)
      }

    flow = whole.during(span) else continue

    // A full recorder may send and overwrite by turns, so this goes a second at a time.
    while @now < flow.span.end {
      proof rate_of_flow(pass, at, @now)
      @step(@now + 1, flow.rate)
    }
  }

  @deliveries.end_episode()

  var busy: Span? = none
  for entry in @deliveries.entries[first_entry..] {
    busy = entry.during.hull(busy else entry.during)
  }

  Receipt { bytes: @totals.received - received_before, busy, stored_after: @totals.stored }
}

// Moves on to a time, or to the end of the current stretch if that comes first.
fn Replay.step(edit self, time: Int, link_rate: ByteCount) {
  proved require every second in @now..time { @course.link_in(second) == link_rate }
  claim old @now < @now <= time and identical(@course, old @course)

  inflow = @stretches[@current].flow
  until = min(time, inflow.span.end)
  span = Span { start: @now, end: until }
  before = @totals
  proof steady_seconds(@course, @now, until, inflow.rate, link_rate)
  @totals.run(inflow.rate * span.seconds(), link_rate * span.seconds())
  rates = rates_by_priority(@stretches[@current], @lots)
  @queues.gather(rates, span.seconds())
  sent = @queues.send(@totals.received - before.received)
  @deliveries.add(sent.map(piece => Entry { parcel: piece.parcel, during: span }))

  // Once a priority and those above it fill the recorder, each byte of theirs that's gathered
  // overwrites one, until the step ends. When its queue runs out, its bytes go as they're gathered.
  lost = @totals.lost - before.lost
  @losses.add(@queues.overwrite(lost).map(piece => {
    Parcel { lot, gathered, .. } = piece.parcel
    rate = rates[@lots[lot].priority..].sum()
    start = max(until - (lost - piece.first).ceil_div(rate), gathered.start)
    end = max(until - (lost - piece.last).ceil_div(rate) + 1, gathered.end)
    Entry { parcel: piece.parcel, during: Span { start, end } }
  }))

  if @totals.stored < @totals.capacity { @losses.end_episode() }
  @peak = max(@peak, @totals.stored)
  @now = until
  if until == inflow.span.end { @current += 1 }
}

fn rates_by_priority(stretch: Stretch, lots: [Lot]) -> ByPriority {
  var rates: ByPriority = [0; priority_count]
  for source in stretch.sources { rates[lots[source.lot].priority] += source.rate }
  rates
}

fn Replay.finish(take self, take receipts: Map<Contact, Receipt>) -> Ledger {
  claim result.totals == old @totals and result.peak == old @peak
  claim identical(result.receipts, old receipts)

  kept = @queues.send(@totals.stored).map(piece => piece.parcel)
  Ledger {
    totals: @totals,
    deliveries: @deliveries.entries,
    losses: @losses.entries,
    kept,
    receipts,
    peak: @peak,
  }
}

// What becomes of one lot. `delivered_at` is none unless all of it reaches the ground.
pub data Fate { received: Int = 0, stored: Int = 0, lost: Int = 0, delivered_at: Int? = none }

// A lot of no bytes is on time, though it's never delivered.
pub fn Fate.is_on_time(self, due: Int) -> Bool {
  if @delivered_at is some(time) { time <= due } else { @stored == 0 and @lost == 0 }
}

spec fn share_of(parcel: Parcel, lot: Int) -> Int {
  if parcel.lot == lot { parcel.bytes } else { 0 }
}

spec fn bytes_of(entries: [Entry], lot: Int) -> Int {
  entries.sum(entry => share_of(entry.parcel, lot))
}

// The bytes of one lot that the plan lists as delivered, still stored or overwritten.
spec fn Ledger.listed_bytes(self, lot: Int) -> Int {
  bytes_of(@deliveries, lot) + @kept.sum(parcel => share_of(parcel, lot)) + bytes_of(@losses, lot)
}

pub spec fn Ledger.lists_each_of(self, lots: [Lot]) -> Bool {
  every at, lot in lots {
    @listed_bytes(at) == lot.flow.rate * (lot.flow.span.end - lot.flow.span.start)
  }
}

fn Ledger.accounts_for(self, lots: [Lot]) -> Bool {
  claim result == @lists_each_of(lots)

  for at, fate in @fates(lots.size) {
    if fate.received + fate.stored + fate.lost != lots[at].flow.bytes() { return false }
  }

  true
}

pub fn Ledger.fates(self, lot_count: Size) -> List<Fate> {
  claim result.size == lot_count
  claim every lot, fate in result {
    fate.received == bytes_of(@deliveries, lot)
      and fate.lost == bytes_of(@losses, lot)
      and fate.stored == @kept.sum(parcel => share_of(parcel, lot))
  }

  // A lot is on time just if none of it is left or lost, and none of its deliveries ends late.
  claim every lot, fate in result {
    every due: Int {
      fate.is_on_time(due)
        == (fate.stored == 0
          and fate.lost == 0
          and every entry in @deliveries { entry.parcel.lot != lot or entry.during.end <= due })
    }
  }

  var fates = List.filled(lot_count, Fate {})
  for parcel in @kept { fates[parcel.lot].stored += parcel.bytes }
  for entry in @losses { fates[entry.parcel.lot].lost += entry.parcel.bytes }
  for entry in @deliveries {
    edit fate = fates[entry.parcel.lot]
    fate.received += entry.parcel.bytes
    if fate.stored == 0 and fate.lost == 0 {
      fate.delivered_at = max(entry.during.end, fate.delivered_at else entry.during.end)
    }
  }

  fates
}
