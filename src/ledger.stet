// Plays a satellite's downloads against what it gathers, and says where every byte ends up.
import ./mission { Flow, Mission, Satellite }
import ./recorder { Recorder }
import ./schedule { Contact }
import ./span { Span }
import ./tape { Parcel, Stretch, Tape, stretches_of }

// The bytes of one batch that leave the recorder in one download, or in one overflow.
pub data Entry { parcel: Parcel, during: Span }

// What a download achieves. `busy` runs from its first byte to its last.
pub data Receipt { bytes: Int, busy: Span?, stored_after: Int }

pub type Ledger {
  pub readonly totals: Recorder,
  pub readonly deliveries: List<Entry>,
  pub readonly losses: List<Entry>,
  pub readonly kept: List<Parcel>,  // what's still stored when the period ends
  receipts: Map<Contact, Receipt>,
  pub readonly peak: Int,  // the most that's ever stored
}
  // Every byte that the recorder counted is in one of the three lists.
  claim @deliveries.sum(entry => entry.parcel.bytes) == @totals.received
  claim @losses.sum(entry => entry.parcel.bytes) == @totals.lost
  claim @kept.sum(parcel => parcel.bytes) == @totals.stored

// The downloads have to be this satellite's, in order.
pub fn Ledger.of(lab: Mission, satellite: Satellite, downloads: [Contact]) -> Ledger {
  // The three lists add up to the data that the lab said would be gathered.
  claim result.totals.gathered == satellite.batches.sum(batch => batch.flow.bytes())

  stretches = stretches_of(satellite.batches, lab.period)
  var replay = Replay {
    stretches,
    tape: Tape(stretches),
    now: stretches[0].flow.span.start,
    totals: Recorder(satellite.capacity),
  }

  var receipts = Map<Contact, Receipt>()
  for contact in downloads {
    replay.wait_until(contact.span.start)
    receipts[contact] = replay.download(lab.passes[contact.pass].link, contact.span)
  }

  replay.wait_until(lab.period.end)
  if replay.totals.gathered != satellite.batches.sum(batch => batch.flow.bytes()) {
    panic("the replay missed some of the gathered data")
  }

  replay.finish(receipts)
}

pub fn Ledger.receipt(self, download: Contact) -> Receipt {
  @receipts.get(download) else panic("the ledger was made from this download")
}

// A list of entries in which each batch appears once for each episode.
type Journal { entries: List<Entry> = [], episode: Map<Int, Int> = Map() }

fn Journal.add(edit self, parcels: [Parcel], during: Span) {
  claim @entries.sum(entry => entry.parcel.bytes)
    == (old @entries).sum(entry => entry.parcel.bytes) + parcels.sum(parcel => parcel.bytes)

  for parcel in parcels {
    if @episode.get(parcel.batch) is some(at) {
      earlier = @entries[at]
      @entries[at] = Entry {
        parcel: earlier.parcel.joined(parcel),
        during: earlier.during.hull(during),
      }
    } else {
      @episode[parcel.batch] = @entries.size
      @entries.push(Entry { parcel, during })
    }
  }
}

fn Journal.end_episode(edit self) { @episode.clear() }

type Replay {
  stretches: [Stretch],
  current: Int = 0,  // the stretch that `now` is in
  now: Int,
  tape: Tape,
  totals: Recorder,
  deliveries: Journal = Journal {},
  losses: Journal = Journal {},
  peak: Int = 0,
}
  claim @deliveries.entries.sum(entry => entry.parcel.bytes) == @totals.received
  claim @losses.entries.sum(entry => entry.parcel.bytes) == @totals.lost

fn Replay.wait_until(edit self, time: Int) {
  require @now <= time

  while @now < time { @step(min(time, @stretches[@current].flow.span.end), 0) }
}

fn Replay.download(edit self, link: [Flow], span: Span) -> Receipt {
  first_entry = @deliveries.entries.size
  for flow in link.filter_map(each => each.during(span)) {
    // A full recorder may send and overwrite by turns, so this goes a second at a time.
    while @now < flow.span.end { @step(@now + 1, flow.rate) }
  }

  @deliveries.end_episode()

  var receipt = Receipt { bytes: 0, busy: none, stored_after: @totals.stored }
  for entry in @deliveries.entries[first_entry..] {
    receipt.bytes += entry.parcel.bytes
    receipt.busy = entry.during.hull(receipt.busy else entry.during)
  }

  receipt
}

// Moves on to a time in the current stretch, while the link can carry `link_bytes` in all.
fn Replay.step(edit self, until: Int, link_bytes: Int) {
  inflow = @stretches[@current].flow
  span = Span { start: @now, end: until }
  before = @totals
  @totals.run(inflow.rate * span.seconds(), link_bytes)
  @deliveries.add(@tape.remove_oldest(@totals.received - before.received), span)

  lost = @totals.lost - before.lost
  if lost > 0 {
    overflow = Span { start: until - lost.ceil_div(inflow.rate), end: until }
    @losses.add(@tape.remove_oldest(lost), overflow)
  }

  if @totals.stored < @totals.capacity { @losses.end_episode() }
  @peak = max(@peak, @totals.stored)
  @now = until
  if until == inflow.span.end { @current += 1 }
}

fn Replay.finish(take self, take receipts: Map<Contact, Receipt>) -> Ledger {
  claim result.totals == old @totals

  kept = @tape.remove_oldest(@totals.stored)
  Ledger {
    totals: @totals,
    deliveries: @deliveries.entries,
    losses: @losses.entries,
    kept,
    receipts,
    peak: @peak,
  }
}

// What becomes of one batch. `delivered_at` is none unless all of it reaches the ground.
pub data Fate { received: Int = 0, stored: Int = 0, lost: Int = 0, delivered_at: Int? = none }

pub fn Ledger.fates(self, batch_count: Size) -> List<Fate> {
  var fates = List.filled(batch_count, Fate {})
  for parcel in @kept { fates[parcel.batch].stored += parcel.bytes }
  for entry in @losses { fates[entry.parcel.batch].lost += entry.parcel.bytes }
  for entry in @deliveries {
    edit fate = fates[entry.parcel.batch]
    fate.received += entry.parcel.bytes
    if fate.stored == 0 and fate.lost == 0 { fate.delivered_at = entry.during.end }
  }

  fates
}
