import random
import ./drawn_missions { Shape, random_mission }
import ./model { Byte, Row }
import ./samples { burst, download, flow, mission_of, pass_of }

fn entry(lot: Int, bytes: Int, gathered: (Int, Int), during: (Int, Int)) -> Entry {
  parcel = Parcel { lot, bytes, gathered: Span { start: gathered.0, end: gathered.1 } }
  Entry { parcel, during: Span { start: during.0, end: during.1 } }
}

test "the oldest data is overwritten first, and the oldest that's left is sent first" {
  craft = samples.satellite(100, [burst(5, 60), flow(10, 80, 1)])
  lab = mission_of([0], [craft], [pass_of(0, 0, [flow(100, 102, 10), flow(102, 110, 20)])])
  contact = download(0, 100, 105)
  ledger = Ledger.of(lab, SatelliteId(0), [contact])
  expect ledger.losses == [entry(0, 30, (5, 6), (50, 80))]
  expect ledger.deliveries == [entry(0, 30, (5, 6), (100, 103)), entry(1, 50, (10, 60), (102, 105))]
  expect ledger.receipt(contact) == Receipt { bytes: 80, busy: contact.span, stored_after: 20 }
  expect ledger.fates(2) == [Fate { received: 30, lost: 30 }, Fate { received: 50, stored: 20 }]
  expect Ledger.of(lab, SatelliteId(0), [download(0, 100, 110)]).fates(2)[1].delivered_at == 106
}

test "each overflow has its own row, and lasts until the recorder has room again" {
  craft = samples.satellite(100, [flow(0, 300, 2)])
  lab = mission_of([0], [craft], [pass_of(0, 0, [flow(100, 110, 2), flow(110, 120, 4)])])
  expect Ledger.of(lab, SatelliteId(0), [download(0, 110, 120)]).losses
    == [entry(0, 120, (0, 60), (50, 110)), entry(0, 340, (80, 250), (130, 300))]

  // This download only keeps pace with what's gathered.
  expect Ledger.of(lab, SatelliteId(0), [download(0, 100, 110)]).losses
    == [entry(0, 480, (0, 250), (50, 300))]
}

test "photos that one overflow takes in turn each get their own times" {
  craft = samples.satellite(100, [burst(1, 30), burst(2, 30), burst(3, 40), flow(10, 110, 1)])
  expect Ledger.of(mission_of([], [craft], []), SatelliteId(0), []).losses == [
    entry(0, 30, (1, 2), (10, 40)),
    entry(1, 30, (2, 3), (40, 70)),
    entry(2, 40, (3, 4), (70, 110)),
  ]
}

test "a stream is squeezed out by a higher one, and then lost as it's gathered" {
  craft = samples.with_priorities(samples.satellite(100, [flow(0, 90, 2), flow(0, 90, 3)]), [5, 1])
  expect Ledger.of(mission_of([], [craft], []), SatelliteId(0), []).losses
    == [entry(1, 270, (0, 90), (20, 90)), entry(0, 80, (0, 40), (50, 90))]
}

fn Entry.row(self) -> Row {
  Row { lot: @parcel.lot, bytes: @parcel.bytes, gathered: @parcel.gathered, during: @during }
}

fn describes(entry: Entry, byte: Byte) -> Bool {
  byte.lot == entry.parcel.lot
    and entry.during.start <= byte.left_in < entry.during.end
    and entry.parcel.gathered.start <= byte.gathered_in < entry.parcel.gathered.end
}

test "agrees with a recorder that moves one byte at a time" (seed: u64) {
  lab = random_mission(seed, Shape {
    antennas: 1,
    satellites: 1,
    has_priorities: each(false, true),
  })

  var rng = random.new(seed)
  downloads = List.filled_by(lab.passes.size, at => {
    span = lab.passes[at].span
    start = rng.between(span.start, span.end - 1)
    download(at, start, rng.between(start + 1, span.end))
  })

  ledger = Ledger.of(lab, SatelliteId(0), downloads)
  expected = model.history(lab, 0, downloads)
  expect ledger.peak == expected.peak()

  for lot, fate in ledger.fates(lab.satellites[0].lots.size) {
    bytes = expected.bytes.filter(byte => byte.lot == lot)
    is_whole = bytes.all(byte => byte.place == :received)
    expect fate == Fate {
      received: bytes.count(byte => byte.place == :received),
      stored: bytes.count(byte => byte.place == :stored),
      lost: bytes.count(byte => byte.place == :lost),
      delivered_at: if is_whole { bytes.map(byte => byte.left_in + 1).max() } else { none },
    }
  }

  expect model.in_order(ledger.deliveries.map(each => each.row())) == expected.deliveries(downloads)
  expect model.in_order(ledger.losses.map(each => each.row())) == expected.losses()
  for each in ledger.deliveries {
    expect each.parcel.bytes
      == expected.bytes.count(byte => byte.place == :received and describes(each, byte))
  }

  for each in ledger.losses {
    expect each.parcel.bytes
      == expected.bytes.count(byte => byte.place == :lost and describes(each, byte))
  }

  for contact in downloads {
    end = contact.span.end
    sent = expected.sent_in(contact.span)
    expect ledger.receipt(contact) == Receipt {
      bytes: sent.size,
      busy: sent.last().map(last => Span { start: sent[0].left_in, end: last.left_in + 1 }),
      stored_after: expected.bytes.count(
        byte => byte.gathered_in < end and (byte.place == :stored or byte.left_in >= end)
      ),
    }
  }
}
