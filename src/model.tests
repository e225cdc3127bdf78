// Slow and obvious versions of the rules, which call none of the planner's code.
import ./mission { Antenna, CommandId, Lot, Mission, Pass, PassId }
import ./schedule { Contact }
import ./span { Span }

pub type Place = stored | received | lost
pub data Byte { lot: Int, gathered_in: Int, place: Place = :stored, left_in: Int = 0 }

// `stored_by` has what's on the recorder each time that a second ends.
pub data History { bytes: List<Byte>, capacity: Int, stored_by: Map<Int, Int> }

pub fn History.count(self, place: Place) -> Int { @bytes.count(byte => byte.place == place) }

pub fn History.peak(self) -> Int { @stored_by.values().max() else panic("time has passed") }

// Returns the bytes in order of the seconds in which they're sent.
pub fn History.sent_in(self, span: Span) -> List<Byte> {
  sent = @bytes.filter(byte => byte.place == :received and span.start <= byte.left_in < span.end)
  sent.sorted_by(byte => byte.left_in)
}

pub fn History.is_on_time(self, lot: Int, due: Int) -> Bool {
  @bytes.all(byte => byte.lot != lot or (byte.place == :received and byte.left_in < due))
}

// The bytes of one lot that leave in one download, or in one overflow.
pub data Row { lot: Int, bytes: Int, gathered: Span, during: Span }

// Returns the rows of all the downloads, in order of time and then of their lots.
pub fn History.deliveries(self, downloads: [Contact]) -> List<Row> {
  in_order(downloads.flat_map(contact => rows_of(@sent_in(contact.span))))
}

// Returns the rows of all the overflows, each of which lasts until the recorder has room again.
pub fn History.losses(self) -> List<Row> {
  overflows = @bytes
    .filter(byte => byte.place == :lost)
    .sorted_by(byte => byte.left_in)
    .chunks_by(
      byte => @stored_by.count((time, stored) => time <= byte.left_in and stored < @capacity)
    )
  in_order(overflows.flat_map(lost => rows_of(lost)))
}

pub fn in_order(rows: [Row]) -> List<Row> { rows.sorted_by(row => (row.during.start, row.lot)) }

fn rows_of(bytes: [Byte]) -> List<Row> {
  bytes.group_by(byte => byte.lot).map((lot, own) => Row {
    lot,
    bytes: own.size,
    gathered: seconds_of(own, byte => byte.gathered_in),
    during: seconds_of(own, byte => byte.left_in),
  })
}

// The bytes are in order, so this runs from the first one's second through the last one's.
fn seconds_of(bytes: [Byte], second: fn(Byte) -> Int) -> Span {
  Span { start: second(bytes[0]), end: second(bytes[bytes.size - 1]) + 1 }
}

pub fn link_rate(lab: Mission, satellite: Int, contacts: [Contact], second: Int) -> Int {
  for contact in contacts {
    pass = lab.passes[contact.pass]
    if contact.purpose != :download or Int(pass.satellite) != satellite { continue }
    if contact.span.start <= second < contact.span.end { return rate_at(pass, second) }
  }

  0
}

pub fn rate_at(pass: Pass, second: Int) -> Int {
  for flow in pass.link {
    if flow.span.start <= second < flow.span.end { return flow.rate }
  }

  0
}

pub fn is_down(antenna: Antenna, second: Int) -> Bool {
  antenna.outages.spans.any(outage => outage.start <= second < outage.end)
}

pub fn always_has_link(lab: Mission, contact: Contact) -> Bool {
  for second in contact.span.start..contact.span.end {
    if rate_at(lab.passes[contact.pass], second) == 0 { return false }
    if is_down(lab.antennas[contact.pass.antenna], second) { return false }
  }

  true
}

// Runs a recorder one byte at a time.
pub fn history(lab: Mission, satellite: Int, contacts: [Contact]) -> History {
  capacity = lab.satellites[satellite].capacity
  var bytes = List<Byte>(), stored_by = Map<Int, Int>()
  var held = List.filled(10, Deque<Int>())  // positions in `bytes`, by priority and then by age
  for second in lab.period.start - 1..lab.period.end {
    for at, lot in lab.satellites[satellite].lots {
      if not lot.flow.span.start <= second < lot.flow.span.end { continue }
      for _ in 0..lot.flow.rate {
        held[lot.priority].push_back(bytes.size)
        bytes.push(Byte { lot: at, gathered_in: second })
      }
    }

    for _ in 0..link_rate(lab, satellite, contacts, second) {
      highest = held.find_last_where(queue => queue.size > 0) else break
      remove_oldest(edit held[highest], edit bytes, :received, second)
    }

    while held.sum(queue => queue.size) > capacity {
      lowest = held.find_where(queue => queue.size > 0) else panic("something is held")
      remove_oldest(edit held[lowest], edit bytes, :lost, second)
    }

    stored_by[second + 1] = held.sum(queue => queue.size)
  }

  History { bytes, capacity, stored_by }
}

fn remove_oldest(edit queue: Deque<Int>, edit bytes: List<Byte>, place: Place, second: Int) {
  oldest = queue.pop_front() else panic("the queue isn't empty")
  bytes[oldest].place = place
  bytes[oldest].left_in = second
}

// Tries each command at every second of every pass.
pub fn can_all_fit(lab: Mission, commands: [CommandId], placed: [Contact] = []) -> Bool {
  id = commands.first() else return true
  command = lab.commands[id]
  for at: PassId, pass in lab.passes {
    if pass.satellite != command.satellite or not lab.antennas[pass.antenna].can_command {
      continue
    }

    for start in max(pass.span.start, command.window.start)
        ..=min(pass.span.end, command.window.end) - command.seconds {
      contact = Contact {
        pass: at,
        span: Span { start, end: start + command.seconds },
        purpose: :command(id),
      }

      if not always_has_link(lab, contact) { continue }
      if placed.any(other => clash(lab, contact, other)) { continue }
      if can_all_fit(lab, commands[1..], placed + [contact]) { return true }
    }
  }

  false
}

// The time of downloads and of later commands counts as free.
pub fn has_room(lab: Mission, command: CommandId, contacts: [Contact]) -> Bool {
  earlier = contacts.filter(contact => contact.purpose is :command(id) and id < command)
  can_all_fit(lab, [command], placed: earlier)
}

pub fn clash(lab: Mission, a: Contact, b: Contact) -> Bool {
  same_antenna = a.pass.antenna == b.pass.antenna
  (from, until) = (min(a.span.end, b.span.end), max(a.span.start, b.span.start))
  if until < from { return same_antenna or a.pass.satellite == b.pass.satellite }
  antenna = lab.antennas[a.pass.antenna]
  if not same_antenna or can_turn(antenna, from, until) { return false }

  // It needs no turn if it has followed one pass all the while.
  a.pass != b.pass or List.filled_by(until - from, at => is_down(antenna, from + at)).has(true)
}

pub fn can_turn(antenna: Antenna, from: Int, until: Int) -> Bool {
  var turned = 0
  for second in from..until {
    if turned == antenna.turn_seconds { break }
    if not is_down(antenna, second) { turned += 1 }
  }

  turned == antenna.turn_seconds
}

// The bytes that are lost, and then those that are left on board. Less is better.
pub fn score(lab: Mission, contacts: [Contact]) -> (Int, Int) {
  histories = List.filled_by(lab.satellites.size, at => history(lab, at, contacts))
  (histories.sum(each => each.count(:lost)), histories.sum(each => each.count(:stored)))
}

// For each priority from 9 down, the late lots and the lost bytes. Then the bytes that are left on
// board, again from 9 down. Less is better.
pub fn aims(lab: Mission, contacts: [Contact]) -> List<Int> {
  var counts = List.filled(30, 0)
  for id, satellite in lab.satellites {
    past = history(lab, id, contacts)
    for at, lot in satellite.lots {
      own = past.bytes.filter(byte => byte.lot == at)
      counts[late_aim(lot)] += Int(lot.due is some(due) and not past.is_on_time(at, due))
      counts[lost_aim(lot)] += own.count(byte => byte.place == :lost)
      counts[left_aim(lot)] += own.count(byte => byte.place == :stored)
    }
  }

  counts
}

pub fn late_aim(lot: Lot) -> Int { 2 * (9 - lot.priority) }
pub fn lost_aim(lot: Lot) -> Int { late_aim(lot) + 1 }
pub fn left_aim(lot: Lot) -> Int { 29 - lot.priority }

// The antenna may idle, or download from any pass that's under way unless it's down.
pub fn choices_in(lab: Mission, second: Int) -> List<Contact?> {
  var choices: List<Contact?> = [none]
  for at: PassId, pass in lab.passes {
    if pass.span.start <= second < pass.span.end
        and not is_down(lab.antennas[pass.antenna], second) {
      choices.push(Contact {
        pass: at,
        span: Span { start: second, end: second + 1 },
        purpose: :download,
      })
    }
  }

  choices
}
