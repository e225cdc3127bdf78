// What a recorder has to do, a second at a time. Only claims use this, and it calls none of the
// planner's code.
import ./mission { Flow, Lot, Mission, Satellite }
import ./schedule { Contact }

pub spec fn rate_in(flow: Flow, second: Int) -> Int {
  if flow.span.start <= second < flow.span.end { flow.rate } else { 0 }
}

// The bytes that a flow moves between two times.
pub spec fn bytes_between(flow: Flow, start: Int, end: Int) -> Int {
  flow.rate * max(min(flow.span.end, end) - max(flow.span.start, start), 0)
}

pub spec fn total_gathered(satellite: Satellite) -> Int {
  satellite.lots.sum(lot => lot.flow.rate * (lot.flow.span.end - lot.flow.span.start))
}

pub spec fn gathered_in(lots: [Lot], second: Int) -> Int {
  lots.sum(lot => rate_in(lot.flow, second))
}

pub spec fn is_download_from(lab: Mission, satellite: Int, contact: Contact) -> Bool {
  contact.purpose is :download
    and Int(contact.pass) < lab.passes.size
    and Int(lab.passes[contact.pass].satellite) == satellite
}

// The bytes that a contact could take from a satellite in one second.
pub spec fn carried_in(lab: Mission, satellite: Int, contact: Contact, second: Int) -> Int {
  claim result >= 0

  if not is_download_from(lab, satellite, contact) { return 0 }
  if not contact.span.start <= second < contact.span.end { return 0 }
  lab.passes[contact.pass].link.sum(flow => rate_in(flow, second))
}

// One satellite's way through a schedule. `id` is its position in the mission.
pub spec data Course { lab: Mission, id: Int, satellite: Satellite, contacts: List<Contact> }

pub spec fn Course.link_in(self, second: Int) -> Int {
  @contacts.sum(contact => carried_in(@lab, @id, contact, second))
}

pub spec data Reading { gathered: Int, received: Int, stored: Int, lost: Int, peak: Int }

// A satellite gathers, then sends, and then overwrites what doesn't fit.
pub spec fn Reading.after(self, capacity: Int, inflow: Int, link: Int) -> Reading {
  sent = min(@stored + inflow, link)
  overwritten = max(@stored + inflow - sent - capacity, 0)
  stored = @stored + inflow - sent - overwritten
  Reading {
    gathered: @gathered + inflow,
    received: @received + sent,
    stored,
    lost: @lost + overwritten,
    peak: max(@peak, stored),
  }
}

// What's stored at the start is gathered in the second before the period.
pub spec fn Course.reading_at(self, time: Int) -> Reading {
  decreases time - @lab.period.start + 1
  claim 0 <= result.stored <= result.peak <= @satellite.capacity

  if time < @lab.period.start {
    return Reading { gathered: 0, received: 0, stored: 0, lost: 0, peak: 0 }
  }

  second = time - 1
  @reading_at(second)
    .after(@satellite.capacity, gathered_in(@satellite.lots, second), @link_in(second))
}

pub proof fn gathers_everything(course: Course) {
  require every lot in course.satellite.lots {
    course.lab.period.start - 1 <= lot.flow.span.start
      and lot.flow.span.end <= course.lab.period.end
  }

  claim course.reading_at(course.lab.period.end).gathered == total_gathered(course.satellite)

  gathered_by(course, course.lab.period.end)
}

proof fn gathered_by(course: Course, time: Int) {
  decreases time - course.lab.period.start + 1
  claim course.reading_at(time).gathered
    == course.satellite.lots.sum(lot => bytes_between(lot.flow, course.lab.period.start - 1, time))

  if time >= course.lab.period.start {
    gathered_by(course, time - 1)
    prove every lot in course.satellite.lots {
      bytes_between(lot.flow, course.lab.period.start - 1, time)
        == bytes_between(lot.flow, course.lab.period.start - 1, time - 1)
          + rate_in(lot.flow, time - 1)
    }
  }
}

// The most that a contact could take from a satellite by some time, at its pass's rates.
pub spec fn carried_by(lab: Mission, satellite: Int, contact: Contact, time: Int) -> Int {
  claim result >= 0

  if not is_download_from(lab, satellite, contact) { return 0 }
  lab.passes[contact.pass].link.sum(
    flow => bytes_between(flow, contact.span.start, min(contact.span.end, time))
  )
}

pub proof fn receives_only_by_contacts(course: Course, time: Int) {
  decreases time - course.lab.period.start + 1
  claim course.reading_at(time).received
    <= course.contacts.sum(contact => carried_by(course.lab, course.id, contact, time))

  if time >= course.lab.period.start {
    receives_only_by_contacts(course, time - 1)
    prove every contact in course.contacts {
      carried_by(course.lab, course.id, contact, time)
        == carried_by(course.lab, course.id, contact, time - 1)
          + carried_in(course.lab, course.id, contact, time - 1)
    } by {
      one_more_second(course.lab, course.id, contact, time)
    }
  }
}

proof fn one_more_second(lab: Mission, satellite: Int, contact: Contact, time: Int) {
  claim carried_by(lab, satellite, contact, time)
    == carried_by(lab, satellite, contact, time - 1) + carried_in(lab, satellite, contact, time - 1)
}
