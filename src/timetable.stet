// A draft schedule, which is quick to ask about free time and can take back its latest changes.
import ./mission { Mission, PassId }
import ./opening { Opening }
import ./schedule { Contact }
import ./span { Span }

// The time that has to separate contacts on two passes, or none if they can overlap.
pub fn gap_between(lab: Mission, a: PassId, b: PassId) -> Int? {
  if a != b and a.antenna == b.antenna {
    // No pass has an outage in it, so the same ones hold up the turn between any of their contacts.
    (from, until) = (min(a.span.end, b.span.end), max(a.span.start, b.span.start))
    return a.antenna.turn_seconds + a.antenna.outages.seconds_between(from, until)
  }

  if a.satellite == b.satellite { 0 } else { none }
}

// A pass that's close enough to another for their contacts to clash, or that only an outage parts
// from it in one flyover. Each pass is its own rival.
pub data Rival { pass: PassId, gap: Int }

pub data Change { contact: Contact, was_added: Bool }

pub type Timetable {
  pub readonly rivals: SideTable<PassId, List<Rival>>,
  pub readonly on_pass: SideTable<PassId, List<Contact>>,  // in order of time
  pub readonly changes: List<Change> = [],                 // since the last commit or undo
}

pub fn Timetable.new(lab: Mission) -> Timetable {
  var rivals = SideTable<PassId, List<Rival>>.filled(lab.passes, [])
  for id: PassId, pass in lab.passes {
    rivals[id].push(Rival { pass: id, gap: 0 })
    turned_by = lab.antennas[pass.antenna].turned_by(pass.span.end)
    for at in Int(id) + 1..lab.passes.size {
      later = PassId(at)
      if later.span.start >= max(turned_by, pass.whole.end) { break }
      gap = gap_between(lab, id, later) else continue
      is_same_flyover = later.satellite == pass.satellite and later.span.start < pass.whole.end
      if later.span.start >= pass.span.end + gap and not is_same_flyover { continue }
      rivals[id].push(Rival { pass: later, gap })
      rivals[later].push(Rival { pass: id, gap })
    }
  }

  Timetable { rivals, on_pass: SideTable.filled(lab.passes, List<Contact>()) }
}

// Returns every contact, in order of their starts.
pub fn Timetable.contacts(self) -> List<Contact> {
  @on_pass.items.flat_map(contacts => contacts).sorted_by(contact => contact.span.start)
}

// Returns the contacts that stand in the way of using this part of a pass.
pub fn Timetable.clashes(self, pass: PassId, span: Span) -> List<Contact> {
  var found = List<Contact>()
  @each_clash(pass, span, (contact, _) => found.push(contact))
  found
}

// Returns the parts of `span` in which the pass could have a new contact, in order.
pub fn Timetable.free_spans(self, pass: PassId, span: Span) -> List<Span> {
  @spans_clear_of(pass, span, _ => true)
}

// Tests whether the opening's command would fit, given the time of downloads and of later commands.
pub fn Timetable.has_room_in(self, opening: Opening) -> Bool {
  spans = @spans_clear_of(
    opening.pass,
    opening.span,
    other => other.purpose is :command(id) and id < opening.command,
  )
  spans.any(span => span.seconds() >= opening.seconds)
}

fn Timetable.spans_clear_of(
  self,
  pass: PassId,
  span: Span,
  counts: fn(Contact) -> Bool,
) -> List<Span> {
  var blocked = List<Span>()
  @each_clash(pass, span, (contact, time) => if counts(contact) { blocked.push(time) })
  blocked.sort_by(time => time.start)

  var free = List<Span>(), from = span.start
  for time in blocked {
    if Span.between(from, time.start) is some(gap) { free.push(gap) }
    from = max(from, time.end)
  }

  if Span.between(from, span.end) is some(gap) { free.push(gap) }
  free
}

// Passes on each contact that's in the way, with the time that it blocks.
fn Timetable.each_clash(self, pass: PassId, span: Span, handle: fn(Contact, Span)) {
  for rival in @rivals[pass] {
    for contact in @on_pass[rival.pass] {
      blocked = contact.span.widened(rival.gap)
      if blocked.overlaps(span) { handle(contact, blocked) }
    }
  }
}

// Books a command at the first free time in its openings. Returns false if there's none.
pub fn Timetable.book_in_free_time(edit self, openings: [Opening]) -> Bool {
  for opening in openings {
    for free in @free_spans(opening.pass, opening.span) {
      if free.seconds() >= opening.seconds {
        @add(opening.contact_at(free.start))
        return true
      }
    }
  }

  false
}

// The caller has to find or make room first.
pub fn Timetable.add(edit self, contact: Contact) {
  @insert(contact)
  @changes.push(Change { contact, was_added: true })
}

pub fn Timetable.remove(edit self, contact: Contact) {
  @delete(contact)
  @changes.push(Change { contact, was_added: false })
}

pub fn Timetable.commit(edit self) { @changes.clear() }

pub fn Timetable.undo(edit self) {
  while @changes.pop() is some(change) {
    if change.was_added { @delete(change.contact) } else { @insert(change.contact) }
  }
}

fn Timetable.insert(edit self, contact: Contact) {
  edit contacts = @on_pass[contact.pass]
  contacts.insert(contacts.partition_point(other => other.span.start < contact.span.start), contact)
}

fn Timetable.delete(edit self, contact: Contact) {
  edit contacts = @on_pass[contact.pass]
  contacts.remove(contacts.find(contact) else panic("only a contact that's there is removed"))
}
