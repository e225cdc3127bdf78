// The edits that the search's moves are made of. Each keeps a draft legal, and drops no command.
import ./mission { Mission, PassId }
import ./schedule { Contact }
import ./span { Span }
import ./timetable { Timetable }

// Gives a span to a pass's download, and cuts other downloads short to make room. It goes around
// any command that's in the way.
pub fn seize(edit draft: Timetable, pass: PassId, span: Span) {
  cut_downloads(edit draft, pass, span)
  for free in draft.free_spans(pass, span) { add_download(edit draft, pass, free) }
}

// Returns each stretch in which the pass is faster than a download that its satellite has now.
pub fn faster_spans(lab: Mission, draft: Timetable, pass: PassId) -> List<Span> {
  var spans = List<Span>()
  for other in draft.clashes(pass, pass.span) {
    if not other.is_download() or other.pass.satellite != pass.satellite { continue }
    for whole in other.pass.link {
      current = whole.during(other.span) else continue
      first = pass.link.partition_point(flow => flow.span.end <= current.span.start)
      for own in pass.link[first..] {
        span = own.span.intersection(current.span) else break
        if own.rate <= current.rate { continue }
        if spans.last() is some(last) and last.end == span.start {
          spans[spans.size - 1] = last.hull(span)
        } else {
          spans.push(span)
        }
      }
    }
  }

  spans
}

// Replaces some commands' contacts, unless another command is in the way of a new one. The new ones
// have to be clear of one another.
pub fn move_commands(edit draft: Timetable, from: [Contact], to: [Contact]) -> Bool {
  require from.size == to.size, every at in 0..to.size { from[at].purpose == to[at].purpose }

  for contact in to {
    in_the_way = draft.clashes(contact.pass, contact.span)
    if in_the_way.any(other => not other.is_download() and not from.has(other)) { return false }
  }

  for contact in from { draft.remove(contact) }
  for contact in to {
    cut_downloads(edit draft, contact.pass, contact.span)
    draft.add(contact)
  }

  true
}

// Lets a pass download in its free time. Unless `may_split` is set, a satellite that already has a
// download in this flyover can only make it longer.
pub fn fill(lab: Mission, edit draft: Timetable, pass: PassId, may_split: Bool) {
  var spans = draft.free_spans(pass, pass.span)
  spans.sort_by(span => -span.seconds())
  for free in spans {
    if may_split
        or draft.on_pass[pass].any(contact => adjoins(contact, free))
        or not is_served(lab, draft, pass) {
      add_download(edit draft, pass, free)
    }
  }
}

// Returns the contacts with each download stretched into the free time beside it. Later ones go
// first, so that a gap between two goes to the one that it would bring forward.
pub fn stretched(lab: Mission, contacts: [Contact]) -> List<Contact> {
  var draft = Timetable(lab)
  for contact in contacts { draft.add(contact) }
  for contact in reverse contacts {
    if contact.is_download() { fill(lab, edit draft, contact.pass, may_split: false) }
  }

  draft.contacts()
}

fn is_served(lab: Mission, draft: Timetable, pass: PassId) -> Bool {
  draft.rivals[pass].any(
    rival => rival.pass.satellite == pass.satellite
      and draft.on_pass[rival.pass].any(contact => contact.is_download())
  )
}

fn adjoins(contact: Contact, span: Span) -> Bool {
  contact.is_download() and (contact.span.end == span.start or contact.span.start == span.end)
}

fn add_download(edit draft: Timetable, pass: PassId, take span: Span) {
  for neighbor in draft.on_pass[pass].filter(contact => adjoins(contact, span)) {
    draft.remove(neighbor)
    span = span.hull(neighbor.span)
  }

  draft.add(Contact { pass, span, purpose: :download })
}

fn cut_downloads(edit draft: Timetable, pass: PassId, span: Span) {
  for at in 0..draft.rivals[pass].size {
    rival = draft.rivals[pass][at]
    needed = span.widened(rival.gap)
    for contact in draft.on_pass[rival.pass].filter(
      each => each.is_download() and each.span.overlaps(needed)
    ) {
      draft.remove(contact)
      for side in [
        Span.between(contact.span.start, needed.start),
        Span.between(needed.end, contact.span.end),
      ] {
        if side is some(left) { draft.add(Contact { ..contact, span: left }) }
      }
    }
  }
}
