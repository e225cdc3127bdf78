// Splits a satellite's period into parts that the search can change one at a time.
import ./mission { Flow, Mission, PassId, SatelliteId }
import ./schedule { Contact }
import ./span { Span }
import ./timetable { Timetable }

// A flyover is a run of a satellite's passes that overlap, as it flies over several antennas. A leg
// runs from the end of one flyover to the end of the next. The last leg has no flyover. A flyover
// that outages interrupt has a leg for each part, so that it counts which part the data comes down
// in.
pub type Leg {
  pub readonly span: Span,
  pub readonly resumes_flyover: Bool = false,
  passes: List<PassId> = [],
  pub readonly downloads: List<Contact> = [],
  pub readonly links: List<Flow> = [],  // the rate at which it can send, all through the span
}

// The first leg begins in the second before the period, with what's already stored.
pub fn legs_of(lab: Mission, draft: Timetable, satellite: SatelliteId) -> List<Leg> {
  var legs = List<Leg>(), reached = lab.period.start - 1, flyover_end = lab.period.start
  for id: PassId, pass in lab.passes {
    if pass.satellite != satellite { continue }
    if pass.span.start >= reached {
      span = Span { start: reached, end: pass.span.end }
      legs.push(Leg { span, resumes_flyover: pass.span.start < flyover_end })
    }

    edit leg = legs[legs.size - 1]
    leg.span = leg.span.hull(pass.span)
    leg.passes.push(id)
    reached = leg.span.end
    flyover_end = max(flyover_end, pass.whole.end)
  }

  if Span.between(reached, lab.period.end) is some(span) { legs.push(Leg { span }) }
  for edit leg in legs { leg.set_downloads(lab, leg.downloads_in(draft)) }
  legs
}

pub fn leg_at(legs: [Leg], second: Int) -> Int {
  legs.partition_point(leg => leg.span.end <= second)
}

// Takes in the draft's downloads. Returns false if they haven't changed.
pub fn Leg.update(edit self, lab: Mission, draft: Timetable) -> Bool {
  downloads = @downloads_in(draft)
  if downloads == @downloads { return false }
  @set_downloads(lab, downloads)
  true
}

fn Leg.downloads_in(self, draft: Timetable) -> List<Contact> {
  var downloads = List<Contact>()
  for pass in @passes { downloads.extend(draft.on_pass[pass]) }
  downloads.retain(contact => contact.is_download())
  downloads.sort_by(contact => contact.span.start)
  downloads
}

fn Leg.set_downloads(edit self, lab: Mission, take downloads: List<Contact>) {
  @links.clear()
  var now = @span.start
  for contact in downloads {
    for whole in contact.pass.link {
      link = whole.during(contact.span) else continue
      if Span.between(now, link.span.start) is some(span) { @links.push(Flow { span, rate: 0 }) }
      @links.push(link)
      now = link.span.end
    }
  }

  if Span.between(now, @span.end) is some(span) { @links.push(Flow { span, rate: 0 }) }
  @downloads = downloads
}

// Returns the leg as it would be if the satellite always had the fastest of its passes.
pub fn Leg.at_best(self, lab: Mission) -> Leg {
  flows = @passes.flat_map(pass => pass.link)
  var edges = flows.flat_map(flow => [flow.span.start, flow.span.end]) + [@span.start, @span.end]
  edges.sort()
  edges.dedup()

  var links = List.filled_by(edges.size - 1, at => Flow {
    span: Span { start: edges[at], end: edges[at + 1] },
    rate: 0,
  })

  for flow in flows {
    first = edges.partition_point(edge => edge < flow.span.start)
    end = edges.partition_point(edge => edge < flow.span.end)
    for edit link in links[first..end] { link.rate = max(link.rate, flow.rate) }
  }

  Leg { span: @span, links }
}
