// Lines up the commands of one antenna in a given order, so that one can push others aside.
import ./mission { Mission }
import ./opening { Opening }
import ./schedule { Contact }
import ./timetable { gap_between }

// When a command would start, in one of its openings.
pub data Place { opening: Opening, start: Int }

pub fn Place.contact(self) -> Contact { @opening.contact_at(@start) }

// Moves the places apart, and keeps their order. The `favored` one only moves if the others can go
// no further. Returns none if they don't fit.
pub fn spaced_out(lab: Mission, take places: List<Place>, favored: Int) -> List<Place>? {
  push_earlier(lab, edit places[..favored + 1])
  push_later(lab, edit places)
  push_earlier(lab, edit places)
  if places.all(place => place.start >= place.opening.span.start) { places } else { none }
}

fn push_earlier(lab: Mission, edit places: [Place]) {
  for at in reverse 0..places.size {
    Place { opening, start } = places[at]
    var end = opening.span.end
    if places.get(at + 1) is some(next) {
      end = min(end, next.start - gap(lab, opening, next.opening))
    }

    places[at].start = min(start, end - opening.seconds)
  }
}

fn push_later(lab: Mission, edit places: [Place]) {
  for at in 0..places.size {
    Place { opening, start } = places[at]
    var earliest = opening.span.start
    if places.get(at - 1) is some(previous) {
      earliest = max(earliest, previous.contact().span.end + gap(lab, previous.opening, opening))
    }

    places[at].start = max(start, earliest)
  }
}

fn gap(lab: Mission, a: Opening, b: Opening) -> Int {
  gap_between(lab, a.pass, b.pass) else panic("they share an antenna")
}
