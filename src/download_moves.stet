// The moves that the search tries on downloads. Each changes the draft, and the search then keeps
// or undoes that.
import random { Rng }
import ./edits
import ./mission { Mission, PassId }
import ./pick
import ./schedule { Contact }
import ./span { Span }
import ./timetable { Timetable }

// How often a download that's picked is changed, in place of seizing new time for its pass.
const change_odds = 0.6

// How often that change is a hop, if an outage has cut the pass.
const hop_odds = 0.2

pub fn make_any(lab: Mission, edit draft: Timetable, edit rng: Rng, pass: PassId) {
  picked = rng.choice(draft.on_pass[pass])
  if picked is some(contact) and contact.is_download() and rng.chance(change_odds) {
    if pass.span != pass.whole and rng.chance(hop_odds) {
      hop(lab, edit draft, edit rng, contact)
    } else {
      adjust(lab, edit draft, edit rng, contact)
    }
  } else {
    seize_any_span(lab, edit draft, edit rng, pass)
  }
}

fn seize_any_span(lab: Mission, edit draft: Timetable, edit rng: Rng, pass: PassId) {
  (a, b) = (pick.time_in(edit rng, lab, pass), pick.time_in(edit rng, lab, pass))
  edits.seize(edit draft, pass, Span.between(min(a, b), max(a, b)) else pass.span)
}

// A download can't slide past an outage, so this moves it to any part of its flyover in one step.
fn hop(lab: Mission, edit draft: Timetable, edit rng: Rng, contact: Contact) {
  flyover =
    draft.rivals[contact.pass].filter(rival => rival.pass.satellite == contact.pass.satellite)
  target = rng.choice(flyover) else panic("each pass is its own rival")
  draft.remove(contact)
  edits.seize(edit draft, target.pass, target.pass.span)
}

type Adjustment = move_start | move_end | slide | give_up

fn adjust(lab: Mission, edit draft: Timetable, edit rng: Rng, contact: Contact) {
  pass = contact.pass
  Span { start, end } = contact.span
  wanted = match Adjustment.all[rng.below(Adjustment.all.size)] {
    :move_start => Span.between(pick.time_near(edit rng, lab, pass, start), end)
    :move_end => Span.between(start, pick.time_near(edit rng, lab, pass, end))
    :slide => some(Span.lasting(start + pick.shift(edit rng, pass.span), end - start))
    :give_up => none
  }

  draft.remove(contact)
  if wanted?.intersection(pass.span) is some(span) { edits.seize(edit draft, pass, span) }
}

// Moves the satellite to this pass for just as long as it's the faster one, as when another antenna
// is blocked. Times that are picked at random would seldom hit both ends of that. Returns false if
// it's never faster.
pub fn hand_over(lab: Mission, edit draft: Timetable, edit rng: Rng, pass: PassId) -> Bool {
  span = rng.choice(edits.faster_spans(lab, draft, pass)) else return false
  edits.seize(edit draft, pass, span)
  true
}
