// Random times for the search's moves.
import random { Rng }
import ./mission { Mission, PassId }
import ./span { Span }

// How often a time that's wanted near another is a shift from it, and not any time in the pass.
const shift_odds = 0.7

// Picks a time in a pass, and favors its ends and the moments when its rate changes.
pub fn time_in(edit rng: Rng, lab: Mission, pass: PassId) -> Int {
  match rng.below(4) {
    0 => pass.span.start
    1 => pass.span.end
    2 => pass.link[rng.below(pass.link.size)].span.start
    else => rng.between(pass.span.start, pass.span.end)
  }
}

pub fn time_near(edit rng: Rng, lab: Mission, pass: PassId, time: Int) -> Int {
  if rng.chance(shift_odds) {
    time + shift(edit rng, pass.span)
  } else {
    time_in(edit rng, lab, pass)
  }
}

// Picks a distance either way, with each order of magnitude up to the span's length as likely.
pub fn shift(edit rng: Rng, span: Span) -> Int {
  distance =
    F64(span.seconds()).pow(rng.float()).to_int() else panic("it's at most the span's length")
  if rng.chance(0.5) { distance } else { -distance }
}
