// What each round of a stage does. The first ones explore as they cool, and the rest only keep what
// helps or does no harm.
import ./stage { Stage }

// The share of the rounds that explore.
const exploring_share = 0.7

// The share of the rounds, straight after those, in which late lots yield to one another.
const yielding_share = 0.2

// The satellites that yield are drawn for this many rounds at a time. That gives another lot longer
// to take the time that it needs, before they start to pull that back.
const rounds_per_draw = 2

// The temperature falls between these, as shares of the harm that's at stake in a pass.
const first_heat = 1.0
const last_heat = 0.002

// Which satellites get credit for bringing a late lot closer to being on time.
pub type Credit = as_before | everyone | random_half

pub data Round { heat: F64, tries_handovers: Bool, credit: Credit }

pub fn Round.of(stage: Stage, number: Int) -> Round {
  progress = F64(number) / F64(stage.rounds)
  heat = heat_at(progress)

  // Exploring would soon undo a handover, but a very short search has no rounds after that.
  tries_handovers = heat == 0.0 or number == 0
  Round { heat, tries_handovers, credit: credit_in(stage, number, progress) }
}

fn heat_at(progress: F64) -> F64 {
  if progress >= exploring_share { return 0.0 }
  first_heat * (last_heat / first_heat).pow(progress / exploring_share)
}

// A lot that a command or a higher priority keeps late may hold time that would rescue another. So
// for a while after exploring, half of the satellites at a time get nothing for coming close.
fn credit_in(stage: Stage, number: Int, progress: F64) -> Credit {
  if not stage.counts_distance() or number % rounds_per_draw != 0 { return :as_before }
  is_yielding = exploring_share <= progress < exploring_share + yielding_share
  if is_yielding { :random_half } else { :everyone }
}
