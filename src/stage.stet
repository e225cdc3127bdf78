// The search takes its aims one at a time, since no weights could make one outweigh any amount of
// the next. A stage may trade away later aims as it explores, but never an earlier one.
import ./mission { Mission, Priority, priorities_of }
import ./score { Aim, Score, distance_per_lot }

// While it explores, the search counts a lost byte as this many that are only left on board.
const loss_weight = 16.0

// A mission with fewer passes, commands and due times than this gets more rounds for its late lots.
const small_mission_size = 48

pub data Stage { aim: Aim, rounds: Int, is_last: Bool = false }

pub fn stages_for(lab: Mission, rounds: Int) -> List<Stage> {
  lots = lab.satellites.flat_map(satellite => satellite.lots)
  priorities = priorities_of(lots)

  // If all bytes count the same, one stage weighs those that are lost and those that are left.
  if priorities is [priority] and lots.all(lot => lot.due is none) {
    return [Stage { aim: Aim { harm: :lost, priority }, rounds, is_last: true }]
  }

  // The stages for what's left follow every priority and seldom stop early, so they're the slowest.
  fewer_rounds = rounds.ceil_div(min(priorities.size, 3))

  // A lot that only just fits takes many tries, and a small mission has time for them.
  size = lab.passes.size + lab.commands.size + lots.count(lot => lot.due is not none)
  more_rounds = rounds * small_mission_size.ceil_div(max(size, 1))
  var stages = priorities.flat_map(priority => [
    Stage { aim: Aim { harm: :late, priority }, rounds: more_rounds },
    Stage { aim: Aim { harm: :lost, priority }, rounds },
    Stage { aim: Aim { harm: :left, priority }, rounds: fewer_rounds },
  ])

  stages.sort_by(stage => stage.aim.rank())
  stages[stages.size - 1].is_last = true
  stages
}

// The search saves time by not following the data below this priority.
pub fn Stage.lowest_priority(self) -> Priority {
  if @aim.harm is :left { 0 } else { @aim.priority }
}

// Only a stage for late lots cares how close they come to being on time.
pub fn Stage.counts_distance(self) -> Bool { @aim.harm is :late }

// The last stage always runs in full, since it also has to deliver early.
pub fn Stage.may_stop(self, current: Score) -> Bool { not @is_last and current.count(@aim) == 0 }

// Returns the harm that's at stake in a pass that could bring down this many bytes.
pub fn Stage.stake(self, bytes: Int) -> F64 {
  match @aim.harm {
    :late => 1.0
    :lost if not @is_last => loss_weight * F64(bytes)
    :lost | :left => F64(bytes)
  }
}

// A change that's a `risk` is kept now and then, and more often if its harm is small.
pub type Ruling = keep | undo | risk(F64)

pub fn Stage.ruling(self, rise: Score) -> Ruling {
  is_no_worse = rise <= Score {}
  if rise.counts[..@aim.rank()].any(count => count != 0) {
    return if is_no_worse { :keep } else { :undo }
  }

  count = F64(rise.count(@aim))
  match @aim.harm {
    :late => ruling_on_lateness(count, F64(rise.distance) / distance_per_lot)
    :lost | :left if is_no_worse => :keep
    :lost => :risk((loss_weight - 1.0) * count + F64(rise.undelivered(@aim.priority)))
    :left => :risk(count)
  }
}

// Later aims have no say in this, or they'd take back each step toward a lot that needs several.
fn ruling_on_lateness(lots: F64, distance: F64) -> Ruling {
  if lots > 0.0 { return :risk(lots + max(distance, 0.0)) }
  if lots < 0.0 or distance <= 0.0 { :keep } else { :risk(distance) }
}
