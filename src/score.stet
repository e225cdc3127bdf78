// What the planner aims for, and in what order.
import ./mission { Priority, priority_count }

// Late lots, lost bytes, or bytes that are left on board at the end.
pub type Harm = late | lost | left

pub data Aim { harm: Harm, priority: Priority }

const aim_count = 3 * priority_count

// An aim outweighs any amount of those with later ranks.
pub fn Aim.rank(self) -> Int {
  higher = priority_count - 1 - @priority
  match @harm {
    :late => 2 * higher
    :lost => 2 * higher + 1
    :left => 2 * priority_count + higher
  }
}

// Less is better.
pub data Score {
  counts: [Int; aim_count] = [0; aim_count],  // the harm for each aim, in order of rank
  delay: i128 = 0,
  distance: Int = 0,  // how far the late lots are from being on time, as a hint for the search
}

// This much distance counts like one more late lot.
pub const distance_per_lot = 1.0e9

pub Score is Ordered

pub fn Score.count(self, aim: Aim) -> Int { @counts[aim.rank()] }

pub fn Score.add(edit self, harm: Harm, priority: Priority, count: Int) {
  @counts[Aim { harm, priority }.rank()] += count
}

// Counts the bytes of a priority and above that are lost or left on board.
pub fn Score.undelivered(self, lowest: Priority) -> Int {
  var bytes = 0
  for priority in lowest..priority_count {
    bytes += @count(Aim { harm: :lost, priority }) + @count(Aim { harm: :left, priority })
  }

  bytes
}
