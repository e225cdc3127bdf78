// How long a command is searched for. This counts looks at openings, and not time on a clock, so
// that a mission always gets the same plan.
//
// A command that finds no free time first gets a short search. Only if that doesn't settle it does
// it get a long one. The long ones share a reserve, and get shorter as that runs down, so each
// further command that doesn't fit adds less time.

// The longest search gets this many looks for each unit of effort.
const looks_per_effort = 20_000

// A short search gets this fraction of the longest.
const short_search_divisor = 50

// The reserve begins with enough for this many of the longest searches.
pub const long_searches = 16

// A long search may only have this fraction of what's left in the reserve.
const reserve_divisor = 10

// A restart books everything several times over, so each time gets only this much of a reserve.
const restart_percent = 3

// Each try at booking the commands takes its own copy, and so begins with a full reserve.
pub type Budget { longest: Int, reserve: Int }

pub fn Budget.new(longest: Int) -> Budget { Budget { longest, reserve: longest * long_searches } }

pub fn Budget.for_effort(effort: u32) -> Budget { Budget(Int(effort) * looks_per_effort) }

pub fn Budget.for_restart(self) -> Budget {
  Budget { ..self, reserve: @reserve * restart_percent / 100 }
}

pub fn Budget.short_search(self) -> Int { @longest / short_search_divisor }

// Returns none once a long search would be no longer than a short one.
pub fn Budget.long_search(self) -> Int? {
  looks = min(@longest, @reserve / reserve_divisor)
  if looks > @short_search() { looks } else { none }
}

pub fn Budget.spend(edit self, looks: Int) { @reserve -= looks }

test "long searches get shorter as the reserve is spent, and then stop" {
  var budget = Budget.for_effort(1)
  expect (budget.short_search(), budget.long_search()) == (400, some(20_000))
  expect budget.for_restart().long_search() == 960

  budget.spend(220_000)
  expect budget.long_search() == 10_000
  budget.spend(96_000)
  expect budget.short_search() == 400 and budget.long_search() is none
}
