// Missions that are drawn from a seed.
import random
import ./mission { Antenna, Command, Flow, Lot, Mission, Pass, Satellite }
import ./outages { Outages }
import ./samples {
  burst, command_for, flow, mission_of, pass_of, satellite, with_due, with_own_names,
  with_priorities,
}
import ./span { Span }

pub data Shape {
  seconds: Int = 60,
  antennas: Int = 2,
  satellites: Int = 3,
  commands: Int = 0,
  has_dropouts: Bool = false,
  has_priorities: Bool = false,
  has_dues: Bool = false,
}

// A short and crowded mission, with small numbers so that ties are common.
pub fn random_mission(seed: u64, shape: Shape) -> Mission {
  var rng = random.new(seed)
  period = Span { start: 0, end: shape.seconds }
  antennas = List.filled_by(shape.antennas, at => Antenna {
    name: "antenna",
    turn_seconds: rng.below(4),
    can_command: at == 0 or rng.chance(0.7),
  })

  var satellites = List.filled_by(shape.satellites, _ => random_satellite(edit rng, shape.seconds))

  var passes = List<Pass>()
  for owner in 0..shape.satellites {
    for antenna in 0..shape.antennas {
      for link in random_links(edit rng, shape.seconds) {
        passes.push(
          pass_of(
            owner,
            antenna,
            if shape.has_dropouts { with_dropouts(edit rng, link) } else { link },
          )
        )
      }
    }
  }

  passes.sort_by(pass => pass.span.start)
  commands = List.filled_by(shape.commands, _ => {
    start = rng.below(shape.seconds / 3)
    command_for(
      rng.below(shape.satellites),
      rng.between(1, 4),
      start,
      start + rng.between(8, shape.seconds),
    )
  })

  if shape.has_dues { add_small_lots(edit rng, edit satellites, shape.seconds) }
  if shape.has_priorities { draw_priorities(edit rng, edit satellites) }
  if shape.has_dues { draw_dues(edit rng, edit satellites) }
  with_own_names(Mission { period, antennas, satellites, passes, commands })
}

fn random_satellite(edit rng: random.Rng, seconds: Int) -> Satellite {
  capacity = rng.below(25)
  start = rng.below(seconds)
  satellite(capacity, [
    burst(-1, rng.between(0, capacity)),
    flow(0, seconds, rng.below(2)),
    burst(rng.below(seconds), rng.below(20)),
    flow(start, rng.between(start + 1, seconds), rng.below(3)),
  ])
}

fn random_links(edit rng: random.Rng, seconds: Int) -> List<List<Flow>> {
  var links = List<List<Flow>>(), start = rng.below(8)
  loop {
    middle = start + rng.between(1, 5)
    end = middle + rng.between(1, 5)
    if end > seconds { return links }
    links.push([flow(start, middle, rng.below(6)), flow(middle, end, rng.below(6))])
    start = end + rng.below(12)
  }
}

// Takes away single seconds, so that a pass may lose its link and get it back several times.
fn with_dropouts(edit rng: random.Rng, link: [Flow]) -> List<Flow> {
  var broken = List<Flow>()
  for whole in link {
    for second in whole.span.start..whole.span.end {
      broken.push(flow(second, second + 1, if rng.chance(0.15) { 0 } else { whole.rate }))
    }
  }

  broken
}

// A mission has just a few priorities, so that lots often share one.
fn draw_priorities(edit rng: random.Rng, edit satellites: List<Satellite>) {
  choices = [0, rng.between(1, 8), rng.between(1, 9)]
  for edit craft in satellites {
    for edit lot in craft.lots[1..] { lot.priority = choices[rng.below(3)] }
  }
}

// Each satellite gets two more lots, which are small and early enough to have a chance of being on
// time.
fn add_small_lots(edit rng: random.Rng, edit satellites: List<Satellite>, seconds: Int) {
  for edit craft in satellites {
    start = rng.below(seconds * 2 / 3)
    brief = flow(start, start + rng.between(2, 4), rng.between(1, 2))
    for gathering in [burst(rng.below(seconds * 2 / 3), rng.between(1, 8)), brief] {
      craft.lots.push(Lot { name: "lot{craft.lots.size}", flow: gathering })
    }
  }
}

// A due time may be past the period's end.
fn draw_dues(edit rng: random.Rng, edit satellites: List<Satellite>) {
  for edit craft in satellites {
    for edit lot in craft.lots[1..] {
      if rng.chance(0.6) { lot.due = lot.flow.span.end + rng.below(20) }
    }
  }
}

// The passes stay whole, as the lab would write them, so plan the mission that's read from its
// file.
pub fn with_outages(take lab: Mission, seed: u64) -> Mission {
  var rng = random.new(~seed)
  for edit antenna in lab.antennas {
    spans = List.filled_by(
      rng.between(0, lab.period.seconds() / 5),
      _ => Span.lasting(rng.between(-3, lab.period.end), rng.between(1, 4)),
    )
    antenna.outages = Outages.of(spans)
  }

  lab
}

// A few flyovers of two satellites, and commands that come to a little more than those can hold.
pub fn tight_mission(seed: u64) -> Mission {
  var rng = random.new(seed), passes = List<Pass>(), spare = 0
  flyovers = rng.between(3, 5)
  for at in 0..flyovers {
    seconds = rng.between(20, 50)
    spare += seconds
    for owner in 0..2 {
      start = 100 * at + owner * rng.below(5)
      passes.push(pass_of(owner, 0, [flow(start, start + seconds, 1)]))
    }
  }

  var commands = List<Command>()
  while spare >= 0 {
    first = if rng.chance(0.6) { 0 } else { rng.below(flyovers) }
    last = if rng.chance(0.6) { flyovers - 1 } else { rng.between(first, flyovers - 1) }
    seconds = rng.between(3, 16)
    commands.push(command_for(rng.below(2), seconds, 100 * first, 100 * last + 100))
    spare -= seconds
  }

  backlog = satellite(99, [burst(-1, 99)])
  mission_of([rng.below(4)], [backlog, backlog], passes, commands)
}

// The commands are read off a schedule that nearly fills six flyovers, so they can all be sent.
pub fn solvable_mission(seed: u64) -> Mission {
  var rng = random.new(seed), passes = List<Pass>(), commands = List<Command>()
  turn = rng.below(30)
  for at in 0..6 {
    var end = 1000 * at
    for owner in 0..2 {
      for _ in 0..rng.between(1, 3) {
        first = if rng.chance(0.7) { 0 } else { rng.between(0, at) }
        last = if rng.chance(0.7) { 5 } else { rng.between(at, 5) }
        seconds = rng.between(30, 150)
        commands.push(command_for(owner, seconds, 1000 * first, 1000 * last + 1000))
        end += seconds
      }
    }

    link = [flow(1000 * at, end + turn + rng.below(10), 1)]
    passes.extend([pass_of(0, 0, link), pass_of(1, 0, link)])
  }

  rng.shuffle(edit commands)
  mission_of([turn], List.filled(2, satellite(0, [])), passes, commands)
}

// Two satellites share twelve flyovers. Their commands are listed by soonest end, and take from
// about two thirds of the time to nearly all of it.
pub fn mission_listed_by_end(seed: u64) -> Mission {
  var rng = random.new(seed)
  passes = List.filled_by(24, at => {
    start = 800 * (at / 2) + 50 * (at % 2)
    pass_of(at % 2, 0, [flow(start, start + 200, 1)])
  })

  (count, window) = (rng.between(35, 55), rng.between(3000, 20_000))
  commands = List.filled_by(count, at => {
    end = 9600 * (at + 1) / count
    command_for(rng.below(2), rng.between(20, 80), end - window, end)
  })

  backlog = satellite(999, [burst(-1, 999)])
  with_own_names(mission_of([rng.below(20)], [backlog, backlog], passes, commands))
}

// The commands and lots are read off a schedule of one flyover, which has `spare` seconds left
// over.
pub fn solvable_flyover(seed: Int, satellites: Int, spare: Int) -> Mission {
  var rng = random.new(seed), lab = mission_of([60], [], []), shares = List<Span>(), now = 0
  for owner in 0..satellites {
    (start, seconds) = (now, rng.between(10, 100))
    now += seconds
    craft = with_priorities(satellite(999_000, [burst(0, 1000 * seconds)]), [1 + 4 * rng.below(3)])
    lab.satellites.push(with_due(craft, if rng.chance(0.5) { now + spare } else { 3000 }))
    for _ in 0..rng.between(1, 3) {
      command = command_for(owner, rng.between(20, 120))
      lab.commands.push(command)
      now += command.seconds
    }

    shares.push(Span { start, end: now + spare })
    now += 60
  }

  for owner, share in shares {
    end = if rng.chance(0.7) { now - 60 + spare } else { share.end }
    lab.passes.push(pass_of(owner, 0, [flow(rng.between(0, min(share.start, 60)), end, 1000)]))
  }

  lab.passes.sort_by(pass => pass.span.start)
  rng.shuffle(edit lab.commands)
  lab
}
