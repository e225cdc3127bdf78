// Short ways for tests to write missions and contacts.
import random
import ./mission {
  Antenna, AntennaId, Batch, Command, CommandId, Flow, Mission, Pass, PassId, Satellite,
  SatelliteId, Window,
}
import ./outages { Outages }
import ./schedule { Contact }
import ./span { Span }

pub fn flow(start: Int, end: Int, rate: Int) -> Flow { Flow { span: Span { start, end }, rate } }

pub fn burst(at: Int, bytes: Int) -> Flow { flow(at, at + 1, bytes) }

pub fn satellite(capacity: Int, flows: [Flow]) -> Satellite {
  batches = List.filled_by(flows.size, at => Batch { name: "batch{at}", flow: flows[at] })
  Satellite { name: "satellite", capacity, batches }
}

pub fn with_priorities(take craft: Satellite, priorities: [Int]) -> Satellite {
  for at, priority in priorities { craft.batches[at].priority = priority }
  craft
}

// Every batch from `first` on gets the same due time.
pub fn with_due(take craft: Satellite, due: Int, first: Int = 0) -> Satellite {
  for edit batch in craft.batches[first..] { batch.due = due }
  craft
}

pub fn pass_of(owner: Int, antenna: Int, link: [Flow]) -> Pass {
  span = Span { start: link[0].span.start, end: link[link.size - 1].span.end }
  Pass { antenna: AntennaId(antenna), satellite: SatelliteId(owner), span, whole: span, link }
}

pub fn command_for(owner: Int, seconds: Int, start: Int = 0, end: Int = 10_000) -> Command {
  Command { name: "command", satellite: SatelliteId(owner), seconds, window: Window { start, end } }
}

// There's an antenna for each turning time. The passes have to be in order.
pub fn mission_of(
  turns: [Int],
  satellites: [Satellite],
  passes: [Pass],
  commands: [Command] = [],
) -> Mission {
  antennas = turns.map(turn => Antenna { name: "antenna", turn_seconds: turn, can_command: true })
  Mission { period: Span { start: 0, end: 10_000 }, antennas, satellites, passes, commands }
}

pub fn download(pass: Int, start: Int, end: Int) -> Contact {
  Contact { pass: PassId(pass), span: Span { start, end }, purpose: :download }
}

pub fn uplink(pass: Int, start: Int, end: Int, command: Int) -> Contact {
  Contact { ..download(pass, start, end), purpose: :command(CommandId(command)) }
}

// With an effort of 1, the last of its 16 commands is undecided. The lengths are even and the
// passes' are odd, so that one only seems to have room.
pub fn undecidable_mission() -> Mission {
  lengths = List.filled_by(15, at => 40 + 2 * at) + [92]
  with_own_names(
    mission_of(
      [30],
      [satellite(90_000, [burst(0, 90_000)])],
      [1000, 2000, 3000].map(start => pass_of(0, 0, [flow(start, start + 301, 90_000 / start)])),
      lengths.map(seconds => command_for(0, seconds)),
    )
  )
}

pub data Shape {
  seconds: Int = 60,
  antennas: Int = 2,
  satellites: Int = 3,
  commands: Int = 0,
  has_dropouts: Bool = false,
  has_priorities: Bool = false,
  has_dues: Bool = false,
}

// A short and crowded mission, with small numbers so that ties are common.
pub fn random_mission(seed: u64, shape: Shape) -> Mission {
  var rng = random.new(seed)
  period = Span { start: 0, end: shape.seconds }
  antennas = List.filled_by(shape.antennas, at => Antenna {
    name: "antenna",
    turn_seconds: rng.below(4),
    can_command: at == 0 or rng.chance(0.7),
  })

  var satellites = List.filled_by(shape.satellites, _ => random_satellite(edit rng, shape.seconds))

  var passes = List<Pass>()
  for owner in 0..shape.satellites {
    for antenna in 0..shape.antennas {
      for link in random_links(edit rng, shape.seconds) {
        passes.push(
          pass_of(
            owner,
            antenna,
            if shape.has_dropouts { with_dropouts(edit rng, link) } else { link },
          )
        )
      }
    }
  }

  passes.sort_by(pass => pass.span.start)
  commands = List.filled_by(shape.commands, _ => {
    start = rng.below(shape.seconds / 3)
    command_for(
      rng.below(shape.satellites),
      rng.between(1, 4),
      start,
      start + rng.between(8, shape.seconds),
    )
  })

  if shape.has_dues { add_small_lots(edit rng, edit satellites, shape.seconds) }
  if shape.has_priorities { draw_priorities(edit rng, edit satellites) }
  if shape.has_dues { draw_dues(edit rng, edit satellites) }
  with_own_names(Mission { period, antennas, satellites, passes, commands })
}

// The passes stay whole, as the lab would write them, so plan the mission that's read from its
// file.
pub fn with_outages(take lab: Mission, seed: u64) -> Mission {
  var rng = random.new(~seed)
  for edit antenna in lab.antennas {
    spans = List.filled_by(
      rng.between(0, lab.period.seconds() / 5),
      _ => Span.lasting(rng.between(-3, lab.period.end), rng.between(1, 4)),
    )
    antenna.outages = Outages.of(spans)
  }

  lab
}

// A mission has just a few priorities, so that lots often share one.
fn draw_priorities(edit rng: random.Rng, edit satellites: List<Satellite>) {
  choices = [0, rng.between(1, 8), rng.between(1, 9)]
  for edit craft in satellites {
    for edit batch in craft.batches[1..] { batch.priority = choices[rng.below(3)] }
  }
}

// Each satellite gets two more lots, which are small and early enough to have a chance of being on
// time.
fn add_small_lots(edit rng: random.Rng, edit satellites: List<Satellite>, seconds: Int) {
  for edit craft in satellites {
    start = rng.below(seconds * 2 / 3)
    brief = flow(start, start + rng.between(2, 4), rng.between(1, 2))
    for gathering in [burst(rng.below(seconds * 2 / 3), rng.between(1, 8)), brief] {
      craft.batches.push(Batch { name: "batch{craft.batches.size}", flow: gathering })
    }
  }
}

// A due time may be past the period's end.
fn draw_dues(edit rng: random.Rng, edit satellites: List<Satellite>) {
  for edit craft in satellites {
    for edit batch in craft.batches[1..] {
      if rng.chance(0.6) { batch.due = batch.flow.span.end + rng.below(20) }
    }
  }
}

// A few flyovers of two satellites, and commands that come to a little more than those can hold.
pub fn tight_mission(seed: u64) -> Mission {
  var rng = random.new(seed), passes = List<Pass>(), spare = 0
  flyovers = rng.between(3, 5)
  for at in 0..flyovers {
    seconds = rng.between(20, 50)
    spare += seconds
    for owner in 0..2 {
      start = 100 * at + owner * rng.below(5)
      passes.push(pass_of(owner, 0, [flow(start, start + seconds, 1)]))
    }
  }

  var commands = List<Command>()
  while spare >= 0 {
    first = if rng.chance(0.6) { 0 } else { rng.below(flyovers) }
    last = if rng.chance(0.6) { flyovers - 1 } else { rng.between(first, flyovers - 1) }
    seconds = rng.between(3, 16)
    commands.push(command_for(rng.below(2), seconds, 100 * first, 100 * last + 100))
    spare -= seconds
  }

  backlog = satellite(99, [burst(-1, 99)])
  mission_of([rng.below(4)], [backlog, backlog], passes, commands)
}

// The commands are read off a schedule that nearly fills six flyovers, so they can all be sent.
pub fn solvable_mission(seed: u64) -> Mission {
  var rng = random.new(seed), passes = List<Pass>(), commands = List<Command>()
  turn = rng.below(30)
  for at in 0..6 {
    var end = 1000 * at
    for owner in 0..2 {
      for _ in 0..rng.between(1, 3) {
        first = if rng.chance(0.7) { 0 } else { rng.between(0, at) }
        last = if rng.chance(0.7) { 5 } else { rng.between(at, 5) }
        seconds = rng.between(30, 150)
        commands.push(command_for(owner, seconds, 1000 * first, 1000 * last + 1000))
        end += seconds
      }
    }

    link = [flow(1000 * at, end + turn + rng.below(10), 1)]
    passes.extend([pass_of(0, 0, link), pass_of(1, 0, link)])
  }

  rng.shuffle(edit commands)
  mission_of([turn], List.filled(2, satellite(0, [])), passes, commands)
}

// Two satellites share twelve flyovers. Their commands are listed by soonest end, and take from
// about two thirds of the time to nearly all of it.
pub fn deadline_mission(seed: u64) -> Mission {
  var rng = random.new(seed)
  passes = List.filled_by(24, at => {
    start = 800 * (at / 2) + 50 * (at % 2)
    pass_of(at % 2, 0, [flow(start, start + 200, 1)])
  })

  (count, window) = (rng.between(35, 55), rng.between(3000, 20_000))
  commands = List.filled_by(count, at => {
    end = 9600 * (at + 1) / count
    command_for(rng.below(2), rng.between(20, 80), end - window, end)
  })

  backlog = satellite(999, [burst(-1, 999)])
  with_own_names(mission_of([rng.below(20)], [backlog, backlog], passes, commands))
}

// Numbers the names, so that a report can't give one in place of another unnoticed.
pub fn with_own_names(take lab: Mission) -> Mission {
  for at, edit antenna in lab.antennas { antenna.name = "antenna{at}" }
  for at, edit craft in lab.satellites { craft.name = "satellite{at}" }
  for at, edit command in lab.commands { command.name = "command{at}" }
  lab
}

fn random_satellite(edit rng: random.Rng, seconds: Int) -> Satellite {
  capacity = rng.below(25)
  start = rng.below(seconds)
  satellite(capacity, [
    burst(-1, rng.between(0, capacity)),
    flow(0, seconds, rng.below(2)),
    burst(rng.below(seconds), rng.below(20)),
    flow(start, rng.between(start + 1, seconds), rng.below(3)),
  ])
}

fn random_links(edit rng: random.Rng, seconds: Int) -> List<List<Flow>> {
  var links = List<List<Flow>>(), start = rng.below(8)
  loop {
    middle = start + rng.between(1, 5)
    end = middle + rng.between(1, 5)
    if end > seconds { return links }
    links.push([flow(start, middle, rng.below(6)), flow(middle, end, rng.below(6))])
    start = end + rng.below(12)
  }
}

// Takes away single seconds, so that a pass may lose its link and get it back several times.
fn with_dropouts(edit rng: random.Rng, link: [Flow]) -> List<Flow> {
  var broken = List<Flow>()
  for whole in link {
    for second in whole.span.start..whole.span.end {
      broken.push(flow(second, second + 1, if rng.chance(0.15) { 0 } else { whole.rate }))
    }
  }

  broken
}
