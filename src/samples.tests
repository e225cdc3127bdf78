// Short ways for tests to write missions and contacts.
import ./mission {
  Antenna, AntennaId, Command, CommandId, Flow, Lot, Mission, Pass, PassId, Satellite, SatelliteId,
  Window,
}
import ./schedule { Contact }
import ./span { Span }

pub fn flow(start: Int, end: Int, rate: Int) -> Flow { Flow { span: Span { start, end }, rate } }

pub fn burst(at: Int, bytes: Int) -> Flow { flow(at, at + 1, bytes) }

pub fn satellite(capacity: Int, flows: [Flow]) -> Satellite {
  lots = List.filled_by(flows.size, at => Lot { name: "lot{at}", flow: flows[at] })
  Satellite { name: "satellite", capacity, lots }
}

pub fn with_priorities(take craft: Satellite, priorities: [Int]) -> Satellite {
  for at, priority in priorities { craft.lots[at].priority = priority }
  craft
}

// Every lot from `first` on gets the same due time.
pub fn with_due(take craft: Satellite, due: Int, first: Int = 0) -> Satellite {
  for edit lot in craft.lots[first..] { lot.due = due }
  craft
}

pub fn pass_of(owner: Int, antenna: Int, link: [Flow]) -> Pass {
  span = Span { start: link[0].span.start, end: link[link.size - 1].span.end }
  Pass { antenna: AntennaId(antenna), satellite: SatelliteId(owner), span, whole: span, link }
}

pub fn command_for(owner: Int, seconds: Int, start: Int = 0, end: Int = 10_000) -> Command {
  Command { name: "command", satellite: SatelliteId(owner), seconds, window: Window { start, end } }
}

// There's an antenna for each turning time. The passes have to be in order.
pub fn mission_of(
  turns: [Int],
  satellites: [Satellite],
  passes: [Pass],
  commands: [Command] = [],
) -> Mission {
  antennas = turns.map(turn => Antenna { name: "antenna", turn_seconds: turn, can_command: true })
  Mission { period: Span { start: 0, end: 10_000 }, antennas, satellites, passes, commands }
}

pub fn download(pass: Int, start: Int, end: Int) -> Contact {
  Contact { pass: PassId(pass), span: Span { start, end }, purpose: :download }
}

pub fn uplink(pass: Int, start: Int, end: Int, command: Int) -> Contact {
  Contact { ..download(pass, start, end), purpose: :command(CommandId(command)) }
}

// With an effort of 1, the last of its 16 commands is undecided. The lengths are even and the
// passes' are odd, so that one only seems to have room.
pub fn undecidable_mission() -> Mission {
  lengths = List.filled_by(15, at => 40 + 2 * at) + [92]
  with_own_names(
    mission_of(
      [30],
      [satellite(90_000, [burst(0, 90_000)])],
      [1000, 2000, 3000].map(start => pass_of(0, 0, [flow(start, start + 301, 90_000 / start)])),
      lengths.map(seconds => command_for(0, seconds)),
    )
  )
}

// Numbers the names, so that a report can't give one in place of another unnoticed.
pub fn with_own_names(take lab: Mission) -> Mission {
  for at, edit antenna in lab.antennas { antenna.name = "antenna{at}" }
  for at, edit craft in lab.satellites { craft.name = "satellite{at}" }
  for at, edit command in lab.commands { command.name = "command{at}" }
  lab
}
