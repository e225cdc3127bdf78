import ./drawn_missions { Shape, random_mission, with_outages }
import ./mission { PassId }
import ./model
import ./outages { Outages }
import ./sample_files { as_read }
import ./samples { burst, command_for, download, flow, mission_of, pass_of, satellite, uplink }
import ./span { Span }

test "a command is kept even though it costs a full recorder" {
  link = [flow(100, 200, 10_000)]
  lab = mission_of(
    [30],
    [satellite(1_000_000, [burst(0, 1_000_000), burst(500, 1_000_000)]), satellite(0, [])],
    [pass_of(0, 0, link), pass_of(1, 0, link)],
    [command_for(1, 100)],
  )
  plan = Plan.of(lab)
  expect plan.contacts == [uplink(1, 100, 200, 0)]
  expect plan.ledgers[SatelliteId(0)].totals.lost == 1_000_000
}

test "data comes down in the first pass that can take it, and no antenna time is wasted" {
  lab = mission_of(
    [30],
    [satellite(1000, [burst(150, 95)])],
    [pass_of(0, 0, [flow(100, 200, 10)]), pass_of(0, 0, [flow(900, 1000, 50)])],
  )
  expect Plan.of(lab).contacts == [download(0, 150, 160)]
}

test "a satellite with nothing to send doesn't hold up another" {
  link = [flow(100, 700, 10)]
  lab = mission_of(
    [30],
    [satellite(0, []), satellite(1000, [burst(0, 100)])],
    [pass_of(0, 0, link), pass_of(1, 0, link)],
  )
  expect Plan.of(lab, Effort(each(95..105))).contacts == [download(1, 100, 110)]
}

// A command cuts the first pass in two, and the next pass has room for all of the data.
fn downloads_in_first_pass(next_pass: Int) -> Int {
  lab = mission_of(
    [30],
    [satellite(1000, [burst(0, 1000)])],
    [pass_of(0, 0, [flow(100, 200, 10)]), pass_of(0, 0, [flow(next_pass, next_pass + 100, 10)])],
    [command_for(0, 20, start: 140, end: 160)],
  )
  Plan.of(lab).contacts.count(contact => contact.is_download() and contact.pass == PassId(0))
}

test "a flyover gets a second download only if that delivers a good deal sooner" {
  expect downloads_in_first_pass(next_pass: 300) == 1
  expect downloads_in_first_pass(next_pass: 9000) == 2
}

// Two outages cut the first pass in three, and the next pass has room for all of the data.
fn around_outages(bytes: Int, turn: Int, next_pass: Int) -> List<Span> {
  var lab = mission_of(
    [turn],
    [satellite(1000, [burst(0, bytes)])],
    [pass_of(0, 0, [flow(100, 200, 10)]), pass_of(0, 0, [flow(next_pass, next_pass + 10, 100)])],
  )
  lab.antennas[0].outages = Outages.of([Span.lasting(130, 10), Span.lasting(150, 10)])
  Plan.of(as_read(lab), Effort(each(95..105))).contacts.map(contact => contact.span)
}

test "data that fits before an outage doesn't wait until after it" {
  expect around_outages(300, turn: each(0, 5), next_pass: 9000) == [Span.lasting(100, 30)]
}

test "an outage doesn't make two flyovers of one, with a download for each" {
  // Two turns of 5 seconds would cost all that the middle part could bring.
  (turn, next_pass, downloads) = each((0, 300, 1), (5, 300, 1), (0, 9000, 3), (5, 9000, 2))
  expect around_outages(1000, turn, next_pass).count(span => span.end <= 200) == downloads
}

test "a higher effort saves more data" {
  labs = List.filled_by(10, seed => random_mission(u64(seed), Shape { satellites: 4 }))
  lost = [1, 50].map(
    effort => labs.sum(lab => model.score(lab, Plan.of(lab, Effort(effort)).contacts).0)
  )
  expect lost[1] < lost[0]
}

test "a mission may have nothing in it, or no passes" {
  expect Plan.of(mission_of([], [], [])).contacts.is_empty()

  plan = Plan.of(mission_of([], [satellite(10, [burst(9999, 25)])], [], [command_for(0, 1)]))
  expect plan.ledgers[SatelliteId(0)].totals.lost == 15
  expect plan.missed == [Miss { command: CommandId(0), reason: :no_pass }]
}

test "a plan keeps the rules, as the model sees them" (seed: u64, has_dropouts: Bool) {
  lab = random_mission(seed, Shape { commands: 6, has_dropouts })
  plan = Plan.of(lab, 5)
  for at, contact in plan.contacts {
    expect not plan.contacts[..at].any(other => model.clash(lab, contact, other))
    expect contact.is_download() or model.always_has_link(lab, contact)
  }

  expect plan.contacts.count(contact => not contact.is_download()) + plan.missed.size == 6
  for at, ledger in plan.ledgers.items {
    expected = model.history(lab, at, plan.contacts)
    expect (ledger.totals.received, ledger.totals.stored, ledger.totals.lost)
      == (expected.count(:received), expected.count(:stored), expected.count(:lost))
  }
}

// The model gets the whole passes, so it doesn't depend on how they're cut.
test "a plan keeps out of outages, turns outside them, and sends each command that fits" (
  seed: u64,
) {
  written = with_outages(random_mission(seed, Shape { seconds: 25, commands: 5 }), seed)
  lab = as_read(written)
  plan = Plan.of(lab, 5)
  contacts = plan.contacts.map(contact => Contact {
    ..contact,
    pass: source_of(lab.passes[contact.pass], written),
  })

  for at, contact in contacts {
    expect not contacts[..at].any(other => model.clash(written, contact, other))

    antenna = written.antennas[written.passes[contact.pass].antenna]
    for second in contact.span.start..contact.span.end { expect not model.is_down(antenna, second) }
  }

  var booked = List<CommandId>()
  for id: CommandId, _ in written.commands {
    reason = plan.missed.first_where(miss => miss.command == id)?.reason
    expect (reason is none) == model.can_all_fit(written, [id] + booked)
    expect (reason is some(:no_pass)) == not model.can_all_fit(written, [id])
    if reason is none { booked.push(id) }
  }
}

fn source_of(cut: mission.Pass, written: Mission) -> PassId {
  at = written.passes.find_where(
    pass => (pass.antenna, pass.satellite) == (cut.antenna, cut.satellite)
      and pass.span.contains(cut.span)
  )
  PassId(at else panic("each part comes from one of the lab's passes"))
}

test "a download runs from its first byte to its last" (seed: u64, has_dropouts: Bool) {
  lab = random_mission(seed, Shape { commands: 6, has_dropouts })
  contacts = Plan.of(lab, 2).contacts
  histories = List.filled_by(lab.satellites.size, at => model.history(lab, at, contacts))
  for contact in contacts.filter(each => each.is_download()) {
    sent = histories[Int(lab.passes[contact.pass].satellite)].sent_in(contact.span)
    expect sent.first()?.left_in == contact.span.start
    expect sent.last()?.left_in == contact.span.end - 1
  }
}

test "the checks refuse a command that's dropped, repeated, or both sent and missed" {
  lab = mission_of([0], [satellite(0, [])], [pass_of(0, 0, [flow(0, 9, 1)])], [command_for(0, 1)])
  (sent, moved) = (uplink(0, 0, 1, 0), uplink(0, 5, 6, 0))
  miss = Miss { command: CommandId(0), reason: :undecided }
  expect keeps_commands([sent], [moved]) and not keeps_commands([sent], [download(0, 0, 9)])
  expect accounts_for_commands(lab, [sent], []) and accounts_for_commands(lab, [], [miss])
  expect not accounts_for_commands(lab, [], [])
  expect not accounts_for_commands(lab, [sent, moved], [])
  expect not accounts_for_commands(lab, [], [miss, miss])
  expect not accounts_for_commands(lab, [sent], [miss])
}

test "the same commands are sent when there's no data to download" (
  seed: u64,
  has_dropouts: Bool,
  has_priorities: Bool,
  has_dues: Bool,
) {
  shape = Shape { seconds: 25, commands: 8, has_dropouts, has_priorities, has_dues }
  lab = random_mission(seed, shape)
  idle = Mission { ..lab, satellites: lab.satellites.map(_ => satellite(0, [])) }
  expect Plan.of(lab, 2).missed == Plan.of(idle, 2).missed
}

test "a command that can't fit costs no data, whatever it's missed as" (
  seed: u64,
  has_dropouts: Bool,
  is_listed_last: Bool,
) {
  drawn = random_mission(seed, Shape { seconds: 25, commands: 6, has_dropouts })
  hard = samples.undecidable_mission()
  commands = if is_listed_last {
    drawn.commands + hard.commands
  } else {
    hard.commands + drawn.commands
  }

  lab = Mission { ..drawn, period: hard.period, passes: drawn.passes + hard.passes, commands }
  plan = Plan.of(lab, 1)
  expect plan.missed.any(miss => miss.reason is :undecided)

  var sent_only = copy lab
  for miss in reverse plan.missed { _ = sent_only.commands.remove(Int(miss.command)) }
  expect plan.ledgers.items.map(ledger => ledger.totals)
    == Plan.of(sent_only, 1).ledgers.items.map(ledger => ledger.totals)
}

test "giving back idle time changes nothing for any byte" (seed: u64) {
  lab = random_mission(seed, Shape {})
  proposed = search.add_downloads(lab, [], search.Settings { rounds: 1 })
  trimmed = without_idle_time(lab, proposed)
  for at in 0..lab.satellites.size {
    expect model.history(lab, at, trimmed) == model.history(lab, at, proposed)
  }
}

// Each pass is a satellite, a start and an end, over one antenna.
fn with_backlogs(passes: [(Int, Int, Int)], commands: [mission.Command]) -> Mission {
  mission_of(
    [30],
    List.filled(2, satellite(90_000, [burst(-1, 90_000)])),
    passes.map(((owner, start, end)) => pass_of(owner, 0, [flow(start, end, 10)])),
    commands,
  )
}

test "a download doesn't get the room that a later command opens for an undecided one" {
  passes = [
    (0, 0, 280),
    (0, 2000, 2329),
    (0, 3000, 3394),
    (1, 3000, 3459),
    (0, 4000, 4277),
    (1, 4000, 4462),
  ]
  commands = [110, 144, 162, 186].map(seconds => command_for(0, seconds))
    + [command_for(0, 74, end: 2000)]
    + [(0, 122), (0, 194), (1, 135), (1, 61), (0, 96), (0, 86), (0, 37), (1, 35)].map(
      ((owner, seconds)) => command_for(owner, seconds)
    )
  expect Plan.of(with_backlogs(passes, commands), 1).missed == []
}

test "commands move, but don't leave an undecided one the room that moving freely would" {
  // The second command's link has more openings than the searches may look at.
  flicker = List.filled_by(50_000, second => flow(second, second + 1, second % 2))
  passes = [
    pass_of(0, 0, [flow(0, 50_000, 10)]),
    pass_of(1, 0, flicker),
    pass_of(0, 0, [flow(60_000, 110_000, 1)]),
    pass_of(0, 0, [flow(120_000, 120_050, 10), flow(120_050, 120_100, 1)]),
  ]
  commands = [command_for(0, 50_000), command_for(1, 1), command_for(0, 50, start: 120_000)]
  satellites = [satellite(900_000, [burst(-1, 900_000)]), satellite(0, [])]
  var lab = mission_of([30], satellites, passes, commands)
  lab.period = Span { start: 0, end: 130_000 }
  for edit command in lab.commands { command.window.end = lab.period.end }

  booked = book_commands(lab, Budget.for_effort(1)).contacts
  in_the_way = uplink(0, 0, 50_000, 0)
  moved_freely = search.add_downloads(lab, booked, search.Settings { rounds: 1 })
  expect booked.has(in_the_way) and not moved_freely.has(in_the_way)

  plan = Plan.of(lab, 1)
  expect plan.missed == [Miss { command: CommandId(1), reason: :undecided }]
  expect plan.contacts.has(in_the_way)
  expect booked.any(contact => not plan.contacts.has(contact))
}

test "a command that only just fits wins over a shorter one that's listed after it" {
  passes = [
    (0, 0, 320),
    (1, 0, 320),
    (0, 1000, 1410),
    (0, 2000, 2340),
    (0, 3000, 3380),
    (1, 3000, 3380),
    (0, 4000, 4230),
    (0, 5000, 5350),
  ]
  commands = [
    command_for(0, 50),
    command_for(0, 80),
    command_for(0, 30, start: 1000, end: 4000),
    command_for(0, 40, end: 5000),
    command_for(0, 60),
    command_for(0, 60),
    command_for(0, 90, end: 5000),
    command_for(0, 120),
    command_for(0, 160),
    command_for(0, 100),
    command_for(0, 150, end: 5000),
    command_for(1, 110),
    command_for(1, 170),
    command_for(0, 180),
    command_for(0, 180, start: 2000),
    command_for(0, 120, end: 5000),
    command_for(0, 120, end: 1000),
    command_for(0, 160),
    command_for(1, 90),
  ]
  missed = Plan.of(with_backlogs(passes, commands), 10).missed
  expect missed is [Miss { command, reason: :crowded_out(_) }] and command == CommandId(18)
}

// The passes begin 1,000 seconds apart. Each command has its seconds, and the first and the last
// pass that it may use.
fn one_satellite(lengths: [Int], commands: [(Int, Int, Int)]) -> Mission {
  with_backlogs(
    List.filled_by(lengths.size, at => (0, 1000 * at, 1000 * at + lengths[at])),
    commands.map(
      ((seconds, first, last)) => command_for(0, seconds, 1000 * first, 1000 * last + 1000)
    ),
  )
}

test "an undecided command doesn't lose its place to a longer one that's listed after it" {
  lab = one_satellite(
    [200, 350, 400, 360, 290],
    [
      (160, 0, 4),
      (60, 0, 4),
      (110, 0, 2),
      (90, 0, 4),
      (40, 4, 4),
      (70, 0, 4),
      (150, 0, 1),
      (80, 0, 4),
      (170, 1, 2),
      (50, 3, 3),
      (80, 0, 4),
      (140, 1, 4),
      (140, 0, 4),
      (60, 4, 4),
      (150, 0, 4),
      (180, 0, 4),
    ],
  )
  expect Plan.of(lab, 1).missed.map(miss => miss.command) == [CommandId(15)]
}

test "twenty commands that fit into six passes are all sent" {
  lab = one_satellite(
    [360, 300, 570, 320, 310, 510],
    [
      (155, 0, 5),
      (165, 0, 5),
      (177, 1, 3),
      (101, 2, 4),
      (92, 3, 3),
      (35, 5, 5),
      (173, 1, 5),
      (149, 0, 5),
      (103, 0, 5),
      (84, 0, 5),
      (129, 4, 4),
      (112, 5, 5),
      (170, 0, 5),
      (53, 0, 5),
      (30, 0, 5),
      (103, 0, 5),
      (145, 0, 5),
      (109, 4, 4),
      (101, 2, 3),
      (125, 0, 5),
    ],
  )
  expect Plan.of(lab).missed == []
}

test "if every command is sent, the order of their list changes nothing" (seed: u64) {
  lab = random_mission(seed, Shape { commands: 6, has_priorities: true, has_dues: true })
  plan = Plan.of(lab, 2)
  if plan.missed.any(miss => miss.reason is not :no_pass) { return }

  reversed = Plan.of(Mission { ..lab, commands: lab.commands.reversed() }, 2)
  expect reversed.contacts.map(contact => (contact.pass, contact.span, contact.is_download()))
    == plan.contacts.map(contact => (contact.pass, contact.span, contact.is_download()))
}
