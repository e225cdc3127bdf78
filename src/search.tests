import random
import ./booking
import ./budget { Budget }
import ./drawn_missions { Shape, random_mission, solvable_flyover, tight_mission, with_outages }
import ./model
import ./optimum
import ./sample_files { as_read }
import ./samples {
  burst, command_for, download, flow, mission_of, pass_of, satellite, uplink, with_due,
  with_priorities,
}

fn searched(lab: Mission, commands: [Contact] = []) -> List<Contact> {
  add_downloads(lab, commands, Settings { rounds: 100 })
}

test "a slow link that saves data beats a fast one that doesn't" {
  lab = mission_of(
    [30],
    [
      satellite(1_000_000, [burst(0, 1_000_000)]),
      satellite(600, [burst(0, 600), burst(5000, 600)]),
    ],
    [pass_of(0, 0, [flow(100, 700, 1000)]), pass_of(1, 0, [flow(100, 700, 1)])],
  )
  expect searched(lab) == [download(1, 100, 700)]
}

test "two passes are shared to the second if that saves everything" {
  lab = mission_of(
    [60],
    [
      satellite(9000, [burst(0, 9000), burst(5000, 3170)]),
      satellite(9000, [burst(0, 9000), burst(5000, 3230)]),
    ],
    [pass_of(0, 0, [flow(100, 700, 10)]), pass_of(1, 0, [flow(200, 800, 10)])],
  )
  expect searched(lab) == [download(0, 100, 417), download(1, 477, 800)]
}

test "an antenna leaves a long pass for the fast part of another, and comes back" {
  full = satellite(1_000_000, [burst(0, 1_000_000)])
  lab = mission_of(
    [20],
    [full, full],
    [
      pass_of(0, 0, [flow(100, 900, 10)]),
      pass_of(1, 0, [flow(300, 400, 1), flow(400, 500, 90), flow(500, 600, 1)]),
    ],
  )
  expect searched(lab) == [download(0, 100, 380), download(1, 400, 500), download(0, 520, 900)]
}

test "each satellite in a chain takes its later pass, so that the last one gets its only pass" {
  craft = satellite(600, [burst(0, 600), burst(9000, 600)])
  var passes = List<mission.Pass>()
  for at in 0..4 {
    link = [flow(1000 * at + 100, 1000 * at + 700, 1)]
    if at < 3 { passes.push(pass_of(at + 1, 0, link)) }
    passes.push(pass_of(at, 0, link))
  }

  lab = mission_of([30], List.filled(4, craft), passes)
  expect model.score(lab, searched(lab)).0 == 0
}

test "a command moves to a slow pass, to leave the fast one for data" {
  lab = mission_of(
    [30],
    [satellite(90_000, [burst(0, 90_000)])],
    [pass_of(0, 0, [flow(100, 200, 100)]), pass_of(0, 0, [flow(900, 950, 5), flow(950, 990, 1)])],
    [command_for(0, 40)],
  )
  expect searched(lab, [uplink(0, 100, 140, 0)])
    == [download(0, 100, 200), download(1, 900, 950), uplink(1, 950, 990, 0)]
}

test "a command moves to the slow side of a break in the link, and not into the break" {
  lab = mission_of(
    [30],
    [satellite(90_000, [burst(0, 90_000)])],
    [pass_of(0, 0, [flow(100, 200, 100), flow(200, 300, 0), flow(300, 350, 5), flow(350, 390, 1)])],
    [command_for(0, 40)],
  )
  expect searched(lab, [uplink(0, 100, 140, 0)]) == [download(0, 100, 350), uplink(0, 350, 390, 0)]
}

test "a command trades places with its own download, though a rival could take the time" {
  lab = mission_of(
    [10],
    [
      satellite(9000, [burst(0, 9000), burst(5000, 5000)]),
      satellite(9000, [burst(0, 9000), burst(5000, 9000)]),
    ],
    [pass_of(0, 0, [flow(100, 400, 50)]), pass_of(1, 0, [flow(200, 400, 4), flow(400, 460, 2)])],
    [command_for(1, 60)],
  )
  expect add_downloads(lab, [uplink(1, 210, 270, 0)], Settings { rounds: each(90..110) })
    == [download(0, 100, 200), download(1, 210, 400), uplink(1, 400, 460, 0)]
}

test "a command stays put only if its move would leave room for an undecided one" {
  full = satellite(90_000, [burst(0, 90_000)])
  lab = mission_of(
    [30],
    [full, full],
    [
      pass_of(0, 0, [flow(100, 140, 100)]),
      pass_of(1, 0, [flow(169, 209, 100)]),
      pass_of(1, 0, [flow(500, 540, 100)]),
      pass_of(0, 0, [flow(700, 740, 1)]),
      pass_of(1, 0, [flow(900, 940, 1)]),
    ],
    [command_for(0, 40), command_for(1, 40, end: 300), command_for(1, 40)],
  )

  // The first command is only in the second one's way by the last second of a turn.
  booked = [uplink(0, 100, 140, 0), uplink(2, 500, 540, 2)]
  contacts = add_downloads(lab, booked, Settings { rounds: 100, undecided: [CommandId(1)] })
  expect contacts.filter(contact => not contact.is_download())
    == [uplink(0, 100, 140, 0), uplink(4, 900, 940, 2)]
  expect searched(lab, booked).has(uplink(3, 700, 740, 0))
}

// The satellites pass over one antenna together, for 100 seconds in every 1,000.
fn side_by_side(satellites: [mission.Satellite], rates: [Int], flyovers: Int) -> Mission {
  passes = List.filled_by(flyovers * rates.size, at => {
    (owner, start) = (at % rates.size, at / rates.size * 1000 + 100)
    pass_of(owner, 0, [flow(start, start + 100, rates[owner])])
  })

  mission_of([10], satellites, passes)
}

test "a lot gets the six slow passes that it needs, though each of them costs data" {
  slow = with_due(satellite(600, [burst(0, 600)]), 9000)
  lab = side_by_side([satellite(9000, [flow(0, 9000, 90)]), slow], [1000, 1], flyovers: 6)
  expect model.history(lab, 1, searched(lab)).is_on_time(0, 9000)
}

test "lots that can't quite be on time don't keep the passes from one that can" {
  hopeless = with_due(satellite(999, [burst(0, 600)] + List.filled(5, burst(1, 1))), 9000, first: 1)
  lab = side_by_side(
    [hopeless, with_due(satellite(600, [burst(0, 600)]), 9000)],
    [1, 1],
    flyovers: 6,
  )
  expect model.history(lab, 1, searched(lab)).is_on_time(0, 9000)
}

test "nor do lots that a command keeps from being on time" {
  blocked = with_due(satellite(999, [burst(0, 400)] + List.filled(5, burst(1, 1))), 9000, first: 1)
  var lab =
    side_by_side([blocked, with_due(satellite(400, [burst(0, 380)]), 9000)], [1, 1], flyovers: 4)
  lab.passes.push(pass_of(0, 0, [flow(8000, 8010, 1)]))
  lab.commands.push(command_for(0, 10, start: 8000))
  expect model.history(lab, 1, searched(lab, [uplink(8, 8000, 8010, 0)])).is_on_time(0, 9000)
}

test "a pass is shared to the second if that puts two lots on time" {
  fast = satellite(90_000, [burst(0, 3700), burst(1, 80_000)])
  slow = satellite(53, [burst(0, 53)])
  lab = side_by_side([with_due(fast, 200), with_due(slow, 200)], [100, 1], flyovers: 1)
  expect searched(lab).map(contact => (Int(contact.pass), contact.span.seconds())).sorted()
    == [(0, 37), (1, 53)]
}

test "what's left on board goes by priority, but only once nothing more can be saved" {
  urgent = with_priorities(satellite(100, [burst(0, 100)]), [9])
  (later_bytes, served) = each((0, 0), (5000, 1))
  bulk = satellite(5000, [burst(0, 5000), burst(900, later_bytes)])
  expect searched(side_by_side([urgent, bulk], [1, 50], flyovers: 1))
    == [download(served, 100, 200)]
}

// With so small a budget, booking often gives up on a command that a move or two would let in.
test "however soon booking stops, no move leaves room for a command that it missed" (seed: u64) {
  lab = tight_mission(seed)
  bookings = booking.book_commands(lab, Budget(each(0, 20, 200)))
  undecided = bookings.missed.map(miss => miss.command)
  contacts = add_downloads(lab, bookings.contacts, Settings { rounds: 5, undecided })
  expect schedule.is_valid(lab, contacts)
  for command in undecided { expect not model.has_room(lab, command, contacts) }
}

// The search promises no optimum, so this measures how often it finds one.
test "nearly always finds the best schedule of a small mission" {
  set_time_limit(120s)
  var best_found = 0, extra_lost = 0, lost = 0
  for seed in 0..100 {
    lab = random_mission(u64(seed), Shape { seconds: 30, antennas: 1 })
    best = optimum.best_score(lab)
    found = model.score(lab, searched(lab))
    expect found >= best
    best_found += Int(found == best)
    extra_lost += found.0 - best.0
    lost += best.0
  }

  expect best_found >= 90
  expect extra_lost * 200 <= lost
}

test "nearly always finds the best schedule of a small mission with priorities and due times" {
  set_time_limit(120s)
  var best_found = 0
  for seed in 0..100 {
    shape = Shape { seconds: 30, antennas: 1, has_priorities: true, has_dues: true }
    lab = random_mission(u64(seed), shape)
    best = optimum.best_aims(lab)
    found = model.aims(lab, searched(lab))
    expect found >= best
    best_found += Int(found == best)

    // The first aim that it falls short in is never a count of late lots.
    aim = List.filled_by(best.size, at => found[at] != best[at]).find(true)
    expect lab.satellites.all(craft => craft.lots.all(lot => model.late_aim(lot) != aim))
  }

  expect best_found >= 90
}

// The best is worked out from the whole passes, so it doesn't depend on how they're cut.
test "nearly always finds the best schedule of a small mission with outages" {
  set_time_limit(120s)
  var best_found = 0
  for seed in 0..100 {
    is_ranked = seed % 2 == 0
    shape = Shape { seconds: 30, antennas: 1, has_priorities: is_ranked, has_dues: is_ranked }
    written = with_outages(random_mission(u64(seed), shape), u64(seed))
    lab = as_read(written)
    best = optimum.best_aims(written)
    found = model.aims(lab, searched(lab))
    expect found >= best
    best_found += Int(found == best)
  }

  expect best_found >= 90
}

test "a satellite that needs it gets the fastest of several antennas in every second" {
  set_time_limit(120s)
  for seed in 0..100 {
    var rng = random.new(seed)
    passes = List.filled_by(rng.between(2, 3), antenna => {
      var link = List<mission.Flow>(), now = 20 * antenna
      top = rng.between(1, 4) * 4800
      while now < 600 {
        start = now
        now += rng.between(1, 300)
        link.push(flow(start, now, top * rng.below(3)))
      }

      pass_of(0, antenna, link)
    })

    most = List
      .filled_by(900, second => {
        passes.map(pass => model.rate_at(pass, second)).max() else panic("there are passes")
      })
      .sum()
    craft = if seed % 2 == 0 {
      satellite(most, [burst(-1, most), burst(2000, most)])
    } else {
      with_due(satellite(most, [burst(-1, most)]), 1800)
    }

    lab = mission_of(passes.map(_ => 60), [craft], passes)
    contacts = searched(lab)
    expect List.filled_by(900, second => model.link_rate(lab, 0, contacts, second)).sum() == most
  }
}

test "nearly always puts every lot on time, if they only just fit between the commands" {
  set_time_limit(120s)
  (satellites, spare, least) = each((2, 0, 49), (2, 10, 50), (3, 10, 35))
  var all_on_time = 0
  for seed in 0..50 {
    lab = solvable_flyover(seed, satellites, spare)
    contacts = searched(lab, booking.book_commands(lab, Budget(100_000)).contacts)
    expect schedule.is_valid(lab, contacts)
    expect contacts.count(contact => not contact.is_download()) == lab.commands.size

    on_time = List.filled_by(satellites, at => {
      lot = lab.satellites[at].lots[0]
      due = lot.due else panic("every lot is due")
      List.filled_by(due, second => model.link_rate(lab, at, contacts, second)).sum()
        >= lot.flow.rate
    })

    all_on_time += Int(not on_time.has(false))
  }

  expect all_on_time >= least
}
