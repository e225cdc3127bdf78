# Satellite Contact Planner

This command shares a university lab's ground antennas among its small satellites. The lab can only
talk to a satellite in the few minutes when it passes overhead, and a recorder that fills up in the
meantime overwrites data.

You describe a mission in a JSON file: the predicted passes, the antennas, the recorders, the data
that will be gathered and the commands that have to be sent. The planner books the commands, and
then chooses whole or partial passes for downloads. It prints each antenna's schedule, how full the
recorders get, when data will arrive, and what will be overwritten.

## An example

This mission is in examples/one_pass.json. One satellite passes over one antenna, which is switched
off for the last two minutes of the pass.

```json
{
  "start": "2027-01-08T00:00:00Z",
  "end": "2027-01-08T06:00:00Z",
  "antennas": [
    {"name": "roof", "turn_seconds": 45,
     "outages": [{"start": "2027-01-08T02:08:00Z", "end": "2027-01-08T02:30:00Z"}]}
  ],
  "satellites": [
    {"name": "aurora", "recorder_bytes": 2000000, "stored_bytes": 500000, "data": [
      {"name": "magnetometer", "bytes_per_second": 100},
      {"name": "photo", "at": "2027-01-08T01:15:00Z", "bytes": 1000000,
       "priority": 5, "due": "2027-01-08T03:00:00Z"}
    ]}
  ],
  "passes": [
    {"satellite": "aurora", "antenna": "roof",
     "start": "2027-01-08T02:00:00Z", "end": "2027-01-08T02:10:00Z",
     "rates": [{"bytes_per_second": 1200}, {"after_seconds": 150, "bytes_per_second": 4800}]}
  ],
  "commands": [{"name": "set clock", "satellite": "aurora", "seconds": 60}]
}
```

Build the planner and run it from the top of this folder:

```sh
stet build
tmp/main examples/one_pass.json
```

It prints this plan. The command is sent and the photo arrives on time, but the recorder overflows
before the pass begins.

```text
Contact plan for 2027-01-08 00:00:00 to 06:00:00 (all times are UTC)
Required commands booked: 1 of 1
Bytes that will be overwritten: 220,000
Data on time: 1 of 1

Antenna roof
  Time                             Satellite  Contact                     Bytes  Recorder after
  2027-01-08 02:00:00 to 02:00:31  aurora     download, partial pass     37,200             98%
  2027-01-08 02:00:31 to 02:01:31  aurora     command: set clock
  2027-01-08 02:01:31 to 02:08:00  aurora     download, partial pass  1,654,800             17%

Recorders
  Satellite       Size  Peak   Gathered   Received  Still stored     Lost
  aurora     2,000,000  100%  3,660,000  1,692,000     1,748,000  220,000

Expected deliveries
  Arrives                          Satellite  Data                Bytes  Gathered
  2027-01-08 02:00:00 to 02:00:31  aurora     photo              37,200  2027-01-08 01:15:00
  2027-01-08 02:01:31 to 02:05:36  aurora     photo             962,800  2027-01-08 01:15:00
  2027-01-08 02:05:35 to 02:06:35  aurora     (already stored)  280,000  before the plan
  2027-01-08 02:06:34 to 02:08:00  aurora     magnetometer      412,000  2027-01-08 00:00:00 to 01:08:40

Overwritten data
  Recorder overflows               Satellite  Data                Bytes  Gathered
  2027-01-08 01:23:20 to 02:00:00  aurora     (already stored)  220,000  before the plan

Totals by data
  Satellite  Data               Gathered   Received  Still stored     Lost  All delivered by
  aurora     (already stored)    500,000    280,000             0  220,000  -
  aurora     magnetometer      2,160,000    412,000     1,748,000        0  -
  aurora     photo             1,000,000  1,000,000             0        0  2027-01-08 02:05:36
```

There's a larger mission in examples/morning.json, and its plan is in examples/morning.txt.

The planner reads standard input if you name no file. `--json` prints the same plan for other
programs. `--effort` sets how long it searches, and is 100 if you leave it out, so `--effort 500`
searches five times as long.

It exits with 0 if every command is booked, even if data will be lost or late, and with 1 if it
printed a plan that misses a command. Bad input or options give 2, and output that can't be written
gives 3.

## The mission file

The plan covers the period from the file's `start` to its `end`. Each entry in a satellite's `data`
is called a *lot*. A *flyover* is one trip of a satellite over the lab, which has a pass for each
antenna that can see it.

- **Times** are in RFC 3339, in whole seconds, with any offset. The plan is in UTC.
- **An antenna** needs `turn_seconds` between different passes. Add `"can_command": false` if it can only receive.
- **An antenna's `outages`** are when it's switched off and locked in place, and there are none if they're left out. Each needs a `start`, which it includes, and a later `end`, which it doesn't. They may be in any order, touch, overlap or lie outside the period. There's no link in an outage, and no contact runs across one. The rest of a pass can still be used, as a "partial pass".
- **An antenna can't turn during an outage,** so it needs its `turn_seconds` outside them: before, after or some of each. It needs them even to pick up the same pass again, since the satellite has moved on. It's still ready for its first contact, even straight after an outage, so **point it for that contact before you lock it.**
- **A satellite** begins with `stored_bytes` on its recorder, or none. Its `data` is gathered either at once, or at a steady rate between an optional `start` and `end`.
- **A `priority`** on a lot of data is a whole number from 0 to 9, and 9 matters most. It's 0 if left out, and for `stored_bytes`. A recorder sends its highest priority first, even if that interrupts another lot, and overwrites its lowest first, even bytes that it has just gathered. Within one priority, the oldest go first. **Only give priorities to a satellite whose recorder really works this way,** or the plan will be wrong about which data comes down.
- **A `due`** time asks for all of a lot's bytes to be received by then. It can't be before the end of the lot's last second of gathering. It affects which downloads are chosen, and not a recorder's order.
- **A pass** has one or more link `rates`. Each holds from `after_seconds` into the pass until the next.
- **A rate of 0** means no link in either direction, as when the satellite is too low or behind a building. So it can't stand for a link that only sends commands. A download may run across a stretch at 0, and an antenna needs no turn within one pass, even across such a stretch, unless an outage stops it.
- **A command** needs `seconds` of unbroken contact, between an optional `start` and `end`. Each of those seconds needs a rate above 0. Any such rate will do, and it may change during the command. One whose window is wholly outside the period is missed as `no_pass`, even if it gives only a `start` or only an `end`. List the most important first.

## Reading the plan

An overflow lasts until the recorder has room again, so a download that leaves it full doesn't end
one. An overwritten row's gathering times run from its first lost byte to its last, so they can take
in bytes that such a download delivered.

A lot with a `due` is on time if it's all delivered by then, or has no bytes. Only this period
counts, so one that's due after the end is still late if any of it is left on board. The text plan
counts the lots that are on time, and says why each of the others isn't under `LATE DATA`. Late
data is still sent.

### The JSON plan

`--json` prints one object with three lists. Its times are in UTC, and its amounts are in bytes.

- **`contacts`** is in order of time. Each contact has an `antenna`, a `satellite`, a `start` and an `end`. A command's also has its name as `command`, and its `command_index`. A download has the `bytes` that it brings down, and what's left on the recorder as `stored_after`.
- **`missed_commands`** has each missed command's `name`, `command_index`, `satellite` and `reason`. The reason is `no_pass`, `crowded_out` or `undecided`, as the next section explains.
- **`satellites`** has each satellite's `name`, the `peak` that its recorder holds, and its totals `gathered`, `received`, `stored` and `lost`. Each satellite also has these lists:
  - `data` has each lot's `name` and the same four totals. A lot has `delivered_by` if it has bytes and they all arrive. If it has a due time, its row ends with `due` and `on_time`.
  - `deliveries` and `overwritten` have the rows of the text plan's "Expected deliveries" and "Overwritten data". Each gives the lot's name as `data`, the `bytes`, and the `start` and `end` of their leaving the recorder. It has `gathered_start` and `gathered_end` too, unless the bytes were already stored.

Commands may share a name, so tell them apart by `command_index`. That's the command's position in
the file's `commands`, counted from 0.

## How it chooses

### Commands

Commands are booked first, without a look at the data. A command is only missed for one of these
reasons:

- **`no_pass`** means that no pass in its window has a link for long enough, on an antenna that can command.
- **`crowded_out`** means that it can't fit together with the booked commands that are listed before it.
- **`undecided`** means that the search stopped before it knew. That can happen when commands nearly fill their passes, even with as few as twenty. The command might fit if those before it were moved, but never has room as they stand. A higher `--effort` may settle it, and then takes more memory too: about 1 GB at 10,000.

The commands are first tried by soonest `end`. If that sends all that have a pass, the order of the
list makes no difference to the plan, and adding one at the end that can't fit costs none of them.
Otherwise they're booked as listed. This has two limits:

- Among commands with one `end`, the latest `start` is tried first, and then the longest. So when such commands fill their passes almost exactly, one listing may by luck send them all where another leaves one undecided.
- After about three undecided commands the searches get shorter, down to a fiftieth after about twenty. So far down an overbooked list, more commands are undecided, and a later one may be sent where a longer search would have fitted an earlier one. An overbooked week usually fills about 95% of the antenna's time, but a shuffled list can fill as little as 85%.

### Downloads

Downloads go around the commands, which may move but are never dropped. Commands can push one
another aside and change their order in a flyover. They move beside an undecided command too, apart
from any move that would leave room for it. With several antennas, a satellite changes to another
while that one is faster, and back again.

The planner has these aims, and each outweighs any amount of the later ones:

1. For each priority from 9 down, across all satellites, it wants the fewest late lots, and then the fewest bytes lost.
2. It wants the fewest bytes left on board at the end, again from 9 down.
3. It wants early delivery.

**That search isn't exact, so a better plan may exist.** It's known to fall short in these ways:

- It can miss a lot that only just fits, above all when its rival for the antenna is a lot that a command keeps late, or when three satellites share a very tight flyover. A higher `--effort` mends most of those flyovers.
- Two commands never trade places between flyovers or antennas if neither has room to move first.
- It can miss a plan that needs two satellites to change antennas together, and so can leave an antenna idle.

## How long it takes

These times are from a slow shared server, and a faster machine may halve them. An undecided command
adds up to a second or so at first, and about a fiftieth of a second once the searches are short.

| Mission | Seconds |
|-|-:|
| A week of 30 satellites and 2 antennas (2,200 passes) | 4 |
| The same with three priorities and 200 due times | 20 |
| The same with ten priorities | 70 |
| Two weeks of 100 satellites and 5 antennas (36,000 passes), in 80 MB | 190 |
| The two weeks with 3,000 outages | 220 |
| The two weeks with three priorities and 1,300 due times, at `--effort 20` | 300 |
| A week of 3 satellites and 1 antenna (126 passes), with 500 commands that fit | under 1 |
| That week with 650 commands, of which 595 are sent | 7 |
| That week with 1,000 commands, of which 629 are sent | 20 |
| That week with 6,048 lots that are all due | 6 |
| That week with 30,240 such lots | 30 |

## What's proved, checked and tested

`stet prove` checks the proofs, and `stet test --scripts` runs the tests. The proofs cover every
plan that's made. Reading the file and printing the plan are only tested, unless a rule below says
more. Nothing proves that the downloads are well chosen, or that the planner always finishes without
a panic.

### Proved

- No command is given up for download time. At a given effort, the same commands are missed whatever the recorders and the data are, and however fast each rate above 0 is. That all the others are sent is checked on every run.
- A command is missed as `no_pass` only if no schedule at all could send it, and as `crowded_out` only if none could send it together with the commands that the text plan names. One that's `undecided` isn't proved to be impossible.
- Cutting a pass around a list of outages takes away its link in just the listed seconds. That each pass is cut by its own antenna's outages, and keeps its rates, is only tested.
- Each satellite's totals and peak are right, and so are each download's bytes and what it leaves stored. They match a recorder of that size which gathers, sends and overwrites a second at a time, and sends only in the plan's downloads, at their passes' rates.
- So no more is received than those downloads can carry, and a recorder never holds more than its size, and loses nothing unless it's full.
- The bytes that a satellite gathers equal the bytes that the plan lists as delivered, still stored or overwritten.
- A recorder sends its highest priority first, and overwrites its lowest first. This is proved only for the steps that count down each priority's bytes. That the lots in the plan are delivered and overwritten in that order is only tested.
- A lot counts as on time exactly when the plan lists none of it as overwritten or still stored, and none of its deliveries ends after its due time. The times of those deliveries are only tested.

### Checked on every run

These are checked before anything is printed. The checks are proved to let no breach through, and a
plan that failed one would stop the program.

- An antenna serves one satellite at a time and always has time to turn, and a satellite talks to one antenna at a time.
- No contact uses an antenna in any second of its outages, and none of those seconds counts toward a turn. Two contacts with an outage between them have a whole turn between them too.
- Each contact is inside its pass. A command contact has its full length, inside its window, on an antenna that can send, with a link in every one of its seconds.
- Each lot's bytes gathered equal its bytes that the plan lists as delivered, still stored or overwritten.
- Each command that was booked before downloads were considered is still in the plan, and each command is either in the plan or reported as missed, just once.
- A command is only crowded out by commands that are listed before it, and that are sent.
- No missed command, even an undecided one, would fit if it were given all the time of the plan's downloads and of the commands listed after it, with the earlier ones left where they are.

### Only tested

- On small missions, the search decides each command, and gives `no_pass` for one that can't fit even alone. This is compared with a search of every second, which gets the uncut passes if there are outages.
- Commands that are all sent when listed by soonest `end` are sent in other orders too, and with one more at the end. Their order then doesn't change the plan.
- Commands that only just fit are all sent in at least 95 of 100 drawn missions of about 24 commands, at a tenth of the default effort.
- A recorder that moves one byte at a time checks which lot the bytes belong to, when they arrive or are overwritten, how they're split into rows, and whether that makes each lot on time. It also checks that a download runs from its first byte to its last.
- A command that can't fit costs no data, compared with the plan of the same drawn mission without it.
- Weeks with too many commands, or with a due time on every lot, are planned quickly and well enough. test/time_busy_weeks.py checks that.
- Drawn missions read back from their files, and examples cover what's refused.
- The printed plan and the exit code are tested on drawn missions. Each field of the JSON plan is compared with that search or that recorder, and each cell of the text plan with the JSON plan. Each `command_index` has to appear just once, even if all the names are the same.
- test/audit_weeks.py audits four printed weeks against their input. One has rates of 0, one has outages, and one has priorities and due times.

The tests also measure how good the downloads are, on drawn missions whose best plan is known. The
first three kinds have one antenna and last 30 seconds, and only the first two aims are compared.

| Drawn missions | What the tests require |
|-|-|
| 100 with no priorities or due times | At least 90 get the best plan, and the loss is within 0.5% of the least possible overall. |
| 100 with priorities and due times | At least 90 get the best plan, and none falls short first in late lots. Today 95 get it, and the rest first fall short by 1 to 3 bytes. |
| 100 with outages, half of them with priorities and due times | At least 90 get the best plan. Today 97 do. |
| 50 flyovers of two satellites, whose lots and commands fit with ten seconds to spare | Every lot is on time in all 50. |
| 50 such flyovers of three satellites | Every lot is on time in at least 35. Today that's so in 37. |
| 100 flyovers of one satellite over two or three antennas | All that's possible comes down in every one. |

Nothing measures several satellites on several antennas against the best possible.

## The code

Start with `Plan.of` in src/plan.stet, which has most of the claims above. It books the commands,
adds downloads around them, checks the schedule, and works out where every byte ends up. Each module
begins by saying what it's for.

| Job | Where it starts | What helps |
|-|-|-|
| Reading the file | `input` makes a `mission`. | It cuts each pass around its antenna's `outages`, so the rest sees each part as a pass. |
| Booking commands | `booking` tries them `by_end`, and then as listed. | A `roster` books one at a time, in an `opening`, or records a `miss`. `rearrange` moves others by `packing` or `refill`, for as long as `budget` allows. |
| Choosing downloads | `search` tries moves, and keeps or undoes each. | It has a `stage` for each aim, and `round` says what each round of that does. The moves are in `download_moves` and `command_moves`, and `edits` applies them to a `timetable`. `undecided` refuses any that would leave room for such a command. |
| Comparing drafts | `outlook` keeps a draft's `score` up to date. | `forecast` counts the bytes in each `leg` of a satellite's period, and `lateness` finds the late lots. |
| Checking the plan | `schedule` has the rules for contacts. | `room` looks for a place for a missed command. |
| Following the bytes | `ledger` says where each one ends up. | `recorder` counts them, `queues` orders them by priority, and `tape` knows their lots. |
| Printing | `report` writes the text plan. | `json_report` writes the JSON one. |

The claims on cutting a pass, on priorities and on being on time are in `mission`, `queues` and
`ledger`. `recording` is the recorder that the claims compare with, and src/proofs/ has the longer
proofs.

A module's tests are beside it. Those in src/end_to_end/ run the whole command, with a file for each
kind of rule, and write their missions with `lab_file`. Other tests build theirs with `samples` or
draw them from `drawn_missions`, and compare with the slow `model` and `optimum`. The scripts in
test/ run the built program.
