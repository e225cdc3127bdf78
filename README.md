# Satellite Contact Planner

Shares a lab's ground antennas among its satellites. From predicted passes, link rates, turning
times, recorder sizes and the data that will be gathered, it books the required command contacts
and then chooses whole or partial passes for downloads. It prints each antenna's schedule, how full
the recorders get, when data will arrive, and what will be overwritten.

    stet build
    tmp/main examples/morning.json                # prints examples/morning.txt
    tmp/main --json < examples/morning.json       # the same plan, for other programs
    tmp/main --effort 500 examples/morning.json   # searches five times as long

It exits with 0 if every command is booked, even if data will be lost or late, and with 1 if it
printed a plan that misses a command. Bad input or options give 2, and output that can't be written
gives 3.

## The mission file

```json
{
  "start": "2027-01-08T00:00:00Z",
  "end": "2027-01-08T06:00:00Z",
  "antennas": [
    {"name": "roof", "turn_seconds": 45,
     "outages": [{"start": "2027-01-08T02:08:00Z", "end": "2027-01-08T02:30:00Z"}]}
  ],
  "satellites": [
    {"name": "aurora", "recorder_bytes": 4000000, "stored_bytes": 500000, "data": [
      {"name": "magnetometer", "bytes_per_second": 140},
      {"name": "photo", "at": "2027-01-08T01:15:00Z", "bytes": 1500000,
       "priority": 5, "due": "2027-01-08T03:00:00Z"}
    ]}
  ],
  "passes": [
    {"satellite": "aurora", "antenna": "roof",
     "start": "2027-01-08T02:00:00Z", "end": "2027-01-08T02:10:00Z",
     "rates": [{"bytes_per_second": 1200}, {"after_seconds": 150, "bytes_per_second": 9600}]}
  ],
  "commands": [{"name": "set clock", "satellite": "aurora", "seconds": 60}]
}
```

- **Times** are in RFC 3339, in whole seconds, with any offset. The plan is in UTC.
- **An antenna** needs `turn_seconds` between different passes. Add `"can_command": false` if it can only receive.
- **An antenna's `outages`** are when it's switched off and locked in place, and there are none if they're left out. Each needs a `start`, which it includes, and a later `end`, which it doesn't. They may be in any order, touch, overlap or lie outside the period. There's no link in an outage, and no contact runs across one. The rest of a pass can still be used, as a "partial pass".
- **An antenna can't turn during an outage,** so it needs its `turn_seconds` outside them: before, after or some of each. It needs them even to pick up the same pass again, since the satellite has moved on. It's still ready for its first contact, even straight after an outage, so **point it for that contact before you lock it.**
- **A satellite** begins with `stored_bytes` on its recorder, or none. Its `data` is gathered either at once, or at a steady rate between an optional `start` and `end`.
- **A `priority`** on a lot of data is a whole number from 0 to 9, and 9 matters most. It's 0 if left out, and for `stored_bytes`. A recorder sends its highest priority first, even if that interrupts another lot, and overwrites its lowest first, even bytes that it has just gathered. Within one priority, the oldest go first. **Only give priorities to a satellite whose recorder really works this way,** or the plan will be wrong about which data comes down.
- **A `due`** time asks for all of a lot's bytes to be received by then. It can't be before the end of the lot's last second of gathering. It affects which downloads are chosen, and not a recorder's order.
- **A pass** has one or more link `rates`. Each holds from `after_seconds` into the pass until the next.
- **A rate of 0** means no link in either direction, as when the satellite is too low or behind a building. So it can't stand for a link that only sends commands. A download may run across a stretch at 0, and an antenna needs no turn within one pass, even across such a stretch, unless an outage stops it.
- **A command** needs `seconds` of unbroken contact, between an optional `start` and `end`. Each of those seconds needs a rate above 0. Any such rate will do, and it may change during the command. One whose window is wholly outside the period is missed as `no_pass`, even if it gives only a `start` or only an `end`. List the most important first.

## Reading the plan

Commands may share a name. So in `--json`, each command contact and each missed command has a
`command_index`, which is its position in the file's `commands`, counted from 0.

An overflow lasts until the recorder has room again, so a download that leaves it full doesn't end
one. An overwritten row's gathering times run from its first lost byte to its last, so they can take
in bytes that such a download delivered.

A lot with a `due` is on time if it's all delivered by then, or has no bytes. Only this period
counts, so one that's due after the end is still late if any of it is left on board. The text plan
counts the lots that are on time, and says why each of the others isn't under `LATE DATA`. In
`--json`, the lot's `data` row ends with `due` and `on_time`. Late data is still sent.

## How it chooses

Commands are booked first, without a look at the data. One is missed only if no pass in its window
has a link for long enough, on an antenna that can command (`no_pass`), or if it can't fit together
with the booked ones that are listed before it (`crowded_out`). When commands nearly fill their
passes, even as few as twenty, the search may stop before it knows, and the plan then says so
(`undecided`). Such a command might fit if those before it were moved, but never has room as they
stand. A higher `--effort` may settle it, and then takes more memory too: about 1 GB at 10,000.

The commands are first tried by soonest `end`. If that sends all that have a pass, the order of the
list makes no difference to the plan, and adding one at the end that can't fit costs none of them.
Among commands with one `end`, the latest `start` is tried first, and then the longest. If that order
misses one, they're booked as listed. So when such commands fill their passes almost exactly, one
listing may by luck send them all where another leaves one undecided.

After about three undecided commands the searches get shorter,
down to a fiftieth after about twenty. So far down an overbooked list, more commands are undecided,
and a later one may be sent where a longer search would have fitted an earlier one. An overbooked
week usually fills about 95% of the antenna's time, but a shuffled list can fill as little as 85%.

Downloads go around the commands, which may move but are never dropped. They move beside an
undecided command too, apart from any move that would leave room for it. The planner aims for these,
and each outweighs any amount of the later ones:

1. For each priority from 9 down, across all satellites: the fewest late lots, and then the fewest bytes lost.
2. The fewest bytes left on board at the end, again from 9 down.
3. Early delivery.

That search isn't exact, so a better plan may exist. On 100 small one-antenna missions with no
priorities or due times, the tests hold it to the best possible in at least 90, and to within 0.5%
of the least possible loss overall.

On 100 that use both fields, it finds the best possible for the first two aims in 95. In three of
the others it first falls short by losing 1 or 2 bytes too many, and in two by leaving 2 or 3 more
on board. The tests hold it to at least 90, and to never falling short first in late lots.
Those missions last 30 seconds. In longer ones it can miss a lot that only just fits, above all when
its rival for the antenna is a lot that a command keeps late.

On 100 with outages, half of which use both fields, it finds the best possible for those two aims in
97, and the tests hold it to at least 90.

Commands can push one another aside and change their order in a flyover. In 50 drawn flyovers whose
lots and commands fit with ten seconds to spare, every lot is on time in all 50 with two satellites,
but only in 37 with three. A higher `--effort` mends most of the rest. Two commands never trade
places between flyovers or antennas if neither has room to move first.

With several antennas, a satellite changes to another while that one is faster, and back again. On
100 drawn flyovers of one satellite over two or three antennas, that brings down all that's possible.
Nothing measures several satellites on several antennas against the best possible. There it can miss
a plan that needs two of them to change antennas together, and so can still leave an antenna idle.

These times are from a slow shared server, and a faster machine may halve them. An undecided command
adds up to a second or so at first, and about a fiftieth of a second once the searches are short.

| Mission | Seconds |
|-|-:|
| A week of 30 satellites and 2 antennas (2,200 passes) | 4 |
| The same with three priorities and 200 due times | 20 |
| The same with ten priorities | 70 |
| Two weeks of 100 satellites and 5 antennas (36,000 passes), in 80 MB | 190 |
| The two weeks with 3,000 outages | 220 |
| The two weeks with three priorities and 1,300 due times, at `--effort 20` | 300 |
| A week of 3 satellites and 1 antenna (126 passes), with 500 commands that fit | under 1 |
| That week with 650 commands, of which 595 are sent | 7 |
| That week with 1,000 commands, of which 629 are sent | 20 |
| That week with 6,048 lots that are all due | 6 |
| That week with 30,240 such lots | 30 |

## What's proved, checked and tested

The proofs cover every plan that's made. Reading the file and printing the plan are only tested,
unless a rule below says more. Nothing proves that the downloads are well chosen, or that the
planner always finishes without a panic.

Proved:
- No command is given up for download time. At a given effort, the same commands are missed whatever the recorders and the data are, and however fast each rate above 0 is. That all the others are sent is checked on every run.
- A command is missed as `no_pass` only if no schedule at all could send it, and as `crowded_out` only if none could send it together with the commands that the text plan names. One that's `undecided` isn't proved to be impossible.
- Cutting a pass around a list of outages takes away its link in just the listed seconds. That each pass is cut by its own antenna's outages, and keeps its rates, is only tested.
- Each satellite's totals and peak are right, and so are each download's bytes and what it leaves stored. They match a recorder of that size which gathers, sends and overwrites a second at a time, and sends only in the plan's downloads, at their passes' rates.
- So no more is received than those downloads can carry, and a recorder never holds more than its size, and loses nothing unless it's full.
- The bytes that a satellite gathers equal the bytes that the plan lists as delivered, still stored or overwritten.
- A recorder sends its highest priority first, and overwrites its lowest first. This is proved only for the steps that count down each priority's bytes. That the lots in the plan are delivered and overwritten in that order is only tested.
- A lot counts as on time exactly when the plan lists none of it as overwritten or still stored, and none of its deliveries ends after its due time. The times of those deliveries are only tested.

Checked on every run, before anything is printed. The checks are proved to let no breach through, and
a plan that failed one would stop the program:
- An antenna serves one satellite at a time and always has time to turn, and a satellite talks to one antenna at a time.
- No contact uses an antenna in any second of its outages, and none of those seconds counts toward a turn. Two contacts with an outage between them have a whole turn between them too.
- Each contact is inside its pass. A command contact has its full length, inside its window, on an antenna that can send, with a link in every one of its seconds.
- Each lot's bytes gathered equal its bytes that the plan lists as delivered, still stored or overwritten.
- Each command that was booked before downloads were considered is still in the plan, and each command is either in the plan or reported as missed, just once.
- A command is only crowded out by commands that are listed before it, and that are sent.
- No missed command, even an undecided one, would fit if it were given all the time of the plan's downloads and of the commands listed after it, with the earlier ones left where they are.

Only tested:
- That the search decides each command of a small mission, and gives `no_pass` for one that can't fit even alone, against a search of every second. With outages, that search gets the uncut passes.
- That commands which are all sent when listed by soonest `end` are sent in other orders too, and with one more at the end, and that their order then doesn't change the plan.
- That commands which only just fit are all sent: in at least 95 of 100 drawn missions of about 24 commands, at a tenth of the default effort.
- Which data the bytes belong to, when they arrive or are overwritten, how they're split into rows, and whether that makes each lot on time, against a recorder that moves one byte at a time. So is that a download runs from its first byte to its last.
- How good the downloads are, and that a command which can't fit costs no data, against the plan of the same drawn mission without it.
- That weeks with too many commands, or with a due time on every lot, are planned quickly and well enough, by test/time_busy_weeks.py.
- Reading the file: drawn missions read back from their files, and examples cover what's refused.
- Printing the plan, and the exit code. On drawn missions, each field of the JSON plan is compared with that search or that recorder, and each cell of the text plan with the JSON plan. Each `command_index` has to appear just once, even if all the names are the same. test/audit_weeks.py audits four printed weeks against their input, one with rates of 0, one with outages and one with priorities and due times.

## The code

src/plan.stet is the place to start, and has most of the claims above. Those on cutting a pass,
priorities and being on time are in `mission`, `queues` and `ledger`. `Plan.of` calls
`booking` with `booker`, `opening`, `packing`, `coverage`, `refill` and `room` for commands, `search`
with `stage`, `moves` and `lineup` for downloads, `schedule` for the rules, and `ledger` with
`recorder`, `queues` and `tape` for the bytes. The search compares drafts by their `score`, which
`outlook` keeps up to date with `leg`, `forecast` and `deadline`.
`input` cuts each pass around its antenna's `outages`, so the rest sees each part as a pass.
`recording` is the recorder that the claims compare with, and src/proofs/ has the longer proofs.
