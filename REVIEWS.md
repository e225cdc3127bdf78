# Reviews

## 2027-01-08, at 273dbd5

### What was tried
- 6,000 drawn missions with outages, priorities, due times and rates of 0, against a separate audit that moves one byte at a time and tries every second for each command. Every contact, miss, reason, row, total, "whole pass" and exit code agreed. Three plans left an antenna idle when it could have brought down 1 to 3 more bytes.
- 2,000 of them scaled up to the limit of 10^18 bytes, some with turns of 10^12 seconds. None panicked.
- Files that are empty, cut short, doubled or the program's own output; repeated and null fields; odd numbers, names and options; and times from year 0 to 9999. Each was read or refused with a message.
- Large inputs: a rate for every second, 100,000 lots, 4,000 commands, overbooked days, a pass that lasts a year, 1,000 outages in one pass, and a due time on every lot. Only the last was too slow.
- 3,000 missions of a few hours, at four efforts, and missions built around a known schedule of commands.

### Bugs
**1. A small week takes minutes if every lot has a `due`.** Three satellites share one antenna for 126 passes, and gather a little more than it can bring down. Each takes a photo every STEP seconds, due 12 hours later. Save this as week.py, and run `python3 week.py 300 | tmp/main`.

```python
import json, sys, time
step = int(sys.argv[1])
T = lambda s: time.strftime("%Y-%m-%dT%H:%M:%SZ", time.gmtime(1799366400 + s))
week = 7 * 86400
lots = [{"name": "photo", "at": T(t), "bytes": 14000 * step // 60, "due": T(t + 43200)}
        for t in range(0, week, step)]
print(json.dumps({
  "start": T(0), "end": T(week), "antennas": [{"name": "roof", "turn_seconds": 60}],
  "satellites": [{"name": f"s{k}", "recorder_bytes": 10**9, "data": lots} for k in range(3)],
  "passes": [{"satellite": f"s{k}", "antenna": "roof", "start": T(t + 200 * k),
              "end": T(t + 200 * k + 600), "rates": [{"bytes_per_second": 9600}]}
             for k in range(3) for t in range(3600, week, 14400)]}))
```

It should take seconds. With STEP 300 and no `due` it takes 0.3 s, and README.md gives 8 s for a week of 2,200 passes with 200 due times. It took seven minutes, and twice the lots take about four times as long:

| STEP | Lots | Seconds |
|-|-|-|
| 3600 | 504 | 5 |
| 1200 | 1,512 | 25 |
| 600 | 3,024 | 91 |
| 300 | 6,048 | 418 |

With a photo every minute it was stopped after nine minutes, and even `--effort 1` took 102 s.

### For the owner to decide
README.md or NOTES.md allows each of these, but each could hurt. All have one antenna, and times are seconds from the period's start.

1. **A priority 9 lot can be late when everything fits, even with two passes.** The turn is 60. Satellite s passes from 30 to 430 and t from 0 to 430, both at 1,000 bytes a second. s has 80,000 bytes of priority 9, and t has 10,000 of priority 5, all gathered at 0 and due at 3000. The commands are 240 seconds for s and then 30 for t. Serving t from 0 to 40 and s from 100 to 420 does it all. The plan serves s first and leaves 20,000 bytes of the priority 9 lot on board, at `--effort 1000` too. Of the 3,000 missions above, another effort beat the default in 154: by a late lot in 2, and by over a tenth of the bytes lost or left in 42.
2. **Twenty commands that fit can lose one as `undecided`.** One satellite has five passes of 600 seconds, and commands of 93, 285, 54, 259, 23, 100, 418, 72, 81, 27, 26, 179, 245, 252, 215, 153, 216, 174, 33 and 95 seconds, which fill them exactly. The last is missed, with exit code 1. `--effort 1000` books it.
3. **A first contact gets no turn, even if the antenna was locked until that second.** With a turn of 60, an outage from -1000 to 300 and a pass from 0 to 600, a 60-second command with an `end` of 360 is booked from 300. Any later contact would get its turn first. If the antenna needs one here too, the command fails though the plan says that it's booked.
4. **Picking up a pass after an outage can cost a command** (the open questions in NOTES.md). With a turn of 60, a pass from 0 to 600 and an outage from 200 to 360, the second of two 200-second commands is `crowded_out`. It would fit if the antenna could turn during the outage, or needed no turn.

## 2027-01-08, at 558d960

### What was tried
This looked where the review above didn't.
- 1,000 drawn missions against the build from before outages, and 1,000 against the one from before priorities. The plans were the same.
- 20,000 missions of up to a day, with up to three antennas, against a separate count of each satellite's lost and stored bytes, which always agreed. Each plan was also searched for idle time that would have helped (item 2 below).
- 3,000 more for needless second downloads. In 12, a flyover's two downloads could have been one that brought down as much.
- 1,680 missions built around a known schedule of downloads. With a tenth of its time to spare, no byte was lost and no lot was late.
- One satellite over two antennas, with stretches at a rate of 0, against the best possible.
- Up to 100 satellites that pass together, 20 antennas, 200 steady lots on each satellite, 30,000 lots in ten priorities, 1,300 commands of a few seconds, and a year with a growing backlog. The slowest was the year, at 82 s.
- Weeks with hundreds of commands, in several orders, that fit or are overbooked (the bug, and item 1).
- A file behind a link or a pipe, a folder, closed input and output, output cut short, a byte order mark, UTF-16, a leap second, odd offsets and names in other scripts. Each was read or refused with a message.

### Bugs
**1. A small week takes minutes if about a tenth of its commands don't fit.** Three satellites share one antenna for 126 passes, and gather no data. Each of N commands takes 20 to 100 seconds and has only an `end`, and those are spread evenly over the week. Save this as commands.py, and run `python3 commands.py 650 | tmp/main`.

```python
import json, random, sys, time
n = int(sys.argv[1])
T = lambda s: time.strftime("%Y-%m-%dT%H:%M:%SZ", time.gmtime(1799366400 + s))
week, rng = 7 * 86400, random.Random(2)
print(json.dumps({
  "start": T(0), "end": T(week), "antennas": [{"name": "roof", "turn_seconds": 60}],
  "satellites": [{"name": f"s{k}", "recorder_bytes": 10**8} for k in range(3)],
  "passes": [{"satellite": f"s{k}", "antenna": "roof", "start": T(t + 200 * k),
              "end": T(t + 200 * k + 600), "rates": [{"bytes_per_second": 9600}]}
             for k in range(3) for t in range(3600, week, 14400)],
  "commands": [{"name": f"c{i}", "satellite": f"s{i % 3}", "seconds": rng.randint(20, 100),
                "end": T(week * (i + 1) // n)} for i in range(n)]}))
```

It should take seconds. README.md says that each undecided command adds about a fifth of a second, which comes to 11 s for this plan's 55. It took over four and a half minutes, and each one costs more as their number grows:

| Commands | Undecided | Seconds |
|-|-|-|
| 500 | 0 | 0.2 |
| 550 | 11 | 12 |
| 600 | 29 | 65 |
| 650 | 55 | 275 |

With 700 it was stopped after 520 s, and even `--effort 10` took 123 s.

### For the owner to decide
README.md allows each of these, but each could hurt.

1. **Required commands are missed as `undecided` with a third of the antenna's time to spare.** Take `commands.py 400`, and reverse the list of commands, so that the latest `end` comes first. Six are then `undecided`, after 8 s. In the first order the plan sends all of them in 0.1 s, apart from two that are `no_pass` either way. `--effort 1000` books the six. With 500 commands, 19 are lost this way. README.md only warns of commands that "nearly fill their passes", and the lab can't sort them by time without changing which matter most.
2. **Data is lost or late while a second antenna stands idle, even with one satellite.** Times are seconds from the start of a one-hour period, and both turns are 60. The satellite passes over two antennas from 600 to 1200. The roof has 9,600 bytes a second, and the dish has 38,400, but a rate of 0 from 900 to 1020. The recorder holds 20,000,000 bytes, and gathers 19,500,000 at 0 and 20,000,000 at 2000. Using the roof while the dish is blocked loses nothing. The plan never uses the roof, and overwrites 1,068,000 bytes. With just the first lot, at priority 9 and due at 1800, that lot is late. `--effort 1000` mends both. Of 421 places for the blocked two minutes, 177 lose data and 190 make the lot late. README.md's figures for plans with neither outages nor priorities come from missions with one antenna. Among the 20,000 missions above, 285 plans left time free that would have brought down more, up to 1.8 MB, and in 60 it would have saved data from being overwritten.
