# Notes

## Open questions
1. What does "listed by soonest `end`" mean for commands with the same `end`? The planner puts the latest `start` first, and then the longest. If that order misses one, it books them as listed. So when such commands fill their passes almost exactly, one listing may by luck send them all where another leaves one `undecided`.

## Rules that must always hold
1. An antenna serves one satellite at a time, and a satellite has one contact at a time. It can't download while it takes commands, or talk to two antennas at once.
2. An antenna always has time to turn, outside its outages.
3. A contact is only planned while its satellite is passing over its antenna.
4. Bytes gathered equal bytes received, still stored or reported lost, for each satellite and for each lot.
5. A recorder never holds more than its size, and loses nothing unless it's full.
6. A required command contact is never given up for extra download time. No plan has room for a command that it misses, counting the time of downloads and of later commands as free.
7. A command contact has a link, which is a rate above 0, in every one of its seconds.
8. Each position in `commands` appears exactly once in the JSON plan, as the `command_index` of that command's own contact or among the missed.
9. A recorder never sends a byte while it holds one of higher priority, and never overwrites one while it keeps one of lower priority.
10. A lot is called on time exactly when the plan's own downloads deliver all of it by its due time.
11. The data has no say in which commands are sent, whatever its priorities and due times.
12. No contact uses an antenna in any second of its outages.
13. When commands can't all fit, those listed first win.
14. The same file and effort always give the same plan.

## Other rules
- If the required commands can't all fit, the plan is still printed, names each command that's left out and why, and the exit code is 1.
- An undecided command gets any room that opens while later ones are booked, even if that leaves some of them out.
- Each antenna has one turning time, wherever it points. It needs that between any two different passes, so give the worst case, with the time to lock on.
- Early delivery counts every byte the same, whatever its priority. A lot that's wanted soon gets a `due`.
- A lot that's late counts as one late lot however late it is, and its bytes then count like any others of their priority.
- A lot that's gathered `at` a time takes that whole second, so its earliest `due` is a second later, even if it has no bytes.
- A download has one delivery row for each lot, even if a higher priority interrupts it, so rows may overlap in time.
- Commands get as many tries at moving beside an undecided one as without it, though that takes longer.
- A span of time includes its start and not its end.
- In each second, a satellite gathers, then sends, and then overwrites what doesn't fit. So a picture that's larger than the recorder loses its first bytes.
- Data that's gathered in the same second is recorded in the order that it's listed.
- What's stored at the start counts as gathered, under the name "(already stored)".
- An antenna is ready for its first contact, even straight after an outage. It turns while it isn't in a contact or an outage, even before the pass begins. So a turn may come before an outage, after it, or partly on each side.
- A satellite can switch from one antenna to another with no pause.
- A pass is cut to the plan's period, and is "whole" if all that's left of it is used. An outage doesn't shorten it, or make two flyovers of it. Data that's gathered outside the period is refused.
- Every listed command is required within the period, even if its window runs past it.
- The text plan shows a missed command's window with the period's start or end for a time that's left out. But one with only a `start`, at or after the period's end, reads `from` that time, and one with only an `end`, at or before the period's start, reads `until` it.
- Steady data with only such a `start` or `end` is refused as outside the period. Anything that gives both times is refused unless it ends after it starts.
- A download runs from its first byte to its last, and has no least length. One that would carry nothing is left out.
- A second download during one flyover is avoided unless it puts a lot on time, brings down more data or data of a higher priority, or brings it down a good deal sooner.
- An overflow has one overwritten row for each lot of data that it loses.
- An overwritten row runs from the second in which its first byte goes through the one in which its last does.
- Commands may share a name, and so may lots of data, even within one satellite.
- The file is refused if it has an unknown field, two antennas or two satellites with one name, or overlapping passes of one satellite over one antenna.
- So that nothing overflows, all the data may come to 10^18 bytes, and so may all that the passes could carry. A turn or a command may take 10^12 seconds.
