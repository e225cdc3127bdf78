# Notes

## Rules that must always hold
1. An antenna serves one satellite at a time, and a satellite has one contact at a time. It can't download while it takes commands, or talk to two antennas at once.
2. An antenna always has time to turn. It neither turns nor has a contact in any second of its outages.
3. A contact is only planned while its satellite is passing over its antenna. A command contact also has a link, which is a rate above 0, in every one of its seconds.
4. Bytes gathered equal bytes received, still stored or reported lost, for each satellite and for each lot.
5. A recorder never holds more than its size, and loses nothing unless it's full.
6. A recorder never sends a byte while it holds one of higher priority, and never overwrites one while it keeps one of lower priority.
7. A required command only gives way to commands that are listed before it, and never to data, whatever its priorities and due times. So no plan has room for a command that it misses, counting the time of downloads and of later commands as free.
8. Each position in `commands` appears exactly once in the JSON plan, as the `command_index` of that command's own contact or among the missed.
9. A lot is called on time exactly when the plan's own downloads deliver all of it by its due time.
10. The same file and effort always give the same plan.

## Other rules

### The mission file
- A span of time includes its start and not its end. Anything that gives both times is refused unless it ends after it starts.
- Data that's gathered outside the period is refused. That includes steady data with only a `start`, at or after the period's end, or only an `end`, at or before its start.
- A lot that's gathered `at` a time takes that whole second, so its earliest `due` is a second later, even if it has no bytes.
- Lots may share a name, even within one satellite.
- The file is refused if it has an unknown field, two antennas or two satellites with one name, or overlapping passes of one satellite over one antenna.
- So that nothing overflows, all the data may come to 10^18 bytes, and so may all that the passes could carry. A turn or a command may take 10^12 seconds.

### Contacts
- An antenna has one turning time, wherever it points, so give the worst case, with the time to lock on. It may turn before a pass begins.
- A satellite can switch from one antenna to another with no pause.
- Every listed command is required within the period, even if its window runs past it.
- A download runs from its first byte to its last, and has no least length. One that would carry nothing is left out.
- A second download during one flyover is avoided unless it puts a lot on time, brings down more data or data of a higher priority, or brings it down a good deal sooner. An outage doesn't make two flyovers of one.
- Early delivery counts every byte the same, whatever its priority. A lot that's wanted soon gets a `due`.
- A lot that's late counts as one late lot however late it is, and its bytes then count like any others of their priority.

### Recorders
- In each second, a satellite gathers, then sends, and then overwrites what doesn't fit. So a picture that's larger than the recorder loses its first bytes.
- Data that's gathered in the same second is recorded in the order that it's listed.
- What's stored at the start counts as gathered, under the name "(already stored)".

### The printed plan
- A pass is cut to the plan's period, and is "whole" if all that's left of it is used. An outage doesn't shorten what counts as whole.
- A download has one delivery row for each lot, even if a higher priority interrupts it, so rows may overlap in time.
- An overflow has one overwritten row for each lot that it loses. The row runs from the second in which its first byte goes through the one in which its last does.
- The text plan shows a missed command's window with the period's start or end for a time that's left out. But one with only a `start`, at or after the period's end, reads `from` that time, and one with only an `end`, at or before the period's start, reads `until` it.
