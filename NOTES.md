# Notes

## Open questions
SPEC.md is a short brief. These are the answers that the program assumes.
- **What if the required commands can't all fit?** Those listed first win. The plan is still printed, names each command that's left out and why, and the exit code is 1.
- **Does a turn depend on where the antenna points?** No. Each antenna has one turning time, which it needs between any two different passes, so give the worst case, with the time to lock on.
- **Can a satellite download while it takes commands, or talk to two antennas at once?** No to both.
- **Is some data worth more?** No. Every byte counts the same, and a recorder both sends and overwrites its oldest bytes first.

## Rules that must always hold
1. An antenna serves one satellite at a time, and a satellite talks to one antenna at a time.
2. An antenna always has time to turn.
3. A contact is only planned while its satellite is passing over its antenna.
4. Bytes gathered equal bytes received, still stored or reported lost.
5. A recorder never holds more than its size, and loses nothing unless it's full.
6. A required command contact is never given up for extra download time.
