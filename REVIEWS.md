# Reviews

The owner has since decided every gap below. README.md has the new rules for 1, 9, 10, 11 and 14, and the rest are settled as the program works.

## 2027-01-08, at 09282f9
**No bug was found.**

### What was tried
On the built server:
- Odd and overlong lines, a line cut short or split around a `RUN`, numbers at and past 2^63, reports at their exact tolerances, another site's report, and repeats.
- Twelve agents, two engineers renaming links and two archives at once, through 543 renames and 21 kills or shutdowns. No two of the 145 slots met on a site or a real circuit, no test was lost, and no route was left half renamed.
- 100,000 long routes with a full queue, and 40 renames of 10,000 routes in a row, at half a second each. Then 4,000 agents and 10,000 series, until there were 100,000 results. Neither took over 520 MB, and each came back from a kill within four seconds.
- Data that was cut short, damaged, removed, replaced while in use, reached through a link, opened twice, or written by the first ticket's build.

On the simulated clock and disk: a rename during a slot with the clock stepped either way and a power cut, a rename repeated before the first is on disk, and reports that wait up to 200 seconds for the disk.

### For the owner to decide
Each of these was seen, and could hurt a user. None is counted as a bug: all but the last follow from a ticket or from NOTES.md, and the last needs the data to be damaged from outside. Those marked * were seen in simulation.

1. **A link that's renamed by `ROUTE` can carry two tests at once.** Routes `a b k` and `c d k` are loaded, and a test from a to b is running. After `ROUTE a b k2`, `RELINK k k2` gets `ERR conflict`, so the engineer finishes with `ROUTE c d k2`. A test from c to d then got a slot that overlapped the first by 28 of its 30 seconds. Rule 1 in NOTES.md says "even if the link is renamed", which holds only for `RELINK`. Is a warning to engineers enough?
2. **A swap that's sent again undoes itself.** README.md says to send a request again after no reply. `RELINK x spare`, `RELINK y x` and `RELINK spare y`, all sent twice, get `OK 1` six times, and leave the old names. Should engineers be told to wait for each reply?
3. **A series with the shortest period skips every other round.** `REPEAT m a b 10 12 0 1`, on an idle network with agents that report just after each slot's end, had 4 rounds queued and 4 skipped. Should that period be allowed?
4. **One long slot blocks its links for up to a day, even if it never runs.** After `QUEUE t a b 86400`, its `RUN`, `FAIL 1 1` and `CANCEL 1`, a ten-second test on the same link still waits. A swap of names during the slot blocks the other circuit too, and swapping back doesn't free it. Should there still be no way to free a reservation?
5. **A wrong clock can get past the doubt in under ten minutes.*** With the clock a year ahead for six seconds and a power cut in the middle, a round got a slot a year away, and its series has no round until then. Sixty steps of 59 seconds, a second apart, were also believed, and the link was still blocked 50 minutes after the clock was put right. Should a crash end a doubt, and should small steps add up?
6. **In a doubt, an hour's test can complete in three seconds.*** With the clock a year ahead, `REPORT 1 1 1000 3600000` from both sites completed it. Should a report still go by a clock that's in doubt?
7. **The server's own delay can cost a run, or a whole round.*** With a disk that takes eight seconds, neither agent was sent the `RUN` for a five-second round with one try, and it was abandoned as `unreported`. With a freeze of nine seconds, a report sent 58 seconds after its slot got `ERR stale`. Should those count as tries?
8. **A data file that's cut exactly between two records opens with no warning.** With `state.1` cut that way, as by an unfinished copy, 17 of 50 acknowledged tests were left, and the next `QUEUE` used id 18 again. The other cuts that lost data were logged or refused. README.md doesn't mention backups. Should it?

## 2027-01-08, second review, at 3310794
**No bug was found.** This one looked where the first didn't.

### What was tried
On the built server:
- Each kind of change while memory was nearly full, and while no file could grow. Each was saved or got `ERR down`, the server went on afterward, and a kill changed no test.
- Data from three later builds than the first, with waiting, failed, half-reported and complete tests. It all opened, and kept its reservations. Going back, the two builds from before series refused the data and left it unharmed.
- 99,990 long routes down one half-closed connection. Then floods of renames, pings, refused reports and listings that nobody read, beside a running series. Each `RUN` still came over 1.7 seconds ahead. Only 20 connections renaming at once made that series, with a period of four seconds, skip rounds.
- The largest second of work: 4,000 agents on the longest routes, with 10,000 runs timed out, 10,000 rounds due and 1,997 slots given. It was saved, though those `RUN` lines came only a quarter of a second ahead.
- Paging and the order of rounds with names like `-`, `.` and `a_`, and ten odd settings of `TOKENS`.

On the simulated clock and disk: 144 timings of a disk that's slow and then fails, under a report that's sent just before its deadline. None lost the run.

### For the owner to decide
Each was seen, and could hurt a user. None is counted as a bug, since each follows from a ticket or from NOTES.md. Those marked * were seen in simulation. The numbers go on from the first review's.

9. **Agents that `PAUSE` while they run a test can starve the oldest one.** Site a had a backlog of tests to c, and b one to d, out of step with it. Each agent sent `PAUSE` at its `RUN`, and `READY` after its report. An older test from a to b never got a slot in 65 seconds, while 17 newer ones completed. Rule 6 only holds for agents that stay ready. Should README.md tell agents to stay ready during a run?
10. **After a restart, the first agents back take the link.** `QUEUE old a b 10` and then `QUEUE new c d 86400` were waiting for one link. The server was restarted, and b was ready again half a second after that link came free. `new` had taken it for a day, which `CANCEL` can't undo (4). Should agents get a moment to reconnect before slots are given?
11. **A `ROUTE` that's sent again after a rename splits the circuit in two.** After `ROUTE a b k`, `ROUTE c d k` and `RELINK k k2`, the first line was sent again, as from an old file or after a lost reply, and got `OK`. Tests from a to b and from c to d then got the very same slot. Unlike 1, this lasts until somebody notices. Is a warning to engineers enough?
12. **A clock that's briefly behind is believed.*** With the clock a year back for three seconds, both agents were sent a slot that was a year old. A series that was saved in that time later showed 2,189 skipped rounds, and queued one that was due before it was sent. Should a large step back start a doubt too?
13. **A small step of the clock can cost a good run.*** Three seconds after a slot's end, the clock stepped 59 seconds ahead. A report two seconds later got `ERR stale`, and the round, on its one try, was abandoned. After a step back of two seconds at a slot's end, both honest reports got `ERR early`. Should the minute for reports be real time, and should agents be told to repeat an early report?
14. **A site that goes silent still gets slots for up to two minutes.*** With b's connection open but silent, three rounds of one try each were given slots in turn, and all were abandoned as `unreported`. Had b disconnected, they'd have waited for it. Should an agent that misses a report stop being ready?
