# Notes

## What must always hold
1. Two tests that share a link or a site never have overlapping slots, even if the link is renamed in between.
2. A slot stays reserved until its scheduled end, even if an agent disconnects or the server restarts.
3. A test gets a slot only when both of its agents are ready, and both are given the same slot.
4. A test is complete only with both of its sites' reports, from the same attempt, and only if they agree. Any other run is requeued, or abandoned if it's a round's last try.
5. No test is lost unless an engineer cancels it, and a result, complete or abandoned, is kept, unchanged, until an archive confirms it.
6. Newer tests can't keep a test waiting past its turn, as long as the same agents stay ready, or only pause during their slots.
7. A clock that jumps over a minute ahead on a running server, and is back within ten minutes, leaves no slot at the wrong time and times out no run.
8. No test becomes complete with a report of over a second more than had passed of its slot.
9. Each due round of a series is either queued once or counted as skipped once, through any crash or step of the clock. A series never has two unfinished rounds.
10. A round never gets more slots than its tries, and is never abandoned sooner.
11. No slot is given that starts in the past.
12. A rename reaches every route that has the link, or none of them, even through a crash.
13. A rename changes nothing else in any route.
14. No route has a retired link, and no `ROUTE` frees a link sooner.

## Other rules

### Turns
- A test's wait counts from when it was queued, or last requeued, whatever the clock says. Its turn is when it would start if the tests in line ran strictly in that order. A test that isn't in line holds up nobody.
- A link may stand idle for an older test, if a newer one wouldn't finish before the older one's turn.
- Turns suppose that a paused agent is ready at its slot's end. So a newer test that ends by a turn may pass, though its agent then takes up to ten seconds more to say `READY`.
- Turns are worked out again, and may be put off even for older tests, when a route is replaced, when a `ROUTE` reserves a link, and when a link's new name has a reservation from an earlier use.

### Slots and reservations
- Slots on one site or link are at least two seconds apart. If the clock is set back, a site or a link waits until the clock passes the end of its last slot again.
- A slot stays reserved even if its test completes early, and its agents are never told to stop.
- The last reservation on each site and link is kept for good. So the data grows with every name that has ever been reserved, as it does with each retired one.
- A `RUN` line isn't sent, or sent again, while the clock is past its slot's end, even in a doubt.

### Routes and links
- A link is shared whichever way it's crossed. To test both directions at once, give each its own name.
- A route may name a site that has no token yet. Its tests wait.
- A slot and its result keep the links, and the names, that the slot was given. A replaced route or a rename applies from the next slot on, even if that's a retry.
- For a `ROUTE`, a slot has ended once the clock is past its end and isn't in doubt, or once either of its sites has been given another.
- A link that's renamed waits for its own slot or the last one under its new name, whichever ends later, since the server can't tell that the name meant another circuit.

### Agents
- A site has one agent, and its newest connection replaces any other. An agent stays ready after a run.
- A new connection that hasn't sent `READY` holds its site's turns as a paused one does, even after a restart.
- A slot that was being saved as an agent paused, disconnected or came to count as silent is still given.
- A line ends an agent's silence when the server reads it, and answers the slots that are on disk by then.
- The ten seconds after a slot go by the clock as it stands, even in a doubt, and are over at exactly ten.
- The ten seconds after a restart count from when the data has been opened, and run in full even if every test is canceled meanwhile.

### Reports and results
- A report counts if the server reads it within a minute of its slot's end, even if it then waits for the disk. An earlier request on its connection, or a short freeze, can delay that reading. After the minute the run is timed out, but never within a minute of the server's start, of any `ERR down`, of a stall of over ten seconds, or of a doubt about the clock.
- A site can repeat its report, but not change it. One that's stored stands, even if the clock is then set back.
- Any engineer may cancel any test, and the first archive to confirm a result removes it for all. Repeating either gets `ERR missing`, and the test's label is free again.

### The clock
- The clock is looked at once a second, or less often on a slow disk. A step is what it has gained between two looks, and a doubt begins and ends at a look. But `REPEAT` gets `ERR doubt` from the moment of a jump.
- Rule 8 holds by the server's clock, even if that's wrong.

### Series
- A round is queued or skipped at the first look at which it's due, so a slow disk can make that later than two seconds. It goes by the tests as they are then, once overdue runs have been timed out. If there's room for only some rounds, the first in order get it.
- A series that's saved during one of its due seconds begins with the next. A round that `STOP` comes before is neither queued nor counted, even if it was already due.
- A stopped series is forgotten, and one that's sent again is new, and counts from zero. If the clock was set back in between, it can queue a label that the old one did, under a new id, once that test has been confirmed or canceled.
- A canceled round stays counted as queued. An abandoned one no longer needs its route, and doesn't count as unfinished.
- A series may have the same name as a test from `QUEUE`, which isn't one of its rounds.
