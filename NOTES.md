# Notes

## Open questions
None.

## What must always hold
1. Two tests that share a link or a site never have overlapping slots, even if the link is renamed in between.
2. A slot stays reserved until its scheduled end, even if an agent disconnects or the server restarts.
3. A test gets a slot only when both of its agents are ready, and both are given the same slot.
4. A test is complete only with both of its sites' reports, from the same attempt, and only if they agree. Any other run is requeued, or abandoned if it's a round's last try.
5. No test is lost unless an engineer cancels it, and a result, complete or abandoned, is kept, unchanged, until an archive confirms it.
6. Newer tests can't keep a test waiting past its turn, as long as the same agents stay ready, or only pause during their slots.
7. A clock that jumps over a minute ahead on a running server, and is back within ten minutes, leaves no slot at the wrong time and times out no run.
8. No test becomes complete with a report of over a second more than had passed of its slot.
9. Each due round of a series is either queued once or counted as skipped once, through any crash or step of the clock. A series never has two unfinished rounds.
10. A round never gets more slots than its tries, and is never abandoned sooner.
11. No slot is given that starts in the past.
12. A rename reaches every route that has the link, or none of them, even through a crash.
13. A rename changes nothing else in any route.
14. No route has a retired link, and no `ROUTE` frees a link sooner.

## Other rules
- Two reports are inconsistent when nothing arrived, when more arrived than was sent, when over 5% of what was sent is missing, or when either side measured for under 90% of the slot or over a second more than it.
- A failing test from `QUEUE` is retried until an engineer cancels it.
- A link may stand idle for an older test, if a newer one wouldn't finish before the older one's turn.
- A test's wait counts from when it was queued, or last requeued, and it goes behind every waiting test whatever the clock says. Its turn is when it would start if the tests whose sites count as ready ran strictly in that order. A test whose sites don't both count holds up nobody.
- Turns suppose that a paused agent is ready at its slot's end. So a newer test that ends by a turn may pass, though its agent then takes up to ten seconds more to say `READY`.
- A new connection that hasn't sent `READY` holds its site's turns as a paused one does, even after a restart.
- Slots on one site or link are at least two seconds apart.
- The notice is two seconds, however slow the disk. If saving a slot takes longer, both agents hear late, or not at all, and a run that's cut too short is requeued.
- Nobody can free a reservation, and the last one on each site and link is kept for good. So the data grows with every name that has ever been reserved, as it does with each retired one.
- A slot stays reserved even if its test is canceled, fails or completes early. Its agents aren't told to stop.
- A link is shared whichever way it's crossed. To test both directions at once, give each its own name.
- A slot keeps the links that it was given. A replaced route applies from the next slot on, and waiting tests' turns are worked out again for it.
- A link that a `ROUTE` reserves holds up older tests too, and their turns are worked out again for that.
- For a `ROUTE`, a slot has ended once the clock is past its end and isn't in doubt, or once either of its sites has been given another.
- A renamed link stays reserved under both names. So a link that takes the old name waits for that slot too, since the server can't tell that it's another circuit.
- If a link's new name has a reservation from an earlier use, the link waits for whichever ends later, and waiting tests' turns are worked out again for that.
- A slot that was given before a rename has the old name in its result, even if it ends afterward. A retry has the new one.
- A site has one agent, and its newest connection replaces any other. An agent stays ready after a run.
- A slot that was being saved as an agent paused, disconnected or came to count as silent is still given.
- A line ends an agent's silence when the server reads it, and answers the slots that are on disk by then.
- The ten seconds after a slot go by the clock as it stands, even in a doubt, and are over at exactly ten.
- The ten seconds after a restart count from when the data has been opened, and run in full even if every test is canceled meanwhile.
- A run is requeued, or abandoned, if a report is missing a minute after its slot ends. So that agents can report after an outage, no run is timed out within a minute of the server's start, of any `ERR down`, of a stall of over ten seconds, or of a doubt about the clock.
- A report that arrives within a minute of its slot's end counts, even if it then waits for a slow disk. It arrives when the server reads it, which may be after an earlier request on its connection, or a short freeze.
- A report goes by the clock as it stands, even in a doubt. So rule 8 holds by the server's clock.
- A site can repeat its report, but not change it. One that's stored stands, even if the clock is then set back.
- Any engineer may cancel any test, and the first archive to confirm a result removes it for all. Repeating either gets `ERR missing`.
- A label is free again once its test is canceled or confirmed.
- A route may name a site that has no token yet. Its tests wait.
- If the server's clock is set back, a site or a link waits until the clock passes the end of its last slot again.
- The clock is looked at once a second, or less often on a slow disk. A step is what it has gained between two looks, and a doubt begins and ends at a look.
- A `RUN` line isn't sent, or sent again, while the clock is past its slot's end, even in a doubt.
- `REPEAT` gets `ERR doubt` from the moment of a jump, without waiting for the next look.
- A series that's saved during one of its due seconds begins with the next.
- A round is queued or skipped at the first look at which it's due, so a slow disk can make that later than two seconds. It goes by the tests as they are then, once overdue runs have been timed out.
- If there's room for only some of the rounds that are due together, the first by due time, then name, get it.
- A round that `STOP` comes before is neither queued nor counted, even if it was already due.
- A stopped series is forgotten, and one that's sent again is new, and counts from zero. If the clock was set back in between, it can queue a label that the old one did, under a new id, once that test has been confirmed or canceled.
- A canceled round stays counted as queued. An abandoned one no longer needs its route, and doesn't count as unfinished.
- A series may have the same name as a test from `QUEUE`, which isn't one of its rounds.
