# pairq

pairq is a TCP server that schedules bandwidth tests between the sites of a research network. Two tests that cross the same link spoil each other, so it gives each test a *slot*: a stretch of time in which the test has its two sites and all of its links to itself.

It has three kinds of client. *Engineers* load the network's routes and queue tests, once or as a standing series. An *agent* at each site is sent its slots, measures the path, and reports what it saw. The server compares the two ends' reports, and runs the test again if they disagree. An *archive* collects the results, each of which is kept until it's confirmed.

## Running a first test

Build the server, and start it with a token for an engineer, two agents and an archive.

    stet build
    export TOKENS=engineer/ann:ann-0123456789abcdef,agent/oslo:oslo-0123456789abcdef,agent/bergen:bergen-0123456789abcdef,archive/vault:vault-0123456789abcdef
    tmp/main --listen 127.0.0.1:7400 --data data

In a second terminal, run this script, which plays all four clients.

    python3 examples/first_test.py

It takes about six seconds, because the agents wait for their slot to end before they report. It prints each line that a client sends (`>`) or receives (`<`). Only the times will differ on your first run.

    oslo   > HELLO oslo-0123456789abcdef
    oslo   < OK agent oslo
    bergen > HELLO bergen-0123456789abcdef
    bergen < OK agent bergen
    oslo   > READY
    oslo   < OK
    bergen > READY
    bergen < OK
    ann    > HELLO ann-0123456789abcdef
    ann    < OK engineer ann
    ann    > ROUTE oslo bergen core-1 west-2
    ann    < OK
    ann    > QUEUE first oslo bergen 3
    ann    < OK 1
    oslo   < RUN 1 1 send bergen 1799390154 1799390157
    bergen < RUN 1 1 receive oslo 1799390154 1799390157
    oslo   > REPORT 1 1 375000000 3000
    oslo   < OK running
    bergen > REPORT 1 1 374000000 3000
    bergen < OK complete
    vault  > HELLO vault-0123456789abcdef
    vault  < OK archive vault
    vault  > RESULTS
    vault  < OK 1
    vault  < 1 first oslo bergen 3 complete 1 1799390154 1799390157 375000000 3000 374000000 3000 core-1 west-2
    vault  > CONFIRM 1
    vault  < OK

Each token belongs to `engineer/NAME`, `agent/SITE` or `archive/NAME`. Make real ones from 16 random bytes. There's no TLS, so across an untrusted network, put the server behind a tunnel. Agents' clocks have to agree with the server's to within half a second.

## The commands

A request is a line of words, and the first is `HELLO token`. The reply is `OK …` or `ERR word`, and a listing is `OK n` and then n lines. A name is 1 to 64 of `a-z 0-9 - . _`, and a time is in Unix seconds.

| From | Request | What it does |
|-|-|-|
| engineer | `ROUTE from to link…` | Loads or replaces a route |
| | `UNROUTE from to` | Removes a route that no series or unfinished test needs |
| | `RELINK old new` | Renames a link |
| | `ROUTES [from to]` | Lists 100 routes, after the one given |
| | `QUEUE label from to seconds` | Queues a test |
| | `CANCEL id` | Removes a test that isn't complete or abandoned |
| | `SHOW id`, `TESTS [id]` | Describes one test, or lists 100 after the one given |
| | `REPEAT name from to seconds period offset tries` | Saves a series |
| | `STOP name` | Removes a series |
| | `SERIES [name]` | Lists 100 series, after the one given |
| | `SITES` | Lists the sites that are ready |
| agent | `READY`, `PAUSE` | Starts or stops taking slots |
| | `REPORT id attempt bytes ms` | Says how much it sent or received, and for how long |
| | `FAIL id attempt` | Says that it couldn't run the test |
| archive | `RESULTS` | Lists the first 100 unconfirmed results, complete or abandoned |
| | `CONFIRM id` | Says that it has stored a result, which the server then forgets |
| anyone | `PING` | Keeps the connection open |

A change to routes, series or tests is on disk before it's acknowledged. After `ERR down` or no reply, it may or may not have been saved, so send it again, within a minute if it's a report. src/rejection.stet explains every other `ERR`. The server holds 100,000 routes, 10,000 series and 100,000 tests, of which 10,000 may be unfinished.

A client that sends nothing for two minutes is *idle*, and is disconnected, so send `PING`, even during a test. The server closes the connection after a failed `HELLO`, after `ERR unknown`, and after `BYE replaced|idle|long|full|shutdown`.

### ROUTE

A route goes in one direction, and has 1 to 32 links. One with a link that `RELINK` has retired gets `ERR renamed`, and changes nothing. That comes after `ERR bad`, and before `ERR full`.

If the route's two sites have a slot together that hasn't ended, in either direction, each link that the route gains *joins* that slot, and is reserved until its end. A new route gains all of its links. That holds even if the test was canceled, failed or completed. A reservation that ends later stands, and no slot or result changes.

**Don't rename a link by `ROUTE`.** While some routes have its old name and others its new one, two tests can get that circuit at the same time.

### RELINK

This renames a link in every route that has it, and returns how many those are. Tests and series carry on. It's safe during a test, since the link stays reserved under both names.

The refusals, in order, are `ERR bad` unless the words are two different names, `ERR missing` if no route has the old one, `ERR conflict` if any has the new one, and `ERR full` if over 10,000 have the old one. So a repeat of a rename that was saved gets `ERR missing`.

The old name is *retired*, even through restarts, until a `RELINK` gives it out again. Renames that were made by a build without `ERR renamed` retired nothing.

**A swap of two links' names that's sent twice undoes itself,** so wait for each line's reply. Once a name has been given out again, the server takes any old `RELINK` or `ROUTE` line to mean the link that has that name now.

### QUEUE, CANCEL, SHOW and TESTS

`QUEUE` takes a test of up to a day, and returns its id. Repeating it returns the same id, until that test is canceled or confirmed. Tests take *turns* at a site or a link, longest wait first. One that fails is requeued until an engineer cancels it.

**A slot holds its sites and links to its end, for up to a day, even after `FAIL` or `CANCEL`.** Nobody can free them sooner.

A test is described as `id label from to seconds`, and then one of these. src/reports.stet explains each fault.

    waiting attempts [last-fault]
    running attempt start end
    complete attempt start end sent-bytes sent-ms received-bytes received-ms link…
    abandoned attempt fault start end sent-bytes sent-ms received-bytes received-ms link…

### REPEAT, STOP and SERIES

`REPEAT mesh oslo bergen 10 14400 0 2` measures a pair for ten seconds every four hours, from midnight UTC, with two tries each time. `period` is from `seconds` + 2 to 2,678,400, `offset` is below it, and `tries` is 1 to 9. Repeating the line changes nothing.

A series has a *round* due at each Unix second, after it was saved, that leaves `offset` when divided by `period`. Within two seconds that's queued as the test `name@due`, behind every waiting test. Rounds that are queued together go by due time, then name. A round is skipped for good if a round of that name is unfinished, a test has its label, there's no room for a test, or a later round is already due.

**A series with the shortest period can skip every other round,** because the next is due just as the slot ends, before its reports are in.

Where a round would be requeued after its last try, it's *abandoned*. That's a result, with its last attempt's figures and `- -` for a missing report. Its sites' `REPORT` and `FAIL` then get `ERR stale`.

Canceling a round leaves its series. `STOP` leaves the series' tests, with their limit of tries. A line of `SERIES` has the seven arguments, the next due time, and the counts of rounds queued and skipped.

### READY and PAUSE

A new connection starts paused. Once both of a test's agents are ready, each is sent `RUN id attempt send|receive peer start end`, between replies. That comes one to two seconds before the start, less the time that the disk takes to save the slot. The agent has to stop by `end`. If it reconnects during the slot and hasn't reported, it gets the same line again.

An agent may `PAUSE` while it runs a test. As long as it's connected, its tests keep their turns until ten seconds after its latest slot ends, though they get no slot, and `SITES` leaves it out. **If it takes over ten seconds to send `READY`, it may lose its turn.**

If an agent has sent no line since its site was given a slot, it's *silent* from ten seconds after that slot's end, whatever slots follow. It then doesn't count as ready, in `SITES` either, though the slots that it has stand. Its next line, even `PING`, ends this, with no need for another `READY`.

### REPORT and FAIL

Each agent has to report by a minute after its slot's end, or the run is timed out. The reply is `OK running` until the other end reports, and then `OK complete`, `OK waiting` if the test was requeued, or `OK abandoned`. `FAIL` requeues or abandons the test at once.

Two reports *agree* unless nothing arrived, more arrived than was sent, over 5% of what was sent is missing, or either end measured for under 90% of the slot or over a second more than it.

A site's first report gets `ERR early` if the slot hasn't started, or if it hasn't ended and `ms` is over 1,000 more than the milliseconds since its start. The other refusals come first. Nothing is stored, so the site may report later, with any figures.

**A very slow disk, a short freeze or a small step of the clock can cost a try.** The agents may hear of their slot too late, or an honest report may get `ERR early` or `ERR stale`. So give a series more than one try.

## Restarts, data and the clock

A server that starts with any unfinished test gives no new slot for its first ten seconds of real time, so that agents can come back. Everything else goes on, including rounds being queued and `RUN` lines being sent again. **An agent that takes over ten seconds may lose its turn** to a newer test.

**A data file that's cut between two records, as by an unfinished copy, opens with no warning.** The later changes are lost, and ids can then be used again. So check that a copy is whole before you start a server on it.

### If the clock jumps

When a running server's clock steps ahead by over a minute more than the time that really passed, it's *in doubt*, even if the step corrects an earlier one back. Then no slot is given, no run is timed out, no round is queued or skipped, a new series gets `ERR doubt`, and `ROUTE` doesn't take the clock's word that a slot has ended. Other commands go by the clock as it stands. **Reports go by a clock that's in doubt too,** so an hour's test could then complete in seconds.

The doubt ends when the clock is at most a minute ahead of where it would have been without the step, or after ten minutes of real time, or at a restart. So if the new time is right, restart the server to go on sooner. A further such step starts the ten minutes again, and the clock is still compared with where it was before the first. The log says `the clock is in doubt` as it begins, and `the clock is no longer in doubt` if it ends without a restart.

**A clock that's behind, or that gains in steps of up to a minute, is believed.** So is one that's wrong at the start, or for over ten minutes. If you can't set it right in that time, stop the server until you can.

A slot that was given by a clock that's ahead keeps its sites and links until its scheduled end, even after a restart. If that has happened, set the clock right, find those tests with `TESTS`, and `CANCEL` them. Then do one of these:
- Queue them again and wait, if the clock wasn't far ahead.
- Give those sites and links new names, in `TOKENS` and by `ROUTE`. `RELINK` won't do, since a link's reservation goes with it. Cancel the tests that wait for the old sites, and queue them all under the new names.
- Start afresh. Have the archive confirm every result, keep what `ROUTES`, `SERIES` and `TESTS` list, and stop the server. Once the runs in progress have ended, start it on an empty `--data` folder, and load everything again. Ids then count from 1 again, so tell the archive.

A series that went by the wrong clock has no round until the due time that `SERIES` shows. To go on sooner, `STOP` it and send it again.

## What's proved, and what's only tested

SPEC.md makes three promises.

1. **Tests that share a link or a site never have overlapping slots.** This is proved of the stored tests, from an empty server through every change that it can make. The proof knows a link only by its name. It shows that a rename frees no link sooner, but that slots on one circuit stay apart through a whole run of renames is only tested.
2. **A test is complete only with both reports from the same attempt.** This is proved, and so is that the two reports agree.
3. **A disconnected agent's slot stays reserved until its scheduled end.** It's proved that no change removes or shortens a reservation. That it survives a crash or a restart is only tested.

The proofs take the store library's word for how it keeps rows, and are about calls that don't panic. For every rule, these are only tested: turning a request's words into a change and its outcome into a reply, saving that change whole, reading the clock, and running the background task once a second.

### Also proved

**Slots and turns**
- A slot has its route's links and the length asked for, and both sites are assigned the same one. Sending it as a `RUN` line is only tested. That it doesn't start in the past is checked before each save, and isn't proved.
- A test only gets a slot if both of its sites are on the list of ready sites. What connecting, disconnecting, `READY`, `PAUSE` and silence do to that list is proved. That each of them reaches the list, and the list reaches the scheduler, is only tested, as are the ten seconds after a restart.
- A test that's queued or requeued goes behind every waiting one. A test is *in line* while each of its sites is ready, or is paused and keeping its turns. If no older test in line shares a site or a link with it, it starts as soon as its agents are ready and those are free, and no test that passes it puts off the time when they are all free. Turns further back, and when a newer test may pass, are only tested.

**Tests, reports and results**
- A test is only removed by `CANCEL` while it's unfinished, or by `CONFIRM` once it's a result. What was asked for never changes, nor does a result, and neither its id nor one of its attempts' numbers is used again. `RESULTS` only lists results, but that it leaves none out is only tested.
- `QUEUE`, `CANCEL`, `REPORT`, `FAIL` and `CONFIRM` touch no other test. `QUEUE` takes any new label on a known route while there are under 10,000 tests. The exact limits are only tested.
- `REPORT` stores a site's first report on the current attempt, unless it's early. The second completes, requeues or abandons the test, and which fault it names is only tested. No report that claims over a second more than has passed, by the server's clock, can complete a test. `FAIL` is taken just from a run's own sites.
- The timeout requeues or abandons every run whose slot ended a minute ago or more, and nothing else. That it's held off after an outage, and that a report counts while it waits for the disk, are only tested.

**Routes**
- Every series and unfinished test has a route, and no route has a retired link.
- `ROUTE` and `UNROUTE` change just the route that they name, and `RELINK` changes just the one name, in every route. A well-formed request for any of them is refused just as described above.
- `ROUTE` reserves the links that join a slot, and `RELINK` reserves the new name for as long as either name was. Neither changes any other reservation.

**Series**
- Each due round is counted once, as queued or as skipped, and it's queued in the change that counts it. A series never has two unfinished rounds.
- While there are under 10,000 tests, the latest round is only skipped if another is unfinished or its label is taken. A round's label, the order of rounds and the two seconds are only tested.
- A round never gets more slots than its tries, and is never abandoned sooner. No other test is abandoned.
- `REPEAT` saves any new name on a known route while there's room and the clock isn't in doubt. A series' arguments never change, and `STOP` removes just that series.

**The clock and the clients**
- From one look at the clock to the next, a doubt begins and ends just as described above. That it then stops slots, timeouts, rounds and new series, reaches `ROUTE`, and is logged, is only tested.
- A client can only change routes, series or tests by its own role's commands, and an agent can only report for its own site. Checking the token, and which role has each of the other commands, are only tested.

### How it's tested

Run `stet prove` for the proofs, and `stet test --scripts` for the tests.

- src/scenes/ runs the whole server on a simulated network, disk and clock, through races, crashes, disk faults and jumps of the clock. It has a file for each subject, and its helpers are in src/main.tests.
- src/model.tests compares the queue with a plain model after each of hundreds of random steps.
- The other .tests files sit beside the code that they test. Among them, state_rules.tests breaks the store's rules on purpose, and scheduler.tests checks turns and circuits through random pauses and renames.
- The scripts in test/ run the built server at its limits, start a second one on the same data, and run the example above.

## The code

- **talk** handles a connection, **callers** signs it in, and **engineer**, **agent** and **archive** have each role's commands.
- **state** has the stored tables and the changes to tests. Its parts **state_routes**, **state_series** and **scheduler** have the other changes, and **state_rules** has the rules that they all follow. **release** marks a test that may be removed.
- **dispatcher** is the background task, which times out runs, queues rounds and gives slots. It asks **presence** who counts as ready, **uptime** how long ago the last outage was, and **clock_watch** whether the clock is in doubt.
- **calendar** has the reservations, and **waitlist** has the turns of blocked tests.
- **bandwidth_test** has one test's stages, **reports** compares its two reports, and **series** has one series' due times and counts.

NOTES.md has the rules that must always hold, and the finer ones that this page leaves out.
