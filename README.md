# pairq

pairq is a TCP server that schedules bandwidth tests between the sites of a research network. Two tests that cross the same link spoil each other, so it gives each test a *slot*: a stretch of time in which the test has its two sites and all of its links to itself.

It has three kinds of client. *Engineers* load the network's routes and queue tests, once or as a standing series. An *agent* at each site is sent its slots, measures the path, and reports what it saw. The server compares the two ends' reports, and runs the test again if they disagree. An *archive* collects the results, each of which is kept until it's confirmed.

## Running a first test

Build the server, and start it with a token for an engineer, two agents and an archive.

    stet build
    export TOKENS=engineer/ann:ann-0123456789abcdef,agent/oslo:oslo-0123456789abcdef,agent/bergen:bergen-0123456789abcdef,archive/vault:vault-0123456789abcdef
    tmp/main --listen 127.0.0.1:7400 --data data

In a second terminal, run this script, which plays all four clients.

    python3 examples/first_test.py

It takes about six seconds, because the agents wait for their slot to end before they report. It prints each line that a client sends (`>`) or receives (`<`). Only the times will differ on your first run.

    oslo   > HELLO oslo-0123456789abcdef
    oslo   < OK agent oslo
    bergen > HELLO bergen-0123456789abcdef
    bergen < OK agent bergen
    oslo   > READY
    oslo   < OK
    bergen > READY
    bergen < OK
    ann    > HELLO ann-0123456789abcdef
    ann    < OK engineer ann
    ann    > ROUTE oslo bergen core-1 west-2
    ann    < OK
    ann    > QUEUE first oslo bergen 3
    ann    < OK 1
    oslo   < RUN 1 1 send bergen 1799390154 1799390157
    bergen < RUN 1 1 receive oslo 1799390154 1799390157
    oslo   > REPORT 1 1 375000000 3000
    oslo   < OK running
    bergen > REPORT 1 1 374000000 3000
    bergen < OK complete
    vault  > HELLO vault-0123456789abcdef
    vault  < OK archive vault
    vault  > RESULTS
    vault  < OK 1
    vault  < 1 first oslo bergen 3 complete 1 1799390154 1799390157 375000000 3000 374000000 3000 core-1 west-2
    vault  > CONFIRM 1
    vault  < OK

Each token belongs to `engineer/NAME`, `agent/SITE` or `archive/NAME`. Make real ones from 16 random bytes. There's no TLS, so across an untrusted network, put the server behind a tunnel. Agents' clocks have to agree with the server's to within half a second.

## The commands

A request is a line of words, and the first is `HELLO token`. The reply is `OK …` or `ERR word`, and a listing is `OK n` and then n lines. A name is 1 to 64 of `a-z 0-9 - . _`, and a time is in Unix seconds.

| From | Request | What it does |
|-|-|-|
| engineer | `ROUTE from to link…` | Loads or replaces a route |
| | `UNROUTE from to` | Removes a route that no series or unfinished test needs |
| | `RELINK old new` | Renames a link |
| | `ROUTES [from to]` | Lists 100 routes, after the one given |
| | `QUEUE label from to seconds` | Queues a test |
| | `CANCEL id` | Removes a test that isn't complete or abandoned |
| | `SHOW id`, `TESTS [id]` | Describes one test, or lists 100 after the one given |
| | `REPEAT name from to seconds period offset tries` | Saves a series |
| | `STOP name` | Removes a series |
| | `SERIES [name]` | Lists 100 series, after the one given |
| | `SITES` | Lists the sites that are ready |
| agent | `READY`, `PAUSE` | Starts or stops taking slots |
| | `REPORT id attempt bytes ms` | Says how much it sent or received, and for how long |
| | `FAIL id attempt` | Says that it couldn't run the test |
| archive | `RESULTS` | Lists the first 100 unconfirmed results |
| | `CONFIRM id` | Says that it has stored a result, which the server then forgets |
| anyone | `PING` | Keeps the connection open |

A change to routes, series or tests is on disk before it's acknowledged. After `ERR down` or no reply, it may or may not have been saved, so send it again, within a minute if it's a report. src/rejection.stet explains every other `ERR`. The server holds 100,000 routes, 10,000 series and 100,000 tests, of which 10,000 may be unfinished.

A client that sends nothing for two minutes is *idle*, and is disconnected, so send `PING`, even during a test. The server closes the connection after a failed `HELLO`, after `ERR unknown`, and after `BYE replaced|idle|long|full|shutdown`.

### ROUTE

A route goes in one direction, and has 1 to 32 links. One with a link that `RELINK` has retired gets `ERR renamed`, and changes nothing. That comes after `ERR bad`, and before `ERR full`.

If the route's two sites have a slot together that hasn't ended, in either direction, each link that the route gains *joins* that slot, and is reserved until its end. A new route gains all of its links. That holds even if the test was canceled, failed or completed. A reservation that ends later stands, and no slot or result changes.

**Don't rename a link by `ROUTE`.** While some routes have its old name and others its new one, two tests can get that circuit at the same time.

### RELINK

This renames a link in every route that has it, and returns how many those are. Tests and series carry on. It's safe during a test, since the link stays reserved under both names.

The refusals, in order, are `ERR bad` unless the words are two different names, `ERR missing` if no route has the old one, `ERR conflict` if any has the new one, and `ERR full` if over 10,000 have the old one. So a repeat of a rename that was saved gets `ERR missing`.

The old name is *retired*, even through restarts, until a `RELINK` gives it out again. Renames that were made by a build without `ERR renamed` retired nothing.

**A swap of two links' names that's sent twice undoes itself,** so wait for each line's reply. Once a name has been given out again, the server takes any old `RELINK` or `ROUTE` line to mean the link that has that name now.

### QUEUE, CANCEL, SHOW and TESTS

`QUEUE` takes a test of up to a day, and returns its id. Repeating it returns the same id, until that test is canceled or confirmed. A test that fails is retried until an engineer cancels it.

**A slot holds its sites and links to its end, for up to a day, even after `FAIL` or `CANCEL`.** Nobody can free them sooner.

A test is described as `id label from to seconds`, and then one of these. src/reports.stet explains each fault.

    waiting attempts [last-fault]
    running attempt start end
    complete attempt start end sent-bytes sent-ms received-bytes received-ms link…
    abandoned attempt fault start end sent-bytes sent-ms received-bytes received-ms link…

### REPEAT, STOP and SERIES

`REPEAT mesh oslo bergen 10 14400 0 2` measures a pair for ten seconds every four hours, from midnight UTC, with two tries each time. `period` is from `seconds` + 2 to 2,678,400, `offset` is below it, and `tries` is 1 to 9. Repeating the line changes nothing.

A series has a *round* due at each Unix second, after it was saved, that leaves `offset` when divided by `period`. Within two seconds that's queued as the test `name@due`, behind every waiting test. Rounds that are queued together go by due time, then name. A round is skipped for good if a round of that name is unfinished, a test has its label, there's no room for a test, or a later round is already due.

**A series with the shortest period can skip every other round,** because the next is due just as the slot ends, before its reports are in.

Where a round would be requeued after its last try, it's *abandoned*. That's a result, with its last attempt's figures and `- -` for a missing report. Its sites' `REPORT` and `FAIL` then get `ERR stale`.

Canceling a round leaves its series. `STOP` leaves the series' tests, with their limit of tries. A line of `SERIES` has the seven arguments, the next due time, and the counts of rounds queued and skipped.

### READY and PAUSE

A new connection starts paused. Once both of a test's agents are ready, each is sent `RUN id attempt send|receive peer start end`, between replies. That comes one to two seconds before the start, less the time that the disk takes to save the slot. The agent has to stop by `end`. If it reconnects during the slot and hasn't reported, it gets the same line again.

An agent may `PAUSE` while it runs a test. As long as it's connected, its tests keep their turns until ten seconds after its latest slot ends, though they get no slot, and `SITES` leaves it out. **If it takes over ten seconds to send `READY`, it may lose its turn.**

If an agent has sent no line since its site was given a slot, it's *silent* from ten seconds after that slot's end, whatever slots follow. It then doesn't count as ready, in `SITES` either, though the slots that it has stand. Its next line, even `PING`, ends this, with no need for another `READY`.

### REPORT and FAIL

Each agent reports within a minute of its slot's end. The reply is `OK running` until the other end reports, and then `OK complete`, `OK waiting` if the test was requeued, or `OK abandoned`. `FAIL` requeues or abandons the test at once.

Two reports *agree* unless nothing arrived, more arrived than was sent, over 5% of what was sent is missing, or either end measured for under 90% of the slot or over a second more than it.

A site's first report gets `ERR early` if the slot hasn't started, or if it hasn't ended and `ms` is over 1,000 more than the milliseconds since its start. The other refusals come first. Nothing is stored, so the site may report later, with any figures.

**A very slow disk, a short freeze or a small step of the clock can cost a try.** The agents may hear of their slot too late, or an honest report may get `ERR early` or `ERR stale`. So give a series more than one try.

## Restarts, data and the clock

A server that starts with any unfinished test gives no new slot for its first ten seconds of real time, so that agents can come back. Everything else goes on, including rounds being queued and `RUN` lines being sent again. **An agent that takes over ten seconds may lose its turn** to a newer test.

**A data file that's cut between two records, as by an unfinished copy, opens with no warning.** The later changes are lost, and ids can then be used again. So check that a copy is whole before you start a server on it.

### If the clock jumps

When a running server's clock steps ahead by over a minute more than the time that really passed, it's *in doubt*, even if the step corrects an earlier one back. Then no slot is given, no run is timed out, no round is queued or skipped, a new series gets `ERR doubt`, and `ROUTE` doesn't take the clock's word that a slot has ended. Other commands go by the clock as it stands. **Reports go by a clock that's in doubt too,** so an hour's test could then complete in seconds.

The doubt ends when the clock is at most a minute ahead of where it would have been without the step, or after ten minutes of real time, or at a restart. So if the new time is right, restart the server to go on sooner. A further such step starts the ten minutes again, and the clock is still compared with where it was before the first. The log says `the clock is in doubt` as it begins, and `the clock is no longer in doubt` if it ends without a restart.

**A clock that's behind, or that gains in steps of up to a minute, is believed.** So is one that's wrong at the start, or for over ten minutes. If you can't set it right in that time, stop the server until you can.

A slot that was given by a clock that's ahead keeps its sites and links until its scheduled end, even after a restart. If that has happened, set the clock right, find those tests with `TESTS`, and `CANCEL` them. Then do one of these:
- Queue them again and wait, if the clock wasn't far ahead.
- Give those sites and links new names, in `TOKENS` and by `ROUTE`. `RELINK` won't do, since a link's reservation goes with it. Cancel the tests that wait for the old sites, and queue them all under the new names.
- Start afresh. Have the archive confirm every result, keep what `ROUTES`, `SERIES` and `TESTS` list, and stop the server. Once the runs in progress have ended, start it on an empty `--data` folder, and load everything again. Ids then count from 1 again, so tell the archive.

A series that went by the wrong clock has no round until the due time that `SERIES` shows. To go on sooner, `STOP` it and send it again.

## What's proved

The proofs take the store library's word for how it keeps rows and indexes. They're about calls that don't panic. These are only tested, for every rule below:
- Turning a request's words into a change, and its outcome into a reply.
- That a change is saved whole or not at all, and is still there after a crash or a restart.
- That the dispatcher, a background task, times out runs, queues rounds and gives slots every second, and holds slots off for ten seconds after a restart.
- That the dispatcher and the commands go by the time on the server's clock.

The proofs know a site or a link only by its name. So they say nothing of a circuit that has one name in some routes, and another in the rest.

**Of every change to the stored data,** including any that's added later. These are also checked before each save.
- A slot has its route's links and lasts the seconds asked for. It's only given by reserving both sites and each of those links.
- A reservation is never removed or shortened, and a new slot only replaces it once it has ended. So slots that share a site or a link never overlap, whoever disconnects or cancels. `RELINK` or `ROUTE` may replace a link's reservation sooner, but only with one that ends later.
- A new slot starts at most 59 seconds before *the store's time*. That's the clock's time, except that it can be up to a minute ahead after the clock is set back. That a slot doesn't start in the past at all is checked before each save, and isn't proved.
- A test is only removed by `CANCEL` or `CONFIRM`. Its label, sites, length and limit of tries never change, and its id isn't used again.
- Each of a test's slots has a higher attempt number than the last.
- A report that's stored before its slot's end is of at most a second more than has passed, by the store's time.
- A result, complete or abandoned, has its run's slot and links, and is never changed. A complete one has two reports that agree, as NOTES.md defines that. Which fault is named when they don't agree is only tested.
- A series' arguments never change, and its next due time never goes back. Each round before that time is counted once, as queued or as skipped, and not until it's due by the store's time. A round is queued just when it's counted as queued, in the same change, and has its series' sites, length and tries. Its label is only tested.

**Of the stored data as a whole,** starting from an empty server. These aren't checked before a save.
- No two running or finished tests that share a site or a link's name have overlapping slots. For a link that's renamed between them, see `ROUTE` and `RELINK` below.
- Every series and every unfinished test has a route.
- No route has a retired link.
- A series never has two unfinished rounds, even if it's stopped and sent again. A unique index does check this one.
- A round never gets more slots than its tries, and is never abandoned sooner. No other test is abandoned.
- A complete test has a report from its sender and one from its receiver, both for the same attempt.

**Of the scheduler**
- Only the scheduler gives a test a slot, and only if both of the test's sites are on its list of ready sites. What connecting, disconnecting, `READY`, `PAUSE`, an unanswered slot and the next line each do to that list is proved. That each of them reaches the list, and the list reaches the scheduler, is only tested.
- A waiting test is *in line* if each of its sites is ready, or is paused and it's not yet ten seconds after the end of that site's latest slot. It's *first in line* if no older test in line shares a site or a link with it. Such a test is given a slot as soon as its agents are ready and its sites and links are free, and no test that passes it puts off the time when those are all free. That the dispatcher gives the scheduler the sites that are in line is only tested. The turns of tests further back, and when a newer test may pass, are only tested.
- A site's assignment has its test's own attempt and slot, and the right direction and peer. Both sites get the same one when the slot is given. Sending it as a `RUN` line, and again to an agent that reconnects, is only tested.
- The timeout requeues or abandons every run whose slot ended a minute ago or more, and nothing else. Any time that the timeout itself waits for the disk doesn't count toward that minute. That a report which waits for the disk still counts, and that the timeout is held off for a minute after an outage, are only tested.

**Of the rounds**
- Only the dispatcher queues or skips a round. Each time that it does so, it counts every round that's due, and puts those that it queues behind every waiting test.
- While there are under 10,000 tests, a series' latest round is only skipped if another is unfinished or its label is taken. The exact limits, the order of rounds that are queued together, and the two seconds are only tested.

**Of the watch on the clock,** from one look to the next
- A doubt begins at a step ahead of over a minute, and at no other time. It ends just when the clock is at most a minute ahead of where it would have been, or ten minutes after the last such step.
- A clock that has gained over a minute since it was last believed isn't believed again for ten minutes, unless it comes back. Steps of up to a minute are each believed, however far they add up.
- That a doubt stops slots, timeouts, rounds and new series, reaches `ROUTE`, and is logged, is only tested.

**Of the commands**
- `QUEUE` returns a test with just what was asked for, and touches no other. It takes a new label on a known route while there are under 10,000 tests. The exact limits are only tested.
- A test that's queued or requeued goes behind every waiting one, whatever the clock says.
- `REPORT` stores a site's first report on the current attempt, unless it's early. The second report completes the test if the two agree, and otherwise requeues it, or abandons it on a round's last try. A repeat changes nothing, and any other report is refused.
- A report can't complete a test if it claims over a second more than has passed of its slot. That's by the server's clock, even if it's wrong.
- `FAIL` requeues or abandons a run if it comes from one of its sites and names its attempt, and is otherwise refused. Neither it nor `REPORT` touches another test, or a reservation.
- `ROUTE` and `UNROUTE` change just the route that they name. A well-formed `ROUTE` is refused just when it's `renamed` or `full`, in that order, and then changes nothing. `UNROUTE` removes it unless a series or an unfinished test needs it.
- No `ROUTE` frees a site or a link sooner. If its sites' latest slot is one that they share, and it hasn't ended or the clock is in doubt, each link that it adds is reserved at least until that slot's end. No other reservation changes. That slots on one circuit stay apart through a whole run of renames by hand is only tested.
- `RELINK` puts the new name just where the old one was, in every route, and changes nothing else in any. It retires the old name, gives out the new one, touches no test or series, and returns the number of routes. Given two different names, it's refused just when it's `missing`, `conflict` or `full`, in that order, and then changes nothing.
- After `RELINK`, the new name is reserved for just as long as either name was, and no other reservation changes. So no test finds its sites and links free any sooner. That slots on one circuit stay apart through a whole run of renames is only tested.
- `REPEAT` saves a new name on a known route while there are under 10,000 series, unless the clock is in doubt. The series begins with its next due time. A repeat changes nothing, and any other is refused. `STOP` removes just the series that it names, and no test.
- `CANCEL` removes the test that it names only if that's unfinished, and `CONFIRM` only if it's a result. Neither touches another test. That a round's series goes on afterward is only tested.
- `RESULTS` only lists complete and abandoned tests. That it leaves none out is only tested.
- A client can only change routes, series or tests by the commands of the role that it signed in with. An agent can only send `REPORT` or `FAIL` as its own site. Checking the token, and which role has each of the other commands, are only tested.

## What's tested

- src/model.tests compares the queue with a plain model after each drawn step: agents come, pause and go, report well and badly, give up and time out, tests are canceled, series are saved and stopped, routes are replaced, links are renamed and the clock jumps. No turn may be put off, and every test has to finish once its agents do their part.
- src/scenes/ runs the server on a simulated network and disk. It covers parsing, which `ERR` is sent, every command from every role, listings of several pages, guessed tokens, races, crashes, disk faults, reports that are retried through drawn outages, drawn jumps of the clock, agents that speak or come back at drawn times, a series through drawn crashes and steps of the clock, and that no token reaches the log or the disk.
- src/clock_watch.tests tries a doubt at its exact limits, and src/dispatcher.tests moves the clock between the dispatcher's look and its change.
- src/state.tests breaks each rule about changes on purpose, fills the tables to their limits, compares slots with strict order while drawn agents pause, and checks drawn renames, by `RELINK` and by hand, and old route lines against the circuits that the names stand for.
- test/full_queue.py fills the built server's queue, and runs 200 agents on real sockets.
- test/full_series.py has 10,000 rounds come due in the same second, and times them.
- test/full_routes.py renames a link in 10,000 of the longest routes, with the table full, kills the server during a second rename, and adds the longest route during a slot.
- test/full_listener.py uses up its connections, with strangers and then with clients.

## The code

- **talk** handles a connection, **callers** signs it in, and **engineer**, **agent** and **archive** have each role's commands.
- **state** has the stored tables. Its parts are **state_rules**, **state_series** and **scheduler**. Once a second, **dispatcher** has the last two queue rounds and give out slots. **release** marks a test that may be removed.
- **calendar** has the reservations, **waitlist** the turns of blocked tests, **presence** the connected agents and their unanswered slots, **uptime** the time since the last outage, and **clock_watch** any doubt about the clock.
- **bandwidth_test** has one test's stages, and **reports** compares its two reports. **series** has one series' due times and counts.
