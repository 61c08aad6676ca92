# Reviews

## 2027-01-08, at 16d12f2

I read the code and ran the built worker. I found one bug, in the estimates. Outside the gaps listed below, nobody lost a place or session, got two, or was admitted out of turn.

**Tried:** odd tickets, steps, limits, configs and values of `back_in_seconds`; each route with no token and with the wrong one; repeated and simultaneous joins and finishes; a hold through a kill and a freeze; a drain through a kill; a disk that refuses writes for 20 seconds; two workers on one folder; data that's linked, moved while in use or cut short; probes that are slow, hang, redirect, or meet a closing connection; and 200,000 tickets of 256 bytes, 50,000 with sessions, through a kill. In that last run every `number` and `ahead` was right, and no call took over 0.4 seconds. I didn't try data from older builds.

### Bug: under an operator's limit, an estimate can be several times too long

- **Input:** config.json, with healthy services that have been up for a minute. Send `PUT /limit` with `{"max_sessions":500}`. Then 500 people join an empty room, and check in when they're told to. Those admitted call `steps/identity` at once, and `steps/form` 120 seconds later, just as configured. Watch the 500th, who keeps checking in but makes no step call.
- **Right answer:** about 120 seconds, or less. The limit has room for all 500, so it delays nobody, and NOTES.md says that an estimate "errs on the short side". The same run with no limit says 120, and admits them at second 127.
- **What it did:** it said `estimate_seconds` 480 at every check-in from second 5 to second 110, and they were admitted by second 127. Their unused session was gone by second 339. So someone who trusts the estimate, leaves the tab open and comes back in eight minutes has missed their turn, and has to join again at the back.

### Known gaps that could hurt someone, for the owner to decide

README.md or NOTES.md names each of these, and I saw each happen. Most runs used short timings.

1. **A gateway outage ends every session if fewer than 20 people are in line.** With 40 on the form and 19 waiting, an outage longer than `idle_seconds` removed all 59. Sessions don't count toward a pause, however many there are.
2. **An outage that lets any call through isn't a pause.** One check-in a second, for an unknown ticket, let all 50 in line lapse.
3. **A hold can be shorter than the ticket says.** With `stall_seconds` and `idle_seconds` both 10, asking for 1,800 just after a step call gave 20. This is the first open question in NOTES.md.
4. **A first step can break the promise of `expires_in_seconds`,** which the ticket says must hold. With `idle_seconds` 10 and `start_seconds` 60, Ann was told 69, took a step, and was gone 13 seconds later. This is the second open question.
5. **A session can lapse between two punctual check-ins,** if it hasn't begun or has had no step call for `stall_seconds`. SPEC.md forgives brief disconnections, and these get no grace. A `stall_seconds` of 1 is accepted.
6. **A crowd that has left holds up a drain until the next call for a ticket.** With 20 silent people in line, the line was still `draining` after six times `idle_seconds`, and its one session was still held.
7. **An outage can cost someone their turn, even with a pause.** With `check_in_seconds` 6, Ann was first in line, and due to check in as the gateway went down. Four seconds after it came back, a new opening had gone to number 2.
8. **A service can get far more than its capacity.** With config.json's capacities, its step times divided by 30, and everyone taking just that long, uploads peaked at 500 of 300. With capacities of 20, sessions that went quiet on a hold and then woke together put 100 on uploads. The new button makes that more likely.
9. **Outages that aren't caused by load still lower a ceiling.** With one person on uploads, three 30-second outages cut its limit from 100 to 13. README.md says that recovery takes an hour or two of use.
10. **A restart with less memory refuses reconnections.** After filling the line under `STET_MEMORY=48M` and restarting with 32M, 14,158 of 17,145 people who were away got 507.

### Also seen, which an owner could fairly want

- Two kinds of 200 count as an outage, and so stop all admissions: a body of 17 MB, and an HTTPS reply with no length whose server closes without TLS's close_notify. Python's `http.server` over TLS does that, and curl accepts it. The log says only "a probe failed".
- If the data file is cut short after a kill, the worker starts with what's left (2 of 200 places), and logs only that it removed a torn line. After a clean stop, it refuses to start.

## 2027-01-08, at 452025b

A second look at the same code, where the first review didn't go. I found three bugs. The first two need a small or lowered memory limit, and I only saw them with tickets of 256 bytes.

**Tried, with no fault found:** data from six older builds, and going back to each; 40 kills and stops during 185,000 calls; a disk that fills while people finish, and one that hangs for 150 seconds (both by intercepting the worker's system calls); filling memory and emptying the line four times; unknown query parameters; and probe replies that are compressed, chunked, dripped or sent after a 103. I also ran four 48-minute opening days in real time on config.json. With its own step times, uploads stayed under 300 in every two-minute sample.

### Bug 1: under a small memory limit, the line stops moving while `/healthz` says 200

- **Input:** config.json, healthy services and `STET_MEMORY=32M`. Join with random 256-byte tickets until the first refusal, at about 10,200. They all fall silent, while the gateway goes on making a call every few seconds. After a minute, one of those in line checks in every 30 seconds.
- **Right answer:** the silent are away after 30 seconds and gone 120 later, and the one who is present is admitted. SPEC.md admits in order "among those present", and README.md says that the line fills only as far as memory allows.
- **What it did:** nobody was marked away, and nobody was admitted after the first 255. Five minutes in, 9,948 were still `waiting`, and the one who was present was still told `ahead` 856. `/healthz` said 200 each time, the room wasn't paused, and only the log showed trouble ("background task 2 was stopped by its memory limit"). It happened on both tries, and a restart didn't clear it.
- **Other limits:** 36M did the same, and 40M stood still for over three minutes. 48M, which the tests use, stood still for five minutes in one of two runs, after the line was topped up and everyone reconnected and fell silent again. It didn't happen at 64M or 128M, or with UUIDs at 32M to 48M.

### Bug 2: after a restart with less memory, sessions are refused too, and those refused lose their places

The first review's gap 10 is the refused reconnections, which NOTES.md allows. This is what follows them.

- **Input:** `STET_MEMORY=128M`, a limit of 3, and three sessions on the form. Fill the line with random 256-byte tickets, let them go away, and do both again, for about 54,000 in all. (`check_in_seconds` 1 makes that quick.) Kill the worker, and start it with less memory and the default timings. Everyone in line tries to check in about every 15 seconds.
- **Right answer:** NOTES.md says of this very case, "It still takes a session's calls." Those in line may be refused, but they keep their places: they reconnected within the grace period (rule 2), and deadlines "stretch while it's down, paused or unable to save".
- **What it did with 76M:** from second 36, the sessions' step calls and check-ins all got 507. They still did at second 252, though the crowd had stopped calling at second 90.
- **With 80M:** the same, and from second 72 it answered nothing, not even `/healthz` or the operator. The process stayed up. In two other runs at 80M the sessions were served, but the line stopped as in bug 1.
- **With 88M, on config.json throughout:** the grace period ran out for people who were retrying and getting 507. Of 54,857, 24,865 lost their places and got 404. With 96M, 17,089 did.

### Bug 3: an estimate can be many times too long without an operator's limit too

- **Input:** config.json's timings, with capacities of 2,000, 1,000 and 1,000, `step_seconds` of 120, 900 and 180, and `target_ms` 800. Start the worker with healthy services, and have 1,000 people join at once. Those admitted call `steps/identity`. Watch the last, who checks in when told to but makes no step call.
- **Right answer:** 45 seconds or less. NOTES.md says that an estimate "assumes that the portal runs at its ceilings, so it errs on the short side, and by more while a service is slow". At its ceilings, the portal has room for all 1,000.
- **What it did:** at second 4 it said 405. They were admitted by second 49, and their unused session was gone by second 246, well before the time that they'd been given. On a worker that had been up for a minute, just after 18 seconds of slow probes of the form, it said 477, admitted them by second 64, and dropped them by second 261.

### More gaps that could hurt someone, for the owner to decide

Each follows from rules in README.md or NOTES.md, though neither gives the effect.

11. **Once a quick identity step is measured, the line moves at under a third of the pace that the portal can bear.** I used config.json, with people who take about 10 seconds to begin and 5 on identity, and the configured times on the rest, all ±50%. From minute 32 to 48 it admitted 27 a minute, with 1,500 waiting and uploads at under 100 of 300. When identity took the configured 120 seconds, it admitted 93 a minute. The wait to begin counts as load on identity, but not in its measured time. When people began at once, but one in 20 left a tab checking in and never began, it admitted 31 a minute.
12. **With the shortest `quiet_seconds` allowed, a gateway outage overfills the portal, even with a pause.** With `quiet_seconds` 30 and 200 sessions that checked in every 15 seconds, 94 went quiet just after a 52-second outage. Another 47 people were admitted, for a load of 147 on a capacity of 100. With config.json's 45, nobody went quiet.

### Also seen, which an owner could fairly want

- With 1,000 finishers in the mean, the worker answered about 10,000 check-ins a second, against 15,000 to 18,000 with none. The default `max_tickets` and `check_in_seconds` call for 13,300.
- When the disk hangs, `/healthz` says 503 for about 50 seconds, and then stops answering until the disk is back. Nobody lost a place.
