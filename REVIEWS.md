# Reviews

## 2027-01-08, at 16d12f2

I read the code and ran the built worker. I found one bug, in the estimates. Outside the gaps listed below, nobody lost a place or session, got two, or was admitted out of turn.

**Tried:** odd tickets, steps, limits, configs and values of `back_in_seconds`; each route with no token and with the wrong one; repeated and simultaneous joins and finishes; a hold through a kill and a freeze; a drain through a kill; a disk that refuses writes for 20 seconds; two workers on one folder; data that's linked, moved while in use or cut short; probes that are slow, hang, redirect, or meet a closing connection; and 200,000 tickets of 256 bytes, 50,000 with sessions, through a kill. In that last run every `number` and `ahead` was right, and no call took over 0.4 seconds. I didn't try data from older builds.

### Bug: under an operator's limit, an estimate can be several times too long

- **Input:** config.json, with healthy services that have been up for a minute. Send `PUT /limit` with `{"max_sessions":500}`. Then 500 people join an empty room, and check in when they're told to. Those admitted call `steps/identity` at once, and `steps/form` 120 seconds later, just as configured. Watch the 500th, who keeps checking in but makes no step call.
- **Right answer:** about 120 seconds, or less. The limit has room for all 500, so it delays nobody, and NOTES.md says that an estimate "errs on the short side". The same run with no limit says 120, and admits them at second 127.
- **What it did:** it said `estimate_seconds` 480 at every check-in from second 5 to second 110, and they were admitted by second 127. Their unused session was gone by second 339. So someone who trusts the estimate, leaves the tab open and comes back in eight minutes has missed their turn, and has to join again at the back.

### Known gaps that could hurt someone, for the owner to decide

README.md or NOTES.md names each of these, and I saw each happen. Most runs used short timings.

1. **A gateway outage ends every session if fewer than 20 people are in line.** With 40 on the form and 19 waiting, an outage longer than `idle_seconds` removed all 59. Sessions don't count toward a pause, however many there are.
2. **An outage that lets any call through isn't a pause.** One check-in a second, for an unknown ticket, let all 50 in line lapse.
3. **A hold can be shorter than the ticket says.** With `stall_seconds` and `idle_seconds` both 10, asking for 1,800 just after a step call gave 20. This is the first open question in NOTES.md.
4. **A first step can break the promise of `expires_in_seconds`,** which the ticket says must hold. With `idle_seconds` 10 and `start_seconds` 60, Ann was told 69, took a step, and was gone 13 seconds later. This is the second open question.
5. **A session can lapse between two punctual check-ins,** if it hasn't begun or has had no step call for `stall_seconds`. SPEC.md forgives brief disconnections, and these get no grace. A `stall_seconds` of 1 is accepted.
6. **A crowd that has left holds up a drain until the next call for a ticket.** With 20 silent people in line, the line was still `draining` after six times `idle_seconds`, and its one session was still held.
7. **An outage can cost someone their turn, even with a pause.** With `check_in_seconds` 6, Ann was first in line, and due to check in as the gateway went down. Four seconds after it came back, a new opening had gone to number 2.
8. **A service can get far more than its capacity.** With config.json's capacities, its step times divided by 30, and everyone taking just that long, uploads peaked at 500 of 300. With capacities of 20, sessions that went quiet on a hold and then woke together put 100 on uploads. The new button makes that more likely.
9. **Outages that aren't caused by load still lower a ceiling.** With one person on uploads, three 30-second outages cut its limit from 100 to 13. README.md says that recovery takes an hour or two of use.
10. **A restart with less memory refuses reconnections.** After filling the line under `STET_MEMORY=48M` and restarting with 32M, 14,158 of 17,145 people who were away got 507.

### Also seen, which an owner could fairly want

- Two kinds of 200 count as an outage, and so stop all admissions: a body of 17 MB, and an HTTPS reply with no length whose server closes without TLS's close_notify. Python's `http.server` over TLS does that, and curl accepts it. The log says only "a probe failed".
- If the data file is cut short after a kill, the worker starts with what's left (2 of 200 places), and logs only that it removed a torn line. After a clean stop, it refuses to start.
