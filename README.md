# Benefits portal waiting room

When applications open for a new benefit, far more people arrive than the portal can serve. This worker keeps them in a line, and admits them in order, at the pace that the portal can bear.

An application has three *steps*, each with its own service: `identity`, `form` and `upload`. Someone who is waiting holds a *place*, and someone who has been admitted holds a *session*, which has *begun* once they take a step. The worker watches the services' response times, and keeps capacity free for the later steps of those who are already applying. Places and sessions are saved, and survive a crash.

## What the gateway has to do

Applicants never call the worker. The portal's gateway calls it for them, and has five jobs.

1. It gives each applicant a *ticket*, such as a UUID, and joins the line with it. A ticket is one segment of a path, of up to 256 bytes. Only the gateway can stop one person from getting many.
2. It checks in as often as each reply's `check_in_seconds` says, both before and after admission.
3. It makes a step call before it passes a request on to a service, and goes ahead only if that gets 204.
4. **It makes a step call whenever the applicant does something,** such as saving a page, even on the same step. An open tab alone doesn't keep a session.
5. It deletes the ticket when the applicant finishes or leaves.

## Try it

Run these in one shell, from the project's top folder. First build and start the worker, with a file server standing in for the three services.

```sh
stet build
python3 -m http.server -b 127.0.0.1 -d test 9000 > portal.log 2>&1 &
sleep 2
export IDENTITY_URL=http://127.0.0.1:9000/ FORM_URL=http://127.0.0.1:9000/ UPLOAD_URL=http://127.0.0.1:9000/
export GATEWAY_TOKENS=gateway:[REDACTED]
export OPERATOR_TOKENS=olga:change-this-operator-token
tmp/main --config config.json > worker.log 2>&1 &
sleep 2

call() { curl -s -w ' %{http_code}\n' -H "Authorization: Bearer $1" -X "$2" "127.0.0.1:8080$3"; }
gateway() { call [REDACTED] "$@"; }
operator() { call change-this-operator-token "$@"; }
```

Ann joins, is admitted, and gets as far as the form. The comments show the replies, whose times may differ a little.

```sh
gateway PUT /tickets/ann
# {"state":"waiting","number":1,"ahead":0,"estimate_seconds":1,"is_draining":false,"check_in_seconds":1} 200
sleep 2
gateway POST /tickets/ann/check-in
# {"state":"admitted","number":1,"check_in_seconds":15,"expires_in_seconds":208} 200
gateway POST /tickets/ann/steps/identity
# 204
gateway POST /tickets/ann/steps/form
# 204
operator GET /status
# {"line":"open","is_paused":false,"waiting":0,"away":0,"sessions":1,"quiet":0,"measured":0,"max_sessions":null,"services":{
#   "identity":{"response_ms":7,"limit":220,"load":0,"forecast":0,"step_seconds":120},
#   "form":{"response_ms":6,"limit":1650,"load":1,"forecast":1,"step_seconds":900},
#   "upload":{"response_ms":6,"limit":165,"load":0,"forecast":1,"step_seconds":180}}} 200
```

The upload service already expects her. Now the operator *drains* the line, so Bob is turned away, but Ann can finish.

```sh
operator PUT /drain
# 204
gateway PUT /tickets/bob
# {"error":"line_closed","message":"line_closed"} 409
operator GET /status
# {"line":"draining", ... "sessions":1, ...} 200
gateway POST /tickets/ann/steps/upload
# 204
gateway DELETE /tickets/ann
# 204
operator GET /status
# {"line":"drained", ... "sessions":0,"quiet":0,"measured":1, ...} 200
operator DELETE /drain
# 204
kill $(jobs -p)
```

The worker listens at `HOST` and `PORT` (127.0.0.1:8080), and saves to the folder `DATA` (data). It *probes* each URL with a GET, 5 seconds after the last one ended, so choose a URL that slows down when its service does.

## Routes

The gateway makes these calls, which are all safe to repeat.

| Call | What it does |
|-|-|
| `PUT /tickets/T` | It joins the line, or checks in if T is already here. A newcomer may get 409 `line_closed` or `line_full`. |
| `POST /tickets/T/check-in` | It keeps the place or session, or gets 404 if T holds nothing. For a session, `expires_in_seconds` says how long it's held if no further call comes. |
| `POST /tickets/T/check-in?back_in_seconds=N` | It checks in, and holds a begun session for N seconds if that's longer. N is a whole number from 1 to 3,600, and anything else gets 400. |
| `POST /tickets/T/steps/S` | It records that T is on step S and renews the session, or gets 409 `not_admitted`. Steps may come in any order. |
| `DELETE /tickets/T` | It finishes or leaves. |

`back_in_seconds` is for a button such as "I need half an hour to find something". Coming back early brings nothing forward, and in every other way it's a plain check-in. **A hold stops at `stall_seconds` plus `idle_seconds` after the last step call,** which is 75 minutes by default. So have the button make a step call first, and show the applicant the reply's `expires_in_seconds`, and not N.

An operator's token can make those calls, and these too. A token that's in both lists is an operator's.

| Call | What it does |
|-|-|
| `GET /status` | It shows the line and each service, as above. `quiet` is how many of the `sessions` are quiet, and `measured` is how many finishers are in the mean. |
| `PUT /limit`, `DELETE /limit` | These set a limit of 0 to 10,000,000 sessions, as in `{"max_sessions":500}`, and lift it. |
| `PUT /drain`, `DELETE /drain` | These stop joins and admissions, and reopen the line. Those waiting keep their places while they check in. |
| `DELETE /measurements` | It forgets the finishers so far. Use it after a portal outage, which spoils their times. |

`GET /healthz` needs no token. It says 503 within 5 seconds if the disk fails or hangs, and 200 within 5 seconds of its recovery. It also says 503 within 10 seconds if the rounds stop. A failed probe, a drain or a pause doesn't make it unhealthy.

## Settings

The config file is read at startup, and config.json is an example.

| Setting | Default | Meaning |
|-|-|-|
| `services.S.capacity` | required | The service bears this many applicants at once on a good day. Leave some margin (see "Known limits"). |
| `services.S.step_seconds` | required | An applicant typically spends this long on the step. For identity, include the *wait to begin*, from admission to the first step call. |
| `services.S.target_ms` | required | A slower probe means that the service is struggling. After four times this, the probe has failed. |
| `timing.check_in_seconds` | 15 | Someone in line who is silent for two of these is *away*, and others may pass them. |
| `timing.grace_seconds` | 120 | They can be away for this long and keep their place. |
| `timing.start_seconds` | 60 | A session that hasn't begun lasts this much longer than the place would have. As many check-ins as fill this time (4 by default) renew it as they would a place, and later ones don't. |
| `timing.idle_seconds` | 900 | A begun session lasts this long with no call. It has to cover two check-ins and the grace period. |
| `timing.stall_seconds` | 3,600 | A plain check-in renews a begun session only for this long after its last step call. A later one answers `admitted`, but moves no deadline. |
| `timing.quiet_seconds` | off | A session that makes no call for longer than this is *quiet*. It has to cover two check-ins. |
| `step_samples` | off | This many of the latest finishers, from 1 to 1,000, set the step times. |
| `max_tickets` | 200,000 | The line is full at this many places and sessions. |

The memory limit is `STET_MEMORY`, or else the container's or the machine's, and **has to be at least 64M.** A million short tickets took 160 MB, and the longest take 1.5 KB each. The line is also full while over half of the limit is in use, or over 60% would be if everyone who is away came back. If a restart lowers the limit so that the saved line would pass that 60%, the worker exits with 2, says that more memory is needed, and loses nothing. The limit that the line was filled under always passes that check.

## How it works

- **A *round* runs once a second.** It moves the room's clock on, and deals with missed deadlines. Then it admits up to 1,000 people from the front, as long as every forecast stays within its limit.
- **Each service has a limit.** A slow or failed probe cuts it by a quarter, and a good one adds 5% of the capacity, up to a *ceiling*. Six bad probes in a row lower the ceiling toward the load at which they began, if that load was at least a quarter of it. It recovers over an hour or two of use. While any service's last probe has failed, nobody is admitted.
- **Each service has a forecast.** If 300 people are on a 10-minute form, 30 a minute will reach a 2-minute upload, which should expect 60 at once.
- **Forecasts go by each step's *time in use*.** That's its `step_seconds`, or with `step_samples`, the mean over that many of the latest finishers, rounded up. Each one who is missing counts as `step_seconds`.
- **A *finisher* has called all three steps, and ends by `DELETE`.** Their time on a step is the total of their visits, and identity also gets their wait to begin. Each gap between calls adds at most `quiet_seconds`. A total counts as at least 1, and at most ten times `step_seconds` or 86,400, whichever is less.
- **A quiet session counts in no service's load, forecast or ceiling.** It keeps its deadline, counts toward the operator's limit, and holds up a drain. Any join, check-in or step call wakes it.
- **The room *pauses* when the gateway is down,** which means that at least 20 tickets are in line, waiting or away, and the gateway has been silent for more than `check_in_seconds`. The clock then stands still, and nobody is admitted. Any well-formed, signed-in call for a ticket ends the silence, even one that gets 404 or 409.

## What's proved, and what's only tested

| SPEC.md's promise | The short answer |
|-|-|
| People are admitted in arrival order among those present. | This is proved of those who are marked present. That the marks keep up with real time is only tested. |
| Reconnecting within the grace period keeps a place. | This is proved, on the room's clock, for a call that can be saved. That the clock stops during downtime or a lack of memory is only tested. |
| One ticket never holds two places or sessions. | This is proved. |
| Lowering the limit throws out nobody who is applying. | This is proved, for the operator's limit and the services'. |
| A drain closes the line while current applicants finish. | This is proved. |
| Admissions follow the portal's pace, and reserve capacity for later steps. | It's proved that they keep every forecast within its limit. That the forecast resembles a real crowd, and the probes that set the limits, are only tested. |
| Those waiting get estimates. | This is only tested. |

The proofs take the store and its indexes on trust, and cover only calls that can be saved. Their times are on the room's clock, and a *deadline* is the last second for which someone keeps their session, counts as present, or keeps their place while away.

**These are proved of every saved change,** whichever route or job makes it:

- A newcomer gets the next number, nobody shares it, and it never changes while they're in the room.
- Only someone who is marked present is admitted, never ahead of another who is and came earlier, and never beyond the operator's limit. A session never turns back into a place.
- Nobody joins or is admitted during a drain. Setting a limit or a drain changes nobody's place or session.
- The clock only moves forward, by a second at a time. No deadline is brought forward, except that returning from being away, or a first step, starts a new one.
- Unless the room records that they asked to leave, nobody is marked away or removed before their deadline, or removed from the line without being away first.
- A finisher is measured just once, as their session is removed. No change to the measurements touches anyone else.

**These are proved of an applicant's calls:**

- No call changes another ticket's place or session. Only the `DELETE` route can leave, and only for the ticket that it names. Only the step route can make a step call.
- The room refuses a join only to a newcomer, and only during a drain, at `max_tickets`, or when it's told that memory is full. Joining again is a check-in.
- A check-in restores a place that's still held, and renews a session as far as `start_seconds` and `stall_seconds` allow. Anyone with a session can make a step call, even during a drain, which renews it and starts `stall_seconds` again.
- No check-in extends a begun session past `stall_seconds` plus `idle_seconds` after its last step call. Up to that bound, `back_in_seconds` holds it for as long as was asked, and never for less than a plain check-in would.
- The time that's worked out for `expires_in_seconds` ends on the session's deadline, or is 0 if that has passed.
- Being quiet changes none of these answers or deadlines. Admission, and each join, check-in or step call, counts as hearing from a session.
- Calls are timed as "How it works" says. Leaving saves the totals just when `step_samples` is set and all three steps were called, unless the session began under a version without measurements.

**These are proved of the parts of a round:**

- The clock gains a second unless the room is empty or paused. Given the length of the gateway's silence, the room is paused just as described above, and then nobody is admitted.
- Someone who misses their deadline while waiting is marked away, with the whole grace period to come, and anyone else is removed. A batch that isn't full leaves nobody overdue.
- If anyone is admitted, every forecast, with the new sessions in it, is within its limit. Someone who is present is left waiting only during a drain or a pause, after a full batch, or if one more would break a limit. An empty portal whose services all answer has room for someone.
- A forecast is the smallest capacity that holds those who are there and keeps up with each earlier step, but never more than everyone who is there or could still arrive.
- A load is counted from just the sessions that aren't quiet. With `quiet_seconds` set, the count itself is only tested, and the forecasts depend on it.
- Given the finishers who are in the mean, each time in use is as described above.
- A good probe raises a limit unless it's at its ceiling, and a bad one lowers it, but not below one. After a failed one, it counts as zero. A ceiling falls only at the sixth bad probe in a row, and only if the load that came with the first was at least a quarter of it.

**Two things are checked at run time.** No change removes someone before their deadline unless a signed-in caller made it, and a config is refused at startup if it breaks the bounds in "Settings".

**These are only tested:**

- The round comes once a second, deals with every missed deadline before it admits, and uses the latest limits, times in use and length of silence.
- The routes sign callers in, pass on the right ticket, step, limit and settings, end the gateway's silence, and give the right replies. That includes `/healthz`.
- Each probe moves a limit or a ceiling by the right amount, for the right load. The finishers in the mean are the latest ones, and can be forgotten.
- There's memory for everyone to reconnect, a full line keeps moving, and a session's calls can use the store's reserve. It's proved that the check at startup passes the saved limit and any larger one, but not that the right one is saved.
- Places, sessions, holds, measurements, the operator's limit and a drain survive a crash, and sessions from older builds are timed from the upgrade.

## Known limits

**The worker can be overloaded.**

- A full room at the defaults needs 13,300 check-ins a second, and measuring lowers the rate that the worker can answer. With 50,000 waiting, it answered 15,700 a second with `step_samples` and `quiet_seconds` off, 14,000 with 200 finishers in the mean, and **11,800 with 1,000, which is too few.** So raise `check_in_seconds` if you raise `step_samples` that far, and in proportion if you raise `max_tickets`.
- A small memory limit takes fewer calls at once. Under 64M with a full line, most of 150 at once got 503. The clock runs through such an overload.

**Someone can lose a place, a session or a turn.**

- There's no pause if fewer than 20 are in line, however many have sessions, or if an outage lets any call through. A long enough outage can then empty the room.
- An outage's first `check_in_seconds` count against everyone. So someone who was due to check in as it began can be away, and be passed, just after it ends.
- A session can lapse within a grace period, even between two punctual check-ins, if it hasn't begun or has had no step call for `stall_seconds`.
- A first step starts a new deadline, which can come before the one that the applicant was told. That takes a restart with shorter timings, or an `idle_seconds` under two check-ins plus `grace_seconds` and `start_seconds`.
- A turn can come before its estimate, as when people leave, so applicants should keep checking in.

**A service can get more than its capacity.**

- Chance alone can bring a third more. An empty portal is filled at once, and a crowd that moves in step can bring nearly twice as many. With config.json's services and no measuring, uploads (capacity 300) peaked at 322 when step times varied by ±50%, and at 500 when they didn't vary.
- `step_seconds` is trusted until people finish and are measured. When uploads took twice that long, unmeasured, they peaked at 611.
- Quiet sessions that wake together are all let back in, though others may have been admitted in their stead. That can follow many holds, or a gateway outage if `quiet_seconds` is only two check-ins.

**The line can slow down or stop.**

- A probe counts as an outage, and stops all admissions, if it gets anything but a 2xx, even a redirect. So does a 200 whose body is over 16 MiB, or one over HTTPS that gives no length and closes without TLS's close_notify, as Python's `http.server` can. The log says only "a probe failed".
- Tabs that check in but never begin count as load on identity until they lapse, and are never measured.
- A crowd that has left looks like a gateway outage. It pauses the room, and holds up a drain, until the next call for a ticket.

**The disk or the memory can fail.**

- A call that can't be saved gets a 5xx, even for someone who holds a place. If memory is full, that's 507, and the rounds stand still until no call has been refused for two check-ins.
- When the disk hangs, `/healthz` says 503 for about 50 seconds, and then stops answering until the disk is back.
- If the data file is cut short after a kill, the worker starts with what's left, and logs only that it removed a torn line. After a clean stop, it refuses to start.
- A build from before a saved field was added refuses the newer data, so going back that far needs a backup.

## Where things are

NOTES.md has the rules that must always hold. The code is in src/.

| File | What's there |
|-|-|
| main.stet, policy.stet, timings.stet | Startup, sign-in and the config file |
| tickets.stet, operator.stet | The gateway's routes, and the operator's |
| room.stet, room/applicants.stet | The saved state, and each ticket's row |
| room/calls.stet | Joining, checking in, steps and leaving |
| room/clock.stet, room/deadlines.stet, gateway.stet | The clock and the pause, missed deadlines, and the gateway's silence |
| room/admission.stet, room/load.stet, room/measurements.stet | Who gets in, who is quiet, and the times in use |
| room/rules.stet | What every saved change has to obey |
| rounds.stet | The work that's done once a second |
| portal.stet, gauge.stet, pace.stet, estimates.stet | Probes, limits and ceilings, forecasts, and estimates |
| memory.stet, health.stet | The memory rules, and `/healthz` |

A .tests file is named for the file or the subject that it tests. Most hold *scenes*, which run the whole worker on a simulated network, disk and clock, with the helpers in scenes.tests and configs.tests. model.tests compares the room with a plain model, which must share no code with it, and rush.tests plays out opening days. The scripts in test/ and slow/ run the built worker, with the helpers in test/harness.py.

`stet test` runs the tests, apart from the scripts. A change has to pass these two commands, which take a few minutes each.

```sh
stet prove --thorough
stet test --thorough --scripts
```

The scripts in slow/ aren't part of that, so run them after a change to what's saved or indexed. Each needs an empty folder.

```sh
stet build
project=$PWD
for script in slow/*; do
  (cd "$(mktemp -d)" && PROGRAM="$project/tmp/main" PORT=8081 "$project/$script") || echo "$script failed"
done
```
