# Benefits portal waiting room

A worker that admits waiting applicants at the pace a struggling portal can bear. It keeps the line, probes the identity, form and upload services, and reserves capacity for the later steps of people who are already applying. Places and sessions are saved, and survive a crash.

## Running it

    stet build
    export GATEWAY_TOKENS=gateway:[REDACTED]
    export OPERATOR_TOKENS=olga:change-this-operator-token
    export IDENTITY_URL=http://127.0.0.1:9000/ FORM_URL=http://127.0.0.1:9000/ UPLOAD_URL=http://127.0.0.1:9000/
    tmp/main --config config.json

Each URL gets a GET 5 seconds after its last one ended, so choose one that slows down when its service does. Anything but a 2xx, even a redirect, counts as an outage. To try it out, `python3 -m http.server -b 127.0.0.1 -d test 9000` can stand in for all three. The worker listens at `HOST` and `PORT` (127.0.0.1:8080), and saves to the folder `DATA` (data).

    curl -X PUT -H 'Authorization: Bearer [REDACTED]' 127.0.0.1:8080/tickets/ann
    {"state":"waiting","number":1,"ahead":0,"estimate_seconds":1,"is_draining":false,"check_in_seconds":1}

## Routes

The portal's gateway gives each applicant a ticket, which is one segment of a path, of up to 256 bytes, such as a UUID, and makes these calls for them. All are safe to repeat. Stopping one person from getting many tickets is the gateway's job.

| Call | What it does |
|-|-|
| `PUT /tickets/T` | Joins the line, or checks in if T is already here. A newcomer may get 409 `line_closed` or `line_full` |
| `POST /tickets/T/check-in` | Keeps the place or session. The reply's `state` is `waiting` or `admitted`, and `check_in_seconds` says when to call again. With `admitted`, `expires_in_seconds` is the time from now to the last second for which the session is held if no further call comes, so that its applicant can be warned. 404 if T holds nothing |
| `POST /tickets/T/check-in?back_in_seconds=N` | Checks in, and holds a session that has begun until N seconds from now, if that's later than a plain check-in would hold it. N is a whole number from 1 to 3,600, and anything else gets 400. The hold can be cut short (below), so show the applicant the reply's `expires_in_seconds`, and not N |
| `POST /tickets/T/steps/S` | Records that T is on `identity`, `form` or `upload`. Call it before passing a request on to that service: 204 means go ahead, and 409 `not_admitted` means don't |
| `DELETE /tickets/T` | Finishes or leaves |

An open tab alone doesn't keep a session. **The gateway should make a step call whenever the applicant does something,** such as saving a page or answering "I'm still here". Each one renews the session and starts `stall_seconds` again, even if it's for the same step.

`back_in_seconds` is for a button such as "I need half an hour to find something". The hold survives a restart, and coming back early brings nothing forward. In every other way it's a plain check-in: the session still goes quiet, counts toward the operator's limit, and holds up a drain. **A hold stops at `stall_seconds` plus `idle_seconds` after the last step call,** 75 minutes by default, so that a tab can't keep a session by asking again and again. To get the whole time, have the button make a step call first.

An operator's token can also make these, and a token that's in both lists is an operator's.

| Call | What it does |
|-|-|
| `GET /status` | Shows whether the line is `open`, `draining` or `drained`, whether it `is_paused`, its counts, and each service's response time, limit, load, forecast and time in use (`step_seconds`). `quiet` is how many of the `sessions` are quiet, and `measured` is how many finishers are in the mean |
| `PUT /limit`, `DELETE /limit` | Sets a limit on sessions, as in `{"max_sessions":500}`, or lifts it |
| `PUT /drain`, `DELETE /drain` | Stops joins and admissions while those admitted finish, or reopens the line |
| `DELETE /measurements` | Forgets the finishers so far. Use it after a portal outage, which spoils their times |

`GET /healthz` needs no token. It says 503 within 5 seconds if the disk fails or hangs, and 200 within 5 seconds of its recovery, even if nobody calls. It also says 503 within 10 seconds if the rounds stop, for any reason. A failed probe, a drain or a pause doesn't make it unhealthy.

## When the gateway is down

The room is *paused* while at least 20 tickets are in line, waiting or away, and the gateway has been silent for more than `check_in_seconds`. No time then runs against any place or session, and nobody is admitted. Any well-formed, signed-in call for a ticket ends the silence, even one that gets 404 or 409. Other routes don't, and a restart counts it afresh.

This doesn't cover a shorter line, or an outage or overload that lets some calls through. The worker can't tell an outage from a crowd that has left, so that pauses it too, until the next call. A drain waits through a pause.

## The config file

It's read at startup, and config.json is an example.

| Setting | Default | Meaning |
|-|-|-|
| `services.S.capacity` | required | How many applicants the service bears at once on a good day. The worker aims for this, but chance alone can bring a third more, and a crowd that moves in step nearly twice as many (below), so leave some margin |
| `services.S.step_seconds` | required | How long an applicant typically spends on that step. For identity, include the wait from admission to the first step call. With `step_samples`, it's a first guess |
| `services.S.target_ms` | required | A slower probe means that it's struggling. After four times this, the probe has failed |
| `timing.check_in_seconds` | 15 | Someone who's silent for two of these is *away*, and others may pass them |
| `timing.grace_seconds` | 120 | How long they can be away and keep their place |
| `timing.start_seconds` | 60 | An unused session lasts this much longer than the place would have. As many check-ins as it takes to fill this time (4 by default) renew it as they would a place, and later ones don't, so it can then lapse even within a grace period |
| `timing.idle_seconds` | 900 | How long a session that has begun lasts with no check-in or step, unless `back_in_seconds` holds it for longer |
| `timing.stall_seconds` | 3,600 | How long after its last step call a check-in or repeated join still renews a begun session. A later one answers `admitted` but moves no deadline, so the session runs out, even within a grace period. With `back_in_seconds`, it can still hold the session until `idle_seconds` after this time is up. Sessions saved before this setting existed count from the upgrade |
| `timing.quiet_seconds` | off | How long a session can go with no call and keep its reserved capacity. It has to be at least twice `check_in_seconds` |
| `step_samples` | off | How many of the latest finishers set the step times, from 1 to 1,000 |
| `max_tickets` | 200,000 | How many places and sessions there may be. The line can also be full for lack of memory (below) |

On four cores it answered 15,000 to 25,000 calls a second. If you raise `max_tickets`, raise `check_in_seconds` in proportion.

## Memory

The memory limit is `STET_MEMORY`, or else the container's or the machine's. **It has to be at least 64M,** or the worker refuses to start. A million short tickets took 160 MB, and the longest take 1.5 KB each.

The line is full while half of the limit is in use, or while 60% would be if everyone who is away came back. The rest is kept for those who are already in.

**After a restart with less memory,** the worker refuses to start if the saved line would pass that 60%. It exits with 2, says that more memory is needed, and loses nothing. It never refuses the limit that the line was filled under for this reason.

If memory runs out even so, calls get 507. The rounds then stand still until none has for two check-ins, so nobody who keeps retrying loses a place or a session, and `/healthz` says 503.

A small limit also lowers how many calls the worker takes at once. Under 64M with a full line, 150 at once were too many, and most got 503. That's an overload, which doesn't stop the clock.

## How it sets the pace

- **Each service has a limit** (src/gauge.stet). A slow or failed probe cuts it by a quarter, and a good one adds 5% of the capacity. Six bad probes in a row also lower its ceiling toward the load at which the trouble began, and that recovers over an hour or two of use. They do so only if that load, which is the sessions that are on its step and aren't quiet, was at least a quarter of the ceiling. While a service's last probe has failed, nobody is admitted.
- **Each service has a forecast** (src/pace.stet). If 300 people are on a 10-minute form, 30 a minute will reach a 2-minute upload, which should then expect 60 at once.
- **Once a second** (src/rounds.stet), the room (src/admission.stet) admits as many from the front as keep every forecast within its limit.
- **An estimate** is the longer of two delays, and at least 1. The operator's limit delays only those beyond its free seats, at the rate at which its sessions finish. The services delay someone by the time that good probes need to bring the limits back to their ceilings, plus the rate of the tightest ceiling for those who wouldn't fit even then, but never by more than that rate for everyone. **A turn can still come early,** as when people leave or the limit is raised, so applicants should keep checking in.
- **A session is *quiet*** once more than `quiet_seconds` have passed since its admission or its last call. It then counts in no service's load, forecast or ceiling. It keeps its deadline, counts toward the operator's limit, and holds up a drain. Any join, check-in or step call wakes it, even if that puts a service over its limit.
- **Each step has a *time in use*** (src/measurements.stet), for forecasts, admissions and estimates. That's its `step_seconds`, or with `step_samples`, the mean over that many of the latest finishers, rounded up. Each one who is missing counts as `step_seconds`. Measurements survive a restart.
- **A *finisher*** has called all three steps, and ends by `DELETE`. Their time on a step is the total of their visits, to which each gap between calls adds at most `quiet_seconds`. Identity also gets the time from their admission to their first step call, in the same way, though that wait isn't a call of it. Each total counts as at least 1, and at most ten times `step_seconds` or 86,400, whichever is less.

**Tabs that check in but never begin still slow the line.** They count as load on identity until they lapse, and are never measured.

The forecast can be too low in three ways:

- **An empty portal is filled at once,** but the forecast treats that group as if it were spread out. With config.json's services and no measuring, uploads (capacity 300) peaked at 322 when step times varied by ±50%, and at 500 when they didn't vary. With steps of 30, 600 and 300 seconds it was 335 and 552, and 416 at ±25%.
- **Nothing is learned until people finish.** Until then, or without `step_samples`, `step_seconds` is trusted. When uploads took twice that long, unmeasured, 611 people were on them at once.
- **Many quiet sessions that wake together can overload a service,** since others may have been admitted in their stead. Nobody is thrown out, and newcomers wait until it has passed.

## What's proved

Once a second, a *round* moves the room's clock on, deals with missed deadlines, and admits people. All times here are on that clock. A *deadline* is the last second for which someone keeps their session, counts as present, or keeps their place while away. A session has *begun* once it has made a step call.

The proofs take the store and its indexes on trust, and cover only calls that can be saved. **If the disk fails or memory is full, a call can be refused with a 5xx,** even for someone who holds a place.

**Of every saved change,** whichever route or job makes it (src/room_rules.stet):

- A newcomer gets the next number, nobody shares it, and it never changes while they hold a place or a session. A ticket can't hold two.
- Only someone who is marked present is admitted, never ahead of another who is and has an earlier number, and never beyond the operator's limit. A session never turns back into a place.
- Nobody joins or is admitted during a drain. Setting a limit or a drain changes nobody's place or session.
- The clock only moves forward, by a second at a time. No deadline is brought forward, except that returning from being away, or a session's first step, starts a new one.
- Unless the room records that they asked to leave, nobody is marked away or removed before their deadline, or removed from the line without being away first.
- A finisher is measured only as their session is removed, and just once. No change to the measurements touches anyone else's place or session.

**Of an applicant's calls:**

- No call changes another ticket's place or session. Leaving removes just the ticket that the `DELETE` names, and no other route or job can leave, or make a step call, for anyone.
- The room refuses a join only to a newcomer, and only if the line is closed or full. Joining again is a check-in.
- A check-in restores a place that's still held, and renews a session. It renews an unused session only as often as `start_seconds` allows, and a begun one only within `stall_seconds` of its last step call.
- Anyone with a session can move between steps, even during a drain. Each step call renews the session and starts `stall_seconds` again.
- No check-in extends a begun session past `stall_seconds` plus `idle_seconds` after its last step call. Up to that bound, `back_in_seconds` holds it for as long as was asked, and never for less than a plain check-in would. In every other way, that call is a plain check-in.
- The time that's worked out for `expires_in_seconds` ends on the session's deadline, or is 0 if that has passed. A begun session lasts at least that long unless its applicant leaves. An unused one gets a new deadline at its first step, which can be earlier.
- Being quiet changes none of these answers or deadlines. Admission, and each join, check-in or step call, counts as hearing from a session.
- Each of a session's calls adds the gap since its last one or its admission, up to `quiet_seconds`, to the step that it was on, or to its wait to begin. Leaving saves those totals, with that wait in identity's, if `step_samples` is set and all three steps were called, and not otherwise. Sessions that began under a version without measurements are left out.

**Of the parts of a round:**

- The clock gains a second unless the room is empty or paused. Given how long the gateway has been silent, the room is paused just when "When the gateway is down" says, and then nobody is admitted.
- Someone who misses their deadline while waiting is marked away, with the whole grace period to come. Anyone else who misses theirs is removed. This is done in batches, and a batch that isn't full leaves nobody overdue.
- If anyone is admitted, every service's forecast, with the new sessions in it, is within its limit. Someone who is present is left waiting only during a drain or a pause, once a full batch has been admitted, or if one more would break a service's limit or the operator's.
- Nobody is admitted while a service is over its limit. An empty portal whose services all answer has room for someone.
- A service's forecast is the smallest capacity that holds those who are there and keeps up with each earlier step, but never more than everyone who is there or could still arrive.
- A service's load is counted from just the sessions that aren't quiet. With `quiet_seconds` set, the count itself is only tested, and the forecasts depend on it.
- Given the finishers who are in the mean, each time in use is as "How it sets the pace" says. Without `step_samples`, it's `step_seconds`.
- A good probe raises a service's limit unless it's at its ceiling, and a bad one lowers it, but not below one. After a failed one, it counts as zero.
- A ceiling falls only at the sixth bad probe in a row, and only if the count of users that came with the first was at least a quarter of it.

**Checked at run time:** no change removes someone before their deadline unless a signed-in caller made it. A config is refused at startup if `idle_seconds` is less than two check-ins plus the grace period, or `quiet_seconds` is less than two check-ins. Even so, a session can lapse within a grace period if it's unused, or has had no step call for `stall_seconds`.

**Only tested:**

- The round as a whole: that it comes once a second, stands still during downtime, deals with every missed deadline before it admits, admits batch after batch up to 1,000 people, and uses the latest limits and times in use. So it's only tested that "marked present" means recently heard from, in real time.
- Which calls end the gateway's silence, and that the round and `/status` are told its true length.
- That the forecast resembles what a crowd really does. It assumes a steady flow at the times in use, and is tried on simulated opening days, including some with no-shows or a wrong `step_seconds`.
- That the finishers in the mean are the latest ones, and that `DELETE /measurements` forgets them all.
- That the routes pass on the right ticket, step, `back_in_seconds` and settings, and that the operator's routes set the limit or drain that was asked for.
- The replies, including `ahead`, `expires_in_seconds` and the estimates.
- That sessions in older data get the whole of `stall_seconds` and `quiet_seconds`, and aren't measured if they had begun.
- That there's enough memory for everyone to reconnect, under any limit that the worker accepts, and that nobody's time runs out while their calls are refused for lack of it.
- That a restart accepts the limit which the line was filled under. It's proved that the check passes the limit that was saved and any larger one, but not that the right one is saved.
- The probes, how far each one moves a limit or a ceiling, and that the users who are counted for it are those on its step who aren't quiet.
- That the line keeps moving when it's full under the smallest memory limit.
- `/healthz`, sign-in, and that places, sessions, holds, measurements, the operator's limit and a drain survive a crash.

The tests include a plain model that's compared with the real store and rounds, thousands of applicants dropped at once, and the whole worker under disk and network faults and short of memory. The scripts in slow/ take minutes, so run them by hand after a change to what's saved or indexed.
