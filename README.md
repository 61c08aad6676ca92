# Benefits portal waiting room

A worker that admits waiting applicants at the pace a struggling portal can bear. It keeps the line, probes the identity, form and upload services, and reserves capacity for the later steps of people who are already applying. Places and sessions are saved, and survive a crash.

## Running it

    stet build
    export GATEWAY_TOKENS=gateway:[REDACTED]
    export OPERATOR_TOKENS=olga:change-this-operator-token
    export IDENTITY_URL=http://127.0.0.1:9000/ FORM_URL=http://127.0.0.1:9000/ UPLOAD_URL=http://127.0.0.1:9000/
    tmp/main --config config.json

Each URL gets a GET every 5 seconds, so choose one that slows down when its service does. To try it out, `python3 -m http.server -b 127.0.0.1 -d test 9000` can stand in for all three. The worker listens at `HOST` and `PORT` (127.0.0.1:8080), and saves to the folder `DATA` (data).

    curl -X PUT -H 'Authorization: Bearer [REDACTED]' 127.0.0.1:8080/tickets/ann
    {"state":"waiting","number":1,"ahead":0,"estimate_seconds":1,"is_draining":false,"check_in_seconds":1}

## Routes

The portal's gateway gives each applicant a ticket, which is up to 256 bytes with no slash, such as a UUID, and makes these calls for them. All are safe to repeat.

| Call | What it does |
|-|-|
| `PUT /tickets/T` | Joins the line, or checks in if T is already here. A newcomer may get 409 `line_closed` or `line_full` |
| `POST /tickets/T/check-in` | Keeps the place or session. The reply's `state` is `waiting` or `admitted`, and `check_in_seconds` says when to call again. 404 if T holds nothing |
| `POST /tickets/T/steps/S` | Records that T is on `identity`, `form` or `upload`. Call it before passing a request on to that service: 204 means go ahead, and 409 `not_admitted` means don't |
| `DELETE /tickets/T` | Finishes or leaves |

An operator's token can also make these. `GET /healthz` needs no token.

| Call | What it does |
|-|-|
| `GET /status` | Shows whether the line is `open`, `draining` or `drained`, its counts, and each service's response time, limit, load and forecast |
| `PUT /limit`, `DELETE /limit` | Sets a limit on sessions, as in `{"max_sessions":500}`, or lifts it |
| `PUT /drain`, `DELETE /drain` | Stops joins and admissions while those admitted finish, or reopens the line |

## The config file

It's read at startup, and config.json is an example.

| Setting | Default | Meaning |
|-|-|-|
| `services.S.capacity` | required | How many applicants the service bears at once on a good day. The worker aims for this, and chance peaks go up to a third higher, so leave some margin |
| `services.S.step_seconds` | required | How long an applicant typically spends on that step |
| `services.S.target_ms` | required | A slower probe means that it's struggling. After four times this, the probe has failed |
| `timing.check_in_seconds` | 15 | Someone who's silent for two of these is *away*, and others may pass them |
| `timing.grace_seconds` | 120 | How long they can be away and keep their place |
| `timing.start_seconds` | 60 | An unused session lasts this much longer than the place would have |
| `timing.idle_seconds` | 900 | How long a session that has begun lasts with no check-in or step |
| `max_tickets` | 200,000 | How many places and sessions there may be |

On four cores it answered 15,000 to 25,000 calls a second, and held a million tickets in 160 MB. If you raise `max_tickets`, raise `check_in_seconds` in proportion.

## How it sets the pace

- **Each service has a limit** (src/gauge.stet). A slow or failed probe cuts it by a quarter, and a good one adds 5% of the capacity. Six bad probes in a row also lower its ceiling toward the load at which the trouble began, and that recovers over an hour or two of use. While a service's last probe has failed, nobody is admitted.
- **Each service has a forecast** (src/pace.stet). If 300 people are on a 10-minute form, 30 a minute will reach a 2-minute upload, which should then expect 60 at once.
- **Once a second** (src/rounds.stet), the room (src/room.stet) admits as many from the front as keep every forecast within its limit.

## What's proved

These take the store and its indexes on trust.

- A newcomer gets the next number, and it never changes while they hold a place or a session. A ticket has one row, so it can't hold two.
- Admission never passes over someone who is marked present and has an earlier number.
- A check-in restores a place that's still held, and renews a session that has begun. Expiry touches nobody before their deadline, and gives someone who was waiting the whole grace period.
- Admission removes nobody, whatever the limits, and setting a limit or a drain changes no applicant. A session never turns back into a place.
- Nobody joins or is admitted during a drain, and anyone with a session can still move between steps.
- The number of openings passes the capacity check, and one more wouldn't, unless nobody more is wanted. It's zero if a service is already over its limit, and never zero for an empty portal that works.
- A good probe raises a service's limit unless it's at its ceiling, and a bad one lowers it, but not below one.

**Checked at run time:** no change removes someone before their deadline unless a caller made it.

**Only tested:** the forecast and the capacity check that uses it, counting the load, filling exactly the openings, the operator's limit, the ceiling, estimates, that overdue places and sessions do expire, the room's clock, probes, sign-in, the replies and recovery from crashes. The tests include a plain model of the room, a simulated opening day, and the whole worker under disk and network faults.
