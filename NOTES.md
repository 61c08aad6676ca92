# Notes

## Rules that must always hold
1. Nobody who arrived after me is admitted while I'm present and still waiting.
2. If I reconnect within the grace period, I still have my place or session, unless I've let my time to begin go by, or have begun and then gone more than `stall_seconds` without a step call.
3. The worker's downtime, a pause and a lack of memory never cost me a place or session that I hold. Downtime and a pause take no time from it, however long they last.
4. My ticket never holds two places or sessions.
5. If I've made a step call within `stall_seconds` and been heard from within `idle_seconds`, I'm actively applying, and I'm never thrown out, however far the limit is lowered.
6. Unless I leave, my session is held for as long as a reply's `expires_in_seconds` says. The one exception is that a first step starts a new deadline.
7. Check-ins alone, even with `back_in_seconds`, never hold a begun session for more than `stall_seconds` plus `idle_seconds` after its last step call, under unchanged timings.
8. Saying that I'll be back never leaves me less time than a plain check-in would, and changes nobody else's deadline.
9. Going quiet never costs me my session or a second of it. While it's held, my next call is answered as if I had never been quiet, however full the portal is.
10. Unless I'm quiet, nobody is admitted into capacity that I'm predicted to need, by the times in use.
11. Nobody is admitted during a pause or a drain. During a drain nobody joins either, and I can still finish my application.
12. Each finish is measured at most once, and no change in the times in use alters anyone's place or session.
13. Trouble on a service that's under a quarter full never lowers its ceiling.
14. If the rounds have stopped, the worker doesn't say that it's healthy.

## Other rules that a user would notice

### The line and sessions
- A ticket that has left or lapsed may join again, at the back.
- `ahead` counts only those who are present, so it can grow when someone reconnects.
- A session that keeps making step calls has no greatest length.
- Deadlines and `expires_in_seconds` count rounds, so they stretch while the worker is down, paused or unable to save, and changing the machine's clock doesn't move them.
- A restart with shorter timings brings no deadline forward, and one with a lower `max_tickets` removes nobody.
- The silence that leads to a pause is measured in real time, and starts again at a restart. A call for a ticket ends it even if it's made with an operator's token, or can't be saved.
- A check-in that gets 400 for its `back_in_seconds`, as it does for giving it twice, neither wakes a session nor ends that silence.

### The pace
- An estimate is the longer of two delays, and at least 1. The operator's limit delays only those beyond its free seats, at the rate at which its sessions finish. The services delay someone by the time that good probes need to bring the limits back to their ceilings, plus the rate of the tightest ceiling for those who wouldn't fit even then, but never by more than that rate for everyone. It's null during a drain, a service's outage or a limit of 0.
- A service that's slow even when idle still gets one applicant at a time.
- The load that moves a ceiling leaves out sessions that haven't begun.
- What the probes have learned doesn't survive a restart, so each limit starts again at half its capacity.
- Calls are timed even while `quiet_seconds` and `step_samples` are off. So a restart applies a new `quiet_seconds` at once to the silences under way, and a finisher is measured in full if `step_samples` is set when they finish, even after `DELETE /measurements`.
- The latest 1,000 finishers are kept, with their totals uncapped, even while `step_samples` is off. So a restart with a larger `step_samples` brings earlier ones back, and one with another `step_seconds` caps them all by that.

### Memory, health and stopping
- The memory limit that the line was filled under is the one under which its latest newcomer joined, or a smaller one that the worker has accepted since. So going back from a raised limit can be refused once anyone has joined under it.
- Once memory is three quarters full, nobody is admitted or gets back from being away. A session's calls are taken for a little longer.
- `/healthz` says 503 if the worker's heartbeat, which it saves once a second, hasn't been saved for 4 seconds. It also does for 3 seconds after a heartbeat or a call for a ticket couldn't be saved, and once 9 seconds have passed in which no round has ended or got through a full batch.
- The worker keeps running once it's drained. SIGTERM stops it without a drain.

### Data from older builds
- Sessions from before `stall_seconds` or `quiet_seconds` existed count those from the upgrade. Those that began before calls were timed aren't measured.
- A session from before the wait to begin was measured counts that wait from its last call or its admission, or counts none if it had begun.
- Data with no saved memory limit starts if it would take at most 66% of the limit with everyone back.
