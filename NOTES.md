# Notes

## Rules that must always hold
1. Nobody who arrived after me is admitted while I'm present and still waiting.
2. If I reconnect within the grace period, I still have my place or session, unless I've let my time to begin go by, or have begun and then gone more than `stall_seconds` without a step call. The worker's own downtime never counts against me.
3. My ticket never holds two places or sessions.
4. If I've made a step call within `stall_seconds` and been heard from within `idle_seconds`, I'm actively applying, and I'm never thrown out, however far the limit is lowered.
5. Unless I'm quiet, nobody is admitted into capacity that I'm predicted to need, by the times in use.
6. Once a drain begins, nobody joins or is admitted, and I can still finish my application.
7. However long a pause lasts, it takes no time from my place or session, and nobody is admitted during it.
8. Check-ins alone never hold a begun session for more than `stall_seconds` plus `idle_seconds` after its last step call, under unchanged timings. That includes those with `back_in_seconds`.
9. Going quiet never costs me my session or a second of it. While it's held, my next call is answered as if I had never been quiet, however full the portal is.
10. Each finish is measured at most once, and no change in the times in use alters anyone's place or session.
11. Saying that I'll be back never leaves me less time than a plain check-in would, and changes nobody else's deadline.
12. Unless I leave, my session is held for as long as a reply's `expires_in_seconds` says. The one exception is that a first step starts a new deadline.
13. Trouble on a service that's under a quarter full never lowers its ceiling.
14. If the rounds have stopped, the worker doesn't say that it's healthy.
15. Lack of memory never costs me a place or session that I already hold.

## Other rules that a user would notice
- A drain stops admissions as well as joins, so the "current applicants" who finish are those already admitted. Those waiting keep their places while they check in, in case the line reopens.
- The gateway issues tickets, and makes every call for the applicants.
- An empty portal is filled at once, and not at a steady rate.
- `step_seconds` is trusted only while `step_samples` is left out. Otherwise it stands in for each finisher who is missing from the mean, and bounds what the others count as.
- Calls are timed even while both settings are off. So a restart that sets, changes or removes `quiet_seconds` applies at once to the silences under way, and a session that began before `step_samples` was set is still measured.
- Nobody who finishes while `step_samples` is left out is measured. Earlier finishers are kept, and count again once it's set, unless `DELETE /measurements` has forgotten them.
- The latest 1,000 finishers are kept, with their totals uncapped. So a restart with a larger `step_samples` brings earlier ones back, and one with another `step_seconds` caps them all by that.
- `DELETE /measurements` doesn't touch the sessions under way. They're measured in full when they finish, including any time that an outage cost them.
- Sessions in data from before `quiet_seconds` existed count as heard from at the upgrade, and those that had already begun aren't measured.
- In data from before the wait to begin was measured, the finishers are unchanged. A session that hadn't begun counts that wait from its last call or its admission, and one that had counts none.
- Only the first few check-ins renew a session that hasn't begun. After those it can lapse even within a grace period.
- Deadlines count the worker's one-second rounds, so they stretch while it's down, paused or unable to save, and changing the machine's clock doesn't move them.
- The silence that leads to a pause is measured in real time, and its first `check_in_seconds` count against everyone, as they do again after each restart. A call ends it even if it's made with an operator's token, or can't be saved.
- A restart with shorter timings brings no deadline forward, even for those who then check in. Returning from being away, or taking a first step, starts a new deadline by the current timings.
- `back_in_seconds` holds a begun session even after `stall_seconds`, when a plain check-in renews nothing, but only as far as rule 8 allows. It isn't a step call, so it doesn't start that count again. The reply's `expires_in_seconds` shows a hold that was cut short.
- The deadline that a first step starts can come before the one that its applicant was told, though only if `idle_seconds` is less than two check-ins plus `grace_seconds` and `start_seconds` (210 by default), or a restart has shortened the timings.
- A check-in that gets 400 for its `back_in_seconds`, as it does for giving it twice, isn't well-formed, so it neither wakes a session nor ends the gateway's silence.
- A ticket that has left or lapsed may join again, at the back.
- A session that hasn't begun counts as load on the identity service, so many no-shows slow the line until they go quiet. A tab that keeps checking in is never quiet, even once its check-ins renew nothing.
- Steps may come in any order, and a session that keeps making step calls has no greatest length.
- `expires_in_seconds` is on the room's clock, so a pause or downtime makes the session last longer than it said. It's never negative: a call that comes between a session's last second and its removal, in the same round, is told 0.
- `ahead` counts only those who are present, so it can grow when someone reconnects.
- An estimate assumes that every probe from now on is good, so it errs on the short side while a service stays slow. It's null during a drain, a service's outage or a limit of 0.
- A service that's slow even when idle still gets one applicant at a time.
- The memory limit that the line was filled under is the one under which its latest newcomer joined, or a smaller one that the worker has accepted since. So going back from a raised limit can be refused once anyone has joined under it.
- Data from before that limit was saved starts if it would take at most 66% of the limit with everyone back, which is what those versions could fill.
- Once memory is three quarters full, nobody is admitted or gets back from being away. A session's calls are taken for a little longer.
- At most 1,000 people are admitted in a second.
- The operator's limit and a drain survive a restart. What the probes have learned doesn't: each limit starts again at half its capacity.
- The worker saves a heartbeat once a second, even when the room is empty. `/healthz` says 503 if none has been saved for 4 seconds, and for 3 seconds after a heartbeat or a call for a ticket couldn't be saved, even for lack of memory.
- The rounds count as stopped once 9 seconds have passed in which none has ended, or got through a full batch.
- The worker keeps running once it's drained. SIGTERM stops it without a drain.
