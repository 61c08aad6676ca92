# Notes

## Open questions
- **Who are the "current applicants" that a drain lets finish?** We take them to be those already admitted. A drain stops joins and admissions. Those waiting keep their places while they check in, in case the line reopens.
- **Who issues tickets?** We leave that to the portal's gateway, which makes every call for the applicants. So stopping one person from getting many tickets is the gateway's job.

## Rules that must always hold
1. Nobody who arrived after me is admitted while I'm present and still waiting.
2. If I reconnect within the grace period, I still have my place. The worker's own downtime never counts against me.
3. My ticket never holds two places or sessions.
4. While I'm actively applying, I'm never thrown out, however far the limit is lowered.
5. Nobody is admitted into capacity that I'm predicted to need for a later step.
6. Once a drain begins, nobody joins or is admitted, and I can still finish my application.

## Other rules that a user would notice
- Deadlines count the worker's one-second rounds, so they stretch while it's down, overloaded or unable to save, and changing the machine's clock doesn't move them.
- A restart with shorter timings brings no deadline forward, even for those who then check in. Returning from being away, or taking a first step, starts a new deadline by the current timings.
- A ticket that has left or lapsed may join again, at the back.
- A session that hasn't begun counts as load on the identity service, so many no-shows slow the line.
- Steps may come in any order, and a session has no greatest length.
- `ahead` counts only those who are present, so it can grow when someone reconnects.
- An estimate assumes that the portal runs at its ceilings, so it errs on the short side, and by more while a service is slow. It's null during a drain, an outage or a limit of 0.
- A service that's slow even when idle still gets one applicant at a time.
- At most 1,000 people are admitted in a second.
- The operator's limit and a drain survive a restart. What the probes have learned doesn't: each limit starts again at half its capacity.
- The worker keeps running once it's drained. SIGTERM stops it without a drain.
