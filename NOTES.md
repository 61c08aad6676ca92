# Notes

## Open questions
- **Who are the "current applicants" that a drain lets finish?** We take them to be those already admitted. A drain stops joins and admissions. Those waiting keep their places while they check in, in case the line reopens.
- **Who issues tickets?** We leave that to the portal's gateway, which makes every call for the applicants. So stopping one person from getting many tickets is the gateway's job.

## Rules that must always hold
1. Nobody who arrived after me is admitted while I'm present and still waiting.
2. If I reconnect within the grace period, I still have my place. The worker's own downtime never counts against me.
3. My ticket never holds two places or sessions.
4. While I'm actively applying, I'm never thrown out, however far the limit is lowered.
5. Nobody is admitted into capacity that I'm predicted to need for a later step.
6. Once a drain begins, nobody joins or is admitted, and I can still finish my application.
