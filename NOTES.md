# Notes

## Open questions
1. **What ends the clock of a mistaken report?** SPEC.md says that only a shipped fix stops a clock, so closing a report, even as invalid, doesn't. A lead has to list the bug in a release. Should a lead be able to retract one?
2. **May a lead record a route that had been overlooked, while a clock runs?** The task would no longer be blocked, but no fix has shipped. To keep both of SPEC.md's rules, such an edit is refused.
3. **How long are the deadlines?** SPEC.md says only "short" and "longer". They're 7 and 30 days, unless a lead sets others for the task.

## Rules that must always hold
1. My task counts as blocked exactly when no complete route remains for my way of using the computer, however many bugs it takes together.
2. If I have no route, the repair gets the short deadline, less the time that I've already been blocked. If I have only a detour, it gets the longer one.
3. My clock stops, or my deadline moves later, only when a fix ships in a release.
4. The days that I've been blocked never go down, whoever closes or merges a report.
5. If engineers ship a fix that they were shown, my route reopens, and it needed every bug that was listed.
6. Only leads describe tasks and record releases, only testers and leads report bugs, and strangers see nothing.
