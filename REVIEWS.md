# Reviews

## 2027-01-08, at ffd86de: no bug found

### What was tried
All of it was run on the built server, with its date set from outside.
- 150 random histories of 90 steps, against a model written for this review: edits, allowances, reports, releases, merges, closes and failed fixes, with ties in time and a kill in each. Half began on the previous build. Statuses, starts, days, outages and the pages of `/clocks` and `/overdue` all agreed. Deadlines agreed exactly until a recount or an upgrade, and kept within NOTES.md's bounds after one.
- Data from before recounts, the second at which a task becomes overdue, and both sides of the 90 days.
- Odd names, titles, allowances, cursors and `confirm` values, misspelled fields, strangers, newcomers and engineers on restricted routes, and retries with an `idempotency-key`, even after a restart or a lowered role.
- A kill while eight callers reported, shipped, recounted and edited, which lost no confirmed report or release. A second server on the same data, and a journal that was altered, emptied, removed or cut short.
- 500 tasks of the largest size, each saved ten times, with 3,000 reports and releases that each changed all 8,000 clocks. A recount took 1.5 s, and a restart 0.9 s. The slowest read, in a separate run, was a page of `/bugs` at 0.4 s.

### For the owner to decide
These follow README.md and NOTES.md, but could hurt someone. The task is the ticket's `wifi`, and the method is `reader`.

1. **A raised allowance doesn't move a running deadline, though the ticket says that it does.** It's blocked on day 0 with 7 and 30, and the lead sets 14 and 60 on day 1: 200. The ticket makes it due on day 14. It stays due on day 7, and is overdue on day 8. No reply says that a deadline is held. This is NOTES.md's first open question.
2. **So leaving out `allowance` once can't be put right.** It has 14 and 60, and is on a detour from day 0. On day 40 the lead changes the title, and leaves out `allowance`: 200, with no warning, and it's overdue since day 30. Saving 14 and 60 again leaves it so, while `GET /tasks/wifi` shows 60. Yet reporting a made-up bug on the detour and shipping it at once moves the deadline to day 60.
3. **A failed fix that changed no status can still make a task overdue.** It's blocked on day 0 with 7 and 30, the lead sets 14 and 60 on day 1, and a release opens the detour on day 2, so it's due on day 60. A bug on a second, spare detour is then reported and shipped. On day 40 that fix is reported to have failed. The first detour worked throughout, but the deadline goes to day 30. Likewise a slip of 1 and 2, saved and undone at once while the task seemed open, made a recounted outage due on day 1 and not day 7. This is NOTES.md's second open question.
4. **A journal that's cut short after a crash loses confirmed writes, with only a line in the log.** After 100 reports, the server was killed and its journal cut in half, as by a copy that didn't finish. It started with 23 reports, and logged that it had removed 84 bytes. After a clean stop, the same cut was refused. This is how the store starts, but README.md said that a damaged journal is always refused.

Earlier tickets accepted these, which are still so:
- Renaming a step or dropping a method hides a failed fix. It's blocked on day 0, the fix ships on day 6, and the step is renamed on day 7. On day 20 the failure gets `unknown_step` by the old name and `not_in_fix` by the new. An ordinary report leaves 6 days blocked and not 20, and a new deadline of day 27.
- One mistaken `failed_fix_of` from a tester, 90 days after the release, turned 1 day blocked into 91, for good.
- An engineer may merge two different bugs that have the same blocks, and shipping one then stops the clock. A failed fix of the survivor gets the days back.
- A lead can restart an overdue clock without its bug being fixed: swap its route for one that another bug blocks, ship that bug, and put the route back. Day 7 became day 17.
- A release recorded with the machine's clock 8 days behind turned 10 days blocked into 2.
