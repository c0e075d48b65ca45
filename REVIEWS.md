# Reviews

## 2027-01-08, at ffd86de: no bug found

### What was tried
All of it was run on the built server, with its date set from outside.
- 150 random histories of 90 steps, against a model written for this review: edits, allowances, reports, releases, merges, closes and failed fixes, with ties in time and a kill in each. Half began on the previous build. Statuses, starts, days, outages and the pages of `/clocks` and `/overdue` all agreed. Deadlines agreed exactly until a recount or an upgrade, and kept within NOTES.md's bounds after one.
- Data from before recounts, the second at which a task becomes overdue, and both sides of the 90 days.
- Odd names, titles, allowances, cursors and `confirm` values, misspelled fields, strangers, newcomers and engineers on restricted routes, and retries with an `idempotency-key`, even after a restart or a lowered role.
- A kill while eight callers reported, shipped, recounted and edited, which lost no confirmed report or release. A second server on the same data, and a journal that was altered, emptied, removed or cut short.
- 500 tasks of the largest size, each saved ten times, with 3,000 reports and releases that each changed all 8,000 clocks. A recount took 1.5 s, and a restart 0.9 s. The slowest read, in a separate run, was a page of `/bugs` at 0.4 s.

### For the owner to decide
These follow README.md and NOTES.md, but could hurt someone. The task is the ticket's `wifi`, and the method is `reader`.

1. **A raised allowance doesn't move a running deadline, though the ticket says that it does.** It's blocked on day 0 with 7 and 30, and the lead sets 14 and 60 on day 1: 200. The ticket makes it due on day 14. It stays due on day 7, and is overdue on day 8. No reply says that a deadline is held. This is NOTES.md's first open question.
2. **So leaving out `allowance` once can't be put right.** It has 14 and 60, and is on a detour from day 0. On day 40 the lead changes the title, and leaves out `allowance`: 200, with no warning, and it's overdue since day 30. Saving 14 and 60 again leaves it so, while `GET /tasks/wifi` shows 60. Yet reporting a made-up bug on the detour and shipping it at once moves the deadline to day 60.
3. **A failed fix that changed no status can still make a task overdue.** It's blocked on day 0 with 7 and 30, the lead sets 14 and 60 on day 1, and a release opens the detour on day 2, so it's due on day 60. A bug on a second, spare detour is then reported and shipped. On day 40 that fix is reported to have failed. The first detour worked throughout, but the deadline goes to day 30. Likewise a slip of 1 and 2, saved and undone at once while the task seemed open, made a recounted outage due on day 1 and not day 7. This is NOTES.md's second open question.
4. **A journal that's cut short after a crash loses confirmed writes, with only a line in the log.** After 100 reports, the server was killed and its journal cut in half, as by a copy that didn't finish. It started with 23 reports, and logged that it had removed 84 bytes. After a clean stop, the same cut was refused. This is how the store starts, but README.md said that a damaged journal is always refused.

Earlier tickets accepted these, which are still so:
- Renaming a step or dropping a method hides a failed fix. It's blocked on day 0, the fix ships on day 6, and the step is renamed on day 7. On day 20 the failure gets `unknown_step` by the old name and `not_in_fix` by the new. An ordinary report leaves 6 days blocked and not 20, and a new deadline of day 27.
- One mistaken `failed_fix_of` from a tester, 90 days after the release, turned 1 day blocked into 91, for good.
- An engineer may merge two different bugs that have the same blocks, and shipping one then stops the clock. A failed fix of the survivor gets the days back.
- A lead can restart an overdue clock without its bug being fixed: swap its route for one that another bug blocks, ship that bug, and put the route back. Day 7 became day 17.
- A release recorded with the machine's clock 8 days behind turned 10 days blocked into 2.

## 2027-01-08, at 5df101f: one bug, which takes thousands of edits

This looked where the review above didn't.

### Bug: once one task has been edited often enough, no failed fix can be reported for any task
**Input.** As a lead, on a new server with its default settings:
1. Describe the ticket's `wifi`.
2. Save a task `big` 1,800 times, with another title each time. It has 16 methods, and 16 routes of 32 steps, each `only_for` all 16 methods, with 64 different steps and names of 64 bytes. It shares no step or method with `wifi`.
3. Report `a`, which blocks password/reader, and ship it.
4. Report `b` for password/reader, with `failed_fix_of` `a`.

**The right answer** is 201, with `wifi` blocked for reader since `a` was reported. Every input is within NOTES.md's limits, none of which is on edits. README.md says that such a report is accepted, and rule 10 says that a fix that didn't work buys no time. README.md warns only that a recount can be slow or panic, and this is refused in a quarter of a second, because of a task that the fix never touched.

**What it did.** It answered 413 `over_memory`, "nothing was saved, so ask for less at once", though the report has one block. `wifi` stayed open. `GET /tasks/big/outages/:method?limit=1` got 507 `over_memory`. Cutting `big` down to one step and restarting didn't help, and a task can't be removed, so I found no way back. An ordinary report is still accepted, but it starts a new deadline and leaves the hidden days uncounted.

**How likely it is.** Nobody would get there by hand, but a script that keeps tasks up to date could, if each save differs, as by a build number in the title.

| The edited task | Still worked after | Failed after |
|-|-|-|
| The largest, as above | 1,700 saves | 1,800 |
| 16 routes of 32 steps, names of 16 bytes | 5,000 | 5,500 |
| 6 routes of 12 steps, names of 20 bytes | 20,000 | 22,000 |

Edits that were spread out did no harm: with 500 small tasks saved 365 times each, a recount took 1.6 s.

### What else was tried
All of it was run on the built server, and showed nothing wrong.
- 120 random histories of 110 steps, against a new model, with the date set from outside. It compared exact deadlines after recounts, every list of fixes, `best_fix`, each bug's `deadline`, outages, small pages and the refusals of edits and reports. Half began on the first release, and were upgraded through two more builds to this one.
- 60 more in which the machine's clock kept going back. No request reduced the days blocked or put off a deadline without a release, and no outages overlapped.
- Accounts: names that differ by case or punctuation, a name sent twice, a form, a `role` sent to `/join`, pages of `/people`, logging out, 30 wrong passwords, and an `ADMIN_NAME` that a stranger had already taken, who stayed a newcomer.
- Three callers reading clocks and outages while four made 9,880 reports, releases and recounts. A `would_worsen` retried with `confirm` under the same `idempotency-key`. A task sent back as it was read, and titles with control characters.
- Data reached through a link, and a data folder that was replaced while in use, after which writes got 503.
- Other large shapes: 500 of the largest tasks with no step in common, where a release of 100 bugs with 200 blocks each took 0.9 s; 6,400 unfixed bugs on one task; and 100,000 reports with a release each, after which a recount took 1.3 s. The slowest read was a page of `/bugs` at 1.8 s, for bugs on a spare detour of 500 tasks.

### For the owner to decide
These follow README.md and NOTES.md, but could hurt someone. The task is `wifi`, and the method is `reader`.

1. **Renaming a step drops its unfixed bugs with no warning, if the status stays the same.** `s` blocks `settings` on day 0, while the task is open. On day 1 the lead renames that step `preferences`: 200. On day 2 a bug blocks `menu`, so no route really remains. On day 20 the task shows a detour, due on day 32, with 0 days blocked, and `s` has no deadline. Without the rename it would be overdue since day 9, with 18 days. Putting the name back gives day 27 and 0 days.
2. **A machine's clock that's briefly ahead does lasting harm too,** though README.md's example is of one that's behind. A report recorded while it was a year ahead left the task due on day 372, and after 40 real days it had 0 days blocked and wasn't in `/overdue`. A release recorded that way turned 2 days blocked into 366, for good.
3. **A slip in a task's id makes a second task for good.** `PUT /tasks/wfii` got 201 with no confirmation, started its own clock from the same bug, and was later in `/overdue` beside `wifi`. It can't be removed, and counts toward the 500.
