# Notes

## Open questions
1. **What ends the clock of a mistaken report?** SPEC.md says that only a shipped fix stops a clock, so closing a report, even as invalid, doesn't. A lead has to list the bug in a release. Should a lead be able to retract one?
2. **May a lead record a route that had been overlooked, while a clock runs?** The task would no longer be blocked, but no fix has shipped. To keep both of SPEC.md's rules, such an edit is refused, and so is putting back a working route that was dropped by mistake. An edit that keeps the status is allowed, even if it swaps which bug is in the way. Should a lead be able to correct a task, with a recorded reason?
3. **How long are the deadlines?** SPEC.md says only "short" and "longer". They're 7 and 30 days, unless a lead sets others for the task.
4. **May an engineer merge reports that block different steps?** They may, and it's final. If they weren't the same bug, shipping the survivor stops the other's clock though nobody fixed it. Should such a merge need a lead, or should a release list each merged report?
5. **How does an admin lose access?** Today they can't: nobody can lower an admin's role, and no password can be changed. Should admins be able to lower each other?
6. **How does an admin know whose an account is?** Anyone may take any free name, even one that looks like a colleague's, such as "ada" with a Cyrillic letter. Should people be invited instead?
7. **Can the machine's clock be trusted?** A report or a release that's recorded while it's wrong keeps that time. If a task has been blocked for 10 days, and its fix is recorded with the clock 8 days behind, it's left with 2 for good. Should the service save the time regularly, and refuse changes while the clock is behind that?
8. **When does the clock start for a task that's described after its bugs were reported?** When it's described, though people were blocked before. Should it count from the reports?

## Rules that must always hold
1. My task counts as blocked exactly when no complete route remains for my way of using the computer, however many bugs it takes together.
2. If I have no route, the repair gets the short deadline, less the time that I've already been blocked. If I have only a detour, it gets the longer one.
3. My clock stops, or my deadline moves later, only when a fix ships in a release and reopens one of my routes.
4. The days that I've been blocked never go down, whoever closes or merges a report. (See question 7 for a wrong clock.)
5. If engineers ship a fix that they were shown, my route reopens, and it needed every bug that was listed.
6. Only leads describe tasks and record releases, only testers and leads report bugs, and strangers see nothing.

## Other rules
- A step's name means the same step in every task, so one bug can block many tasks. The same goes for a method's name.
- A report is refused unless some task has each of its steps for that method.
- Reports and releases take effect when they're recorded, and can't be backdated or undone.
- A day is 24 hours by the machine's clock. Setting that back shortens a blocked stretch that's still running, but none that has ended.
- An *outage* lasts from when the last main route closes until one reopens. Time blocked within it adds up toward the short deadline, and the next outage gets new deadlines.
- A release that opens only a detour moves the task to the longer deadline, counted from the outage's start.
- `days_blocked` is the whole days with no route, over all of a clock's outages.
- A task's new allowance applies from its next outage. Allowances are 1 to 3,650 days, and the short one has to be shorter.
- Each of a task's methods needs a main route. A method can't be dropped while its clock runs, and a task is never removed.
- A bug's deadline is the earliest among the clocks that it keeps running: any that's blocked with the bug on a route, or on a detour with the bug on a main route. Other bugs have none.
- The best fix is the one with the fewest bugs among those that improve the status. A tie goes to the one that opens a main route. An open task has none.
- A merge is final. The surviving report takes the other's blocks and the earlier date, and is the one to list in a release. A bug whose fix has shipped can't be merged either way.
- A report isn't edited, and a release fixes all of it. For more blocks, a partial fix or a regression, report another bug.
- An account's name can't have an at sign, of any width, and an admin can't change any admin's role.
- Ids and names of things are up to 64 lower-case letters, digits, dots, hyphens and underscores, and don't begin with a dot. Titles are up to 400 bytes.
- There can be 500 tasks, each with 16 methods, 16 routes of 32 steps, and 64 different steps. A bug can have 200 blocks, and 100 unfixed bugs can block one step for one method.
- A request records up to 100 fixes. For more, send another for the same release.
