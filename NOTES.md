# Notes

## Rules that must always hold
1. My task counts as blocked exactly when no complete route remains for my way of using the computer, however many bugs it takes together.
2. If I have no route, the repair gets the short deadline, less the time that I've already been blocked. If I have only a detour, it gets the longer one. Once a lead has saved my task, it's due no later than the saved allowances would make it.
3. My clock stops, my status improves or my deadline moves later only when a fix ships in a release and reopens one of my routes. So only a release ends a hold, even in a recount.
4. The time that I've been blocked never goes down, whoever closes or merges a report, or reports a failed fix. This relies on the machine's clock.
5. A fix that didn't work buys no time. Once that's reported, I have the days blocked and the deadline that I'd have had if those blocks had never been lifted, or the deadline that I had, if that's sooner.
6. If engineers ship a fix that they were shown, my route reopens, and it needed every bug that was listed.
7. Unless it was confirmed, no edit worsens the status of a method that my task already has, or takes an unfixed bug off my task. That goes by what had been reported when it was saved.
8. An edit never changes an allowance that it leaves out, or another task's clocks. An edit of the allowances alone changes no status, start, days blocked or list of outages.
9. A clock's outages never overlap, and one is running exactly when the clock is.
10. Only leads describe tasks, record releases or add a block to a report by a merge. Only testers and leads report bugs, and strangers see nothing. An admin counts as a lead.
11. Changing roles never leaves the service without an admin, even when two admins lower each other at once.

## Other rules
- A step's name means the same step in every task, so one bug can block many tasks. The same goes for a method's name.
- A report is refused unless some task has each of its steps for that method.
- Reports and releases take effect when they're recorded, and can't be undone. Only a failed fix's blocks are backdated.
- A report's `failed_fix_of` names a bug that shipped at most 90 days ago, and the report lists some or all of that bug's blocks. Each can be listed once for that bug. A block that a report gains by a merge doesn't count as listed, and a survivor keeps its own `failed_fix_of`.
- Such a report is refused as any other is, and then with 404, `already_merged` or `not_shipped`, then `too_old`, `not_in_fix` and `already_failed`. So a block that no task has any longer gets `unknown_step`.
- A *recount* takes those blocks to have lasted from the request that shipped the fix. Other reports and releases count from when they were recorded, and earlier recounts stand, with any deadlines that they held. Each moment goes by the task's description then, so an outage can end at an edit. It covers just the clocks that have had one of those blocks on a route since that release.
- Outages that a recount leaves with no open stretch between them become one.
- A recounted clock has the task's saved allowances. Each edit counts as it does for a running clock, even one that an older build saved: a cut applies at once, even if it was undone, and a raise holds the deadline. If the clock was due sooner before the recount, it's held at that.
- If a recount finds that an edit opened a detour, the clock gets the long deadline, unless a raise or a recount had held one. So a task that's blocked on day 0 is due on day 30 after such an edit, but on day 7 if its allowances were raised first, even if they were put back.
- Changes count in the order that they were saved, even at the same instant. So a release and then an ordinary report make two outages, however close together.
- Only a release eases a clock, even after a mistaken report or an overlooked route. So a lead has to list an invalid report in a release, and an edit that would improve a status is refused, even if it's confirmed or puts back a dropped route.
- A new task or a newly listed method needs no confirmation, even a method that an earlier edit dropped. A `confirm` that can't be read as true or false gets 400.
- Leads are trusted with confirmed edits that keep the status, even one that swaps which bug is in the way.
- A bug counts as dropped even if its other blocks stay on the task, or another task has the step. Its report doesn't change, and it blocks the task again if the step is put back.
- A task's clock starts no earlier than its description, even if its bugs were reported before.
- A day is 24 hours by the machine's clock, which is trusted. Setting it back shortens a blocked stretch that's still running, but none that has ended. A report or a release that's recorded while it's wrong keeps that time.
- If the machine's clock was set back, a recount keeps the time blocked and the deadline that a clock had, wherever the recorded times would ease them. The list of outages then cuts each one's dates short, so that none overlap, and its days may not add up to the clock's.
- An *outage* lasts from when the last main route closes until one reopens. Time blocked within it adds up toward the short deadline, and the next outage gets new deadlines.
- A release that opens only a detour moves the task to the longer deadline, counted from the outage's start.
- `days_blocked` is the whole days with no route, over all of a clock's outages.
- The allowances are 7 and 30 days, unless the task sets others.
- Saving a task, even unchanged, gives its allowances to its running clocks, as if their outages had begun with them. That needs no confirmation, even if it makes a clock overdue.
- If that would move a deadline later, the deadline is *held*: the clock takes the new allowances, but is due no later than it was until a release improves its status.
- In older data, a running clock keeps the allowances that it had until its task is saved or it's recounted. An ordinary report or a release doesn't apply the task's.
- A deadline that an older build's rule made too soon counts as held, and a recount keeps it while the clock has it. Once a release has eased that clock, a recount goes by today's rules, and doesn't bring it back.
- Allowances are 1 to 3,650 days, and the short one has to be shorter. A null doesn't count as left out, and gets 400.
- Each of a task's methods needs a main route. A method can't be dropped while its clock runs, and a task is never removed.
- A bug's deadline is the earliest among the clocks that it keeps running: any that's blocked with the bug on a route, or on a detour with the bug on a main route. Other bugs have none.
- The best fix is the one with the fewest bugs among those that improve the status. A tie goes to the one that opens a main route. An open task has none.
- A merge is final. The surviving report takes the other's blocks and the earlier date, and is the one to list in a release. A bug whose fix has shipped can't be merged either way.
- A report isn't edited, and a release fixes all of it. For more blocks, a partial fix or a regression, report another bug.
- A merge of an unknown, merged, shipped or identical bug is refused as that, before it's refused for needing a lead.
- An admin may set anyone's role but their own. It applies from that person's next request.
- Changing a password ends all of that person's earlier tokens. The new password has to be one that `/join` would accept, so it can't be the account's name.
- A new account's name is 1 to 64 ASCII letters, digits, dots, hyphens and underscores, and doesn't begin with a dot. Older accounts keep working, whatever their names.
- Ids and names of things are up to 64 lower-case letters, digits, dots, hyphens and underscores, and don't begin with a dot. Titles are up to 400 bytes.
- There can be 500 tasks, each with 16 methods, 16 routes of 32 steps, and 64 different steps. A bug can have 200 blocks, and 100 unfixed bugs can block one step for one method.
- There's no limit on edits, and the history is never trimmed.
- A request records up to 100 fixes. For more, send another for the same release.
