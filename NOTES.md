# Notes

## Rules that must always hold
1. My task counts as blocked exactly when no complete route remains for my way of using the computer, however many bugs it takes together.
2. If I have no route, the repair gets the short deadline, less the time that I've already been blocked. If I have only a detour, it gets the longer one. Once a lead has saved my task, it's due no later than the saved allowances would make it.
3. My clock stops, my status improves or my deadline moves later only when a fix ships in a release and reopens one of my routes. So only a release ends a hold, even in a recount.
4. The time that I've been blocked never goes down, whoever closes or merges a report, or reports a failed fix. This relies on the machine's clock.
5. A fix that didn't work buys no time. Once that's reported, I have the days blocked and the deadline that I'd have had if those blocks had never been lifted, or the deadline that I had, if that's sooner.
6. If engineers ship a fix that they were shown, my route reopens, and it needed every bug that was listed.
7. Unless it was confirmed, no edit worsens the status of a method that my task already has, or takes an unfixed bug off my task. That goes by what had been reported when it was saved.
8. An edit never changes an allowance that it leaves out, or another task's clocks. An edit of the allowances alone changes no status, start, days blocked or list of outages.
9. A clock's outages never overlap, and one is running exactly when the clock is.
10. Only leads describe tasks, record releases or add a block to a report by a merge. Only testers and leads report bugs, and strangers see nothing. An admin counts as a lead.
11. Changing roles never leaves the service without an admin, even when two admins lower each other at once.

## Other rules

### Clocks and fixes
- Time blocked adds up toward the short deadline within one outage, and the next outage gets new deadlines. `days_blocked` is the whole days with no route, over all of a clock's outages.
- A task's clock starts no earlier than its description, even if its bugs were reported before.
- `deadline_held` is true exactly when the deadline is sooner than the task's saved allowances would make it.
- Changes count in the order that they were saved, even at the same instant. So a release and then an ordinary report make two outages, however close together.
- An outage has `started_at`, `ended_at`, `days_blocked` and the `release` that ended it. `ended_at` and `release` are null while it runs, and `release` stays null if a recount ends it at an edit.
- A day is 24 hours by the machine's clock. Setting that back shortens a blocked stretch that's still running, but none that has ended.
- A bug keeps a clock running, and so shares its deadline, if the clock is blocked with the bug on a route, or on a detour with the bug on a main route. Other bugs have no deadline.
- The best fix has the fewest bugs among those that improve the status. A tie goes to the one that opens a main route. An open task has none.

### Tasks and edits
- A step's name means the same step in every task, so one bug can block many tasks. The same goes for a method's name.
- Each of a task's methods needs a main route.
- Saving a task, even unchanged, gives its allowances to its running clocks, as if their outages had begun with them. Any change of status comes after that.
- The short allowance has to be the shorter, once any that's left out is filled in. Otherwise the edit gets 400, as it does for a null allowance, or a `confirm` that isn't true or false.
- A warning comes after every other refusal. It names the worsened methods, counts the dropped bugs and names the first ten by id. An edit that does both gets `would_worsen`.
- A new task or a newly listed method needs no confirmation, even a method that an earlier edit removed. A confirmed edit may swap which bug is in the way.
- A bug counts as dropped even if it's closed, its other blocks stay on the task, or another task has the step. Its report doesn't change, and it blocks the task again if the step is put back.

### Reports, merges and releases
- A report is refused unless its id is new, and some task has each of its steps for that method.
- Reports and releases take effect when they're recorded, and can't be undone. So to stop the clock of a mistaken report, a lead has to list it in a release.
- A report isn't edited, and a release fixes all of it. For more blocks or a partial fix, report another bug.
- A merge is final. The survivor takes the other's blocks and the earlier date, keeps its own `failed_fix_of`, and is the one to list in a release.
- A merged or shipped report can't be closed, reopened, shipped again or merged either way. That refusal, like one for an unknown or identical bug, comes before the 403 `needs_lead` for a merge that would add a block.

### Failed fixes and recounts
- Each of a shipped bug's blocks can be reported to have failed once. A block that the new report gains by a merge doesn't count.
- Such a report is refused as any other is, and then with 404, 409 `already_merged` or `not_shipped`, 409 `too_old`, 400 `not_in_fix` and 409 `already_failed`, in that order.
- A recount takes the blocks to have lasted from the request that shipped the fix, and covers just the clocks that have had one of them on a route since. Earlier recounts stand, with any deadlines that they held.
- Each moment goes by the task's description then, so an outage can end at an edit. Outages that are left with no open stretch between them become one.
- A recounted clock has the task's saved allowances, and each edit counts as it does for a running clock: a cut applies at once, even if it was undone, and a raise holds the deadline. If the clock was due sooner before the recount, it's held at that.
- If a recount finds that an edit opened a detour, the clock gets the long deadline, unless a raise or a recount had held one. So a task that's blocked on day 0 is due on day 30 after such an edit, but on day 7 if its allowances were raised first, even if they were put back.
- If the machine's clock was set back, a recount keeps the time blocked and the deadline that a clock had, wherever the recorded times would ease them. The list of outages then cuts each one's dates short, so that none overlap, and its days may not add up to the clock's.

### Accounts
- A new account's name is 1 to 64 ASCII letters, digits, dots, hyphens and underscores, and doesn't begin with a dot.
- A new password has to be one that `/join` would accept, so it can't be the account's name.
- An admin may set another admin's role, but gets 403 `outranked` for their own. A role applies from that person's next request.

### Data that an older build saved
- Opening it moves no clock's start, deadline or days. A running clock keeps the allowances that it had until its task is saved again or it's recounted. A recount counts the older build's edits too.
- If it's from before there were recounts, its running outages are listed and its finished ones aren't, and a fix that shipped then gets `too_old`.
- A deadline that an older build's rule made too soon counts as held, and a recount keeps it while the clock has it. Once a release has eased that clock, a recount doesn't bring it back.

### Limits
- Ids and names of things are up to 64 lower-case letters, digits, dots, hyphens and underscores, and don't begin with a dot. Titles are up to 400 bytes.
- There can be 500 tasks, each with 16 methods, 16 routes of 32 steps, and 64 different steps. Allowances are 1 to 3,650 days. There's no limit on edits.
- A bug can have 200 blocks, and 100 unfixed bugs can block one step for one method.
- A request records up to 100 fixes. For more, send another for the same release.
