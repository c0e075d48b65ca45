# Blocked Task Repair Clocks

An HTTP service that sets deadlines for accessibility bugs by whether people can still finish essential tasks.

A task has alternative *routes*, each a list of steps, and some routes are *detours*. A bug blocks steps for an access *method*, such as a screen reader. Each task has a clock for each of its methods:

| Status | What remains | Deadline |
|-|-|-|
| `open` | A complete main route | None |
| `detour` | Only a complete detour | 30 days after the last main route closed |
| `blocked` | No complete route | After 7 days blocked, or those 30 days if that's sooner |

Only a fix that ships in a release stops a clock. Closing or merging a report doesn't. NOTES.md has the finer rules.

The service can't tell whether two reports with the same blocks are one bug. If they're merged, shipping the survivor counts as fixing both, so merge only true duplicates.

## When an edit drops a bug

An edit *drops* a bug that's neither shipped nor merged if one of its blocks was on one of the task's routes for that method, and would be on none. Renaming or removing a step or a method can do that. The service can't tell a rename from a replacement, so it warns the lead.

- Without `?confirm=true`, the edit gets 409 `would_drop_bugs`, after every other refusal, and changes nothing. The message counts the dropped bugs, and names the first ten by id. If the edit also worsens a status, it gets `would_worsen`, whose message tells of both.
- **A dropped bug has to be reported again under the new name.** Until then, that step counts as working.

## When a task's allowances change

The 7 and 30 days are *allowances*, and a task may set others. Saving a task applies its allowances to its running clocks at once, as if their outages had begun with them. That can make a task overdue, and needs no confirmation.

- **No edit moves a running deadline later,** even one that puts back a mistaken cut. A raised allowance is saved, but a deadline that it would put off is *held* until a release improves the status. So raising 7 and 30 to 14 and 60 leaves a blocked task due on day 7, and a release that opens a detour then makes it day 60.
- Each clock has `deadline_held`. It's true exactly when the deadline is sooner than the task's saved allowances would make it, and false for an open clock.
- Opening older data moves no deadline. To apply allowances that an older build saved, save the task again, even unchanged. Back the data up before upgrading, since an older build may refuse it afterward.

## When a fix didn't work

A tester reports a new bug with `failed_fix_of`, the shipped bug's id, and those of its blocks that are still there. The clocks are then *recounted*, as if those blocks had never been lifted. A clock's list of outages shows where its days came from.

- The service can't tell a failed fix from one that worked and broke again. The tester decides, and reports the latter as an ordinary bug.
- A recount can't be undone.
- A recounted clock has the task's saved allowances, and each edit counts as it does for a running clock. So a cut applies at once, even if it was undone, and a raise holds the deadline until a release improves the status.
- If the clock was due sooner before the recount, it's held at that. Later recounts count that hold too.
- A failed fix for a step that no task has any longer is refused with `unknown_step`, so the days that it hid stay uncounted.
- The fix has to have shipped in the last 90 days, and since the service was upgraded to have recounts.
- Data from before that upgrade keeps every clock's start, deadline and days. Its running outages are listed, and its finished ones aren't. Once a task, a report or a release is saved after the upgrade, an older build won't open the data.

## Run it

    stet build
    ADMIN_NAME=ada ADMIN_PASSWORD='a long password' tmp/main

It listens on `HOST` and `PORT` (127.0.0.1:8080), and keeps its data in the folder `DATA` (./data). In another shell, let two minor bugs block a task together, and ship a fix for one:

    TOKEN=$(curl -s 127.0.0.1:8080/login --json '{"name":"ada","password":"a long password"}' |
      sed 's/.*"token":"\([^"]*\)".*/\1/')
    api() { url=127.0.0.1:8080$1; shift; curl -s -H "Authorization: Bearer $TOKEN" "$url" "$@"; echo; }

    api /tasks/wifi -X PUT --json '{"title":"Join a wireless network","methods":["screen-reader"],"routes":[
      {"name":"by-menu","steps":["network-menu","enter-password"]},
      {"name":"by-settings","steps":["network-settings","enter-password"],"detour":true}]}'
    api /bugs --json '{"id":"b1","title":"The menu has no label","blocks":[{"step":"network-menu","method":"screen-reader"}]}'
    api /bugs --json '{"id":"b2","title":"The list traps focus","blocks":[{"step":"network-settings","method":"screen-reader"}]}'
    api /clocks                              # blocked, and due in 7 days
    api /tasks/wifi/fixes/screen-reader      # b1 would open it, and b2 would give a detour
    api /releases/27.1/fixes --json '{"bugs":["b2"]}'
    api /clocks                              # on a detour, and due in 30 days

## The API

Each role can do all that the ones before it can: `newcomer`, `engineer`, `tester`, `lead`, `admin`. Anyone may sign up, and is a newcomer who sees nothing until an admin gives them a role. `ADMIN_NAME` makes an admin only the first time that it has that name, so a restart doesn't restore one who was lowered.

**Admins: ask a person for their account's name before you give it a role.** Anyone may take any free name. A new one is 1 to 64 ASCII letters, digits, dots, hyphens and underscores, and doesn't begin with a dot, but `e1i` still looks like `eli`, and older accounts keep whatever names they had.

| Request | Role | What it does |
|-|-|-|
| `POST /join`, `POST /login` | anyone | Takes `name` and `password`, and returns a `token`. `POST /logout` ends it |
| `POST /password` | newcomer | Takes `old_password` and `new_password`, ends all of the caller's tokens, and returns a new `token` |
| `GET /people`, `PUT /people/:name/role` | admin | Lists people, or sets a `role`, even another admin's. Setting one's own gets 403 `outranked` |
| `PUT /tasks/:id` | lead | Describes a task, as above. A route may be `"only_for":[methods]`, and a task may have `"allowance":{"blocked_days":3,"detour_days":14}`, which applies to its running clocks too. If that or one of its numbers is left out, the task keeps its saved value, and a new task gets 7 and 30. If the short allowance then isn't the shorter, that gets 400. The reply shows what was saved. An edit that would worsen the status of a method that the task already has gets 409 `would_worsen`, which names those methods. `?confirm=true` saves it, and then only a release can undo it. One that drops a bug has to be confirmed too |
| `GET /tasks`, `GET /tasks/:id` | engineer | Lists tasks, or shows one |
| `POST /bugs` | tester | Reports a bug, as above. With `failed_fix_of`, it may also get 404, 409 `already_merged`, `not_shipped` or `too_old`, 400 `not_in_fix` or 409 `already_failed` |
| `GET /bugs`, `GET /bugs/:id` | engineer | Shows each bug's `stage`, `failed_fix_of` and `deadline` |
| `POST /bugs/:id/close` | engineer | Takes a `reason`: `fixed`, `wont_fix`, `cannot_reproduce` or `invalid`. `POST /bugs/:id/reopen` undoes it |
| `POST /bugs/:id/merge` | engineer | Merges it `into` another bug, and returns that one. Unless that already has all of its blocks, anyone but a lead or an admin gets 403 `needs_lead` |
| `POST /releases/:id/fixes` | lead | Records that a release has shipped fixes for these `bugs` |
| `GET /overdue`, `GET /clocks` | engineer | Lists overdue or all running clocks, earliest deadline first, each with its `deadline_held`, `days_blocked` and `best_fix` |
| `GET /tasks/:id/clocks` | engineer | Shows the task's clock for each method |
| `GET /tasks/:id/fixes/:method` | engineer | Lists the bugs to fix together for each closed route, best first |
| `GET /tasks/:id/outages/:method` | engineer | Lists a clock's outages, newest first, each with `started_at`, `ended_at`, `days_blocked` and the `release` that ended it. `ended_at` is null while it runs, and so is `release`, which stays null if a recount ends it at an edit |
| `GET /healthz` | anyone | Says that the server is up |

A list is in `items`. If its `next` isn't null, pass that as `?from=` for the following page. `?limit=` is 1 to 50. An error has an `error` code and a `message`. A write with an `idempotency-key` header is safe to retry.

## How it's checked

**Proved of every request that saves anything,** including any that's added later:
- A task is blocked for a method exactly when no complete route remains, and open exactly when a main route does.
- A clock changes only when its status changes, its task is saved, or a failed fix is reported. A change of status counts from the time of its request.
- A clock stops, or gets a milder status or a later deadline, only when a shipped fix reopens one of its own routes and improves its status.
- No request reduces the time blocked.
- Only a shipped fix unblocks a step. A report never loses a block, and a merge's survivor gets them all.
- Only a lead or an admin adds a block to an existing report.
- No task or report is removed, and a merged or shipped report never changes.

A "shipped fix" is a report that a lead listed in a release, with whatever was merged into it.

**Proved of the functions that the requests call:**
- *Deadlines.* A clock starts with the short deadline if the task is blocked, and the long one on a detour. Going between the two restarts neither. A clock is overdue exactly when it's past the long allowance or a held deadline, or is blocked and has used up the short allowance. It counts as held exactly when it's due sooner than the allowances that it's compared with. That those are the task's is only tested.
- *Days.* Time is counted exactly while a task is blocked, and a change of status neither loses nor adds any. `days_blocked` is the whole days of that time.
- *New allowances.* A save keeps each allowance that it leaves out, and a new task gets 7 and 30 for those. Saving a task gives its allowances to each of its running clocks. Each gets the deadline that it would have had with them all along, or keeps its own if that's sooner. Any change of status comes after that. An edit of the allowances alone changes no status, start or days blocked.
- *Tasks.* A well-formed description is saved, unless it would improve a status, drop a running clock, be the 501st task, or, without being confirmed, worsen an existing method's status or drop a bug. So an unconfirmed edit never worsens one, and never takes an unfixed bug's block off a task. No edit changes another task's clocks, and a refused one changes nothing. Each of a task's methods has a main route.
- *Fixes.* Every closed route has a fix, which lists all the bugs on it and no others. If nothing changes first, shipping those bugs in one request is accepted, reopens the route, and gives the `status_after` that was shown. A fix of over 100 bugs takes several requests, and isn't covered.
- *The best fix.* There's one exactly when shipping some bugs would improve the status. No other set of bugs improves it with fewer, or improves it more with as many.
- *A bug's deadline* is the earliest among the clocks that it keeps running, and is none if there are none.
- *Reports.* An ordinary one is accepted exactly when its id is new, and each of its blocks is in some task and has fewer than 100 unfixed bugs. It then blocks just what it listed.
- *Closing and merging* change no clock and unblock no step. Any unfixed report can be closed or reopened, which changes just its stage. A merge's survivor has both reports' blocks and the earlier date. An engineer or a tester can merge two different unfixed reports exactly when the survivor already has all of the other's blocks.
- *Failed fixes.* Reporting one never moves a deadline later or reduces the time blocked, and a refusal changes nothing. A recounted clock gets the sooner of its own deadline and its replay's, if the replay starts no later and has no less time blocked. The report is accepted exactly when an ordinary report would be, the named bug shipped at most 90 days ago with each of the blocks, and the history has that fix with none of them marked as failed. Keeping that history and replaying it are only tested, and so is that the recount gives back the hidden days.
- *Outages.* Those in a clock's list never overlap, and one is running exactly when the clock is. That they're the right outages, with the right dates, is only tested.

**What the proofs rely on:**
- *The machine's clock.* If it's set back, days can be lost: a fix that's recorded while it's 8 days behind turns 10 blocked days into 2.
- *The stored data.* The proofs start from an empty store, and take its word for what it holds. Nothing checks the clocks at startup, so data that another program saved isn't covered. The server refuses a journal that's damaged, with one exception: if it's cut short after a crash, the server logs that and starts without the missing writes.
- *The request finishing.* Where a request is said to be accepted, it could still panic or run out of time.

**Checked on every change, which isn't saved otherwise:**
- Only leads describe tasks and record releases, and only testers and leads report bugs.
- Nobody below a lead changes a clock, except by reporting a bug.
- Whoever lowers a role is an admin afterward, so there's always one left.
- A recount leaves each status right and no milder, so it never stops a clock. The rules above rely on this check. If the history disagreed with the unfixed bugs, the report would get 500.
- The last five rules of the first list, which are checked as well as proved.

**Only tested:**
- That a recount gives the start, deadline and days that the blocks would have given had they never been lifted, or a sooner deadline that the clock had, and that it leaves other clocks alone. src/unlifted.tests compares it with a second State, in which the fix never shipped. Which outages are listed, with their dates, days, releases and pages, and that an edit of the allowances leaves that list alone. src/model.tests compares these with a slow model that lives through everything again.
- What `/clocks`, `/overdue` and a task's clocks show, with their order and pages, and the order of the fixes after the first. src/model.tests compares these, and every status, deadline and count of days, with a slow model that counts in steps of six hours.
- That each handler passes on what it was sent, including `confirm`. The JSON and messages, including which bugs a warning names, which descriptions and allowances are well formed, when a lead's merge is refused, and which refusal comes first.
- Which names are accepted, logging in, and changing a password, which ends every earlier token.
- Who may read, and that no reply to a stranger or a newcomer depends on the tasks and bugs.
- That a request isn't slowed by bugs that are fixed, merged or in other tasks, and doesn't go through the tasks once for each block. A change still reads every unfixed bug in the tasks that it touches. A recount and a list of outages are exceptions: they replay the whole history, which is never trimmed, and a recount reads every task's unfixed bugs. With 500 tasks of the largest size, and a thousand reports and releases that each changed every clock, a recount was measured at 2 s, during which other writes wait, and a list at 10 ms. A recount may take up to 30 s.
- That many edits get no recount or list of outages refused. A replay holds one description at a time, and 8 bytes for each change. Its time grows with its own task's edits: after 6,800 saves of the largest task, a recount of it and a list were each measured at about 1 s, and another task's recount at 5 ms. test/many_edits.stet makes 1,800 such saves, and slow/many_route_edits.stet, which `stet test` doesn't run, makes 5,000.
- Races, crashes and a bad disk. test/largest.stet runs the built server with 500 tasks of the largest size, and test/long_history.stet recounts 500 small ones after a thousand reports.
