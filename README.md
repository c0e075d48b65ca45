# Blocked Task Repair Clocks

This is an HTTP service that sets deadlines for accessibility bugs by whether people can still finish essential tasks. Two minor bugs can together stop a screen reader user from joining a wireless network. The service notices that, starts a short deadline, and shows engineers which fixes would help.

A lead describes a task as alternative *routes*, each a list of steps, and marks some routes as *detours*. A tester reports which steps a bug blocks for an access *method*, such as a screen reader. Each task then has a *clock* for each of its methods:

| Status | What remains | Deadline |
|-|-|-|
| `open` | A complete main route | None |
| `detour` | Only a complete detour | 30 days after the last main route closed |
| `blocked` | No complete route | After 7 days blocked, or those 30 days if that's sooner |

The 7 and 30 days are *allowances*, and a task may set others. Only a fix that ships in a release stops a clock. Closing or merging a report doesn't. NOTES.md has the finer rules.

## Run it

    stet build
    ADMIN_NAME=ada ADMIN_PASSWORD='a long password' tmp/main

It listens on `HOST` and `PORT` (127.0.0.1:8080), and keeps its data in the folder `DATA` (./data). In another shell, let two minor bugs block a task together, and ship a fix for one:

    TOKEN=$(curl -s 127.0.0.1:8080/login --json '{"name":"ada","password":"a long password"}' |
      sed 's/.*"token":"\([^"]*\)".*/\1/')
    api() { url=127.0.0.1:8080$1; shift; curl -s -H "Authorization: Bearer $TOKEN" "$url" "$@"; echo; }

    api /tasks/wifi -X PUT --json '{"title":"Join a wireless network","methods":["screen-reader"],"routes":[
      {"name":"by-menu","steps":["network-menu","enter-password"]},
      {"name":"by-settings","steps":["network-settings","enter-password"],"detour":true}]}'
    api /bugs --json '{"id":"b1","title":"The menu has no label","blocks":[{"step":"network-menu","method":"screen-reader"}]}'
    api /bugs --json '{"id":"b2","title":"The list traps focus","blocks":[{"step":"network-settings","method":"screen-reader"}]}'
    api /clocks                              # blocked, and due in 7 days
    api /tasks/wifi/fixes/screen-reader      # b1 would open it, and b2 would give a detour
    api /releases/27.1/fixes --json '{"bugs":["b2"]}'
    api /clocks                              # on a detour, and due in 30 days

## The API

The roles are `newcomer`, `engineer`, `tester`, `lead` and `admin`, and each can do all that the ones before it can. Anyone may sign up, and is a newcomer who sees nothing until an admin gives them a role.

| Request | Role | What it does |
|-|-|-|
| `POST /join`, `POST /login` | anyone | Takes `name` and `password`, and returns a `token` |
| `POST /logout` | newcomer | Ends the token that it's sent with |
| `POST /password` | newcomer | Takes `old_password` and `new_password`, ends all of the caller's tokens, and returns a new `token` |
| `GET /people`, `PUT /people/:name/role` | admin | Lists people, or sets someone else's `role` |
| `PUT /tasks/:id` | lead | Describes or edits a task, and returns what was saved |
| `GET /tasks`, `GET /tasks/:id` | engineer | Lists tasks, or shows one |
| `POST /bugs` | tester | Reports a bug, or a fix that didn't work |
| `GET /bugs`, `GET /bugs/:id` | engineer | Shows each bug's `stage`, `failed_fix_of` and `deadline` |
| `POST /bugs/:id/close` | engineer | Takes a `reason`: `fixed`, `wont_fix`, `cannot_reproduce` or `invalid` |
| `POST /bugs/:id/reopen` | engineer | Undoes a close |
| `POST /bugs/:id/merge` | engineer | Merges it `into` another bug, and returns that one |
| `POST /releases/:id/fixes` | lead | Records that a release has shipped fixes for these `bugs` |
| `GET /overdue`, `GET /clocks` | engineer | Lists overdue or all running clocks, earliest deadline first, each with its `days_blocked` and `best_fix` |
| `GET /tasks/:id/clocks` | engineer | Shows the task's clock for each method |
| `GET /tasks/:id/fixes/:method` | engineer | Lists the bugs to fix together for each closed route, best first |
| `GET /tasks/:id/outages/:method` | engineer | Lists the clock's *outages*, or stretches with no main route, newest first |
| `GET /healthz` | anyone | Says that the server is up |

A list is in `items`. If its `next` isn't null, pass that as `?from=` for the following page. `?limit=` is 1 to 50. An error has an `error` code and a `message`. A write with an `idempotency-key` header is safe to retry.

### Editing a task

To edit a task, send its whole description again. A route may be `"only_for":[methods]`, and a task may have `"allowance":{"blocked_days":3,"detour_days":14}`. An allowance that's left out keeps its saved value.

New allowances apply to running clocks at once, but no edit moves a running deadline later. A deadline that a raise would put off is *held* until a release improves the status, and its clock shows `deadline_held`. So raising 7 and 30 to 14 and 60 leaves a blocked task due on day 7, and a release that opens a detour then makes it day 60.

These edits get 409, and change nothing:

| The edit would | Error | With `?confirm=true` |
|-|-|-|
| Improve a status, or remove a method whose clock is running | `clock_running` | It's still refused |
| Worsen the status of a method that the task already has | `would_worsen` | It's saved |
| *Drop* an unfixed bug, by taking one of its blocks off the task's routes | `would_drop_bugs` | It's saved |

### When a fix didn't work

Within 90 days of the release, a tester reports a new bug with the shipped bug's id in `failed_fix_of`, and those of its blocks that are still there. The clocks are then *recounted*, as if those blocks had never been lifted. A clock's list of outages shows where its days came from.

## Warnings

**For leads**
- A slip in a task's id makes a second task for good, with no confirmation. It runs its own clocks from the same bugs, and counts toward the limit of 500 tasks.
- Renaming a step or a method drops its bugs, since the service can't tell a rename from a replacement. Report them again under the new name. Until then, that step counts as working.
- Only a release can undo a confirmed edit that worsened a status.
- Cutting an allowance needs no confirmation, and can make a task overdue at once. Putting it back doesn't restore the deadline.

**For testers and engineers**
- Merge only true duplicates. The service can't tell whether two reports with the same blocks are one bug, and shipping the survivor counts as fixing both.
- A recount can't be undone, and the service can't tell a failed fix from one that worked and broke again. Report the latter as an ordinary bug.
- A failed fix for a step that no task has any longer is refused with `unknown_step`, so the days that it hid stay uncounted.

**For admins**
- Ask a person for their account's name before you give it a role. Anyone may take any free name, `e1i` looks like `eli`, and older accounts' names needn't be ASCII.
- `ADMIN_NAME` makes an admin only the first time that it has that name, so a restart doesn't restore one who was lowered.

**For whoever runs the server**
- Keep the machine's clock right, because even a brief error does lasting harm. A release that's recorded while it's 8 days behind turns 10 blocked days into 2. While it's a year ahead, a report puts its deadline off by a year, and a release turns 2 blocked days into 366.
- Back up the data before upgrading, since an older build may refuse it afterward. NOTES.md says how older data is treated.
- The server refuses a journal that's damaged, with one exception. If it's cut short after a crash, the server logs that, and starts without the missing writes.
- A recount replays the whole history, which is never trimmed. Other writes wait for it, and it may take up to 30 s. One took 2 s with 500 tasks of the largest size, after a thousand reports and releases that each changed every clock. Each task's own edits add to its recounts and lists of outages: 6,800 saves of the largest task added about 1 s.

## What's proved, and what's only tested

**These are proved of every request that saves anything,** including any that's added later:
- A task is blocked for a method exactly when no complete route remains, and open exactly when a main route does.
- A clock stops, or gets a milder status or a later deadline, only when a shipped fix reopens one of its own routes and improves its status.
- No request reduces the time blocked, and only a shipped fix unblocks a step.
- No task or report is removed, and no report loses a block. Only a lead or an admin adds one to an existing report.

**These are proved of the functions that the requests call:**
- Deadlines follow the table at the top of this page, with the clock's allowances and any hold, and time is counted exactly while a task is blocked.
- Saving a task gives each running clock the deadline of the new allowances, or keeps its own if that's sooner. An unconfirmed edit never worsens an existing method's status or drops a bug.
- Closing and merging reports change no clock.
- Every closed route has a fix, and if nothing changes first, shipping its bugs gives the status that was shown. That doesn't cover a fix of over 100 bugs, which takes several requests. No smaller set of bugs than the best fix improves the status.
- A bug's deadline is the earliest among the clocks that it keeps running.
- The outages in a clock's list never overlap, and one is running exactly when the clock is.

The proofs trust the machine's clock, and don't rule out a request that panics or runs out of time. They start from an empty store, so they don't cover data that another program saved. `stet prove --list-claims` prints every claim.

**Some rules are checked on every change,** which isn't saved if it breaks one. Only leads describe tasks and record releases, only testers and leads report bugs, and an admin is always left. A recount has to leave each status right and no milder, and the proofs above rely on that check.

**These are only tested:**
- That a recount gives back the right start, deadline and days, and that the right outages are listed. Tests compare these with a slow model, and compare a recount with a second copy of the data in which the fix never shipped.
- That each handler passes on what it was sent, and that its reply is right. That includes messages, `deadline_held`, the order and pages of lists, which descriptions are well formed, and which refusal comes first.
- That accounts and passwords work, and that strangers and newcomers learn nothing about tasks and bugs.
- That the service survives races, crashes and a bad disk, handles the largest data, and isn't slowed by bugs that are fixed, merged or in other tasks.

### Running the checks

`stet test` is the quick check. The full one takes about a quarter of an hour, and also runs the scripts in test/ on the built server:

    stet prove --thorough
    stet test --thorough --scripts

Neither runs the script in slow/, which reports failed fixes after 5,000 edits of the largest task. It needs a free port and an empty folder, and passes if it exits with 0:

    stet build
    PROGRAM=$PWD/tmp/main DATA=$(mktemp -d) PORT=8099 URL=http://127.0.0.1:8099 \
      stet run slow/many_route_edits.stet
