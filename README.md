# Blocked Task Repair Clocks

An HTTP service that sets deadlines for accessibility bugs by whether people can still finish essential tasks.

A task has alternative *routes*, each a list of steps, and some routes are *detours*. A bug blocks steps for an access *method*, such as a screen reader. Each task has a clock for each of its methods:

| Status | What remains | Deadline |
|-|-|-|
| `open` | A complete main route | None |
| `detour` | Only a complete detour | 30 days after the last main route closed |
| `blocked` | No complete route | After 7 days blocked, or those 30 days if that's sooner |

Only a fix that ships in a release stops a clock. Closing or merging a report doesn't. NOTES.md has the finer rules.

## Run it

    stet build
    ADMIN_NAME=ada ADMIN_PASSWORD='a long password' tmp/main

It listens on `HOST` and `PORT` (127.0.0.1:8080), and keeps its data in the folder `DATA` (./data). In another shell, let two minor bugs block a task together, and ship a fix for one:

    TOKEN=$(curl -s 127.0.0.1:8080/login --json '{"name":"ada","password":"a long password"}' |
      sed 's/.*"token":"\([^"]*\)".*/\1/')
    api() { url=127.0.0.1:8080$1; shift; curl -s -H "Authorization: Bearer $TOKEN" "$url" "$@"; echo; }

    api /tasks/wifi -X PUT --json '{"title":"Join a wireless network","methods":["screen-reader"],"routes":[
      {"name":"by-menu","steps":["network-menu","enter-password"]},
      {"name":"by-settings","steps":["network-settings","enter-password"],"detour":true}]}'
    api /bugs --json '{"id":"b1","title":"The menu has no label","blocks":[{"step":"network-menu","method":"screen-reader"}]}'
    api /bugs --json '{"id":"b2","title":"The list traps focus","blocks":[{"step":"network-settings","method":"screen-reader"}]}'
    api /clocks                              # blocked, and due in 7 days
    api /tasks/wifi/fixes/screen-reader      # b1 would open it, and b2 would give a detour
    api /releases/27.1/fixes --json '{"bugs":["b2"]}'
    api /clocks                              # on a detour, and due in 30 days

## The API

Each role can do all that the ones before it can: `newcomer`, `engineer`, `tester`, `lead`, `admin`. Anyone may sign up, and is a newcomer who sees nothing until an admin gives them a role.

| Request | Role | What it does |
|-|-|-|
| `POST /join`, `POST /login` | anyone | Takes `name` and `password`, and returns a `token`. `POST /logout` ends it |
| `GET /people`, `PUT /people/:name/role` | admin | Lists people, or sets a `role` |
| `PUT /tasks/:id` | lead | Describes a task, as above. A route may be `"only_for":[methods]`, and a task may have `"allowance":{"blocked_days":3,"detour_days":14}` |
| `GET /tasks`, `GET /tasks/:id` | engineer | Lists tasks, or shows one |
| `POST /bugs` | tester | Reports a bug, as above |
| `GET /bugs`, `GET /bugs/:id` | engineer | Shows each bug's `stage` and `deadline` |
| `POST /bugs/:id/close` | engineer | Takes a `reason`: `fixed`, `wont_fix`, `cannot_reproduce` or `invalid`. `POST /bugs/:id/reopen` undoes it |
| `POST /bugs/:id/merge` | engineer | Merges it `into` another bug, and returns that one |
| `POST /releases/:id/fixes` | lead | Records that a release has shipped fixes for these `bugs` |
| `GET /overdue`, `GET /clocks` | engineer | Lists overdue or all running clocks, earliest deadline first, each with its `days_blocked` and `best_fix` |
| `GET /tasks/:id/clocks` | engineer | Shows the task's clock for each method |
| `GET /tasks/:id/fixes/:method` | engineer | Lists the bugs to fix together for each closed route, best first |
| `GET /healthz` | anyone | Says that the server is up |

A list is in `items`. If its `next` isn't null, pass that as `?from=` for the following page. `?limit=` is 1 to 50. An error has an `error` code and a `message`. A write with an `idempotency-key` header is safe to retry.

## How it's checked

**Proved:**
- Given the blocked steps, a task is blocked exactly when no complete route remains for the method, and open exactly when a main route does. More blocked steps never improve it.
- A clock starts with the short deadline if the task is blocked, and the long one on a detour. Going between the two restarts neither, and getting worse never moves a deadline later.
- A change of status neither loses nor adds blocked time. As long as the machine's clock goes forward, time is counted exactly while a task is blocked, and a clock is overdue exactly when it's past the long allowance, or blocked and past the short one.
- Closing, reopening or merging a report leaves every clock as it was.
- Given which bugs block which steps, the bugs worked out for a route are all those on it, and no others.

**Checked on every change, which isn't saved otherwise:** blocked time never goes down; a step is unblocked, or a clock eased, only in a change that ships a fix; only leads describe tasks and record releases; engineers don't report bugs.

**Only tested:** finding the blocked steps and the clocks that a change affects, turning blocked time into days, the list of fixes and each bug's deadline, all against a day-by-day model; the order of fixes, the overdue list, the JSON, who may read, races and crashes. test/largest.stet runs the built server with 500 tasks of the largest size.
