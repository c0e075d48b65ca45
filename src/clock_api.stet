// The HTTP routes that show how each task stands, and what to fix.
import error
import json { Json }
import server/http { Request }
import server/verbs { Verbs }
import ./access { Engineer }
import ./essential { Status, Task }
import ./fixes { Fix }
import ./names { Name, Title }
import ./outages { OutageView }
import ./pages { Page, PageQuery }
import ./state { database, State }

pub fn add_routes(edit router: http.Router<Text>) {
  router.read("GET /clocks", list_running)
  router.read("GET /overdue", list_overdue)
  router.read("GET /tasks/:id/clocks", list_for_task)
  router.read("GET /tasks/:id/fixes/:method", list_fixes)
  router.read("GET /tasks/:id/outages/:method", list_outages)
}

pub data ClockView {
  task: Name,
  title: Title,
  method: Name,
  status: Status,
  started_at: Moment?,
  deadline: Moment?,
  deadline_held: Bool,
  overdue: Bool,
  days_blocked: Int,
  best_fix: Fix?,
}

pub ClockView is Json { writes_null = true }

data Listing<T> { items: List<T> }
Listing<T: Json> is Json

pub fn view(state: State, id: Name, method: Name, now: Moment) -> ClockView {
  (task, clock) = (state.known_task(id), state.clock(id, method))
  ClockView {
    task: id,
    title: task.title,
    method,
    status: clock.status(),
    started_at: clock.started_at(),
    deadline: clock.deadline(),
    deadline_held: clock.is_due_sooner_than(task.allowance),
    overdue: clock.is_overdue(now),
    days_blocked: clock.days_blocked(now),
    best_fix: state.best_fix(id, task, method),
  }
}

fn list_running(_: Engineer, request: Request, query: PageQuery) -> Page<ClockView> {
  list_by_deadline(request, query, only_overdue: false)
}

fn list_overdue(_: Engineer, request: Request, query: PageQuery) -> Page<ClockView> {
  list_by_deadline(request, query, only_overdue: true)
}

fn list_by_deadline(request: Request, query: PageQuery, only_overdue: Bool) -> Page<ClockView> {
  now = Clock.now()
  database.read(request, state => page_by_deadline(state, query, only_overdue, now))
}

pub fn page_by_deadline(
  state: State,
  query: PageQuery,
  only_overdue: Bool,
  now: Moment,
) -> Page<ClockView> {
  running = state.clocks.all_by(it => it.deadline)
  rows = if only_overdue { running.before(now) } else { running }
  page = rows.page(query.from, query.limit, ((id, method), _) => view(state, id, method, now))
  Page { items: page.items, next: page.next }
}

fn list_for_task(_: Engineer, request: Request, id: Name) -> Listing<ClockView> {
  now = Clock.now()
  database.read(request, state => {
    task = error.found(state.tasks.get(id))
    Listing { items: task.methods.map(method => view(state, id, method, now)) }
  })
}

fn task_with_method(state: State, id: Name, method: Name) -> Task {
  task = error.found(state.tasks.get(id))
  if not task.methods.has(method) { fail error.not_found("The task doesn't list that method.") }
  task
}

fn list_fixes(_: Engineer, request: Request, id: Name, method: Name) -> Listing<Fix> {
  database.read(request, state => {
    Listing { items: state.fixes(task_with_method(state, id, method), method) }
  })
}

fn list_outages(
  _: Engineer,
  request: Request,
  id: Name,
  method: Name,
  query: PageQuery,
) -> Page<OutageView> {
  now = Clock.now()
  database.read(request, state => page_of_outages(state, id, method, query, now))
}

// The cursor is the change that began the last outage shown. As in the other lists, one that can't
// be read gets the first page.
pub fn page_of_outages(
  state: State,
  id: Name,
  method: Name,
  query: PageQuery,
  now: Moment,
) -> Page<OutageView> {
  _ = task_with_method(state, id, method)
  var left = state.outages(id, method, now)
  if query.from.to_int() is some(shown) { left.retain(outage => outage.started_by < shown) }
  Page {
    items: left.first_items(query.limit).map(outage => outage.view),
    next: if left.size > query.limit { "{left[query.limit - 1].started_by}" } else { none },
  }
}
