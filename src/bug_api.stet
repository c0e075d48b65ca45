// The HTTP routes for bug reports, and for the releases that fix them.
import error
import json { Json }
import server/http { Request, Response }
import server/verbs { Verbs }
import ./access { Engineer, Lead, Tester }
import ./bugs { Blocks, Reason, Stage }
import ./names { Name, Title }
import ./pages { Page, PageQuery }
import ./state { database, State }

pub fn add_routes(edit router: http.Router<Text>) {
  router.read("GET /bugs", list)
  router.read("GET /bugs/:id", show)

  // A recount takes longer as the history grows, so it may use all of a request's time.
  router.with(http.Options { cpu: 30s }, group => group.write("POST /bugs", report))

  // One bug can touch every clock, which at the largest sizes may take longer than a change
  // usually gets.
  router.with(http.Options { cpu: 5s }, group => {
    group.write("POST /bugs/:id/close", close)
    group.write("POST /bugs/:id/reopen", reopen)
    group.write("POST /bugs/:id/merge", merge)
    group.write("POST /releases/:id/fixes", ship)
  })
}

data NewBug is Json { id: Name, title: Title, blocks: Blocks, failed_fix_of: Name? }
data Closing is Json { reason: Reason }
data Merging is Json { into: Name }

type BugIds = List<Name> where 1 <= it.size <= 100, "must list 1 to 100 bugs"
data ShippedFixes is Json { bugs: BugIds }

data BugView {
  id: Name,
  title: Title,
  blocks: Blocks,
  reported_at: Moment,
  stage: Stage,
  failed_fix_of: Name?,
  deadline: Moment?,
}

BugView is Json { writes_null = true }

fn view(state: State, id: Name) -> BugView {
  bug = error.found(state.bugs.get(id))
  BugView {
    id,
    title: bug.title,
    blocks: bug.blocks,
    reported_at: bug.reported_at,
    stage: bug.stage,
    failed_fix_of: bug.failed_fix_of,
    deadline: state.deadline_of(bug),
  }
}

fn report(tester: Tester, request: Request, new: NewBug) -> Response {
  database.write(request, tester.caller, (state, tx) => {
    match new.failed_fix_of {
      none => state.report_bug(new.id, new.title, new.blocks, tx.now)
      some(shipped) => state.report_failed_fix(new.id, new.title, new.blocks, shipped, tx.now)
    }

    http.json_of(201, view(state, new.id))
  })
}

fn list(_: Engineer, request: Request, query: PageQuery) -> Page<BugView> {
  database.read(request, state => {
    page = state.bugs.all().page(query.from, query.limit, (id, _) => view(state, id))
    Page { items: page.items, next: page.next }
  })
}

fn show(_: Engineer, request: Request, id: Name) -> BugView {
  database.read(request, state => view(state, id))
}

fn close(engineer: Engineer, request: Request, id: Name, closing: Closing) -> Response {
  database.write(request, engineer.caller, (state, _) => {
    state.close_bug(id, closing.reason)
    http.json_of(200, view(state, id))
  })
}

fn reopen(engineer: Engineer, request: Request, id: Name) -> Response {
  database.write(request, engineer.caller, (state, _) => {
    state.reopen_bug(id)
    http.json_of(200, view(state, id))
  })
}

// Responds with the report that survives.
fn merge(engineer: Engineer, request: Request, id: Name, merging: Merging) -> Response {
  database.write(request, engineer.caller, (state, tx) => {
    state.merge_bug(id, merging.into, access.role_with_rank(tx.role))
    http.json_of(200, view(state, merging.into))
  })
}

fn ship(lead: Lead, request: Request, id: Name, fixes: ShippedFixes) -> Response {
  database.write(request, lead.caller, (state, tx) => {
    state.ship(id, fixes.bugs, tx.now)
    http.empty(204)
  })
}
