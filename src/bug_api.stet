// The HTTP routes for bug reports.
import error
import json { Json }
import server/http { Request, Response }
import server/verbs { Verbs }
import ./access { Engineer, Tester }
import ./bugs { Blocks }
import ./names { Name, Title }
import ./state { database, State }

pub fn add_routes(edit router: http.Router<Text>) {
  router.write("POST /bugs", report)
  router.read("GET /bugs/:id", show)
}

data NewBug is Json { id: Name, title: Title, blocks: Blocks }

data BugView is Json { id: Name, title: Title, blocks: Blocks, reported_at: Moment }

fn view(state: State, id: Name) -> BugView {
  bug = error.found(state.bugs.get(id))
  BugView { id, title: bug.title, blocks: bug.blocks, reported_at: bug.reported_at }
}

fn report(tester: Tester, request: Request, new: NewBug) -> Response {
  database.write(request, tester.caller, (state, tx) => {
    state.report_bug(new.id, new.title, new.blocks, tx.now)
    http.json_of(201, view(state, new.id))
  })
}

fn show(_: Engineer, request: Request, id: Name) -> BugView {
  database.read(request, state => view(state, id))
}
