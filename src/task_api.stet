// The HTTP routes for essential tasks.
import error
import json { Json }
import server/http { Request, Response, SignedIn }
import server/verbs { Verbs }
import ./access { Engineer, Lead }
import ./essential { Task }
import ./names { Name, Title }
import ./pages { Page, PageQuery }
import ./state { database }

pub fn add_routes(edit router: http.Router<Text>) {
  // allow(mass-assignment): a Task is only what its lead wrote.
  router.write("PUT /tasks/:id", describe)
  router.read("GET /tasks", list)
  router.read("GET /tasks/:id", show)
}

fn describe(lead: Lead, request: Request, id: Name, task: Task) -> Response {
  database.write(request, lead.caller, (state, tx) => {
    is_new = not state.tasks.has(id)
    state.describe_task(id, task, tx.now)
    http.json_of(if is_new { 201 } else { 200 }, task)
  })
}

data TaskSummary is Json { id: Name, title: Title }

fn list(_: Engineer, request: Request, query: PageQuery) -> Page<TaskSummary> {
  database.read(request, state => {
    page = state.tasks.all()
      .page(query.from, query.limit, (id, task) => TaskSummary { id, title: task.title })
    Page { items: page.items, next: page.next }
  })
}

fn show(_: Engineer, id: Name) -> Task { error.found(database.state().tasks.get(id)) }
