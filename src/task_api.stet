// The HTTP routes for essential tasks.
import error
import json { Json }
import server/http { Request, Response }
import server/verbs { Verbs }
import ./access { Engineer, Lead }
import ./essential { Task, TaskDraft }
import ./names { Name, Title }
import ./pages { Page, PageQuery }
import ./state { database }
import ./warning

pub fn add_routes(edit router: http.Router<Text>) {
  router.with_errors(show_warning, group => group.write("PUT /tasks/:id", describe))
  router.read("GET /tasks", list)
  router.read("GET /tasks/:id", show)
}

data EditQuery is http.Query { confirm: Bool = false }

fn describe(
  lead: Lead,
  request: Request,
  id: Name,
  query: EditQuery,
  draft: TaskDraft,
) -> Response {
  database.write(request, lead.caller, (state, tx) => {
    is_new = not state.tasks.has(id)
    task = state.save_draft(id, draft, tx.now, is_confirmed: query.confirm)
    http.json_of(if is_new { 201 } else { 200 }, task)
  })
}

// The server's usual reply would leave out a warning's message.
fn show_warning(_: Request, failure: error.Error) -> Response {
  message = warning.message_in(failure) else fail failure
  http.json(
    failure.status,
    json.object().put("error", failure.client_code()).put("message", message).finish(),
  )
}

data TaskSummary is Json { id: Name, title: Title }

fn list(_: Engineer, request: Request, query: PageQuery) -> Page<TaskSummary> {
  database.read(request, state => {
    page = state.tasks.all()
      .page(query.from, query.limit, (id, task) => TaskSummary { id, title: task.title })
    Page { items: page.items, next: page.next }
  })
}

fn show(_: Engineer, id: Name) -> Task { error.found(database.state().tasks.get(id)) }
