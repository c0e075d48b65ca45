// The HTTP routes for essential tasks.
import error
import server/http { Request, Response, SignedIn }
import server/verbs { Verbs }
import ./access { Engineer, Lead }
import ./essential { Task }
import ./names { Name }
import ./state { database }

pub fn add_routes(edit router: http.Router<Text>) {
  // allow(mass-assignment): a Task is only what its lead wrote.
  router.write("PUT /tasks/:id", describe)
  router.read("GET /tasks/:id", show)
}

fn describe(lead: Lead, request: Request, id: Name, task: Task) -> Response {
  database.write(request, lead.caller, (state, tx) => {
    is_new = not state.tasks.has(id)
    state.describe_task(id, task, tx.now)
    http.json_of(if is_new { 201 } else { 200 }, task)
  })
}

fn show(_: Engineer, id: Name) -> Task { error.found(database.state().tasks.get(id)) }
