// The stored data, and the rules that it follows. Rows are kept in memory, and each change is
// synced to a log on disk before its response is sent.
import error
import server/saved_state { Tx }
import server/store
import ./access { Role }
import ./essential { Task }
import ./names { Name }

const max_tasks = 500

// Other modules can only read the tables, so every edit goes through one of the methods below.
pub type State { pub readonly tasks: store.Table<Name, Task> = store.Table() }
pub State is store.Tables

pub const database = saved_state.Database<State>.new()

// Adds a task, or replaces its description.
pub fn State.describe_task(edit self, id: Name, task: Task) {
  task.validate()
  if not @tasks.has(id) and @tasks.size() >= max_tasks {
    fail error.conflict("There are already {max_tasks} tasks.", code: "too_many_tasks")
  }

  @tasks.put(id, task)
}

pub State is saved_state.Stored {
  keeps_members = true

  // This runs after every change, whichever route made it. If a rule is broken, nothing is saved.
  fn rules(before: State, after: State, edit tx: Tx) {
    State { tasks } = after  // A new table won't compile until it's listed here.

    tasks_stay = tasks.all_changes(before.tasks, (_, _, task) => task is not none)
    tx.guard_rule("a task is never removed", tasks_stay)

    is_lead = tx.role >= Role.lead.rank
    tx.guard_rule(
      "only a lead describes a task",
      is_lead or tasks.all_changes(before.tasks, (_, _, _) => false),
    )
  }
}
