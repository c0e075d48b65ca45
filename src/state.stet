// The stored data, and the rules that it follows. Rows are kept in memory, and each change is
// synced to a log on disk before its response is sent.
import error
import server/saved_state { Tx }
import server/store
import ./access { Role }
import ./bugs { Block, Blocks, Bug, distinct_blocks }
import ./essential { Task }
import ./names { Name, Title }

const max_tasks = 500
const max_bugs_on_step = 100

// `needing` finds the tasks in which a method has a route through a step.
data TaskIndexes { needing: store.Index<(Name, Name)> }

TaskIndexes is store.Indexes<Name, Task> {
  fn add_keys(edit self, _id: Name, task: Task) {
    for method in task.methods {
      for step in task.steps_for(method) { @needing.add((step, method)) }
    }
  }
}

// `blocking` finds the bugs that block a step for a method.
data BugIndexes { blocking: store.Index<(Name, Name)> }

BugIndexes is store.Indexes<Name, Bug> {
  fn add_keys(edit self, _id: Name, bug: Bug) {
    for block in bug.blocks { @blocking.add((block.step, block.method)) }
  }
}

// Other modules can only read the tables, so every edit goes through one of the methods below.
pub type State {
  pub readonly tasks: store.Table<Name, Task, store.InMemory, TaskIndexes> = store.Table(),
  pub readonly bugs: store.Table<Name, Bug, store.InMemory, BugIndexes> = store.Table(),
}

pub State is store.Tables

pub const database = saved_state.Database<State>.new()

// Adds a task, or replaces its description.
pub fn State.describe_task(edit self, id: Name, task: Task) {
  task.validate()
  if not @tasks.has(id) and @tasks.size() >= max_tasks {
    fail error.conflict("There are already {max_tasks} tasks.", code: "too_many_tasks")
  }

  @tasks.put(id, task)
}

pub fn State.report_bug(edit self, id: Name, title: Title, blocks: Blocks, now: Moment) {
  if @bugs.has(id) {
    fail error.conflict("A bug already has that id.", code: "taken")
  }

  for block in blocks {
    // A misspelled step or method would otherwise start no clock, and nobody would notice.
    error.check(
      @tasks.count_by(it => it.needing, (block.step, block.method)) > 0,
      "No task has that step for that method.",
      code: "unknown_step",
    )

    if @bugs.count_by(it => it.blocking, (block.step, block.method)) >= max_bugs_on_step {
      fail error.conflict(
        "{max_bugs_on_step} bugs already block that step. Merge some.",
        code: "too_many_bugs",
      )
    }
  }

  @bugs.insert(id, Bug { title, blocks: distinct_blocks(blocks), reported_at: now })
}

pub State is saved_state.Stored {
  keeps_members = true

  // This runs after every change, whichever route made it. If a rule is broken, nothing is saved.
  fn rules(before: State, after: State, edit tx: Tx) {
    State { tasks, bugs } = after  // A new table won't compile until it's listed here.

    tasks_stay = tasks.all_changes(before.tasks, (_, _, task) => task is not none)
    tx.guard_rule("a task is never removed", tasks_stay)

    is_lead = tx.role >= Role.lead.rank
    tx.guard_rule(
      "only a lead describes a task",
      is_lead or tasks.all_changes(before.tasks, (_, _, _) => false),
    )

    none_reported = bugs.all_changes(before.bugs, (_, earlier, _) => earlier is not none)
    tx.guard_rule(
      "only a tester or a lead reports a bug",
      none_reported or tx.role >= Role.tester.rank,
    )
  }
}
