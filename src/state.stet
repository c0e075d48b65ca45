// The stored data, and the rules that it follows. Rows are kept in memory, and each change is
// synced to a log on disk before its response is sent.
import error
import server/saved_state { Tx }
import server/store
import ./access { Role }
import ./bugs {
  Block, BlockedSteps, Blocks, Bug, Closure, distinct_blocks, Merger, Reason, Shipment, Stage,
}
import ./clock { RepairClock }
import ./essential { Status, Task }
import ./fixes { Blocker, Fix, fixes_for }
import ./names { Name, Title }

const max_tasks = 500
const max_bugs_on_step = 100

data TaskIndexes { step: store.Index<Name> }

TaskIndexes is store.Indexes<Name, Task> {
  fn add_keys(edit self, _id: Name, task: Task) {
    for step in task.steps() { @step.add(step) }
  }
}

// `blocking` finds the bugs that block a step for a method.
data BugIndexes { blocking: store.Index<(Name, Name)> }

BugIndexes is store.Indexes<Name, Bug> {
  fn add_keys(edit self, _id: Name, bug: Bug) {
    if not bug.is_blocking() { return }
    for block in bug.blocks { @blocking.add((block.step, block.method)) }
  }
}

// `deadline` has just the clocks that are running.
pub data ClockIndexes { deadline: store.Index<Moment> }

ClockIndexes is store.Indexes<(Name, Name), RepairClock> {
  fn add_keys(edit self, _key: (Name, Name), clock: RepairClock) {
    if clock.deadline() is some(deadline) { @deadline.add(deadline) }
  }
}

// Other modules can only read the tables, so every edit goes through one of the methods below.
pub type State {
  pub readonly tasks: store.Table<Name, Task, store.InMemory, TaskIndexes> = store.Table(),
  pub readonly bugs: store.Table<Name, Bug, store.InMemory, BugIndexes> = store.Table(),

  // The key is a task and a method. A clock has no row until it first starts.
  pub readonly clocks: store.Table<(Name, Name), RepairClock, store.InMemory, ClockIndexes> =
    store.Table(),
}

pub State is store.Tables

pub const database = saved_state.Database<State>.new()

pub fn State.new() -> State { State {} }

// For an id that came from a clock or an index.
pub fn State.known_task(self, id: Name) -> Task { @tasks.get(id) else panic("a task was removed") }

pub fn State.clock(self, task_id: Name, method: Name) -> RepairClock {
  @clocks.get((task_id, method)) else RepairClock()
}

fn State.is_blocked(self, step: Name, method: Name) -> Bool {
  @bugs.count_by(it => it.blocking, (step, method)) > 0
}

// When many clocks are to be updated, one pass over the bugs is far quicker than asking the index
// about each step.
fn State.blocked_steps(self) -> BlockedSteps {
  var blocked = BlockedSteps()
  for row in @bugs.all() {
    bug = row.value()
    if bug.is_blocking() { blocked.add(bug.blocks) }
  }

  blocked
}

fn State.tasks_with_steps_of(self, blocks: [Block]) -> Set<Name> {
  var ids = Set<Name>()
  for step in Set.of(blocks.map(block => block.step)) {
    ids.extend(@tasks.all_with_key(it => it.step, step).keys())
  }

  ids
}

fn State.is_in_some_task(self, block: Block) -> Bool {
  steps = Set.of([block.step])
  for row in @tasks.all_with_key(it => it.step, block.step) {
    if row.value().uses_any(steps, block.method, with_detours: true) { return true }
  }

  false
}

pub fn State.fixes(self, task: Task, method: Name) -> List<Fix> {
  var blockers = List<Blocker>()
  for step in task.steps() {
    for row in @bugs.all_with_key(it => it.blocking, (step, method)) {
      blockers.push(Blocker { step, bug: row.key() })
    }
  }

  fixes_for(task, method, blockers)
}

// Returns the earliest deadline of the clocks that this bug helps to keep running.
pub fn State.deadline_of(self, bug: Bug) -> Moment? {
  if not bug.is_blocking() { return none }

  var own_blocks = BlockedSteps()
  own_blocks.add(bug.blocks)

  var earliest: Moment? = none
  for id in @tasks_with_steps_of(bug.blocks) {
    task = @known_task(id)
    for row in @clocks.all().under(id) {
      ((_, method), clock) = (row.key(), row.value())
      deadline = clock.deadline() else continue
      if earliest is some(found) and found <= deadline { continue }

      // While one detour works, reopening another wouldn't help.
      with_detours = clock.status() is :blocked
      if own_blocks.close_a_route(task, method, with_detours) { earliest = deadline }
    }
  }

  earliest
}

fn State.update_clocks_of(edit self, id: Name, blocked: BlockedSteps, now: Moment) {
  task = @known_task(id)
  for method in task.methods {
    (clock, status) = (@clock(id, method), blocked.status_of(task, method))
    if status != clock.status() {
      @clocks.put((id, method), clock.with_status(status, task.allowance, now))
    }
  }
}

// Call this once these blocks have been added or lifted.
fn State.update_clocks(edit self, blocks: [Block], now: Moment) {
  blocked = @blocked_steps()
  for id in @tasks_with_steps_of(blocks) { @update_clocks_of(id, blocked, now) }
}

// Adds a task, or replaces its description.
pub fn State.describe_task(edit self, id: Name, task: Task, now: Moment) {
  task.validate()
  if not @tasks.has(id) and @tasks.size() >= max_tasks {
    fail error.conflict("There are already {max_tasks} tasks.", code: "too_many_tasks")
  }

  blocked = @blocked_steps()
  if @would_ease_a_clock(id, task, blocked) {
    fail error.conflict(
      "That would reopen a route or drop a running clock, which only a release can do.",
      code: "clock_running",
    )
  }

  @tasks.put(id, task)
  @update_clocks_of(id, blocked, now)
}

fn State.would_ease_a_clock(self, id: Name, task: Task, blocked: BlockedSteps) -> Bool {
  for row in @clocks.all().under(id) {
    (_, method) = row.key()
    status = if task.methods.has(method) { blocked.status_of(task, method) } else { Status.open }
    if status.severity < row.value().status().severity { return true }
  }

  false
}

pub fn State.report_bug(edit self, id: Name, title: Title, blocks: Blocks, now: Moment) {
  if @bugs.has(id) {
    fail error.conflict("A bug already has that id.", code: "taken")
  }

  for block in blocks {
    // A misspelled step or method would otherwise start no clock, and nobody would notice.
    error.check(
      @is_in_some_task(block),
      "No task has that step for that method.",
      code: "unknown_step",
    )

    if @bugs.count_by(it => it.blocking, (block.step, block.method)) >= max_bugs_on_step {
      fail error.conflict(
        "{max_bugs_on_step} bugs already block that step. Merge some.",
        code: "too_many_bugs",
      )
    }
  }

  @bugs.insert(id, Bug { title, blocks: distinct_blocks(blocks), reported_at: now })
  @update_clocks(blocks, now)
}

pub fn State.close_bug(edit self, id: Name, reason: Reason) {
  claim identical(@clocks, old @clocks)

  _ = @unfixed_bug(id)
  @set_stage(id, :closed(Closure { reason }))
}

pub fn State.reopen_bug(edit self, id: Name) {
  claim identical(@clocks, old @clocks)

  _ = @unfixed_bug(id)
  @set_stage(id, :open)
}

// The surviving report takes on the duplicate's blocks, so the same steps stay blocked.
pub fn State.merge_bug(edit self, id: Name, into: Name) {
  claim identical(@clocks, old @clocks)

  error.check(id != into, "A bug can't be merged into itself.", code: "same_bug")
  (duplicate, survivor) = (@unfixed_bug(id), @unfixed_bug(into))
  blocks = distinct_blocks(survivor.blocks + duplicate.blocks)
  reported_at = min(survivor.reported_at, duplicate.reported_at)
  @bugs.put(into, Bug { ..survivor, blocks, reported_at })
  @set_stage(id, :merged(Merger { into }))
}

// Records that a release has shipped with fixes for these bugs.
pub fn State.ship(edit self, release: Name, bug_ids: [Name], now: Moment) {
  var lifted = Set<Block>()
  for id in bug_ids { lifted.extend(@unfixed_bug(id).blocks) }
  for id in bug_ids { @set_stage(id, :shipped(Shipment { release, at: now })) }
  @update_clocks(lifted.keys(), now)
}

// Fails unless there's such a bug, and it's still waiting for a fix of its own.
fn State.unfixed_bug(self, id: Name) -> Bug {
  bug = @bugs.get(id) else fail error.not_found("There's no such bug.")
  match bug.stage {
    :open | :closed(_) => bug
    :merged(_) =>
      fail error.conflict("Use the bug that this one was merged into.", code: "already_merged")
    :shipped(_) =>
      fail error.conflict("That bug's fix has already shipped.", code: "already_shipped")
  }
}

fn State.set_stage(edit self, id: Name, stage: Stage) {
  if not @bugs.update(id, bug => { bug.stage = stage }) { panic("a bug was removed") }
}

pub State is saved_state.Stored {
  keeps_members = true

  // This runs after every change, whichever route made it. If a rule is broken, nothing is saved.
  fn rules(before: State, after: State, edit tx: Tx) {
    State { tasks, bugs, clocks } = after  // A new table won't compile until it's listed here.

    tasks_stay = tasks.all_changes(before.tasks, (_, _, task) => task is not none)
    tx.guard_rule("a task is never removed", tasks_stay)

    is_lead = tx.role >= Role.lead.rank
    tx.guard_rule(
      "only a lead describes a task",
      is_lead or tasks.all_changes(before.tasks, (_, _, _) => false),
    )

    none_reported = bugs.all_changes(before.bugs, (_, earlier, _) => earlier is not none)
    tx.guard_rule(
      "only a tester or a lead reports a bug",
      none_reported or tx.role >= Role.tester.rank,
    )

    none_shipped = bugs.all_changes(
      before.bugs,
      (_, earlier, later) => is_shipped(earlier) or not is_shipped(later),
    )
    tx.guard_rule("only a lead records a release", none_shipped or is_lead)

    blocks_stay = bugs.all_changes(
      before.bugs,
      (_, earlier, later) => is_shipped(later) or after.keeps_blocks_of(earlier),
    )
    tx.guard_rule("only a shipped fix unblocks a step", blocks_stay)

    time_is_kept = clocks.all_changes(
      before.clocks,
      (_, earlier, later) => keeps_time_blocked(earlier, later, tx.now),
    )
    tx.guard_rule("time already blocked is never reduced", time_is_kept)

    none_eased =
      clocks.all_changes(before.clocks, (_, earlier, later) => not is_eased(earlier, later))
    tx.guard_rule("only a shipped fix eases a clock", none_eased or not none_shipped)
  }
}

fn is_shipped(bug: Bug?) -> Bool { bug?.stage is some(:shipped(_)) }

fn State.keeps_blocks_of(self, earlier: Bug?) -> Bool {
  bug = earlier else return true
  not bug.is_blocking() or bug.blocks.all(block => @is_blocked(block.step, block.method))
}

fn keeps_time_blocked(before: RepairClock?, after: RepairClock?, now: Moment) -> Bool {
  earlier = before else return true
  after is some(later) and later.time_blocked(now) >= earlier.time_blocked(now)
}

// Whether a running clock has stopped, or got a milder status or a later deadline.
fn is_eased(before: RepairClock?, after: RepairClock?) -> Bool {
  (earlier, later) = (before else RepairClock(), after else RepairClock())
  old_deadline = earlier.deadline() else return false
  new_deadline = later.deadline() else return true
  new_deadline > old_deadline or later.status().severity < earlier.status().severity
}
