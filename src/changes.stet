// Every edit of the State. Each one that can change a task's status updates its clocks too.
part of state

const max_tasks = 500
const max_bugs_on_step = 100

// Adds a task, or replaces its description.
pub fn State.describe_task(edit self, id: Name, task: Task, now: Moment) {
  task.validate()
  if not @tasks.has(id) and @tasks.size() >= max_tasks {
    fail error.conflict("There are already {max_tasks} tasks.", code: "too_many_tasks")
  }

  blocked = @blocked_steps()
  if @would_ease_a_clock(id, task, blocked) {
    fail error.conflict(
      "That would reopen a route or drop a running clock, which only a release can do.",
      code: "clock_running",
    )
  }

  @tasks.put(id, task)
  @update_clocks_of(id, blocked, now)
}

fn State.would_ease_a_clock(self, id: Name, task: Task, blocked: BlockedSteps) -> Bool {
  for row in @clocks.all().under(id) {
    (_, method) = row.key()
    status = if task.methods.has(method) { blocked.status_of(task, method) } else { Status.open }
    if status.severity < row.value().status().severity { return true }
  }

  false
}

pub fn State.report_bug(edit self, id: Name, title: Title, blocks: Blocks, now: Moment) {
  if @bugs.has(id) {
    fail error.conflict("A bug already has that id.", code: "taken")
  }

  for block in blocks {
    // A misspelled step or method would otherwise start no clock, and nobody would notice.
    error.check(
      @is_in_some_task(block),
      "No task has that step for that method.",
      code: "unknown_step",
    )

    if @bugs.count_by(it => it.blocking, (block.step, block.method)) >= max_bugs_on_step {
      fail error.conflict(
        "{max_bugs_on_step} bugs already block that step. Merge some.",
        code: "too_many_bugs",
      )
    }
  }

  @bugs.insert(id, Bug { title, blocks: distinct_blocks(blocks), reported_at: now })
  @update_clocks(blocks, now)
}

pub fn State.close_bug(edit self, id: Name, reason: Reason) {
  claim identical(@clocks, old @clocks)

  _ = @unfixed_bug(id)
  @set_stage(id, :closed(Closure { reason }))
}

pub fn State.reopen_bug(edit self, id: Name) {
  claim identical(@clocks, old @clocks)

  _ = @unfixed_bug(id)
  @set_stage(id, :open)
}

// The surviving report takes on the duplicate's blocks, so the same steps stay blocked.
pub fn State.merge_bug(edit self, id: Name, into: Name) {
  claim identical(@clocks, old @clocks)

  error.check(id != into, "A bug can't be merged into itself.", code: "same_bug")
  (duplicate, survivor) = (@unfixed_bug(id), @unfixed_bug(into))
  blocks = distinct_blocks(survivor.blocks + duplicate.blocks)
  reported_at = min(survivor.reported_at, duplicate.reported_at)
  @bugs.put(into, Bug { ..survivor, blocks, reported_at })
  @set_stage(id, :merged(Merger { into }))
}

// Records that a release has shipped with fixes for these bugs.
pub fn State.ship(edit self, release: Name, bug_ids: [Name], now: Moment) {
  var lifted = Set<Block>()
  for id in bug_ids { lifted.extend(@unfixed_bug(id).blocks) }
  for id in bug_ids { @set_stage(id, :shipped(Shipment { release, at: now })) }
  @update_clocks(lifted.keys(), now)
}

// Fails unless there's such a bug, and it's still waiting for a fix of its own.
fn State.unfixed_bug(self, id: Name) -> Bug {
  bug = @bugs.get(id) else fail error.not_found("There's no such bug.")
  match bug.stage {
    :open | :closed(_) => bug
    :merged(_) =>
      fail error.conflict("Use the bug that this one was merged into.", code: "already_merged")
    :shipped(_) =>
      fail error.conflict("That bug's fix has already shipped.", code: "already_shipped")
  }
}

fn State.set_stage(edit self, id: Name, stage: Stage) {
  if not @bugs.update(id, bug => { bug.stage = stage }) { panic("a bug was removed") }
}

fn State.update_clocks_of(edit self, id: Name, blocked: BlockedSteps, now: Moment) {
  task = @known_task(id)
  for method in task.methods {
    (clock, status) = (@clock(id, method), blocked.status_of(task, method))
    if status != clock.status() {
      @clocks.put((id, method), clock.with_status(status, task.allowance, now))
    }
  }
}

// Call this once these blocks have been added or lifted.
fn State.update_clocks(edit self, blocks: [Block], now: Moment) {
  blocked = @blocked_steps()
  for id in @tasks_with_steps_of(blocks) { @update_clocks_of(id, blocked, now) }
}
