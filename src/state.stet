// The stored data, and what can be asked of it. Rows are kept in memory, and each change is
// synced to a log on disk before its response is sent.
part edits, changes, recount, past, guards, validity, lemmas

import error
import server/saved_state { Tx }
import server/store
import ./access { Role }
import ./bugs {
  Block, Blocks, BlockSet, Bug, Closure, distinct_blocks, Merger, Reason, Shipment, Stage,
}
import ./clock { RepairClock }
import ./essential { Allowance, Route, Status, Task, TaskDraft }
import ./fixes { Blocker, Fix, fixes_for, reopens, status_once_fixed }
import ./history { History, ShippedFix }
import ./names { Name, Title }
import ./outages { list_outages, ListedOutage }
import ./replay { BlockedSpans, Description, Lookups, Replay }
import ./warning { Warning }

data TaskIndexes { step: store.Index<Name> }

TaskIndexes is store.Indexes<Name, Task> {
  fn add_keys(edit self, _id: Name, task: Task) {
    claim every step: Name {
      @step.has(step)
        == ((old @step).has(step) or any route in task.routes { route.steps.has(step) })
    }

    for step in task.steps() { @step.add(step) }
  }
}

// `blocking` finds the bugs that block a step for a method, and `step` those that do for any.
data BugIndexes { blocking: store.Index<(Name, Name)>, step: store.Index<Name> }

BugIndexes is store.Indexes<Name, Bug> {
  fn add_keys(edit self, _id: Name, bug: Bug) {
    claim every block: Block {
      @blocking.has((block.step, block.method))
        == ((old @blocking).has((block.step, block.method))
          or (bug.is_blocking() and bug.blocks.has(block)))
    }

    claim every step: Name {
      @step.has(step)
        == ((old @step).has(step)
          or (bug.is_blocking() and any block in bug.blocks { block.step == step }))
    }

    if not bug.is_blocking() { return }
    for block in bug.blocks {
      @blocking.add((block.step, block.method))
      @step.add(block.step)
    }
  }
}

// `deadline` has just the clocks that are running.
pub data ClockIndexes { deadline: store.Index<Moment> }

ClockIndexes is store.Indexes<(Name, Name), RepairClock> {
  fn add_keys(edit self, _key: (Name, Name), clock: RepairClock) {
    if clock.deadline() is some(deadline) { @deadline.add(deadline) }
  }
}

// Other modules can only read the tables. All the methods that change them are in edits.stet,
// changes.stet and recount.stet.
pub type State {
  pub readonly tasks: store.Table<Name, Task, store.InMemory, TaskIndexes> = store.Table(),
  pub readonly bugs: store.Table<Name, Bug, store.InMemory, BugIndexes> = store.Table(),

  // The key is a task and a method. A clock has no row until it first starts.
  pub readonly clocks: store.Table<(Name, Name), RepairClock, store.InMemory, ClockIndexes> =
    store.Table(),

  history: History = History(),
}

pub State is store.Tables

pub const database = saved_state.Database<State>.new()

pub fn State.new() -> State { State {} }

// For an id that came from a clock or an index.
pub fn State.known_task(self, id: Name) -> Task { @tasks.get(id) else panic("a task was removed") }

pub fn State.clock(self, task_id: Name, method: Name) -> RepairClock {
  claim result == clock_in(@clocks, task_id, method)

  @clocks.get((task_id, method)) else RepairClock()
}

fn State.is_blocked(self, step: Name, method: Name) -> Bool {
  claim result == some_bug_blocks(@bugs, Block { step, method })

  @bugs.count_by(it => it.blocking, (step, method)) > 0
}

fn State.unblocked_among(self, blocks: [Block]) -> List<Block> {
  blocks.filter(block => not @is_blocked(block.step, block.method))
}

// It reads just the unfixed bugs on these steps, once each. For many clocks, that's far quicker
// than asking `is_blocked` about each step and method.
fn State.blocked_among(self, steps: Set<Name>) -> BlockSet {
  claim every block: Block {
    if steps.has(block.step) { result.has(block) == some_bug_blocks(@bugs, block) }
  }

  var blocked = BlockSet()
  ids = @bugs_on(steps)
  for id in ids {
    invariant every block: Block {
      blocked.has(block)
        == any done in ids { not _rest.has(done) and bug_blocks(@bugs, done, block) }
    }

    bug = @bugs.get(id) else panic("a bug was removed")
    blocked.add(bug.blocks)
  }

  blocked
}

fn State.bugs_on(self, steps: Set<Name>) -> Set<Name> {
  claim every id in result { is_unfixed(@bugs, id) }
  claim every id: Name {
    every block: Block {
      if steps.has(block.step) and bug_blocks(@bugs, id, block) { result.has(id) }
    }
  }

  var ids = Set<Name>()
  for step in steps {
    invariant every id: Name {
      every block: Block {
        if steps.has(block.step) and not _rest.has(block.step) and bug_blocks(@bugs, id, block) {
          ids.has(id)
        }
      }
    }

    ids.extend(@bugs.all_with_key(it => it.step, step).keys())
  }

  ids
}

fn State.bugs_with_any(self, blocks: [Block]) -> Set<Name> {
  claim every id: Name {
    result.has(id) == any block in blocks { bug_blocks(@bugs, id, block) }
  }

  var ids = Set<Name>()
  for at, block in blocks {
    invariant every id: Name {
      ids.has(id) == any done in blocks[..at] { bug_blocks(@bugs, id, done) }
    }

    ids.extend(@bugs.all_with_key(it => it.blocking, (block.step, block.method)).keys())
  }

  ids
}

fn State.steps_of(self, task_ids: Set<Name>) -> Set<Name> {
  claim every id in task_ids {
    every step: Name {
      if @has_task_with(id, step) { result.has(step) }
    }
  }

  var steps = Set<Name>()
  for id in task_ids {
    steps.add_all(@tasks.read(id, task => task.steps()) else panic("a task was removed"))
  }

  steps
}

fn State.tasks_with_steps_of(self, blocks: [Block]) -> Set<Name> {
  claim every id in result { @tasks.row(id) is not none }
  claim every id: Name {
    every block in blocks {
      if @has_task_with(id, block.step) { result.has(id) }
    }
  }

  var ids = Set<Name>()
  steps = Set.of(blocks.map(block => block.step))
  for step in steps {
    invariant every id in ids { @tasks.row(id) is not none }
    invariant every id: Name {
      every done in steps {
        if not _rest.has(done) and @has_task_with(id, done) { ids.has(id) }
      }
    }

    ids.extend(@tasks.all_with_key(it => it.step, step).keys())
  }

  ids
}

// Returns those of the blocks that no task has a route through.
fn State.blocks_on_no_task(self, blocks: [Block]) -> BlockSet {
  claim every block in blocks {
    result.has(block) == every id: Name { not @has_route_through(id, block) }
  }

  var unknown = BlockSet()
  unknown.add(blocks)
  ids = @tasks_with_steps_of(blocks)
  for id in ids {
    invariant every block in blocks {
      unknown.has(block)
        == every done in ids { _rest.has(done) or not @has_route_through(done, block) }
    }

    if unknown.is_empty() { break }
    unknown.remove_those_on(@known_task(id))
  }

  unknown
}

pub fn State.fixes(self, task: Task, method: Name) -> List<Fix> {
  claim every fix in result {
    fix.status_after == status_once_shipped(@bugs, fix.bugs, task, method)
      and any route in task.routes { is_fix_for(@bugs, fix, route, method) }
  }

  claim every route in task.routes {
    if route.serves(method) and not is_complete(@bugs, route, method) {
      any fix in result { is_fix_for(@bugs, fix, route, method) }
    }
  }

  claim every other: List<Name> { is_unbeaten_by(@bugs, result.first(), other, task, method) }

  blockers = @blockers(task, method)
  proof blockers_stand_for_bugs(blockers, @bugs, task, method)
  found = fixes_for(task, method, blockers)
  prove every fix in found {
    every route in task.routes {
      if fix.is_for(route, method, blockers) { is_fix_for(@bugs, fix, route, method) }
    }
  }

  found
}

// An open task has none, even if a detour is closed.
pub fn State.best_fix(self, id: Name, task: Task, method: Name) -> Fix? {
  spec is_right = @clocks_are_right() and @tasks.row(id) == task and task.methods.has(method)
  claim if is_right {
    every other: List<Name> { is_unbeaten_by(@bugs, result, other, task, method) }
  }

  claim if is_right and result is some(best) {
    best.status_after == status_once_shipped(@bugs, best.bugs, task, method)
      and best.status_after.severity < @true_status(id, method).severity
      and any route in task.routes { is_fix_for(@bugs, best, route, method) }
  }

  status = @clock(id, method).status()
  @fixes(task, method).first_where(fix => fix.status_after.severity < status.severity)
}

fn State.blockers(self, task: Task, method: Name) -> List<Blocker> {
  claim are_blockers_of(result, @bugs, task, method)

  var blockers = List<Blocker>()
  steps = task.steps()
  for step in steps {
    invariant every blocker: Blocker {
      blockers.has(blocker)
        == (steps.has(blocker.step)
          and not _rest.has(blocker.step)
          and bug_blocks(@bugs, blocker.bug, Block { step: blocker.step, method }))
    }

    spec earlier = blockers
    for row in @bugs.all_with_key(it => it.blocking, (step, method)) {
      invariant every blocker: Blocker {
        blockers.has(blocker)
          == (earlier.has(blocker)
            or (blocker.step == step
              and bug_blocks(@bugs, blocker.bug, Block { step, method })
              and _rest.rows_left().get(blocker.bug) is none))
      }

      blockers.push(Blocker { step, bug: row.key() })
    }
  }

  blockers
}

// Returns the earliest deadline of the clocks that this bug helps to keep running.
pub fn State.deadline_of(self, bug: Bug) -> Moment? {
  claim every id: Name {
    every method: Name { is_no_later(result, @deadline_for(bug, id, method)) }
  }

  claim result is none or any id: Name {
    any method: Name { result == @deadline_for(bug, id, method) }
  }

  if not bug.is_blocking() { return none }

  var own_blocks = BlockSet()
  own_blocks.add(bug.blocks)

  var earliest: Moment? = none
  ids = @tasks_with_steps_of(bug.blocks)
  for id in ids {
    invariant every done in ids {
      _rest.has(done)
        or every method: Name { is_no_later(earliest, @deadline_for(bug, done, method)) }
    }

    // It is also a real clock's deadline, and not just an early one.
    invariant earliest is none or any other: Name {
      any method: Name { earliest == @deadline_for(bug, other, method) }
    }

    spec so_far = earliest
    for row in @clocks.all().under(id) {
      invariant is_no_later(earliest, so_far)
      invariant every method: Name {
        _rest.rows_left().get((id, method)) is not none
          or is_no_later(earliest, @deadline_for(bug, id, method))
      }

      invariant earliest == so_far
        or any method: Name { earliest == @deadline_for(bug, id, method) }

      ((_, method), clock) = (row.key(), row.value())
      deadline = clock.deadline() else continue
      if earliest is some(found) and found <= deadline { continue }

      // While one detour works, reopening another wouldn't help.
      with_detours = clock.status() is :blocked
      is_in_the_way = @tasks.read(id, task => own_blocks.has_any_on(task, method, with_detours))
        else panic("a task was removed")
      if is_in_the_way { earliest = deadline }
    }
  }

  earliest
}
