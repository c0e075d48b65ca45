// What it means for the clocks, the fixes and the bugs' deadlines to be right. It's worked out from
// the rows alone, with none of the indexes or sets that the code uses, and it never runs.
part of state

type BugTable = store.Table<Name, Bug, store.InMemory, BugIndexes>
type ClockTable = store.Table<(Name, Name), RepairClock, store.InMemory, ClockIndexes>

// A report blocks its steps until its fix ships, or it's merged into another.
spec fn is_unfixed(bugs: BugTable, id: Name) -> Bool {
  bugs.row(id) is some(bug) and bug.stage is not (:shipped(_) | :merged(_))
}

spec fn bug_blocks(bugs: BugTable, id: Name, block: Block) -> Bool {
  is_unfixed(bugs, id) and bugs.row(id) is some(bug) and bug.blocks.has(block)
}

spec fn some_bug_blocks(bugs: BugTable, block: Block) -> Bool {
  any id: Name { bug_blocks(bugs, id, block) }
}

spec fn is_complete(bugs: BugTable, route: Route, method: Name) -> Bool {
  route.serves(method)
    and every step in route.steps { not some_bug_blocks(bugs, Block { step, method }) }
}

spec fn status_given(bugs: BugTable, task: Task, method: Name) -> Status {
  if any route in task.routes { not route.detour and is_complete(bugs, route, method) } {
    :open
  } else if any route in task.routes { is_complete(bugs, route, method) } {
    :detour
  } else {
    :blocked
  }
}

// No clock runs for a method that the task doesn't list.
spec fn State.true_status(self, id: Name, method: Name) -> Status {
  if @tasks.row(id) is some(task) and task.methods.has(method) {
    status_given(@bugs, task, method)
  } else {
    :open
  }
}

spec fn clock_in(clocks: ClockTable, id: Name, method: Name) -> RepairClock {
  clocks.row((id, method)) else RepairClock()
}

spec fn State.clocks_are_right(self) -> Bool {
  every id: Name {
    every method: Name {
      clock_in(@clocks, id, method).status() == @true_status(id, method)
    }
  }
}

pub proof fn clocks_start_right() { claim State {}.clocks_are_right() }

// Whether this clock is what a change at `now` should make of the one in `was`. It's left alone
// unless its status was wrong, and otherwise it's just what `with_status` returns.
spec fn State.is_updated(self, was: ClockTable, id: Name, method: Name, now: Moment) -> Bool {
  (earlier, status) = (clock_in(was, id, method), @true_status(id, method))
  if status == earlier.status() {
    @clocks.row((id, method)) == was.row((id, method))
  } else {
    @tasks.row(id) is some(task)
      and @clocks.row((id, method)) == earlier.with_status(status, task.allowance, now)
  }
}

spec fn State.all_updated(self, was: ClockTable, now: Moment) -> Bool {
  every id: Name {
    every method: Name { @is_updated(was, id, method, now) }
  }
}

// Whether the clocks are what saving this task at `now` should make of those in `was`. Its own get
// its allowance and then their status, and the rest are left alone.
spec fn State.is_after_saving(self, was: ClockTable, id: Name, now: Moment) -> Bool {
  @tasks.row(id) is some(task) and every other: Name {
    every method: Name {
      if other == id {
        clock_in(@clocks, id, method)
          == clock_in(was, id, method)
            .with_allowance(task.allowance)
            .with_status(@true_status(id, method), task.allowance, now)
      } else {
        @clocks.row((other, method)) == was.row((other, method))
      }
    }
  }
}

spec fn State.has_route_through(self, id: Name, block: Block) -> Bool {
  @tasks.row(id) is some(task) and block.is_on(task)
}

spec fn State.can_report(self, id: Name, blocks: [Block]) -> Bool {
  @bugs.row(id) is none and every block in blocks {
    (any task: Name { @has_route_through(task, block) })
      and @bugs.count_by(it => it.blocking, (block.step, block.method)) < 100
  }
}

spec fn State.can_have_failed(self, shipped: Name, blocks: [Block], now: Moment) -> Bool {
  @bugs.row(shipped) is some(bug)
    and bug.stage is :shipped(shipment)
    and now - shipment.at <= 24h * 90
    and @history.fixes.row(shipped) is some(fix)
    and every block in blocks { bug.blocks.has(block) and not fix.failed.has(block) }
}

spec fn has_new_failed_fix(bugs: BugTable, was: BugTable) -> Bool {
  any id: Name {
    was.row(id) is none and bugs.row(id)?.failed_fix_of is not none
  }
}

// Whether describing the task this way would give it a milder status than its clock has.
spec fn State.is_milder_with(self, id: Name, task: Task, method: Name) -> Bool {
  status = if task.methods.has(method) { status_given(@bugs, task, method) } else { Status.open }
  status.severity < clock_in(@clocks, id, method).status().severity
}

spec fn State.has_method(self, id: Name, method: Name) -> Bool {
  @tasks.row(id) is some(task) and task.methods.has(method)
}

// Whether it would give a method that the task already has a worse status than its clock has.
spec fn State.is_worse_with(self, id: Name, task: Task, method: Name) -> Bool {
  @has_method(id, method)
    and task.methods.has(method)
    and status_given(@bugs, task, method).severity > clock_in(@clocks, id, method).status().severity
}

// Whether it would take one of this unfixed bug's blocks off the task's routes.
spec fn State.is_dropped_with(self, id: Name, task: Task, bug: Name) -> Bool {
  any block: Block {
    bug_blocks(@bugs, bug, block) and @has_route_through(id, block) and not block.is_on(task)
  }
}

spec fn same_blocks(bugs: BugTable, was: BugTable) -> Bool {
  every block: Block { some_bug_blocks(bugs, block) == some_bug_blocks(was, block) }
}

spec fn has_only_new_stage(bugs: BugTable, was: BugTable, id: Name, stage: Stage) -> Bool {
  bugs.differs_only_at(was, id)
    and was.row(id) is some(bug)
    and bugs.row(id) == Bug { ..bug, stage }
}

// Whether a release has marked this bug as shipped if it was listed, and left it alone if it
// wasn't.
spec fn is_after_release(
  bugs: BugTable,
  was: BugTable,
  id: Name,
  is_listed: Bool,
  release: Name,
  at: Moment,
) -> Bool {
  if is_listed {
    is_unfixed(was, id)
      and was.row(id) is some(bug)
      and bugs.row(id) == Bug { ..bug, stage: :shipped(Shipment { release, at }) }
  } else {
    bugs.row(id) == was.row(id)
  }
}

// Whether this route was closed by a bug whose fix has since shipped, and is now complete.
spec fn is_reopened(bugs: BugTable, was: BugTable, route: Route, method: Name) -> Bool {
  is_complete(bugs, route, method) and any step in route.steps {
    any id: Name {
      bug_blocks(was, id, Block { step, method }) and bugs.row(id)?.stage is some(:shipped(_))
    }
  }
}

// Whether a clock has kept running, with a status that's no milder and a deadline that's no later.
spec fn is_no_easier(later: RepairClock, earlier: RepairClock) -> Bool {
  later.status().severity >= earlier.status().severity
    and if earlier.deadline() is some(was_due) { later.deadline() is some(due) and due <= was_due }
}

spec fn State.keeps_all_time(self, was: ClockTable, now: Moment) -> Bool {
  every id: Name {
    every method: Name {
      (was.row((id, method)) is none or @clocks.row((id, method)) is not none)
        and clock_in(@clocks, id, method).time_blocked(now)
          >= clock_in(was, id, method).time_blocked(now)
    }
  }
}

// A clock only stops or gets more time if its status improves, because a shipped fix has reopened
// one of its own task's routes for its own method.
spec fn State.eases_only_by_own_fix(self, before: State) -> Bool {
  every id: Name {
    every method: Name {
      is_no_easier(clock_in(@clocks, id, method), clock_in(before.clocks, id, method))
        or (@true_status(id, method).severity < before.true_status(id, method).severity
          and before.tasks.row(id) is some(task)
          and any route in task.routes { is_reopened(@bugs, before.bugs, route, method) })
    }
  }
}

// ## Fixes

spec fn is_complete_once_shipped(
  bugs: BugTable,
  fixed: [Name],
  route: Route,
  method: Name,
) -> Bool {
  route.serves(method) and every step in route.steps {
    every id: Name {
      if bug_blocks(bugs, id, Block { step, method }) { fixed.has(id) }
    }
  }
}

spec fn status_once_shipped(bugs: BugTable, fixed: [Name], task: Task, method: Name) -> Status {
  if any route in task.routes {
    not route.detour and is_complete_once_shipped(bugs, fixed, route, method)
  } {
    :open
  } else if any route in task.routes { is_complete_once_shipped(bugs, fixed, route, method) } {
    :detour
  } else {
    :blocked
  }
}

// Its bugs are enough to reopen the route, and each of them blocks one of its steps.
spec fn is_fix_for(bugs: BugTable, fix: Fix, route: Route, method: Name) -> Bool {
  fix.route == route.name
    and not fix.bugs.is_empty()
    and is_complete_once_shipped(bugs, fix.bugs, route, method)
    and every id in fix.bugs {
      any step in route.steps { bug_blocks(bugs, id, Block { step, method }) }
    }
}

// If shipping `other` would improve the status, so does `best`, and it's at least as good.
spec fn is_unbeaten_by(
  bugs: BugTable,
  best: Fix?,
  other: [Name],
  task: Task,
  method: Name,
) -> Bool {
  (status, would_be) =
    (status_given(bugs, task, method), status_once_shipped(bugs, other, task, method))
  would_be.severity >= status.severity
    or (best is some(fix)
      and fix.status_after.severity < status.severity
      and fix.is_as_good_as(other, would_be))
}

// ## Bugs' deadlines

// This clock's deadline, if the bug is on a route whose reopening would improve its status.
spec fn State.deadline_for(self, bug: Bug, id: Name, method: Name) -> Moment? {
  (task, clock) = (try @tasks.row(id), clock_in(@clocks, id, method))
  is_in_the_way = bug.stage is not (:shipped(_) | :merged(_))
    and task.methods.has(method)
    and any route in task.routes {
      route.serves(method)
        and (clock.status() is :blocked or not route.detour)
        and any step in route.steps { bug.blocks.has(Block { step, method }) }
    }

  if is_in_the_way { clock.deadline() } else { none }
}

spec fn is_no_later(deadline: Moment?, other: Moment?) -> Bool {
  if other is some(due) { deadline is some(own) and own <= due } else { true }
}
