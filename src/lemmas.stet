// The terms and lemmas that only the proofs need. validity.stet says what's being proved.
part of state

spec fn has_blocks_of(blocked: BlockSet, bugs: BugTable, task: Task) -> Bool {
  every route in task.routes {
    every block: Block {
      if route.steps.has(block.step) { blocked.has(block) == some_bug_blocks(bugs, block) }
    }
  }
}

proof fn status_of_is_true(blocked: BlockSet, bugs: BugTable, task: Task, method: Name) {
  require has_blocks_of(blocked, bugs, task)

  claim blocked.status_of(task, method) == status_given(bugs, task, method)
}

spec fn State.has_task_with(self, id: Name, step: Name) -> Bool {
  @tasks.row(id) is some(task) and any route in task.routes { route.steps.has(step) }
}

spec fn State.is_right_apart_from(self, blocks: [Block]) -> Bool {
  every id: Name {
    every method: Name {
      clock_in(@clocks, id, method).status() == @true_status(id, method)
        or (@has_method(id, method) and any block in blocks { @has_task_with(id, block.step) })
    }
  }
}

// Adding or lifting some blocks makes no difference to a task that has none of their steps.
proof fn other_tasks_stay_right(before: State, after: State, blocks: [Block]) {
  require identical(after.tasks, before.tasks), identical(after.clocks, before.clocks)
  require every block: Block {
    blocks.has(block) or some_bug_blocks(after.bugs, block) == some_bug_blocks(before.bugs, block)
  }

  claim if before.clocks_are_right() { after.is_right_apart_from(blocks) }
}

spec fn State.eases_none(self, was: ClockTable) -> Bool {
  every id: Name {
    every method: Name {
      is_no_easier(clock_in(@clocks, id, method), clock_in(was, id, method))
    }
  }
}

spec fn State.has_clocks_only_for_tasks(self) -> Bool {
  every id: Name {
    every method: Name {
      @tasks.row(id) is not none or clock_in(@clocks, id, method).status() is :open
    }
  }
}

spec fn State.keeps_clocks_apart_from(self, was: ClockTable, id: Name) -> Bool {
  every other: Name {
    every method: Name {
      other == id or @clocks.row((other, method)) == was.row((other, method))
    }
  }
}

spec fn State.has_applied(
  self,
  was: ClockTable,
  id: Name,
  methods: [Name],
  allowance: Allowance,
) -> Bool {
  every other: Name {
    every method: Name {
      if other == id and methods.has(method) and was.row((other, method)) is some(clock) {
        @clocks.row((other, method)) == clock.with_allowance(allowance)
      } else {
        @clocks.row((other, method)) == was.row((other, method))
      }
    }
  }
}

// Reporting a bug can't make a task look better than it did.
proof fn more_blocks_never_help(before: State, after: State) {
  require identical(after.tasks, before.tasks)
  require every block: Block {
    if some_bug_blocks(before.bugs, block) { some_bug_blocks(after.bugs, block) }
  }

  claim every id: Name {
    every method: Name {
      after.true_status(id, method).severity >= before.true_status(id, method).severity
    }
  }
}

spec fn are_blockers_of(blockers: [Blocker], bugs: BugTable, task: Task, method: Name) -> Bool {
  (every blocker in blockers {
    bug_blocks(bugs, blocker.bug, Block { step: blocker.step, method })
  })
    and every route in task.routes {
      every step in route.steps {
        every bug: Name {
          if bug_blocks(bugs, bug, Block { step, method }) { blockers.has(Blocker { step, bug }) }
        }
      }
    }
}

proof fn blockers_stand_for_bugs(blockers: [Blocker], bugs: BugTable, task: Task, method: Name) {
  require are_blockers_of(blockers, bugs, task, method)

  claim every fixed: List<Name> {
    every route in task.routes {
      reopens(fixed, route, method, blockers)
        == is_complete_once_shipped(bugs, fixed, route, method)
    }
  }

  claim every route in task.routes {
    reopens([], route, method, blockers) == is_complete(bugs, route, method)
  }

  claim every fixed: List<Name> {
    status_once_fixed(fixed, task, method, blockers)
      == status_once_shipped(bugs, fixed, task, method)
  }

  claim status_once_fixed([], task, method, blockers) == status_given(bugs, task, method)
}

proof fn shipping_gives_what_was_shown(bugs: BugTable, was: BugTable, fixed: [Name]) {
  require every id: Name {
    every block: Block {
      bug_blocks(bugs, id, block) == (bug_blocks(was, id, block) and not fixed.has(id))
    }
  }

  claim every task: Task {
    every method: Name {
      status_given(bugs, task, method) == status_once_shipped(was, fixed, task, method)
    }
  }
}
