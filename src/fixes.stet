// Which bugs have to be fixed together to reopen a route.
import json { Json }
import ./essential { Route, Status, Task }
import ./names { Name }

// A step, and one bug that blocks it for the method in question.
pub data Blocker { step: Name, bug: Name }

// Shipping all of `bugs` reopens `route`, and leaves the task with `status_after`.
pub data Fix is Json { route: Name, bugs: List<Name>, status_after: Status }

// Returns a fix for each closed route, best first: those that improve the task's status, then those
// with the fewest bugs, then those that leave the best status.
pub fn fixes_for(task: Task, method: Name, blockers: [Blocker]) -> List<Fix> {
  status = task.status(method, steps_still_blocked(blockers, fixed: Set()))
  task.routes
    .filter(route => route.serves(method))
    .map(route => fix_for(task, route, method, blockers))
    .filter(fix => not fix.bugs.is_empty())
    .sorted_by(fix => (fix.status_after == status, fix.bugs.size, fix.status_after.severity))
}

// Picks from what `fixes_for` returned. An open task has no best fix, even if a detour is closed.
pub fn best_fix(fixes: [Fix], status: Status) -> Fix? {
  fixes.first_where(fix => fix.status_after.severity < status.severity)
}

fn fix_for(task: Task, route: Route, method: Name, blockers: [Blocker]) -> Fix {
  fixed = bugs_on(route, blockers)
  status_after = task.status(method, steps_still_blocked(blockers, fixed))
  Fix { route: route.name, bugs: fixed.keys().sorted(), status_after }
}

fn bugs_on(route: Route, blockers: [Blocker]) -> Set<Name> {
  // Fixing these is enough, and none of them can be left out.
  claim every blocker in blockers {
    if route.steps.has(blocker.step) { result.has(blocker.bug) }
  }

  claim every bug in result {
    any blocker in blockers { blocker.bug == bug and route.steps.has(blocker.step) }
  }

  steps = Set.of(route.steps)
  var bugs = Set<Name>()
  for blocker in blockers {
    if steps.has(blocker.step) { _ = bugs.add(blocker.bug) }
  }

  bugs
}

fn steps_still_blocked(blockers: [Blocker], fixed: Set<Name>) -> Set<Name> {
  var steps = Set<Name>()
  for blocker in blockers {
    if not fixed.has(blocker.bug) { _ = steps.add(blocker.step) }
  }

  steps
}
