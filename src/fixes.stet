// Which bugs have to be fixed together to reopen a route.
import json { Json }
import ./essential { Route, Status, Task }
import ./names { Name }

// A step, and one bug that blocks it for the method in question.
pub data Blocker { step: Name, bug: Name }

// Shipping all of `bugs` reopens `route`, and leaves the task with `status_after`.
pub data Fix is Json { route: Name, bugs: List<Name>, status_after: Status }

// Returns a fix for each closed route, best first: those that improve the task's status, then those
// with the fewest bugs, then those that leave the best status.
pub fn fixes_for(task: Task, method: Name, blockers: [Blocker]) -> List<Fix> {
  claim every fix in result {
    not fix.bugs.is_empty()
      and fix.status_after == status_once_fixed(fix.bugs, task, method, blockers)
      and any route in task.routes { fix.is_for(route, method, blockers) }
  }

  claim every route in task.routes {
    if route.serves(method) and not reopens([], route, method, blockers) {
      any fix in result { fix.is_for(route, method, blockers) }
    }
  }

  // No set of bugs at all, listed or not, improves the status and beats the first.
  claim every other: List<Name> { has_first_as_good_as(result, other, task, method, blockers) }

  status = task.status(method, steps_still_blocked(blockers, fixed: Set()))
  fixes = task.routes
    .filter(route => route.serves(method))
    .map(route => fix_for(task, route, method, blockers))
    .filter(fix => not fix.bugs.is_empty())
    .sorted_by(fix => (fix.status_after == status, fix.bugs.size, fix.status_after.severity))

  prove status == status_once_fixed([], task, method, blockers)
  prove every other: List<Name> { has_first_as_good_as(fixes, other, task, method, blockers) } by {
    the_first_is_best(fixes, other, task, method, blockers)
  }

  fixes
}

fn fix_for(task: Task, route: Route, method: Name, blockers: [Blocker]) -> Fix {
  claim if route.serves(method) { result.is_for(route, method, blockers) }
  claim result.status_after == status_once_fixed(result.bugs, task, method, blockers)

  fixed = bugs_on(route, blockers)
  status_after = task.status(method, steps_still_blocked(blockers, fixed))
  Fix { route: route.name, bugs: fixed.keys().sorted(), status_after }
}

fn bugs_on(route: Route, blockers: [Blocker]) -> Set<Name> {
  // Fixing these is enough, and none of them can be left out.
  claim every blocker in blockers {
    if route.steps.has(blocker.step) { result.has(blocker.bug) }
  }

  claim every bug in result {
    any blocker in blockers { blocker.bug == bug and route.steps.has(blocker.step) }
  }

  steps = Set.of(route.steps)
  var bugs = Set<Name>()
  for blocker in blockers {
    if steps.has(blocker.step) { _ = bugs.add(blocker.bug) }
  }

  bugs
}

fn steps_still_blocked(blockers: [Blocker], fixed: Set<Name>) -> Set<Name> {
  claim every step: Name {
    result.has(step)
      == any blocker in blockers { blocker.step == step and not fixed.has(blocker.bug) }
  }

  var steps = Set<Name>()
  for blocker in blockers {
    if not fixed.has(blocker.bug) { _ = steps.add(blocker.step) }
  }

  steps
}

// ## What the claims above mean

pub spec fn reopens(fixed: [Name], route: Route, method: Name, blockers: [Blocker]) -> Bool {
  route.serves(method) and every blocker in blockers {
    if route.steps.has(blocker.step) { fixed.has(blocker.bug) }
  }
}

pub spec fn status_once_fixed(
  fixed: [Name],
  task: Task,
  method: Name,
  blockers: [Blocker],
) -> Status {
  if any route in task.routes { not route.detour and reopens(fixed, route, method, blockers) } {
    :open
  } else if any route in task.routes { reopens(fixed, route, method, blockers) } {
    :detour
  } else {
    :blocked
  }
}

// Its bugs are enough to reopen the route, and none of them can be left out.
pub spec fn Fix.is_for(self, route: Route, method: Name, blockers: [Blocker]) -> Bool {
  @route == route.name
    and @bugs.all_distinct(bug => bug)
    and reopens(@bugs, route, method, blockers)
    and every bug in @bugs {
      any blocker in blockers { blocker.bug == bug and route.steps.has(blocker.step) }
    }
}

// It has fewer bugs, or has as many and leaves a status that's no worse.
pub spec fn Fix.is_as_good_as(self, bugs: [Name], status_after: Status) -> Bool {
  @bugs.size < bugs.size
    or (@bugs.size == bugs.size and @status_after.severity <= status_after.severity)
}

// If fixing `other` would improve the status, the first fix does too, and is at least as good.
pub spec fn has_first_as_good_as(
  fixes: [Fix],
  other: [Name],
  task: Task,
  method: Name,
  blockers: [Blocker],
) -> Bool {
  status = status_once_fixed([], task, method, blockers)
  would_be = status_once_fixed(other, task, method, blockers)
  would_be.severity >= status.severity
    or (fixes.first() is some(best)
      and best.status_after.severity < status.severity
      and best.is_as_good_as(other, would_be))
}

// Any bugs that improve the status include all those on some route, and that route has a fix.
proof fn the_first_is_best(
  fixes: [Fix],
  other: [Name],
  task: Task,
  method: Name,
  blockers: [Blocker],
) {
  spec status = status_once_fixed([], task, method, blockers)
  spec would_be = status_once_fixed(other, task, method, blockers)

  require every fix in fixes {
    fix.status_after == status_once_fixed(fix.bugs, task, method, blockers)
  }

  require every route in task.routes {
    if route.serves(method) and not reopens([], route, method, blockers) {
      any fix in fixes { fix.is_for(route, method, blockers) }
    }
  }

  require every fix in fixes {
    if fix.status_after != status {
      fixes[0].status_after != status and fixes[0].is_as_good_as(fix.bugs, fix.status_after)
    }
  }

  claim has_first_as_good_as(fixes, other, task, method, blockers)

  if would_be.severity < status.severity
      and task.routes.first_where(
        route => reopens(other, route, method, blockers)
          and (would_be is :detour or not route.detour)
      ) is some(route) {
    if fixes.first_where(fix => fix.is_for(route, method, blockers)) is some(fix) {
      pigeonhole(fix.bugs, bug => bug, other)
    }
  }
}
