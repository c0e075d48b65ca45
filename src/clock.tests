import ./samples { on_day }

// Returns the clock of a task that got each status on the given day.
fn clock_after(changes: [(Int, Status)]) -> RepairClock {
  var clock = RepairClock()
  for (number, status) in changes {
    clock = clock.with_status(status, Allowance {}, on_day(number))
  }

  clock
}

test "no route gets the short deadline, and a detour the long one" {
  expect clock_after([]).deadline() is none
  expect clock_after([(1, :blocked)]).deadline() == on_day(8)
  expect clock_after([(1, :detour)]).deadline() == on_day(31)
}

test "losing the detour shortens the deadline, and never extends it" {
  expect clock_after([(0, :detour), (3, :blocked)]).deadline() == on_day(10)
  expect clock_after([(0, :detour), (28, :blocked)]).deadline() == on_day(30)
}

test "a detour that comes and goes gives back none of the short deadline" {
  clock = clock_after([(0, :blocked), (5, :detour), (10, :blocked)])
  expect clock.deadline() == on_day(12)
  expect clock.days_blocked(on_day(11)) == 6
}

test "a new outage has a new deadline, and adds to the days blocked" {
  clock = clock_after([(0, :blocked), (9, :open), (20, :blocked)])
  expect clock.started_at() == on_day(20) and clock.deadline() == on_day(27)
  expect clock.days_blocked(on_day(21)) == 10
  expect clock.days_blocked(on_day(21) - 1ms) == 9
}

test "a task is overdue just after its deadline" {
  clock = clock_after([(0, :blocked)])
  expect not clock.is_overdue(on_day(7))
  expect clock.is_overdue(on_day(7) + 1ms) and clock.is_overdue(on_day(3_000_000))
}

test "setting the machine's clock back takes away no days that were saved" {
  clock = clock_after([(10, :blocked), (14, :detour), (15, :blocked), (2, :open)])
  expect clock.days_blocked(on_day(2)) == 4
}

// ## Holds

const raised = Allowance { blocked_days: 14, detour_days: 60 }

test "a raised allowance puts off a deadline only once a route reopens" {
  held = clock_after([(0, :blocked)]).with_allowance(raised)
  expect held.deadline() == on_day(7) and held.is_overdue(on_day(8))
  expect held.with_allowance(raised) == held

  on_detour = held.with_status(:detour, raised, on_day(2))
  expect on_detour.deadline() == on_day(60)
  expect on_detour.with_status(:blocked, raised, on_day(5)).deadline() == on_day(17)
}

test "losing the detour gives a raised short allowance, as far as the held deadline" {
  held = clock_after([(0, :detour)]).with_allowance(raised)
  expect held.deadline() == on_day(30)
  expect held.with_status(:blocked, raised, on_day(5)).deadline() == on_day(19)
  expect held.with_status(:blocked, raised, on_day(25)).deadline() == on_day(30)
}

test "another edit can't undo a cut, and can cut further" {
  cut = clock_after([(0, :blocked)]).with_allowance(Allowance { blocked_days: 3, detour_days: 60 })
  restored = cut.with_allowance(Allowance {})
  expect cut.deadline() == on_day(3) and restored.deadline() == on_day(3)
  expect restored.with_allowance(Allowance { blocked_days: 2 }).deadline() == on_day(2)
}

test "a hold outlasts a cut and a replayed edit, and ends at a release" {
  restored = clock_after([(0, :blocked)]).with_allowance(raised).with_allowance(Allowance {})
  (is_replayed_edit, due) = each((true, 7), (false, 30))
  on_detour = restored.with_status(:detour, Allowance {}, on_day(2), is_replayed_edit)
  expect on_detour.deadline() == on_day(due)
}
