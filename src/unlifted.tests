// Compares a recount with a second State, in which the failed fix never shipped. That one's clock
// just runs, so this needs no rule for what a recount does with an edit.
import random
import ./bugs { Block, Blocks }
import ./essential { Allowance, Route, Task }
import ./names { Name }
import ./samples { on_day }
import ./state { State }

const steps: List<Name> = ["menu", "settings", "spare"]

// Each step is a route of its own, and the first is the main one.
fn task_with(allowance: Allowance) -> Task {
  routes = steps.map(step => Route { name: step, steps: [step], detour: step != steps[0] })
  Task { title: "A task", methods: ["reader"], routes, allowance }
}

fn blocking(step: Name) -> Blocks { [Block { step, method: "reader" }] }

// `latest` has each step's last bug. A copy goes on to have the same events, one a day.
type World { state: State, rng: random.Rng, day: Int = 0, latest: Map<Name, Name> = Map() }

fn World.any_step(edit self) -> Name { steps[@rng.below(steps.size)] }

fn World.live(edit self, days: Int, with_failed_fixes: Bool) {
  for _ in 0..days {
    @day += 1
    (now, step, id) = (on_day(@day), @any_step(), Name("b{@day}"))
    if @rng.below(4) == 0 {
      blocked_days = 1 + @rng.below(15)
      allowance = Allowance { blocked_days, detour_days: blocked_days + 1 + @rng.below(15) }
      @state.describe_task("wifi", task_with(allowance), now)
      continue
    }

    last = @latest.get(step)
    if last is some(bug) and @state.bugs.get(bug)?.stage is some(:open) {
      @state.ship("r1", [bug], now)
      continue
    }

    if last is some(bug) and with_failed_fixes and @rng.below(2) == 0 {
      @state.report_failed_fix(id, "A bug", blocking(step), bug, now)
    } else {
      @state.report_bug(id, "A bug", blocking(step), now)
    }

    @latest[step] = id
  }
}

test "a recount gives the deadline of blocks that were never lifted, or a sooner one that it had" {
  var lifted = World { state: State(), rng: random.new(each(0..500)) }
  lifted.state.describe_task("wifi", task_with(Allowance {}), on_day(0))
  lifted.live(lifted.rng.below(25), with_failed_fixes: true)
  (blocks, days) = (blocking(lifted.any_step()), lifted.rng.below(15))
  lifted.state.report_bug("a", "A bug", blocks, on_day(lifted.day))

  var unlifted = copy lifted
  lifted.state.ship("r1", ["a"], on_day(lifted.day))
  lifted.live(days, with_failed_fixes: false)
  unlifted.live(days, with_failed_fixes: false)

  (now, had) = (on_day(lifted.day), lifted.state.clock("wifi", "reader"))
  lifted.state.report_failed_fix("again", "A bug", blocks, "a", now)
  (recounted, wanted) =
    (lifted.state.clock("wifi", "reader"), unlifted.state.clock("wifi", "reader"))
  expect recounted.deadline() == [had, wanted].filter_map(clock => clock.deadline()).min()
  expect recounted.started_at() == wanted.started_at()
  expect recounted.time_blocked(now) == wanted.time_blocked(now)
  expect recounted.days_in_outage(now) == wanted.days_in_outage(now)
}
