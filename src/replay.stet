// Runs a clock again through its history. Outages aren't saved, since one report or release can
// begin or end 8,000 of them, and a recount would have to rewrite every one.
import ./clock { RepairClock }
import ./essential { Status, Task }
import ./history { Change, Span }
import ./names { Name }

// When each step was blocked for one method, oldest first and with no overlaps.
pub type BlockedSpans = Map<Name, List<Span>>

// A task as it was described during `span`. A task has at most 64 steps, so a set of them is a u64
// with a bit for each of `steps`. That lets a recount work out millions of statuses.
pub type Description {
  pub readonly task: Task,
  pub readonly span: Span,
  pub readonly steps: List<Name>,
  route_bits: List<u64>,
}

pub fn Description.new(take task: Task, span: Span) -> Description {
  steps = task.steps().keys()
  var bits = Map<Name, u64>()
  for at, step in steps { bits[step] = bit(at) }

  route_bits = task.routes.map(route => {
    var taken: u64 = 0
    for step in route.steps { taken |= bits[step] }
    taken
  })

  Description { task, span, steps, route_bits }
}

fn bit(at: Int) -> u64 { u64(1) << at }

fn Description.routes_for(self, method: Name, detour: Bool) -> List<u64> {
  var routes = List<u64>()
  for at, route in @task.routes {
    if route.detour == detour and route.serves(method) { routes.push(@route_bits[at]) }
  }

  routes
}

// Returns, for each change in the span, the steps that it blocked or unblocked. The first has all
// that were blocked by then.
fn Description.flips(self, blocked: BlockedSpans) -> List<u64> {
  Span { from, until } = @span
  var flips = List.filled(until - from, u64(0))
  for at, step in @steps {
    spans = blocked[step]
    for span in spans[spans.partition_point(earlier => earlier.until <= from)..] {
      if span.from >= until { break }
      flips[max(span.from, from) - from] ^= bit(at)
      if span.until < until { flips[span.until - from] ^= bit(at) }
    }
  }

  flips
}

pub data EndedOutage { span: Span, started_at: Moment, days_blocked: Int }

pub data Replay {
  clock: RepairClock,
  ended: List<EndedOutage> = [],
  started_by: Int = 0,  // This is the change that began the latest outage.
}

// Takes the clock through each change that was made while the task had this description.
pub fn Replay.follow(
  edit self,
  description: Description,
  method: Name,
  blocked: BlockedSpans,
  changes: [Change],
) {
  (main_routes, detours) =
    (description.routes_for(method, detour: false), description.routes_for(method, detour: true))
  is_listed = description.task.methods.has(method)
  var steps: u64 = 0
  for at, flipped in description.flips(blocked) {
    if at > 0 and flipped == 0 { continue }
    steps ^= flipped
    status: Status = if not is_listed or main_routes.any(route => (route & steps) == 0) {
      :open
    } else if detours.any(route => (route & steps) == 0) {
      :detour
    } else {
      :blocked
    }

    if status == @clock.status() { continue }

    number = description.span.from + at
    now = changes[number - 1].at
    match @clock.started_at() {
      none => @started_by = number
      some(started_at) => if status is :open {
        span = Span { from: @started_by, until: number }
        @ended.push(EndedOutage { span, started_at, days_blocked: @clock.days_in_outage(now) })
      }
    }

    @clock = @clock.with_status(status, description.task.allowance, now)
  }
}

// Returns the clock with the smallest allowances that its task has had during the running outage.
// That takes in those of every outage that it has absorbed, so it's due no later than any of them.
pub fn Replay.with_smallest_allowances(self, descriptions: [Description]) -> RepairClock {
  var clock = @clock
  for description in descriptions {
    if description.span.until > @started_by { clock = clock.limited_to(description.task.allowance) }
  }

  clock
}
