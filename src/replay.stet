// Runs a clock again through its history. Outages aren't saved, since one report or release can
// begin or end 8,000 of them, and a recount would have to rewrite every one.
import ./clock { RepairClock }
import ./essential { Status, Task }
import ./history { History, Hold, Span }
import ./names { Name }

// When one step was blocked for each method, oldest first and with no overlaps.
pub type BlockedSpans = Map<Name, List<Span>>

// What has been read from the history, so that the clocks of one request can share it. It has only
// steps that were blocked, and the times of changes of status, so other edits add nothing to it.
pub data Lookups {
  methods: List<Name>,                       // Only these methods' clocks can be replayed.
  blocked: Map<Name, BlockedSpans> = Map(),  // The key is a step.
  times: Map<Int, Moment> = Map(),
}

// A task as it was described during `span`. `steps` are those of its steps that have ever been
// blocked. There are at most 64, so a set of them is a u64 with a bit for each. That lets a recount
// work out millions of statuses.
pub type Description { task: read Task, span: Span, steps: List<Name>, route_bits: List<u64> }

pub fn Description.new(task: Task, span: Span, take steps: List<Name>) -> Description {
  var bits = Map<Name, u64>()
  for at, step in steps { bits[step] = bit(at) }

  route_bits = task.routes.map(route => {
    var taken: u64 = 0
    for step in route.steps {
      if bits.get(step) is some(own) { taken |= own }
    }

    taken
  })

  Description { task, span, steps, route_bits }
}

fn bit(at: Int) -> u64 { u64(1) << at }

fn Description.route_bits_for(self, method: Name, detour: Bool) -> List<u64> {
  var routes = List<u64>()
  for at, route in @task.routes {
    if route.detour == detour and route.serves(method) { routes.push(@route_bits[at]) }
  }

  routes
}

// Returns, for each change in the span, the steps that it blocked or unblocked. The first has all
// that were blocked by then.
fn Description.flips(self, method: Name, blocked: Map<Name, BlockedSpans>) -> List<u64> {
  Span { from, until } = @span
  var flips = List.filled(until - from, u64(0))
  for at, step in @steps {
    spans = blocked[step].get(method) else continue
    for span in spans[spans.partition_point(earlier => earlier.until <= from)..] {
      if span.from >= until { break }
      flips[max(span.from, from) - from] ^= bit(at)
      if span.until < until { flips[span.until - from] ^= bit(at) }
    }
  }

  flips
}

// Visits the number of each change that could have altered the method's status, with the status
// after it. The first is the edit that saved this description.
fn Description.visit_statuses(
  self,
  method: Name,
  blocked: Map<Name, BlockedSpans>,
  visit: fn(Int, Status),
) {
  main_routes = @route_bits_for(method, detour: false)
  detours = @route_bits_for(method, detour: true)
  is_listed = @task.methods.has(method)

  var steps: u64 = 0
  for at, flipped in @flips(method, blocked) {
    if at > 0 and flipped == 0 { continue }
    steps ^= flipped
    status: Status = if not is_listed or main_routes.any(route => (route & steps) == 0) {
      :open
    } else if detours.any(route => (route & steps) == 0) {
      :detour
    } else {
      :blocked
    }

    visit(@span.from + at, status)
  }
}

pub data EndedOutage { span: Span, started_at: Moment, days_blocked: Int }

pub data Replay {
  method: Name,
  clock: RepairClock,
  holds: List<Hold>,  // These are the earlier recounts' that it hasn't reached, newest first.
  ended: List<EndedOutage> = [],
  started_by: Int = 0,  // This is the change that began the latest outage.
}

// Takes the clock through each change that was made while the task had this description. The first
// is the edit, and as for a running clock, its allowances apply before its status does.
pub fn Replay.follow(edit self, description: Description, history: History, edit lookups: Lookups) {
  (allowance, span) = (description.task.allowance, description.span)
  @clock = @clock.with_allowance(allowance)
  description.visit_statuses(copy @method, lookups.blocked, (change, status) => {
    if status == @clock.status() { return }
    now = lookups.times.get_or_insert_by(change, () => history.change(change).at)
    @apply_holds_before(change)
    @track_outage(change, status, now)
    @clock = @clock.with_status(status, allowance, now, is_replayed_edit: change == span.from)
  })

  @apply_holds_before(span.until)
}

// Call this just before the clock gets a new status, which may begin or end an outage.
fn Replay.track_outage(edit self, change: Int, status: Status, now: Moment) {
  match @clock.started_at() {
    none => @started_by = change
    some(started_at) => if status is :open {
      span = Span { from: @started_by, until: change }
      @ended.push(EndedOutage { span, started_at, days_blocked: @clock.days_in_outage(now) })
    }
  }
}

fn Replay.apply_holds_before(edit self, change: Int) {
  while @holds.last() is some(hold) and hold.change < change {
    @clock = @clock.with_hold(hold.deadline)
    _ = @holds.pop()
  }
}
