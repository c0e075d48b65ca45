// What the tasks, the blocked steps and the clocks used to be, so that a clock can be replayed.
//
// Changes are numbered from 1, since times can tie or go back. Number 0 stands for whatever was
// saved before the history was kept, so older data needs no rows here.
import server/store
import ./bugs { Block }
import ./clock { RepairClock }
import ./essential { Task }
import ./names { Name }

// An edit, a report or a release.
pub data Change { at: Moment, release: Name? = none }

// Something held from one change until another, and not after that one.
pub data Span { from: Int, until: Int }

// `failed` has the blocks that it was reported not to have lifted. They can't be read from those
// reports, which may gain others by a merge.
pub data ShippedFix { change: Int, failed: List<Block> = [] }

pub data Hold { change: Int, deadline: Moment }

pub type History {
  changes: store.Table<Int, Change> = store.Table(),

  // The key is a shipped bug.
  pub readonly fixes: store.Table<Name, ShippedFix> = store.Table(),

  // The key is a task and the change that replaced this description, which is none for a new task.
  past_tasks: store.Table<(Name, Int), Replaced> = store.Table(),

  // The key is a step and a method that are blocked now, and the row is the change since when.
  blocked_since: store.Table<(Name, Name), Int> = store.Table(),

  // The same for those that were unblocked, and the key ends with the release's change.
  past_blocks: store.Table<(Name, Name, Int), Int> = store.Table(),

  // The key is a task and a method. A clock has no row until it first changes.
  clocks: store.Table<(Name, Name), ClockPast> = store.Table(),

  // The key is a task, a method and a failed fix's report, whose recount held this deadline.
  holds: store.Table<(Name, Name, Int), Moment> = store.Table(),
}

pub History is store.Tables { may edit }

data Replaced { task: Task? }

// `first` is the clock as it was when the history began. Saved rows have this record around it,
// which once had a second field, so a bare RepairClock couldn't read them.
data ClockPast { first: RepairClock }
ClockPast is store.Row { removed = ["began_under"] }

pub fn History.new() -> History { History {} }

fn History.next_number(self) -> Int { @changes.size() + 1 }

pub fn History.change(self, number: Int) -> Change {
  @changes.get(number) else panic("that change wasn't recorded")
}

fn History.add(edit self, change: Change) -> Int {
  number = @next_number()
  @changes.insert(number, change)
  number
}

pub fn History.record_edit(edit self, id: Name, replaced: Task?, now: Moment) {
  number = @add(Change { at: now })
  @past_tasks.insert((id, number), Replaced { task: replaced })
}

pub fn History.record_report(edit self, newly_blocked: [Block], now: Moment) {
  number = @add(Change { at: now })
  for block in newly_blocked { @blocked_since.put((block.step, block.method), number) }
}

pub fn History.record_release(
  edit self,
  release: Name,
  bug_ids: [Name],
  unblocked: [Block],
  now: Moment,
) {
  number = @add(Change { at: now, release })
  for id in bug_ids { @fixes.put(id, ShippedFix { change: number }) }
  for block in unblocked {
    @past_blocks.insert((block.step, block.method, number), @start_of(block))
    @blocked_since.remove((block.step, block.method))
  }
}

// Backdates these blocks to the release. Call it once their report has been recorded.
pub fn History.record_failed_fix(edit self, shipped: Name, blocks: [Block]) {
  fix = @fixes.get(shipped) else panic("that fix wasn't recorded")
  @fixes.put(shipped, ShippedFix { ..fix, failed: fix.failed + blocks })
  for block in blocks {
    @blocked_since.put((block.step, block.method), min(@start_of(block), fix.change))
  }
}

// Call this with a clock that's about to change.
pub fn History.record_clock(edit self, id: Name, method: Name, clock: RepairClock) {
  if not @clocks.has((id, method)) { @clocks.insert((id, method), ClockPast { first: clock }) }
}

// Call this if the recount for the latest report keeps a clock's sooner deadline. No later replay
// could work that out, since it came from a past that the recount has replaced.
pub fn History.record_hold(edit self, id: Name, method: Name, deadline: Moment) {
  @holds.put((id, method, @changes.size()), deadline)
}

// Returns them newest first.
pub fn History.holds_of(self, id: Name, method: Name) -> List<Hold> {
  @holds.all()
    .under((id, method))
    .reversed()
    .map(row => Hold { change: row.key().2, deadline: row.value() })
}

// It's none if the clock hasn't changed since the history began.
pub fn History.first_clock(self, id: Name, method: Name) -> RepairClock? {
  @clocks.get((id, method))?.first
}

// For a step that's blocked now.
fn History.start_of(self, block: Block) -> Int {
  @blocked_since.get((block.step, block.method)) else 0
}

// Whether a release has unblocked this step for any method.
pub fn History.has_lifted(self, step: Name) -> Bool { @past_blocks.count_under(step) > 0 }

// Returns when this step was blocked, oldest first and with no overlaps. `is_blocked` says whether
// it is now.
pub fn History.spans_of(self, block: Block, is_blocked: Bool) -> List<Span> {
  var spans = List<Span>()
  for row in @past_blocks.all().under((block.step, block.method)) {
    add_span(edit spans, Span { from: row.value(), until: row.key().2 })
  }

  if is_blocked {
    add_span(edit spans, Span { from: @start_of(block), until: @next_number() })
  }

  spans
}

// A span that was backdated takes in the earlier ones that it reaches.
fn add_span(edit spans: List<Span>, take span: Span) {
  while spans.last() is some(earlier) and earlier.until >= span.from {
    span.from = min(span.from, earlier.from)
    _ = spans.pop()
  }

  spans.push(span)
}

// Visits each description that a task has had, and when, oldest first. There may be far too many
// for a request to hold them all.
pub fn History.visit_descriptions(self, id: Name, current: Task, visit: fn(Task, Span)) {
  var from = 0
  for row in @past_tasks.all().under(id) {
    (_, until) = row.key()
    row.read(replaced => {
      if replaced.task is some(task) { visit(task, Span { from, until }) }
    })

    from = until
  }

  visit(current, Span { from, until: @next_number() })
}
