// A bug report, and the steps that it blocks.
import error
import json { Json }
import ./essential { Route, Status, Task }
import ./names { Name, Title }

const max_blocks = 200

// One step that can't be done by one access method.
pub data Block is Json { step: Name, method: Name }

pub type Blocks = List<Block> where 1 <= it.size <= max_blocks, "must have 1 to 200 blocks"

pub type Reason = fixed | wont_fix | cannot_reproduce | invalid

pub data Closure { reason: Reason }
pub data Merger { into: Name }
pub data Shipment { release: Name, at: Moment }

pub type Stage = open | closed(Closure) | merged(Merger) | shipped(Shipment)
pub Stage is Json { tag = :member("type") }

pub data Bug {
  title: Title,
  blocks: Blocks,
  reported_at: Moment,
  stage: Stage = :open,
  failed_fix_of: Name? = none,  // This is the shipped bug whose fix the reporter found not to work.
}

// Closing a report changes nothing on anyone's computer, so the bug still blocks. A merged report's
// blocks belong to the one that it was merged into.
pub fn Bug.is_blocking(self) -> Bool { @stage is :open | :closed(_) }

pub fn Bug.has_blocks(self, blocks: [Block]) -> Bool {
  own = Set.of(@blocks)
  blocks.all(block => own.has(block))
}

// Returns each of the blocks once, and fails if that's too many for one report.
pub fn distinct_blocks(blocks: [Block]) -> Blocks {
  require not blocks.is_empty()
  claim if blocks.size <= max_blocks { succeeds }
  claim if succeeds {
    every block: Block { result.has(block) == blocks.has(block) }
  }

  Blocks.of(Set.of(blocks).keys())
    else fail error.conflict("A bug has at most {max_blocks} blocks.", code: "too_many_blocks")
}

// Whether the block's method has a route through its step. That's how claims say it, and code finds
// it out from `Task.routes_for`.
pub spec fn Block.is_on(self, task: Task) -> Bool {
  task.methods.has(@method)
    and any route in task.routes { route.serves(@method) and route.steps.has(@step) }
}

// A set of blocks, arranged by method, for comparing them with a task's routes.
pub type BlockSet { by_method: Map<Name, Set<Name>> = Map() }

pub fn BlockSet.new() -> BlockSet { BlockSet {} }

// Returns every block that a bug could put on one of the task's routes.
pub fn BlockSet.all_on(task: Task) -> BlockSet {
  claim every block: Block { result.has(block) == block.is_on(task) }

  var blocks = BlockSet()
  for at, method in task.methods {
    invariant every block: Block {
      blocks.has(block) == (task.methods[..at].has(block.method) and block.is_on(task))
    }

    blocks.by_method[method] = steps_of(task.routes_for(method))
  }

  blocks
}

fn steps_of(routes: [read Route]) -> Set<Name> {
  claim every step: Name {
    result.has(step) == any route in routes { route.steps.has(step) }
  }

  var steps = Set<Name>()
  for route in routes { steps.extend(route.steps) }
  steps
}

pub fn BlockSet.has(self, block: Block) -> Bool {
  @by_method.get(block.method) is some(steps) and steps.has(block.step)
}

pub fn BlockSet.is_empty(self) -> Bool { @by_method.all((_, steps) => steps.is_empty()) }

pub fn BlockSet.list(self) -> List<Block> {
  claim every block: Block { result.has(block) == @has(block) }

  @by_method.keys()
    .flat_map(method => @by_method[method].keys().map(step => Block { step, method }))
}

pub fn BlockSet.add(edit self, blocks: [Block]) {
  claim every block: Block { @has(block) == ((old self).has(block) or blocks.has(block)) }

  for block in blocks {
    _ = @by_method.get_or_insert(block.method, Set()).add(block.step)
  }
}

pub fn BlockSet.remove_those_on(edit self, task: Task) {
  claim every block: Block {
    @has(block) == ((old self).has(block) and not block.is_on(task))
  }

  for at, method in task.methods {
    invariant every block: Block {
      @has(block)
        == ((old self).has(block)
          and not (task.methods[..at].has(block.method) and block.is_on(task)))
    }

    edit steps = @by_method.get(method) else continue
    if not steps.is_empty() { remove_steps(edit steps, task.routes_for(method)) }
  }
}

fn remove_steps(edit steps: Set<Name>, routes: [read Route]) {
  claim every step: Name {
    steps.has(step) == ((old steps).has(step) and not any route in routes { route.steps.has(step) })
  }

  for route in routes {
    if steps.is_empty() { continue }
    for step in route.steps { _ = steps.swap_remove(step) }
  }
}

pub fn BlockSet.has_any_on(self, task: Task, method: Name, with_detours: Bool) -> Bool {
  claim result
    == (task.methods.has(method) and any route in task.routes {
      route.serves(method)
        and (with_detours or not route.detour)
        and any step in route.steps { @has(Block { step, method }) }
    })

  steps = @by_method.get(method) else return false
  task.routes_for(method).any(route => {
    (with_detours or not route.detour) and route.steps.any(step => steps.has(step))
  })
}

pub spec fn BlockSet.leaves_complete(self, route: Route, method: Name) -> Bool {
  route.serves(method) and every step in route.steps { not @has(Block { step, method }) }
}

// Returns the task's status for this method, if these are all that's blocked.
pub fn BlockSet.status_of(self, task: Task, method: Name) -> Status {
  claim (result is :blocked) == every route in task.routes { not @leaves_complete(route, method) }
  claim (result is :open)
    == any route in task.routes { not route.detour and @leaves_complete(route, method) }

  steps = @by_method.get(method) else return task.status(method, Set())
  task.status(method, steps)
}
