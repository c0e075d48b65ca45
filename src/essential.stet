// An essential task, as a lead describes it, and the routes by which people can finish it.
import error
import json { Json }
import ./names { has_repeats, Name, Title }

const max_methods = 16
const max_routes = 16
const max_steps_in_route = 32
const max_steps_in_task = 64

// One whole way to finish a task. A step's name means the same step in every route and task.
pub data Route {
  name: Name,
  steps: List<Name>,
  detour: Bool = false,
  only_for: List<Name>? = none,  // If it's none, the route is for all of the task's methods.
} where 1 <= steps.size <= max_steps_in_route, "must have 1 to 32 steps"

type Days = Int where 1 <= it <= 3_650

// How long a task may be left with no route, and how long with no main route.
pub data Allowance { blocked_days: Days = 7, detour_days: Days = 30 }
  where blocked_days < detour_days

// `methods` are the access methods, or ways of using the computer, that the task has to work with.
pub data Task is Json {
  title: Title,
  methods: List<Name>,
  routes: List<Route>,
  allowance: Allowance = Allowance {},
} where 1 <= methods.size <= max_methods, 1 <= routes.size <= max_routes

// A task as a lead sends it, which may leave out either allowance. No request is read as a Task or
// an Allowance, so the messages for their limits are here and in `completed`. The conditions have
// to be written out: sharing them by a function or a type changes which replies name a `field`.
pub data TaskDraft is Json {
  title: Title,
  methods: List<Name>,
  routes: List<Route>,
  allowance: AllowanceDraft = AllowanceDraft {},
}
  where 1 <= methods.size <= max_methods, "must have 1 to 16 methods",
    1 <= routes.size <= max_routes, "must have 1 to 16 routes"

pub data AllowanceDraft { blocked_days: Days? = none, detour_days: Days? = none }
pub AllowanceDraft is Json { null_is_none = false }

// Takes what was left out from `current`, and fails with 400 if the two don't fit together.
pub fn TaskDraft.completed(self, current: Allowance) -> Task {
  blocked_days = @allowance.blocked_days else current.blocked_days
  detour_days = @allowance.detour_days else current.detour_days
  allowance = error.check_field(
    "allowance",
    if blocked_days < detour_days { Allowance { blocked_days, detour_days } } else { none },
    "must have fewer blocked_days than detour_days",
  )

  Task { title: @title, methods: @methods, routes: @routes, allowance }
}

// How a task stands for one access method.
pub table Status | severity: Int {
  open           | 0
  detour         | 1
  blocked        | 2
}

pub Status is Json

pub fn Route.serves(self, method: Name) -> Bool {
  claim result == (@only_for is none or (@only_for is some(listed) and listed.has(method)))

  if @only_for is some(methods) { methods.has(method) } else { true }
}

spec fn can_finish(route: Route, method: Name, blocked_steps: Set<Name>) -> Bool {
  route.serves(method) and every step in route.steps { not blocked_steps.has(step) }
}

pub fn Task.status(self, method: Name, blocked_steps: Set<Name>) -> Status {
  claim (result is :blocked)
    == every route in @routes { not can_finish(route, method, blocked_steps) }
  claim (result is :open) == any route in @routes {
    not route.detour and can_finish(route, method, blocked_steps)
  }

  if @routes.any(route => not route.detour and route.is_usable(method, blocked_steps)) {
    :open
  } else if @routes.any(route => route.detour and route.is_usable(method, blocked_steps)) {
    :detour
  } else {
    :blocked
  }
}

fn Route.is_usable(self, method: Name, blocked_steps: Set<Name>) -> Bool {
  @serves(method) and not @steps.any(step => blocked_steps.has(step))
}

pub fn Task.steps(self) -> Set<Name> {
  claim every step: Name {
    result.has(step) == any route in @routes { route.steps.has(step) }
  }

  var steps = Set<Name>()
  for route in @routes { steps.extend(route.steps) }
  steps
}

// A method that the task doesn't list has none.
pub fn Task.routes_for(self, method: Name) -> List<read Route> {
  claim every route: Route {
    result.has(route) == (@methods.has(method) and @routes.has(route) and route.serves(method))
  }

  var routes = List<read Route>()
  if not @methods.has(method) { return routes }
  for route in @routes {
    if route.serves(method) { routes.push(route) }
  }

  routes
}

// Fails with 400 if the task's parts don't fit together.
pub fn Task.validate(self) {
  // With no bugs, it's open for every method, so there's no clock that a release couldn't stop.
  claim if succeeds {
    every method in @methods { @status(method, Set()) is :open }
  }

  error.check(not has_repeats(@methods), "A method is listed twice.", code: "repeated_method")
  error.check(
    not has_repeats(@routes.map(route => route.name)),
    "Two routes have the same name.",
    code: "repeated_route",
  )
  error.check(
    @steps().size <= max_steps_in_task,
    "A task has at most {max_steps_in_task} different steps.",
    code: "too_many_steps",
  )

  for route in @routes {
    methods = route.only_for else continue
    error.check(
      not methods.is_empty()
        and not has_repeats(methods)
        and methods.all(method => @methods.has(method)),
      "A route's only_for has to list some of the task's methods, once each.",
      code: "bad_only_for",
    )
  }

  // Otherwise a clock would run that no bug had started, and so no release could stop.
  for method in @methods {
    error.check(
      @routes.any(route => route.serves(method) and not route.detour),
      "Each method needs a route that isn't a detour.",
      code: "no_main_route",
    )
  }
}
