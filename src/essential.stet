// An essential task, as a lead describes it, and the routes by which people can finish it.
import error
import json { Json }
import ./names { has_repeats, Name, Title }

const max_methods = 16
const max_routes = 16
const max_steps_in_route = 32
const max_steps_in_task = 64

// One whole way to finish a task. A step's name means the same step in every route and task.
pub data Route {
  name: Name,
  steps: List<Name>,
  detour: Bool = false,
  only_for: List<Name>? = none,  // If it's none, the route is for all of the task's methods.
} where 1 <= steps.size <= max_steps_in_route, "must have 1 to 32 steps"

// `methods` are the access methods, or ways of using the computer, that the task has to work with.
pub data Task is Json { title: Title, methods: List<Name>, routes: List<Route> }
  where 1 <= methods.size <= max_methods, "must have 1 to 16 methods",
    1 <= routes.size <= max_routes, "must have 1 to 16 routes"

pub fn Route.serves(self, method: Name) -> Bool {
  if @only_for is some(methods) { methods.has(method) } else { true }
}

pub fn Task.steps(self) -> Set<Name> {
  var steps = Set<Name>()
  for route in @routes { steps.extend(route.steps) }
  steps
}

// Fails with 400 if the task's parts don't fit together.
pub fn Task.validate(self) {
  error.check(not has_repeats(@methods), "A method is listed twice.", code: "repeated_method")
  error.check(
    not has_repeats(@routes.map(route => route.name)),
    "Two routes have the same name.",
    code: "repeated_route",
  )
  error.check(
    @steps().size <= max_steps_in_task,
    "A task has at most {max_steps_in_task} different steps.",
    code: "too_many_steps",
  )

  for route in @routes {
    methods = route.only_for else continue
    error.check(
      not methods.is_empty()
        and not has_repeats(methods)
        and methods.all(method => @methods.has(method)),
      "A route's only_for has to list some of the task's methods, once each.",
      code: "bad_only_for",
    )
  }

  // Otherwise a clock would run that no bug had started, and so no release could stop.
  for method in @methods {
    error.check(
      @routes.any(route => route.serves(method) and not route.detour),
      "Each method needs a route that isn't a detour.",
      code: "no_main_route",
    )
  }
}
