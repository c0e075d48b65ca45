// Runs the built server through failed fixes after 1,800 saves of the largest task, each with
// another title. slow/many_route_edits.stet has more saves, which change the routes.
import ./edited_task
import ./largest_task

fn main() {
  edited_task.check_after(1_800, number => largest_task.description("Build {number}"))
}
