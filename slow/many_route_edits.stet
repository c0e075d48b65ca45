// Runs the built server through failed fixes after 5,000 saves of the largest task, each with new
// names for all of its steps.
import /test/edited_task
import /test/largest_task { step_count }

fn main() {
  edited_task.check_after(5_000, number => {
    largest_task.description("Big", first_step: number * step_count)
  })
}
