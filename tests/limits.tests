import letkernel { Kernel }
import ./rig { relay }

const end_of_time = 1 << 61

test "a task that holds a fast channel for the whole run is refused, with the channel's name" {
  var design = relay()
  design.sensors[0].period = each(1, 1000)
  design.tasks[0].period = end_of_time
  expect Kernel.new(design) fails error and "{error}".contains("the channel in ")

  // With a deadline, it's an ordinary task that runs once.
  design.tasks[0].deadline = 5000
  expect Kernel.new(design) succeeds
}
