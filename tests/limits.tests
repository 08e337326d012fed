import letkernel { Kernel }
import ./helpers/rig { relay }

const end_of_time = 1 << 61

test "a task that holds a fast channel for the whole run is refused, with the channel's name" {
  var design = relay()
  (sensor_period, slots) = each((1, end_of_time), (1000, end_of_time / 1000 + 2))
  design.sensors[0].period = sensor_period
  design.tasks[0].period = end_of_time
  expect Kernel.new(design) fails :too_many_slots("in")
  expect design.slots_needed().get("in") == slots

  // With a deadline, it's an ordinary task that runs once.
  design.tasks[0].deadline = 5000
  expect Kernel.new(design) succeeds
}

test "a channel's size counts toward the room that its slots need" {
  var design = relay()
  design.channels[0].initial = List.filled(1 << 16, 0)
  design.sensors[0].period = 1
  design.tasks[0].period = 1 << 30
  expect Kernel.new(design) fails :too_many_slots("in")
}
