import letkernel { AgeLimit, Channel, Kernel, Task }
import ./helpers/rig { add_up }
import ./helpers/steering { steering }

test "a motor needs as many safe values as its channel has" {
  var design = steering()
  (width, count) = (each(0..3), each(0..3))
  design.channels[1].initial = List.filled(width, 0)
  design.motors[0].age_limit = AgeLimit { ticks: 20, safe_values: List.filled(count, -1) }
  if count == width {
    expect Kernel.new(design) succeeds
  } else {
    expect Kernel.new(design) fails :wrong_safe_value_count("wheel")
    expect design.slots_needed() fails :wrong_safe_value_count("wheel")
  }
}

test "a motor that no sensor can reach is refused, but only if it has a limit" {
  var design = steering()
  design.tasks[0].reads = if each(false, true) { ["power"] } else { [] }
  expect Kernel.new(design) fails :no_sensor_reaches("wheel")
  expect design.slots_needed() fails :no_sensor_reaches("wheel")

  design.motors[0].age_limit = none
  expect Kernel.new(design) succeeds
}

test "a motor with no sensor and the wrong number of safe values is refused for the values" {
  var design = steering()
  design.tasks[0].reads = []
  design.motors[0].age_limit = AgeLimit { ticks: 20, safe_values: [-1, -1] }
  expect Kernel.new(design) fails :wrong_safe_value_count("wheel")
}

test "a loop of tasks reaches a motor only if a sensor feeds it" {
  var design = steering()
  design.channels.push(Channel { name: "plan" })
  design.tasks[0].reads = ["plan"]
  design.tasks.push(Task {
    name: "plan",
    period: 10,
    reads: ["power"],
    writes: ["plan"],
    compute: add_up(_, _, 1, 1),
  })

  expect Kernel.new(design) fails :no_sensor_reaches("wheel")

  design.tasks[1].reads.push("speed")
  expect Kernel.new(design) succeeds
}
