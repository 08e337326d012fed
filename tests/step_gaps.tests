import letkernel { Design, Kernel, PositiveTicks, Replay, Task, Ticks }
import ./rig { busy }
import ./steering { Patchy, steering }

// The encoder has a period of 10, and an urgent logger declares its step.
fn logging(step: PositiveTicks, wheel_offset: Ticks, wheel_period: PositiveTicks = 10) -> Design {
  var design = steering()
  design.motors[0].age_limit = none
  design.motors[0].offset = wheel_offset
  design.motors[0].period = wheel_period
  design.tasks.push(Task { ..busy("logger", 100, priority: 1), longest_step: step })
  design
}

test "a step may fill the longest gap between the devices of one period, and no more" {
  (offset, gap) = each((5, 5), (25, 5), (4, 6), (6, 6), (30, 10), (1 << 61, 8))
  expect Kernel.new(logging(gap, offset)) succeeds
  expect Kernel.new(logging(gap + 1, offset)) fails :step_too_long("logger")
  expect logging(gap + 1, offset).slots_needed() fails :step_too_long("logger")
}

test "a device that's alone in its period leaves all of it" {
  expect Kernel.new(logging(10, 5, wheel_period: 20)) succeeds
  expect Kernel.new(logging(11, 5, wheel_period: 20)) fails :step_too_long("logger")
}

test "a replay refuses a step that fits no gap too" {
  var kernel = Kernel.new(logging(5, 5)), robot = Patchy {}
  kernel.record(100)
  kernel.simulate(edit robot, 100, _ => 1)
  expect Replay.new(logging(6, 5), kernel.recording()) fails :step_too_long("logger")
}
