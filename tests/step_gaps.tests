import letkernel { Channel, Design, Kernel, Motor, PositiveTicks, Replay, Sensor, Task, Ticks }
import random
import ./helpers/bench { Bench }
import ./helpers/clocks { ScriptedClock }
import ./helpers/model { run_model_by_clock }
import ./helpers/rig { busy }
import ./helpers/steering { steering }

// The encoder has a period of 10, and an urgent logger declares its step.
fn logging(step: PositiveTicks, wheel_offset: Ticks, wheel_period: PositiveTicks = 10) -> Design {
  var design = steering()
  design.motors[0].age_limit = none
  design.motors[0].offset = wheel_offset
  design.motors[0].period = wheel_period
  design.tasks.push(Task { ..busy("logger", 100, priority: 1), longest_step: step })
  design
}

test "a step may fill the longest gap between the devices of one period, and no more" {
  (offset, gap) = each((5, 5), (25, 5), (4, 6), (6, 6), (30, 10), (1 << 61, 8))
  expect Kernel.new(logging(gap, offset)) succeeds
  expect Kernel.new(logging(gap + 1, offset)) fails :step_too_long("logger")
  expect logging(gap + 1, offset).slots_needed() fails :step_too_long("logger")
}

test "a device that's alone in its period leaves all of it" {
  expect Kernel.new(logging(10, 5, wheel_period: 20)) succeeds
  expect Kernel.new(logging(11, 5, wheel_period: 20)) fails :step_too_long("logger")
}

test "devices of different periods can together leave a step no room, and that's accepted" {
  var design = logging(6, 5, wheel_period: 20)
  design.motors.push(Motor { name: "arm", reads: "power", period: 40, offset: 15 })
  design.motors.push(Motor { name: "leg", reads: "power", period: 40, offset: 35 })
  var kernel = Kernel.new(design), robot = Bench {}, clock = ScriptedClock {}
  kernel.run(edit robot, 1001, edit clock)
  expect kernel.task_reports().map(report => report.late) == [100, 10]
}

test "a step that's as long as a whole gap never starts on a clock that moves as it's read" {
  var design = steering()
  design.sensors[0].period = 1000
  design.tasks[0] = Task { ..design.tasks[0], period: 1000, longest_step: 1000 }
  design.motors[0] = Motor { ..design.motors[0], period: 1000, age_limit: none }
  (gain, on_time, late) = each((0, 10, 0), (1, 0, 10))
  var kernel = Kernel.new(design), robot = Bench {}
  var clock = ScriptedClock { delays: List.filled(200, gain) }
  kernel.run(edit robot, 10_001, edit clock)
  expect kernel.task_reports().map(report => (report.on_time, report.late)) == [(on_time, late)]
}

test "if several steps fit no gap, the refusal names the task that was declared first" {
  var design = steering()
  design.tasks.push(Task { ..busy("z", 100), longest_step: 11 })
  design.tasks.push(Task { ..busy("a", 100), longest_step: 12 })
  expect Kernel.new(design) fails :step_too_long("z")
}

test "a replay refuses a step that fits no gap too" {
  var kernel = Kernel.new(logging(5, 5)), robot = Bench {}
  kernel.record(100)
  kernel.simulate(edit robot, 100, _ => 1)
  expect Replay.new(logging(6, 5), kernel.recording()) fails :step_too_long("logger")
}

// Whether the model, in real time and with only the devices of this period, ever starts the step.
fn ever_starts(take design: Design, period: Int) -> Bool {
  design.sensors.retain(sensor => sensor.period == period)
  design.motors.retain(motor => motor.period == period)
  var clock = ScriptedClock {}
  run_model_by_clock(design, edit clock, [61]).reports[0].on_time == 1
}

test "a step is accepted just if the devices of each period, by themselves, would let it start" (
  seed: u32,
) {
  var rng = random.new(seed)
  periods = List.filled_by(1 + rng.below(3), _ => 4 + rng.below(9))

  // The job is released once every device has started, and has more than two of their periods.
  task = Task {
    ..busy("logger", 30),
    offset: 30,
    writes: ["log"],
    longest_step: 1 + rng.below(periods[0]),
  }

  var design = Design { channels: [Channel { name: "log" }], tasks: [task] }
  for index in 0..1 + rng.below(7) {
    (name, period, offset) = ("d{index}", periods[rng.below(periods.size)], rng.below(30))
    if rng.below(2) == 0 {
      design.channels.push(Channel { name })
      design.sensors.push(Sensor { name, writes: name, period, offset })
    } else {
      design.motors.push(Motor { name, reads: "log", period, offset })
    }
  }

  if periods.all(period => ever_starts(design, period)) {
    expect Kernel.new(design) succeeds
  } else {
    expect Kernel.new(design) fails :step_too_long("logger")
  }
}
