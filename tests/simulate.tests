import letkernel { Channel, Design, Device, Kernel, Motor, Robot, Sensor, TaskReport, Ticks }
import ./helpers/rig { Rig, add_up, busy, relay }

test "an output appears at the deadline, however soon the job finishes" {
  var design = relay(), rig = Rig {}
  design.tasks[0].deadline = 3
  design.motors[0].period = 1
  var kernel = Kernel.new(design)
  duration = each(0..=3)
  kernel.simulate(edit rig, 14, _ => duration)
  expect rig.driven == [-1, -1, -1, 100, 100, 100, 100, 100, 100, 100, 100, 100, 100, 110]
}

test "a job sees the input from its release, while the sensor goes on sampling" {
  var design = relay(), rig = Rig {}
  design.sensors[0].period = 1
  var kernel = Kernel.new(design)
  kernel.simulate(edit rig, 31, _ => 10)
  expect rig.driven == [-1, 100, 110, 120]
}

test "late jobs leave the last value in place, even if they wrote half of a new one" {
  var design = relay(), rig = Rig {}
  design.tasks[0].steps = 2
  var kernel = Kernel.new(design)
  kernel.simulate(edit rig, 51, work => if 1 <= work.job <= 3 and work.step == 1 { 9 } else { 2 })
  expect rig.driven == [-1, 200, 200, 200, 200, 280]
  expect kernel.task_reports()
    == [TaskReport { name: "relay", on_time: 2, late: 3, first_miss: 20, worst_response: 4 }]
}

test "a task's outputs are published together or not at all" {
  var design = relay(), rig = Rig {}
  design.channels.push(Channel { name: "twin", initial: [-1] })
  design.motors.push(Motor { name: "arm", reads: "twin", period: 10 })
  design.tasks[0].writes.push("twin")
  design.tasks[0].compute = add_up(_, _, 1, 2)
  var kernel = Kernel.new(design)
  kernel.simulate(edit rig, 21, work => if work.job == 0 { 11 } else { 1 })
  expect rig.driven == [-1, -1, -1, -1, 110, 110]
}

test "a late job doesn't change its task's memory" {
  var design = relay(), rig = Rig {}
  design.tasks[0].reads.push("out")
  design.tasks[0].compute = add_up(_, _, 2, 1)
  var kernel = Kernel.new(design)
  kernel.simulate(edit rig, 31, work => if work.job == 1 { 11 } else { 1 })
  expect rig.driven == [-1, 99, 99, 219]
}

// Returns each task's worst response, or -1 if any of its jobs was late.
fn responses(design: Design, durations: [Int]) -> List<Int> {
  var kernel = Kernel.new(design), rig = Rig {}
  kernel.simulate(edit rig, 1000, work => durations[work.task])
  kernel.task_reports()
    .map(report => if report.late > 0 { -1 } else { report.worst_response else -1 })
}

test "fixed priorities give the response times of the textbook analysis" {
  design = Design { tasks: [busy("c", 20, -5), busy("a", 7, Int.max_value()), busy("b", 12, 0)] }
  expect responses(design, [5, 3, 3]) == [20, 3, 6]
  expect responses(design, [6, 3, 3]) == [-1, 3, 6]
}

test "the earliest deadline can use the whole processor, where fixed priorities can't" {
  expect responses(Design { tasks: [busy("a", 4), busy("b", 6)] }, [2, 3]) == [3, 6]
  expect responses(Design { tasks: [busy("a", 4, 1), busy("b", 6)] }, [2, 3]) == [2, -1]
}

test "a job that never ends doesn't delay a task of higher priority" {
  design = Design { tasks: [busy("stuck", 50), busy("balance", 5, 1)] }
  expect responses(design, [1 << 61, 5]) == [-1, 5]
}

test "an empty design runs to the end of time at once" {
  var kernel = Kernel.new(Design {}), rig = Rig {}
  kernel.simulate(edit rig, 1 << 61, _ => 1)
  expect kernel.now == 1 << 61
}

test "a job runs and publishes in the last ticks of time" {
  start = (1 << 61) - 11
  var design = relay(), rig = Rig {}
  design.sensors[0].offset = start
  design.tasks[0].offset = start
  design.motors[0].offset = start
  var kernel = Kernel.new(design)
  kernel.simulate(edit rig, 1 << 61, _ => 10)
  expect rig.driven == [-1, 100 + start] and kernel.data_ages()[0].newest_sample?.most == 10
}

test "a step's duration is asked for once, as it starts, however often it's preempted" {
  var design = Design { tasks: [busy("long", 12), busy("urgent", 4, priority: 1)] }
  design.tasks[0].steps = 2
  var kernel = Kernel.new(design), rig = Rig {}, asked = List<Text>()
  for until in [each(0..14), 14] {
    kernel.simulate(edit rig, until, work => {
      asked.push("{design.tasks[work.task].name} {work.job}.{work.step}")
      if work.task == 0 { 5 } else { 1 }
    })
  }

  expect asked.join(", ")
    == "urgent 0.0, long 0.0, urgent 1.0, long 0.1, urgent 2.0, urgent 3.0, long 1.0"
}

data Roll { calls: Set<Text> = Set() }

Roll is Robot {
  fn sample(edit self, sensor: Device, time: Ticks, edit values: [Int]) {
    @calls.add("{time}: sensor {sensor.index}, {sensor.name}, {values}")
    values.fill(9)
  }

  fn drive(edit self, motor: Device, time: Ticks, values: [Int]) {
    @calls.add("{time}: motor {motor.index}, {motor.name}, {values}")
  }
}

test "the robot is told each device's name and position, and a sensor's slot starts at zero" {
  var design = relay(), roll = Roll {}
  design.channels.push(Channel { name: "sound", initial: [4, 5] })
  design.sensors.push(Sensor { name: "ear", writes: "sound", period: 1, offset: 1 })
  design.motors.push(Motor { name: "horn", reads: "sound", period: 2 })
  var kernel = Kernel.new(design)
  kernel.simulate(edit roll, 3, _ => 1)
  expect roll.calls == Set.of([
    "0: sensor 0, eye, [0]",
    "0: motor 0, wheel, [-1]",
    "0: motor 1, horn, [4, 5]",
    "1: sensor 1, ear, [0, 0]",
    "2: sensor 1, ear, [0, 0]",
    "2: motor 1, horn, [9, 9]",
  ])
}
