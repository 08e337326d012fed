import letkernel { AgeRange, Channel, Design, Kernel, Motor, MotorStop, Sensor, Task }
import ./helpers/bench { Bench }
import ./helpers/clocks { ScriptedClock }
import ./helpers/rig { busy }
import ./helpers/steering { steering }

test "a sensor that has no more readings stops the motor, in real time too" {
  var kernel = Kernel.new(steering()), robot = Bench { dead_from: 30 }, clock = ScriptedClock {}
  if each(false, true) {
    kernel.run(edit robot, 71, edit clock)
  } else {
    kernel.simulate(edit robot, 71, _ => 1)
  }

  expect robot.driven == [0, 100, 110, 120, 120, -1, -1, -1]
  expect kernel.motor_stop("wheel") == MotorStop { time: 50, cause: :sensor("encoder") }
  expect kernel.task_reports()[0].late == 0
  expect kernel.data_ages()[0].newest_sample == AgeRange { latest: 50, least: 10, most: 50 }
}

test "a missed sample stops nothing while the last reading is within the limit" {
  var kernel = Kernel.new(steering()), robot = Bench { missed: [30] }
  kernel.simulate(edit robot, 71, _ => 1)
  expect robot.driven == [0, 100, 110, 120, 120, 140, 150, 160]
  expect kernel.motor_stop("wheel") is none
}

test "a sensor that never has a reading leaves its channel's first value, which has no age" {
  var design = steering()
  design.channels[0].initial = [7]
  var kernel = Kernel.new(design), robot = Bench { dead_from: 0 }
  kernel.simulate(edit robot, 41, _ => 1)
  expect robot.driven == [0, 107, 107, -1, -1]
  expect kernel.motor_stop("wheel") == MotorStop { time: 30, cause: :sensor("encoder") }
  expect kernel.data_ages().map(age => (age.newest_sample, age.oldest_sample)) == [(none, none)]
}

test "a channel with just one slot keeps its value through missed samples" {
  design = Design {
    channels: [Channel { name: "speed" }],
    sensors: [Sensor { name: "encoder", writes: "speed", period: 10 }],
    motors: [Motor { name: "wheel", reads: "speed", period: 10 }],
  }

  expect design.slots_needed().get("speed") == 1
  var kernel = Kernel.new(design), robot = Bench { missed: [20, 30] }
  kernel.simulate(edit robot, 41, _ => 1)
  expect robot.driven == [0, 10, 10, 10, 40]
}

test "a missed sample still holds a declared step back, and its delay counts in the lag" {
  design = Design {
    channels: [Channel { name: "speed" }],
    sensors: [Sensor { name: "encoder", writes: "speed", period: 10 }],
    tasks: [Task { ..busy("logger", 40), offset: 8, longest_step: 7 }],
    motors: [Motor { name: "wheel", reads: "speed", period: 100 }],
  }

  (oversleep, response) = each((0, 2), (1, 3))
  var kernel = Kernel.new(design), robot = Bench { dead_from: 0 }
  var clock = ScriptedClock { oversleeps: List.filled(20, oversleep) }
  kernel.run(edit robot, 49, edit clock)
  expect kernel.task_reports()[0].worst_response == response
  expect kernel.worst_device_lag == oversleep
}
