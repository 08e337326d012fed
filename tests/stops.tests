import letkernel {
  AgeLimit, AgeRange, Channel, Design, Kernel, Motor, MotorError, MotorStop, Sensor,
}
import ./helpers/bench { Bench }
import ./helpers/clocks { ScriptedClock }
import ./helpers/steering { slow_at, steering }

// Returns the kernel, and what its motors got.
fn simulated(design: Design, until: Int, slow_jobs: [Int]) -> (Kernel, List<Int>) {
  var kernel = Kernel.new(design), bench = Bench {}
  kernel.simulate(edit bench, until, work => slow_at(work, slow_jobs))
  (kernel, bench.driven)
}

// The steering task also reads a lidar, which is declared after the encoder, and ignores it.
fn with_lidar(take design: Design, period: Int) -> Design {
  design.channels.push(Channel { name: "scan" })
  design.sensors.push(Sensor { name: "lidar", writes: "scan", period })
  design.tasks[0].reads.push("scan")
  design
}

test "an age that's just at the limit is allowed" {
  (kernel, driven) = simulated(steering(), 61, [20])
  expect driven == [0, 100, 110, 110, 130, 140, 150] and kernel.motor_stop("wheel") is none
}

test "a motor stops when an age is over its limit, and stays stopped once the data is fresh" {
  (kernel, driven) = simulated(steering(), 61, [20, 30])
  expect driven == [0, 100, 110, 110, -1, -1, -1]
  expect kernel.motor_stop("wheel") == MotorStop { time: 40, cause: :sensor("encoder") }
  expect kernel.data_ages()[0].newest_sample == AgeRange { latest: 10, least: 10, most: 30 }
}

test "a stop doesn't affect another motor on the same channel" {
  var design = steering()
  design.motors.push(Motor { name: "dial", reads: "power", period: 10 })
  (kernel, driven) = simulated(design, 61, [20, 30])
  expect driven.chunks(2).map(pair => pair[0]) == [0, 100, 110, 110, -1, -1, -1]
  expect driven.chunks(2).map(pair => pair[1]) == [0, 100, 110, 110, 110, 140, 150]
  expect kernel.motor_stop("dial") is none
}

test "data that hasn't arrived counts as sampled at instant 0" {
  (kernel, driven) = simulated(steering(), 41, [0, 10, 20])
  expect driven == [0, 0, 0, -1, -1]
  expect kernel.motor_stop("wheel") == MotorStop { time: 30, cause: :sensor("encoder") }
}

test "a slow sensor stops a motor though no job is late" {
  (kernel, driven) = simulated(with_lidar(steering(), period: 50), 41, [])
  expect driven == [0, 100, 110, -1, -1]
  expect kernel.motor_stop("wheel") == MotorStop { time: 30, cause: :sensor("lidar") }
}

test "only the newest samples are judged, however old a task's memory gets" {
  var design = with_lidar(steering(limit: 50), period: 50)
  if each(false, true) { design.tasks[0].reads.push("power") }
  (kernel, driven) = simulated(design, 1001, [])
  expect kernel.motor_stop("wheel") is none and not driven.has(-1)
}

test "among equal ages, the stop is for the sensor that was declared first" {
  var design = with_lidar(steering(), period: 10)
  if each(false, true) { design.sensors.reverse() }
  (kernel, _) = simulated(design, 61, [20, 30])
  expect kernel.motor_stop("wheel")
    == MotorStop { time: 40, cause: :sensor(design.sensors[0].name) }
}

test "data that hasn't arrived is just as old as a sample from instant 0" {
  var design = with_lidar(steering(), period: 50)
  design.sensors[0].period = 50
  design.sensors[each(0, 1)].offset = 1 << 61
  (kernel, _) = simulated(design, 41, [])
  expect kernel.motor_stop("wheel") == MotorStop { time: 30, cause: :sensor("encoder") }
}

test "a sensor that can't reach the motor isn't judged" {
  var design = steering()
  design.channels.push(Channel { name: "unused" })
  design.sensors.insert(0, Sensor { name: "ear", writes: "unused", period: 1000 })
  (kernel, _) = simulated(design, 61, [20, 30])
  expect kernel.motor_stop("wheel") == MotorStop { time: 40, cause: :sensor("encoder") }
}

test "a limit of 0 allows only that instant's sample, and the greatest limit allows any" {
  var design = steering()
  (ticks, expected) = each((0, [0, -1, -1]), (1 << 61, [0, 0, 10]))
  age_limit = AgeLimit { ticks, safe_values: [-1] }
  design.motors[0] = Motor { name: "wheel", reads: "speed", period: 5, age_limit }
  expect simulated(design, 11, []).1 == expected
}

test "a motor stops in real time too" {
  // The clock is read at the start, and after each event, step and wait. The 17th reading ends the
  // step of the job that's released at 20.
  var clock = ScriptedClock { delays: List.filled(16, 0) + [25] }
  var kernel = Kernel.new(steering()), bench = Bench {}
  kernel.run(edit bench, 61, edit clock)
  expect kernel.task_reports()[0].first_miss == 30 and kernel.worst_device_lag == 15
  expect bench.driven == [0, 100, 110, 110, -1, -1, -1]
  expect kernel.motor_stop("wheel") == MotorStop { time: 40, cause: :sensor("encoder") }
}

test "a late job delays its task's next ones in real time, and can stop a motor only there" {
  var twin = Kernel.new(steering()), bench = Bench {}
  twin.simulate(edit bench, 81, work => if work.job == 2 { 15 } else { 9 })
  expect twin.task_reports()[0].late == 1
  expect bench.driven == [0, 100, 110, 110, 130, 140, 150, 160, 170]

  // This is how many readings come before each step's. Only the first two steps end before a wait.
  var clock = ScriptedClock {}
  for job, free_readings in [4, 5, 5, 4, 4, 4, 4, 4, 4] {
    clock.delays += List.filled(free_readings, 0) + [if job == 2 { 15 } else { 9 }]
  }

  var kernel = Kernel.new(steering())
  kernel.run(edit bench, 81, edit clock)
  expect kernel.task_reports().map(report => (report.late, report.on_time)) == [(5, 3)]
  expect kernel.motor_stop("wheel") == MotorStop { time: 40, cause: :sensor("encoder") }
}

test "asking about an unknown motor is an error, and the run can go on" {
  var kernel = Kernel.new(steering()), bench = Bench {}
  expect kernel.motor_stop("fan") fails :unknown_motor("fan")
  expect "{MotorError.unknown_motor("fan")}".contains("fan")
  kernel.simulate(edit bench, 21, _ => 1)
  expect bench.driven == [0, 100, 110]
}
