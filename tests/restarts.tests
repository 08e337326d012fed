import letkernel { Kernel, Motor, MotorStop }
import ./helpers/bench { Bench }
import ./helpers/rig { add_up }
import ./helpers/steering { slow_at, steering }

test "restarting a motor that isn't stopped does nothing" {
  var design = steering()
  if each(false, true) { design.motors[0].age_limit = none }
  var kernel = Kernel.new(design), bench = Bench {}
  kernel.simulate(edit bench, 31, work => slow_at(work, [20]))
  kernel.restart("wheel")
  kernel.simulate(edit bench, 61, work => slow_at(work, [20]))
  expect bench.driven == [0, 100, 110, 110, 130, 140, 150] and kernel.motor_stop("wheel") is none
}

test "a restarted motor gets its channel's values from its next update on" {
  (restart_time, value_at_50) = each((51, -1), (50, 140))
  var kernel = Kernel.new(steering()), bench = Bench {}
  kernel.simulate(edit bench, restart_time, work => slow_at(work, [20, 30]))
  kernel.restart("wheel")
  kernel.simulate(edit bench, 71, work => slow_at(work, [20, 30]))
  expect bench.driven == [0, 100, 110, 110, -1, value_at_50, 150, 160]
  expect kernel.motor_stop("wheel") is none
}

test "a restarted motor stops again if its data is still stale" {
  var kernel = Kernel.new(steering()), bench = Bench {}
  kernel.simulate(edit bench, 41, work => slow_at(work, [20, 30, 40]))
  kernel.restart("wheel")
  expect kernel.motor_stop("wheel") is none

  kernel.simulate(edit bench, 61, work => slow_at(work, [20, 30, 40]))
  expect bench.driven == [0, 100, 110, 110, -1, -1, -1]
  expect kernel.motor_stop("wheel") == MotorStop { time: 50, cause: :sensor("encoder") }
}

test "a restart leaves every other motor stopped" {
  var design = steering()
  design.motors.push(Motor { ..design.motors[0], name: "arm" })
  var kernel = Kernel.new(design), bench = Bench {}
  kernel.simulate(edit bench, 51, work => slow_at(work, [20, 30]))
  kernel.restart("arm")
  expect kernel.motor_stop("arm") is none and kernel.motor_stop("wheel")?.time == 40
}

test "restarting an unknown motor is an error that restarts nothing, and the run can go on" {
  var kernel = Kernel.new(steering()), bench = Bench {}
  kernel.simulate(edit bench, 51, work => slow_at(work, [20, 30]))
  expect kernel.restart("fan") fails :unknown_motor("fan")
  expect kernel.restart("encoder") fails :unknown_motor("encoder")
  kernel.simulate(edit bench, 61, _ => 1)
  expect bench.driven == [0, 100, 110, 110, -1, -1, -1]
}

test "a task's memory goes on adding up while its motor is stopped" {
  var design = steering()
  design.tasks[0].reads.push("power")
  design.tasks[0].compute = add_up(_, _, 2, 1)
  var kernel = Kernel.new(design), bench = Bench {}
  kernel.simulate(edit bench, 61, work => slow_at(work, [20, 30]))
  kernel.restart("wheel")
  kernel.simulate(edit bench, 71, work => slow_at(work, [20, 30]))
  expect bench.driven == [0, 0, 10, 10, -1, -1, -1, 160]
}
