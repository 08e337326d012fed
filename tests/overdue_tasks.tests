import letkernel {
  Channel, Design, Job, Kernel, Motor, MotorStop, Outputs, Recording, StopCause, Task, Ticks, Work,
}
import ./helpers/bench { Bench }
import ./helpers/rig { add_up, busy }
import ./helpers/steering { replayed, slow_at, steering }

fn write_release(job: Job, edit outputs: Outputs) { outputs.at(0)[0] = job.release }

// The steering task follows a map's plan. It also reads the encoder, so its data is always fresh.
fn mapping(does_map_read: Bool = true) -> Design {
  var design = steering()
  design.channels.push(Channel { name: "plan" })
  design.tasks[0].priority = 1
  design.tasks[0].reads = ["plan", "speed"]
  map = Task { name: "map", period: 10, writes: ["plan"], compute: write_release }
  design.tasks.push(
    if does_map_read {
      Task { ..map, reads: ["speed"], compute: add_up(_, _, 1, 1) }
    } else {
      map
    }
  )

  design
}

// Every task but the first is slow from 20 on.
fn slow_from_20(work: Work) -> Ticks {
  if work.task > 0 and work.job >= 2 { 12 } else { 1 }
}

test "a task that stays overdue stops the motor though another route is fresh, and after a restart" {
  design = mapping(does_map_read: each(true, false))
  var kernel = Kernel.new(design), robot = Bench {}
  kernel.record(100)
  kernel.simulate(edit robot, 71, slow_from_20)
  expect robot.driven == [0, 100, 100, 110, 110, 110, -1, -1]
  expect kernel.motor_stop("wheel") == MotorStop { time: 60, cause: :task("map") }
  expect kernel.task_reports()[1].first_miss == 30
  expect kernel.data_ages()[0].newest_sample?.most == 10
  expect replayed(design, kernel.recording()).1 == robot.driven

  kernel.restart("wheel")
  kernel.simulate(edit robot, 81, slow_from_20)
  expect robot.driven[8..] == [-1]
  expect kernel.motor_stop("wheel") == MotorStop { time: 80, cause: :task("map") }
}

test "a task that publishes at an update's instant is no longer overdue at it" {
  var kernel = Kernel.new(mapping()), robot = Bench {}
  kernel.simulate(edit robot, 71, work => if work.task == 1 {
    slow_at(work, [20, 30, 40])
  } else {
    1
  })

  expect robot.driven == [0, 100, 100, 110, 110, 110, 110, 150]
  expect kernel.motor_stop("wheel") is none
}

test "a stop for a task holds once the task has recovered, until a restart" {
  var kernel = Kernel.new(mapping()), robot = Bench {}
  kernel.simulate(edit robot, 61, slow_from_20)
  kernel.simulate(edit robot, 91, _ => 1)
  expect kernel.motor_stop("wheel") == MotorStop { time: 60, cause: :task("map") }

  kernel.restart("wheel")
  kernel.simulate(edit robot, 101, _ => 1)
  expect robot.driven[6..] == [-1, -1, -1, -1, 180] and kernel.motor_stop("wheel") is none
}

test "if a sensor's age is over the limit at the same update, the stop names the sensor" {
  var kernel = Kernel.new(mapping()), robot = Bench { dead_from: 40 }
  kernel.simulate(edit robot, 71, slow_from_20)
  expect kernel.motor_stop("wheel") == MotorStop { time: 60, cause: :sensor("encoder") }
}

test "a task that can't reach the motor never stops it" {
  var design = steering()
  design.tasks.push(busy("logger", 10, priority: -1))
  if each(false, true) { design.tasks[1].reads = ["speed", "power"] }
  var kernel = Kernel.new(design), robot = Bench {}
  kernel.simulate(edit robot, 1001, work => if work.task == 1 { 12 } else { 1 })
  expect kernel.task_reports()[1].late == 100 and kernel.motor_stop("wheel") is none
}

test "the stop names the task that has been overdue longest, and the first declared among equals" {
  // The route reaches the wheel only through the map, and the wheel first looks at 100.
  var design = mapping(does_map_read: false)
  (deadline, name) = each((9, "route"), (10, "map"))
  design.channels.push(Channel { name: "way" })
  design.tasks.push(Task {
    name: "route",
    period: 10,
    deadline,
    writes: ["way"],
    compute: write_release,
  })

  design.tasks[1].reads = ["way"]
  design.motors[0].offset = 100
  var kernel = Kernel.new(design), robot = Bench {}
  kernel.simulate(edit robot, 101, slow_from_20)
  expect kernel.motor_stop("wheel") == MotorStop { time: 100, cause: :task(name) }
}

test "an overdue task doesn't stop a motor with no limit, or one whose limit it's within" {
  var design = mapping()
  design.motors.push(Motor { name: "dial", reads: "power", period: 10 })
  design.motors.push(Motor { ..steering(limit: 40).motors[0], name: "arm" })
  var kernel = Kernel.new(design), robot = Bench {}
  kernel.simulate(edit robot, 71, slow_from_20)
  expect ["wheel", "dial", "arm"].map(name => kernel.motor_stop(name)?.time) == [60, none, none]
}

test "a task that's renamed in a replay is never overdue, so its motor isn't stopped" {
  var design = mapping(), kernel = Kernel.new(mapping()), robot = Bench {}
  kernel.record(71)
  kernel.simulate(edit robot, 71, slow_from_20)
  expect kernel.motor_stop("wheel")?.time == 60

  design.tasks[1].name = "chart"
  (replay, driven) = replayed(design, kernel.recording())
  expect driven == [0, 100, 100, 110, 120, 130, 140, 150]
  expect replay.compared_count() == 8 and replay.difference_count() == 4
  expect replay.first_difference()?.time == 40
}

// This was recorded before tasks were judged, so its wheel was never stopped.
const older_text = `{"letkernel_recording":2,"end":71,"sensors":[`
  + `{"name":"encoder","period":10,"offset":0,"width":1,"values":[0,10,20,30,40,50,60,70]}],`
  + `"tasks":[{"name":"steer","period":10,"offset":0,"deadline":10,`
  + `"on_time":[true,true,true,true,true,true,true]},`
  + `{"name":"map","period":10,"offset":0,"deadline":10,`
  + `"on_time":[true,true,false,false,false,false,false]}],`
  + `"motors":[{"name":"wheel","period":10,"offset":0,"width":1,`
  + `"values":[0,100,100,110,110,110,110,110],`
  + `"restarts":[false,false,false,false,false,false,false,false]}]}`

test "a replay of an older recording stops the motor for an overdue task too" {
  (replay, driven) = replayed(mapping(), Recording.from_text(older_text))
  expect driven == [0, 100, 100, 110, 110, 110, -1, -1] and replay.difference_count() == 2
}

test "a stop's cause prints with its kind" {
  expect "{StopCause.sensor("a")}" == "the sensor a" and "{StopCause.task("a")}" == "the task a"
}
