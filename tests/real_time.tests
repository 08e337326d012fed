import letkernel { Design, Kernel }
import random
import sim
import tasks
import ./helpers/clocks { ScriptedClock }
import ./helpers/rig { Rig, busy, relay }
import ./helpers/worlds { Recorder, random_design }

// The relay reads the clock at the start and after each of three events, and then takes its step.
fn clock_with_first_step_of(duration: Int) -> ScriptedClock {
  ScriptedClock { delays: [0, 0, 0, 0, duration] }
}

test "a step that ends at the deadline is on time" {
  var kernel = Kernel.new(relay()), rig = Rig {}, clock = clock_with_first_step_of(10)
  kernel.run(edit rig, 21, edit clock)
  expect rig.driven == [-1, 100, 110]
  expect kernel.task_reports()[0].worst_response == 10 and kernel.worst_lag == 0
}

test "a step that overruns publishes nothing, though it ended before the kernel could act" {
  var kernel = Kernel.new(relay()), rig = Rig {}, clock = clock_with_first_step_of(11)
  kernel.run(edit rig, 21, edit clock)
  expect rig.driven == [-1, -1, 110]
  expect kernel.task_reports()[0].first_miss == 10 and kernel.worst_lag == 1
}

test "after a long stall no instant is skipped, and none past the end is acted on" {
  var kernel = Kernel.new(relay()), rig = Rig {}, clock = clock_with_first_step_of(55)
  kernel.run(edit rig, 30, edit clock)
  expect rig.driven == [-1, -1, -1] and kernel.now == 30

  kernel.run(edit rig, 61, edit clock)
  expect rig.driven == [-1, -1, -1, -1, -1, -1, 150]
  expect kernel.task_reports()[0].late == 5
}

test "an urgent job runs between the steps of a long one" {
  var design = Design { tasks: [busy("map", 1000), busy("balance", 10)] }
  design.tasks[0].steps = 300
  var kernel = Kernel.new(design)
  var rig = Rig {}
  var clock = ScriptedClock { delays: List.filled(2000, 1) }
  kernel.run(edit rig, 1001, edit clock)
  expect kernel.task_reports().map(report => (report.on_time, report.late)) == [(1, 0), (100, 0)]
}

test "a long job gives way after each step, and goes on where it stopped" {
  var design = Design { tasks: [busy("map", 100), busy("balance", 100, priority: 1)] }
  design.tasks[0].steps = 5
  design.tasks[1].offset = 15

  // Each step takes 10 ticks. The urgent job is released during the second, and runs from 20 to 30.
  var clock = ScriptedClock { delays: [0, 0, 10, 10, 0, 10, 10, 10, 10] }
  var kernel = Kernel.new(design), rig = Rig {}
  kernel.run(edit rig, 116, edit clock)
  expect kernel.task_reports().map(report => report.worst_response) == [60, 15]
  expect kernel.worst_lag == 5
}

test "a wait that ends too soon is taken up again, and nothing happens before its time" {
  var kernel = Kernel.new(relay()), rig = Rig {}
  var clock = ScriptedClock { oversleeps: [-10, -4, -1, 0, -3] }
  kernel.run(edit rig, 15, edit clock)
  expect rig.driven == [-1, 100] and kernel.worst_lag == 0
  expect clock.waits == 6 and clock.time == 15
}

test "a wait that ends too late shows in the lag, and can cost a job its deadline" {
  (oversleep, last_value) = each((4, 110), (9, 110), (10, 100))
  var kernel = Kernel.new(relay()), rig = Rig {}, clock = ScriptedClock { oversleeps: [oversleep] }
  kernel.run(edit rig, 21, edit clock)
  expect rig.driven == [-1, 100, last_value] and kernel.worst_lag == oversleep
}

test "if no job is late, a run in real time gives the motors what a simulation does" {
  var rng = random.new(2), compared = 0
  for _ in 0..100 {
    design = random_design(edit rng)
    var kernel = Kernel.new(design), robot = Recorder {}
    var clock = ScriptedClock { delays: List.filled_by(1000, _ => Int(rng.below(15) == 0)) }
    for until in [0, 17, 60] { kernel.run(edit robot, until, edit clock) }
    if kernel.task_reports().any(report => report.late > 0) { continue }

    var twin = Kernel.new(design), twin_robot = Recorder {}
    twin.simulate(edit twin_robot, 60, _ => 0)
    expect robot == twin_robot and kernel.data_ages() == twin.data_ages()
    compared += 1
  }

  expect compared >= 30
}

test "a clock that goes backward is a panic, since a late job could then pass as on time" {
  sim.allow_panics(1)
  expect tasks.isolated(() => {
    var kernel = Kernel.new(relay()), rig = Rig {}, clock = ScriptedClock { delays: [5, -1] }
    kernel.run(edit rig, 10, edit clock)
  }) fails tasks.StopReport { .. }
}

test "a run can't start from a clock that's behind the kernel" {
  sim.allow_panics(1)
  start = each(0, 19, 20, 21)
  is_refused = tasks.isolated(() => {
    var kernel = Kernel.new(relay()), rig = Rig {}, clock = ScriptedClock { time: start }
    kernel.simulate(edit rig, 20, _ => 1)
    kernel.run(edit rig, 30, edit clock)
    false
  }) catch tasks.StopReport(_) {
    true
  }

  expect is_refused == (start < 20)
}

test "a clock can't go backward between two runs, even if it stays ahead of the kernel" {
  sim.allow_panics(1)
  restart = each(30, 54, 55)
  is_refused = tasks.isolated(() => {
    var kernel = Kernel.new(relay()), rig = Rig {}, clock = clock_with_first_step_of(55)
    kernel.run(edit rig, 30, edit clock)
    clock.time = restart
    kernel.run(edit rig, 60, edit clock)
    false
  }) catch tasks.StopReport(_) {
    true
  }

  expect is_refused == (restart < 55)
}

test "neither way of running can go back to an earlier time" {
  sim.allow_panics(1)
  is_simulated = each(true, false)
  expect tasks.isolated(() => {
    var kernel = Kernel.new(relay()), rig = Rig {}, clock = ScriptedClock {}
    kernel.run(edit rig, 20, edit clock)
    if is_simulated {
      kernel.simulate(edit rig, 19, _ => 1)
    } else {
      kernel.run(edit rig, 19, edit clock)
    }
  }) fails tasks.StopReport { .. }
}
