import letkernel { Design, Kernel, Ticks, TimeSource }
import random
import sim
import tasks
import ./rig { Rig, busy, relay }
import ./worlds { Recorder, random_design }

// Moves on by the next of `delays` whenever it's read, as if the code had taken that long.
data ScriptedClock { time: Ticks = 0, delays: List<Int> = [], reads: Int = 0 }

ScriptedClock is TimeSource {
  fn now(edit self) -> Ticks {
    @time += @delays.get(@reads) else 0
    @reads += 1
    @time
  }

  fn wait_until(edit self, time: Ticks) { @time = max(@time, time) }
}

// The relay reads the clock at the start and after each of three events, and then takes its step.
fn clock_with_first_step_of(duration: Int) -> ScriptedClock {
  ScriptedClock { delays: [0, 0, 0, 0, duration] }
}

test "a step that ends at the deadline is on time" {
  var kernel = Kernel.new(relay()), rig = Rig {}, clock = clock_with_first_step_of(10)
  kernel.run(edit rig, 21, edit clock)
  expect rig.driven == [-1, 100, 110]
  expect kernel.task_reports()[0].worst_response == 10 and kernel.worst_lag == 0
}

test "a step that overruns publishes nothing, though it ended before the kernel could act" {
  var kernel = Kernel.new(relay()), rig = Rig {}, clock = clock_with_first_step_of(11)
  kernel.run(edit rig, 21, edit clock)
  expect rig.driven == [-1, -1, 110]
  expect kernel.task_reports()[0].first_miss == 10 and kernel.worst_lag == 1
}

test "after a long stall no instant is skipped, and none past the end is acted on" {
  var kernel = Kernel.new(relay()), rig = Rig {}, clock = clock_with_first_step_of(55)
  kernel.run(edit rig, 30, edit clock)
  expect rig.driven == [-1, -1, -1] and kernel.now == 30

  kernel.run(edit rig, 61, edit clock)
  expect rig.driven == [-1, -1, -1, -1, -1, -1, 150]
  expect kernel.task_reports()[0].late == 5
}

test "an urgent job runs between the steps of a long one" {
  var design = Design { tasks: [busy("map", 1000), busy("balance", 10)] }
  design.tasks[0].steps = 300
  var kernel = Kernel.new(design)
  var rig = Rig {}
  var clock = ScriptedClock { delays: List.filled(2000, 1) }
  kernel.run(edit rig, 1001, edit clock)
  expect kernel.task_reports().map(report => (report.on_time, report.late)) == [(1, 0), (100, 0)]
}

test "if no job is late, a run in real time gives the motors what a simulation does" {
  var rng = random.new(2), compared = 0
  for _ in 0..100 {
    design = random_design(edit rng)
    var kernel = Kernel.new(design), robot = Recorder {}
    var clock = ScriptedClock { delays: List.filled_by(1000, _ => Int(rng.below(15) == 0)) }
    for until in [0, 17, 60] { kernel.run(edit robot, until, edit clock) }
    if kernel.task_reports().any(report => report.late > 0) { continue }

    var twin = Kernel.new(design), twin_robot = Recorder {}
    twin.simulate(edit twin_robot, 60, _ => 0)
    expect robot == twin_robot and kernel.data_ages() == twin.data_ages()
    compared += 1
  }

  expect compared >= 30
}

test "a clock that goes backward is a panic, since a late job could then pass as on time" {
  sim.allow_panics(1)
  expect tasks.isolated(() => {
    var kernel = Kernel.new(relay()), rig = Rig {}, clock = ScriptedClock { delays: [5, -1] }
    kernel.run(edit rig, 10, edit clock)
  }) fails tasks.StopReport { .. }
}
