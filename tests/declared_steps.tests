import letkernel { Design, Kernel, PositiveTicks, TaskReport, Ticks }
import random
import ./helpers/live { run_live }
import ./helpers/rig { Rig, busy, relay }
import ./helpers/worlds { random_design_with_steps }

// An urgent task copies a sensor to a motor every 10 ticks. An unrelated logger is released at 8.
fn with_logger(longest_step: PositiveTicks?) -> Design {
  var design = relay()
  design.channels[1].initial = [0]
  design.tasks[0].priority = 1
  design.tasks.push(busy("logger", 40))
  design.tasks[1].offset = 8
  design.tasks[1].longest_step = longest_step
  design
}

fn lags(kernel: Kernel) -> (Int, Int) { (kernel.worst_lag, kernel.worst_device_lag) }

test "an unrelated task's step doesn't change the commands, however long it takes" {
  (_, robot) = run_live(with_logger(7), [0, each(1..=7)], [49])
  expect robot.driven == [0, 0, 10, 20, 30]
}

test "a step that doesn't fit waits for the sample, even one past the end of the run" {
  (kernel, robot) = run_live(with_logger(7), [0, 7], [each(0, 9), 49])
  expect robot.driven == [0, 0, 10, 20, 30] and lags(kernel) == (0, 0)
  expect kernel.task_reports()[1] == TaskReport { name: "logger", on_time: 1, worst_response: 9 }
}

test "a step may end just as a sample is due" {
  (kernel, robot) = run_live(with_logger(2), [0, 2], [49])
  expect robot.driven == [0, 0, 10, 20, 30]
  expect kernel.task_reports()[1] == TaskReport { name: "logger", on_time: 1, worst_response: 2 }
}

test "a step that takes longer than declared is an overrun, which delays a sample but isn't late" {
  (declared, overruns) = each((some(PositiveTicks(2)), 1), (none, 0))
  (kernel, robot) = run_live(with_logger(declared), [0, 7], [41])
  expect robot.driven == [0, 0, 15, 20, 30] and lags(kernel) == (5, 5)
  expect kernel.task_reports().map(report => (report.late, report.overruns))
    == [(0, 0), (0, overruns)]
}

test "each step's overrun is counted as it happens, even in a job that's late" {
  var design = with_logger(2)
  design.tasks[1].steps = 3
  design.tasks[1].deadline = 5
  (until, late, overruns) = each((8, 0, 0), (9, 0, 1), (41, 1, 2))
  (kernel, _) = run_live(design, [0, 3], [until])
  expect kernel.task_reports()[1].late == late and kernel.task_reports()[1].overruns == overruns
}

test "a deadline holds no step back, and a job that finds no room in time is late" {
  var design = with_logger(7)
  design.tasks[1].deadline = 8
  (kernel, robot) = run_live(design, [0, 7], [41])
  expect robot.driven == [0, 0, 10, 20, 30] and lags(kernel) == (1, 0)
  expect kernel.task_reports()[1] == TaskReport { name: "logger", late: 1, first_miss: 16 }
}

test "a step may fill the devices' period, and a longer one is refused" {
  expect Kernel.new(with_logger(11)) fails :step_too_long("logger")
  (kernel, _) = run_live(with_logger(10), [0, 10], [49])
  expect kernel.task_reports()[1].worst_response == 12
}

test "while a step is held back, no less urgent job runs, but a more urgent one does" {
  (priority, response) = each((-1, 9), (1, 1))
  var design = with_logger(7)
  design.tasks.push(busy("blink", 40, priority))
  design.tasks[2].offset = 9
  design.tasks[2].longest_step = 1
  (kernel, _) = run_live(design, [0, 7, 1], [50])
  expect kernel.task_reports().map(report => report.worst_response) == [0, 9, response]
}

test "with no sensor or motor, no step is held back" {
  design = Design { tasks: [with_logger(1 << 61).tasks[1]] }
  (kernel, _) = run_live(design, [7], [49])
  expect kernel.task_reports()[0].worst_response == 7
}

test "a simulation holds no step back, and counts no overruns" {
  var kernel = Kernel.new(with_logger(each(2, 7))), rig = Rig {}
  kernel.simulate(edit rig, 49, work => if work.task == 1 { 7 } else { 0 })
  expect kernel.task_reports()[1] == TaskReport { name: "logger", on_time: 1, worst_response: 7 }
}

test "steps that keep to their lengths delay no device, and change no command unless one is late" {
  var rng = random.new(4), compared = 0
  for _ in 0..200 {
    design = random_design_with_steps(edit rng)
    durations = design.tasks.map(task => Ticks(rng.below((task.longest_step else 0) + 1)))
    call_ends = (List.filled_by(rng.below(20), _ => Ticks(rng.below(150))) + [150]).sorted()
    (kernel, robot) = run_live(design, durations, call_ends)
    expect robot.worst_delay == 0 and kernel.task_reports().all(report => report.overruns == 0)
    if kernel.task_reports().any(report => report.late > 0) { continue }

    var undeclared = copy design
    for edit task in undeclared.tasks { task.longest_step = none }
    (_, ideal) = run_live(undeclared, durations.map(_ => Ticks(0)), [150])
    expect robot.driven == ideal.driven
    compared += 1
  }

  // There have to be plenty of runs with late jobs, and plenty without.
  expect 50 <= compared <= 150
}

test "the reported delay of the devices is the longest that the robot saw" (seed: u32) {
  var rng = random.new(seed)
  design = random_design_with_steps(edit rng)
  (kernel, robot) = run_live(design, design.tasks.map(_ => Ticks(rng.below(6))), [100])
  expect kernel.worst_device_lag == robot.worst_delay
}
