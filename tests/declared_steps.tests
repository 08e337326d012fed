import letkernel { Design, PositiveTicks, Ticks }
import random
import ./live { run_live }
import ./rig { busy, relay }
import ./worlds { random_design_with_steps }

// An urgent task copies a sensor to a motor every 10 ticks. An unrelated logger is released at 8.
fn with_logger(longest_step: PositiveTicks?) -> Design {
  var design = relay()
  design.channels[1].initial = [0]
  design.tasks[0].priority = 1
  design.tasks.push(busy("logger", 40))
  design.tasks[1].offset = 8
  design.tasks[1].longest_step = longest_step
  design
}

test "an unrelated task's step doesn't change the commands, however long it takes" {
  (_, robot) = run_live(with_logger(7), [0, each(1..=7)], [49])
  expect robot.driven == [0, 0, 10, 20, 30]
}

test "steps that keep to their lengths delay no device, and change no command unless one is late" {
  var rng = random.new(4), compared = 0
  for _ in 0..200 {
    design = random_design_with_steps(edit rng)
    durations = design.tasks.map(task => Ticks(rng.below((task.longest_step else 0) + 1)))
    stops = (List.filled_by(rng.below(20), _ => Ticks(rng.below(150))) + [150]).sorted()
    (kernel, robot) = run_live(design, durations, stops)
    expect robot.worst_delay == 0
    if kernel.task_reports().any(report => report.late > 0) { continue }

    var undeclared = copy design
    for edit task in undeclared.tasks { task.longest_step = none }
    (_, ideal) = run_live(undeclared, durations.map(_ => Ticks(0)), [150])
    expect robot.driven == ideal.driven
    compared += 1
  }

  // There have to be plenty of runs with late jobs, and plenty without.
  expect 50 <= compared <= 150
}
