import letkernel { Design, PositiveTicks }
import ./live { run_live }
import ./rig { busy, relay }

// An urgent task copies a sensor to a motor every 10 ticks. An unrelated logger is released at 8.
fn with_logger(longest_step: PositiveTicks?) -> Design {
  var design = relay()
  design.channels[1].initial = [0]
  design.tasks[0].priority = 1
  design.tasks.push(busy("logger", 40))
  design.tasks[1].offset = 8
  design.tasks[1].longest_step = longest_step
  design
}

test "an unrelated task's step doesn't change the commands, however long it takes" {
  (_, robot) = run_live(with_logger(7), [0, each(1..=7)], [49])
  expect robot.driven == [0, 0, 10, 20, 30]
}
