import letkernel { Channel, Motor, Part, Replay, Sensor }
import ./helpers/rig { busy }
import ./helpers/steering { Trial, recorded, replayed, steering }

const stall = Trial { until: 61, slow: [20, 30] }

test "a design's own replay lists nothing, and counts the updates that it has compared so far" {
  var replay = Replay.new(steering(), recorded(stall))
  expect replay.new_parts().is_empty() and replay.ignored_parts().is_empty()
  for (until, count) in [(0, 0), (25, 3), (61, 7)] {
    replay.run(until, (_, _, _) => {})
    expect replay.compared_count() == count
  }
}

test "a replay says that a renamed task and motor are new, and that it compared nothing" {
  var design = steering()
  design.tasks[0].name = "drive"
  design.motors[0].name = "left"
  (replay, _) = replayed(design, recorded(stall))
  expect replay.new_parts() == [:task("drive"), :motor("left")]
  expect replay.ignored_parts() == [:task("steer"), :motor("wheel")]
  expect replay.compared_count() == 0 and replay.difference_count() == 0
}

test "with only its task renamed, a motor is still compared" {
  var design = steering()
  design.tasks[0].name = "drive"
  (replay, _) = replayed(design, recorded(stall))
  expect replay.new_parts() == [:task("drive")] and replay.ignored_parts() == [:task("steer")]
  expect replay.compared_count() == 7 and replay.difference_count() == 4
}

test "the lists are ready before any replaying, in their own orders, and tell kinds of one name apart" {
  var before = steering(), after = steering()
  for name in ["z", "a"] {
    before.channels.push(Channel { name })
    before.sensors.push(Sensor { name, writes: name, period: 10 })
    before.motors.push(Motor { name: "{name}2", reads: "power", period: 10 })
    after.tasks.push(busy("{name}2", 10))
    after.motors.push(Motor { name, reads: "power", period: 10 })
  }

  replay = Replay.new(after, recorded(stall, before))
  expect replay.new_parts() == [:task("z2"), :task("a2"), :motor("z"), :motor("a")]
  expect replay.ignored_parts() == [:sensor("z"), :sensor("a"), :motor("z2"), :motor("a2")]
}

test "if several parts have changed, the refusal names a sensor, else a task, else a motor" {
  var design = steering()
  recording = recorded(Trial { until: 61 })
  design.motors[0].period = 20
  expect Replay.new(design, recording) fails :changed_motor("wheel")
  design.tasks[0].period = 20
  expect Replay.new(design, recording) fails :changed_task("steer")
  design.sensors[0].period = 20
  expect Replay.new(design, recording) fails :changed_sensor("encoder")
}

test "a part prints with its kind" {
  expect [Part.sensor("a"), :task("b"), :motor("c")].map(part => "{part}")
    == ["the sensor a", "the task b", "the motor c"]
}
