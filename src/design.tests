fn idle(_job: Job, edit _outputs: Outputs) {}

fn rover() -> Design {
  Design {
    channels: [Channel { name: "speed" }, Channel { name: "goal" }, Channel { name: "power" }],
    sensors: [Sensor { name: "encoder", writes: "speed", period: 5 }],
    tasks: [
      Task { name: "plan", period: 50, reads: ["speed"], writes: ["goal"], compute: idle },
      Task { name: "steer", period: 5, reads: ["speed", "goal"], writes: ["power"], compute: idle },
    ],
    motors: [Motor { name: "wheel", reads: "power", period: 5 }],
  }
}

test "each channel gets the slots that its most demanding reader needs" {
  var design = rover()
  expect design.slots_needed() == Map.of_pairs([("speed", 10), ("goal", 2), ("power", 2)])

  design.tasks[0].deadline = 11
  expect design.slots_needed().get("speed") == 3
}

test "a task that reads its own output needs no extra slot" {
  var design = rover()
  design.tasks[1].reads.push("power")
  expect design.slots_needed().get("power") == 2
}

test "an empty design needs nothing" { expect Design {}.slots_needed().is_empty() }

test "two things of one kind can't share a name" {
  var design = rover()
  (name, kind) = each(("goal", 0), ("encoder", 1), ("plan", 2), ("wheel", 3))
  match kind {
    0 => design.channels.push(Channel { name })
    1 => design.sensors.push(Sensor { name, writes: "speed", period: 1 })
    2 => design.tasks.push(Task { name, period: 1, compute: idle })
    else => design.motors.push(Motor { name, reads: "goal", period: 1 })
  }

  expect design.slots_needed() fails DesignError.duplicate_name(found) and found == name
}

test "a misspelled channel is refused wherever it's used" {
  var design = rover()
  match each(0..4) {
    0 => design.sensors[0].writes = "sped"
    1 => design.tasks[0].reads = ["sped"]
    2 => design.tasks[0].writes = ["sped"]
    else => design.motors[0].reads = "sped"
  }

  expect design.slots_needed() fails :unknown_channel("sped")
}

test "a channel needs a writer" {
  var design = rover()
  design.sensors.clear()
  expect design.slots_needed() fails :no_writer("speed")
}

test "a channel can't have two writers, or be listed twice by one" {
  var design = rover()
  design.tasks[each(0, 1)].writes.push("goal")
  expect design.slots_needed() fails :second_writer("goal")
}

test "a deadline may equal the period, but not exceed it" {
  var design = rover()
  design.tasks[1].deadline = 5
  expect design.slots_needed() succeeds
  design.tasks[1].deadline = 6
  expect design.slots_needed() fails :deadline_after_period("steer")
}

test "a step has to fit a gap in every period, whether its device is a sensor or a motor" {
  var design = rover()
  (sensor_period, motor_period) = each((4, 9), (9, 4))
  design.sensors[0].period = sensor_period
  design.motors.push(Motor { name: "arm", reads: "goal", period: motor_period, offset: 1000 })
  design.tasks[1].longest_step = 4
  expect design.slots_needed() succeeds
  design.tasks[1].longest_step = 5
  expect design.slots_needed() fails :step_too_long("steer")
}

test "with no sensor or motor, a step may have any length" {
  task = Task { name: "think", period: 1, longest_step: 1 << 61, compute: idle }
  expect Design { tasks: [task] }.slots_needed() succeeds
}

test "any task may declare that it remembers from 0 to 1,000 jobs, and no other number" {
  var design = rover()
  if each(false, true) { design.tasks[1].reads.push("power") }
  design.tasks[1].remembers = each(0, 1000)
  expect design.slots_needed() == rover().slots_needed()
  design.tasks[1].remembers = each(-1, 1001, Int.min_value(), Int.max_value())
  expect design.slots_needed() fails :memory_out_of_range("steer")
}

test "each refusal names what's at fault" {
  error = each(
    DesignError.duplicate_name("lidar"),
    :unknown_channel("lidar"),
    :no_writer("lidar"),
    :second_writer("lidar"),
    :deadline_after_period("lidar"),
    :step_too_long("lidar"),
    :memory_out_of_range("lidar"),
    :too_many_slots("lidar"),
    :wrong_safe_value_count("lidar"),
    :no_sensor_reaches("lidar"),
  )

  expect "{error}".contains("lidar")
}

test "a ring is refused only when it would take more than 2^48 bytes" {
  // Each slot has three values and the end of its hold, so it takes at least 32 bytes.
  design = Design { channels: [Channel { name: "pose", initial: [0, 0, 0] }] }
  expect design.check_room([1 << 43]) succeeds
  expect design.check_room([(1 << 43) + 1]) fails :too_many_slots("pose")
}
