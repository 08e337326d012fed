// Random designs, with a robot and computations in which any wrong value shows at the motors.
import letkernel {
  AgeLimit, Channel, Design, Device, Job, Motor, Outputs, Robot, Sensor, Task, Ticks, Work,
}
import random { Rng }

pub fn mix(a: Int, b: Int) -> Int { (a * 31 + b * 17 + 1).floor_mod(1_000_003) }

// Every step reads every input again, and builds on what the outputs already hold.
fn stir(job: Job, edit outputs: Outputs, input_count: Int, output_count: Int) {
  var digest = mix(mix(job.number, job.release), job.step)
  for input in 0..input_count {
    for value in job.input(input) { digest = mix(digest, value) }
  }

  for output in 0..output_count {
    for edit value in outputs.at(output) { value = mix(value, digest + output) }
  }
}

pub fn reading(sensor: Int, time: Int, position: Int) -> Int { mix(mix(sensor, time), position) }

// The instants at which a sensor has no reading, by its name.
pub type Outages = Set<(Text, Int)>

// Each sensor is sound, or has a few outages, each of which may last to the end.
pub fn random_outages(design: Design, until: Int, edit rng: Rng) -> Outages {
  var outages = Outages()
  for sensor in design.sensors {
    for _ in 0..rng.below(2) * rng.below(8) {
      start = if rng.below(8) == 0 { 0 } else { rng.below(until) }
      length = if rng.below(12) == 0 { until } else { 1 + rng.below(20) }
      for time in start..start + length { outages.add((sensor.name, time)) }
    }
  }

  outages
}

// Keeps the updates that each motor got, by its name.
pub data Recorder { outages: Outages = Set(), updates: Map<Text, List<(Int, List<Int>)>> = Map() }

pub Recorder is Robot {
  fn has_reading(edit self, sensor: Device, time: Ticks) -> Bool {
    not @outages.has((sensor.name, time))
  }

  fn sample(edit self, sensor: Device, time: Ticks, edit values: [Int]) {
    for position in 0..values.size { values[position] += reading(sensor.index, time, position) }
  }

  fn drive(edit self, motor: Device, time: Ticks, values: [Int]) {
    @updates.get_or_insert(motor.name, []).push((time, copy values))
  }
}

// Any task may read any channel, so these have feedback loops. Each channel has a motor.
pub fn random_design(edit rng: Rng) -> Design {
  var design = Design {}
  for index in 0..1 + rng.below(3) {
    writes = add_channel(edit design, edit rng)
    design.sensors.push(Sensor {
      name: "s{index}",
      writes,
      period: 1 + rng.below(8),
      offset: rng.below(6),
    })
  }

  outputs = List.filled_by(1 + rng.below(5), _ => {
    List.filled_by(rng.below(3), _ => add_channel(edit design, edit rng))
  })

  for index, writes in outputs {
    reads = List.filled_by(rng.below(4), _ => "c{rng.below(design.channels.size)}")
    period = 2 + rng.below(15)
    design.tasks.push(Task {
      name: "t{index}",
      period,
      offset: rng.below(2) * rng.below(20),
      deadline: if rng.below(2) == 0 { none } else { 1 + rng.below(period) },
      priority: rng.below(2) * rng.below(3),
      reads,
      writes,
      steps: 1 + rng.below(3),
      compute: stir(_, _, reads.size, writes.size),
    })
  }

  for index in 0..design.channels.size {
    period = 1 + rng.below(5)
    design.motors.push(Motor { name: "m{index}", reads: "c{index}", period, offset: rng.below(6) })
  }

  design
}

// A random design whose sensors and motors leave gaps, and each of whose tasks declares its steps.
pub fn random_design_with_steps(edit rng: Rng) -> Design {
  var design = random_design(edit rng)
  gap = 2 + rng.below(4)
  for edit sensor in design.sensors {
    sensor.period *= gap
    sensor.offset = sensor.offset * gap + rng.below(2) * rng.below(2)
  }

  for edit motor in design.motors {
    motor.period *= gap
    motor.offset *= gap
  }

  // A sensor that's a tick behind can shorten a gap, and a step that fits none is refused.
  longest = if leaves_room(design, gap) { gap } else { gap - 1 }
  for edit task in design.tasks {
    task.period *= gap
    task.deadline = task.deadline.map(deadline => deadline * gap)
    task.longest_step = min(1 + rng.below(gap), longest)
  }

  design
}

// Whether the devices of each period leave some time at which a step of this length could start.
fn leaves_room(design: Design, length: Int) -> Bool {
  devices = design.sensors.map(sensor => (sensor.period, sensor.offset))
    + design.motors.map(motor => (motor.period, motor.offset))
  devices.all(((period, _)) => {
    List.filled_by(period, start => start).any(start => {
      devices.all(
        ((other, offset)) => other != period or (offset - start - 1).floor_mod(period) + 1 >= length
      )
    })
  })
}

// A random design in which some tasks are often late, and the rest are urgent and read every sensor
// too, so that their data stays fresh.
pub fn design_with_hidden_routes(edit rng: Rng) -> Design {
  var design = random_design(edit rng)
  outputs = design.tasks.flat_map(task => task.writes)
  for edit task in design.tasks {
    if rng.below(2) == 0 {
      task = Task { ..task, period: 2 + rng.below(3), deadline: 1, priority: -1, steps: 3 }
    } else {
      reads = design.sensors.map(sensor => sensor.writes) + outputs.filter(_ => rng.below(2) == 0)
      compute = stir(_, _, reads.size, task.writes.size)
      task = Task { ..task, period: 6, deadline: none, priority: 1, steps: 1, reads, compute }
    }
  }

  design
}

// Whether data can flow from one channel to another.
pub fn reaches(design: Design, from: Str, to: Str) -> Bool {
  var reached = Set<Text>()
  reached.add(from)
  for _ in design.tasks {
    for task in design.tasks {
      if task.reads.any(name => reached.has(name)) { reached.extend(task.writes) }
    }
  }

  reached.has(to)
}

// The same design with new limits on most of the motors that a sensor can reach. The safe values
// are negative, so no channel has them.
pub fn with_age_limits(take design: Design, edit rng: Rng) -> Design {
  for index in 0..design.motors.size {
    reads = design.motors[index].reads
    channel = design.channels.first_where(one => one.name == reads) else panic("no such channel")
    safe_values = List.filled_by(channel.initial.size, i => -1 - i - 10 * index)
    is_reached = design.sensors.any(sensor => reaches(design, sensor.writes, reads))
    design.motors[index].age_limit = if is_reached and rng.below(4) > 0 {
      AgeLimit { ticks: rng.below(8) * rng.below(8), safe_values }
    } else {
      none
    }
  }

  design
}

// The same design in another order, with some of each change that a replay allows.
pub fn changed_design(take design: Design, edit rng: Rng) -> Design {
  rng.shuffle(edit design.channels)
  rng.shuffle(edit design.sensors)
  rng.shuffle(edit design.tasks)
  rng.shuffle(edit design.motors)
  design.tasks.retain(task => task.writes.size > 0 or rng.below(2) == 0)
  design.motors.retain(_ => rng.below(6) > 0)
  for edit task in design.tasks {
    task.priority = rng.below(3)
    match rng.below(8) {
      0 => task.name = "new {task.name}"
      1 => task.steps += 1
      2 => for edit name in task.reads { name = "c{rng.below(design.channels.size)}" }
      else => {}
    }
  }

  for edit motor in design.motors {
    if rng.below(6) == 0 {
      motor = Motor { ..motor, name: "new {motor.name}", offset: 1 }
    }
  }

  // A task takes the place of a sensor.
  if rng.below(4) == 0 and design.sensors.pop() is some(sensor) {
    design.tasks.push(Task {
      name: sensor.name,
      period: 7,
      writes: [sensor.writes],
      compute: stir(_, _, 0, 1),
    })
  }

  design
}

fn add_channel(edit design: Design, edit rng: Rng) -> Text {
  name = "c{design.channels.size}"
  design.channels.push(Channel { name, initial: List.filled_by(rng.below(4), i => 5 + i) })
  name
}

// Execution times from 0 to `most`, which don't depend on the order in which they're asked for.
pub data Jitter { seed: Int, most: Int }

pub fn Jitter.of(self, work: Work) -> Ticks {
  var rng = random.new(mix(mix(mix(@seed, work.task), work.job), work.step))
  rng.below(@most + 1)
}
