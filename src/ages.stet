// Follows sample times along the channels, to say how old the sensor data is at each motor.
//
// Each writer, which is a sensor or a task, keeps a stamp for each sensor that can reach it. A job
// merges its inputs' stamps at its release, and the result is published with its outputs, so a late
// job leaves the old stamps as it leaves the old values. A task's memory is added as it publishes,
// so a late job is no part of that either.
import ./design { Design, Wiring }
import ./greatest { is_first_greatest }
import ./recent { Recent }
import ./routes { Numbering }
import ./timing { Ticks }

// An age in ticks, at a motor's latest update and over all of its updates so far.
pub data AgeRange { latest: Ticks, least: Ticks, most: Ticks }

// How old one sensor's data was when one motor got it. The two ages differ where the data takes
// several routes, and both are none until a sample has arrived.
pub data DataAge {
  motor: Text,
  sensor: Text,
  newest_sample: AgeRange? = none,
  oldest_sample: AgeRange? = none,
}

// When one sensor took the newest and the oldest of the samples behind a value.
data Stamp { newest: Int, oldest: Int }

// Merging this with another stamp gives that other stamp.
const no_samples = Stamp { newest: -1, oldest: Int.max_value() }

// A writer that a task reads, and the position among the task's stamps of each of the writer's.
data Feed { writer: Size, positions: List<u32> }

// Which of a task's earlier on-time jobs can affect its outputs. For the last few, each sensor has
// a record of the oldest sample that each of them read.
type Memory = no_jobs | all_jobs | last_jobs(List<Recent>)

data TaskStamps { feeds: List<Feed>, pending: List<Stamp>, memory: Memory }
data MotorAges { writer: Size, ages: List<DataAge> }

internal type Ages {
  numbering: Numbering,
  published: List<List<Stamp>>,
  tasks: List<TaskStamps>,
  motors: List<MotorAges>,
}

internal fn Ages.new(design: Design, wiring: Wiring) -> Ages {
  numbering = Numbering.new(wiring)
  upstream = routes.sensors_reaching(wiring)
  published = upstream.map(sensors => List.filled(sensors.size, no_samples))

  tasks = List.filled_by(wiring.tasks.size, task => {
    writer = numbering.of_task(task)
    inputs = routes.writers_read_by(wiring, task)

    // The task's Memory stands for its own channels, so they aren't among its feeds.
    feeds = inputs.filter_map(other => {
      if other == writer { return none }
      Feed { writer: other, positions: positions_in(upstream[writer], upstream[other]) }
    })

    remembers = if inputs.has(writer) { design.tasks[task].remembers } else { 0 }
    TaskStamps {
      feeds,
      pending: published[writer],
      memory: Memory.new(remembers, upstream[writer].size),
    }
  })

  motors = List.filled_by(wiring.motors.size, index => {
    writer = routes.writer_for(wiring, index)
    motor = design.motors[index].name
    ages = upstream[writer].map(sensor => DataAge { motor, sensor: design.sensors[sensor].name })
    MotorAges { writer, ages }
  })

  Ages { numbering, published, tasks, motors }
}

fn Memory.new(job_count: Int?, sensor_count: Size) -> Memory {
  earlier = job_count else return :all_jobs
  if earlier == 0 { return :no_jobs }
  :last_jobs(List.filled_by(sensor_count, _ => Recent.new(earlier + 1)))
}

fn positions_in(ascending: [Size], wanted: [Size]) -> List<u32> {
  wanted.map(sensor => u32(ascending.partition_point(other => other < sensor)))
}

internal fn Ages.sample(edit self, sensor: Size, time: Ticks) {
  @published[@numbering.of_sensor(sensor)][0] = Stamp { newest: time, oldest: time }
}

internal fn Ages.release(edit self, task: Size) {
  edit stamps = @tasks[task]
  stamps.pending.fill(no_samples)
  for feed in stamps.feeds {
    for at, input in @published[feed.writer] {
      edit merged = stamps.pending[feed.positions[at]]
      merged.newest = max(merged.newest, input.newest)
      merged.oldest = min(merged.oldest, input.oldest)
    }
  }
}

internal fn Ages.publish(edit self, task: Size) {
  edit published = @published[@numbering.of_task(task)]
  edit stamps = @tasks[task]

  // A memory never has a newer sample than the task's other inputs.
  match edit stamps.memory {
    :no_jobs => {}
    :all_jobs => for at, edit stamp in stamps.pending {
      stamp.oldest = min(stamp.oldest, published[at].oldest)
    }
    :last_jobs(records) => for at, edit stamp in stamps.pending {
      stamp.oldest = records[at].add(stamp.oldest)
    }
  }

  swap(edit published, edit stamps.pending)
}

internal fn Ages.drive(edit self, motor: Size, time: Ticks) {
  edit entry = @motors[motor]
  for at, stamp in @published[entry.writer] {
    if stamp == no_samples { continue }
    edit age = entry.ages[at]
    age.newest_sample = including(age.newest_sample, time - stamp.newest)
    age.oldest_sample = including(age.oldest_sample, time - stamp.oldest)
  }
}

fn including(range: AgeRange?, age: Ticks) -> AgeRange {
  before = range else return AgeRange { latest: age, least: age, most: age }
  AgeRange { latest: age, least: min(before.least, age), most: max(before.most, age) }
}

// For each sensor that reaches a motor, the age of its newest sample behind the channel's value.
internal spec fn Ages.newest_ages(self, motor: Size, time: Int) -> [Int] {
  entry = @motors.get(motor) else return []
  stamps = @published.get(entry.writer) else return []
  stamps.map(stamp => if stamp.newest < 0 { time } else { time - stamp.newest })
}

// Among the sensors that reach a motor, returns the position of the one whose newest sample is the
// oldest, and that sample's age. Among equals, it's the one that was declared first.
internal fn Ages.stalest(self, motor: Size, time: Ticks) -> (Size, Int) {
  spec ages = @newest_ages(motor, time)

  claim is_first_greatest(ages, result.0) and result.1 == ages[result.0]

  stamps = @published[@motors[motor].writer]
  position = stamps.find_min_by(stamp => stamp.sampled_at()) else panic("no sensor reaches a motor")
  (position, time - stamps[position].sampled_at())
}

// Data that hasn't arrived yet counts as sampled at instant 0.
fn Stamp.sampled_at(self) -> Int { max(@newest, 0) }

internal fn Ages.sensor_name(self, motor: Size, position: Size) -> Str {
  @motors[motor].ages[position].sensor
}

internal fn Ages.report(self) -> List<DataAge> { @motors.flat_map(motor => motor.ages) }
