// Compares the oldest ages with the data itself, with no model of the kernel's rule. A value has a
// place for each sensor, which holds the time of the oldest sample that went into it.
import letkernel { Channel, Design, Job, Kernel, Outputs }
import random { Rng }
import ./helpers/tracer { Tracer }
import ./helpers/worlds { Jitter, random_design, random_outages }

const no_sample = Int.max_value()

// Every input goes into every output, so a task that reads its own channel forgets nothing.
fn blend(job: Job, edit outputs: Outputs, input_count: Int, output_count: Int) {
  for output in 0..output_count {
    for sensor, edit oldest in outputs.at(output) {
      oldest = no_sample
      for input in 0..input_count { oldest = min(oldest, job.input(input)[sensor]) }
    }
  }
}

// Its last input and output are a delay line, which keeps what its last `length` jobs read.
fn filter(job: Job, edit outputs: Outputs, input_count: Int, output_count: Int, length: Int) {
  line = job.input(input_count)
  width = line.size / length
  outputs.at(output_count)[width..].copy_from(line[..line.size - width])
  for sensor in 0..width {
    var oldest = no_sample
    for input in 0..input_count { oldest = min(oldest, job.input(input)[sensor]) }
    outputs.at(output_count)[sensor] = oldest
    for earlier in 0..length { oldest = min(oldest, line[earlier * width + sensor]) }
    for output in 0..output_count { outputs.at(output)[sensor] = oldest }
  }
}

fn traced_design(edit rng: Rng) -> Design {
  var design = random_design(edit rng)
  blank = List.filled(design.sensors.size, no_sample)
  for edit channel in design.channels { channel.initial = blank }
  var lines = List<Channel>()
  for edit task in design.tasks {
    if rng.below(2) == 0 {
      if task.writes.first() is some(own) and rng.below(2) == 0 { task.reads.push(own) }
      task.compute = blend(_, _, task.reads.size, task.writes.size)
    } else {
      length = 1 + rng.below(5)
      task.reads = task.reads.filter(name => not task.writes.has(name))
      task.remembers = length
      task.compute = filter(_, _, task.reads.size, task.writes.size, length)
      task.reads.push(task.name)
      task.writes.push(task.name)
      lines.push(Channel { name: task.name, initial: List.filled(length * blank.size, no_sample) })
    }
  }

  design.channels += lines
  design
}

test "the oldest age is that of the oldest data in a motor's value, whatever is late or missed" (
  seed: u32,
) {
  var rng = random.new(seed)
  design = traced_design(edit rng)
  var kernel = Kernel.new(design)
  var robot = Tracer { blank: no_sample, outages: random_outages(design, 150, edit rng) }
  jitter = Jitter { seed, most: rng.below(4) }

  // The age of the oldest data in each motor's latest value, by the motor and the sensor.
  var true_ages = Map<(Text, Text), Int>()
  for until in 1..=150 {
    kernel.simulate(edit robot, until, work => jitter.of(work))
    for motor, (time, values) in robot.latest {
      for sensor, oldest in values {
        if oldest != no_sample { true_ages[(motor, "s{sensor}")] = time - oldest }
      }
    }

    reported = kernel.data_ages().filter_map(
      age => age.oldest_sample.map(range => ((age.motor, age.sensor), Int(range.latest)))
    )
    expect Map.of_pairs(reported) == true_ages
  }
}
