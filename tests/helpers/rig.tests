// A robot and some computations for the example tests.
import letkernel { Channel, Design, Device, Job, Motor, Outputs, Robot, Sensor, Task, Ticks }

// Each sensor reads 100 more than the time, and the first value of each motor update is kept.
pub data Rig { driven: List<Int> = [] }

pub Rig is Robot {
  fn sample(edit self, _sensor: Device, time: Ticks, edit values: [Int]) { values[0] = 100 + time }
  fn drive(edit self, _motor: Device, _time: Ticks, values: [Int]) { @driven.push(values[0]) }
}

// Adds the first value of each input to the first value of each of `count` outputs.
pub fn add_up(job: Job, edit outputs: Outputs, input_count: Int, output_count: Int) {
  for output in 0..output_count {
    for input in 0..input_count { outputs.at(output)[0] += job.input(input)[0] }
  }
}

pub fn busy(name: Str, period: Ticks, priority: Int = 0) -> Task {
  Task { name, period, priority, compute: add_up(_, _, 0, 0) }
}

// A sensor, a task that passes its reading on, and a motor, each with a period of 10.
pub fn relay() -> Design {
  Design {
    channels: [Channel { name: "in" }, Channel { name: "out", initial: [-1] }],
    sensors: [Sensor { name: "eye", writes: "in", period: 10 }],
    tasks: [
      Task {
        name: "relay",
        period: 10,
        reads: ["in"],
        writes: ["out"],
        compute: add_up(_, _, 1, 1),
      },
    ],
    motors: [Motor { name: "wheel", reads: "out", period: 10 }],
  }
}
