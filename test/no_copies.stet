// Checks that sensors, jobs and motors are handed a channel's own slot. The compiler rules out a
// copy in new memory, and the time limit catches any other: copying these channels for each read
// would move 16 TB.
import letkernel {
  Channel, Design, Device, Job, Kernel, Motor, Outputs, Replay, Robot, Sensor, Task, Ticks,
  TimeSource,
}

const channel_size = 1_000_000
const run_length = 500_000
const time_limit = 20s

fn draw_map(job: Job, edit outputs: Outputs) { outputs.at(0)[0] = job.input(0)[0] + 1 }

fn glance(job: Job, edit outputs: Outputs) { outputs.at(0)[0] = job.input(0)[0] + job.input(1)[0] }

// A sensor and a task each write a large channel once, and a task and a motor read it at every
// tick.
fn large_channels() -> Design {
  initial = List.filled(channel_size, 0)
  Design {
    channels: [
      Channel { name: "image", initial },
      Channel { name: "map", initial },
      Channel { name: "sum" },
    ],
    sensors: [Sensor { name: "camera", writes: "image", period: run_length / 2 }],
    tasks: [
      Task {
        name: "draw",
        period: run_length,
        deadline: 1,
        reads: ["image"],
        writes: ["map"],
        compute: draw_map,
      },
      Task { name: "glance", period: 1, reads: ["image", "map"], writes: ["sum"], compute: glance },
    ],
    motors: [
      Motor { name: "screen", reads: "image", period: 1 },
      Motor { name: "plotter", reads: "map", period: 1 },
      Motor { name: "dial", reads: "sum", period: 1 },
    ],
  }
}

data Display { latest: [Int; 3] = [0; 3] }

Display is Robot {
  // The camera misses its second sample.
  fn has_reading(edit self, _sensor: Device, time: Ticks) -> Bool { time == 0 }

  fn sample(edit self, _sensor: Device, _time: Ticks, edit values: [Int]) { values[0] = 7 }
  fn drive(edit self, motor: Device, _time: Ticks, values: [Int]) {
    @latest[motor.index] = values[0]
  }
}

data InstantClock { time: Ticks = 0 }

InstantClock is TimeSource {
  fn now(edit self) -> Ticks { @time }
  fn wait_until(edit self, time: Ticks) { @time = time }
}

fn run_both_ways(edit kernel: Kernel, edit robot: Display) {
  claim never allocates

  kernel.simulate(edit robot, kernel.now + 50, _ => 0)
  var clock = InstantClock { time: kernel.now }
  kernel.run(edit robot, kernel.now + 50, edit clock)
}

fn replay_all(edit replay: Replay, until: Ticks, edit robot: Display) {
  claim never allocates

  replay.run(until, (motor, time, values) => robot.drive(motor, time, values))
}

// The motors that read the large channels are new to the recording, so nothing has to compare
// those.
fn check_replay() {
  var design = large_channels()
  design.motors.retain(motor => motor.name == "dial")
  var kernel = Kernel.new(design), robot = Display {}
  kernel.record(run_length)
  while kernel.now < run_length { run_both_ways(edit kernel, edit robot) }

  var replay = Replay.new(large_channels(), kernel.recording())
  replay_all(edit replay, run_length, edit robot)
  if robot.latest != [7, 8, 15] or replay.difference_count() > 0 { panic("the replay went wrong") }
}

fn main() {
  var kernel = Kernel.new(large_channels()), robot = Display {}
  start = Clock.monotonic()
  while kernel.now < run_length {
    run_both_ways(edit kernel, edit robot)
    if Clock.monotonic() - start > time_limit { panic("a large channel is slow to read") }
  }

  if robot.latest != [7, 8, 15] { panic("a motor got the wrong value") }

  check_replay()
  if Clock.monotonic() - start > time_limit { panic("a large channel is slow to replay") }
}
