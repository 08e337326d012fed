import letkernel { AgeLimit, Recording, Replay }
import system { FakeLog, FakeStdout }

test "the rover gets the same commands in each trial that has no late job" {
  var stdout = FakeStdout.new()
  code = with Console = edit stdout, Log = FakeLog.new() { main() }
  expect code == 0

  lines = stdout.out.utf8_lossy().lines().map(line => "{line}")
  expect lines.has("scan needs 3 slots")
  expect lines.has("  lidar data is 115 to 215 ms old at the wheel")
  expect lines.filter(line => line.ends_with("from the wall")) == [
    "Steps of up to 2 ms: 0 late, the same commands, 200 mm from the wall",
    "Steps of up to 6 ms: 0 late, the same commands, 200 mm from the wall",
    "Steps of up to 17 ms: 43 late, different commands, 184 mm from the wall",
    "In real time: 0 late, the same commands, 200 mm from the wall",
  ]
}

test "the slowest trial's 43 late jobs are listed, and its replay has the same commands" {
  var kernel = Kernel.new(rover_design()), rover = Rover {}, rng = random.new(1)
  kernel.record(run_length)
  kernel.simulate(edit rover, run_length, _ => rng.below(17 * ms + 1))
  recording = Recording.from_text(kernel.recording().to_text())
  expect recording.late_jobs().size == 43

  var replay = Replay.new(rover_design(), recording), commands = List<Int>()
  replay.run(recording.end, (_, _, values) => commands.push(values[0]))
  expect commands == rover.commands and replay.difference_count() == 0
}

test "in ten minutes of the slowest trial, an age limit stops the wheel for its stale lidar data" {
  var design = rover_design()
  design.motors[0].age_limit = AgeLimit { ticks: 500 * ms, safe_values: [0] }
  var kernel = Kernel.new(design), rover = Rover {}, rng = random.new(1)
  kernel.simulate(edit rover, 600_000 * ms, _ => rng.below(17 * ms + 1))

  stop = try kernel.motor_stop("wheel")
  expect stop.cause == :sensor("lidar")
  expect rover.commands[stop.time / (20 * ms)..].all(power => power == 0)
  expect kernel.data_ages()[0].newest_sample is some(range) and range.most > 6000 * ms
}

// Its encoder dies after half a second, and fills in nothing from then on.
data BrokenRover { rover: Rover = Rover {} }

fn is_alive(sensor: Device, time: Ticks) -> Bool { sensor.name != "encoder" or time < 500 * ms }

BrokenRover is Robot {
  fn has_reading(edit self, sensor: Device, time: Ticks) -> Bool { is_alive(sensor, time) }

  fn sample(edit self, sensor: Device, time: Ticks, edit values: [Int]) {
    if is_alive(sensor, time) { @rover.sample(sensor, time, edit values) }
  }

  fn drive(edit self, motor: Device, time: Ticks, values: [Int]) {
    @rover.drive(motor, time, values)
  }
}

test "a rover whose encoder dies stops short of the wall" {
  var design = rover_design()
  design.motors[0].age_limit = AgeLimit { ticks: 300 * ms, safe_values: [0] }
  var kernel = Kernel.new(design), broken = BrokenRover {}
  kernel.simulate(edit broken, run_length, _ => 0)
  expect broken.rover.distance_mm() > gap_mm

  stop = try kernel.motor_stop("wheel")
  expect stop.time == 815 * ms and stop.cause == :sensor("encoder")
}
