// A rover drives up to a wall and stops short of it. The experiment is run with several sets of
// execution times, and then in real time, to show that its wheel gets the same commands in each.
// A tick is a microsecond.
import clock { Timer }
import letkernel {
  Channel, Design, Device, Job, Kernel, Motor, Outputs, Robot, Sensor, Task, Ticks, TimeSource,
}
import random

const ms = 1000
const run_length = 3000 * ms
const beam_count = 360
const map_steps = 10
const wall_mm = 1000
const gap_mm = 200

fn rover_design() -> Design {
  Design {
    channels: [
      Channel { name: "scan", initial: List.filled(beam_count, 0) },
      Channel { name: "speed" },
      Channel { name: "clearance" },
      Channel { name: "power" },
    ],
    sensors: [
      Sensor { name: "lidar", writes: "scan", period: 40 * ms },
      Sensor { name: "encoder", writes: "speed", period: 5 * ms },
    ],
    tasks: [
      Task {
        name: "map",
        period: 100 * ms,
        reads: ["scan"],
        writes: ["clearance"],
        steps: map_steps,
        compute: find_clearance,
      },
      Task {
        name: "steer",
        period: 20 * ms,
        deadline: 15 * ms,
        reads: ["clearance", "speed", "power"],
        writes: ["power"],
        compute: steer,
      },
    ],
    motors: [Motor { name: "wheel", reads: "power", period: 20 * ms, offset: 15 * ms }],
  }
}

// Finds the shortest beam. Each step looks at one sector, so that steering can run in between.
fn find_clearance(job: Job, edit outputs: Outputs) {
  sector_size = beam_count / map_steps
  start = job.step * sector_size
  edit nearest = outputs.at(0)[0]
  if job.step == 0 { nearest = Int.max_value() }
  for distance in job.input(0)[start..start + sector_size] { nearest = min(nearest, distance) }
}

// Nudges the last power toward a speed that falls as the wall comes closer.
fn steer(job: Job, edit outputs: Outputs) {
  (clearance, speed, power) = (job.input(0)[0], job.input(1)[0], job.input(2)[0])
  wanted = (2 * (clearance - gap_mm)).clamp(0, 600)
  outputs.at(0)[0] = power + (wanted - speed) / 2
}

// A model of the hardware, whose speed follows its power.
data Rover { micrometers: Int = 0, mm_per_second: Int = 0, commands: List<Int> = [] }

Rover is Robot {
  fn sample(edit self, sensor: Device, _time: Ticks, edit values: [Int]) {
    if sensor.name == "encoder" {
      values[0] = @mm_per_second
    } else {
      for beam in 0..values.size {
        values[beam] = @distance_mm() + (beam - beam_count / 2).abs() * 5
      }
    }
  }

  fn drive(edit self, _motor: Device, _time: Ticks, values: [Int]) {
    @commands.push(values[0])
    @mm_per_second += (values[0] - @mm_per_second) * 3 / 4
    @micrometers += @mm_per_second * 20
  }
}

fn Rover.distance_mm(self) -> Int { wall_mm - @micrometers / 1000 }

data WallClock { start_micros: Int }

WallClock is TimeSource {
  fn now(edit self) -> Ticks { Clock.monotonic_micros() - @start_micros }

  fn wait_until(edit self, time: Ticks) {
    _ = Timer.sleep(1us * max(time - (Clock.monotonic_micros() - @start_micros), 0))
  }
}

data Trial { kernel: Kernel, rover: Rover = Rover {} }

// Each step takes a random time, up to `longest_step`.
fn simulated_trial(longest_step: Ticks) -> Trial {
  var trial = Trial { kernel: Kernel.new(rover_design()) }, rng = random.new(1)
  trial.kernel.simulate(edit trial.rover, run_length, _ => rng.below(longest_step + 1))
  trial
}

fn real_time_trial() -> Trial {
  var trial = Trial { kernel: Kernel.new(rover_design()) }
  var wall_clock = WallClock { start_micros: Clock.monotonic_micros() }
  trial.kernel.run(edit trial.rover, run_length, edit wall_clock)
  trial
}

fn Trial.print(self, title: Str, ideal: Trial) {
  late = @kernel.task_reports().sum(report => report.late)
  verdict = if @rover.commands == ideal.rover.commands { "the same" } else { "different" }
  Console.print("{title}: {late} late, {verdict} commands, {@rover.distance_mm()} mm from the wall")
  for age in @kernel.data_ages() {
    range = age.newest_sample else continue
    Console.print(
      "  {age.sensor} data is {range.least / ms} to {range.most / ms} ms old at the {age.motor}"
    )
  }
}

fn main() {
  for name, slots in rover_design().slots_needed() { Console.print("{name} needs {slots} slots") }

  ideal = simulated_trial(0)
  for longest_ms in [2, 6, 17] {
    simulated_trial(longest_ms * ms).print("Steps of up to {longest_ms} ms", ideal)
  }

  real_time_trial().print("In real time", ideal)
}
