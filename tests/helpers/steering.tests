// A small design whose motor has an age limit: a task steers a wheel by an encoder's readings.
import letkernel {
  AgeLimit, Channel, Design, Job, Motor, Outputs, Recording, Replay, Sensor, Task, Ticks, Work,
}

fn steer(job: Job, edit outputs: Outputs) { outputs.at(0)[0] = job.input(0)[0] + 100 }

pub fn steering(limit: Int = 20) -> Design {
  age_limit = AgeLimit { ticks: limit, safe_values: [-1] }
  Design {
    channels: [Channel { name: "speed" }, Channel { name: "power" }],
    sensors: [Sensor { name: "encoder", writes: "speed", period: 10 }],
    tasks: [
      Task { name: "steer", period: 10, reads: ["speed"], writes: ["power"], compute: steer },
    ],
    motors: [Motor { name: "wheel", reads: "power", period: 10, age_limit }],
  }
}

// The jobs with these releases are late.
pub fn slow_at(work: Work, releases: [Int]) -> Ticks {
  if releases.has(work.job * 10) { 12 } else { 1 }
}

// Returns the replay at its end, and what its motors got.
pub fn replayed(design: Design, recording: Recording) -> (Replay, List<Int>) {
  var replay = Replay.new(design, recording), driven = List<Int>()
  replay.run(recording.end, (_, _, values) => driven.push(values[0]))
  (replay, driven)
}
