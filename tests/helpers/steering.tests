// A small design whose motor has an age limit: a task steers a wheel by an encoder's readings.
import letkernel {
  AgeLimit, Channel, Design, Job, Kernel, Motor, Outputs, Recording, Replay, Sensor, Task, Ticks,
  Work,
}
import ./bench { Bench }

fn steer(job: Job, edit outputs: Outputs) { outputs.at(0)[0] = job.input(0)[0] + 100 }

pub fn steering(limit: Int = 20) -> Design {
  age_limit = AgeLimit { ticks: limit, safe_values: [-1] }
  Design {
    channels: [Channel { name: "speed" }, Channel { name: "power" }],
    sensors: [Sensor { name: "encoder", writes: "speed", period: 10 }],
    tasks: [
      Task { name: "steer", period: 10, reads: ["speed"], writes: ["power"], compute: steer },
    ],
    motors: [Motor { name: "wheel", reads: "power", period: 10, age_limit }],
  }
}

// The jobs with these releases are late.
pub fn slow_at(work: Work, releases: [Int]) -> Ticks {
  if releases.has(work.job * 10) { 12 } else { 1 }
}

// A simulation until `until`, in which the jobs with the `slow` releases are late, the samples at
// the `missed` instants are missed, and the wheel is restarted at each of `restarts`.
pub data Trial {
  until: Ticks,
  slow: List<Int> = [],
  missed: List<Int> = [],
  restarts: List<Ticks> = [],
}

// Returns the trial's recording, and what the motors got.
pub fn recorded_run(trial: Trial, design: Design, limit: Ticks) -> (Recording, List<Int>) {
  var kernel = Kernel.new(design), bench = Bench { missed: trial.missed }
  kernel.record(limit)
  for time in trial.restarts {
    kernel.simulate(edit bench, time, work => slow_at(work, trial.slow))
    kernel.restart("wheel")
  }

  kernel.simulate(edit bench, trial.until, work => slow_at(work, trial.slow))
  (kernel.recording(), bench.driven)
}

pub fn recorded(trial: Trial, design: Design = steering(), limit: Ticks = 100) -> Recording {
  recorded_run(trial, design, limit).0
}

// Returns the replay at its end, and what its motors got.
pub fn replayed(design: Design, recording: Recording) -> (Replay, List<Int>) {
  var replay = Replay.new(design, recording), driven = List<Int>()
  replay.run(recording.end, (_, _, values) => driven.push(values[0]))
  (replay, driven)
}
