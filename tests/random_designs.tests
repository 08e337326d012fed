import letkernel { Design, Kernel }
import random
import ./model { run_model }
import ./worlds { Jitter, Recorder, random_design }

const run_length = 120

test "any design runs as the plain model does, however the run is cut up" (seed: u32) {
  var rng = random.new(seed)
  design = random_design(edit rng)
  jitter = Jitter { seed, most: rng.below(5) }
  var kernel = Kernel.new(design), robot = Recorder {}
  while kernel.now < run_length {
    kernel.simulate(
      edit robot,
      min(kernel.now + rng.below(30), run_length),
      work => jitter.of(work),
    )
  }

  expected = run_model(design, jitter, run_length)
  expect robot.updates == expected.updates
  expect kernel.task_reports() == expected.reports

  arrived = kernel.data_ages().filter(age => age.newest_sample is not none)
  expect Map.of(arrived, age => ((age.motor, age.sensor), age)) == expected.ages
}

// Returns what the motors got, or none if a job was late.
fn punctual_run(design: Design, jitter: Jitter) -> Recorder? {
  var kernel = Kernel.new(design), robot = Recorder {}
  kernel.simulate(edit robot, run_length, work => jitter.of(work))
  if kernel.task_reports().all(report => report.late == 0) { robot } else { none }
}

test "if no job is late, neither execution times nor priorities change what the motors get" {
  var rng = random.new(1), compared = 0
  for _ in 0..150 {
    var design = random_design(edit rng)
    ideal = try punctual_run(design, Jitter { seed: 0, most: 0 })
    for seed in 0..4 {
      for edit task in design.tasks { task.priority = rng.below(2) * seed }
      if punctual_run(design, Jitter { seed, most: 1 + seed % 2 }) is some(run) {
        expect run == ideal
        compared += 1
      }
    }
  }

  // Overloaded runs prove nothing here, so make sure that there were plenty of others.
  expect compared >= 100
}
