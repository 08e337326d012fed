import letkernel { Design, Kernel, PositiveTicks }
import random { Rng }
import ./helpers/clocks { ScriptedClock }
import ./helpers/model { Outcome, arrived_ages, event_count, run_model, run_model_by_clock }
import ./helpers/worlds {
  Jitter, Recorder, random_design, random_design_with_steps, random_outages,
}

const run_length = 120

test "any design runs as the plain model does, however the run is cut up" (seed: u32) {
  var rng = random.new(seed)
  design = if each(false, true) { mixed_design(edit rng) } else { random_design(edit rng) }
  jitter = Jitter { seed, most: rng.below(5) }
  outages = if each(false, true) { random_outages(design, run_length, edit rng) } else { Set() }
  var kernel = Kernel.new(design), robot = Recorder { outages }
  while kernel.now < run_length {
    kernel.simulate(
      edit robot,
      min(kernel.now + rng.below(30), run_length),
      work => jitter.of(work),
    )
  }

  expect_outcome(kernel, robot, run_model(design, jitter, run_length, outages: outages))
}

test "with periods of any length, a design is refused for its slots or else runs" (seed: u32) {
  var rng = random.new(seed)
  var design = random_design(edit rng)
  for edit sensor in design.sensors { maybe_stretch(edit sensor.period, edit rng) }
  for edit task in design.tasks { maybe_stretch(edit task.period, edit rng) }
  for edit motor in design.motors { maybe_stretch(edit motor.period, edit rng) }

  // These periods give a ring either a few hundred slots at most, or more than any machine has.
  if design.slots_needed().any((_, slots) => slots > 1000) {
    expect Kernel.new(design) fails :too_many_slots(_)
    return
  }

  jitter = Jitter { seed, most: rng.below(5) }
  var kernel = Kernel.new(design), robot = Recorder {}
  kernel.simulate(edit robot, run_length, work => jitter.of(work))
  expect_outcome(kernel, robot, run_model(design, jitter, run_length))
}

// Most of its tasks declare their steps, and half declare how many jobs they remember.
fn mixed_design(edit rng: Rng) -> Design {
  var design = random_design_with_steps(edit rng)
  for edit task in design.tasks {
    if rng.below(4) == 0 { task.longest_step = none }
    if rng.below(2) == 0 { task.remembers = rng.below(4) }
  }

  design
}

fn maybe_stretch(edit period: PositiveTicks, edit rng: Rng) {
  if rng.below(3) == 0 { period = (1 << (52 + rng.below(10))) - rng.below(3) }
}

test "any design runs in real time as the model does, with stalls and inexact waits" (seed: u32) {
  var rng = random.new(seed)
  design = if each(false, true) { mixed_design(edit rng) } else { random_design(edit rng) }
  (rarity, longest) = (1 + rng.below(20), 1 + rng.below(12))
  script = ScriptedClock {
    delays: List.filled_by(2000, _ => if rng.below(rarity) == 0 {
      rng.below(longest + 1)
    } else {
      0
    }),
    oversleeps: List.filled_by(200, _ => rng.below(2) * (rng.below(7) - 3)),
  }

  call_ends = (List.filled_by(rng.below(6), _ => rng.below(run_length)) + [run_length]).sorted()
  var kernel = Kernel.new(design)
  var robot = Recorder {}
  var clock = copy script
  var model_clock = copy script
  for until in call_ends { kernel.run(edit robot, until, edit clock) }
  expect_outcome(kernel, robot, run_model_by_clock(design, edit model_clock, call_ends))
}

test "if each step takes a tick, a run in real time has a simulation's late jobs and commands" {
  var rng = random.new(3), mixed_count = 0
  for _ in 0..60 {
    design = random_design(edit rng)

    // Events take no time. The reading that follows them ends a step, or a wait of one tick.
    var clock = ScriptedClock { delays: [0], oversleeps: List.filled(run_length, -run_length) }
    for now in 0..run_length {
      clock.delays += List.filled(event_count(design, now), 0) + [1]
    }

    var kernel = Kernel.new(design), robot = Recorder {}
    kernel.run(edit robot, run_length, edit clock)
    var twin = Kernel.new(design), twin_robot = Recorder {}
    twin.simulate(edit twin_robot, run_length, _ => 1)
    expect robot == twin_robot and kernel.data_ages() == twin.data_ages()
    expect kernel.task_reports() == twin.task_reports()
    if kernel.task_reports().any(report => report.late > 0 and report.on_time > 0) {
      mixed_count += 1
    }
  }

  // What matters here is a task that's late only some of the time.
  expect mixed_count >= 20
}

fn expect_outcome(kernel: Kernel, robot: Recorder, expected: Outcome) {
  expect robot.updates == expected.updates
  expect kernel.task_reports() == expected.reports
  expect kernel.worst_lag == expected.worst_lag
    and kernel.worst_device_lag == expected.worst_device_lag
  expect arrived_ages(kernel.data_ages()) == expected.ages
}

// Returns what the motors got, or none if a job was late.
fn punctual_run(design: Design, jitter: Jitter) -> Recorder? {
  var kernel = Kernel.new(design), robot = Recorder {}
  kernel.simulate(edit robot, run_length, work => jitter.of(work))
  if kernel.task_reports().all(report => report.late == 0) { robot } else { none }
}

test "if no job is late, neither execution times nor priorities change what the motors get" {
  var rng = random.new(1), compared = 0
  for _ in 0..150 {
    var design = random_design(edit rng)
    ideal = try punctual_run(design, Jitter { seed: 0, most: 0 })
    for seed in 0..4 {
      for edit task in design.tasks { task.priority = rng.below(2) * seed }
      if punctual_run(design, Jitter { seed, most: 1 + seed % 2 }) is some(run) {
        expect run == ideal
        compared += 1
      }
    }
  }

  // Overloaded runs prove nothing here, so make sure that there were plenty of others.
  expect compared >= 100
}
