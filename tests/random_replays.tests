import letkernel { Design, Device, Difference, Kernel, Part, Recording, Replay, Robot, Ticks }
import random { Rng }
import ./helpers/clocks { stalling_clock }
import ./helpers/live { run_live }
import ./helpers/model { Outcome, arrived_ages, replay_model, run_model }
import ./helpers/worlds {
  Jitter, Recorder, changed_design, mix, random_design, random_design_with_steps,
}

const run_length = 120

// Replays to the end in several calls, and returns what the motors got.
fn replay_in_parts(edit replay: Replay, end: Ticks, edit rng: Rng) -> Recorder {
  var motors = Recorder {}
  while replay.now() < end {
    until = min(replay.now() + rng.below(30), end)
    replay.run(until, (motor, time, values) => motors.drive(motor, time, values))
  }

  motors
}

// Its readings can't be worked out from their times, and they depend on the commands so far. Nor
// can the samples that it misses.
data Noisy { rng: Rng, percent_missed: Int, motors: Recorder = Recorder {}, total: Int = 0 }

Noisy is Robot {
  fn has_reading(edit self, _sensor: Device, _time: Ticks) -> Bool {
    @rng.below(100) >= @percent_missed
  }

  fn sample(edit self, _sensor: Device, _time: Ticks, edit values: [Int]) {
    for edit value in values { value = @total - @rng.below(1000) }
  }

  fn drive(edit self, motor: Device, time: Ticks, values: [Int]) {
    @total = mix(@total, values.sum())
    @motors.drive(motor, time, values)
  }
}

test "any run replays with the same commands, reports and ages, however it was run" (seed: u32) {
  var rng = random.new(seed)
  design = if each(false, true) {
    random_design_with_steps(edit rng)
  } else {
    random_design(edit rng)
  }

  jitter = Jitter { seed, most: rng.below(5) }
  var clock = stalling_clock(edit rng)
  var kernel = Kernel.new(design)
  var robot = Noisy { rng: random.new(seed), percent_missed: each(0, rng.below(101)) }
  kernel.record(run_length + rng.below(2) * rng.below(50))
  while kernel.now < run_length {
    until = min(kernel.now + rng.below(30), run_length)
    if rng.below(2) == 0 {
      kernel.simulate(edit robot, until, work => jitter.of(work))
    } else {
      clock.time = max(clock.time, kernel.now)
      kernel.run(edit robot, until, edit clock)
    }
  }

  var replay = Replay.new(design, Recording.from_text(kernel.recording().to_text()))
  expect replay_in_parts(edit replay, run_length, edit rng) == robot.motors
  expect replay.difference_count() == 0 and replay.data_ages() == kernel.data_ages()
  expect replay.task_reports().map(report => (report.on_time, report.late, report.first_miss))
    == kernel.task_reports().map(report => (report.on_time, report.late, report.first_miss))
}

test "any run whose steps delay live sensors replays with the same commands" (seed: u32) {
  var rng = random.new(seed)
  design = random_design(edit rng)
  durations: List<Ticks> = design.tasks.map(_ => rng.below(4))
  (kernel, robot) = run_live(design, durations, [run_length], limit: run_length)

  var replay = Replay.new(design, kernel.recording()), driven = List<Int>()
  replay.run(run_length, (_, _, values) => driven.push(values.first() else 0))
  expect driven == robot.driven and replay.difference_count() == 0
}

test "recording changes nothing in a simulation, and lists the model's late jobs" (seed: u32) {
  var rng = random.new(seed)
  design = random_design(edit rng)
  jitter = Jitter { seed, most: rng.below(5) }
  (limit, pause) = (rng.below(2 * run_length), rng.below(run_length))

  var plain = Kernel.new(design), plain_robot = Recorder {}
  plain.simulate(edit plain_robot, run_length, work => jitter.of(work))

  var kernel = Kernel.new(design), robot = Recorder {}
  kernel.record(limit)
  kernel.simulate(edit robot, pause, work => jitter.of(work))
  early = kernel.recording()
  kernel.simulate(edit robot, run_length, work => jitter.of(work))
  expect robot == plain_robot and kernel.data_ages() == plain.data_ages()
  expect kernel.task_reports() == plain.task_reports()

  for (recording, now) in [(early, pause), (kernel.recording(), run_length)] {
    expect recording.end == min(limit, now)
    expect recording.late_jobs() == run_model(design, jitter, recording.end).late_jobs
  }
}

// Every update that differs, in order of time and then of the design's motors.
fn differences(design: Design, recorded: Outcome, replayed: Outcome) -> List<Difference> {
  var found = List<Difference>()
  for motor in design.motors {
    before = recorded.updates.get(motor.name) else continue
    after = replayed.updates.get(motor.name) else panic("a recorded motor wasn't driven")
    for number, (time, values) in after {
      expected = before[number].1
      for position, value in values {
        if value == expected[position] { continue }
        found.push(Difference {
          time,
          motor: motor.name,
          position,
          recorded: expected[position],
          replayed: value,
        })

        break
      }
    }
  }

  found.sorted_by(difference => difference.time)
}

// The parts of one design that the other has none of the same kind and name for, in order.
fn only_in(design: Design, other: Design) -> List<Part> {
  var parts = List<Part>()
  for sensor in design.sensors {
    if other.sensors.all(one => one.name != sensor.name) { parts.push(:sensor(sensor.name)) }
  }

  for task in design.tasks {
    if other.tasks.all(one => one.name != task.name) { parts.push(:task(task.name)) }
  }

  for motor in design.motors {
    if other.motors.all(one => one.name != motor.name) { parts.push(:motor(motor.name)) }
  }

  parts
}

test "any replay lists what it didn't match, and each update is compared or its motor listed" (
  seed: u32,
) {
  var rng = random.new(seed)
  design = random_design(edit rng)
  var kernel = Kernel.new(design), robot = Recorder {}
  kernel.record(run_length)
  kernel.simulate(edit robot, run_length, _ => 1)

  changed = changed_design(design, edit rng)
  var replay = Replay.new(changed, kernel.recording())
  expect replay.new_parts() == only_in(changed, design)
  expect replay.ignored_parts() == only_in(design, changed)

  updates = replay_in_parts(edit replay, rng.below(run_length), edit rng).updates
  counts =
    updates.map((name, given) => if replay.new_parts().has(:motor(name)) { 0 } else { given.size })
  expect replay.compared_count() == counts.sum()
}

test "any changed design replays as the plain model does" {
  var rng = random.new(4), differing_count = 0
  for seed in 0..300 {
    design = random_design(edit rng)
    (jitter, limit) = (Jitter { seed, most: rng.below(4) }, rng.below(run_length))
    var kernel = Kernel.new(design), robot = Recorder {}
    kernel.record(limit)
    kernel.simulate(edit robot, run_length, work => jitter.of(work))

    changed = changed_design(design, edit rng)
    recorded = run_model(design, jitter, limit)
    expected = replay_model(changed, recorded, limit)
    var replay = Replay.new(changed, kernel.recording())
    expect replay_in_parts(edit replay, limit, edit rng).updates == expected.updates
    expect replay.task_reports() == expected.reports
    expect arrived_ages(replay.data_ages()) == expected.ages

    all = differences(changed, recorded, expected)
    expect replay.difference_count() == all.size and replay.first_difference() == all.first()
    if all.size > 0 and recorded.late_jobs.size > 0 { differing_count += 1 }
  }

  // Make sure that plenty of these had both late jobs and a change that reached a motor.
  expect differing_count >= 40
}
