import letkernel { AgeLimit, Design, Job, Kernel, MotorStop, Outputs, Recording, Replay, Robot }
import random { Rng }
import ./helpers/clocks { stalling_clock }
import ./helpers/model { Restart, replay_model, run_model, run_model_by_clock }
import ./helpers/tracer { Tracer }
import ./helpers/worlds {
  Jitter, Outages, Recorder, changed_design, design_with_hidden_routes, random_design,
  random_outages, reaches, with_age_limits,
}

const run_length = 120

// Returns restarts of any motors, stopped or not, in order of time.
fn random_restarts(design: Design, edit rng: Rng) -> List<Restart> {
  restarts = List.filled_by(rng.below(30), _ => {
    Restart { time: rng.below(run_length), motor: "m{rng.below(design.motors.size)}" }
  })

  restarts.sorted_by(restart => restart.time)
}

// Simulates the whole run, and returns what the motors got.
fn simulate_with(
  edit kernel: Kernel,
  jitter: Jitter,
  restarts: [Restart],
  outages: Outages,
) -> Recorder {
  var robot = Recorder { outages }
  for restart in restarts {
    kernel.simulate(edit robot, restart.time, work => jitter.of(work))
    kernel.restart(restart.motor)
  }

  kernel.simulate(edit robot, run_length, work => jitter.of(work))
  robot
}

fn stops_of(kernel: Kernel, design: Design) -> Map<Text, MotorStop> {
  var stops = Map<Text, MotorStop>()
  for motor in design.motors {
    if kernel.motor_stop(motor.name) is some(stop) { stops[motor.name] = stop }
  }

  stops
}

test "a limit is accepted on just the motors that a sensor can reach" (seed: u32) {
  var rng = random.new(seed)
  design = random_design(edit rng)
  for index, motor in design.motors {
    var limited = copy design
    limited.motors[index].age_limit = AgeLimit {
      ticks: 5,
      safe_values: design.channels[index].initial,
    }

    if design.sensors.any(sensor => reaches(design, sensor.writes, motor.reads)) {
      expect Kernel.new(limited) succeeds
    } else {
      expect Kernel.new(limited) fails :no_sensor_reaches(name) and name == motor.name
    }
  }
}

test "any design's motors stop and restart as the model's do, and nothing else changes" {
  var rng = random.new(5), restarted_count = 0
  for seed in 0..400 {
    plain = random_design(edit rng)
    design = with_age_limits(plain, edit rng)
    (jitter, restarts) = (Jitter { seed, most: rng.below(4) }, random_restarts(design, edit rng))
    outages = random_outages(design, run_length, edit rng)
    var kernel = Kernel.new(design)
    robot = simulate_with(edit kernel, jitter, restarts, outages)
    expected = run_model(design, jitter, run_length, restarts, outages)
    expect robot.updates == expected.updates and stops_of(kernel, design) == expected.stops

    var twin = Kernel.new(plain)
    twin_robot = simulate_with(edit twin, jitter, [], outages)
    expect kernel.task_reports() == twin.task_reports() and kernel.data_ages() == twin.data_ages()
    for motor in design.motors.filter(motor => motor.age_limit is none) {
      expect robot.updates.get(motor.name) == twin_robot.updates.get(motor.name)
    }

    if expected.restarts.any(restart => not expected.stops.has(restart.motor)) {
      restarted_count += 1
    }
  }

  // Make sure that plenty of these had a motor that stopped and later ran on.
  expect restarted_count >= 40
}

test "where fresh routes hide late tasks, the motors stop as the model's do, and so do a replay's" {
  var rng = random.new(7), overdue_count = 0
  for seed in 0..500 {
    design = with_age_limits(design_with_hidden_routes(edit rng), edit rng)
    (jitter, restarts) =
      (Jitter { seed, most: 1 + rng.below(2) }, random_restarts(design, edit rng))
    var kernel = Kernel.new(design)
    kernel.record(run_length)
    robot = simulate_with(edit kernel, jitter, restarts, Set())
    expected = run_model(design, jitter, run_length, restarts)
    expect robot.updates == expected.updates and stops_of(kernel, design) == expected.stops

    var replay = Replay.new(design, kernel.recording())
    replay.run(run_length, (_, _, _) => {})
    expect replay.difference_count() == 0
    if expected.stops.any((_, stop) => stop.cause is :task(_)) { overdue_count += 1 }
  }

  // Make sure that plenty of these had a motor that was stopped for a task.
  expect overdue_count >= 40
}

test "they do in real time too, with stalls, and the run replays with the same commands" (
  seed: u32,
) {
  var rng = random.new(seed)
  design = with_age_limits(random_design(edit rng), edit rng)
  restarts = random_restarts(design, edit rng)
  var clock = stalling_clock(edit rng)
  var model_clock = copy clock
  call_ends = restarts.map(restart => restart.time) + [run_length]
  outages = random_outages(design, run_length, edit rng)
  expected = run_model_by_clock(design, edit model_clock, call_ends, restarts, outages)

  var kernel = Kernel.new(design), robot = Recorder { outages }
  kernel.record(run_length)
  for index, until in call_ends {
    kernel.run(edit robot, until, edit clock)
    if restarts.get(index) is some(restart) { kernel.restart(restart.motor) }
  }

  expect robot.updates == expected.updates and stops_of(kernel, design) == expected.stops

  var replay = Replay.new(design, Recording.from_text(kernel.recording().to_text()))
  var motors = Recorder {}
  for until in [rng.below(run_length), run_length] {
    replay.run(until, (motor, time, values) => motors.drive(motor, time, values))
  }

  expect motors.updates == robot.updates and replay.difference_count() == 0
}

test "a changed design with other limits replays the restarts as the model does" (seed: u32) {
  var rng = random.new(seed)
  design = with_age_limits(random_design(edit rng), edit rng)
  (jitter, restarts) = (Jitter { seed, most: rng.below(4) }, random_restarts(design, edit rng))
  (limit, outages) = (rng.below(run_length + 1), random_outages(design, run_length, edit rng))
  var kernel = Kernel.new(design)
  kernel.record(limit)
  _ = simulate_with(edit kernel, jitter, restarts, outages)

  changed = with_age_limits(changed_design(design, edit rng), edit rng)
  var replay = Replay.new(changed, kernel.recording()), motors = Recorder {}
  replay.run(limit, (motor, time, values) => motors.drive(motor, time, values))
  expect motors.updates
    == replay_model(changed, run_model(design, jitter, limit, restarts, outages), limit).updates
}

test "no motor with a limit is driven while a task behind it is silent for a period more than that" {
  var rng = random.new(6)
  for seed in 0..300 {
    plain = if seed % 2 == 0 {
      random_design(edit rng)
    } else {
      design_with_hidden_routes(edit rng)
    }

    design = with_age_limits(plain, edit rng)
    jitter = Jitter { seed, most: 1 + rng.below(6) }
    var kernel = Kernel.new(design)

    // When each task last published, or would have, a period before its first deadline.
    var heard_at =
      design.tasks.map(task => task.offset + (task.deadline else task.period) - task.period)
    for now in 0..run_length {
      before = kernel.task_reports()
      var robot = Recorder {}
      kernel.simulate(edit robot, now + 1, work => jitter.of(work))
      for index, report in kernel.task_reports() {
        if report.on_time > before[index].on_time { heard_at[index] = now }
      }

      for motor in design.motors {
        limit = motor.age_limit else continue
        [(_, values)] = robot.updates.get(motor.name) else continue
        kernel.restart(motor.name)
        for index, task in design.tasks {
          expect values == limit.safe_values
            or now - heard_at[index] <= limit.ticks + task.period
            or not task.writes.any(name => reaches(design, name, motor.reads))
        }
      }
    }
  }
}

// In the next test, a value has a place for each sensor, with the time of its newest sample. It's
// `unreached` where the sensor has no route, so the data itself says how stale it is.
const unreached = -1

fn keep_newest(job: Job, edit outputs: Outputs, input_count: Int, output_count: Int) {
  for output in 0..output_count {
    for sensor, edit newest in outputs.at(output) {
      newest = unreached
      for input in 0..input_count { newest = max(newest, job.input(input)[sensor]) }
    }
  }
}

test "no motor with a limit is driven on data that's older, even if it's always restarted" (
  seed: u32,
) {
  var rng = random.new(seed)
  var traced = random_design(edit rng)
  for index in 0..traced.channels.size {
    name = traced.channels[index].name
    traced.channels[index].initial =
      traced.sensors.map(sensor => if reaches(traced, sensor.writes, name) { 0 } else { unreached })
  }

  for edit task in traced.tasks {
    task.compute = keep_newest(_, _, task.reads.size, task.writes.size)
  }

  design = with_age_limits(traced, edit rng)
  jitter = Jitter { seed, most: rng.below(4) }
  var kernel = Kernel.new(design)
  var robot = Tracer { blank: unreached, outages: random_outages(design, run_length, edit rng) }
  for now in 0..run_length {
    robot.latest.clear()
    kernel.simulate(edit robot, now + 1, work => jitter.of(work))
    for motor in design.motors {
      limit = motor.age_limit else continue
      (_, values) = robot.latest.get(motor.name) else continue
      expect values == limit.safe_values
        or values.all(newest => newest == unreached or now - newest <= limit.ticks)
      kernel.restart(motor.name)
    }
  }
}
