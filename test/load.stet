// Times the kernel's own work, on chains of tasks whose computations do next to nothing. It also
// checks each run's results, and panics if they're wrong. A tick is a microsecond.
import letkernel {
  AgeLimit, Channel, Design, Device, Job, Kernel, Motor, MotorStop, Outputs, Recording, Replay,
  Robot, Sensor, Task, Ticks, TimeSource, Work,
}

const periods = [1000, 2000, 5000, 10_000, 20_000, 50_000, 100_000, 200_000]

// Each chain runs from a sensor through ten tasks to a motor.
const chain_length = 10

fn pass_on(job: Job, edit outputs: Outputs) { outputs.at(0)[0] = job.input(0)[0] }

// The tasks of a chain share a period, which `period_of` gives for the chain's number.
fn chains(count: Size, period_of: fn(Int) -> Int) -> Design {
  var design = Design {}
  for chain in 0..count {
    period = period_of(chain)
    for link in 0..=chain_length { design.channels.push(Channel { name: "{chain}.{link}" }) }
    design.sensors.push(Sensor { name: "{chain}", writes: "{chain}.0", period })
    design.motors.push(Motor { name: "{chain}", reads: "{chain}.{chain_length}", period })
    for link in 0..chain_length {
      (input, output) = ("{chain}.{link}", "{chain}.{link + 1}")
      design.tasks.push(Task {
        name: output,
        period,
        reads: [input],
        writes: [output],
        compute: pass_on,
      })
    }
  }

  design
}

// Each task declares a step of one tick, and the longest memory that it can.
fn with_declarations(take design: Design) -> Design {
  for edit task in design.tasks {
    task.longest_step = 1
    task.reads.push(task.writes[0])
    task.remembers = 1000
  }

  design
}

// Each motor's limit is just the age that its data has when no job is late.
fn with_age_limits(take design: Design) -> Design {
  for edit motor in design.motors {
    motor.age_limit = AgeLimit { ticks: chain_length * motor.period, safe_values: [-1] }
  }

  design
}

data InstantClock { time: Ticks = 0 }

InstantClock is TimeSource {
  fn now(edit self) -> Ticks { @time }
  fn wait_until(edit self, time: Ticks) { @time = time }
}

// Each sensor reads the time, so a motor's value shows how old it is.
data Stopwatch { ages: List<Int> }

Stopwatch is Robot {
  fn sample(edit self, _sensor: Device, time: Ticks, edit values: [Int]) { values[0] = time }

  fn drive(edit self, motor: Device, time: Ticks, values: [Int]) {
    @ages[motor.index] = time - values[0]
  }
}

// With no duration, it runs in real time, by a clock on which steps take none.
fn measure(title: Str, design: Design, until: Ticks, duration: Ticks?) {
  start = Clock.monotonic_micros()
  var kernel = Kernel.new(design), robot = Stopwatch { ages: List.filled(design.motors.size, 0) }
  ready = Clock.monotonic_micros()
  if duration is some(ticks) {
    kernel.simulate(edit robot, until, _ => ticks)
  } else {
    var clock = InstantClock {}
    kernel.run(edit robot, until, edit clock)
  }

  end = Clock.monotonic_micros()

  reports = kernel.task_reports()
  if reports.any(report => report.late > 0) { panic("a job was late") }
  for chain, age in kernel.data_ages() {
    expected = chain_length * design.motors[chain].period
    oldest = expected * (1 + (design.tasks[0].remembers else 0))
    if robot.ages[chain] != expected
        or age.newest_sample?.most != expected
        or age.oldest_sample?.most != oldest {
      panic("a motor's data has the wrong age")
    }
  }

  jobs = reports.sum(report => report.on_time)
  Console.print(
    "{title}: set up in {(ready - start) / 1000} ms, {jobs.with_commas()} jobs at {(end - ready) * 1000 / jobs} ns each"
  )
}

// Every thousandth job is late.
fn measure_replay(title: Str, design: Design, until: Ticks) {
  var kernel = Kernel.new(design), robot = Stopwatch { ages: List.filled(design.motors.size, 0) }
  kernel.record(until)
  start = Clock.monotonic_micros()
  kernel.simulate(edit robot, until, work => if work.job % 1000 == 999 { until } else { 0 })
  recorded = Clock.monotonic_micros()
  text = kernel.recording().to_text()
  recording = Recording.from_text(text)
  var replay = Replay.new(design, recording), ages = List.filled(design.motors.size, 0)
  ready = Clock.monotonic_micros()
  replay.run(until, (motor, time, values) => ages[motor.index] = time - values[0])
  end = Clock.monotonic_micros()

  reports = kernel.task_reports()
  if recording.late_jobs().size != reports.sum(report => report.late) {
    panic("a late job was lost")
  }

  if replay.difference_count() > 0
      or ages != robot.ages
      or replay.data_ages() != kernel.data_ages() {
    panic("the replay isn't like the run")
  }

  jobs = reports.sum(report => report.on_time + report.late)
  Console.print(
    "{title}: {jobs.with_commas()} jobs recorded at {(recorded - start) * 1000 / jobs} ns each, and replayed at {(end - ready) * 1000 / jobs}"
  )
  Console.print(
    "  {text.size / 1_000_000} MB of text, written and read in {(ready - recorded) / 1000} ms"
  )
}

// Every hundredth job is late, and each motor that has stopped is restarted after each of 20 calls.
fn measure_stops(title: Str, design: Design, until: Ticks) {
  var kernel = Kernel.new(design), robot = Stopwatch { ages: List.filled(design.motors.size, 0) }
  var stop_count = 0, asking_micros = 0
  kernel.record(until)
  for call in 1..=20 {
    kernel.simulate(edit robot, until * call / 20, work => if work.job % 100 == 2 {
      until
    } else {
      0
    })

    start = Clock.monotonic_micros()
    for motor in design.motors {
      if kernel.motor_stop(motor.name) is none { continue }
      kernel.restart(motor.name)
      stop_count += 1
    }

    asking_micros += Clock.monotonic_micros() - start
  }

  if stop_count < design.motors.size { panic("too few motors stopped") }
  var replay = Replay.new(design, Recording.from_text(kernel.recording().to_text()))
  replay.run(until, (_, _, _) => {})
  if replay.difference_count() > 0 { panic("the replay isn't like the run") }
  Console.print(
    "{title}: {stop_count.with_commas()} stops, found and restarted in {asking_micros / 1000} ms"
  )
}

// A planner that reads no sensor heads one long chain, whose last task also reads a sensor. Each of
// the motors reads that task.
fn planned(task_count: Size, motor_count: Size) -> Design {
  var design = Design { sensors: [Sensor { name: "eye", writes: "seen", period: 1000 }] }
  design.channels.push(Channel { name: "seen" })
  for link in 0..task_count {
    name = "{link}"
    design.channels.push(Channel { name })
    design.tasks.push(Task {
      name,
      period: 1000,
      reads: ["{max(link - 1, 0)}"],
      writes: [name],
      compute: pass_on,
    })
  }

  design.tasks[0].priority = -1
  design.tasks[task_count - 1].reads.push("seen")
  age_limit = AgeLimit { ticks: 5000, safe_values: [-1] }
  for motor in 0..motor_count {
    design.motors.push(Motor {
      name: "{motor}",
      reads: "{task_count - 1}",
      period: 1000,
      age_limit,
    })
  }

  design
}

// It misses every other sample.
data Flicker {}

Flicker is Robot {
  fn has_reading(edit self, _sensor: Device, time: Ticks) -> Bool { time % 2000 == 0 }
  fn sample(edit self, _sensor: Device, time: Ticks, edit values: [Int]) { values[0] = time }
  fn drive(edit self, _motor: Device, _time: Ticks, _values: [Int]) {}
}

// The planner's jobs are late from the tenth on, so it's overdue at the last seven updates.
fn measure_overdue(title: Str, design: Design) {
  start = Clock.monotonic_micros()
  var kernel = Kernel.new(design), robot = Flicker {}
  kernel.record(16_001)
  ready = Clock.monotonic_micros()
  kernel.simulate(edit robot, 10_000, slow_planner)
  overdue = Clock.monotonic_micros()
  kernel.simulate(edit robot, 16_001, slow_planner)
  end = Clock.monotonic_micros()

  stop = MotorStop { time: 16_000, cause: :task("0") }
  if design.motors.any(motor => kernel.motor_stop(motor.name) != stop) {
    panic("a motor has the wrong stop")
  }

  var replay = Replay.new(design, Recording.from_text(kernel.recording().to_text()))
  replay.run(16_001, (_, _, _) => {})
  if replay.difference_count() > 0 or replay.compared_count() != 17 * design.motors.size {
    panic("the replay isn't like the run")
  }

  Console.print(
    "{title}: set up in {(ready - start) / 1000} ms, {(overdue - ready) / 10} µs a round, and {(end - overdue) / 7} while one is overdue"
  )
}

fn slow_planner(work: Work) -> Ticks {
  if work.task == 0 and work.job >= 9 { 2000 } else { 0 }
}

fn main() {
  hour = 3600 * 1_000_000
  measure("40 tasks, 4 rates", chains(4, chain => periods[chain]), hour, 40)
  measure("1,000 tasks, 8 rates", chains(100, chain => periods[chain % 8]), hour / 60, 4)
  measure("100,000 tasks, 10,000 rates", chains(10_000, chain => 200_000 + chain), hour / 100, 1)
  declared = with_declarations(chains(100, chain => 1000 + chain))
  measure("1,000 tasks with declared steps and memory, in real time", declared, hour / 240, none)
  measure_replay("40 tasks, 4 rates", chains(4, chain => periods[chain]), hour / 6)
  measure_replay("100,000 tasks", chains(10_000, chain => 200_000 + chain), hour / 1000)
  limited = with_age_limits(chains(4, chain => periods[chain]))
  measure("40 tasks, 4 rates, with age limits", limited, hour / 6, 40)
  measure_stops(
    "10,000 motors",
    with_age_limits(chains(10_000, chain => 200_000 + chain)),
    hour / 1000,
  )
  measure_overdue("100,000 tasks behind each of 1,000 motors", planned(100_000, 1000))
}
