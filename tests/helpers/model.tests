// The spec's rules in the plainest form: one tick at a time, with a copy at every handover, and no
// slots, queues or calendar. It takes only the declarations from the package.
import letkernel {
  AgeRange, DataAge, Design, LateJob, Motor, MotorStop, Task, TaskReport, TimeSource, Work,
}
import ./clocks { ScriptedClock }
import ./worlds { Jitter, Outages, mix, reaches, reading }

pub data Outcome {
  updates: Map<Text, List<(Int, List<Int>)>>,
  reports: List<TaskReport>,
  // By motor and sensor, for the pairs between which a sample has passed.
  ages: Map<(Text, Text), DataAge> = Map(),
  worst_lag: Int = 0,
  worst_device_lag: Int = 0,
  // By sensor and time.
  readings: Map<(Text, Int), List<Int>> = Map(),
  outages: Outages = Set(),
  late_jobs: List<LateJob> = [],
  // The motors that are stopped, by name.
  stops: Map<Text, MotorStop> = Map(),
  // The restarts that found their motor stopped.
  restarts: List<Restart> = [],
}

// Returns a kernel's or a replay's ages in the form that an Outcome has.
pub fn arrived_ages(ages: [DataAge]) -> Map<(Text, Text), DataAge> {
  arrived = ages.filter(age => age.newest_sample is not none)
  Map.of(arrived, age => ((age.motor, age.sensor), age))
}

// A restart between a call that runs until `time` and the next call.
pub data Restart { time: Int, motor: Text }

// Every sample that a value came from, as its sensor's position and its time.
type Samples = Set<(Int, Int)>

pub data ModelJob {
  number: Int,
  release: Int,
  deadline: Int,
  inputs: List<Int>,
  samples: Samples,
  // The ticks that the job still needs, in all of its steps. In real time, the steps themselves.
  needs: Int,
  finish: Int? = none,
}

pub data Model {
  design: Design,
  values: Map<Text, List<Int>>,
  samples: Map<Text, Samples> = Map(),
  jobs: List<ModelJob?>,
  // What each of a task's on-time jobs read from other writers.
  histories: List<List<Samples>>,
  // The deadlines that each task has missed since it last published.
  misses: List<List<Int>>,
  outcome: Outcome,
}

pub fn Model.new(design: Design, outages: Outages = Set()) -> Model {
  Model {
    design,
    values: Map.of(design.channels, channel => (channel.name, channel.initial)),
    jobs: design.tasks.map(_ => none),
    histories: design.tasks.map(_ => List<Samples>()),
    misses: design.tasks.map(_ => List<Int>()),
    outcome: Outcome {
      updates: Map(),
      reports: design.tasks.map(task => TaskReport { name: task.name }),
      outages,
    },
  }
}

pub fn run_model(
  design: Design,
  jitter: Jitter,
  until: Int,
  restarts: [Restart] = [],
  outages: Outages = Set(),
) -> Outcome {
  var model = Model.new(design, outages)
  for now in 0..until {
    model.restart(now, restarts)
    model.act(now, work => jitter.of(work))
    model.work_one_tick(now)
  }

  model.outcome
}

// Runs with an earlier run's readings, outages and restarts. A job is late if the one with its
// task's name and its number was late there, and otherwise finishes at once.
pub fn replay_model(design: Design, recorded: Outcome, until: Int) -> Outcome {
  var model = Model.new(design, recorded.outages)
  model.outcome.readings = recorded.readings
  for now in 0..until {
    model.restart(now, recorded.restarts)
    model.act(now, _ => 0)
    for index, edit entry in model.jobs {
      edit job = entry else continue
      name = design.tasks[index].name
      if not recorded.late_jobs.any(late => late.task == name and late.job == job.number) {
        job.finish = job.release
      }
    }
  }

  for edit report in model.outcome.reports { report.worst_response = none }
  model.outcome
}

// Runs in real time, up to each of `call_ends` in turn. It reads the clock at the start of each
// run, and after each event, step and wait, so a script gives it the same delays as it gives the
// kernel.
pub fn run_model_by_clock(
  design: Design,
  edit clock: ScriptedClock,
  call_ends: [Int],
  restarts: [Restart] = [],
  outages: Outages = Set(),
) -> Outcome {
  var model = Model.new(design, outages), instant = 0
  for until in call_ends {
    var time = clock.now()
    while instant < until or time < until {
      if instant <= time {
        model.restart(instant, restarts)
        model.act(instant, _ => 1)
        for event in 0..event_count(design, instant) {
          model.outcome.worst_lag = max(model.outcome.worst_lag, time - instant)
          if 0 <= event - deadline_count(design, instant) < device_count(design, instant) {
            model.outcome.worst_device_lag = max(model.outcome.worst_device_lag, time - instant)
          }

          time = clock.now()
        }

        instant += 1
      } else if model.most_urgent() is some(index)
          and may_start(design, design.tasks[index], time) {
        start = time
        time = clock.now()
        if design.tasks[index].longest_step is some(length) and time > start + length {
          model.outcome.reports[index].overruns += 1
        }

        model.end_step(index, time)
      } else {
        var next = instant
        while next < until and event_count(design, next) == 0 { next += 1 }
        clock.wait_until(next)
        time = clock.now()
      }
    }
  }

  model.outcome
}

// Whether no sensor or motor is due during the task's declared step, if it starts now.
fn may_start(design: Design, task: Task, now: Int) -> Bool {
  length = task.longest_step else return true
  for instant in now + 1..now + length {
    if device_count(design, instant) > 0 { return false }
  }

  true
}

pub fn Model.end_step(edit self, task: Int, time: Int) {
  edit job = @jobs[task] else panic("the task has no job")
  job.needs -= 1
  if job.needs == 0 { job.finish = time }
}

// Counts the deadlines, samples, motor updates and releases at this instant.
pub fn event_count(design: Design, now: Int) -> Int {
  deadline_count(design, now)
    + device_count(design, now)
    + design.tasks.count(task => is_due(now, task.offset, task.period))
}

fn deadline_count(design: Design, now: Int) -> Int {
  design.tasks.count(
    task => is_due(now, task.offset + (task.deadline else task.period), task.period)
  )
}

fn device_count(design: Design, now: Int) -> Int {
  design.sensors.count(sensor => is_due(now, sensor.offset, sensor.period))
    + design.motors.count(motor => is_due(now, motor.offset, motor.period))
}

pub fn Model.act(edit self, now: Int, duration: fn(Work) -> Int) {
  @publish(now)
  @sample(now)
  @drive(now)
  @release(now, duration)
}

fn is_due(now: Int, offset: Int, period: Int) -> Bool {
  now >= offset and (now - offset) % period == 0
}

fn Model.publish(edit self, now: Int) {
  for index, task in @design.tasks {
    job = @jobs[index] else continue
    if job.deadline != now { continue }

    edit report = @outcome.reports[index]
    if job.finish is some(finish) and finish <= job.deadline {
      report.on_time += 1
      report.worst_response = max(report.worst_response else 0, finish - job.release)
      @misses[index].clear()
      @histories[index].push(job.samples)
      samples = samples_behind(task, @histories[index])
      for output, name in task.writes {
        @values[name] = List.filled(@value(name).size, stirred(job, task, output))
        @samples[name] = samples
      }
    } else {
      report.late += 1
      @misses[index].push(now)
      report.first_miss = report.first_miss else now
      @outcome.late_jobs.push(LateJob { task: task.name, job: job.number, deadline: now })
    }

    @jobs[index] = none
  }
}

// The samples behind the outputs of the last job in a task's history.
fn samples_behind(task: Task, history: [Samples]) -> Samples {
  has_memory = task.reads.any(name => task.writes.has(name))
  earlier = if has_memory { task.remembers else history.size } else { 0 }
  var samples = Samples()
  for inputs in history.last_items(earlier + 1) { samples.add_all(inputs) }
  samples
}

// What the computation of a random design leaves in one of its outputs.
fn stirred(job: ModelJob, task: Task, output: Int) -> Int {
  var value = 0
  for step in 0..task.steps {
    var digest = mix(mix(job.number, job.release), step)
    for input in job.inputs { digest = mix(digest, input) }
    value = mix(value, digest + output)
  }

  value
}

fn Model.value(self, channel: Str) -> List<Int> {
  @values.get(channel) else panic("no such channel")
}

fn Model.sample(edit self, now: Int) {
  for index, sensor in @design.sensors {
    if not is_due(now, sensor.offset, sensor.period) { continue }
    if @outcome.outages.has((sensor.name, now)) { continue }
    size = @value(sensor.writes).size
    fresh = List.filled_by(size, position => reading(index, now, position))
    @values[sensor.writes] = @outcome.readings.get_or_insert((sensor.name, now), fresh)
    @samples[sensor.writes] = Set.of([(index, now)])
  }
}

fn Model.drive(edit self, now: Int) {
  for motor in @design.motors {
    if not is_due(now, motor.offset, motor.period) { continue }
    if not @outcome.stops.has(motor.name) and @stop_for(motor, now) is some(stop) {
      @outcome.stops[motor.name] = stop
    }

    values = @command(motor)
    @outcome.updates.get_or_insert(motor.name, []).push((now, values))
    for index, sensor in @design.sensors {
      times = @samples_in(motor.reads).filter(sample => sample.0 == index).map(sample => sample.1)
      newest = times.max() else continue
      oldest = times.min() else continue
      unseen = DataAge { motor: motor.name, sensor: sensor.name }
      edit age = @outcome.ages.get_or_insert((motor.name, sensor.name), unseen)
      age.newest_sample = widened(age.newest_sample, now - newest)
      age.oldest_sample = widened(age.oldest_sample, now - oldest)
    }
  }
}

// Returns the stop that this update calls for, if any of the motor's data is too old, or else if a
// task that reaches it has been overdue for too long.
fn Model.stop_for(self, motor: Motor, now: Int) -> MotorStop? {
  var greatest = (try motor.age_limit).ticks
  var stop: MotorStop? = none
  for index, sensor in @design.sensors {
    if not reaches(@design, sensor.writes, motor.reads) { continue }
    times = @samples_in(motor.reads).filter(sample => sample.0 == index).map(sample => sample.1)
    age = now - (times.max() else 0)
    if age > greatest {
      greatest = age
      stop = MotorStop { time: now, cause: :sensor(sensor.name) }
    }
  }

  if stop is not none { return stop }
  for index, task in @design.tasks {
    since = @misses[index].first() else continue
    if now - since > greatest and task.writes.any(name => reaches(@design, name, motor.reads)) {
      greatest = now - since
      stop = MotorStop { time: now, cause: :task(task.name) }
    }
  }

  stop
}

fn Model.command(self, motor: Motor) -> List<Int> {
  if @outcome.stops.has(motor.name) and motor.age_limit is some(limit) { return limit.safe_values }
  @value(motor.reads)
}

fn Model.restart(edit self, now: Int, restarts: [Restart]) {
  for restart in restarts {
    if restart.time == now and @outcome.stops.swap_remove(restart.motor) is not none {
      @outcome.restarts.push(restart)
    }
  }
}

fn Model.samples_in(self, channel: Str) -> List<(Int, Int)> {
  if @samples.get(channel) is some(samples) { samples.keys() } else { [] }
}

fn widened(range: AgeRange?, age: Int) -> AgeRange {
  AgeRange {
    latest: age,
    least: min(range?.least else age, age),
    most: max(range?.most else age, age),
  }
}

fn Model.release(edit self, now: Int, duration: fn(Work) -> Int) {
  for index, task in @design.tasks {
    if not is_due(now, task.offset, task.period) { continue }
    number = (now - task.offset) / task.period
    var needs = 0
    for step in 0..task.steps { needs += duration(Work { task: index, job: number, step }) }
    others = task.reads.filter(name => not task.writes.has(name))
    @jobs[index] = ModelJob {
      number,
      release: now,
      deadline: now + (task.deadline else task.period),
      inputs: task.reads.flat_map(name => @value(name)),
      samples: Set.of(others.flat_map(name => @samples_in(name))),
      needs,
    }
  }
}

fn Model.work_one_tick(edit self, now: Int) {
  @finish_jobs(now)
  if @most_urgent() is some(index) and edit @jobs[index] is some(job) { job.needs -= 1 }
  @finish_jobs(now + 1)
}

// A job finishes when it has the processor and needs no more time.
fn Model.finish_jobs(edit self, now: Int) {
  while @most_urgent() is some(index) {
    edit job = @jobs[index] else return
    if job.needs > 0 { return }
    job.finish = now
  }
}

pub fn Model.most_urgent(self) -> Int? {
  var waiting = List<(Int, Int, Int)>()
  for index, entry in @jobs {
    if entry is some(job) and job.finish is none {
      waiting.push((-@design.tasks[index].priority, job.deadline, index))
    }
  }

  waiting.min().map(first => first.2)
}
