// The spec's rules in the plainest form: one tick at a time, with a copy at every handover, and no
// slots, queues or calendar. It takes only the declarations from the package.
import letkernel { AgeRange, DataAge, Design, Task, TaskReport, Work }
import ./worlds { Jitter, mix, reading }

pub data Outcome {
  updates: Map<Text, List<(Int, List<Int>)>>,
  reports: List<TaskReport>,
  // By motor and sensor, for the pairs between which a sample has passed.
  ages: Map<(Text, Text), DataAge> = Map(),
}

// Every sample that a value came from, as its sensor's position and its time.
type Samples = Set<(Int, Int)>

data ModelJob {
  number: Int,
  release: Int,
  deadline: Int,
  inputs: List<Int>,
  samples: Samples,
  // The ticks that the job still needs, in all of its steps.
  needs: Int,
  finish: Int? = none,
}

data Model {
  design: Design,
  values: Map<Text, List<Int>>,
  samples: Map<Text, Samples> = Map(),
  jobs: List<ModelJob?>,
  outcome: Outcome,
}

pub fn run_model(design: Design, jitter: Jitter, until: Int) -> Outcome {
  var model = Model {
    design,
    values: Map.of(design.channels, channel => (channel.name, channel.initial)),
    jobs: design.tasks.map(_ => none),
    outcome: Outcome {
      updates: Map(),
      reports: design.tasks.map(task => TaskReport { name: task.name }),
    },
  }

  for now in 0..until {
    model.publish(now)
    model.sample(now)
    model.drive(now)
    model.release(now, jitter)
    model.work_one_tick(now)
  }

  model.outcome
}

fn is_due(now: Int, offset: Int, period: Int) -> Bool {
  now >= offset and (now - offset) % period == 0
}

fn Model.publish(edit self, now: Int) {
  for index, task in @design.tasks {
    job = @jobs[index] else continue
    if job.deadline != now { continue }

    edit report = @outcome.reports[index]
    if job.finish is some(finish) {
      report.on_time += 1
      report.worst_response = max(report.worst_response else 0, finish - job.release)
      for output, name in task.writes {
        @values[name] = List.filled(@value(name).size, stirred(job, task, output))
        @samples[name] = job.samples
      }
    } else {
      report.late += 1
      report.first_miss = report.first_miss else now
    }

    @jobs[index] = none
  }
}

// What the computation of a random design leaves in one of its outputs.
fn stirred(job: ModelJob, task: Task, output: Int) -> Int {
  var value = 0
  for step in 0..task.steps {
    var digest = mix(mix(job.number, job.release), step)
    for input in job.inputs { digest = mix(digest, input) }
    value = mix(value, digest + output)
  }

  value
}

fn Model.value(self, channel: Str) -> List<Int> {
  @values.get(channel) else panic("no such channel")
}

fn Model.sample(edit self, now: Int) {
  for index, sensor in @design.sensors {
    if not is_due(now, sensor.offset, sensor.period) { continue }
    size = @value(sensor.writes).size
    @values[sensor.writes] = List.filled_by(size, position => reading(index, now, position))
    @samples[sensor.writes] = Set.of([(index, now)])
  }
}

fn Model.drive(edit self, now: Int) {
  for motor in @design.motors {
    if not is_due(now, motor.offset, motor.period) { continue }
    values = @value(motor.reads)
    @outcome.updates.get_or_insert(motor.name, []).push((now, values))
    for index, sensor in @design.sensors {
      times = @samples_in(motor.reads).filter(sample => sample.0 == index).map(sample => sample.1)
      newest = times.max() else continue
      oldest = times.min() else continue
      unseen = DataAge { motor: motor.name, sensor: sensor.name }
      edit age = @outcome.ages.get_or_insert((motor.name, sensor.name), unseen)
      age.newest_sample = widened(age.newest_sample, now - newest)
      age.oldest_sample = widened(age.oldest_sample, now - oldest)
    }
  }
}

fn Model.samples_in(self, channel: Str) -> List<(Int, Int)> {
  if @samples.get(channel) is some(samples) { samples.keys() } else { [] }
}

fn widened(range: AgeRange?, age: Int) -> AgeRange {
  AgeRange {
    latest: age,
    least: min(range?.least else age, age),
    most: max(range?.most else age, age),
  }
}

fn Model.release(edit self, now: Int, jitter: Jitter) {
  for index, task in @design.tasks {
    if not is_due(now, task.offset, task.period) { continue }
    number = (now - task.offset) / task.period
    var needs = 0
    for step in 0..task.steps { needs += jitter.of(Work { task: index, job: number, step }) }
    others = task.reads.filter(name => not task.writes.has(name))
    @jobs[index] = ModelJob {
      number,
      release: now,
      deadline: now + (task.deadline else task.period),
      inputs: task.reads.flat_map(name => @value(name)),
      samples: Set.of(others.flat_map(name => @samples_in(name))),
      needs,
    }
  }
}

fn Model.work_one_tick(edit self, now: Int) {
  @finish_jobs(now)
  if @most_urgent() is some(index) and edit @jobs[index] is some(job) { job.needs -= 1 }
  @finish_jobs(now + 1)
}

// A job finishes when it has the processor and needs no more time.
fn Model.finish_jobs(edit self, now: Int) {
  while @most_urgent() is some(index) {
    edit job = @jobs[index] else return
    if job.needs > 0 { return }
    job.finish = now
  }
}

fn Model.most_urgent(self) -> Int? {
  var waiting = List<(Int, Int, Int)>()
  for index, entry in @jobs {
    if entry is some(job) and job.finish is none {
      waiting.push((-@design.tasks[index].priority, job.deadline, index))
    }
  }

  waiting.min().map(first => first.2)
}
