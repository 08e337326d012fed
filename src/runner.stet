// One task as it runs: its job takes slots at its release, computes in steps, and gives the slots
// back at its deadline.
import ./design { Node, StepCount, Task }
import ./job { Hold, Job, Outputs }
import ./ring { Ring }
import ./timing { Ticks }

// What became of a task's jobs. A job is counted when its deadline comes.
pub data TaskReport {
  name: Text,
  on_time: Int = 0,
  late: Int = 0,
  // The deadline that was missed first. Until then, this task's lateness affected nothing.
  first_miss: Ticks? = none,
  // The longest time from release to finish, among the jobs that were on time.
  worst_response: Ticks? = none,
}

internal type Runner {
  compute: fn(Job, edit Outputs),
  steps: StepCount,
  length: Ticks,
  holds: List<Hold>,
  writes: List<Size>,
  outputs: Outputs,
  internal readonly report: TaskReport,

  // These describe the job that was released last.
  release: Ticks = 0,
  internal readonly step: Int = 0,
  finished_at: Ticks? = none,
}

internal fn Runner.new(task: Task, node: Node) -> Runner {
  Runner {
    compute: task.compute,
    steps: task.steps,
    length: node.windows.length,
    holds: node.reads.map(channel => Hold { channel }),
    writes: node.writes,
    outputs: Outputs { drafts: List.filled(node.writes.size, List<Int>()) },
    report: TaskReport { name: task.name },
  }
}

internal fn Runner.job_number(self) -> Int { @report.on_time + @report.late }

internal fn Runner.deadline(self) -> Int { @release + @length }

internal fn Runner.has_steps_left(self) -> Bool { @step < @steps }

internal fn Runner.release_job(edit self, now: Ticks, edit rings: [Ring]) {
  claim keeps_latest(old rings, rings)
  claim never allocates

  @release = now
  @step = 0
  @finished_at = none

  deadline = @deadline()
  for edit hold in @holds { hold.slot = rings[hold.channel].hold(until: deadline) }
  for position, channel in @writes {
    rings[channel].begin_write(now, edit @outputs.drafts[position])
  }
}

internal fn Runner.compute_step(edit self, rings: [Ring]) {
  job = Job.new(@job_number(), @release, @step, rings, @holds)
  @compute(job, edit @outputs)
  @step += 1
}

internal fn Runner.finish_job(edit self, now: Ticks) { @finished_at = now }

// Publishes all of the job's outputs, or none if it's late. Returns whether it was on time.
internal fn Runner.close_job(edit self, edit rings: [Ring]) -> Bool {
  claim result == (old @finished_at is some(finish) and finish <= old @release + old @length)
  claim if not result { keeps_latest(old rings, rings) }
  claim never allocates

  if @finished_at is some(finish) and finish <= @deadline() {
    for position, channel in @writes { rings[channel].publish(edit @outputs.drafts[position]) }
    @report.on_time += 1
    @report.worst_response = max(@report.worst_response else 0, finish - @release)
    return true
  }

  for position, channel in @writes { rings[channel].discard(edit @outputs.drafts[position]) }

  @report.late += 1
  if @report.first_miss is none { @report.first_miss = @deadline() }
  false
}

// Whether each channel still has the same value. Only a sensor's ring can have a single slot.
spec fn keeps_latest(before: [Ring], after: [Ring]) -> Bool {
  after.size == before.size and every i, ring in before {
    after[i].size() == ring.size() and (ring.size() == 1 or after[i].latest() == ring.latest())
  }
}
