// One task as it runs: its job takes slots at its release, computes in steps, and gives the slots
// back at its deadline.
import ./design { Node, StepCount, Task }
import ./job { Hold, Job, Outputs }
import ./ring { Ring, Writer }
import ./timing { Ticks }

// What became of a task's jobs. A job is counted as on time or late when its deadline comes.
pub data TaskReport {
  name: Text,
  on_time: Int = 0,
  late: Int = 0,
  // The deadline that was missed first. Until then, this task's lateness affected nothing.
  first_miss: Ticks? = none,
  // The longest time from release to finish, among the jobs that were on time.
  worst_response: Ticks? = none,
  // The steps that took longer than declared in real time. Each is counted as soon as it ends.
  overruns: Int = 0,
}

internal type Runner {
  compute: fn(Job, edit Outputs),
  steps: StepCount,
  length: Ticks,
  holds: List<Hold>,
  writes: List<Size>,
  outputs: Outputs,
  internal readonly report: TaskReport,
  internal readonly node: ProofOnly<Node>,

  // These describe the job that was released last.
  release: Ticks = 0,
  internal readonly step: Int = 0,
  internal readonly finished_at: Ticks? = none,
  // Whether it has been released, and its deadline hasn't been acted on.
  internal readonly is_open: ProofOnly<Bool> = proof_only(false),
  // What each input's channel held at the release.
  inputs: ProofOnly<List<List<Int>>> = proof_only([]),
}
  claim @length > 0
  claim @report.on_time >= 0 and @report.late >= 0
  claim if @is_open {
    @release == @node.windows.start(@report.on_time + @report.late)
  }
  claim @length == @node.windows.length and @writes == @node.writes and @node.writes_each_once()
  claim @holds.size == @node.reads.size
    and every i, hold in @holds { hold.channel == @node.reads[i] }

internal fn Runner.new(task: Task, node: Node) -> Runner {
  proved require node.writes_each_once() and node.windows.length > 0
  claim result.node == node and result.closed_count() == 0 and not result.is_open

  Runner {
    compute: task.compute,
    steps: task.steps,
    length: node.windows.length,
    holds: node.reads.map(channel => Hold { channel }),
    writes: node.writes,
    outputs: Outputs { drafts: List.filled(node.writes.size, List<Int>()) },
    report: TaskReport { name: task.name },
    node: proof_only(node),
  }
}

internal fn Runner.job_number(self) -> Int { @report.on_time + @report.late }

internal spec fn Runner.closed_count(self) -> Int { @report.on_time + @report.late }

// The deadline of the job that's open, or else of the next one.
internal spec fn Runner.due(self) -> Int { @node.windows.end(@closed_count()) }

internal spec fn Runner.is_waiting(self) -> Bool { @is_open and @finished_at is none }

internal fn Runner.deadline(self) -> Int { @release + @length }

internal fn Runner.has_steps_left(self) -> Bool { @step < @steps }

internal fn Runner.release_job(edit self, now: Ticks, edit rings: [Ring]) {
  proved require @has_room_in(rings), not @is_open, now == @node.windows.start(@closed_count())
  proved require @can_hold(rings)
  claim every i, ring in old rings { rings[i].writer == ring.writer }
  claim @is_waiting() and @node == old @node and @report == old @report
  claim @inputs.size == @node.reads.size
    and every i, channel in @node.reads { @inputs[i] == (old rings)[channel].latest() }
  claim @has_inputs_in(rings) and keeps_holds(old rings, rings, now)
  claim keeps_latest(old rings, rings)
  claim never allocates

  @release = now
  @step = 0
  @finished_at = none
  @is_open = proof_only(true)
  @inputs = proof_only(@node.reads.map(channel => rings[channel].latest()))

  deadline = @deadline()
  for position, edit hold in @holds {
    invariant keeps_holds(old rings, rings, now)
      and are_held(@inputs, rings, @holds[..position], deadline)

    hold.slot = rings[hold.channel].hold(until: deadline)
  }

  for position, channel in @writes {
    rings[channel].begin_write(now, edit @outputs.drafts[position])
  }
}

internal fn Runner.compute_step(edit self, rings: [Ring]) {
  proved require @has_inputs_in(rings)
  claim @is_one_step_after(old self)

  job = Job.new(@job_number(), @release, @step, rings, @holds, @inputs)
  @compute(job, edit @outputs)
  @step += 1
}

internal fn Runner.count_overrun(edit self) { @report.overruns += 1 }

internal fn Runner.finish_job(edit self, now: Ticks) { @finished_at = now }

// Publishes all of the job's outputs, or none if it's late. Returns whether it was on time.
internal fn Runner.close_job(edit self, edit rings: [Ring]) -> Bool {
  proved require @has_room_in(rings), @is_open
  claim not @is_open and @node == old @node and @closed_count() == (old self).closed_count() + 1
  claim have_ended(old rings, rings, @node.writes) and keeps_holds(old rings, rings, @release)
  claim result == (old self).is_on_time()
  claim (old self).has_closed(old rings, rings)
  claim never allocates

  @is_open = proof_only(false)
  if @finished_at is some(finish) and finish <= @deadline() {
    for position, channel in @writes {
      invariant have_ended(old rings, rings, @writes[..position])

      rings[channel].publish(edit @outputs.drafts[position])
    }

    @report.on_time += 1
    @report.worst_response = max(@report.worst_response else 0, finish - @release)
    return true
  }

  for position, channel in @writes {
    invariant have_ended(old rings, rings, @writes[..position]) and keeps_latest(old rings, rings)

    rings[channel].discard(edit @outputs.drafts[position])
  }

  @report.late += 1
  if @report.first_miss is none { @report.first_miss = @deadline() }
  false
}

// Whether the job has taken one more step, which changed nothing but its outputs.
internal spec fn Runner.is_one_step_after(self, before: Runner) -> Bool {
  @step == before.step + 1 and identical(self, Runner { ..before, outputs: @outputs, step: @step })
}

// Whether the same job has now taken all of its steps, and finished at this time.
internal spec fn Runner.has_finished(self, before: Runner, time: Ticks) -> Bool {
  not @has_steps_left()
    and identical(self, Runner { ..before, outputs: @outputs, step: @step, finished_at: time })
}

internal spec fn Runner.is_on_time(self) -> Bool {
  @finished_at is some(finish) and finish <= @release + @node.windows.length
}

// Whether the job's slots have what its inputs held at its release, and are held to its deadline.
internal spec fn Runner.has_inputs_in(self, rings: [Ring]) -> Bool {
  @inputs.size == @holds.size and are_held(@inputs, rings, @holds, @release + @length)
}

spec fn are_held(inputs: [List<Int>], rings: [Ring], holds: [Hold], until: Int) -> Bool {
  every i, hold in holds {
    i < inputs.size
      and hold.channel < rings.size
      and rings[hold.channel].keeps(hold.slot, inputs[i], until)
  }
}

// Whether the writer of each input stays off its latest slot until this job's deadline.
internal spec fn Runner.can_hold(self, rings: [Ring]) -> Bool {
  every channel in @node.reads {
    channel < rings.size and @due() <= rings[channel].writer.start(rings[channel].size() - 1)
  }
}

// Whether each output's ring expects this job's write, and can keep its last value meanwhile.
internal spec fn Runner.has_room_in(self, rings: [Ring]) -> Bool {
  every channel in @node.writes {
    channel < rings.size
      and rings[channel].size() >= 2
      and rings[channel].writer == Writer { windows: @node.windows, ended: @closed_count() }
  }
}

// What this job's deadline does to the channels: each gets the job's output, or none of them
// changes.
internal spec fn Runner.has_closed(self, before: [Ring], after: [Ring]) -> Bool {
  if @is_on_time() {
    has_published(before, after, @node.writes, @outputs.drafts)
  } else {
    keeps_latest(before, after)
  }
}

// Whether these channels now have these values, and every other has the one that it had.
internal spec fn has_published(
  before: [Ring],
  after: [Ring],
  channels: [Size],
  values: [List<Int>],
) -> Bool {
  after.size == before.size
    and (every i, channel in channels {
      channel < after.size and i < values.size and after[channel].latest() == values[i]
    })
    and every i, ring in before {
      after[i].size() == ring.size() and (channels.has(i) or after[i].latest() == ring.latest())
    }
}

// Whether each channel still has the same value.
internal spec fn keeps_latest(before: [Ring], after: [Ring]) -> Bool {
  after.size == before.size and every i, ring in before {
    after[i].size() == ring.size() and after[i].latest() == ring.latest()
  }
}

// Whether one more write has ended in just these channels.
spec fn have_ended(before: [Ring], after: [Ring], channels: [Size]) -> Bool {
  after.size == before.size and every i, ring in before {
    after[i].writer == if channels.has(i) { ring.writer.after_write() } else { ring.writer }
  }
}

spec fn keeps_holds(before: [Ring], after: [Ring], now: Int) -> Bool {
  after.size == before.size and every i, ring in before { after[i].keeps_holds(ring, now) }
}
