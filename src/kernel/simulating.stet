// Runs in simulated time, where the caller says how long each step takes.
part of kernel

// One call of a task's computation. `task` is its position in the design, and the rest count
// from 0.
pub data Work { task: Size, job: Int, step: Int }

// Runs on a simulated processor up to `until`, leaving that instant's events for the next call.
// `duration` says how many ticks a step takes, and is asked once, as the step starts. A step can be
// preempted at any tick, and its computation is called when it has had all of its time.
pub fn Kernel.simulate(
  edit self,
  edit robot: any Robot,
  until: Ticks,
  duration: fn(Work) -> Ticks,
) {
  require until >= @now
  claim @now == until

  while @now < until {
    while @act_before(@now + 1, edit robot) is not none {}
    @work_until(@calendar.next_time(limit: until), duration)
  }
}

fn Kernel.work_until(edit self, end: Ticks, duration: fn(Work) -> Ticks) {
  // No job is released or dropped before `end`, so none could preempt a step.
  proved require @now <= end and @calendar.is_clear_before(end)
  claim @now == end

  while @scheduler.first() is some(task) {
    needed = @scheduler.remaining(task) else duration(@next_work(task))
    available = end - @now
    if needed > available {
      @scheduler.set_remaining(task, needed - available)
      break
    }

    @now += needed
    @compute_step(task)
    @end_step(task, @now)
  }

  @now = end
}

fn Kernel.next_work(self, task: Size) -> Work {
  runner = @exchange.runners[task]
  Work { task, job: runner.job_number(), step: runner.step }
}
