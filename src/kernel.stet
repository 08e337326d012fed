// The kernel: it acts on the calendar's events, and gives the time between them to the most urgent
// job.
import ./ages { Ages, DataAge }
import ./calendar { Action, Calendar, Event }
import ./design { Design, DesignError, Task }
import ./exchange { Exchange, Robot }
import ./queue { Queue }
import ./runner { TaskReport }
import ./timing { Ticks }

// A real clock, which counts ticks from the start of the run and never goes backward.
pub trait TimeSource {
  now(edit self) -> Ticks

  // Idles until this time. It may return sooner.
  wait_until(edit self, time: Ticks)
}

// One call of a task's computation. `task` is its position in the design, and the rest count
// from 0.
pub data Work { task: Size, job: Int, step: Int }

// Where a task stands in the competition for the processor.
type Contender {
  // 0 is the highest priority in the design.
  level: u32,
  // In a simulation, the ticks that its step still needs, once that has started.
  remaining: Ticks? = none,
}

pub type Kernel {
  // Everything before this instant has happened.
  pub readonly now: Ticks = 0,
  // The longest that `run` has been behind its clock, when it came to act on an instant.
  pub readonly worst_lag: Ticks = 0,
  // What the clock said as `run` last returned, which is past `now` if a step overran the end.
  last_reading: Ticks = 0,
  calendar: Calendar,
  exchange: Exchange,
  contenders: List<Contender>,
  ready: Queue,
  ages: Ages,
}
  // The calendar has each member down for its first declared instant that hasn't been acted on.
  claim every action: Action {
    every member: Size {
      @calendar.plan(action, member) == @exchange.plan(action, member)
    }
  }
  // A job only gets the processor between its release and its deadline.
  claim every task: Size {
    if @ready.rank(task) is not none {
      @exchange.runners.get(task) is some(runner) and runner.is_open and runner.finished_at is none
    }
  }

// Checks a design, and sets aside all the memory that running it takes.
pub fn Kernel.new(design: Design) -> Kernel fails DesignError {
  claim if succeeds { result.exchange.wiring.follows(design) }

  wiring = design.wiring()
  Kernel {
    calendar: Calendar.new(wiring),
    exchange: Exchange.new(design, wiring),
    contenders: contenders_for(design.tasks),
    ready: Queue.new(design.tasks.size),
    ages: Ages.new(design, wiring),
  }
}

fn contenders_for(tasks: [Task]) -> List<Contender> {
  ascending = tasks.map(task => task.priority).sorted()
  tasks.map(task => {
    higher_count = ascending.size - ascending.partition_point(other => other <= task.priority)
    Contender { level: u32(higher_count) }
  })
}

// Runs on a simulated processor up to `until`, leaving that instant's events for the next call.
// `duration` says how many ticks a step takes, and is asked once, as the step starts. A step can be
// preempted at any tick, and its computation is called when it has had all of its time.
pub fn Kernel.simulate(
  edit self,
  edit robot: any Robot,
  until: Ticks,
  duration: fn(Work) -> Ticks,
) {
  require until >= @now

  while @now < until {
    while @act_before(@now + 1, edit robot) is not none {}
    @work_until(@calendar.next_time(limit: until), duration)
  }
}

// Runs in real time up to `until`, leaving that instant's events for the next call. Each step takes
// as long as its code does, and a job is preempted between steps. An instant that falls within a
// step is acted on after it, with its declared time, and `worst_lag` records the delay.
pub fn Kernel.run(edit self, edit robot: any Robot, until: Ticks, edit clock: any TimeSource) {
  require until >= @now

  var time = read_clock(edit clock, max(@now, @last_reading))
  loop {
    if @act_before(min(time + 1, until), edit robot) is some(event) {
      @worst_lag = max(@worst_lag, time - event.time)
    } else if time >= until {
      break
    } else if @ready.first() is some(entry) {
      @exchange.compute_step(entry.member)
      time = read_clock(edit clock, time)
      @end_step(entry.member, time)
      continue
    } else {
      clock.wait_until(@calendar.next_time(limit: until))
    }

    time = read_clock(edit clock, time)
  }

  @now = until
  @last_reading = time
}

fn read_clock(edit clock: any TimeSource, last: Ticks) -> Ticks {
  time = clock.now()
  if time < last { panic("the clock went backward") }
  time
}

// Returns a report for each task, in the design's order.
pub fn Kernel.task_reports(self) -> List<TaskReport> {
  @exchange.runners.map(runner => runner.report)
}

// Returns an entry for each motor and each sensor that can reach it, in the design's order.
pub fn Kernel.data_ages(self) -> List<DataAge> { @ages.report() }

fn Kernel.work_until(edit self, end: Ticks, duration: fn(Work) -> Ticks) {
  while @ready.first() is some(entry) {
    task = entry.member
    needed = @contenders[task].remaining else duration(@next_work(task))
    available = end - @now
    if needed > available {
      @contenders[task].remaining = needed - available
      break
    }

    @now += needed
    @exchange.compute_step(task)
    @end_step(task, @now)
  }

  @now = end
}

fn Kernel.next_work(self, task: Size) -> Work {
  runner = @exchange.runners[task]
  Work { task, job: runner.job_number(), step: runner.step }
}

fn Kernel.end_step(edit self, task: Size, time: Ticks) {
  @contenders[task].remaining = none
  if @exchange.runners[task].has_steps_left() { return }
  @exchange.finish_job(task, time)
  @ready.remove(task)
}

// Acts on the next event and returns it, if it comes before `end`.
fn Kernel.act_before(edit self, end: Ticks, edit robot: any Robot) -> Event? {
  event = try @calendar.take_before(end)
  Event { action, member, time } = event
  match action {
    :publish => if @exchange.close_job(member, proof_only(time)) {
      @ages.publish(member)
    } else {
      @ready.remove(member)
    }
    :sample => {
      @exchange.sample(member, time, edit robot)
      @ages.sample(member, time)
    }
    :drive => {
      @exchange.drive(member, time, edit robot)
      @ages.drive(member, time)
    }
    :release => {
      @exchange.release_job(member, time)
      @ages.release(member)
      @contenders[member].remaining = none
      @ready.put(member, @exchange.runners[member].deadline(), @contenders[member].level)
    }
  }

  event
}
