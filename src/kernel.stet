// The kernel: it acts on the calendar's events, and gives the time between them to the most urgent
// job.
import ./ages { Ages, DataAge }
import ./calendar { Calendar, Event }
import ./design { Design, DesignError, Task }
import ./queue { Queue }
import ./ring { Ring }
import ./runner { Runner, TaskReport }
import ./timing { Ticks }

// A sensor or a motor, with its position in the design's list of them.
pub data Device { name: Str, index: Size }

// The hardware, or a model of it. `values` is the channel's own slot.
pub trait Robot {
  // Fills in a sensor's reading. The values start at zero.
  sample(edit self, sensor: Device, time: Ticks, edit values: [Int])
  drive(edit self, motor: Device, time: Ticks, values: [Int])
}

// A real clock, which counts ticks from the start of the run and never goes backward.
pub trait TimeSource {
  now(edit self) -> Ticks

  // Idles until this time. It may return sooner.
  wait_until(edit self, time: Ticks)
}

// One call of a task's computation. `task` is its position in the design, and the rest count
// from 0.
pub data Work { task: Size, job: Int, step: Int }

type Attachment { name: Text, channel: Size }

// Where a task stands in the competition for the processor.
type Contender {
  // 0 is the highest priority in the design.
  level: u32,
  // In a simulation, the ticks that its step still needs, once that has started.
  remaining: Ticks? = none,
}

pub type Kernel {
  // Everything before this instant has happened.
  pub readonly now: Ticks = 0,
  // The longest that `run` has been behind its clock, when it came to act on an instant.
  pub readonly worst_lag: Ticks = 0,
  // What the clock said as `run` last returned, which is past `now` if a step overran the end.
  last_reading: Ticks = 0,
  calendar: Calendar,
  rings: List<Ring>,
  sensors: List<Attachment>,
  motors: List<Attachment>,
  runners: List<Runner>,
  contenders: List<Contender>,
  ready: Queue,
  ages: Ages,
}

// Checks a design, and sets aside all the memory that running it takes.
pub fn Kernel.new(design: Design) -> Kernel fails DesignError {
  wiring = design.wiring()
  Kernel {
    calendar: Calendar.new(wiring),
    rings: List.filled_by(design.channels.size, i => {
      Ring.new(wiring.slots[i], design.channels[i].initial)
    }),
    sensors: List.filled_by(design.sensors.size, i => {
      Attachment { name: design.sensors[i].name, channel: wiring.sensors[i].writes[0] }
    }),
    motors: List.filled_by(design.motors.size, i => {
      Attachment { name: design.motors[i].name, channel: wiring.motors[i].reads[0] }
    }),
    runners: List.filled_by(design.tasks.size, i => Runner.new(design.tasks[i], wiring.tasks[i])),
    contenders: contenders_for(design.tasks),
    ready: Queue.new(design.tasks.size),
    ages: Ages.new(design, wiring),
  }
}

fn contenders_for(tasks: [Task]) -> List<Contender> {
  ascending = tasks.map(task => task.priority).sorted()
  tasks.map(task => {
    higher_count = ascending.size - ascending.partition_point(other => other <= task.priority)
    Contender { level: u32(higher_count) }
  })
}

// Runs on a simulated processor up to `until`, leaving that instant's events for the next call.
// `duration` says how many ticks a step takes, and is asked once, as the step starts. A step can be
// preempted at any tick, and its computation is called when it has had all of its time.
pub fn Kernel.simulate(
  edit self,
  edit robot: any Robot,
  until: Ticks,
  duration: fn(Work) -> Ticks,
) {
  require until >= @now

  while @now < until {
    while @calendar.take_before(@now + 1) is some(event) { @handle(event, edit robot) }
    @work_until(@calendar.next_time(limit: until), duration)
  }
}

// Runs in real time up to `until`, leaving that instant's events for the next call. Each step takes
// as long as its code does, and a job is preempted between steps. An instant that falls within a
// step is acted on after it, with its declared time, and `worst_lag` records the delay.
pub fn Kernel.run(edit self, edit robot: any Robot, until: Ticks, edit clock: any TimeSource) {
  require until >= @now

  var time = read_clock(edit clock, max(@now, @last_reading))
  loop {
    if @calendar.take_before(min(time + 1, until)) is some(event) {
      @worst_lag = max(@worst_lag, time - event.time)
      @handle(event, edit robot)
    } else if time >= until {
      break
    } else if @ready.first() is some(entry) {
      @runners[entry.member].compute_step(@rings)
      time = read_clock(edit clock, time)
      @end_step(entry.member, time)
      continue
    } else {
      clock.wait_until(@calendar.next_time(limit: until))
    }

    time = read_clock(edit clock, time)
  }

  @now = until
  @last_reading = time
}

fn read_clock(edit clock: any TimeSource, last: Ticks) -> Ticks {
  time = clock.now()
  if time < last { panic("the clock went backward") }
  time
}

// Returns a report for each task, in the design's order.
pub fn Kernel.task_reports(self) -> List<TaskReport> { @runners.map(runner => runner.report) }

// Returns an entry for each motor and each sensor that can reach it, in the design's order.
pub fn Kernel.data_ages(self) -> List<DataAge> { @ages.report() }

fn Kernel.work_until(edit self, end: Ticks, duration: fn(Work) -> Ticks) {
  while @ready.first() is some(entry) {
    task = entry.member
    needed = @contenders[task].remaining else duration(@next_work(task))
    available = end - @now
    if needed > available {
      @contenders[task].remaining = needed - available
      break
    }

    @now += needed
    @runners[task].compute_step(@rings)
    @end_step(task, @now)
  }

  @now = end
}

fn Kernel.next_work(self, task: Size) -> Work {
  Work { task, job: @runners[task].job_number(), step: @runners[task].step }
}

fn Kernel.end_step(edit self, task: Size, time: Ticks) {
  @contenders[task].remaining = none
  if @runners[task].has_steps_left() { return }
  @runners[task].finish_job(time)
  @ready.remove(task)
}

fn Kernel.handle(edit self, event: Event, edit robot: any Robot) {
  match event.action {
    :publish => @close_job(event.member)
    :sample => @sample(event.member, event.time, edit robot)
    :drive => @drive(event.member, event.time, edit robot)
    :release => @release_job(event.member, event.time)
  }
}

fn Kernel.release_job(edit self, task: Size, time: Ticks) {
  claim never allocates

  @runners[task].release_job(time, edit @rings)
  @ages.release(task)
  @contenders[task].remaining = none
  @ready.put(task, @runners[task].deadline(), @contenders[task].level)
}

fn Kernel.close_job(edit self, task: Size) {
  claim never allocates

  is_on_time = @runners[task].close_job(edit @rings)
  if is_on_time { @ages.publish(task) } else { @ready.remove(task) }
}

fn Kernel.sample(edit self, index: Size, time: Ticks, edit robot: any Robot) {
  sensor = @sensors[index]
  edit ring = @rings[sensor.channel]
  var draft = List<Int>()
  ring.begin_write(time, edit draft)
  robot.sample(Device { name: sensor.name, index }, time, edit draft)
  ring.publish(edit draft)
  @ages.sample(index, time)
}

fn Kernel.drive(edit self, index: Size, time: Ticks, edit robot: any Robot) {
  motor = @motors[index]
  robot.drive(Device { name: motor.name, index }, time, @rings[motor.channel].latest())
  @ages.drive(index, time)
}
