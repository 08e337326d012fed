// The kernel: it acts on the calendar's events, and gives the time between them to the most urgent
// job.
import ./ages { DataAge }
import ./brake {
  MotorError, MotorStop, StopCause, has_judged, has_restarted, have_same_limits, stay_stopped,
}
import ./calendar { Action, Calendar, Event }
import ./design { Design, DesignError, addressable_bytes }
import ./exchange { Device, Exchange, Robot }
import ./history { History }
import ./player { Player }
import ./recording { Recording, RecordingError }
import ./runner { TaskReport, keeps_latest }
import ./scheduler { Scheduler }
import ./timing { Ticks }

// A real clock, which counts ticks from the start of the run and never goes backward.
pub trait TimeSource {
  now(edit self) -> Ticks

  // Idles until this time. It may return sooner.
  wait_until(edit self, time: Ticks)
}

// One call of a task's computation. `task` is its position in the design, and the rest count
// from 0.
pub data Work { task: Size, job: Int, step: Int }

pub type Kernel {
  // Everything before this instant has happened.
  pub readonly now: Ticks = 0,
  // The longest that `run` has been behind its clock, when it came to act on an instant.
  pub readonly worst_lag: Ticks = 0,
  // The same for samples and motor updates alone. A delayed release or deadline changes no reading.
  pub readonly worst_device_lag: Ticks = 0,
  // What the clock said as `run` last returned, which is past `now` if a step overran the end.
  last_reading: Ticks = 0,
  calendar: Calendar,
  exchange: Exchange,
  scheduler: Scheduler,
  history: History,
  is_recording: Bool = false,
}
  // The calendar has each member down for its first declared instant that hasn't been acted on.
  claim every action: Action {
    every member: Size {
      @calendar.plan(action, member) == @exchange.plan(action, member)
    }
  }
  claim @calendar.is_clear_before(@now)
  claim @scheduler.has_waiting_jobs(@exchange.runners)
  // Each task keeps the priority and the longest step that it declared.
  claim every method { @scheduler.has_same_declarations(old @scheduler) }
  // Each motor keeps its age limit, and only a restart ends a stop. A replay makes the recorded
  // ones.
  claim every method { have_same_limits(old @exchange.brakes, @exchange.brakes) }
  claim every method except [restart, restart_motor, replay] {
    stay_stopped(old @exchange.brakes, @exchange.brakes)
  }

// Whether a step that starts at this time, and keeps to its task's declared length, is over before
// any sensor or motor is due.
spec fn Kernel.has_room(self, task: Size, start: Int) -> Bool {
  if @scheduler.declared_step(task) is some(length) {
    @calendar.has_no_device_before(start + length)
  }
}

// Checks a design, and sets aside all the memory that running it takes.
pub fn Kernel.new(design: Design) -> Kernel fails DesignError {
  claim if succeeds { result.exchange.wiring.follows(design) }
  claim if succeeds { result.exchange.has_limits_of(design) }
  claim if succeeds { result.exchange.runners.all(runner => not runner.is_open) }
  claim if succeeds {
    result.history.overdue.since.all(deadline => deadline is none)
  }

  claim if succeeds { result.scheduler.follows(design.tasks) }

  wiring = design.wiring()
  design.check_room(wiring.slots)
  Kernel {
    calendar: Calendar.new(wiring),
    exchange: Exchange.new(design, wiring),
    scheduler: Scheduler.new(design.tasks),
    history: History.new(design, wiring),
  }
}

// Runs on a simulated processor up to `until`, leaving that instant's events for the next call.
// `duration` says how many ticks a step takes, and is asked once, as the step starts. A step can be
// preempted at any tick, and its computation is called when it has had all of its time.
pub fn Kernel.simulate(
  edit self,
  edit robot: any Robot,
  until: Ticks,
  duration: fn(Work) -> Ticks,
) {
  require until >= @now
  claim @now == until

  while @now < until {
    while @act_before(@now + 1, edit robot) is not none {}
    @work_until(@calendar.next_time(limit: until), duration)
  }
}

// Runs in real time up to `until`, leaving that instant's events for the next call. Each step takes
// as long as its code does, and a job is preempted between steps. An instant that falls within a
// step is acted on after it, with its declared time, and `worst_lag` records the delay. If the most
// urgent job's declared step wouldn't end by the next sample or motor update, the processor waits.
pub fn Kernel.run(edit self, edit robot: any Robot, until: Ticks, edit clock: any TimeSource) {
  require until >= @now
  claim @now == until

  var time = read_clock(edit clock, max(@now, @last_reading))
  loop {
    if @act_before(min(time + 1, until), edit robot) is some(event) {
      lag = time - event.time
      @worst_lag = max(@worst_lag, lag)
      if event.action is :sample | :drive { @worst_device_lag = max(@worst_device_lag, lag) }
    } else if time >= until {
      break
    } else if @scheduler.first() is some(task) and @step_fits(task, time) {
      start = time
      @run_step(task, proof_only(start))
      time = read_clock(edit clock, start)
      if @is_overrun(task, time - start) { @exchange.count_overrun(task) }

      @end_step(task, time)
      continue
    } else {
      clock.wait_until(@calendar.next_time(limit: until))
    }

    time = read_clock(edit clock, time)
  }

  @now = until
  @last_reading = time
}

// Replays up to `until`, leaving that instant's events for the next call. No job takes any time.
// One is computed whole at its release, or else is left waiting, so that its deadline finds it
// late.
internal fn Kernel.replay(
  edit self,
  edit player: Player,
  until: Ticks,
  on_update: fn(Device, Ticks, [Int]),
) {
  require until >= @now
  proved require @is_led_by(player)
  claim @now == until and @is_led_by(player)

  // A job is computed only if the player has just said so, and then at once.
  claim never uses Exchange.compute_step except [Kernel.compute_job]
  claim before Kernel.compute_job(_, task, _) { last Player.computes(_, task, _) returned true }

  while @act_before(until, edit player) is some(event) {
    invariant @is_led_by(player)

    Event { action, member, time } = event
    if action is :drive {
      on_update(@exchange.motor(member), time, @exchange.motor_values(member))
      if player.restarts_after(member, time) { _ = @restart_motor(member) }
    } else if action is :release and player.computes(member, @exchange.runners[member].deadline()) {
      @compute_job(member, time)
    }
  }

  @now = until
}

// Whether each job that's been released will be on time at its deadline just if the player has it
// so.
internal spec fn Kernel.is_led_by(self, player: Player) -> Bool {
  every task, runner in @exchange.runners {
    if runner.is_open {
      runner.is_on_time() == player.has_on_time(task, runner.due())
    }
  }
}

fn Kernel.compute_job(edit self, task: Size, time: Ticks) {
  proved require @exchange.runners.get(task)?.is_open == true
  claim @now == old @now and @exchange.has_same_jobs(old @exchange, but: task)
  claim @exchange.runners[task].has_finished((old @exchange).runners[task], time)

  while @exchange.runners[task].has_steps_left() { @exchange.compute_step(task) }
  @end_step(task, time)
}

fn Kernel.step_fits(self, task: Size, start: Ticks) -> Bool {
  claim result == @has_room(task, start)

  length = @scheduler.longest_step(task) else return true
  next = @calendar.next_device_time() else return true
  start + length <= next
}

// Takes a step in real time. `start` is the clock's latest reading.
fn Kernel.run_step(edit self, task: Size, start: ProofOnly<Ticks>) {
  proved require @scheduler.is_most_urgent(task, @exchange.runners), @has_room(task, start)
  claim identical(self, Kernel { ..old self, exchange: @exchange })

  @compute_step(task)
}

fn Kernel.is_overrun(self, task: Size, duration: Ticks) -> Bool {
  @scheduler.longest_step(task) is some(length) and duration > length
}

fn read_clock(edit clock: any TimeSource, last: Ticks) -> Ticks {
  time = clock.now()
  if time < last { panic("the clock went backward") }
  time
}

// Returns a report for each task, in the design's order.
pub fn Kernel.task_reports(self) -> List<TaskReport> {
  @exchange.runners.map(runner => runner.report)
}

// Returns an entry for each motor and each sensor that can reach it, in the design's order.
pub fn Kernel.data_ages(self) -> List<DataAge> { @history.ages.report() }

// Returns when and why a motor stopped, or none if it isn't stopped.
pub fn Kernel.motor_stop(self, name: Str) -> MotorStop? fails MotorError {
  claim succeeds == (@exchange.find_motor(name) is not none)
  claim if succeeds and @exchange.find_motor(name) is some(index) {
    result?.time == @exchange.brakes[index]?.stop?.time
  }

  motor = @exchange.find_motor(name) else fail MotorError.unknown_motor(name)
  stop = try @exchange.brakes[motor]?.stop
  cause: StopCause = match stop.cause {
    :sensor(position) => :sensor(@history.ages.sensor_name(motor, position))
    :task(task) => :task(@exchange.runners[task].report.name)
  }

  MotorStop { time: stop.time, cause }
}

// Has a stopped motor's next update judged afresh. It does nothing to a motor that isn't stopped.
pub fn Kernel.restart(edit self, name: Str) fails MotorError {
  claim succeeds == ((old @exchange).find_motor(name) is not none)
  claim if (old @exchange).find_motor(name) is some(index)
      and (old @exchange.brakes)[index]?.stop is not none {
    has_restarted(old @exchange.brakes, @exchange.brakes, index)
      and @history.tape.agrees_with(old @history.tape, @now)
  } else {
    identical(self, old self)
  }

  motor = @exchange.find_motor(name) else fail MotorError.unknown_motor(name)
  if @restart_motor(motor) { @history.tape.keep_restart(motor, @now) }
}

// Returns whether the motor was stopped.
fn Kernel.restart_motor(edit self, motor: Size) -> Bool {
  claim identical(self, Kernel { ..old self, exchange: @exchange })
  claim identical(@exchange.runners, old @exchange.runners)

  @exchange.restart(motor)
}

// Sets aside the room to record everything before `limit`. The run can go on past that.
pub fn Kernel.record(edit self, limit: Ticks) fails RecordingError {
  claim identical(self, Kernel { ..old self, history: @history, is_recording: @is_recording })
  claim identical(@history, History { ..old @history, tape: @history.tape })
  claim if fails {
    identical(self, old self)
  } else {
    @is_recording and @history.tape.limit == limit
  }

  claim if old @now > 0 or old @is_recording { fails }

  if @now > 0 { fail RecordingError.already_started }
  if @is_recording { fail RecordingError.already_recording }
  if @history.tape.bytes_needed(limit) > addressable_bytes { fail RecordingError.too_large }
  @history.tape = @history.tape.with_room(limit)
  @is_recording = true
}

// Returns a copy of the recording so far, which ends at `now` or at the limit.
pub fn Kernel.recording(self) -> Recording fails RecordingError {
  claim succeeds == @is_recording
  claim if succeeds {
    result.end == min(@now, @history.tape.limit) and result.copies(@history.tape)
  }

  if not @is_recording { fail RecordingError.not_recording }
  Recording.of(@history.tape, min(@now, @history.tape.limit))
}

fn Kernel.work_until(edit self, end: Ticks, duration: fn(Work) -> Ticks) {
  // No job is released or dropped before `end`, so none could preempt a step.
  proved require @now <= end and @calendar.is_clear_before(end)
  claim @now == end

  while @scheduler.first() is some(task) {
    needed = @scheduler.remaining(task) else duration(@next_work(task))
    available = end - @now
    if needed > available {
      @scheduler.set_remaining(task, needed - available)
      break
    }

    @now += needed
    @compute_step(task)
    @end_step(task, @now)
  }

  @now = end
}

fn Kernel.next_work(self, task: Size) -> Work {
  runner = @exchange.runners[task]
  Work { task, job: runner.job_number(), step: runner.step }
}

fn Kernel.compute_step(edit self, task: Size) {
  proved require @scheduler.is_most_urgent(task, @exchange.runners)
  claim identical(self, Kernel { ..old self, exchange: @exchange })

  @exchange.compute_step(task)
}

fn Kernel.end_step(edit self, task: Size, time: Ticks) {
  claim @now == old @now and @calendar == old @calendar

  @scheduler.set_remaining(task, none)
  if @exchange.runners[task].has_steps_left() { return }
  @exchange.finish_job(task, time)
  @scheduler.remove(task)
}

// Acts on the next event and returns it, if it comes before `end`.
fn Kernel.act_before(edit self, end: Ticks, edit robot: any Robot) -> Event? {
  claim @now == old @now
  claim if result is none { @calendar.is_clear_before(end) and identical(self, old self) }
  claim if result is some(event) { event.time < end and @has_acted_on(event, old self) }

  event = try @calendar.take_before(end)
  Event { action, member, time } = event

  // The calendar and the exchange agree on what's due. Saying so here makes the proof much quicker.
  prove (old @exchange).is_next(action, member, time)
  match action {
    :publish => {
      is_on_time = @exchange.close_job(member, proof_only(time))
      if not is_on_time { @scheduler.remove(member) }
      @history.note_deadline(member, time, is_on_time)
    }
    :sample => {
      has_reading = @exchange.sample(member, time, edit robot)
      @history.note_sample(member, time, has_reading, @exchange)
    }
    :drive => {
      @exchange.drive(member, time, @history.ages, @history.overdue, edit robot)
      @history.note_update(member, time, @exchange)
    }
    :release => {
      @exchange.release_job(member, time)
      @scheduler.add(member, @exchange.runners[member].deadline())
      @history.note_release(member)
    }
  }

  prove @exchange.has_acted(old @exchange, action, member)
  event
}

// All that one event has to do, and to leave alone. A new rule about events belongs here.
spec fn Kernel.has_acted_on(self, event: Event, before: Kernel) -> Bool {
  before.exchange.is_next(event.action, event.member, event.time)
    and @exchange.has_jobs_after(before.exchange, event)
    and @has_braked(event, before)
    and @ignores_a_miss(event, before)
    and @history.has_counted(before.history, event, before.exchange)
    and @history.has_recorded(event, before.exchange, @exchange)
    and @history.tape.agrees_with(before.history.tape, event.time)
}

// Whether an update was judged by the ages and the overdue tasks of that moment. No other event
// stops a motor.
spec fn Kernel.has_braked(self, event: Event, before: Kernel) -> Bool {
  Event { action, member, time } = event
  if action is not :drive { return @exchange.brakes == before.exchange.brakes }
  ages = before.history.ages.newest_ages(member, time)
  delays = before.history.overdue.delays(member, time)
  has_judged(before.exchange.brakes, @exchange.brakes, member, ages, delays, time)
}

// Whether a missed sample has changed no channel's value and no age.
spec fn Kernel.ignores_a_miss(self, event: Event, before: Kernel) -> Bool {
  if event.action is :sample and @exchange.has_missed {
    keeps_latest(before.exchange.rings, @exchange.rings) and @history.ages == before.history.ages
  }
}
