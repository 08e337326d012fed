// The kernel: it acts on the calendar's events, and gives the time between them to the most urgent
// job. Each way of running has a part in kernel/, and so do recording and restarting.
import ./ages { DataAge }
import ./brake {
  MotorError, MotorStop, StopCause, has_judged, has_restarted, have_same_limits, stay_stopped,
}
import ./calendar { Action, Calendar, Event }
import ./design { Design, DesignError, addressable_bytes }
import ./exchange { Device, Exchange, Robot }
import ./history { History }
import ./player { Player }
import ./recording { Recording, RecordingError }
import ./runner { TaskReport, keeps_latest }
import ./scheduler { Scheduler }
import ./timing { Ticks }

part kernel/simulating, kernel/running, kernel/replaying, kernel/taping, kernel/stopping

pub type Kernel {
  // Everything before this instant has happened.
  pub readonly now: Ticks = 0,
  // The longest that `run` has been behind its clock, when it came to act on an instant.
  pub readonly worst_lag: Ticks = 0,
  // The same for samples and motor updates alone. A delayed release or deadline changes no reading.
  pub readonly worst_device_lag: Ticks = 0,
  // What the clock said as `run` last returned, which is past `now` if a step overran the end.
  last_reading: Ticks = 0,
  calendar: Calendar,
  exchange: Exchange,
  scheduler: Scheduler,
  history: History,
  is_recording: Bool = false,
}
  // The calendar has each member down for its first declared instant that hasn't been acted on.
  claim every action: Action {
    every member: Size {
      @calendar.plan(action, member) == @exchange.plan(action, member)
    }
  }
  claim @calendar.is_clear_before(@now)
  claim @scheduler.has_waiting_jobs(@exchange.runners)
  // Each task keeps the priority and the longest step that it declared.
  claim every method { @scheduler.has_same_declarations(old @scheduler) }
  // Each motor keeps its age limit, and only a restart ends a stop. A replay makes the recorded
  // ones.
  claim every method { have_same_limits(old @exchange.brakes, @exchange.brakes) }
  claim every method except [restart, restart_motor, replay] {
    stay_stopped(old @exchange.brakes, @exchange.brakes)
  }

// Checks a design, and sets aside all the memory that running it takes.
pub fn Kernel.new(design: Design) -> Kernel fails DesignError {
  claim if succeeds { result.exchange.wiring.follows(design) }
  claim if succeeds { result.exchange.has_limits_of(design) }
  claim if succeeds { result.exchange.runners.all(runner => not runner.is_open) }
  claim if succeeds {
    result.history.overdue.since.all(deadline => deadline is none)
  }

  claim if succeeds { result.scheduler.follows(design.tasks) }

  wiring = design.wiring()
  design.check_room(wiring.slots)
  Kernel {
    calendar: Calendar.new(wiring),
    exchange: Exchange.new(design, wiring),
    scheduler: Scheduler.new(design.tasks),
    history: History.new(design, wiring),
  }
}

// Returns a report for each task, in the design's order.
pub fn Kernel.task_reports(self) -> List<TaskReport> {
  @exchange.runners.map(runner => runner.report)
}

// Returns an entry for each motor and each sensor that can reach it, in the design's order.
pub fn Kernel.data_ages(self) -> List<DataAge> { @history.ages.report() }

fn Kernel.compute_step(edit self, task: Size) {
  proved require @scheduler.is_most_urgent(task, @exchange.runners)
  claim identical(self, Kernel { ..old self, exchange: @exchange })

  @exchange.compute_step(task)
}

fn Kernel.end_step(edit self, task: Size, time: Ticks) {
  claim @now == old @now and @calendar == old @calendar

  @scheduler.set_remaining(task, none)
  if @exchange.runners[task].has_steps_left() { return }
  @exchange.finish_job(task, time)
  @scheduler.remove(task)
}

// Acts on the next event and returns it, if it comes before `end`.
fn Kernel.act_before(edit self, end: Ticks, edit robot: any Robot) -> Event? {
  claim @now == old @now
  claim if result is none { @calendar.is_clear_before(end) and identical(self, old self) }
  claim if result is some(event) { event.time < end and @has_acted_on(event, old self) }

  event = try @calendar.take_before(end)
  Event { action, member, time } = event

  // The calendar and the exchange agree on what's due. Saying so here makes the proof much quicker.
  prove (old @exchange).is_next(action, member, time)
  match action {
    :publish => {
      is_on_time = @exchange.close_job(member, proof_only(time))
      if not is_on_time { @scheduler.remove(member) }
      @history.note_deadline(member, time, is_on_time)
    }
    :sample => {
      has_reading = @exchange.sample(member, time, edit robot)
      @history.note_sample(member, time, has_reading, @exchange)
    }
    :drive => {
      @exchange.drive(member, time, @history.ages, @history.overdue, edit robot)
      @history.note_update(member, time, @exchange)
    }
    :release => {
      @exchange.release_job(member, time)
      @scheduler.add(member, @exchange.runners[member].deadline())
      @history.note_release(member)
    }
  }

  prove @exchange.has_acted(old @exchange, action, member)
  event
}

// All that one event has to do, and to leave alone. A new rule about events belongs here.
spec fn Kernel.has_acted_on(self, event: Event, before: Kernel) -> Bool {
  before.exchange.is_next(event.action, event.member, event.time)
    and @exchange.has_jobs_after(before.exchange, event)
    and @has_braked(event, before)
    and @ignores_a_miss(event, before)
    and @history.has_counted(before.history, event, before.exchange)
    and @history.has_recorded(event, before.exchange, @exchange)
    and @history.tape.agrees_with(before.history.tape, event.time)
}

// Whether an update was judged by the ages and the overdue tasks of that moment. No other event
// stops a motor.
spec fn Kernel.has_braked(self, event: Event, before: Kernel) -> Bool {
  Event { action, member, time } = event
  if action is not :drive { return @exchange.brakes == before.exchange.brakes }
  ages = before.history.ages.newest_ages(member, time)
  delays = before.history.overdue.delays(member, time)
  has_judged(before.exchange.brakes, @exchange.brakes, member, ages, delays, time)
}

// Whether a missed sample has changed no channel's value and no age.
spec fn Kernel.ignores_a_miss(self, event: Event, before: Kernel) -> Bool {
  if event.action is :sample and @exchange.has_missed {
    keeps_latest(before.exchange.rings, @exchange.rings) and @history.ages == before.history.ages
  }
}
