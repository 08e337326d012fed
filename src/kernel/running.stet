// Runs in real time, by the caller's clock.
part of kernel

// A real clock, which counts ticks from the start of the run and never goes backward.
pub trait TimeSource {
  now(edit self) -> Ticks

  // Idles until this time. It may return sooner.
  wait_until(edit self, time: Ticks)
}

// Runs in real time up to `until`, leaving that instant's events for the next call. Each step takes
// as long as its code does, and a job is preempted between steps. An instant that falls within a
// step is acted on after it, with its declared time, and `worst_lag` records the delay. If the most
// urgent job's declared step wouldn't end by the next sample or motor update, the processor waits.
pub fn Kernel.run(edit self, edit robot: any Robot, until: Ticks, edit clock: any TimeSource) {
  require until >= @now
  claim @now == until

  var time = read_clock(edit clock, max(@now, @last_reading))
  loop {
    if @act_before(min(time + 1, until), edit robot) is some(event) {
      lag = time - event.time
      @worst_lag = max(@worst_lag, lag)
      if event.action is :sample | :drive { @worst_device_lag = max(@worst_device_lag, lag) }
    } else if time >= until {
      break
    } else if @scheduler.first() is some(task) and @step_fits(task, time) {
      start = time
      @run_step(task, proof_only(start))
      time = read_clock(edit clock, start)
      if @is_overrun(task, time - start) { @exchange.count_overrun(task) }

      @end_step(task, time)
      continue
    } else {
      clock.wait_until(@calendar.next_time(limit: until))
    }

    time = read_clock(edit clock, time)
  }

  @now = until
  @last_reading = time
}

// Whether a step that starts at this time, and keeps to its task's declared length, is over before
// any sensor or motor is due.
spec fn Kernel.has_room(self, task: Size, start: Int) -> Bool {
  if @scheduler.declared_step(task) is some(length) {
    @calendar.has_no_device_before(start + length)
  }
}

fn Kernel.step_fits(self, task: Size, start: Ticks) -> Bool {
  claim result == @has_room(task, start)

  length = @scheduler.longest_step(task) else return true
  next = @calendar.next_device_time() else return true
  start + length <= next
}

// Takes a step in real time. `start` is the clock's latest reading.
fn Kernel.run_step(edit self, task: Size, start: ProofOnly<Ticks>) {
  proved require @scheduler.is_most_urgent(task, @exchange.runners), @has_room(task, start)
  claim identical(self, Kernel { ..old self, exchange: @exchange })

  @compute_step(task)
}

fn Kernel.is_overrun(self, task: Size, duration: Ticks) -> Bool {
  @scheduler.longest_step(task) is some(length) and duration > length
}

fn read_clock(edit clock: any TimeSource, last: Ticks) -> Ticks {
  time = clock.now()
  if time < last { panic("the clock went backward") }
  time
}
