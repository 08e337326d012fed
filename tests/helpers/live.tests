// Runs in real time with live sensors, which read the present time whatever instant they're told.
// Only steps take time, and waits end exactly when they were asked to.
import letkernel { Design, Device, Kernel, Robot, Ticks, TimeSource }
import ./model { Model, event_count }

// The time, which the clock and the robot share.
pub port Present {
  time() -> Ticks
  move_to(time: Ticks)
}

data Dial { ticks: Ticks = 0 }

Dial is Present {
  fn time(self) -> Ticks { @ticks }
  fn move_to(edit self, time: Ticks) { @ticks = time }
}

pub data LiveRobot {
  // The first value of each motor update, or 0 if it has none.
  driven: List<Int> = [],
  // The longest that any call came after the instant that it was told.
  worst_delay: Int = 0,
}

LiveRobot is Robot {
  fn sample(edit self, _sensor: Device, time: Ticks, edit values: [Int]) {
    @worst_delay = max(@worst_delay, Present.time() - time)
    values.fill(Present.time())
  }

  fn drive(edit self, _motor: Device, time: Ticks, values: [Int]) {
    @worst_delay = max(@worst_delay, Present.time() - time)
    @driven.push(values.first() else 0)
  }
}

// A computation can't reach a clock, so this one works out which readings follow a step: those that
// follow no start, wait or event. It leaves it to the kernel when to take one.
data StepClock {
  model: Model,
  // How long each task's steps take.
  durations: List<Ticks>,
  until: Ticks = 0,
  // The first instant that the model hasn't acted on.
  instant: Int = 0,
  // How many readings will come before one could follow a step.
  free_readings: Int = 0,
}

StepClock is TimeSource {
  fn now(edit self) -> Ticks {
    if @free_readings > 0 {
      @free_readings -= 1
    } else {
      task = @model.most_urgent() else panic("a step was taken with no job waiting")
      Present.move_to(Present.time() + @durations[task])
      @model.end_step(task, Present.time())
    }

    while @instant <= Present.time() and @instant < @until {
      @model.act(@instant, _ => 1)
      @free_readings += event_count(@model.design, @instant)
      @instant += 1
    }

    Present.time()
  }

  fn wait_until(edit self, time: Ticks) {
    Present.move_to(time)
    @free_readings += 1
  }
}

// Runs up to each of `call_ends` in turn. `durations` says how long each task's steps take. With a
// limit, the run is recorded.
pub fn run_live(
  design: Design,
  durations: [Ticks],
  call_ends: [Ticks],
  limit: Ticks? = none,
) -> (Kernel, LiveRobot) {
  var kernel = Kernel.new(design), robot = LiveRobot {}
  var clock = StepClock { model: Model.new(design), durations: copy durations }
  if limit is some(end) { kernel.record(end) }
  with Present = Dial {} {
    for until in call_ends {
      clock.until = until
      clock.free_readings += 1
      kernel.run(edit robot, until, edit clock)
    }
  }

  (kernel, robot)
}
