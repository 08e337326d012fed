// Stops a motor whose data has gone stale, or that depends on a task that stays overdue. Only a
// motor with an age limit has a brake.
import ./ages { Ages }
import ./design { AgeLimit }
import ./greatest { is_first_greatest }
import ./overdue { Overdue }
import ./timing { Ticks }

// The name of the sensor whose data was the oldest, or of the task that had been overdue longest.
pub type StopCause = sensor(Text) | task(Text)

StopCause is Shown {
  fn text(self) -> Text {
    match self {
      :sensor(name) => "the sensor {name}"
      :task(name) => "the task {name}"
    }
  }
}

// The update at which a motor stopped, and why.
pub data MotorStop { time: Ticks, cause: StopCause }

pub type MotorError = unknown_motor(Text)

MotorError is Shown {
  fn text(self) -> Text {
    match self {
      :unknown_motor(name) => "there's no motor named {name}"
    }
  }
}

// A MotorStop with a position in place of the name, which couldn't be kept without a copy. A
// sensor's is among those that reach the motor, and a task's is in the design.
internal data Stop { time: Ticks, cause: Culprit }
internal type Culprit = sensor(Size) | task(Size)

internal type Brake { internal readonly limit: AgeLimit, internal readonly stop: Stop? = none }

internal fn Brake.new(limit: AgeLimit) -> Brake { Brake { limit } }

// What an update does to a brake, given the sensors' ages and how long the tasks have been overdue.
internal spec fn Brake.is_judged(
  self,
  before: Brake,
  ages: [Int],
  delays: [Int],
  time: Int,
) -> Bool {
  @limit == before.limit
    and if before.stop is none and ages.any(age => age > @limit.ticks) {
      @stop is some(stop)
        and stop.time == time
        and stop.cause is :sensor(position)
        and is_first_greatest(ages, position)
    } else if before.stop is none and delays.any(delay => delay > @limit.ticks) {
      @stop is some(stop)
        and stop.time == time
        and stop.cause is :task(task)
        and is_first_greatest(delays, task)
    } else {
      @stop == before.stop
    }
}

// Whether this motor's brake, if it has one, has been judged, and every other is as it was.
internal spec fn has_judged(
  before: [Brake?],
  after: [Brake?],
  motor: Size,
  ages: [Int],
  delays: [Int],
  time: Int,
) -> Bool {
  after.size == before.size and every i, entry in before {
    if i == motor and entry is some(earlier) {
      after[i] is some(brake) and brake.is_judged(earlier, ages, delays, time)
    } else {
      after[i] == entry
    }
  }
}

// Whether this motor isn't stopped now, and nothing else has changed.
internal spec fn has_restarted(before: [Brake?], after: [Brake?], motor: Size) -> Bool {
  have_same_limits(before, after) and every i, brake in before {
    after[i]?.stop == if i == motor { none } else { brake?.stop }
  }
}

internal spec fn have_same_limits(before: [Brake?], after: [Brake?]) -> Bool {
  after.size == before.size and every i, brake in before { after[i]?.limit == brake?.limit }
}

// Whether each motor that was stopped still is, since the same instant and for the same cause.
internal spec fn stay_stopped(before: [Brake?], after: [Brake?]) -> Bool {
  after.size == before.size and every i, brake in before {
    if brake?.stop is not none { after[i]?.stop == brake?.stop }
  }
}

// Decides whether the motor stops at this update.
internal fn Brake.judge(edit self, ages: Ages, overdue: Overdue, motor: Size, time: Ticks) {
  claim @is_judged(old self, ages.newest_ages(motor, time), overdue.delays(motor, time), time)

  if @stop is not none { return }
  (position, age) = ages.stalest(motor, time)
  (task, delay) = overdue.longest(motor, time)
  if age > @limit.ticks {
    @stop = Stop { time, cause: :sensor(position) }
  } else if delay > @limit.ticks {
    @stop = Stop { time, cause: :task(task) }
  }
}

// Returns whether the motor was stopped.
internal fn Brake.restart(edit self) -> Bool { @stop.take() is not none }
