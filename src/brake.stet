// Stops a motor whose data has gone stale. Only a motor with an age limit has a brake.
import ./ages { Ages }
import ./design { AgeLimit }
import ./timing { Ticks }

// The update at which a motor stopped, and the sensor whose data was the oldest then.
pub data MotorStop { time: Ticks, sensor: Text }

pub type MotorError = unknown_motor(Text)

MotorError is Shown {
  fn text(self) -> Text {
    match self {
      :unknown_motor(name) => "there's no motor named {name}"
    }
  }
}

// A MotorStop with the sensor's position among those that reach the motor, since its name couldn't
// be kept without a copy.
internal data Stop { time: Ticks, position: Size }

internal type Brake { internal readonly limit: AgeLimit, internal readonly stop: Stop? = none }

internal fn Brake.new(limit: AgeLimit) -> Brake { Brake { limit } }

// Decides whether the motor stops at this update.
internal fn Brake.judge(edit self, ages: Ages, motor: Size, time: Ticks) {
  if @stop is not none { return }
  (position, age) = ages.stalest(motor, time)
  if age > @limit.ticks { @stop = Stop { time, position } }
}

// Returns whether the motor was stopped.
internal fn Brake.restart(edit self) -> Bool { @stop.take() is not none }
