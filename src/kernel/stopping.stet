// Says why a motor stopped, and restarts it.
part of kernel

// Returns when and why a motor stopped, or none if it isn't stopped.
pub fn Kernel.motor_stop(self, name: Str) -> MotorStop? fails MotorError {
  claim succeeds == (@exchange.find_motor(name) is not none)
  claim if succeeds and @exchange.find_motor(name) is some(index) {
    result?.time == @exchange.brakes[index]?.stop?.time
  }

  motor = @exchange.find_motor(name) else fail MotorError.unknown_motor(name)
  stop = try @exchange.brakes[motor]?.stop
  cause: StopCause = match stop.cause {
    :sensor(position) => :sensor(@history.ages.sensor_name(motor, position))
    :task(task) => :task(@exchange.runners[task].report.name)
  }

  MotorStop { time: stop.time, cause }
}

// Has a stopped motor's next update judged afresh. It does nothing to a motor that isn't stopped.
pub fn Kernel.restart(edit self, name: Str) fails MotorError {
  claim succeeds == ((old @exchange).find_motor(name) is not none)
  claim if (old @exchange).find_motor(name) is some(index)
      and (old @exchange.brakes)[index]?.stop is not none {
    has_restarted(old @exchange.brakes, @exchange.brakes, index)
      and @history.tape.agrees_with(old @history.tape, @now)
  } else {
    identical(self, old self)
  }

  motor = @exchange.find_motor(name) else fail MotorError.unknown_motor(name)
  if @restart_motor(motor) { @history.tape.keep_restart(motor, @now) }
}

// Returns whether the motor was stopped.
fn Kernel.restart_motor(edit self, motor: Size) -> Bool {
  claim identical(self, Kernel { ..old self, exchange: @exchange })
  claim identical(@exchange.runners, old @exchange.runners)

  @exchange.restart(motor)
}
