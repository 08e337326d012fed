// What the kernel notes of each event, once the exchange has acted on it: how old the data is,
// which tasks are overdue, and the entry for a recording.
import ./ages { Ages }
import ./calendar { Event }
import ./design { Design, Wiring }
import ./exchange { Exchange }
import ./overdue { Overdue }
import ./tape { Tape }
import ./timing { Ticks }

internal data History {
  ages: Ages,
  overdue: Overdue,
  // Its limit is the one that `Kernel.record` was given, or else 0.
  tape: Tape,
}

internal fn History.new(design: Design, wiring: Wiring) -> History {
  History {
    ages: Ages.new(design, wiring),
    overdue: Overdue.new(design, wiring),
    tape: Tape.new(design, wiring),
  }
}

// These four are inline, since a call for each event would slow a run down.
internal inline fn History.note_deadline(edit self, task: Size, time: Ticks, is_on_time: Bool) {
  if is_on_time { @ages.publish(task) }
  @overdue.count_deadline(task, time, is_on_time)
  if time < @tape.limit { @tape.keep_outcome(task, time, is_on_time) }
}

internal inline fn History.note_sample(
  edit self,
  sensor: Size,
  time: Ticks,
  has_reading: Bool,
  exchange: Exchange,
) {
  if has_reading { @ages.sample(sensor, time) }
  if time < @tape.limit {
    @tape.keep_sample(sensor, time, exchange.sensor_values(sensor), is_missed: not has_reading)
  }
}

internal inline fn History.note_update(edit self, motor: Size, time: Ticks, exchange: Exchange) {
  @ages.drive(motor, time)
  if time < @tape.limit { @tape.keep_update(motor, time, exchange.motor_values(motor)) }
}

internal inline fn History.note_release(edit self, task: Size) { @ages.release(task) }

// Whether a deadline has started or ended the time that its own task is overdue, which no other
// event changes. `exchange` is as it was before the event.
internal spec fn History.has_counted(
  self,
  before: History,
  event: Event,
  exchange: Exchange,
) -> Bool {
  if event.action is :publish {
    @overdue.has_counted(
      before.overdue,
      event.member,
      event.time,
      exchange.runners[event.member].is_on_time(),
    )
  } else {
    identical(@overdue, before.overdue)
  }
}

// Whether the tape has what this event did to the exchange, unless it's past the limit.
internal spec fn History.has_recorded(
  self,
  event: Event,
  before: Exchange,
  after: Exchange,
) -> Bool {
  Event { action, member, time } = event
  time >= @tape.limit or match action {
    :publish => @tape.tasks[member].has(time, before.runners[member].is_on_time())
    :sample => @tape.sensors[member].readings.has(time, after.sensor_values(member))
      and @tape.sensors[member].misses(time) == after.has_missed
    :drive => @tape.motors[member].updates.has(time, after.motor_values(member))
    :release => true
  }
}
