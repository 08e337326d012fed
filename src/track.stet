// What one sensor, task or motor did in a run.
//
// The design says when each of them acts, so a track keeps no times. It has one entry for each of
// its instants, from the first on.
import json { Json }
import ./design { Design, Task, Wiring }
import ./timing { PositiveTicks, Ticks }

// A sensor's readings or a motor's updates, one after another. Each has `width` values.
internal data Series {
  name: Text,
  period: PositiveTicks,
  offset: Ticks,
  width: Size,
  values: List<Int>,
}

internal data SensorTrack {
  // The values of a sample that was missed are those that its channel kept.
  readings: Series,
  // Whether each sample was missed. In a replay it's empty if the recording has no such list.
  missed: List<Bool>,
}

// Whether each of a task's jobs was on time, by its number. A recording's text has just these
// fields.
internal data TaskTrack is Json {
  name: Text,
  period: PositiveTicks,
  offset: Ticks,
  deadline: PositiveTicks,
  on_time: List<Bool>,
} where deadline <= period

internal data MotorTrack {
  updates: Series,
  // Whether each update is the first after a restart. It's none if the motor has no age limit.
  restarts: List<Bool>?,
}

// Counts the instants before `end`, among `first` and those that follow it at this period.
internal fn count_instants(end: Ticks, first: Int, period: PositiveTicks) -> Ticks {
  require first >= 0
  claim first + result * period >= end and (result == 0 or first + (result - 1) * period < end)

  if end <= first { 0 } else { (end - first - 1) / period + 1 }
}

internal fn Series.instants_before(self, end: Ticks) -> Ticks {
  count_instants(end, @offset, @period)
}

internal fn Series.values_before(self, end: Ticks) -> i128 { i128(@instants_before(end)) * @width }

internal fn Series.has_shape(self, period: PositiveTicks, offset: Ticks, width: Size) -> Bool {
  @period == period and @offset == offset and @width == width
}

// Whether these are the values for this instant.
internal spec fn Series.has(self, time: Ticks, values: [Int]) -> Bool {
  start = @values_before(time)
  start + @width <= @values.size and @values[start..start + @width] == values
}

// Returns the values for one of the device's instants.
internal fn Series.at(self, time: Ticks) -> [Int] {
  start = Int(@values_before(time))
  @values[start..start + @width]
}

internal fn Series.keep(edit self, time: Ticks, values: [Int]) {
  start = Int(@values_before(time))
  @values[start..start + @width].copy_from(values)
}

// Whether the sample at this instant was missed.
internal fn SensorTrack.misses(self, time: Ticks) -> Bool {
  // Most sensors miss nothing, and the first check saves them a division at each sample.
  not @missed.is_empty() and @missed.get(@readings.instants_before(time)) == true
}

// Counts the jobs whose outcomes are known by then, which takes their deadlines to be acted on.
internal fn TaskTrack.jobs_before(self, end: Ticks) -> Ticks {
  count_instants(end, @offset + @deadline, @period)
}

internal fn TaskTrack.has_times(
  self,
  period: PositiveTicks,
  offset: Ticks,
  deadline: PositiveTicks,
) -> Bool {
  @period == period and @offset == offset and @deadline == deadline
}

internal spec fn TaskTrack.has(self, deadline: Ticks, is_on_time: Bool) -> Bool {
  @on_time.get(@jobs_before(deadline)) == is_on_time
}

// Returns whether the job with this deadline was on time.
internal fn TaskTrack.at(self, deadline: Ticks) -> Bool { @on_time[@jobs_before(deadline)] }

internal fn TaskTrack.keep(edit self, deadline: Ticks, is_on_time: Bool) {
  @on_time[@jobs_before(deadline)] = is_on_time
}

// Whether the motor was restarted between its update at this instant and a next one that's
// recorded.
internal fn MotorTrack.restarts_after(self, time: Ticks) -> Bool {
  @restarts is some(restarts) and restarts.get(@updates.instants_before(time) + 1) == true
}

// Whether it has the name, the times and the size that the design gives this sensor.
internal spec fn SensorTrack.describes(self, design: Design, wiring: Wiring, index: Size) -> Bool {
  sensor = design.sensors[index]
  (@readings.name, @readings.period, @readings.offset)
      == (sensor.name, sensor.period, sensor.offset)
    and @readings.width == design.channels[wiring.sensors[index].writes[0]].initial.size
}

internal spec fn TaskTrack.describes(self, task: Task) -> Bool {
  (@name, @period, @offset) == (task.name, task.period, task.offset)
    and @deadline == (task.deadline else task.period)
}

internal spec fn MotorTrack.describes(self, design: Design, wiring: Wiring, index: Size) -> Bool {
  motor = design.motors[index]
  (@updates.name, @updates.period, @updates.offset) == (motor.name, motor.period, motor.offset)
    and @updates.width == design.channels[wiring.motors[index].reads[0]].initial.size
}

// Whether both are for the same part, and have the same entries before this instant.
internal spec fn SensorTrack.agrees_with(self, other: SensorTrack, time: Ticks) -> Bool {
  @readings.agrees_with(other.readings, time)
    and have_same_marks(@missed, other.missed, @readings.instants_before(time))
}

internal spec fn TaskTrack.agrees_with(self, other: TaskTrack, time: Ticks) -> Bool {
  TaskTrack { ..self, on_time: other.on_time } == other
    and every i in 0..@jobs_before(time) { @on_time.get(i) == other.on_time.get(i) }
}

internal spec fn MotorTrack.agrees_with(self, other: MotorTrack, time: Ticks) -> Bool {
  @updates.agrees_with(other.updates, time)
    and (@restarts is none) == (other.restarts is none)
    and if @restarts is some(own) and other.restarts is some(others) {
      have_same_marks(own, others, @updates.instants_before(time))
    }
}

spec fn Series.agrees_with(self, other: Series, time: Ticks) -> Bool {
  Series { ..self, values: other.values } == other
    and every i in 0..@values_before(time) { @values.get(i) == other.values.get(i) }
}

spec fn have_same_marks(one: [Bool], other: [Bool], count: Int) -> Bool {
  every i in 0..count { (one.get(i) == true) == (other.get(i) == true) }
}
