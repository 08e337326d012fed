// A robot for designs whose values carry their samples' times, so that the data itself says how old
// it is. A value has a place for each sensor.
import letkernel { Device, Robot, Ticks }
import ./worlds { Outages }

// A reading has its time in its own sensor's place, and `blank` in the others. In an outage it
// fills in nothing.
pub data Tracer {
  blank: Int,
  outages: Outages,
  // The time and the values of each motor's latest update.
  latest: Map<Text, (Int, List<Int>)> = Map(),
}

pub Tracer is Robot {
  fn has_reading(edit self, sensor: Device, time: Ticks) -> Bool {
    not @outages.has((sensor.name, time))
  }

  fn sample(edit self, sensor: Device, time: Ticks, edit values: [Int]) {
    if not @has_reading(sensor, time) { return }
    values.fill(@blank)
    values[sensor.index] = time
  }

  fn drive(edit self, motor: Device, time: Ticks, values: [Int]) {
    @latest[motor.name] = (time, copy values)
  }
}
