// Proves what the robot is told at a sample and at a motor update. Nothing here is built.
import ./ages { Ages }
import ./exchange { Device, Exchange, Robot }
import ./overdue { Overdue }
import ./runner { keeps_latest }
import ./timing { Ticks }

// One call of the robot, with the values that it was handed.
pub data Call { index: Size, time: Ticks, values: List<Int> }

// A claim about the robot needs a known one. This keeps every call, and can give any reading,
// or none.
pub data Witness {
  reading: List<Int>?,
  questions: List<Call>,
  samples: List<Call>,
  updates: List<Call>,
}

Witness is Robot {
  fn has_reading(edit self, sensor: Device, time: Ticks) -> Bool {
    @questions.push(Call { index: sensor.index, time, values: [] })
    @reading is not none
  }

  fn sample(edit self, sensor: Device, time: Ticks, edit values: [Int]) {
    @samples.push(Call { index: sensor.index, time, values: copy values })
    if @reading is some(reading) { values.copy_from(reading) }
  }

  fn drive(edit self, motor: Device, time: Ticks, values: [Int]) {
    @updates.push(Call { index: motor.index, time, values: copy values })
  }
}

// The robot is asked once whether it has a reading for the declared time. If so, the sensor is read
// once, and that reading becomes its channel's value. If not, no channel's value changes.
internal fn sample_by_witness(
  edit exchange: Exchange,
  index: Size,
  time: Ticks,
  edit robot: Witness,
) -> Bool {
  proved require exchange.is_next(:sample, index, time)
  claim result == (robot.reading is not none)
  claim robot.updates == old robot.updates
  claim robot.questions == old robot.questions + [Call { index, time, values: [] }]
  claim if robot.reading is some(reading) {
    robot.samples.last() is some(call)
      and robot.samples == old robot.samples + [call]
      and call.index == index
      and call.time == time
      and call.values.all(value => value == 0)
      and exchange.rings[exchange.wiring.sensors[index].writes[0]].latest() == reading
  } else {
    robot.samples == old robot.samples and keeps_latest(old exchange.rings, exchange.rings)
  }

  exchange.sample(index, time, edit robot)
}

// The motor is driven once, for its declared time. It gets its safe values if it was stopped, any
// age is over its limit or a task behind it has been overdue for longer than that, and otherwise
// its channel's latest value.
internal fn drive_by_witness(
  edit exchange: Exchange,
  index: Size,
  time: Ticks,
  ages: Ages,
  overdue: Overdue,
  edit robot: Witness,
) {
  proved require exchange.is_next(:drive, index, time)
  claim robot.questions == old robot.questions and robot.samples == old robot.samples
  claim robot.updates.last() is some(call)
    and robot.updates == old robot.updates + [call]
    and call.index == index
    and call.time == time
    and call.values == exchange.motor_values(index)
    and if (old exchange).brakes[index] is some(brake)
        and (brake.stop is not none
          or ages.newest_ages(index, time).any(age => age > brake.limit.ticks)
          or overdue.delays(index, time).any(delay => delay > brake.limit.ticks)) {
            call.values == brake.limit.safe_values
          } else {
            call.values == exchange.rings[exchange.wiring.motors[index].reads[0]].latest()
          }

  exchange.drive(index, time, ages, overdue, edit robot)
}
