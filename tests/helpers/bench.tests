// The robot that most of the example tests use.
import letkernel { Device, Robot, Ticks }

// Each sensor reads the instant that it's told, except at the `missed` ones and from `dead_from`
// on. The first value of each motor update is kept.
pub data Bench { missed: List<Int> = [], dead_from: Int = Int.max_value(), driven: List<Int> = [] }

pub Bench is Robot {
  fn has_reading(edit self, _sensor: Device, time: Ticks) -> Bool {
    time < @dead_from and not @missed.has(time)
  }

  fn sample(edit self, _sensor: Device, time: Ticks, edit values: [Int]) { values.fill(time) }
  fn drive(edit self, _motor: Device, _time: Ticks, values: [Int]) { @driven.push(values[0]) }
}
