// Proves that a run in real time looks at the clock between any two steps. Nothing here is built.
import ./calendar { Calendar }
import ./exchange { Device, Robot }
import ./kernel { Kernel, TimeSource }
import ./runner { Runner }
import ./timing { Ticks }

// A claim about the order of calls needs a known robot and clock. This clock can give any readings.
pub data Readings { times: List<Ticks> }
pub data Bystander {}

Readings is TimeSource {
  fn now(edit self) -> Ticks { @times.pop() else panic("the readings ran out") }
  fn wait_until(edit self, _time: Ticks) {}
}

Bystander is Robot {
  fn sample(edit self, _sensor: Device, _time: Ticks, edit _values: [Int]) {}
  fn drive(edit self, _motor: Device, _time: Ticks, _values: [Int]) {}
}

pub fn run_by_readings(
  edit kernel: Kernel,
  edit robot: Bystander,
  until: Ticks,
  edit clock: Readings,
) {
  // No step follows another until the clock has been read, and the calendar has been asked for
  // events until it gave none. That it's asked up to that very reading is only tested.
  claim before Runner.compute_step {
    after Runner.compute_step returned _ { Readings.now called }
  }

  claim before Runner.compute_step {
    after Readings.now returned _ { Kernel.act_before returned none }
  }

  // Each step is started by `run_step`, which needs room for it from the clock's latest reading on.
  claim never uses Runner.compute_step except [Kernel.run_step]
  claim before Kernel.run_step(_, _, start) { last Readings.now returned time and start == time }

  // It never asks to wait past the next event.
  claim before Readings.wait_until(_, wake) {
    last Calendar.next_time returned next and wake <= next
  }

  // Nothing is acted on after a wait until the clock has been read.
  claim before Kernel.act_before {
    after Readings.wait_until returned _ { Readings.now called }
  }

  // A job's finish is a reading that was taken after its last step.
  claim before Runner.finish_job(_, finish) { last Readings.now returned time and finish == time }
  claim before Runner.finish_job {
    after Runner.compute_step returned _ { Readings.now called }
  }

  kernel.run(edit robot, until, edit clock)
}
