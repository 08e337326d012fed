// A small design whose runs the tests record and replay: a task adds up an encoder's readings.
import letkernel { Channel, Design, Kernel, Motor, Recording, Sensor, Task, Ticks, Work }
import ./bench { Bench }
import ./rig { add_up }

pub fn summing() -> Design {
  Design {
    channels: [Channel { name: "speed" }, Channel { name: "total" }],
    sensors: [Sensor { name: "encoder", writes: "speed", period: 10 }],
    tasks: [
      Task {
        name: "sum",
        period: 10,
        reads: ["speed", "total"],
        writes: ["total"],
        compute: add_up(_, _, 2, 1),
      },
    ],
    motors: [Motor { name: "wheel", reads: "total", period: 10 }],
  }
}

// The job that's released at 20 is late.
pub fn one_slow_job(work: Work) -> Ticks {
  if work.job == 2 { 12 } else { 1 }
}

// Records that run, which goes on until 51 whatever the limit is.
pub fn summing_recording(limit: Ticks = 100) -> Recording {
  var kernel = Kernel.new(summing()), bench = Bench {}
  kernel.record(limit)
  kernel.simulate(edit bench, 51, one_slow_job)
  kernel.recording()
}
