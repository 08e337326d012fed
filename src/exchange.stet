// The channels, and everything that reads or writes them. All data changes hands here, and nothing
// here knows which job has the processor.
import ./design { Design, Wiring }
import ./ring { Ring }
import ./runner { Runner, keeps_latest }
import ./timing { Ticks }

// A sensor or a motor, with its position in the design's list of them.
pub data Device { name: Str, index: Size }

// The hardware, or a model of it. `values` is the channel's own slot.
pub trait Robot {
  // Fills in a sensor's reading. The values start at zero.
  sample(edit self, sensor: Device, time: Ticks, edit values: [Int])
  drive(edit self, motor: Device, time: Ticks, values: [Int])
}

type Attachment { name: Text, channel: Size }

internal type Exchange {
  internal readonly rings: List<Ring>,
  sensors: List<Attachment>,
  motors: List<Attachment>,
  internal readonly runners: List<Runner>,
  internal readonly wiring: ProofOnly<Wiring>,
}
  claim @wiring.is_valid()
  // Each ring has the slots that the formula gives it, and each user has its declared channels.
  claim @rings.size == @wiring.slots.size
    and every i, ring in @rings { ring.size() == @wiring.slots[i] }
  claim @runners.size == @wiring.tasks.size
    and every i, runner in @runners { runner.node == @wiring.tasks[i] }
  claim @sensors.size == @wiring.sensors.size
    and every i, sensor in @sensors { @wiring.sensors[i].writes == [sensor.channel] }
  claim @motors.size == @wiring.motors.size
    and every i, motor in @motors { @wiring.motors[i].reads == [motor.channel] }

internal fn Exchange.new(design: Design, wiring: Wiring) -> Exchange {
  proved require wiring.is_valid() and wiring.follows(design)
  claim result.wiring == wiring
  claim every i, channel in design.channels { result.rings[i].latest() == channel.initial }

  Exchange {
    rings: List.filled_by(design.channels.size, i => {
      Ring.new(wiring.slots[i], design.channels[i].initial)
    }),
    sensors: List.filled_by(design.sensors.size, i => {
      Attachment { name: design.sensors[i].name, channel: wiring.sensors[i].writes[0] }
    }),
    motors: List.filled_by(design.motors.size, i => {
      Attachment { name: design.motors[i].name, channel: wiring.motors[i].reads[0] }
    }),
    runners: List.filled_by(design.tasks.size, i => Runner.new(design.tasks[i], wiring.tasks[i])),
    wiring: proof_only(wiring),
  }
}

internal fn Exchange.release_job(edit self, task: Size, time: Ticks) {
  claim keeps_latest(old @rings, @rings)
  claim never allocates

  @runners[task].release_job(time, edit @rings)
}

internal fn Exchange.compute_step(edit self, task: Size) { @runners[task].compute_step(@rings) }

internal fn Exchange.finish_job(edit self, task: Size, time: Ticks) {
  @runners[task].finish_job(time)
}

// Returns whether the job was on time.
internal fn Exchange.close_job(edit self, task: Size) -> Bool {
  claim task < @runners.size and result == (old @runners)[task].is_on_time()
  claim (old @runners)[task].has_closed(old @rings, @rings)
  claim never allocates

  @runners[task].close_job(edit @rings)
}

internal fn Exchange.sample(edit self, index: Size, time: Ticks, edit robot: any Robot) {
  claim every i, ring in old @rings {
    @wiring.writers[i] == index or @rings[i].latest() == ring.latest()
  }

  sensor = @sensors[index]
  edit ring = @rings[sensor.channel]
  var draft = List<Int>()
  ring.begin_write(time, edit draft)
  robot.sample(Device { name: sensor.name, index }, time, edit draft)
  ring.publish(edit draft)
}

internal fn Exchange.drive(self, index: Size, time: Ticks, edit robot: any Robot) {
  motor = @motors[index]
  robot.drive(Device { name: motor.name, index }, time, @rings[motor.channel].latest())
}
