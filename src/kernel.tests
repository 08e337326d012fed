import sim
import tasks
import ./design { Channel, Sensor, Task }
import ./exchange { Device }
import ./job { Job, Outputs }

data Nothing {}

Nothing is Robot {
  fn sample(edit self, _sensor: Device, _time: Ticks, edit _values: [Int]) {}
  fn drive(edit self, _motor: Device, _time: Ticks, _values: [Int]) {}
}

fn idle(_job: Job, edit _outputs: Outputs) {}

// Whether a run with this many slots in the first channel ever writes a slot that's held.
fn collides(design: Design, slot_count: Size) -> Bool {
  tasks.isolated(() => {
    var kernel = Kernel.new(design), robot = Nothing {}
    var wiring = design.wiring()
    wiring.slots[0] = slot_count
    kernel.exchange = Exchange.new(design, wiring)
    kernel.simulate(edit robot, 100, _ => 0)
    false
  }) catch tasks.StopReport(_) {
    true
  }
}

test "the kernel's rings are large enough, and one slot fewer would collide" {
  sim.allow_panics(1)
  period = each(1..=5)
  reader = Task { name: "r", period: each(4, 6), offset: each(0..3), reads: ["c"], compute: idle }
  var design = Design { channels: [Channel { name: "c" }], tasks: [reader] }

  // A length of 0 stands for a sensor.
  length = each(0..=period)
  if length == 0 {
    design.sensors.push(Sensor { name: "w", writes: "c", period })
  } else {
    design.tasks.push(Task { name: "w", period, deadline: length, writes: ["c"], compute: idle })
  }

  slot_count = Kernel.new(design).exchange.rings[0].size()
  expect not collides(design, slot_count)

  // A task's second slot is needed for late jobs, whatever its readers do.
  if slot_count > (if length == 0 { 1 } else { 2 }) { expect collides(design, slot_count - 1) }
}
