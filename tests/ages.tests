import letkernel { AgeRange, Channel, DataAge, Design, Kernel, Sensor, Task }
import ./helpers/rig { Rig, add_up, relay }

fn ages_after(design: Design, until: Int, late_jobs: [Int] = []) -> List<DataAge> {
  var kernel = Kernel.new(design), rig = Rig {}
  kernel.simulate(edit rig, until, work => if late_jobs.has(work.job) { 99 } else { 1 })
  kernel.data_ages()
}

fn steady(age: Int) -> AgeRange { AgeRange { latest: age, least: age, most: age } }

test "there's no age until a sample arrives, and none for a sensor that can't reach the motor" {
  var design = relay()
  design.channels.push(Channel { name: "unused" })
  design.sensors.insert(0, Sensor { name: "ear", writes: "unused", period: 1 })
  expect ages_after(design, 10) == [DataAge { motor: "wheel", sensor: "eye" }]
  expect ages_after(design, 11)[0].newest_sample == steady(10)
}

test "a motor that reads a sensor directly gets that instant's sample" {
  var design = relay()
  design.motors[0].reads = "in"
  expect ages_after(design, 50)[0].newest_sample == steady(0)
}

test "data goes on aging while jobs are late" {
  expect ages_after(relay(), 100, [2, 3])[0].newest_sample
    == AgeRange { latest: 10, least: 10, most: 30 }
}

test "a slow route shows in the oldest sample, and a memory of no jobs doesn't" {
  var design = relay()
  design.channels.push(Channel { name: "plan" })
  design.tasks.push(Task {
    name: "plan",
    period: 50,
    reads: ["in"],
    writes: ["plan"],
    compute: add_up(_, _, 1, 1),
  })

  design.tasks[0].reads = ["in", "plan", "out"]
  design.tasks[0].remembers = 0
  [age] = ages_after(design, 501) else panic("there's one sensor and one motor")
  expect age.newest_sample == steady(10)
  expect age.oldest_sample == AgeRange { latest: 100, least: 10, most: 100 }
}

test "the reported age is the age of the value that the motor really got" (late_jobs: List<u8>) {
  var design = relay(), rig = Rig {}
  design.sensors[0].period = 7
  design.motors[0].period = 3
  var kernel = Kernel.new(design)
  for now in 0..300 by 3 {
    kernel.simulate(edit rig, now + 1, work => if late_jobs.has(u8(work.job)) { 99 } else { 1 })

    // The rig's readings are 100 more than the time at which they were taken.
    value = try rig.driven.last()
    expect kernel.data_ages()[0].newest_sample?.latest
      == if value < 0 { none } else { now - (value - 100) }
  }
}
