import letkernel {
  AgeRange, Channel, DataAge, Design, Difference, Job, Kernel, Motor, Outputs, Recording, Replay,
  Sensor, Task, TaskReport, Ticks,
}
import ./helpers/bench { Bench }
import ./helpers/live { run_live }
import ./helpers/rig { add_up, busy }
import ./helpers/summing { summing, summing_recording }

// Replays up to `until`, and returns the first value of each update that this motor gets on the
// way.
fn values_until(edit replay: Replay, until: Ticks, name: Str = "wheel") -> List<Int> {
  var driven = List<Int>()
  replay.run(until, (motor, _, values) => if motor.name == name { driven.push(values[0]) })
  driven
}

test "a replay gives the run's values, reports and ages, however it's cut up" {
  recording = each(summing_recording(), Recording.from_text(summing_recording().to_text()))
  var replay = Replay.new(summing(), recording), updates = List<Text>()
  for until in each([0, 0, 51], [25, 30, 51], [51, 51, 51]) {
    replay.run(until, (motor, time, values) => updates.push("{time}: {motor.name} {values}"))
    expect replay.now() == until and updates.size == until.ceil_div(10)
  }

  expect updates.join(", ")
    == "0: wheel [0], 10: wheel [0], 20: wheel [10], 30: wheel [10], 40: wheel [40], 50: wheel [80]"
  expect replay.difference_count() == 0 and replay.first_difference() is none
  expect replay.task_reports() == [TaskReport { name: "sum", on_time: 4, late: 1, first_miss: 30 }]
  expect replay.data_ages() == [
    DataAge {
      motor: "wheel",
      sensor: "encoder",
      newest_sample: AgeRange { latest: 10, least: 10, most: 20 },
      oldest_sample: AgeRange { latest: 50, least: 10, most: 50 },
    },
  ]
}

test "going past the end or going back is refused, and replays nothing" {
  var replay = Replay.new(summing(), summing_recording())
  expect replay.run(52, (_, _, _) => panic("a motor was driven")) fails :past_end
  expect values_until(edit replay, 51) == [0, 0, 10, 10, 40, 80]
  expect values_until(edit replay, 50) fails :already_replayed
  expect replay.now() == 51
}

test "a recording that stopped at its limit replays up to there" {
  (limit, count, on_time, late) = each((31, 4, 2, 1), (30, 3, 2, 0), (0, 0, 0, 0))
  var replay = Replay.new(summing(), summing_recording(limit))
  expect values_until(edit replay, limit + 1) fails :past_end
  expect values_until(edit replay, limit) == [0, 0, 10, 10][..count]
  expect replay.task_reports().map(report => (report.on_time, report.late)) == [(on_time, late)]
}

fn sum_except(job: Job, edit outputs: Outputs, first: Int, second: Int) {
  if job.number == first or job.number == second { panic("job {job.number} was computed") }
  add_up(job, edit outputs, 2, 1)
}

test "a late job isn't computed, and nor is one whose deadline isn't before the end" {
  var design = summing()
  (limit, last_job, count) = each((100, 5, 6), (50, 4, 5))
  design.tasks[0].compute = sum_except(_, _, 2, last_job)
  var replay = Replay.new(design, summing_recording(limit))
  expect values_until(edit replay, min(limit, 51)) == [0, 0, 10, 10, 40, 80][..count]
  expect replay.difference_count() == 0
}

test "a new task's job isn't computed either, if its deadline isn't before the end" {
  var design = summing()
  design.tasks[0].name = "sum2"
  design.tasks[0].compute = sum_except(_, _, 4, 5)
  var replay = Replay.new(design, summing_recording(limit: 50))
  expect values_until(edit replay, 50) == [0, 0, 10, 30, 60]
}

test "a job that was on time takes all of its steps, even behind an urgent one that was late" {
  var design = summing(), bench = Bench {}
  design.tasks.push(busy("stuck", 10, priority: -1))
  var kernel = Kernel.new(design)
  kernel.record(31)
  kernel.simulate(edit bench, 31, work => if work.task == 0 { 1 } else { 99 })

  design.tasks[0].steps = 3
  design.tasks[1].priority = 1
  var replay = Replay.new(design, kernel.recording())
  expect values_until(edit replay, 31) == [0, 0, 30, 150]
  expect replay.task_reports().map(report => report.late) == [0, 3]
}

test "a replay has the readings that live sensors gave, even without the task that delayed them" {
  var design = summing()
  design.tasks.push(Task { ..busy("logger", 40), offset: 8 })
  (kernel, robot) = run_live(design, [0, 7], [41], limit: 41)
  expect robot.driven == [0, 0, 15, 35, 65]

  var replay = Replay.new(each(design, summing()), kernel.recording())
  expect values_until(edit replay, 41) == [0, 0, 15, 35, 65] and replay.difference_count() == 0
}

fn add_twice(job: Job, edit outputs: Outputs) {
  outputs.at(0)[0] = 2 * job.input(0)[0] + job.input(1)[0]
}

test "a changed controller's updates are compared with the recorded ones" {
  var design = summing()
  design.tasks[0].compute = add_twice
  var replay = Replay.new(design, summing_recording())
  expect values_until(edit replay, 20) == [0, 0] and replay.first_difference() is none
  expect values_until(edit replay, 51) == [20, 20, 80, 160] and replay.difference_count() == 4
  expect replay.first_difference()
    == Difference { time: 20, motor: "wheel", position: 0, recorded: 10, replayed: 20 }
}

fn write_three(_job: Job, edit outputs: Outputs, values: [Int; 3]) {
  outputs.at(0).copy_from(values)
}

test "an update counts once, and at one instant the replay's first motor comes first" {
  var design = Design {
    channels: [Channel { name: "pose", initial: [0, 0, 0] }, Channel { name: "still" }],
    sensors: [Sensor { name: "eye", writes: "still", period: 10 }],
    tasks: [
      Task { name: "plan", period: 10, writes: ["pose"], compute: write_three(_, _, [1, 2, 3]) },
    ],
    motors: [
      Motor { name: "arm", reads: "pose", period: 10 },
      Motor { name: "leg", reads: "pose", period: 5 },
      Motor { name: "lamp", reads: "still", period: 10 },
    ],
  }

  var kernel = Kernel.new(design), bench = Bench {}
  kernel.record(11)
  kernel.simulate(edit bench, 11, _ => 0)

  // The lamp and the arm share their instants, so both are driven before the leg.
  design.motors.reverse()
  design.tasks[0].compute = write_three(_, _, [1, 5, 6])
  var replay = Replay.new(design, kernel.recording())
  replay.run(11, (_, _, _) => {})
  expect replay.difference_count() == 2
  expect replay.first_difference()
    == Difference { time: 10, motor: "leg", position: 1, recorded: 2, replayed: 5 }
}

fn watching() -> Design {
  var design = summing()
  design.channels.push(Channel { name: "seen" })
  design.motors.push(Motor { name: "dial", reads: "seen", period: 20 })
  design.tasks.insert(0, Task {
    name: "watch",
    period: 20,
    reads: ["total"],
    writes: ["seen"],
    compute: add_up(_, _, 1, 1),
  })

  design
}

test "a new task is on time, and a new motor gets its values" {
  var replay = Replay.new(watching(), summing_recording())
  if each(true, false) {
    expect values_until(edit replay, 51, "dial") == [0, 0, 10]
  } else {
    expect values_until(edit replay, 51) == [0, 0, 10, 10, 40, 80]
  }

  expect replay.task_reports()[0] == TaskReport { name: "watch", on_time: 2 }
  expect replay.difference_count() == 0
}

test "a task that's renamed is a new one, even with a sensor's name" {
  var design = summing()
  design.tasks[0].name = each("sum2", "encoder")
  var replay = Replay.new(design, summing_recording())
  expect values_until(edit replay, 51) == [0, 0, 10, 30, 60, 100]
  expect replay.task_reports()[0].late == 0 and replay.difference_count() == 3
  expect replay.first_difference()
    == Difference { time: 30, motor: "wheel", position: 0, recorded: 10, replayed: 30 }
}

test "a sensor with other times or another size is refused, and so is a new one" {
  var design = summing()
  match each(0..3) {
    0 => design.sensors[0].period = 5
    1 => design.sensors[0].offset = 10
    else => design.channels[0].initial = [0, 0]
  }

  expect Replay.new(design, summing_recording()) fails :changed_sensor("encoder")

  design = summing()
  design.channels.push(Channel { name: "turn" })
  design.sensors.push(Sensor { name: "gyro", writes: "turn", period: 10 })
  expect Replay.new(design, summing_recording()) fails :new_sensor("gyro")
}

test "a task with other times is refused, but its deadline may be written out" {
  var design = summing()
  design.tasks[0].deadline = 10
  expect Replay.new(design, summing_recording()) succeeds

  match each(0..3) {
    0 => design.tasks[0].deadline = 9
    1 => design.tasks[0].period = 20
    else => design.tasks[0].offset = 10
  }

  expect Replay.new(design, summing_recording()) fails :changed_task("sum")
}

test "a motor with other times or another size is refused" {
  var design = summing()
  match each(0..3) {
    0 => design.motors[0].period = 20
    1 => design.motors[0].offset = 10
    else => design.channels[1].initial = [0, 0]
  }

  expect Replay.new(design, summing_recording()) fails :changed_motor("wheel")
}

test "a design that can't run can't be replayed" {
  var design = summing()
  design.tasks[0].reads.push("nowhere")
  expect Replay.new(design, summing_recording()) fails :unknown_channel("nowhere")
}
