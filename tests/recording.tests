import letkernel { Design, Kernel, LateJob }
import ./helpers/bench { Bench }
import ./helpers/rig { busy }
import ./helpers/summing { one_slow_job, summing, summing_recording }

test "a recording ends at the present instant or the limit, and lists the late jobs before that" {
  (limit, end, is_listed) = each((100, 51, true), (31, 31, true), (30, 30, false), (0, 0, false))
  var kernel = Kernel.new(summing()), bench = Bench {}
  kernel.record(limit)
  kernel.simulate(edit bench, 51, one_slow_job)
  expect bench.driven == [0, 0, 10, 10, 40, 80]

  recording = kernel.recording()
  expect recording.end == end
  expect recording.late_jobs()
    == if is_listed { [LateJob { task: "sum", job: 2, deadline: 30 }] } else { [] }
}

test "running on doesn't change a recording that was taken" {
  var kernel = Kernel.new(summing()), bench = Bench {}
  kernel.record(100)
  kernel.simulate(edit bench, 25, one_slow_job)
  early = kernel.recording()
  kernel.simulate(edit bench, 51, one_slow_job)
  expect early.end == 25 and early.late_jobs().is_empty()
  expect early.to_text() == summing_recording(limit: 25).to_text()
  expect kernel.recording().to_text() == summing_recording().to_text()
}

test "late jobs are listed by deadline, and then in the order of their tasks" {
  var design = Design { tasks: [busy("z", 6), busy("y", 4), busy("x", 6)] }
  design.tasks[1].offset = 5
  design.tasks[1].deadline = 3
  var kernel = Kernel.new(design), bench = Bench {}
  kernel.record(13)
  kernel.simulate(edit bench, 20, _ => 50)
  expect kernel.recording().late_jobs().map(late => "{late.deadline}: {late.task} {late.job}")
    == ["6: z 0", "6: x 0", "8: y 0", "12: z 1", "12: y 1", "12: x 1"]
}

test "a kernel that has left instant 0 can't start to record" {
  var kernel = Kernel.new(summing()), bench = Bench {}
  kernel.simulate(edit bench, 1, one_slow_job)
  expect kernel.record(100) fails :already_started
  expect kernel.recording() fails :not_recording
}

test "a run until 0 leaves the kernel free to record, but only once" {
  limit = each(0, 100)
  var kernel = Kernel.new(summing()), bench = Bench {}
  kernel.simulate(edit bench, 0, one_slow_job)
  kernel.record(limit)
  expect kernel.record(40) fails :already_recording

  kernel.simulate(edit bench, 51, one_slow_job)
  expect kernel.recording().end == min(limit, 51)
}

test "a recording that no machine could hold is refused, and a smaller one is then accepted" {
  var kernel = Kernel.new(summing())
  expect kernel.record(1 << 61) fails :too_large

  // Each period takes 18 bytes, so no track is too large by itself.
  expect kernel.record(((1 << 48) / 18 + 1) * 10 + 1) fails :too_large
  expect kernel.record(100) succeeds
}

test "the size of a recording can't overflow, and counts its jobs too" {
  var wide = summing()
  wide.channels[0].initial = List.filled(1 << 16, 0)
  var kernel = Kernel.new(each(wide, Design { tasks: [busy("idle", 1)] }))
  expect kernel.record(1 << 61) fails :too_large
}

test "a design with few instants can be recorded to the end of time" {
  var design = summing(), bench = Bench {}
  design.sensors[0].period = 1 << 60
  design.tasks[0].period = 1 << 59
  design.motors[0].period = 1 << 61
  var kernel = Kernel.new(design)
  kernel.record(1 << 61)
  kernel.simulate(edit bench, 1 << 61, work => if work.job >= 2 { 1 << 61 } else { 1 })
  expect kernel.recording().late_jobs() == [LateJob { task: "sum", job: 2, deadline: 3 << 59 }]
}
