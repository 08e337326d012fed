import sim
import tasks

fn Ring.write(edit self, now: Int, value: Int, is_on_time: Bool = true) {
  var draft = List<Int>()
  @begin_write(now, edit draft)
  expect draft == [0]
  draft[0] = value
  if is_on_time { @publish(edit draft) } else { @discard(edit draft) }
}

test "a reader keeps its value while newer ones are published" {
  var ring = Ring.new(3, [7])
  held = ring.hold(until: 10)
  ring.write(0, 8)
  ring.write(5, 9)
  expect ring.values(held) == [7] and ring.latest() == [9]

  ring.write(10, 10)
  expect ring.values(held) == [10]
}

test "the last value outlives any number of late writes" {
  var ring = Ring.new(2, [7])
  for now in 0..5 {
    ring.write(now, 99, is_on_time: false)
    expect ring.latest() == [7]
  }
}

test "a write into a held slot is a panic, even if a shorter hold came later" {
  sim.allow_panics(1)
  expect tasks.isolated(() => {
    var ring = Ring.new(2, [7])
    _ = ring.hold(until: 10)
    _ = ring.hold(until: 2)
    ring.write(0, 8)
    ring.write(9, 9)
  }) fails tasks.StopReport { .. }
}
