import sim
import tasks

// Only proofs read the writer's windows, and these tests don't keep to them.
fn ring_of_sevens(slot_count: Size) -> Ring {
  Ring.new(slot_count, [7], proof_only(Windows { period: 1, offset: 0, length: 1 }))
}

fn Ring.write(edit self, now: Int, value: Int, is_on_time: Bool = true) {
  var draft = List<Int>()
  @begin_write(now, edit draft)
  expect draft == [0]
  draft[0] = value
  if is_on_time { @publish(edit draft) } else { @discard(edit draft) }
}

test "a reader keeps its value while newer ones are published" {
  var ring = ring_of_sevens(3)
  held = ring.hold(until: 10)
  ring.write(0, 8)
  ring.write(5, 9)
  expect ring.values(held) == [7] and ring.latest() == [9]

  ring.write(10, 10)
  expect ring.values(held) == [10]
}

test "the last value outlives any number of late writes" {
  var ring = ring_of_sevens(2)
  for now in 0..5 {
    ring.write(now, 99, is_on_time: false)
    expect ring.latest() == [7]
  }
}

test "a write into a held slot is a panic, even if a shorter hold came later" {
  sim.allow_panics(1)
  expect tasks.isolated(() => {
    var ring = ring_of_sevens(2)
    _ = ring.hold(until: 10)
    _ = ring.hold(until: 2)
    ring.write(0, 8)
    ring.write(9, 9)
  }) fails tasks.StopReport { .. }
}
