// A channel's buffer: a ring of slots, and the index of the one that was published last.
//
// No value is ever copied. A reader keeps an index. A writer borrows the next slot's memory, by
// swapping it with an empty list, and publishing gives that memory back and moves the index on.
//
// A method with a `proved require` is `internal`, or each importer would have to prove it again.
import ./timing { Windows }

type Slot { values: List<Int>, held_until: Int = 0 }

// When the channel's writer works, and how many of its writes have been published or discarded.
pub spec data Writer { windows: Windows, ended: Int }

// When one of the writes that haven't ended starts, counting from 0.
pub spec fn Writer.start(self, ahead: Int) -> Int { @windows.start(@ended + ahead) }

pub spec fn Writer.after_write(self) -> Writer { Writer { ..self, ended: @ended + 1 } }

pub type Ring { slots: List<Slot>, current: Size, pub readonly writer: ProofOnly<Writer> }
  where current < slots.size
  claim @writer.ended >= 0
  // Each hold lapses before the writer can come round to its slot, even if no write is late.
  claim every i, slot in @slots {
    slot.held_until <= @writer.start(writes_before(i, @current, @slots.size))
  }

// The fewest writes that have to end before one can have this slot.
spec fn writes_before(slot: Int, current: Int, size: Int) -> Int {
  if slot > current { slot - current - 1 } else { slot + size - current - 1 }
}

pub fn Ring.new(slot_count: Size, initial: [Int], windows: ProofOnly<Windows>) -> Ring {
  require slot_count > 0
  claim result.writer == Writer { windows, ended: 0 }
  claim result.size() == slot_count and result.latest() == initial

  Ring {
    slots: List.filled(slot_count, Slot { values: copy initial }),
    current: 0,
    writer: proof_only(Writer { windows, ended: 0 }),
  }
}

pub fn Ring.size(self) -> Size { @slots.size }

pub fn Ring.values(self, slot: Size) -> [Int] { @slots[slot].values }

// The value that was published last.
pub fn Ring.latest(self) -> [Int] { @slots[@current].values }

// Reserves the latest value for a reader, and returns its slot. The hold lapses by itself.
internal fn Ring.hold(edit self, until: Int) -> Size {
  proved require until <= @writer.start(@size() - 1)
  claim @writer == old @writer
  claim result < @size() and @values(result) == (old self).latest() and @is_held(result, until - 1)
  claim @current == old @current and @size() == (old self).size()
  claim every i, slot in old @slots {
    @values(i) == slot.values and @slots[i].held_until >= slot.held_until
  }

  edit slot = @slots[@current]
  slot.held_until = max(slot.held_until, until)
  @current
}

// Lends the next slot's memory to the writer, as `draft`. It's cleared, since what was left there
// depends on the size of the ring and on how far a late job got.
internal fn Ring.begin_write(edit self, now: Int, edit draft: List<Int>) {
  proved require now == @writer.start(0)

  // So the slot that the writer gets is never held.
  claim never panics
  claim @writer == old @writer
  claim @keeps_holds(old self, now)
  claim @only_next_differs_from(old self) and @current == old @current
  claim every value in draft { value == 0 }

  edit slot = @slots[@next()]
  if slot.held_until > now { panic("a ring has too few slots for its readers") }
  swap(edit slot.values, edit draft)
  draft.fill(0)
}

// Ends a write, and makes the draft the latest value.
pub fn Ring.publish(edit self, edit draft: List<Int>) {
  claim @writer == (old @writer).after_write() and @keeps_holds(old self, (old @writer).start(0))
  claim @latest() == old draft and @current == (old self).next()
  claim @only_next_differs_from(old self)

  next = @next()
  swap(edit @slots[next].values, edit draft)
  @current = next
  @writer = proof_only(@writer.after_write())
}

// Ends a write without publishing it. The ring doesn't turn, so the next write gets the same slot,
// and the latest value is safe however many jobs in a row are late.
pub fn Ring.discard(edit self, edit draft: List<Int>) {
  claim @writer == (old @writer).after_write() and @keeps_holds(old self, (old @writer).start(0))
  claim if @size() > 1 { @latest() == (old self).latest() }
  claim @only_next_differs_from(old self) and @current == old @current

  swap(edit @slots[@next()].values, edit draft)
  @writer = proof_only(@writer.after_write())
}

// Passes over a write that never began. No slot is touched, so even a ring of one keeps its value.
pub fn Ring.skip_write(edit self) {
  claim identical(self, Ring { ..old self, writer: @writer })
  claim @writer == (old @writer).after_write()

  @writer = proof_only(@writer.after_write())
}

fn Ring.next(self) -> Size {
  claim result == (@current + 1) % @slots.size

  if @current + 1 == @slots.size { 0 } else { @current + 1 }
}

spec fn Ring.is_held(self, slot: Int, now: Int) -> Bool {
  0 <= slot < @slots.size and @slots[slot].held_until > now
}

// Whether each slot that was held at this time still has its values, and is held for as long.
pub spec fn Ring.keeps_holds(self, before: Ring, now: Int) -> Bool {
  @slots.size == before.slots.size and every i, slot in before.slots {
    if before.is_held(i, now) {
      @slots[i].values == slot.values and @slots[i].held_until >= slot.held_until
    }
  }
}

// Whether a reader can count on finding these values in the slot, up to this time.
pub spec fn Ring.keeps(self, slot: Int, values: [Int], until: Int) -> Bool {
  @is_held(slot, until - 1) and @slots[slot].values == values
}

spec fn Ring.only_next_differs_from(self, before: Ring) -> Bool {
  @slots.size == before.slots.size and every i, slot in before.slots {
    @slots[i].held_until == slot.held_until
      and (i == before.next() or @slots[i].values == slot.values)
  }
}
