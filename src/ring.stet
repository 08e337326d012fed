// A channel's buffer: a ring of slots, and the index of the one that was published last.
//
// No value is ever copied. A reader keeps an index. A writer borrows the next slot's memory, by
// swapping it with an empty list, and publishing gives that memory back and moves the index on.

type Slot { values: List<Int>, held_until: Int = 0 }

pub type Ring { slots: List<Slot>, current: Size } where current < slots.size

pub fn Ring.new(slot_count: Size, initial: [Int]) -> Ring {
  require slot_count > 0
  claim result.size() == slot_count and result.latest() == initial

  Ring { slots: List.filled(slot_count, Slot { values: copy initial }), current: 0 }
}

pub fn Ring.size(self) -> Size { @slots.size }

pub fn Ring.values(self, slot: Size) -> [Int] { @slots[slot].values }

// The value that was published last.
pub fn Ring.latest(self) -> [Int] { @slots[@current].values }

// Reserves the latest value for a reader, and returns its slot. The hold lapses by itself.
pub fn Ring.hold(edit self, until: Int) -> Size {
  claim result < @size() and @values(result) == (old self).latest() and @is_held(result, until - 1)
  claim @current == old @current and @size() == (old self).size()
  claim every i, slot in old @slots {
    @values(i) == slot.values and @slots[i].held_until >= slot.held_until
  }

  edit slot = @slots[@current]
  slot.held_until = max(slot.held_until, until)
  @current
}

// Lends the next slot's memory to the writer, as `draft`. It's cleared, since what was left there
// depends on the size of the ring and on how far a late job got.
pub fn Ring.begin_write(edit self, now: Int, edit draft: List<Int>) {
  claim every i, slot in old @slots {
    if (old self).is_held(i, now) { @values(i) == slot.values }
  }

  claim @only_next_differs_from(old self) and @current == old @current
  claim every value in draft { value == 0 }

  edit slot = @slots[@next()]
  if slot.held_until > now { panic("a ring has too few slots for its readers") }
  swap(edit slot.values, edit draft)
  draft.fill(0)
}

// Ends a write, and makes the draft the latest value.
pub fn Ring.publish(edit self, edit draft: List<Int>) {
  claim @latest() == old draft and @current == (old self).next()
  claim @only_next_differs_from(old self)

  next = @next()
  swap(edit @slots[next].values, edit draft)
  @current = next
}

// Ends a write without publishing it. The ring doesn't turn, so the next write gets the same slot,
// and the latest value is safe however many jobs in a row are late.
pub fn Ring.discard(edit self, edit draft: List<Int>) {
  claim if @size() > 1 { @latest() == (old self).latest() }
  claim @only_next_differs_from(old self) and @current == old @current

  swap(edit @slots[@next()].values, edit draft)
}

fn Ring.next(self) -> Size {
  claim result == (@current + 1) % @slots.size

  if @current + 1 == @slots.size { 0 } else { @current + 1 }
}

spec fn Ring.is_held(self, slot: Int, now: Int) -> Bool {
  0 <= slot < @slots.size and @slots[slot].held_until > now
}

spec fn Ring.only_next_differs_from(self, before: Ring) -> Bool {
  @slots.size == before.slots.size and every i, slot in before.slots {
    @slots[i].held_until == slot.held_until
      and (i == before.next() or @slots[i].values == slot.values)
  }
}
