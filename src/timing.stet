// The arithmetic of periodic windows, which decides how many slots a channel needs.

must not panic

// With this limit the sum of three times still fits in an Int. In nanoseconds, it's 73 years.
pub const max_time = 1 << 61

// Time is counted in ticks from the start of a run. The user decides how long a tick is.
pub type Ticks = Int where 0 <= it <= max_time
pub type PositiveTicks = Int where 1 <= it <= max_time

// When something uses a channel: for `length` ticks in each period, from `offset` on. A task's
// window runs from its release to its deadline. A sensor or a motor acts in an instant, so its
// length is 0.
pub data Windows { period: PositiveTicks, offset: Ticks, length: Ticks } where length <= period

// When window number n opens and closes. The first is number 0.
pub spec fn Windows.start(self, n: Int) -> Int { @offset + n * @period }
pub spec fn Windows.end(self, n: Int) -> Int { @start(n) + @length }

// Whether a write needs a slot during a read. A write that ends as the read starts is the value
// that's read, and one that starts as the read ends comes too late to disturb it.
pub spec fn overlaps(writer: Windows, write: Int, reader: Windows, reading: Int) -> Bool {
  writer.end(write) > reader.start(reading) and writer.start(write) < reader.end(reading)
}

// Returns the largest number of the writer's windows that ever overlap one of the reader's.
pub fn most_overlaps(writer: Windows, reader: Windows) -> Int {
  claim 0 <= result <= max_time + 1

  // The distance from a read's start to a write's start takes every value that differs from the
  // distance between the offsets by a multiple of this, so no hyperperiod has to be searched.
  stride = writer.period.gcd(reader.period)

  // The worst case is when a write ends as soon after the read's start as it can.
  first_end = 1 + (writer.offset + writer.length - reader.offset - 1).floor_mod(stride)
  first_start = first_end - writer.length
  if first_start >= reader.length { return 0 }
  (reader.length - first_start).ceil_div(writer.period)
}

// Returns the fewest slots with which a ring never gives its writer a slot that a reader holds.
pub fn slots_needed(writer: Windows, readers: [Windows]) -> Int {
  spec least = if writer.length > 0 { 2 } else { 1 }

  claim least <= result <= max_time + 2
  claim every reader in readers { most_overlaps(writer, reader) < result }
  claim result == least or any reader in readers { most_overlaps(writer, reader) == result - 1 }

  // A writer that takes time may be late, so it can't work in the slot that has the last value.
  var slots = if writer.length > 0 { 2 } else { 1 }

  // A reader holds one slot, and each write that overlaps it moves on to another.
  for reader in readers { slots = max(slots, 1 + most_overlaps(writer, reader)) }
  slots
}

// Window numbers, which may be too large for an Int: the writes from `first` to `last`, and a read.
pub spec data Meeting { first: Int, last: Int, reading: Int }

pub spec fn Meeting.write_count(self) -> Int { @last - @first + 1 }

pub spec fn Meeting.happens(self, writer: Windows, reader: Windows) -> Bool {
  0 <= @first <= @last
    and @reading >= 0
    and overlaps(writer, @first, reader, @reading)
    and overlaps(writer, @last, reader, @reading)
}

pub proof fn no_more_overlap(writer: Windows, reader: Windows, meeting: Meeting) {
  require meeting.happens(writer, reader)
  claim meeting.write_count() <= most_overlaps(writer, reader)

  stride = writer.period.gcd(reader.period)
  phase = writer.offset + writer.length - reader.offset - 1
  strides = meeting.first * (writer.period / stride) - meeting.reading * (reader.period / stride)
  prove writer.end(meeting.first) - reader.start(meeting.reading) - 1 == phase + strides * stride

  room = reader.length + writer.length - 1 - phase.floor_mod(stride)
  prove (meeting.last - meeting.first) * writer.period < room
}

// If a write hasn't ended as a read starts, the read is over before the writes from that one on
// come round to the slot that it holds.
pub proof fn read_ends_in_time(
  writer: Windows,
  write: Int,
  reader: Windows,
  reading: Int,
  slots: Int,
) {
  require write >= 0, reading >= 0, writer.end(write) > reader.start(reading)
  require most_overlaps(writer, reader) < slots
  claim reader.end(reading) <= writer.start(write + slots - 1)

  meeting = Meeting { first: write, last: write + slots - 1, reading }
  if meeting.happens(writer, reader) { no_more_overlap(writer, reader, meeting) }
}
