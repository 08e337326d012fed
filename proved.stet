// Proofs that `slots_needed` is enough, and that no fewer slots would do. Users can't import this.
//
// A reader holds the slot that was published last. Each write that overlaps the read then takes the
// next slot of the ring, unless the write before it was late and left its slot to be used again. So
// the ring comes back to the held slot only if as many writes overlap the read as it has slots.
import ./src/timing { Meeting, Windows, most_overlaps, no_more_overlap, slots_needed }

// However long the system runs, fewer writes overlap a read than the ring has slots.
pub proof fn slots_are_enough(writer: Windows, readers: [Windows], at: Size, meeting: Meeting) {
  require at < readers.size, meeting.happens(writer, readers[at])
  claim meeting.write_count() < slots_needed(writer, readers)

  no_more_overlap(writer, readers[at], meeting)
}

// Beyond a slot for the last value, and one for a task to work in, a ring has only as many slots as
// some read really needs: with one fewer, the last of these writes would get the held slot.
pub proof fn no_slot_is_spare(writer: Windows, readers: [Windows]) {
  spec slots = slots_needed(writer, readers)

  claim slots == (if writer.length > 0 { 2 } else { 1 }) or any reader in readers {
    any meeting: Meeting {
      meeting.happens(writer, reader) and meeting.write_count() == slots - 1
    }
  }

  if readers.first_where(reader => most_overlaps(writer, reader) == slots - 1) is some(reader) {
    if slots > 1 { that_many_overlap(writer, reader) }
  }
}

proof fn that_many_overlap(writer: Windows, reader: Windows) {
  require most_overlaps(writer, reader) > 0
  claim any meeting: Meeting {
    meeting.happens(writer, reader) and meeting.write_count() == most_overlaps(writer, reader)
  }

  stride = writer.period.gcd(reader.period)
  phase = writer.offset + writer.length - reader.offset - 1
  pair = with_difference(writer.period, reader.period, phase.floor_mod(stride) - phase)
  last = pair.x + most_overlaps(writer, reader) - 1
  prove Meeting { first: pair.x, last, reading: pair.y }.happens(writer, reader)
}

spec data Pair { x: Int, y: Int }

spec fn Pair.gap(self, a: Int, b: Int) -> Int { @x * a - @y * b }

// Bézout's identity, by Euclid's algorithm: x * a - y * b divides both a and b.
spec fn euclid(a: Int, b: Int) -> Pair {
  require a > 0, b >= 0
  decreases b
  claim result.gap(a, b) > 0 and a % result.gap(a, b) == 0 and b % result.gap(a, b) == 0

  if b == 0 { return Pair { x: 1, y: 0 } }
  inner = euclid(b, a % b)
  Pair { x: -inner.y, y: -inner.x - inner.y * (a / b) }
}

// Returns a multiple of a and a multiple of b, neither of them negative, with this difference.
spec fn with_difference(a: Int, b: Int, difference: Int) -> Pair {
  require a > 0, b > 0, difference % euclid(a, b).gap(a, b) == 0
  claim result.x >= 0 and result.y >= 0 and result.gap(a, b) == difference

  unit = euclid(a, b)
  times = difference / unit.gap(a, b)
  shift = max(0, max(-unit.x * times, -unit.y * times))
  Pair { x: unit.x * times + shift * b, y: unit.y * times + shift * a }
}
