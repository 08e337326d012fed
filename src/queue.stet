// A priority queue of a fixed set of members, numbered from 0. It's a tournament tree, so unlike a
// heap it can remove any member, as it must when a job is late, and it never allocates.

// A key packs a level, a time and a member, so that one comparison orders by all three.
const member_bits = 32
const time_bits = 63
const absent = i128.max_value()

// Member i is at `keys.size / 2 + i`, and each earlier key n is the lesser of 2n and 2n + 1.
pub type Queue { keys: List<i128> }

pub data Entry { member: Size, time: Int }

pub fn Queue.new(member_count: Size) -> Queue {
  require member_count < 1 << member_bits

  Queue { keys: List.filled(2 * max(member_count, 1), absent) }
}

// Returns the member with the lowest level, then the earliest time, and then the lowest number.
pub fn Queue.first(self) -> Entry? {
  key = @keys[1]
  if key == absent { return none }
  Entry { member: u32.wrap(key), time: Int((key >> member_bits) & Int.max_value()) }
}

// Adds a member, or moves one that's already there.
pub fn Queue.put(edit self, member: Size, time: Int, level: u32 = 0) {
  require time >= 0

  @set(member, (i128(level) << (time_bits + member_bits)) | (i128(time) << member_bits) | member)
}

pub fn Queue.remove(edit self, member: Size) { @set(member, absent) }

fn Queue.set(edit self, member: Size, key: i128) {
  var at = @keys.size / 2 + member, least = key
  @keys[at] = key
  while at > 1 {
    least = min(least, @keys[at ^ 1])
    at >>= 1
    @keys[at] = least
  }
}
