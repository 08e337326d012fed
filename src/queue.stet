// A priority queue of a fixed set of members, numbered from 0. It's a tournament tree, so unlike a
// heap it can remove any member, as it must when a job is late, and it never allocates.

// A key packs a level, a time and a member, so that one comparison orders by all three.
const member_bits = 32
const time_bits = 63
const absent = i128.max_value()

// Member i is at `keys.size / 2 + i`, and each earlier key n is the lesser of 2n and 2n + 1.
pub type Queue { keys: List<i128> }
  claim 2 <= @keys.size < 2 << member_bits and @keys.size % 2 == 0
  claim every node in 1..@keys.size / 2 { is_winner(@keys, node) }
  claim every member in 0..@keys.size / 2 { is_key_for(@keys[@keys.size / 2 + member], member) }

pub data Entry { member: Size, time: Int }

// A member's place in the order.
pub spec data Rank { level: Int, time: Int }

// Returns none for a member that isn't in the queue.
pub spec fn Queue.rank(self, member: Int) -> Rank? {
  opaque
  if 0 <= member < @keys.size / 2 { rank_in(@keys[@keys.size / 2 + member]) } else { none }
}

// Whether the member is in the queue, and no other one comes before it.
pub spec fn Queue.is_first(self, member: Int) -> Bool {
  @rank(member) is some(rank) and every other: Size {
    if @rank(other) is some(rival) {
      rank.level < rival.level
        or (rank.level == rival.level and rank.time < rival.time)
        or (rank == rival and member <= other)
    }
  }
}

pub fn Queue.new(member_count: Size) -> Queue {
  require member_count < 1 << member_bits
  claim every member: Size { result.rank(member) is none }

  Queue { keys: List.filled(2 * max(member_count, 1), absent) }
}

// Returns the member with the lowest level, then the earliest time, and then the lowest number.
pub fn Queue.first(self) -> Entry? {
  claim if result is none {
    every member: Size { @rank(member) is none }
  }

  claim if result is some(entry) {
    @is_first(entry.member) and @rank(entry.member)?.time == entry.time
  }

  key = @keys[1]
  prove every member in 0..@keys.size / 2 { key <= @keys[@keys.size / 2 + member] } by {
    root_is_least(@keys, @keys.size / 2 + member)
  }

  proof winner_is_a_leaf(@keys, 1)

  if key == absent { return none }
  unpack(key)
}

// Like `first`, among the members from `start` up to but not including `end`.
pub fn Queue.first_among(self, start: Size, end: Size) -> Entry? {
  require start <= end <= @keys.size / 2
  claim if result is some(entry) {
    start <= entry.member < end and @rank(entry.member)?.time == entry.time
  }

  claim every member in start..end {
    if @rank(member) is some(rival) {
      result is some(entry)
        and @rank(entry.member) is some(rank)
        and (rank.level < rival.level or (rank.level == rival.level and rank.time <= rival.time))
    }
  }

  key = @least_key(@keys.size / 2 + start, @keys.size / 2 + end)
  if key == absent { return none }
  unpack(key)
}

// A node at either end whose sibling is outside the range counts by itself. The others pair up, so
// their parents can stand for them.
// allow(deep-input): it makes at most three calls for each of the tree's 33 levels.
fn Queue.least_key(self, start: Size, end: Size) -> i128 {
  require 1 <= start <= end <= @keys.size
  decreases end - start
  claim every node in start..end { result <= @keys[node] }
  claim result == absent or any node in start..end { result == @keys[node] }

  if start == end { return absent }
  if start % 2 == 1 { return min(@keys[start], @least_key(start + 1, end)) }
  if end % 2 == 1 { return min(@keys[end - 1], @least_key(start, end - 1)) }
  @least_key(start / 2, end / 2)
}

// Adds a member, or moves one that's already there.
pub fn Queue.put(edit self, member: Size, time: Int, level: u32 = 0) {
  require time >= 0
  claim @rank(member) == Rank { level, time }
  claim every other: Size { other == member or @rank(other) == (old self).rank(other) }

  @set(member, pack(level, time, member))
}

pub fn Queue.remove(edit self, member: Size) {
  claim @rank(member) is none
  claim every other: Size { other == member or @rank(other) == (old self).rank(other) }

  @set(member, absent)
}

fn Queue.set(edit self, member: Size, key: i128) {
  proved require if member < 1 << member_bits { is_key_for(key, member) }
  claim member < @keys.size / 2 and @keys.size == old @keys.size and @rank(member) == rank_in(key)
  claim every other: Size { other == member or @rank(other) == (old self).rank(other) }

  var at = @keys.size / 2 + member, least = key
  @keys[at] = key
  spec placed = @keys
  while at > 1 {
    invariant @keys.size == placed.size and 1 <= at < @keys.size and least == @keys[at]
    invariant every node in 1..@keys.size / 2 { node == at / 2 or is_winner(@keys, node) }

    // Flipping the lowest bit gives the node's sibling.
    prove at ^ 1 == if at % 2 == 0 { at + 1 } else { at - 1 }
    least = min(least, @keys[at ^ 1])
    at >>= 1
    @keys[at] = least
  }
}

fn pack(level: u32, time: Int, member: Size) -> i128 {
  require time >= 0
  claim if member < 1 << member_bits {
    result == (level << (time_bits + member_bits)) + (time << member_bits) + member
  }

  (i128(level) << (time_bits + member_bits)) | (i128(time) << member_bits) | member
}

fn unpack(key: i128) -> Entry {
  claim if key >= 0 {
    result.member == key % (1 << member_bits) and result.time == time_in(key)
  }

  Entry { member: u32.wrap(key), time: Int((key >> member_bits) & Int.max_value()) }
}

spec fn time_in(key: Int) -> Int { key / (1 << member_bits) % (1 << time_bits) }

spec fn rank_in(key: Int) -> Rank? {
  if key == absent { return none }
  Rank { level: key / (1 << (time_bits + member_bits)), time: time_in(key) }
}

spec fn is_key_for(key: Int, member: Int) -> Bool {
  key == absent or (key >= 0 and key % (1 << member_bits) == member)
}

spec fn is_winner(keys: [i128], node: Int) -> Bool {
  0 <= 2 * node < keys.size - 1 and keys[node] == min(keys[2 * node], keys[2 * node + 1])
}

spec fn is_tournament(keys: [i128]) -> Bool {
  keys.size % 2 == 0 and every node in 1..keys.size / 2 { is_winner(keys, node) }
}

proof fn root_is_least(keys: [i128], node: Int) {
  require is_tournament(keys), 1 <= node < keys.size
  decreases node
  claim keys[1] <= keys[node]

  if node > 1 { root_is_least(keys, node / 2) }
}

proof fn winner_is_a_leaf(keys: [i128], node: Int) {
  require is_tournament(keys), 1 <= node < keys.size
  decreases keys.size - node
  claim any member in 0..keys.size / 2 { keys[keys.size / 2 + member] == keys[node] }

  if node < keys.size / 2 {
    winner_is_a_leaf(keys, 2 * node)
    winner_is_a_leaf(keys, 2 * node + 1)
  }
}
