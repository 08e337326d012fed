type Member = Int where 0 <= it < 7
type Time = Int where it >= 0
type Step = put(Member, Time, u32) | remove(Member)

test "the first member is the one that a search of a list finds" (last: Member, steps: List<Step>) {
  count = last + 1
  var queue = Queue.new(count), model = List<(u32, Int, Int)>()
  for step in steps {
    match step {
      :put(pick, time, level) => {
        queue.put(pick % count, time, level)
        model.retain(((_, _, member)) => member != pick % count)
        model.push((level, time, pick % count))
      }
      :remove(pick) => {
        queue.remove(pick % count)
        model.retain(((_, _, member)) => member != pick % count)
      }
    }

    expect queue.first() == model.min().map(((_, time, member)) => Entry { member, time })
    for end in 0..=count {
      for start in 0..=end {
        least = model.filter(((_, _, member)) => start <= member < end).min()
        expect queue.first_among(start, end)
          == least.map(((_, time, member)) => Entry { member, time })
      }
    }
  }
}

test "the largest level and time don't look like an empty queue" {
  var queue = Queue.new(3)
  queue.put(2, Int.max_value(), 0xffff_ffff)
  expect queue.first() == Entry { member: 2, time: Int.max_value() }
}

expect Queue.new(0).first() is none
