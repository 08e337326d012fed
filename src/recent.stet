// The earliest of the last few times that were added. The times can come in any order, since a slow
// route may bring its first sample after a fast one has brought many.
import ./queue { Queue, Rank }

// The queue's members are a ring, so each time replaces the one that was added `span` times ago.
internal type Recent {
  times: Queue,
  internal readonly span: Size,
  next: Size = 0,
  internal readonly added: ProofOnly<List<Int>> = proof_only([]),
}
  claim @next < @span
  claim every member: Size {
    position = @added.size - @next + member - if member < @next { 0 } else { @span }
    @times.rank(member)
      == if member < @span and position >= 0 {
        Rank { level: 0, time: @added[position] }
      } else {
        none
      }
  }

internal fn Recent.new(span: Size) -> Recent {
  require span > 0
  claim result.span == span and result.added.size == 0

  Recent { times: Queue.new(span), span }
}

// Adds a time, and returns the earliest of the last `span`, including this one.
internal fn Recent.add(edit self, time: Int) -> Int {
  spec first = max(0, (old @added).size + 1 - old @span)

  claim @span == old @span and @added == old @added + [time]
  claim every position in first..@added.size { result <= @added[position] }
  claim any position in first..@added.size { result == @added[position] }

  @times.put(@next, time)
  @next = if @next + 1 == @span { 0 } else { @next + 1 }
  @added = proof_only(@added + [time])
  earliest = @times.first() else panic("a time was just added")

  // This says which member has each of those times.
  prove every position in first..@added.size { earliest.time <= @added[position] } by {
    offset = position - @added.size + @next
    prove @times.rank(if offset < 0 { offset + @span } else { offset })?.time == @added[position]
  }

  earliest.time
}
