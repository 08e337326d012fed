// The instants at which data changes hands. They follow from the design alone.
import ./design { Wiring }
import ./queue { Queue }
import ./timing { PositiveTicks, Ticks }

// What happens at one instant happens in this order, so each reader sees that instant's writes.
pub type Action = publish | sample | drive | release

// The member is a position in the design's tasks, sensors or motors, whichever the action is for.
pub data Event { action: Action, member: Size, time: Ticks }

// The members that always take one action at the same instants. Robots have few distinct rates, so
// one timer for each beat saves most of the queue's work.
type Beat { action: Action, period: PositiveTicks, members: List<Size> }

pub type Calendar {
  beats: List<Beat>,
  timers: Queue,
  // How many members of the first beat have already been returned for its present instant.
  taken: Size = 0,
}

pub fn Calendar.new(wiring: Wiring) -> Calendar {
  // Beats are numbered in the order of their actions, since the queue breaks ties by number.
  var groups = Map<(Action, Int, PositiveTicks), List<Size>>()
  for action in Action.all {
    nodes = match action {
      :publish | :release => wiring.tasks[..]
      :sample => wiring.sensors[..]
      :drive => wiring.motors[..]
    }

    for member, node in nodes {
      start = node.windows.offset + if action is :publish { node.windows.length } else { 0 }
      groups.get_or_insert((action, start, node.windows.period), []).push(member)
    }
  }

  var beats = List<Beat>(), timers = Queue.new(groups.size)
  for (action, start, period), members in groups {
    timers.put(beats.size, start)
    beats.push(Beat { action, period, members })
  }

  Calendar { beats, timers }
}

// Returns the time of the next event, or the limit if that's earlier.
pub fn Calendar.next_time(self, limit: Ticks) -> Ticks {
  if @timers.first() is some(timer) { min(timer.time, limit) } else { limit }
}

// Removes and returns the next event, if it comes before `end`.
pub fn Calendar.take_before(edit self, end: Ticks) -> Event? {
  timer = try @timers.first()
  if timer.time >= end { return none }

  beat = @beats[timer.member]
  event = Event { action: beat.action, member: beat.members[@taken], time: timer.time }
  @taken += 1
  if @taken == beat.members.size {
    @taken = 0
    @timers.put(timer.member, timer.time + beat.period)
  }

  event
}
