// The instants at which data changes hands. They follow from the design alone.
import ./design { Node, Wiring }
import ./queue { Queue, Rank }
import ./timing { PositiveTicks, Ticks }

// What happens at one instant happens in this order, so each reader sees that instant's writes.
pub type Action = publish | sample | drive | release

// The member is a position in the design's tasks, sensors or motors, whichever the action is for.
pub data Event { action: Action, member: Size, time: Ticks }

// The members that always take one action at the same instants. Robots have few distinct rates, so
// one timer for each beat saves most of the queue's work.
type Beat { action: Action, start: Int, period: PositiveTicks, members: List<Size> }

// Where to find each action of each member among the beats.
spec data Seat { beat: Int, position: Int }
type Seats = SpecMap<(Action, Size), Seat>

pub type Calendar {
  beats: List<Beat>,
  timers: Queue,
  // How many members of the first beat have already been returned for its present instant.
  taken: Size = 0,
  seats: ProofOnly<Seats>,
}
  claim is_seating(@seats, @beats) and is_in_order(@beats)
  claim every beat: Size {
    if @timers.rank(beat) is some(rank) {
      beat < @beats.size and rank.level == 0
    } else {
      beat >= @beats.size
    }
  }
  claim every beat in 0..@beats.size {
    if @timers.is_first(beat) { @taken < @beats[beat].members.size }
  }

// When a member next takes an action, and how often it does after that.
pub spec data Plan { next: Int, period: Int }

// Returns none if the design has no such member.
pub spec fn Calendar.plan(self, action: Action, member: Size) -> Plan? {
  opaque
  seat = try @seats.get((action, member))
  period = (try @beats.get(seat.beat)).period
  time = (try @timers.rank(seat.beat)).time
  has_acted = @timers.is_first(seat.beat) and seat.position < @taken
  Plan { next: if has_acted { time + period } else { time }, period }
}

// Whether every event before this time has been taken.
pub spec fn Calendar.is_clear_before(self, time: Int) -> Bool {
  every action: Action {
    every member: Size {
      if @plan(action, member) is some(plan) { plan.next >= time }
    }
  }
}

// Whether no sample or motor update is due before this time.
pub spec fn Calendar.has_no_device_before(self, time: Int) -> Bool {
  every action: Action {
    every member: Size {
      if action is :sample | :drive and @plan(action, member) is some(plan) { plan.next >= time }
    }
  }
}

// Whether this event is due, and no other is due sooner, or then with an earlier action.
pub spec fn Calendar.is_next(self, event: Event) -> Bool {
  @plan(event.action, event.member)?.next == event.time and every action: Action {
    every member: Size {
      if @plan(action, member) is some(plan) {
        plan.next > event.time or (plan.next == event.time and Int(action) >= Int(event.action))
      }
    }
  }
}

// What the design declares: a task publishes as each of its windows ends, and everything else
// happens as a window starts.
pub spec fn first_plan(wiring: Wiring, action: Action, member: Size) -> Plan? {
  match action {
    :publish => wiring.tasks.get(member)
      .map(node => Plan { next: node.windows.end(0), period: node.windows.period })
    :sample => wiring.sensors.get(member)
      .map(node => Plan { next: node.windows.start(0), period: node.windows.period })
    :drive => wiring.motors.get(member)
      .map(node => Plan { next: node.windows.start(0), period: node.windows.period })
    :release => wiring.tasks.get(member)
      .map(node => Plan { next: node.windows.start(0), period: node.windows.period })
  }
}

pub fn Calendar.new(wiring: Wiring) -> Calendar {
  claim every action: Action {
    every member: Size {
      result.plan(action, member) == first_plan(wiring, action, member)
    }
  }

  // Beats are numbered in the order of their actions, since the queue breaks ties by number.
  var timetable = Timetable {}
  timetable.add_all(:publish, wiring.tasks)
  timetable.add_all(:sample, wiring.sensors)
  timetable.add_all(:drive, wiring.motors)
  timetable.add_all(:release, wiring.tasks)

  var timers = Queue.new(timetable.beats.size)
  for number, beat in timetable.beats {
    invariant every other: Size {
      timers.rank(other)
        == if other < number { Rank { level: 0, time: timetable.beats[other].start } } else { none }
    }

    timers.put(number, beat.start)
  }

  Calendar { beats: timetable.beats, timers, seats: timetable.seats }
}

// Returns the time of the next event, or the limit if that's earlier.
pub fn Calendar.next_time(self, limit: Ticks) -> Ticks {
  claim result <= limit and @is_clear_before(result)
  claim result == limit or not @is_clear_before(result + 1)

  if @timers.first() is some(timer) { min(timer.time, limit) } else { limit }
}

// Returns the time of the next sample or motor update, or none if there are no sensors or motors.
pub fn Calendar.next_device_time(self) -> Int? {
  claim every time: Int {
    @has_no_device_before(time) == (result is none or result is some(next) and time <= next)
  }

  // The beats are in the order of their actions, so those of the devices are side by side.
  start = @beats.partition_point(beat => beat.action is :publish)
  end = @beats.partition_point(beat => beat.action is not :release)
  timer = try @timers.first_among(start, end)

  // Even partway through an instant, a beat's last member is still due at its timer's time.
  spec beat = @beats[timer.member]
  prove @plan(beat.action, beat.members[beat.members.size - 1])?.next == timer.time
  timer.time
}

// Removes and returns the next event, if it comes before `end`.
pub fn Calendar.take_before(edit self, end: Ticks) -> Event? {
  claim if result is none { identical(self, old self) and @is_clear_before(end) }
  claim if result is some(event) { event.time < end and (old self).is_next(event) }
  claim if result is some(event) { @is_one_event_after(old self, event) }

  timer = try @timers.first()
  if timer.time >= end { return none }

  beat = @beats[timer.member]
  event = Event { action: beat.action, member: beat.members[@taken], time: timer.time }
  @taken += 1
  if @taken == beat.members.size {
    @taken = 0
    @timers.put(timer.member, timer.time + beat.period)
  }

  event
}

// Whether just this event has been taken, so that it's due again in one period.
pub spec fn Calendar.is_one_event_after(self, before: Calendar, event: Event) -> Bool {
  every action: Action {
    every member: Size {
      @plan(action, member)
        == if action == event.action and member == event.member {
          before.plan(action, member).map(plan => Plan { ..plan, next: plan.next + plan.period })
        } else {
          before.plan(action, member)
        }
    }
  }
}

// The beats while they're being put together, with each one's position in the list.
type Timetable {
  beats: List<Beat> = [],
  numbers: Map<(Action, Int, PositiveTicks), Size> = Map(),
  seats: ProofOnly<Seats> = proof_only(SpecMap()),
}
  claim is_seating(@seats, @beats) and is_in_order(@beats)
  claim every key, number in @numbers {
    @beats.get(number) is some(beat) and key == (beat.action, beat.start, beat.period)
  }

spec fn Timetable.plan(self, action: Action, member: Size) -> Plan? {
  beat = try @beats.get((try @seats.get((action, member))).beat)
  Plan { next: beat.start, period: beat.period }
}

fn Timetable.add_all(edit self, action: Action, nodes: [Node]) {
  proved require every beat in @beats { Int(beat.action) < Int(action) }
  claim every beat in @beats { Int(beat.action) <= Int(action) }
  claim @has_added(old self, action, nodes)

  for member, node in nodes {
    invariant @has_added(old self, action, nodes[..member])

    start = node.windows.offset + if action is :publish { node.windows.length } else { 0 }
    @add(action, member, start, node.windows.period)
  }
}

spec fn Timetable.has_added(self, before: Timetable, added: Action, nodes: [Node]) -> Bool {
  every action: Action {
    every member: Size {
      @plan(action, member)
        == if action != added {
          before.plan(action, member)
        } else if nodes.get(member) is some(node) {
          Plan {
            next: if action is :publish { node.windows.end(0) } else { node.windows.start(0) },
            period: node.windows.period,
          }
        } else {
          none
        }
    }
  }
}

fn Timetable.add(edit self, action: Action, member: Size, start: Int, period: PositiveTicks) {
  proved require @plan(action, member) is none
  proved require every beat in @beats { Int(beat.action) <= Int(action) }
  claim every beat in @beats { Int(beat.action) <= Int(action) }
  claim @plan(action, member) == Plan { next: start, period }
  claim every other: Action {
    every another: Size {
      (other == action and another == member)
        or @plan(other, another) == (old self).plan(other, another)
    }
  }

  number = @numbers.get_or_insert((action, start, period), @beats.size)
  if number == @beats.size { @beats.push(Beat { action, start, period, members: [] }) }
  @seats = proof_only(
    @seats.with_entry((action, member), Seat {
      beat: number,
      position: @beats[number].members.size,
    })
  )
  @beats[number].members.push(member)
}

// Whether the seats are just the members of the beats, and no beat is empty.
spec fn is_seating(seats: Seats, beats: [Beat]) -> Bool {
  (every key, seat in seats {
    beats.get(seat.beat) is some(beat)
      and beat.action == key.0
      and beat.members.get(seat.position) == key.1
  })
    and every number, beat in beats {
      beat.members.size > 0 and every position, member in beat.members {
        seats.get((beat.action, member)) == Seat { beat: number, position }
      }
    }
}

spec fn is_in_order(beats: [Beat]) -> Bool {
  every later in 0..beats.size {
    every earlier in 0..later { Int(beats[earlier].action) <= Int(beats[later].action) }
  }
}
