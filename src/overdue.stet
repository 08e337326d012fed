// Says how long the tasks behind a motor have been overdue. A task is overdue from a deadline that
// it misses until it next publishes.
import ./design { Design, Wiring }
import ./greatest { is_first_greatest }
import ./routes
import ./timing { Ticks }

internal type Overdue {
  // The first deadline that each task has missed since it last published.
  internal readonly since: List<Ticks?>,
  overdue_count: Int = 0,
  // The tasks that can reach each motor with an age limit. Motors with one writer share the list.
  upstream: List<Frozen<List<u32>>>,
}
  claim @overdue_count == @since.count(deadline => deadline is not none)

internal fn Overdue.new(design: Design, wiring: Wiring) -> Overdue {
  claim result.since.all(deadline => deadline is none)

  no_tasks = Frozen.of(List<u32>())
  var by_writer = Map<Size, Frozen<List<u32>>>()
  upstream = List.filled_by(design.motors.size, motor => {
    if design.motors[motor].age_limit is none { return no_tasks }
    writer = routes.writer_for(wiring, motor)
    by_writer.get_or_insert_by(writer, () => Frozen.of(routes.tasks_reaching(wiring, writer)))
  })

  Overdue { since: List.filled(design.tasks.size, none), upstream }
}

// Whether this deadline has been counted for its own task, and nothing else has changed.
internal spec fn Overdue.has_counted(
  self,
  before: Overdue,
  task: Size,
  deadline: Ticks,
  is_on_time: Bool,
) -> Bool {
  @upstream == before.upstream
    and @since.size == before.since.size
    and every i, since in before.since {
      @since[i]
        == if i != task { since } else if is_on_time { none } else { some(since else deadline) }
    }
}

internal fn Overdue.count_deadline(edit self, task: Size, deadline: Ticks, is_on_time: Bool) {
  claim @has_counted(old self, task, deadline, is_on_time)

  if is_on_time {
    // Usually no task is overdue, and the first check saves each job a visit to the list.
    if @overdue_count > 0 and @since[task].take() is not none { @overdue_count -= 1 }
  } else if @since[task] is none {
    @since[task] = deadline
    @overdue_count += 1
  }
}

// How long each of the design's tasks has been overdue, or 0 if it isn't or can't reach the motor.
internal spec fn Overdue.delays(self, motor: Size, time: Int) -> [Int] {
  tasks = @upstream.get(motor) else return []
  range_list(0, @since.size).map(task => {
    if @since[task] is some(deadline) and tasks.any(other => other == task) {
      time - deadline
    } else {
      0
    }
  })
}

// Among the tasks that reach a motor, returns the one that has been overdue longest, and for how
// long. Among equals, it's the one that was declared first. A delay of 0 names no task.
internal fn Overdue.longest(self, motor: Size, time: Ticks) -> (Size, Int) {
  spec delays = @delays(motor, time)

  claim delays.all(delay => delay <= result.1)
  claim result.1 == 0 or (is_first_greatest(delays, result.0) and result.1 == delays[result.0])

  if @overdue_count == 0 { return (0, 0) }
  var first: Size = 0, greatest = 0
  tasks = @upstream[motor]
  for at, task in tasks {
    invariant greatest == 0 or (greatest > 0 and delays.get(first) == greatest)
    invariant every seen in tasks[..at] {
      delays.get(seen) is some(delay)
        and (delay < greatest or (delay == greatest and seen >= first))
    }

    delay = time - (@since[task] else continue)
    if delay > greatest or (delay == greatest and task < first) {
      (first, greatest) = (task, delay)
    }
  }

  (first, greatest)
}
