// Decides which job has the processor.
import ./design { Task }
import ./queue { Queue, Rank }
import ./runner { Runner }
import ./timing { PositiveTicks, Ticks }

// Where a task stands in the competition for the processor.
type Contender {
  // 0 is the highest priority in the design.
  level: u32,
  priority: ProofOnly<Int>,
  longest_step: PositiveTicks?,
  // In a simulation, the ticks that its step still needs, once that has started.
  remaining: Ticks? = none,
}

internal type Scheduler { contenders: List<Contender>, ready: Queue }
  // A higher priority always has a lower level.
  claim every one in @contenders {
    every other in @contenders { (one.priority > other.priority) == (one.level < other.level) }
  }

internal fn Scheduler.new(tasks: [Task]) -> Scheduler {
  claim result.follows(tasks)

  ascending = tasks.map(task => task.priority).sorted()
  Scheduler {
    contenders: tasks.map(task => Contender.new(task, ascending)),
    ready: Queue.new(tasks.size),
  }
}

fn Contender.new(task: Task, ascending: [Int]) -> Contender {
  priority = task.priority
  higher_count = ascending.size - ascending.partition_point(other => other <= priority)
  Contender {
    level: u32(higher_count),
    priority: proof_only(priority),
    longest_step: task.longest_step,
  }
}

// Returns the task whose job is the most urgent of those that are waiting.
internal fn Scheduler.first(self) -> Size? { @ready.first()?.member }

// Adds a job that has just been released.
internal fn Scheduler.add(edit self, task: Size, deadline: Int) {
  @contenders[task].remaining = none
  @ready.put(task, deadline, @contenders[task].level)
}

// Takes out a job that has finished, or is late.
internal fn Scheduler.remove(edit self, task: Size) { @ready.remove(task) }

internal fn Scheduler.longest_step(self, task: Size) -> PositiveTicks? {
  @contenders[task].longest_step
}

// Returns the ticks that a simulated step still needs, or none if it hasn't started.
internal fn Scheduler.remaining(self, task: Size) -> Ticks? { @contenders[task].remaining }

internal fn Scheduler.set_remaining(edit self, task: Size, ticks: Ticks?) {
  @contenders[task].remaining = ticks
}

// Whether each task has the priority and the longest step that it declared.
internal spec fn Scheduler.follows(self, tasks: [Task]) -> Bool {
  @contenders.size == tasks.size and every i, task in tasks {
    @contenders[i].priority == task.priority and @contenders[i].longest_step == task.longest_step
  }
}

internal spec fn Scheduler.has_same_declarations(self, before: Scheduler) -> Bool {
  @contenders.size == before.contenders.size and every i, one in before.contenders {
    @contenders[i].priority == one.priority and @contenders[i].longest_step == one.longest_step
  }
}

internal spec fn Scheduler.declared_step(self, task: Size) -> PositiveTicks? {
  @contenders.get(task)?.longest_step
}

// Whether it has just the jobs that are between their release and their deadline, and unfinished.
internal spec fn Scheduler.has_waiting_jobs(self, runners: [Runner]) -> Bool {
  @contenders.size == runners.size and every task: Size {
    @ready.rank(task)
      == if runners.get(task) is some(runner) and runner.is_waiting() {
        Rank { level: @contenders[task].level, time: runner.due() }
      } else {
        none
      }
  }
}

// Whether this task has a job waiting, and no other such job has a higher priority, or the same
// priority and an earlier deadline, or both of those the same and an earlier place in the design.
internal spec fn Scheduler.is_most_urgent(self, task: Size, runners: [Runner]) -> Bool {
  runners.get(task) is some(runner) and runner.is_waiting() and every other, rival in runners {
    lead = @contenders[task].priority - @contenders[other].priority
    not rival.is_waiting()
      or lead > 0
      or (lead == 0
        and (runner.due() < rival.due() or (runner.due() == rival.due() and task <= other)))
  }
}
