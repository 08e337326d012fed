// The channels, and everything that reads or writes them. All data changes hands here, and nothing
// here knows which job has the processor.
import ./ages { Ages }
import ./brake { Brake, has_judged, has_restarted }
import ./calendar { Action, Event, Plan, first_plan }
import ./design { Design, Wiring }
import ./overdue { Overdue }
import ./ring { Ring, Writer }
import ./runner { Runner, keeps_latest }
import ./timing { Ticks, Windows, read_ends_in_time }

// A sensor or a motor, with its position in the design's list of them.
pub data Device { name: Str, index: Size }

// The hardware, or a model of it. `values` is the channel's own slot, or a stopped motor's safe
// values.
pub trait Robot {
  // Asked once at each sample, just before `sample`. If it's false, `sample` isn't called, and the
  // channel keeps its value, which goes on aging.
  has_reading(edit self, _sensor: Device, _time: Ticks) -> Bool { true }

  // Fills in a sensor's reading. The values start at zero.
  sample(edit self, sensor: Device, time: Ticks, edit values: [Int])
  drive(edit self, motor: Device, time: Ticks, values: [Int])
}

spec data Count { value: Int }

type Attachment {
  name: Text,
  channel: Size,
  uses: ProofOnly<Count> = proof_only(Count { value: 0 }),
}

internal type Exchange {
  internal readonly rings: List<Ring>,
  sensors: List<Attachment>,
  motors: List<Attachment>,
  internal readonly brakes: List<Brake?>,
  internal readonly runners: List<Runner>,
  internal readonly wiring: ProofOnly<Wiring>,
  // Whether the robot had no reading at the latest sample, whichever sensor that was for.
  internal readonly has_missed: ProofOnly<Bool> = proof_only(false),
}
  claim @wiring.is_valid()
  // Each ring has the slots that the formula gives it, and each user has its declared channels.
  claim @rings.size == @wiring.slots.size
    and every i, ring in @rings { ring.size() == @wiring.slots[i] }
  claim @runners.size == @wiring.tasks.size
    and every i, runner in @runners { runner.node == @wiring.tasks[i] }
  claim @sensors.size == @wiring.sensors.size
    and every i, sensor in @sensors { @wiring.sensors[i].writes == [sensor.channel] }
  claim @motors.size == @wiring.motors.size
    and every i, motor in @motors { @wiring.motors[i].reads == [motor.channel] }
  // Each ring has seen as many writes end as its writer has made.
  claim every i, sensor in @sensors {
    @rings.get(sensor.channel)?.writer
      == Writer { windows: @wiring.sensors[i].windows, ended: sensor.uses.value }
  }
  claim every runner in @runners { runner.has_room_in(@rings) }
  // From a job's release to its deadline, nothing changes the slots that it reads.
  claim every runner in @runners {
    if runner.is_open { runner.has_inputs_in(@rings) }
  }

// When a member has to take an action next, going by the design and by how often it has so far.
internal spec fn Exchange.plan(self, action: Action, member: Size) -> Plan? {
  opaque
  match action {
    :publish => {
      runner = try @runners.get(member)
      Plan { next: runner.due(), period: runner.node.windows.period }
    }
    :sample =>
      plan_for((try @wiring.sensors.get(member)).windows, (try @sensors.get(member)).uses.value)
    :drive =>
      plan_for((try @wiring.motors.get(member)).windows, (try @motors.get(member)).uses.value)
    :release => {
      runner = try @runners.get(member)
      plan_for(runner.node.windows, runner.closed_count() + Int(runner.is_open))
    }
  }
}

spec fn plan_for(windows: Windows, count: Int) -> Plan {
  Plan { next: windows.start(count), period: windows.period }
}

// Whether this action is due at this time, and all that should come before it has happened.
internal spec fn Exchange.is_next(self, action: Action, member: Size, time: Int) -> Bool {
  @plan(action, member)?.next == time and every other: Action {
    every another: Size {
      if @plan(other, another) is some(plan) {
        plan.next > time or (plan.next == time and Int(other) >= Int(action))
      }
    }
  }
}

// Whether the member has taken the action once more, and nobody has taken any other.
internal spec fn Exchange.has_acted(self, before: Exchange, action: Action, member: Size) -> Bool {
  @wiring == before.wiring and every other: Action {
    every another: Size {
      @plan(other, another)
        == if other == action and another == member {
          before.plan(other, another).map(plan => Plan { ..plan, next: plan.next + plan.period })
        } else {
          before.plan(other, another)
        }
    }
  }
}

// Whether nobody has taken an action.
internal spec fn Exchange.has_waited(self, before: Exchange) -> Bool {
  @wiring == before.wiring and every action: Action {
    every member: Size { @plan(action, member) == before.plan(action, member) }
  }
}

// Whether every other task's job is as it was, with whatever it has written so far.
internal spec fn Exchange.has_same_jobs(self, before: Exchange, but: Size) -> Bool {
  @runners.size == before.runners.size
    and every task, runner in before.runners { task == but or identical(@runners[task], runner) }
}

// Whether this event has opened or closed its own task's job, and left every other job as it was.
internal spec fn Exchange.has_jobs_after(self, before: Exchange, event: Event) -> Bool {
  task = event.member
  match event.action {
    :publish => @has_same_jobs(before, but: task) and @runners.get(task)?.is_open == false
    :sample | :drive => identical(@runners, before.runners)
    :release => @has_same_jobs(before, but: task)
      and @runners.get(task) is some(runner)
      and runner.is_waiting()
      and runner.deadline() == runner.due()
      and event.time <= runner.due()
  }
}

// Whether each motor has the name and the age limit that it declared, and none is stopped.
internal spec fn Exchange.has_limits_of(self, design: Design) -> Bool {
  @motors.size == design.motors.size
    and @brakes.size == design.motors.size
    and every i, motor in design.motors {
      @motors[i].name == motor.name
        and @brakes[i]?.limit == motor.age_limit
        and @brakes[i]?.stop is none
    }
}

internal fn Exchange.new(design: Design, wiring: Wiring) -> Exchange {
  proved require wiring.is_valid() and wiring.follows(design)
  claim result.wiring == wiring
  claim every action: Action {
    every member: Size {
      result.plan(action, member) == first_plan(wiring, action, member)
    }
  }

  claim every i, channel in design.channels { result.rings[i].latest() == channel.initial }
  claim every runner in result.runners { not runner.is_open }
  claim result.has_limits_of(design)

  Exchange {
    rings: List.filled_by(
      design.channels.size,
      i => ring_for(wiring, i, design.channels[i].initial),
    ),
    sensors: List.filled_by(design.sensors.size, i => {
      Attachment { name: design.sensors[i].name, channel: wiring.sensors[i].writes[0] }
    }),
    motors: List.filled_by(design.motors.size, i => {
      Attachment { name: design.motors[i].name, channel: wiring.motors[i].reads[0] }
    }),
    brakes: design.motors.map(motor => motor.age_limit.map(limit => Brake.new(limit))),
    runners: List.filled_by(design.tasks.size, i => Runner.new(design.tasks[i], wiring.tasks[i])),
    wiring: proof_only(wiring),
  }
}

fn ring_for(wiring: Wiring, channel: Size, initial: [Int]) -> Ring {
  proved require wiring.is_valid() and channel < wiring.slots.size
  claim result.size() == wiring.slots[channel] and result.latest() == initial
  claim result.writer
    == Writer { windows: wiring.nodes()[wiring.writers[channel]].windows, ended: 0 }

  Ring.new(
    wiring.slots[channel],
    initial,
    proof_only(wiring.nodes()[wiring.writers[channel]].windows),
  )
}

internal fn Exchange.release_job(edit self, task: Size, time: Ticks) {
  proved require @is_next(:release, task, time)
  claim @has_acted(old self, :release, task) and @has_same_jobs(old self, but: task)
  claim task < @runners.size and @runners[task].is_waiting()
  claim keeps_latest(old @rings, @rings)
  claim never allocates

  // The last job's deadline is no later than this release, so it has been acted on.
  prove @plan(:publish, task) is some(plan) and plan.next > time

  // The slot formula keeps each input's writer off the job's slot until the job's deadline.
  spec runner = @runners[task]
  prove every channel in runner.node.reads {
    runner.due() <= @rings[channel].writer.start(@rings[channel].size() - 1)
  } by {
    writer = @rings[channel].writer
    writer_is_ahead(self, channel, task, time)
    prove @wiring.nodes()[@sensors.size + task] == runner.node
    read_ends_in_time(
      writer.windows,
      writer.ended,
      runner.node.windows,
      runner.closed_count(),
      @rings[channel].size(),
    )
  }

  proof deadlines_are_ahead(self, :release, task, time)
  @runners[task].release_job(time, edit @rings)
}

internal fn Exchange.compute_step(edit self, task: Size) {
  proved require @runners.get(task)?.is_open == true
  claim @has_waited(old self) and @rings == old @rings and @has_same_jobs(old self, but: task)
  claim @runners[task].is_one_step_after((old @runners)[task])

  @runners[task].compute_step(@rings)
}

internal fn Exchange.count_overrun(edit self, task: Size) {
  claim @has_waited(old self) and @rings == old @rings and @has_same_jobs(old self, but: task)

  @runners[task].count_overrun()
}

internal fn Exchange.finish_job(edit self, task: Size, time: Ticks) {
  claim @has_waited(old self) and @rings == old @rings and @has_same_jobs(old self, but: task)
  claim task < @runners.size and @runners[task].finished_at == time

  @runners[task].finish_job(time)
}

// Returns whether the job was on time.
internal fn Exchange.close_job(edit self, task: Size, time: ProofOnly<Ticks>) -> Bool {
  proved require @is_next(:publish, task, time)
  claim @has_acted(old self, :publish, task) and @has_same_jobs(old self, but: task)
  claim task < @runners.size and result == (old @runners)[task].is_on_time()
  claim (old @runners)[task].has_closed(old @rings, @rings)
  claim never allocates

  // The job's release is earlier than its deadline, so it has been acted on.
  prove @plan(:release, task) is some(plan) and plan.next >= time
  proof deadlines_are_ahead(self, :publish, task, time)
  @runners[task].close_job(edit @rings)
}

// Returns whether the robot had a reading.
internal fn Exchange.sample(edit self, index: Size, time: Ticks, edit robot: any Robot) -> Bool {
  proved require @is_next(:sample, index, time)
  claim @has_acted(old self, :sample, index) and identical(@runners, old @runners)
  claim every i, ring in old @rings {
    @wiring.writers[i] == index or @rings[i].latest() == ring.latest()
  }

  claim result == not @has_missed
  claim result or keeps_latest(old @rings, @rings)

  proof deadlines_are_ahead(self, :sample, index, time)
  sensor = @sensors[index]
  edit ring = @rings[sensor.channel]
  device = Device { name: sensor.name, index }

  // The robot is asked before it gets the slot, which may hold the channel's only value.
  has_reading = robot.has_reading(device, time)
  if has_reading {
    var draft = List<Int>()
    ring.begin_write(time, edit draft)
    robot.sample(device, time, edit draft)
    ring.publish(edit draft)
  } else {
    ring.skip_write()
  }

  @sensors[index].uses = proof_only(Count { value: @sensors[index].uses.value + 1 })
  @has_missed = proof_only(not has_reading)
  has_reading
}

internal fn Exchange.drive(
  edit self,
  index: Size,
  time: Ticks,
  ages: Ages,
  overdue: Overdue,
  edit robot: any Robot,
) {
  proved require @is_next(:drive, index, time)
  claim @has_acted(old self, :drive, index) and identical(@runners, old @runners)
  claim @rings == old @rings
  claim has_judged(
    old @brakes,
    @brakes,
    index,
    ages.newest_ages(index, time),
    overdue.delays(index, time),
    time,
  )

  if edit @brakes[index] is some(brake) { brake.judge(ages, overdue, index, time) }
  robot.drive(@motor(index), time, @motor_values(index))
  @motors[index].uses = proof_only(Count { value: @motors[index].uses.value + 1 })
}

// Returns whether the motor was stopped.
internal fn Exchange.restart(edit self, index: Size) -> Bool {
  claim @has_waited(old self) and identical(self, Exchange { ..old self, brakes: @brakes })
  claim has_restarted(old @brakes, @brakes, index)
  claim result == ((old @brakes)[index]?.stop is not none)
  claim never allocates

  edit brake = @brakes[index] else return false
  brake.restart()
}

// What a sensor's channel holds, which is its latest reading.
internal fn Exchange.sensor_values(self, index: Size) -> [Int] {
  @rings[@sensors[index].channel].latest()
}

internal fn Exchange.motor(self, index: Size) -> Device {
  Device { name: @motors[index].name, index }
}

internal fn Exchange.find_motor(self, name: Str) -> Size? {
  claim (result is none) == @motors.all(motor => motor.name != name)
  claim if result is some(index) { @motors.get(index)?.name == name }

  @motors.find_where(motor => motor.name == name)
}

// What an update gives a motor: what its channel holds, unless it's stopped.
internal fn Exchange.motor_values(self, index: Size) -> [Int] {
  if @brakes[index] is some(brake) and brake.stop is not none { return brake.limit.safe_values }
  @rings[@motors[index].channel].latest()
}

// Publications and samples come before releases, so a job's inputs have no write left to end then.
proof fn writer_is_ahead(exchange: Exchange, channel: Size, task: Size, time: Int) {
  spec writer = exchange.rings[channel].writer

  require channel < exchange.rings.size, exchange.is_next(:release, task, time)

  claim writer.windows == exchange.wiring.nodes()[exchange.wiring.writers[channel]].windows
  claim writer.windows.end(writer.ended) > time
}

// Publications come first at each instant, so after them no job has that instant as its deadline.
proof fn deadlines_are_ahead(exchange: Exchange, action: Action, member: Size, time: Int) {
  require exchange.is_next(action, member, time)
  claim every task, runner in exchange.runners {
    runner.due() >= if action is :publish { time } else { time + 1 }
  } by {
    prove exchange.plan(:publish, task) is some(plan) and plan.next == runner.due()
  }
}
