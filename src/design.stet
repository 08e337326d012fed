// What a user declares, and the check that joins its parts by their channels' names.
import ./job { Job, Outputs }
import ./names { RepeatedName, check_unique, positions }
import ./routes
import ./timing { PositiveTicks, Ticks, Windows, most_overlaps }

// An array of integers with one writer and any number of readers. It holds `initial` until its
// first publication, and always has that size.
pub data Channel { name: Text, initial: List<Int> = [0] }

// Writes a channel at `offset`, and every `period` ticks after that.
pub data Sensor { name: Text, writes: Text, period: PositiveTicks, offset: Ticks = 0 }

// A motor stops at an update where any sensor's newest sample behind its channel's value is more
// than `ticks` old, or any task that can reach it has been overdue for longer than that. It then
// gets `safe_values` until it's restarted.
pub data AgeLimit { ticks: Ticks, safe_values: List<Int> }

// Reads a channel at `offset`, and every `period` ticks after that.
pub data Motor {
  name: Text,
  reads: Text,
  period: PositiveTicks,
  offset: Ticks = 0,
  age_limit: AgeLimit? = none,
}

pub type StepCount = Int where it >= 1

const max_remembered = 1000

// Releases a job at `offset`, and every `period` ticks after that.
pub data Task {
  name: Text,
  period: PositiveTicks,
  offset: Ticks = 0,
  // The logical execution time, from a job's release to its publication. None means the period.
  deadline: PositiveTicks? = none,
  // A higher priority runs first. Among equals, the earliest deadline does.
  priority: Int = 0,
  // To remember something from one job to the next, a task reads a channel that it writes.
  reads: List<Text> = [],
  writes: List<Text> = [],
  // How many earlier on-time jobs such a task remembers, from 0 to 1,000. None means all of them.
  // This affects only the oldest ages that are reported.
  remembers: Int? = none,
  // A job calls `compute` this many times, and other jobs can run between the calls.
  steps: StepCount = 1,
  // The most ticks that one of those calls takes. In real time, a step then starts only if it would
  // end by the next sample or motor update. It has to fit a gap between the sensors and motors of
  // each period.
  longest_step: PositiveTicks? = none,
  compute: fn(Job, edit Outputs),
}

pub data Design {
  channels: List<Channel> = [],
  sensors: List<Sensor> = [],
  tasks: List<Task> = [],
  motors: List<Motor> = [],
}

// Each case holds the name that's at fault.
pub type DesignError =
  | duplicate_name(Text)
  | unknown_channel(Text)
  | no_writer(Text)
  | second_writer(Text)
  | deadline_after_period(Text)
  | step_too_long(Text)
  | memory_out_of_range(Text)
  | too_many_slots(Text)
  | wrong_safe_value_count(Text)
  | no_sensor_reaches(Text)

DesignError is Shown {
  fn text(self) -> Text {
    match self {
      :duplicate_name(name) => "the name {name} is declared twice"
      :unknown_channel(name) => "there's no channel named {name}"
      :no_writer(name) => "nothing writes the channel {name}"
      :second_writer(name) => "the channel {name} is written in two places"
      :deadline_after_period(name) => "the deadline of the task {name} is longer than its period"
      :step_too_long(name) =>
        "a step of the task {name} fits no gap between the sensors and motors of one period"
      :memory_out_of_range(name) =>
        "the task {name} has to remember from 0 to {max_remembered} jobs"
      :too_many_slots(name) => "the channel {name} needs more slots than any memory can hold"
      :wrong_safe_value_count(name) =>
        "the motor {name} needs as many safe values as its channel has values"
      :no_sensor_reaches(name) => "the motor {name} has an age limit, but no sensor can reach it"
    }
  }
}

// Returns how many slots each channel needs, by its name, without setting any memory aside for
// them.
pub fn Design.slots_needed(self) -> Map<Text, Int> fails DesignError {
  slots = @wiring().slots
  var by_name = Map<Text, Int>()
  for index, channel in @channels { by_name[channel.name] = slots[index] }
  by_name
}

// Returns how many values a sensor's reading has.
internal fn Design.sensor_width(self, wiring: Wiring, sensor: Size) -> Size {
  @channels[wiring.sensors[sensor].writes[0]].initial.size
}

// Returns how many values a motor's update has.
internal fn Design.motor_width(self, wiring: Wiring, motor: Size) -> Size {
  @channels[wiring.motors[motor].reads[0]].initial.size
}

// A 64-bit processor has addresses for 2^48 bytes, and an Int takes 8.
internal const addressable_bytes = 1 << 48
const addressable_ints = addressable_bytes / 8

// Refuses a ring that no machine has room for. Each slot has its values and the end of its hold.
internal fn Design.check_room(self, slots: [Int]) fails DesignError {
  for index, channel in @channels {
    if slots[index] > addressable_ints / (channel.initial.size + 1) {
      fail DesignError.too_many_slots(channel.name)
    }
  }
}

// Refuses a step that could never fit between the instants of the sensors and motors that share a
// period.
fn Design.check_steps(self) fails DesignError {
  var offsets = Map<PositiveTicks, List<Ticks>>()
  for sensor in @sensors { offsets.get_or_insert(sensor.period, []).push(sensor.offset) }
  for motor in @motors { offsets.get_or_insert(motor.period, []).push(motor.offset) }

  room = offsets.map((period, group) => longest_gap(period, group)).min() else return
  for task in @tasks {
    if task.longest_step is some(length) and length > room {
      fail DesignError.step_too_long(task.name)
    }
  }
}

// Returns the longest time from one instant of these devices to the next, once all have started.
fn longest_gap(period: PositiveTicks, offsets: [Ticks]) -> Int {
  phases = offsets.map(offset => offset % period).sorted()

  // The last instant of one period is followed by the first of the next.
  var longest = phases[0] + period - phases[phases.size - 1]
  for i in 1..phases.size { longest = max(longest, phases[i] - phases[i - 1]) }
  longest
}

// Refuses an age limit whose safe values don't fit its channel, or that has no age to judge.
fn Design.check_age_limits(self, wiring: Wiring) fails DesignError {
  if @motors.all(motor => motor.age_limit is none) { return }

  is_reached = routes.reached_by_sensors(wiring)
  for index, motor in @motors {
    limit = motor.age_limit else continue
    if limit.safe_values.size != @motor_width(wiring, index) {
      fail DesignError.wrong_safe_value_count(motor.name)
    }

    if not is_reached[routes.writer_for(wiring, index)] {
      fail DesignError.no_sensor_reaches(motor.name)
    }
  }
}

// When a sensor, a task or a motor acts, and the positions of the channels that it uses.
internal data Node { windows: Windows, reads: List<Size> = [], writes: List<Size> = [] }

// A design that has been checked. Each list is in the order of the design's own.
internal data Wiring {
  sensors: List<Node>,
  tasks: List<Node>,
  motors: List<Node>,
  // Each channel's writer, as a position among the sensors and then the tasks (`routes.Numbering`).
  writers: List<Size>,
  slots: List<Int>,
}

internal spec fn Wiring.nodes(self) -> [Node] { @sensors + @tasks + @motors }

// What the kernel relies on: each channel has one writer, and just the slots that its readers need.
internal spec fn Wiring.is_valid(self) -> Bool {
  @sensors.all(node => node.windows.length == 0 and node.writes.size == 1)
    and @tasks.all(node => node.windows.length > 0)
    and @motors.all(node => node.reads.size == 1 and node.writes.size == 0)
    and are_the_writers(@writers, @nodes())
    and are_the_slots(@slots, @writers, @nodes())
}

// Whether each channel is written by the node that's listed for it, once, and by no other.
spec fn are_the_writers(writers: [Size], nodes: [Node]) -> Bool {
  (every channel, writer in writers { writer < nodes.size and nodes[writer].writes.has(channel) })
    and every number, node in nodes {
      node.writes_each_once() and every channel in node.writes { writers.get(channel) == number }
    }
}

internal spec fn Node.writes_each_once(self) -> Bool {
  every later in 0..@writes.size {
    every earlier in 0..later { @writes[earlier] != @writes[later] }
  }
}

spec fn are_the_slots(slots: [Int], writers: [Size], nodes: [Node]) -> Bool {
  slots.size == writers.size
    and (every node in nodes {
      every channel in node.reads { channel < slots.size }
    })
    and every channel, writer in writers {
      writer < nodes.size and is_just_enough(slots[channel], channel, nodes[writer].windows, nodes)
    }
}

// Whether this many slots suit each reader of the channel, and it's the minimum or one needs them
// all.
spec fn is_just_enough(slots: Int, channel: Int, writer: Windows, nodes: [Node]) -> Bool {
  least = if writer.length > 0 { 2 } else { 1 }
  slots >= least
    and (every node in nodes {
      if node.reads.has(channel) { most_overlaps(writer, node.windows) < slots }
    })
    and (slots == least or any node in nodes {
      node.reads.has(channel) and most_overlaps(writer, node.windows) == slots - 1
    })
}

// Whether each node has the times that were declared for it, and the channels that were named.
internal spec fn Wiring.follows(self, design: Design) -> Bool {
  @slots.size == design.channels.size
    and @sensors.size == design.sensors.size
    and @tasks.size == design.tasks.size
    and @motors.size == design.motors.size
    and (every i, sensor in design.sensors {
      @sensors[i].has_times(sensor.period, sensor.offset, 0)
        and are_named(@sensors[i].writes, [sensor.writes], design.channels)
    })
    and (every i, motor in design.motors {
      @motors[i].has_times(motor.period, motor.offset, 0)
        and are_named(@motors[i].reads, [motor.reads], design.channels)
    })
    and every i, task in design.tasks {
      @tasks[i].has_times(task.period, task.offset, task.deadline else task.period)
        and are_named(@tasks[i].reads, task.reads, design.channels)
        and are_named(@tasks[i].writes, task.writes, design.channels)
    }
}

spec fn Node.has_times(self, period: Int, offset: Int, length: Int) -> Bool {
  @windows.period == period and @windows.offset == offset and @windows.length == length
}

spec fn are_named(numbers: [Size], names: [Text], channels: [Channel]) -> Bool {
  numbers.size == names.size and every i, name in names { channels.get(numbers[i])?.name == name }
}

internal fn Design.wiring(self) -> Wiring fails DesignError {
  claim if succeeds { result.is_valid() and result.follows(self) }

  channels = @check_names() catch e { fail DesignError.duplicate_name(e.name) }
  @check_steps()

  sensors = @sensors.map(sensor => sensor.node(channels))
  tasks = @tasks.map(task => task.node(channels))
  motors = @motors.map(motor => motor.node(channels))

  // Without this step the proof only just passes, and a change elsewhere can lose it.
  prove every i, task in @tasks {
    tasks[i].has_times(task.period, task.offset, task.deadline else task.period)
  }

  // The same goes for the tasks' channels.
  prove every i, task in @tasks {
    are_found(tasks[i].reads, task.reads, channels)
      and are_found(tasks[i].writes, task.writes, channels)
  }

  nodes = sensors + tasks + motors
  writers = find_writers(@channels, nodes)
  wiring = Wiring { sensors, tasks, motors, writers, slots: count_slots(writers, nodes) }
  @check_age_limits(wiring)
  wiring
}

// Refuses a name that's there twice among the things of one kind. Returns the channels' positions,
// since only channels are referred to by name.
fn Design.check_names(self) -> Map<Text, Size> fails RepeatedName {
  claim if succeeds {
    every name, position in result { @channels.get(position)?.name == name }
  }

  channels = positions(@channels.map(channel => channel.name))
  check_unique(@sensors.map(sensor => sensor.name))
  check_unique(@tasks.map(task => task.name))
  check_unique(@motors.map(motor => motor.name))
  channels
}

fn find_channel(channels: Map<Text, Size>, name: Str) -> Size {
  channels.get(name) else fail DesignError.unknown_channel(name)
}

fn Sensor.node(self, channels: Map<Text, Size>) -> Node {
  windows = Windows { period: @period, offset: @offset, length: 0 }
  Node { windows, writes: [find_channel(channels, @writes)] }
}

fn Motor.node(self, channels: Map<Text, Size>) -> Node {
  windows = Windows { period: @period, offset: @offset, length: 0 }
  Node { windows, reads: [find_channel(channels, @reads)] }
}

fn Task.node(self, channels: Map<Text, Size>) -> Node {
  claim if succeeds { result.has_times(@period, @offset, @deadline else @period) }
  claim if succeeds {
    are_found(result.reads, @reads, channels) and are_found(result.writes, @writes, channels)
  }

  // A longer deadline would let two jobs of one task work on the same output slot.
  length = @deadline else @period
  if length > @period { fail DesignError.deadline_after_period(@name) }
  if @remembers is some(count) and not (0 <= count <= max_remembered) {
    fail DesignError.memory_out_of_range(@name)
  }

  Node {
    windows: Windows { period: @period, offset: @offset, length },
    reads: @reads.map(name => find_channel(channels, name)),
    writes: @writes.map(name => find_channel(channels, name)),
  }
}

spec fn are_found(numbers: [Size], names: [Text], channels: Map<Text, Size>) -> Bool {
  numbers.size == names.size and every i, name in names { channels.get(name) == numbers[i] }
}

fn find_writers(channels: [Channel], nodes: [Node]) -> List<Size> {
  claim if succeeds {
    result.size == channels.size and are_the_writers(result, nodes)
  }

  var writers = List.filled(channels.size, List<Size>())
  for number, node in nodes {
    invariant lists_writes(writers, nodes, number, 0)

    for position, channel in node.writes {
      invariant lists_writes(writers, nodes, number, position)

      writers[channel].push(number)
    }
  }

  List.filled_by(channels.size, index => match writers[index] {
    [writer] => writer
    [] => fail DesignError.no_writer(channels[index].name)
    else => fail DesignError.second_writer(channels[index].name)
  })
}

// Whether each channel lists the nodes that write it, up to this position in this node's writes.
spec fn lists_writes(writers: [List<Size>], nodes: [Node], at_node: Int, at_position: Int) -> Bool {
  (every channel, listed in writers {
    every number in listed { number < nodes.size and nodes[number].writes.has(channel) }
  })
    and every number, node in nodes {
      every position, channel in node.writes {
        if number < at_node or (number == at_node and position < at_position) {
          channel < writers.size
            and writers[channel].has(number)
            and (writers[channel].size > 1
              or every earlier in 0..position { node.writes[earlier] != channel })
        }
      }
    }
}

fn count_slots(writers: [Size], nodes: [Node]) -> List<Int> {
  claim are_the_slots(result, writers, nodes)

  var readers = List.filled(writers.size, List<Windows>())
  for number, node in nodes {
    for position, channel in node.reads {
      invariant lists_reads(readers, nodes, number, position)

      readers[channel].push(node.windows)
    }
  }

  List.filled_by(
    writers.size,
    index => timing.slots_needed(nodes[writers[index]].windows, readers[index]),
  )
}

// Whether each channel lists the windows of its readers, up to this position in this node's reads.
spec fn lists_reads(
  readers: [List<Windows>],
  nodes: [Node],
  at_node: Int,
  at_position: Int,
) -> Bool {
  (every channel, listed in readers {
    every windows in listed {
      any node in nodes { node.windows == windows and node.reads.has(channel) }
    }
  })
    and every number, node in nodes {
      every position, channel in node.reads {
        if number < at_node or (number == at_node and position < at_position) {
          channel < readers.size and readers[channel].has(node.windows)
        }
      }
    }
}
