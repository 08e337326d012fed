// What a user declares, and the check that joins its parts by their channels' names.
import ./job { Job, Outputs }
import ./timing { PositiveTicks, Ticks, Windows }

// An array of integers with one writer and any number of readers. It holds `initial` until its
// first publication, and always has that size.
pub data Channel { name: Text, initial: List<Int> = [0] }

// Writes a channel at `offset`, and every `period` ticks after that.
pub data Sensor { name: Text, writes: Text, period: PositiveTicks, offset: Ticks = 0 }

// Reads a channel at `offset`, and every `period` ticks after that.
pub data Motor { name: Text, reads: Text, period: PositiveTicks, offset: Ticks = 0 }

pub type StepCount = Int where it >= 1

// Releases a job at `offset`, and every `period` ticks after that.
pub data Task {
  name: Text,
  period: PositiveTicks,
  offset: Ticks = 0,
  // The logical execution time, from a job's release to its publication. None means the period.
  deadline: PositiveTicks? = none,
  // A higher priority runs first. Among equals, the earliest deadline does.
  priority: Int = 0,
  // To remember something from one job to the next, a task reads a channel that it writes.
  reads: List<Text> = [],
  writes: List<Text> = [],
  // A job calls `compute` this many times, and other jobs can run between the calls.
  steps: StepCount = 1,
  compute: fn(Job, edit Outputs),
}

pub data Design {
  channels: List<Channel> = [],
  sensors: List<Sensor> = [],
  tasks: List<Task> = [],
  motors: List<Motor> = [],
}

// Each case holds the name that's at fault.
pub type DesignError =
  | duplicate_name(Text)
  | unknown_channel(Text)
  | no_writer(Text)
  | second_writer(Text)
  | deadline_after_period(Text)

DesignError is Shown {
  fn text(self) -> Text {
    match self {
      :duplicate_name(name) => "the name {name} is declared twice"
      :unknown_channel(name) => "there's no channel named {name}"
      :no_writer(name) => "nothing writes the channel {name}"
      :second_writer(name) => "the channel {name} is written in two places"
      :deadline_after_period(name) => "the deadline of the task {name} is longer than its period"
    }
  }
}

// Returns how many slots each channel needs, by its name, without setting any memory aside for
// them.
pub fn Design.slots_needed(self) -> Map<Text, Int> fails DesignError {
  slots = @wiring().slots
  var by_name = Map<Text, Int>()
  for index, channel in @channels { by_name[channel.name] = slots[index] }
  by_name
}

// When a sensor, a task or a motor acts, and the positions of the channels that it uses.
internal data Node { windows: Windows, reads: List<Size> = [], writes: List<Size> = [] }

// A design that has been checked. Each list is in the order of the design's own.
internal data Wiring {
  sensors: List<Node>,
  tasks: List<Node>,
  motors: List<Node>,
  slots: List<Int>,
}

internal fn Design.wiring(self) -> Wiring fails DesignError {
  channels = positions(@channels.map(channel => channel.name))
  _ = positions(@sensors.map(sensor => sensor.name))
  _ = positions(@tasks.map(task => task.name))
  _ = positions(@motors.map(motor => motor.name))

  sensors = @sensors.map(sensor => sensor.node(channels))
  tasks = @tasks.map(task => task.node(channels))
  motors = @motors.map(motor => motor.node(channels))
  slots = count_slots(@channels, sensors + tasks + motors)
  Wiring { sensors, tasks, motors, slots }
}

fn positions(names: [Text]) -> Map<Text, Size> {
  var found = Map<Text, Size>()
  for position, name in names {
    if found.has(name) { fail DesignError.duplicate_name(name) }
    found[name] = position
  }

  found
}

fn find_channel(channels: Map<Text, Size>, name: Str) -> Size {
  channels.get(name) else fail DesignError.unknown_channel(name)
}

fn Sensor.node(self, channels: Map<Text, Size>) -> Node {
  windows = Windows { period: @period, offset: @offset, length: 0 }
  Node { windows, writes: [find_channel(channels, @writes)] }
}

fn Motor.node(self, channels: Map<Text, Size>) -> Node {
  windows = Windows { period: @period, offset: @offset, length: 0 }
  Node { windows, reads: [find_channel(channels, @reads)] }
}

fn Task.node(self, channels: Map<Text, Size>) -> Node {
  // A longer deadline would let two jobs of one task work on the same output slot.
  length = @deadline else @period
  if length > @period { fail DesignError.deadline_after_period(@name) }

  Node {
    windows: Windows { period: @period, offset: @offset, length },
    reads: @reads.map(name => find_channel(channels, name)),
    writes: @writes.map(name => find_channel(channels, name)),
  }
}

fn count_slots(channels: [Channel], nodes: [Node]) -> List<Int> {
  var writers = List.filled(channels.size, List<Windows>())
  var readers = List.filled(channels.size, List<Windows>())
  for node in nodes {
    for channel in node.writes { writers[channel].push(node.windows) }
    for channel in node.reads { readers[channel].push(node.windows) }
  }

  List.filled_by(channels.size, index => match writers[index] {
    [writer] => timing.slots_needed(writer, readers[index])
    [] => fail DesignError.no_writer(channels[index].name)
    else => fail DesignError.second_writer(channels[index].name)
  })
}
