// What a run's sensors read or missed, what its motors were given, which of its jobs were on time,
// and when a motor was restarted.
//
// The design says when each of those happens, so a recording keeps no times. Each sensor, task and
// motor has a track, with one entry for each of its instants before the recording's end.
import json { Json }
import ./design { Design, Wiring, addressable_bytes }
import ./names { RepeatedName, check_unique }
import ./timing { PositiveTicks, Ticks }

pub type RecordingError =
  | already_started
  | already_recording
  | too_large
  | not_recording
  // It holds what's wrong with the text.
  | bad_text(Text)

RecordingError is Shown {
  fn text(self) -> Text {
    match self {
      :already_started => "a recording has to start at instant 0"
      :already_recording => "the kernel is already recording"
      :too_large => "the recording needs more room than any memory can hold"
      :not_recording => "the kernel wasn't asked to record"
      :bad_text(reason) => "the text isn't a whole recording: {reason}"
    }
  }
}

// A sensor's readings or a motor's updates, one after another. Each has `width` values.
internal data DeviceTrack is Json {
  name: Text,
  period: PositiveTicks,
  offset: Ticks,
  width: Size,
  values: List<Int>,
  // Only a motor with an age limit has these: whether each update is the first after a restart.
  restarts: List<Bool>? = none,
  // Whether each of a sensor's samples was missed. The values of one that was are those that its
  // channel kept. A recording that's taken has these only for a sensor that missed some.
  missed: List<Bool>? = none,
}

// Whether each of a task's jobs was on time, by its number.
internal data TaskTrack is Json {
  name: Text,
  period: PositiveTicks,
  offset: Ticks,
  deadline: PositiveTicks,
  on_time: List<Bool>,
} where deadline <= period

// The version of the text's layout. Users keep the text in files, so a new layout needs a new one.
// Version 2 added the restarts, and 3 the missed samples.
type Version = Int where 1 <= it <= 3

// Returns the earliest version whose layout can hold these tracks.
fn version_for(sensors: [DeviceTrack], motors: [DeviceTrack]) -> Version {
  if sensors.any(track => track.missed is not none) { return 3 }
  if motors.any(track => track.restarts is not none) { 2 } else { 1 }
}

pub type Recording {
  version: Version,
  // It has everything that happened before this instant.
  pub readonly end: Ticks,
  internal readonly sensors: List<DeviceTrack>,
  internal readonly tasks: List<TaskTrack>,
  internal readonly motors: List<DeviceTrack>,
}
  // Each track has just its entries before the end. Text that's read is checked for this too.
  claim every track in @sensors { track.values.size == track.size_before(@end) },
    "a sensor has the wrong number of values"
  claim every track in @tasks { track.on_time.size == track.size_before(@end) },
    "a task has the wrong number of jobs"
  claim every track in @motors { track.values.size == track.size_before(@end) },
    "a motor has the wrong number of values"
  claim every track in @motors {
    if track.restarts is some(restarts) { restarts.size == track.count_before(@end) }
  },
    "a motor has the wrong number of restarts"
  claim every track in @sensors { track.restarts is none }, "a sensor can't be restarted"
  claim every track in @sensors {
    if track.missed is some(missed) { missed.size == track.count_before(@end) }
  },
    "a sensor has the wrong number of entries for its missed samples"
  claim every track in @motors { track.missed is none }, "a motor can't miss a sample"
  claim @version == version_for(@sensors, @motors), "the layout isn't that version's"

Recording is Json { version as "letkernel_recording" }

// `job` counts the task's releases from 0, and `deadline` is the instant that it missed.
pub data LateJob { task: Text, job: Int, deadline: Ticks }

// Returns the late jobs in order of deadline, and then in the order that their tasks were declared.
pub fn Recording.late_jobs(self) -> List<LateJob> {
  var late = List<LateJob>()
  for track in @tasks {
    for job, is_on_time in track.on_time {
      if is_on_time { continue }
      deadline = track.offset + job * track.period + track.deadline
      late.push(LateJob { task: track.name, job, deadline })
    }
  }

  late.sort_by_int(job => job.deadline)
  late
}

// Returns one line of JSON. Nothing follows its closing brace, so any cut leaves it unreadable.
pub fn Recording.to_text(self) -> Text {
  claim json.try_decode<Recording>(result) == self

  json.encode(self)
}

// Reads what `to_text` returned, as a text or as the bytes of a file.
pub fn Recording.from_text(text: [u8]) -> Recording fails RecordingError {
  recording = json.decode_strict<Recording>(text) catch e { fail RecordingError.bad_text("{e}") }
  recording.check_names() catch e {
    fail RecordingError.bad_text("the name {e.name} is there twice")
  }

  recording
}

// No text of a recording is ever read as another.
pub proof fn text_loses_nothing(recording: Recording) {
  claim (Recording.from_text(recording.to_text()) catch _ { recording }) == recording
}

// A replay finds each track by its name, so it couldn't tell which of two was meant.
fn Recording.check_names(self) fails RepeatedName {
  check_unique(@sensors.map(track => track.name))
  check_unique(@tasks.map(track => track.name))
  check_unique(@motors.map(track => track.name))
}

// A recording that ends at 0, with an empty track for each part of the design, in the same order.
internal fn Recording.empty(design: Design, wiring: Wiring) -> Recording {
  claim result.end == 0 and result.describes(design, wiring)

  Recording {
    version: if design.motors.any(motor => motor.age_limit is not none) { 2 } else { 1 },
    end: 0,
    sensors: List.filled_by(design.sensors.size, i => {
      sensor = design.sensors[i]
      width = design.channels[wiring.sensors[i].writes[0]].initial.size
      DeviceTrack {
        name: sensor.name,
        period: sensor.period,
        offset: sensor.offset,
        width,
        values: [],
      }
    }),
    tasks: design.tasks.map(task => {
      deadline = task.deadline else task.period
      TaskTrack { name: task.name, period: task.period, offset: task.offset, deadline, on_time: [] }
    }),
    motors: List.filled_by(design.motors.size, i => {
      motor = design.motors[i]
      width = design.channels[wiring.motors[i].reads[0]].initial.size
      DeviceTrack {
        name: motor.name,
        period: motor.period,
        offset: motor.offset,
        width,
        values: [],
        restarts: motor.age_limit.map(_ => List<Bool>()),
      }
    }),
  }
}

spec fn Recording.describes(self, design: Design, wiring: Wiring) -> Bool {
  @sensors.size == design.sensors.size
    and @tasks.size == design.tasks.size
    and @motors.size == design.motors.size
    and (every i, track in @sensors {
      sensor = design.sensors[i]
      (track.name, track.period, track.offset) == (sensor.name, sensor.period, sensor.offset)
        and track.width == design.channels[wiring.sensors[i].writes[0]].initial.size
    })
    and (every i, track in @tasks {
      task = design.tasks[i]
      (track.name, track.period, track.offset) == (task.name, task.period, task.offset)
        and track.deadline == (task.deadline else task.period)
    })
    and every i, track in @motors {
      motor = design.motors[i]
      (track.name, track.period, track.offset) == (motor.name, motor.period, motor.offset)
        and track.width == design.channels[wiring.motors[i].reads[0]].initial.size
        and (track.restarts is none) == (motor.age_limit is none)
    }
}

// Returns the same tracks with room for everything before `limit`, for a run to fill in.
internal fn Recording.with_room(self, limit: Ticks) -> Recording fails RecordingError {
  if @bytes_before(limit) > addressable_bytes { fail RecordingError.too_large }

  // The run writes each of `missed`, so like the values, they don't start as zeros.
  sensors = @sensors.map(track => {
    DeviceTrack { ..track.with_room(limit), missed: List.filled(track.count_before(limit), true) }
  })

  tasks = @tasks.map(track => track.holding(List.filled(track.size_before(limit), true)))
  motors = @motors.map(track => track.with_room(limit))
  Recording { version: version_for(sensors, motors), end: limit, sensors, tasks, motors }
}

// Returns a copy of what happened before this instant.
internal fn Recording.before(self, end: Ticks) -> Recording {
  require end <= @end
  claim result.end == end and result.agrees_with(self, end)

  sensors = @sensors.map(track => track.before(end))
  tasks = @tasks.map(track => track.holding(copy track.on_time[..track.size_before(end)]))
  motors = @motors.map(track => track.before(end))
  Recording { version: version_for(sensors, motors), end, sensors, tasks, motors }
}

// Whether both have the same tracks, with the same entries before this instant.
internal spec fn Recording.agrees_with(self, other: Recording, time: Ticks) -> Bool {
  @sensors.size == other.sensors.size
    and @tasks.size == other.tasks.size
    and @motors.size == other.motors.size
    and (every i, track in @sensors { track.agrees_with(other.sensors[i], time) })
    and (every i, track in @tasks { track.agrees_with(other.tasks[i], time) })
    and every i, track in @motors { track.agrees_with(other.motors[i], time) }
}

spec fn DeviceTrack.agrees_with(self, other: DeviceTrack, time: Ticks) -> Bool {
  DeviceTrack { ..self, values: other.values, restarts: other.restarts, missed: other.missed }
      == other
    and (every i in 0..@size_before(time) { @values.get(i) == other.values.get(i) })
    and (@restarts is none) == (other.restarts is none)
    and every i in 0..@count_before(time) {
      @has_restart(i) == other.has_restart(i) and @has_miss(i) == other.has_miss(i)
    }
}

spec fn TaskTrack.agrees_with(self, other: TaskTrack, time: Ticks) -> Bool {
  TaskTrack { ..self, on_time: other.on_time } == other
    and every i in 0..@size_before(time) { @on_time.get(i) == other.on_time.get(i) }
}

// A value takes 8 bytes, and a job's outcome takes 1. So does each sample, which could be missed,
// and each update that could follow a restart.
fn Recording.bytes_before(self, end: Ticks) -> i128 {
  8 * @sensors.sum(track => track.size_before(end))
    + @sensors.sum(track => i128(track.count_before(end)))
    + @tasks.sum(track => i128(track.size_before(end)))
    + 8 * @motors.sum(track => track.size_before(end))
    + @motors.sum(track => i128(if track.restarts is none { 0 } else { track.count_before(end) }))
}

internal fn Recording.keep_sample(
  edit self,
  sensor: Size,
  time: Ticks,
  values: [Int],
  is_missed: Bool,
) {
  claim @end == old @end and @agrees_with(old self, time)
  claim sensor < @sensors.size and @sensors[sensor].has(time, values)
  claim @sensors[sensor].misses(time) == is_missed

  edit track = @sensors[sensor]
  track.keep(time, values)
  sample = track.count_before(time)
  edit missed = track.missed else panic("a sensor has no room for its missed samples")
  missed[sample] = is_missed
}

internal fn Recording.keep_update(edit self, motor: Size, time: Ticks, values: [Int]) {
  claim @end == old @end and @agrees_with(old self, time)
  claim motor < @motors.size and @motors[motor].has(time, values)

  @motors[motor].keep(time, values)
}

// Marks the motor's first update from this instant on, unless that's past the end.
internal fn Recording.keep_restart(edit self, motor: Size, time: Ticks) {
  claim @end == old @end and @agrees_with(old self, time)
  claim never allocates

  edit track = @motors[motor]
  update = track.count_before(time)
  edit restarts = track.restarts else panic("only a motor with an age limit can stop")
  if update < restarts.size { restarts[update] = true }
}

internal fn Recording.keep_outcome(edit self, task: Size, deadline: Ticks, is_on_time: Bool) {
  claim @end == old @end and @agrees_with(old self, deadline)
  claim task < @tasks.size and @tasks[task].has(deadline, is_on_time)

  @tasks[task].keep(deadline, is_on_time)
}

// Counts the instants before `end`, among `first` and those that follow it at this period.
fn count_before(end: Ticks, first: Int, period: PositiveTicks) -> Ticks {
  require first >= 0
  claim first + result * period >= end and (result == 0 or first + (result - 1) * period < end)

  if end <= first { 0 } else { (end - first - 1) / period + 1 }
}

fn DeviceTrack.count_before(self, end: Ticks) -> Ticks { count_before(end, @offset, @period) }

fn DeviceTrack.size_before(self, end: Ticks) -> i128 { i128(@count_before(end)) * @width }

// A job's outcome is known once its deadline has been acted on.
fn TaskTrack.size_before(self, end: Ticks) -> Int {
  count_before(end, @offset + @deadline, @period)
}

fn DeviceTrack.with_room(self, limit: Ticks) -> DeviceTrack {
  // A list of zeros would get its memory a page at a time, as the run first wrote to each.
  values = List.filled(Int(@size_before(limit)), -1)
  @holding(values, @restarts.map(_ => List.filled(@count_before(limit), false)))
}

fn DeviceTrack.before(self, end: Ticks) -> DeviceTrack {
  values = copy @values[..Int(@size_before(end))]
  count = @count_before(end)
  var track = @holding(values, if @restarts is some(all) { copy all[..count] } else { none })
  if @missed is some(all) and all[..count].has(true) { track.missed = copy all[..count] }
  track
}

fn DeviceTrack.holding(self, take values: List<Int>, take restarts: List<Bool>?) -> DeviceTrack {
  DeviceTrack { name: @name, period: @period, offset: @offset, width: @width, values, restarts }
}

fn TaskTrack.holding(self, take on_time: List<Bool>) -> TaskTrack {
  TaskTrack { name: @name, period: @period, offset: @offset, deadline: @deadline, on_time }
}

internal fn DeviceTrack.matches(self, other: DeviceTrack) -> Bool {
  @period == other.period and @offset == other.offset and @width == other.width
}

internal fn TaskTrack.matches(self, other: TaskTrack) -> Bool {
  @period == other.period and @offset == other.offset and @deadline == other.deadline
}

// Whether these are the values for this instant.
internal spec fn DeviceTrack.has(self, time: Ticks, values: [Int]) -> Bool {
  start = @size_before(time)
  start + @width <= @values.size and @values[start..start + @width] == values
}

internal spec fn TaskTrack.has(self, deadline: Ticks, is_on_time: Bool) -> Bool {
  @on_time.get(@size_before(deadline)) == is_on_time
}

// Returns the values for one of the device's instants.
internal fn DeviceTrack.at(self, time: Ticks) -> [Int] {
  start = Int(@size_before(time))
  @values[start..start + @width]
}

// Whether the sample with this number was missed.
fn DeviceTrack.has_miss(self, sample: Int) -> Bool {
  @missed is some(missed) and missed.get(sample) == true
}

// Whether the sample at this instant was missed.
internal fn DeviceTrack.misses(self, time: Ticks) -> Bool {
  @missed is not none and @has_miss(@count_before(time))
}

// Whether the update with this number is the first after a restart.
fn DeviceTrack.has_restart(self, update: Int) -> Bool {
  @restarts is some(restarts) and restarts.get(update) == true
}

// Whether the motor was restarted between its update at this instant and a next one that's
// recorded.
internal fn DeviceTrack.restarts_after(self, time: Ticks) -> Bool {
  @restarts is not none and @has_restart(@count_before(time) + 1)
}

// Returns whether the job with this deadline was on time.
internal fn TaskTrack.at(self, deadline: Ticks) -> Bool { @on_time[@size_before(deadline)] }

fn DeviceTrack.keep(edit self, time: Ticks, values: [Int]) {
  start = Int(@size_before(time))
  @values[start..start + @width].copy_from(values)
}

fn TaskTrack.keep(edit self, deadline: Ticks, is_on_time: Bool) {
  @on_time[@size_before(deadline)] = is_on_time
}
