// A finished recording and its text: what a run's sensors read or missed, what its motors were
// given, which of its jobs were on time, and when a motor was restarted.
import json { Json }
import ./names { RepeatedName, check_unique }
import ./tape { Tape }
import ./timing { PositiveTicks, Ticks }
import ./track { MotorTrack, SensorTrack, Series, TaskTrack, count_instants }

pub type RecordingError =
  | already_started
  | already_recording
  | too_large
  | not_recording
  // It holds what's wrong with the text.
  | bad_text(Text)

RecordingError is Shown {
  fn text(self) -> Text {
    match self {
      :already_started => "a recording has to start at instant 0"
      :already_recording => "the kernel is already recording"
      :too_large => "the recording needs more room than any memory can hold"
      :not_recording => "the kernel wasn't asked to record"
      :bad_text(reason) => "the text isn't a whole recording: {reason}"
    }
  }
}

// A SensorTrack or a MotorTrack as the text has it. The reader takes either list on either device,
// so that a text with a misplaced one is refused for that, and not just for an unknown field.
data SavedDevice is Json {
  name: Text,
  period: PositiveTicks,
  offset: Ticks,
  width: Size,
  values: List<Int>,
  restarts: List<Bool>? = none,
  missed: List<Bool>? = none,
}

fn SavedDevice.instants_before(self, end: Ticks) -> Ticks { count_instants(end, @offset, @period) }

fn SavedDevice.values_before(self, end: Ticks) -> i128 { i128(@instants_before(end)) * @width }

// The version of the text's layout. Users keep the text in files, so a new layout needs a new one.
// Version 2 added the restarts, and 3 the missed samples.
type Version = Int where 1 <= it <= 3

// Returns the earliest version whose layout can hold these tracks.
fn version_for(sensors: [SavedDevice], motors: [SavedDevice]) -> Version {
  if sensors.any(track => track.missed is not none) { return 3 }
  if motors.any(track => track.restarts is not none) { 2 } else { 1 }
}

pub type Recording {
  version: Version,
  // It has everything that happened before this instant.
  pub readonly end: Ticks,
  sensors: List<SavedDevice>,
  internal readonly tasks: List<TaskTrack>,
  motors: List<SavedDevice>,
}
  // Each track has just its entries before the end. Text that's read is checked for this too.
  claim every track in @sensors { track.values.size == track.values_before(@end) },
    "a sensor has the wrong number of values"
  claim every track in @tasks { track.on_time.size == track.jobs_before(@end) },
    "a task has the wrong number of jobs"
  claim every track in @motors { track.values.size == track.values_before(@end) },
    "a motor has the wrong number of values"
  claim every track in @motors {
    if track.restarts is some(restarts) { restarts.size == track.instants_before(@end) }
  },
    "a motor has the wrong number of restarts"
  claim every track in @sensors { track.restarts is none }, "a sensor can't be restarted"
  claim every track in @sensors {
    if track.missed is some(missed) { missed.size == track.instants_before(@end) }
  },
    "a sensor has the wrong number of entries for its missed samples"
  claim every track in @motors { track.missed is none }, "a motor can't miss a sample"
  claim @version == version_for(@sensors, @motors), "the layout isn't that version's"

Recording is Json { version as "letkernel_recording" }

// `job` counts the task's releases from 0, and `deadline` is the instant that it missed.
pub data LateJob { task: Text, job: Int, deadline: Ticks }

// Returns the late jobs in order of deadline, and then in the order that their tasks were declared.
pub fn Recording.late_jobs(self) -> List<LateJob> {
  var late = List<LateJob>()
  for track in @tasks {
    for job, is_on_time in track.on_time {
      if is_on_time { continue }
      deadline = track.offset + job * track.period + track.deadline
      late.push(LateJob { task: track.name, job, deadline })
    }
  }

  late.sort_by_int(job => job.deadline)
  late
}

// Returns one line of JSON. Nothing follows its closing brace, so any cut leaves it unreadable.
pub fn Recording.to_text(self) -> Text {
  claim json.try_decode<Recording>(result) == self

  json.encode(self)
}

// Reads what `to_text` returned, as a text or as the bytes of a file.
pub fn Recording.from_text(text: [u8]) -> Recording fails RecordingError {
  recording = json.decode_strict<Recording>(text) catch e { fail RecordingError.bad_text("{e}") }
  recording.check_names() catch e {
    fail RecordingError.bad_text("the name {e.name} is there twice")
  }

  recording
}

// No text of a recording is ever read as another.
pub proof fn text_loses_nothing(recording: Recording) {
  claim (Recording.from_text(recording.to_text()) catch _ { recording }) == recording
}

// A replay finds each track by its name, so it couldn't tell which of two was meant.
fn Recording.check_names(self) fails RepeatedName {
  check_unique(@sensor_names())
  check_unique(@task_names())
  check_unique(@motor_names())
}

// Returns a copy of what the tape has before this instant.
internal fn Recording.of(tape: Tape, end: Ticks) -> Recording {
  require end <= tape.limit
  claim result.end == end and result.copies(tape)

  sensors = tape.sensors.map(track => saved_sensor(track, end))
  tasks = tape.tasks.map(track => saved_task(track, end))
  motors = tape.motors.map(track => saved_motor(track, end))
  Recording { version: version_for(sensors, motors), end, sensors, tasks, motors }
}

// Only a sensor that missed a sample has a list of them, so that other runs keep an earlier layout.
fn saved_sensor(track: SensorTrack, end: Ticks) -> SavedDevice {
  missed = track.missed[..track.readings.instants_before(end)]
  saved_device(track.readings, end, missed: if missed.has(true) { copy missed } else { none })
}

// Each field is named, since `..track` would copy all of the tape's room for outcomes too.
fn saved_task(track: TaskTrack, end: Ticks) -> TaskTrack {
  TaskTrack { name, period, offset, deadline, .. } = track
  on_time = copy track.on_time[..track.jobs_before(end)]
  TaskTrack { name, period, offset, deadline, on_time }
}

fn saved_motor(track: MotorTrack, end: Ticks) -> SavedDevice {
  count = track.updates.instants_before(end)
  saved_device(
    track.updates,
    end,
    restarts: if track.restarts is some(all) { copy all[..count] } else { none },
  )
}

fn saved_device(
  series: Series,
  end: Ticks,
  take restarts: List<Bool>? = none,
  take missed: List<Bool>? = none,
) -> SavedDevice {
  Series { name, period, offset, width, .. } = series
  values = copy series.values[..Int(series.values_before(end))]
  SavedDevice { name, period, offset, width, values, restarts, missed }
}

internal fn Recording.sensor_names(self) -> List<Text> {
  claim result == @sensor_tracks().map(track => track.readings.name)

  @sensors.map(sensor => sensor.name)
}

internal fn Recording.task_names(self) -> List<Text> { @tasks.map(task => task.name) }

internal fn Recording.motor_names(self) -> List<Text> {
  claim result == @motor_tracks().map(track => track.updates.name)

  @motors.map(motor => motor.name)
}

// Returns a copy of a sensor's track.
internal fn Recording.sensor(self, position: Size) -> SensorTrack {
  claim @sensor_tracks().get(position) == result

  SavedDevice { name, period, offset, width, values, missed, .. } = @sensors[position]
  SensorTrack { readings: Series { name, period, offset, width, values }, missed: missed else [] }
}

// Returns a copy of a motor's track.
internal fn Recording.motor(self, position: Size) -> MotorTrack {
  claim @motor_tracks().get(position) == result

  SavedDevice { name, period, offset, width, values, restarts, .. } = @motors[position]
  MotorTrack { updates: Series { name, period, offset, width, values }, restarts }
}

internal spec fn Recording.sensor_tracks(self) -> [SensorTrack] {
  opaque
  @sensors.map(sensor => SensorTrack { readings: sensor.series(), missed: sensor.missed else [] })
}

internal spec fn Recording.motor_tracks(self) -> [MotorTrack] {
  opaque
  @motors.map(motor => MotorTrack { updates: motor.series(), restarts: motor.restarts })
}

spec fn SavedDevice.series(self) -> Series {
  Series { name: @name, period: @period, offset: @offset, width: @width, values: @values }
}

// Whether it has the tape's tracks, with the same entries up to its own end.
internal spec fn Recording.copies(self, tape: Tape) -> Bool {
  tape.has_entries(@sensor_tracks(), @tasks, @motor_tracks(), @end)
}
