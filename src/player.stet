// Stands in for the robot and the processor in a replay. It has the recorded tracks that match a
// design, in that design's order, and compares each motor update with the recorded one.
import ./design { Design, Wiring }
import ./exchange { Device, Robot }
import ./names { Matching, match_names }
import ./recording { Recording }
import ./timing { Ticks }
import ./track { MotorTrack, SensorTrack, TaskTrack }

// A case with a text holds the name that's at fault.
pub type ReplayError =
  | new_sensor(Text)
  | changed_sensor(Text)
  | changed_task(Text)
  | changed_motor(Text)
  | past_end
  | already_replayed

ReplayError is Shown {
  fn text(self) -> Text {
    match self {
      :new_sensor(name) => "the sensor {name} isn't in the recording"
      :changed_sensor(name) =>
        "the sensor {name} was recorded with another period, offset or number of values"
      :changed_task(name) => "the task {name} was recorded with another period, offset or deadline"
      :changed_motor(name) =>
        "the motor {name} was recorded with another period, offset or number of values"
      :past_end => "a replay can't go past its recording's end"
      :already_replayed => "a replay can't go back to an earlier instant"
    }
  }
}

// A sensor, a task or a motor, with its name.
pub type Part = sensor(Text) | task(Text) | motor(Text)

Part is Shown {
  fn text(self) -> Text {
    match self {
      :sensor(name) => "the sensor {name}"
      :task(name) => "the task {name}"
      :motor(name) => "the motor {name}"
    }
  }
}

// A motor update that isn't as it was recorded, and the first position at which it isn't.
pub data Difference { time: Ticks, motor: Text, position: Size, recorded: Int, replayed: Int }

// The same, with the motor's position in place of its name, which couldn't be kept without a copy.
data Mismatch { time: Ticks, motor: Size, position: Size, recorded: Int, replayed: Int }

internal type Player {
  internal readonly end: Ticks,
  sensors: List<SensorTrack>,
  // A task or a motor that's new has no track.
  tasks: List<TaskTrack?>,
  motors: List<MotorTrack?>,
  internal readonly new_parts: List<Part>,
  internal readonly ignored_parts: List<Part>,
  internal readonly compared_count: Int = 0,
  internal readonly difference_count: Int = 0,
  first: Mismatch? = none,
}

internal fn Player.new(design: Design, wiring: Wiring, recording: Recording) -> Player
    fails ReplayError {
  proved require wiring.is_valid() and wiring.follows(design)
  claim if succeeds {
    result.end == recording.end
      and are_sensor_tracks(result.sensors, design, wiring, recording)
      and are_task_tracks(result.tasks, design, recording)
      and are_motor_tracks(result.motors, design, wiring, recording)
  }

  claim if succeeds { result.lists_unmatched(design, recording) }

  (sensors, sensor_names) = match_sensors(design, wiring, recording)
  (tasks, task_names) = match_tasks(design, recording)
  (motors, motor_names) = match_motors(design, wiring, recording)
  Player {
    end: recording.end,
    sensors,
    tasks,
    motors,
    new_parts: parts_of(sensor_names.only_wanted, task_names.only_wanted, motor_names.only_wanted),
    ignored_parts: parts_of(
      sensor_names.only_offered, task_names.only_offered, motor_names.only_offered,
    ),
  }
}

// Each of these three returns the recorded tracks in the design's order, and how the names paired
// up.
fn match_sensors(
  design: Design,
  wiring: Wiring,
  recording: Recording,
) -> (List<SensorTrack>, Matching) {
  proved require wiring.is_valid() and wiring.follows(design)
  claim if succeeds { are_sensor_tracks(result.0, design, wiring, recording) }
  claim if succeeds {
    every name: Text { lists(result.1, name, :sensor(name), design, recording) }
  }

  names = match_names(design.sensors.map(sensor => sensor.name), recording.sensor_names())
  tracks = List.filled_by(design.sensors.size, i => {
    sensor = design.sensors[i]
    track = recording.sensor(names.partners[i] else fail ReplayError.new_sensor(sensor.name))
    if not track.readings.has_shape(sensor.period, sensor.offset, design.sensor_width(wiring, i)) {
      fail ReplayError.changed_sensor(sensor.name)
    }

    track
  })

  (tracks, names)
}

fn match_tasks(design: Design, recording: Recording) -> (List<TaskTrack?>, Matching) {
  claim if succeeds { are_task_tracks(result.0, design, recording) }
  claim if succeeds {
    every name: Text { lists(result.1, name, :task(name), design, recording) }
  }

  names = match_names(design.tasks.map(task => task.name), recording.task_names())
  tracks: List<TaskTrack?> = List.filled_by(design.tasks.size, i => {
    task = design.tasks[i]
    track = recording.tasks[try names.partners[i]]
    if not track.has_times(task.period, task.offset, task.deadline else task.period) {
      fail ReplayError.changed_task(task.name)
    }

    track
  })

  (tracks, names)
}

fn match_motors(
  design: Design,
  wiring: Wiring,
  recording: Recording,
) -> (List<MotorTrack?>, Matching) {
  proved require wiring.is_valid() and wiring.follows(design)
  claim if succeeds { are_motor_tracks(result.0, design, wiring, recording) }
  claim if succeeds {
    every name: Text { lists(result.1, name, :motor(name), design, recording) }
  }

  names = match_names(design.motors.map(motor => motor.name), recording.motor_names())
  tracks: List<MotorTrack?> = List.filled_by(design.motors.size, i => {
    motor = design.motors[i]
    track = recording.motor(try names.partners[i])
    if not track.updates.has_shape(motor.period, motor.offset, design.motor_width(wiring, i)) {
      fail ReplayError.changed_motor(motor.name)
    }

    track
  })

  (tracks, names)
}

fn parts_of(sensors: [Text], tasks: [Text], motors: [Text]) -> List<Part> {
  claim every part: Part {
    result.has(part) == match part {
      :sensor(name) => sensors.has(name)
      :task(name) => tasks.has(name)
      :motor(name) => motors.has(name)
    }
  }

  sensors.map(name => Part.sensor(name))
    + tasks.map(name => Part.task(name))
    + motors.map(name => Part.motor(name))
}

// Whether each sensor has the recorded track with its name, times and size.
spec fn are_sensor_tracks(
  tracks: [SensorTrack],
  design: Design,
  wiring: Wiring,
  recording: Recording,
) -> Bool {
  tracks.size == design.sensors.size and every i, track in tracks {
    recording.sensor_tracks().has(track) and track.describes(design, wiring, i)
  }
}

// The same for the tasks, except that one has none if no recorded task has its name.
spec fn are_task_tracks(tracks: [TaskTrack?], design: Design, recording: Recording) -> Bool {
  tracks.size == design.tasks.size and every i, task in design.tasks {
    if tracks[i] is some(track) {
      recording.tasks.has(track) and track.describes(task)
    } else {
      not is_recorded(:task(task.name), recording)
    }
  }
}

spec fn are_motor_tracks(
  tracks: [MotorTrack?],
  design: Design,
  wiring: Wiring,
  recording: Recording,
) -> Bool {
  tracks.size == design.motors.size and every i, motor in design.motors {
    if tracks[i] is some(track) {
      recording.motor_tracks().has(track) and track.describes(design, wiring, i)
    } else {
      not is_recorded(:motor(motor.name), recording)
    }
  }
}

// Whether the new parts are just those that only the design has, which are those with no track, and
// the ignored parts just those that only the recording has.
spec fn Player.lists_unmatched(self, design: Design, recording: Recording) -> Bool {
  @tasks.size == design.tasks.size
    and @motors.size == design.motors.size
    and (every i, task in design.tasks { @new_parts.has(:task(task.name)) == (@tasks[i] is none) })
    and (every i, motor in design.motors {
      @new_parts.has(:motor(motor.name)) == (@motors[i] is none)
    })
    and every part: Part {
      @new_parts.has(part) == is_new(part, design, recording)
        and @ignored_parts.has(part) == is_ignored(part, design, recording)
    }
}

// Whether this part's name is left over on just the side that has the part, if only one does.
spec fn lists(
  names: Matching,
  name: Text,
  part: Part,
  design: Design,
  recording: Recording,
) -> Bool {
  names.only_wanted.has(name) == is_new(part, design, recording)
    and names.only_offered.has(name) == is_ignored(part, design, recording)
}

spec fn is_new(part: Part, design: Design, recording: Recording) -> Bool {
  is_declared(part, design) and not is_recorded(part, recording)
}

spec fn is_ignored(part: Part, design: Design, recording: Recording) -> Bool {
  is_recorded(part, recording) and not is_declared(part, design)
}

spec fn is_declared(part: Part, design: Design) -> Bool {
  match part {
    :sensor(name) => design.sensors.any(sensor => sensor.name == name)
    :task(name) => design.tasks.any(task => task.name == name)
    :motor(name) => design.motors.any(motor => motor.name == name)
  }
}

spec fn is_recorded(part: Part, recording: Recording) -> Bool {
  match part {
    :sensor(name) => recording.sensor_tracks().any(track => track.readings.name == name)
    :task(name) => recording.tasks.any(track => track.name == name)
    :motor(name) => recording.motor_tracks().any(track => track.updates.name == name)
  }
}

// Whether this deadline is before the end, and the task is new or was recorded as meeting it.
internal spec fn Player.has_on_time(self, task: Size, deadline: Int) -> Bool {
  0 <= deadline < @end
    and task < @tasks.size
    and if @tasks[task] is some(track) { track.has(deadline, true) }
}

// Whether to compute the job with this deadline. The recording can't say what became of one whose
// deadline is at or after its end, and no motor would see that job's outputs.
internal fn Player.computes(self, task: Size, deadline: Int) -> Bool {
  require deadline >= 0, task < @tasks.size
  claim result == @has_on_time(task, deadline)

  if deadline >= @end { return false }
  track = @tasks[task] else return true
  track.at(deadline)
}

// Whether to restart a motor between its update at this instant and its next.
internal fn Player.restarts_after(self, motor: Size, time: Ticks) -> Bool {
  @motors[motor] is some(track) and track.restarts_after(time)
}

pub Player is Robot {
  fn has_reading(edit self, sensor: Device, time: Ticks) -> Bool {
    claim result == not @sensors[sensor.index].misses(time)

    not @sensors[sensor.index].misses(time)
  }

  fn sample(edit self, sensor: Device, time: Ticks, edit values: [Int]) {
    claim @sensors[sensor.index].readings.has(time, values)

    values.copy_from(@sensors[sensor.index].readings.at(time))
  }

  fn drive(edit self, motor: Device, time: Ticks, values: [Int]) {
    claim @compared_count == old @compared_count + Int(@motors[motor.index] is not none)

    track = @motors[motor.index] else return
    @compared_count += 1
    recorded = track.updates.at(time)
    if values == recorded { return }
    @difference_count += 1

    // The motors of one instant aren't driven in the order that they were declared.
    if @first is some(first) and (first.time, first.motor) < (time, motor.index) { return }
    position = values.common_prefix(recorded).size
    @first = Mismatch {
      time,
      motor: motor.index,
      position,
      recorded: recorded[position],
      replayed: values[position],
    }
  }
}

internal fn Player.first_difference(self) -> Difference? {
  Mismatch { time, motor, position, recorded, replayed } = try @first
  track = @motors[motor] else panic("only a recorded motor is compared")
  Difference { time, motor: track.updates.name, position, recorded, replayed }
}
