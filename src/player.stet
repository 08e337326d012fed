// Stands in for the robot and the processor in a replay. It has the recorded tracks that match a
// design, in that design's order, and compares each motor update with the recorded one.
import ./exchange { Device, Robot }
import ./names { match_names }
import ./recording { DeviceTrack, Recording, TaskTrack }
import ./timing { Ticks }

// A case with a text holds the name that's at fault.
pub type ReplayError =
  | new_sensor(Text)
  | changed_sensor(Text)
  | changed_task(Text)
  | changed_motor(Text)
  | past_end
  | already_replayed

ReplayError is Shown {
  fn text(self) -> Text {
    match self {
      :new_sensor(name) => "the sensor {name} isn't in the recording"
      :changed_sensor(name) =>
        "the sensor {name} was recorded with another period, offset or number of values"
      :changed_task(name) => "the task {name} was recorded with another period, offset or deadline"
      :changed_motor(name) =>
        "the motor {name} was recorded with another period, offset or number of values"
      :past_end => "a replay can't go past its recording's end"
      :already_replayed => "a replay can't go back to an earlier instant"
    }
  }
}

// A sensor, a task or a motor, with its name.
pub type Part = sensor(Text) | task(Text) | motor(Text)

Part is Shown {
  fn text(self) -> Text {
    match self {
      :sensor(name) => "the sensor {name}"
      :task(name) => "the task {name}"
      :motor(name) => "the motor {name}"
    }
  }
}

// A motor update that isn't as it was recorded, and the first position at which it isn't.
pub data Difference { time: Ticks, motor: Text, position: Size, recorded: Int, replayed: Int }

// The same, with the motor's position in place of its name, which couldn't be kept without a copy.
data Mismatch { time: Ticks, motor: Size, position: Size, recorded: Int, replayed: Int }

internal type Player {
  internal readonly end: Ticks,
  sensors: List<DeviceTrack>,
  // A task or a motor that's new has no track.
  tasks: List<TaskTrack?>,
  motors: List<DeviceTrack?>,
  internal readonly new_parts: List<Part>,
  internal readonly ignored_parts: List<Part>,
  internal readonly compared_count: Int = 0,
  internal readonly difference_count: Int = 0,
  first: Mismatch? = none,
}

// `wanted` is an empty recording of the design to replay.
internal fn Player.new(wanted: Recording, recording: Recording) -> Player fails ReplayError {
  claim if succeeds {
    result.end == recording.end and result.follows(wanted, recording)
  }

  claim if succeeds { result.lists_unmatched(wanted, recording) }
  claim if succeeds {
    every part: Part {
      result.new_parts.has(part) == (has_part(wanted, part) and not has_part(recording, part))
        and result.ignored_parts.has(part)
          == (has_part(recording, part) and not has_part(wanted, part))
    }
  }

  sensors = match_names(wanted.sensors.map(one => one.name), recording.sensors.map(one => one.name))
  tasks = match_names(wanted.tasks.map(one => one.name), recording.tasks.map(one => one.name))
  motors = match_names(wanted.motors.map(one => one.name), recording.motors.map(one => one.name))
  Player {
    end: recording.end,
    sensors: List.filled_by(wanted.sensors.size, i => {
      sensor = wanted.sensors[i]
      track = recording.sensors[sensors.partners[i] else fail ReplayError.new_sensor(sensor.name)]
      if not track.matches(sensor) { fail ReplayError.changed_sensor(sensor.name) }
      track
    }),
    tasks: List.filled_by(wanted.tasks.size, i => {
      track = recording.tasks[try tasks.partners[i]]
      if not track.matches(wanted.tasks[i]) { fail ReplayError.changed_task(track.name) }
      track
    }),
    motors: List.filled_by(wanted.motors.size, i => {
      track = recording.motors[try motors.partners[i]]
      if not track.matches(wanted.motors[i]) { fail ReplayError.changed_motor(track.name) }
      track
    }),
    new_parts: parts_of([], tasks.only_wanted, motors.only_wanted),
    ignored_parts: parts_of(sensors.only_offered, tasks.only_offered, motors.only_offered),
  }
}

fn parts_of(sensors: [Text], tasks: [Text], motors: [Text]) -> List<Part> {
  claim every part: Part {
    result.has(part) == match part {
      :sensor(name) => sensors.has(name)
      :task(name) => tasks.has(name)
      :motor(name) => motors.has(name)
    }
  }

  sensors.map(name => Part.sensor(name))
    + tasks.map(name => Part.task(name))
    + motors.map(name => Part.motor(name))
}

spec fn has_part(recording: Recording, part: Part) -> Bool {
  match part {
    :sensor(name) => recording.sensors.any(track => track.name == name)
    :task(name) => recording.tasks.any(track => track.name == name)
    :motor(name) => recording.motors.any(track => track.name == name)
  }
}

// Whether each part has the recorded track with its name, times and size. Only a task or a motor
// can have none, and only if no recorded one has its name.
spec fn Player.follows(self, wanted: Recording, recording: Recording) -> Bool {
  @sensors.size == wanted.sensors.size
    and @tasks.size == wanted.tasks.size
    and @motors.size == wanted.motors.size
    and (every i, sensor in wanted.sensors {
      recording.sensors.has(@sensors[i])
        and DeviceTrack { ..sensor, values: @sensors[i].values, missed: @sensors[i].missed }
          == @sensors[i]
    })
    and (every i, task in wanted.tasks {
      if @tasks[i] is some(track) {
        recording.tasks.has(track) and TaskTrack { ..task, on_time: track.on_time } == track
      } else {
        recording.tasks.all(track => track.name != task.name)
      }
    })
    and every i, motor in wanted.motors {
      if @motors[i] is some(track) {
        recording.motors.has(track)
          and DeviceTrack { ..motor, values: track.values, restarts: track.restarts } == track
      } else {
        recording.motors.all(track => track.name != motor.name)
      }
    }
}

// Whether a part is listed as new just if it has no track, and a recorded one as ignored just if
// the design has none of its kind and name.
spec fn Player.lists_unmatched(self, wanted: Recording, recording: Recording) -> Bool {
  @tasks.size == wanted.tasks.size
    and @motors.size == wanted.motors.size
    and (every i, task in wanted.tasks { @new_parts.has(:task(task.name)) == (@tasks[i] is none) })
    and (every i, motor in wanted.motors {
      @new_parts.has(:motor(motor.name)) == (@motors[i] is none)
    })
    and (every track in recording.sensors {
      @ignored_parts.has(:sensor(track.name))
        == wanted.sensors.all(sensor => sensor.name != track.name)
    })
    and (every track in recording.tasks {
      @ignored_parts.has(:task(track.name)) == wanted.tasks.all(task => task.name != track.name)
    })
    and every track in recording.motors {
      @ignored_parts.has(:motor(track.name)) == wanted.motors.all(motor => motor.name != track.name)
    }
}

// Whether this deadline is before the end, and the task is new or was recorded as meeting it.
internal spec fn Player.has_on_time(self, task: Size, deadline: Int) -> Bool {
  0 <= deadline < @end
    and task < @tasks.size
    and if @tasks[task] is some(track) { track.has(deadline, true) }
}

// Whether to compute the job with this deadline. The recording can't say what became of one whose
// deadline is at or after its end, and no motor would see that job's outputs.
internal fn Player.computes(self, task: Size, deadline: Int) -> Bool {
  require deadline >= 0, task < @tasks.size
  claim result == @has_on_time(task, deadline)

  if deadline >= @end { return false }
  track = @tasks[task] else return true
  track.at(deadline)
}

// Whether to restart a motor between its update at this instant and its next.
internal fn Player.restarts_after(self, motor: Size, time: Ticks) -> Bool {
  @motors[motor] is some(track) and track.restarts_after(time)
}

pub Player is Robot {
  fn has_reading(edit self, sensor: Device, time: Ticks) -> Bool {
    claim result == not @sensors[sensor.index].misses(time)

    not @sensors[sensor.index].misses(time)
  }

  fn sample(edit self, sensor: Device, time: Ticks, edit values: [Int]) {
    claim @sensors[sensor.index].has(time, values)

    values.copy_from(@sensors[sensor.index].at(time))
  }

  fn drive(edit self, motor: Device, time: Ticks, values: [Int]) {
    claim @compared_count == old @compared_count + Int(@motors[motor.index] is not none)

    track = @motors[motor.index] else return
    @compared_count += 1
    recorded = track.at(time)
    if values == recorded { return }
    @difference_count += 1

    // The motors of one instant aren't driven in the order that they were declared.
    if @first is some(first) and (first.time, first.motor) < (time, motor.index) { return }
    position = values.common_prefix(recorded).size
    @first = Mismatch {
      time,
      motor: motor.index,
      position,
      recorded: recorded[position],
      replayed: values[position],
    }
  }
}

internal fn Player.first_difference(self) -> Difference? {
  Mismatch { time, motor, position, recorded, replayed } = try @first
  track = @motors[motor] else panic("only a recorded motor is compared")
  Difference { time, motor: track.name, position, recorded, replayed }
}
