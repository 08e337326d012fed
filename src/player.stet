// Stands in for the robot and the processor in a replay. It has the recorded tracks that match a
// design, in that design's order.
import ./exchange { Device, Robot }
import ./recording { DeviceTrack, Recording, TaskTrack }
import ./timing { Ticks }

// A case with a text holds the name that's at fault.
pub type ReplayError =
  | new_sensor(Text)
  | changed_sensor(Text)
  | changed_task(Text)
  | past_end
  | already_replayed

ReplayError is Shown {
  fn text(self) -> Text {
    match self {
      :new_sensor(name) => "the sensor {name} isn't in the recording"
      :changed_sensor(name) =>
        "the sensor {name} was recorded with another period, offset or number of values"
      :changed_task(name) => "the task {name} was recorded with another period, offset or deadline"
      :past_end => "a replay can't go past its recording's end"
      :already_replayed => "a replay can't go back to an earlier instant"
    }
  }
}

internal type Player {
  internal readonly end: Ticks,
  sensors: List<DeviceTrack>,
  // A task that's new has no track.
  tasks: List<TaskTrack?>,
}

// `wanted` is an empty recording of the design to replay.
internal fn Player.new(wanted: Recording, recording: Recording) -> Player fails ReplayError {
  sensors = positions(recording.sensors.map(track => track.name))
  tasks = positions(recording.tasks.map(track => track.name))
  Player {
    end: recording.end,
    sensors: wanted.sensors.map(sensor => {
      position = sensors.get(sensor.name) else fail ReplayError.new_sensor(sensor.name)
      track = recording.sensors[position]
      if not track.matches(sensor) { fail ReplayError.changed_sensor(sensor.name) }
      track
    }),
    tasks: wanted.tasks.map(task => {
      track = recording.tasks[try tasks.get(task.name)]
      if not track.matches(task) { fail ReplayError.changed_task(task.name) }
      track
    }),
  }
}

fn positions(names: [Text]) -> Map<Text, Size> {
  var found = Map<Text, Size>()
  for position, name in names { found[name] = position }
  found
}

// Whether to compute a job. The recording can't say what became of one whose deadline is at or
// after its end, and no motor would see that job's outputs.
internal fn Player.computes(self, task: Size, job: Int, deadline: Int) -> Bool {
  if deadline >= @end { return false }
  track = @tasks[task] else return true
  track.on_time[job]
}

pub Player is Robot {
  fn sample(edit self, sensor: Device, time: Ticks, edit values: [Int]) {
    values.copy_from(@sensors[sensor.index].at(time))
  }

  fn drive(edit self, _motor: Device, _time: Ticks, _values: [Int]) {}
}
