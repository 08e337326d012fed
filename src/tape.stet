// The room that's set aside for a recording, which a run fills in as it goes.
import ./design { Design, Motor, Sensor, Wiring }
import ./timing { Ticks }
import ./track { MotorTrack, SensorTrack, Series, TaskTrack }

// It has a track for each part of the design, in the same order.
internal type Tape {
  // It has room for everything before this instant, and an entry means nothing until it's written.
  internal readonly limit: Ticks,
  internal readonly sensors: List<SensorTrack>,
  internal readonly tasks: List<TaskTrack>,
  internal readonly motors: List<MotorTrack>,
}
  claim every track in @sensors {
    track.readings.values.size == track.readings.values_before(@limit)
      and track.missed.size == track.readings.instants_before(@limit)
  }
  claim every track in @tasks { track.on_time.size == track.jobs_before(@limit) }
  claim every track in @motors {
    track.updates.values.size == track.updates.values_before(@limit)
      and if track.restarts is some(restarts) {
        restarts.size == track.updates.instants_before(@limit)
      }
  }

// Returns a tape with no room yet.
internal fn Tape.new(design: Design, wiring: Wiring) -> Tape {
  claim result.limit == 0 and result.describes(design, wiring)

  Tape {
    limit: 0,
    sensors: List.filled_by(design.sensors.size, i => {
      Sensor { name, period, offset, .. } = design.sensors[i]
      width = design.sensor_width(wiring, i)
      SensorTrack { readings: Series { name, period, offset, width, values: [] }, missed: [] }
    }),
    tasks: design.tasks.map(task => {
      deadline = task.deadline else task.period
      TaskTrack { name: task.name, period: task.period, offset: task.offset, deadline, on_time: [] }
    }),
    motors: List.filled_by(design.motors.size, i => {
      Motor { name, period, offset, age_limit, .. } = design.motors[i]
      width = design.motor_width(wiring, i)
      MotorTrack {
        updates: Series { name, period, offset, width, values: [] },
        restarts: age_limit.map(_ => List<Bool>()),
      }
    }),
  }
}

spec fn Tape.describes(self, design: Design, wiring: Wiring) -> Bool {
  @sensors.size == design.sensors.size
    and @tasks.size == design.tasks.size
    and @motors.size == design.motors.size
    and (every i, track in @sensors { track.describes(design, wiring, i) })
    and (every i, track in @tasks { track.describes(design.tasks[i]) })
    and every i, track in @motors {
      track.describes(design, wiring, i)
        and (track.restarts is none) == (design.motors[i].age_limit is none)
    }
}

// A value takes 8 bytes, and a job's outcome takes 1. So does each sample, which could be missed,
// and each update that could follow a restart.
internal fn Tape.bytes_needed(self, limit: Ticks) -> i128 {
  @sensors.sum(
    track => 8 * track.readings.values_before(limit) + track.readings.instants_before(limit)
  )
    + @tasks.sum(track => i128(track.jobs_before(limit)))
    + @motors.sum(track => {
      restart_bytes = if track.restarts is none { 0 } else { track.updates.instants_before(limit) }
      8 * track.updates.values_before(limit) + restart_bytes
    })
}

// Returns the same tracks with room for everything before `limit`. What the run always writes
// doesn't start as zeros, since those would get their memory a page at a time, during the run.
internal fn Tape.with_room(self, limit: Ticks) -> Tape {
  Tape {
    limit,
    sensors: @sensors.map(track => SensorTrack {
      readings: with_room(track.readings, limit),
      missed: List.filled(track.readings.instants_before(limit), true),
    }),
    tasks: @tasks.map(track => TaskTrack {
      ..track,
      on_time: List.filled(track.jobs_before(limit), true),
    }),
    motors: @motors.map(track => MotorTrack {
      updates: with_room(track.updates, limit),
      restarts: track.restarts.map(_ => List.filled(track.updates.instants_before(limit), false)),
    }),
  }
}

fn with_room(series: Series, limit: Ticks) -> Series {
  Series { ..series, values: List.filled(Int(series.values_before(limit)), -1) }
}

// Whether both have the same tracks and room, with the same entries before this instant.
internal spec fn Tape.agrees_with(self, other: Tape, time: Ticks) -> Bool {
  @limit == other.limit and @has_entries(other.sensors, other.tasks, other.motors, time)
}

// Whether these are its tracks, with the same entries before this instant.
internal spec fn Tape.has_entries(
  self,
  sensors: [SensorTrack],
  tasks: [TaskTrack],
  motors: [MotorTrack],
  time: Ticks,
) -> Bool {
  @sensors.size == sensors.size
    and @tasks.size == tasks.size
    and @motors.size == motors.size
    and (every i, track in @sensors { track.agrees_with(sensors[i], time) })
    and (every i, track in @tasks { track.agrees_with(tasks[i], time) })
    and every i, track in @motors { track.agrees_with(motors[i], time) }
}

internal fn Tape.keep_sample(edit self, sensor: Size, time: Ticks, values: [Int], is_missed: Bool) {
  claim @agrees_with(old self, time)
  claim sensor < @sensors.size and @sensors[sensor].readings.has(time, values)
  claim @sensors[sensor].misses(time) == is_missed

  edit track = @sensors[sensor]
  track.readings.keep(time, values)
  track.missed[track.readings.instants_before(time)] = is_missed
}

internal fn Tape.keep_outcome(edit self, task: Size, deadline: Ticks, is_on_time: Bool) {
  claim @agrees_with(old self, deadline)
  claim task < @tasks.size and @tasks[task].has(deadline, is_on_time)

  @tasks[task].keep(deadline, is_on_time)
}

internal fn Tape.keep_update(edit self, motor: Size, time: Ticks, values: [Int]) {
  claim @agrees_with(old self, time)
  claim motor < @motors.size and @motors[motor].updates.has(time, values)

  @motors[motor].updates.keep(time, values)
}

// Marks the motor's first update from this instant on, unless that's past the limit.
internal fn Tape.keep_restart(edit self, motor: Size, time: Ticks) {
  claim @agrees_with(old self, time)
  claim never allocates

  edit track = @motors[motor]
  update = track.updates.instants_before(time)
  edit restarts = track.restarts else panic("only a motor with an age limit can stop")
  if update < restarts.size { restarts[update] = true }
}
