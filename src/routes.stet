// Follows data along the channels, to find which sensors and tasks can reach which.
//
// A writer is a sensor or a task, and is known by its number.
import ./design { Wiring }

// The writers' numbers, as `Wiring.writers` has them: the sensors come first, and then the tasks.
internal type Numbering { sensor_count: Size }

internal fn Numbering.new(wiring: Wiring) -> Numbering {
  Numbering { sensor_count: wiring.sensors.size }
}

internal fn Numbering.of_sensor(self, sensor: Size) -> Size { sensor }

// Narrowing this to a Size would add a guard to each job.
internal fn Numbering.of_task(self, task: Size) -> Int { @sensor_count + task }

// Returns none if the writer is a sensor.
fn Numbering.task_with(self, writer: Size) -> Size? {
  if writer < @sensor_count { none } else { writer - @sensor_count }
}

// Returns the writer of the channel that a motor reads.
internal fn writer_for(wiring: Wiring, motor: Size) -> Size {
  wiring.writers[wiring.motors[motor].reads[0]]
}

// Returns the writers of the channels that a task reads, each once. The task may be one of them.
internal fn writers_read_by(wiring: Wiring, task: Size) -> List<Size> {
  Set.of(wiring.tasks[task].reads.map(channel => wiring.writers[channel])).keys()
}

// Returns whether any sensor can reach each writer.
internal fn reached_by_sensors(wiring: Wiring) -> List<Bool> {
  (numbering, readers) = (Numbering.new(wiring), readers_of_writers(wiring))
  var is_reached = List.filled(readers.size, false)
  sensors = List.filled_by(wiring.sensors.size, sensor => numbering.of_sensor(sensor))
  spread(sensors, readers, writer => not replace(edit is_reached[writer], true))
  is_reached
}

// Returns the sensors that can reach each writer, in ascending order.
internal fn sensors_reaching(wiring: Wiring) -> List<List<Size>> {
  (numbering, readers) = (Numbering.new(wiring), readers_of_writers(wiring))
  var upstream = List.filled(readers.size, List<Size>())
  for sensor in 0..wiring.sensors.size {
    spread(
      [numbering.of_sensor(sensor)],
      readers,
      writer => push_new(edit upstream[writer], sensor),
    )
  }

  upstream
}

// Returns the tasks that can reach this writer, including itself if it's a task.
internal fn tasks_reaching(wiring: Wiring, writer: Size) -> List<u32> {
  numbering = Numbering.new(wiring)
  var found = Set<u32>(), to_visit: List<Size> = [writer]
  while to_visit.pop() is some(next) {
    task = numbering.task_with(next) else continue
    if found.has(u32(task)) { continue }
    found.add(u32(task))
    for channel in wiring.tasks[task].reads { to_visit.push(wiring.writers[channel]) }
  }

  found.keys()
}

// Returns, for each writer, the writers that read any of its channels.
fn readers_of_writers(wiring: Wiring) -> List<List<Size>> {
  numbering = Numbering.new(wiring)
  var readers = List.filled(wiring.sensors.size + wiring.tasks.size, List<Size>())
  for task, node in wiring.tasks {
    for channel in node.reads {
      _ = push_new(edit readers[wiring.writers[channel]], numbering.of_task(task))
    }
  }

  readers
}

// Visits these writers and all that they can reach. `visit` returns false for one that it has
// already seen, which is what ends a loop of tasks.
fn spread(take to_visit: List<Size>, readers: [List<Size>], visit: fn(Size) -> Bool) {
  while to_visit.pop() is some(writer) {
    if visit(writer) { to_visit.extend(readers[writer]) }
  }
}

// Adds to a list that's built in ascending order. Returns false if the number is already there.
fn push_new(edit ascending: List<Size>, number: Size) -> Bool {
  if ascending.last() == number { return false }
  ascending.push(number)
  true
}
