# letkernel
letkernel is a Stet package for robot experiments that have to repeat, even when their code takes varying
time. You declare periodic tasks, their integer computations and the channels between them, and it runs
them preemptively on one processor, in a simulation or in real time.

It uses *logical execution time*. Each period releases one *job* of a task. The job reads its inputs at
its release, and its outputs are published at its deadline, however soon it finished. So as long as no
job is late, the same sensor readings give the same motor commands, whatever the execution times. A late
job is dropped and publishes nothing.

The kernel also reports how old the sensor data is at each motor, and can stop a motor when its data goes
stale or a task behind it stays late. You can record a run, and replay it later with the same code or a
changed controller. Nothing has been tried on hardware yet.

## A first program
In an empty folder, run `stet new . tool empty` and then `stet add DIR lab/letkernel`, where DIR is this
package's folder. Save this program as src/main.stet, and run it with `stet run src/main.stet`. It
simulates a sensor, a controller and a motor for 40 ticks, and prints the lines below it.

```stet
import lab/letkernel { Channel, Design, Device, Job, Kernel, Motor, Outputs, Robot, Sensor, Task, Ticks }

fn control(job: Job, edit outputs: Outputs) { outputs.at(0)[0] = 100 - job.input(0)[0] }

data Bench {}

Bench is Robot {
  fn sample(edit self, _sensor: Device, time: Ticks, edit values: [Int]) { values[0] = time }

  fn drive(edit self, motor: Device, time: Ticks, values: [Int]) {
    Console.print("{time}: {motor.name} = {values[0]}")
  }
}

fn main() {
  design = Design {
    channels: [Channel { name: "speed" }, Channel { name: "power" }],
    sensors: [Sensor { name: "encoder", writes: "speed", period: 5 }],
    tasks: [Task { name: "control", period: 10, reads: ["speed"], writes: ["power"], compute: control }],
    motors: [Motor { name: "wheel", reads: "power", period: 10 }],
  }

  // Each job takes 3 ticks, except the second, which misses its deadline.
  var kernel = Kernel.new(design), bench = Bench {}
  kernel.simulate(edit bench, 40, work => if work.job == 1 { 12 } else { 3 })

  for task in kernel.task_reports() { Console.print("{task.name}: {task.late} late") }
  for age in kernel.data_ages() {
    range = age.newest_sample else continue
    Console.print("{age.sensor} data at {age.motor}: {range.least} to {range.most} ticks old")
  }
}
```
```text
0: wheel = 0
10: wheel = 100
20: wheel = 100
30: wheel = 80
control: 1 late
encoder data at wheel: 10 to 20 ticks old
```

demo/main.stet is a larger example: a rover with a lidar, run with several sets of execution times and
then against the real clock. Build and run it with `stet build demo/main.stet -o tmp/demo && tmp/demo`.

## Declaring a system
Time is in ticks of a length that you choose, from 0 to 2^61. Anything periodic can have an `offset`.

- A **channel** is an array of `Int`s with one writer. `initial` gives its size and its first value.
- A **task** has a `deadline` of at most its period, which is the default. The highest `priority` runs
  first, then the earliest deadline, and then the task that was declared first. So with no priorities
  you get earliest-deadline-first scheduling.
- Its **computation** is a named function, with any settings bound as in `pid(_, _, gains)`. The
  compiler refuses one that uses a clock or any other port. `job.input(i)` and `outputs.at(i)` are arrays
  of `Int`s, in the order of `reads` and `writes`. Outputs start at zero in each job.
- To **remember** something, such as an integral, a task reads a channel that it writes. See Ages for
  declaring how much it `remembers`.
- A long task can have several **steps**. It's then called once for each, with `job.step`. To run in
  real time, declare its `longest_step` too.
- Your **`Robot`** fills in each sensor's readings and is given each motor's commands.
- If a sensor can fail, give your robot `fn has_reading(edit self, sensor: Device, time: Ticks) -> Bool`,
  which is asked just before each `sample`. If it's false, the sample is **missed**: `sample` isn't
  called, and the channel keeps its value, which goes on aging. **Whatever `sample` leaves counts as a
  fresh reading,** zeros included, so do a read that can fail in `has_reading`, and keep it for `sample`.

| Call | What it does |
|-|-|
| `design.slots_needed()` | Returns each channel's number of buffer slots, without allocating them. |
| `Kernel.new(design)` | Checks the design and allocates the slots. Both calls fail with a `DesignError`. |
| `kernel.simulate(edit robot, until, duration)` | Runs in simulated time, with the execution times that `duration` gives for each step. A job can be preempted at any tick. |
| `kernel.run(edit robot, until, edit clock)` | Runs in real time, by your `TimeSource`. A job can be preempted between its steps. |
| `kernel.task_reports()` | Returns each task's jobs on time and late, its first miss, its worst response time and its overruns. |
| `kernel.data_ages()` | Returns the latest, least and greatest age of each sensor's data at each motor that it reaches. |
| `kernel.motor_stop(name)`, `kernel.restart(name)` | Say when and why a motor stopped, and restart it. Both fail with a `MotorError` for an unknown name. |

Either way of running can be called again with a later `until`. At one instant, tasks publish, then
sensors sample, then motors are driven, and then jobs are released.

**A panic leaves the motors on their last command, and loses a recording that wasn't saved.** A
computation panics if it overflows, for example. The kernel itself panics if the clock goes backward,
within a run or between two, or if the clock or `until` is behind `kernel.now`.

## Steps in real time
`run` has no interrupts, so a step that's under way delays a sample or a motor update until it ends.
A live sensor then gives a later reading, and the commands can change though no job is late. To prevent
that, **declare the longest step of every task,** in ticks:

```stet
Task { name: "map", period: 100, steps: 10, longest_step: 4, compute: draw_map }
```
- `run` starts such a step only if it would end by the next sample or motor update of any device, even
  one past `until`. Releases and deadlines hold no step back, and a task that declares none never waits.
- If the most urgent job's step doesn't fit, the processor waits for the next event and then chooses
  afresh. No less urgent job runs instead. A job that finds no room in time is late like any other.
- Take the sensors and motors that share one period, once all have started. A design is refused if a
  step is longer than the longest gap between their instants, so split long work into more `steps`. A
  device that's alone in its period leaves that whole period.
- **A step that's declared as long as a whole gap never starts on a clock that moves as it's read,** as
  a real one does, though the design is accepted. Declare less than the gap.
- **Devices of different periods can together still leave a step no room,** and that isn't refused. In
  `run` each of that task's jobs is then late, and keeps less urgent ones waiting.
- A step that takes longer than declared, from the clock's reading before it to the one after, is an
  *overrun*. The task's report counts it at once. An overrun alone doesn't make a job late.
- `simulate` can preempt at any tick, so it holds nothing back and counts no overruns. A job that's on
  time there may be late in `run`.

**An overrun, a slow robot call or a wait that ends late can still delay a sample.** So can the kernel's
own work on the events that fell within a step, so declare a little more than you measure. Before you
compare two runs, check `kernel.worst_device_lag`, the longest delay of a sample or a motor update.
`kernel.worst_lag` also counts delayed releases and deadlines, which change no reading. If your hardware
keeps its readings with their times, have `sample` return the one for the `time` that it's given.

## Slots
Each channel is a ring. A reader holds the latest slot from its release to its deadline, the writer
works in the next one, and publishing moves an index, so no value is copied. A ring has one slot more
than the most writes that can overlap one read, and at least two if a task writes it. A fast writer
with a slow reader therefore takes many slots, which a shorter deadline for the reader reduces.
`Kernel.new` refuses a ring that no machine could hold. One that's only too large for yours ends the
program, so look at `slots_needed` first if a reader is thousands of times slower than its input.

## Ages
An age runs from a sample's declared instant to a motor update's. Where data takes several routes,
`newest_sample` and `oldest_sample` give both ends. With no late jobs the ages don't depend on execution
times, so a simulation with durations of 0 predicts them.
- Each of a task's outputs is taken to depend on all of its inputs.
- A task that reads a channel which it writes can declare how many earlier jobs it `remembers`, from 0
  to 1,000. A filter over its last five inputs says `remembers: 4`. The oldest sample behind its outputs
  then covers what this job and that many earlier on-time jobs read from other writers. A late job adds
  nothing, and pushes nothing out. **The kernel can't check the number,** and one that's too small gives
  an age that's too young. On other tasks, a valid number has no effect.
- With nothing declared, such a task is taken to remember all of its on-time jobs, as an integral does,
  so the oldest sample behind it keeps aging. So does one in a loop through other tasks.
- In real time, the delays that `worst_device_lag` measures aren't counted.

## Stopping a motor on stale data
Give a motor an `age_limit`, with as many safe values as its channel has. Some sensor has to reach it.

```stet
import lab/letkernel { AgeLimit, Channel, Design, Device, Job, Kernel, Motor, Outputs, Robot, Sensor, Task, Ticks }

fn steer(job: Job, edit outputs: Outputs) { outputs.at(0)[0] = job.input(0)[0] + 100 }

data Bench { commands: List<Int> = [] }

Bench is Robot {
  fn sample(edit self, _sensor: Device, time: Ticks, edit values: [Int]) { values[0] = time }
  fn drive(edit self, _motor: Device, _time: Ticks, values: [Int]) { @commands.push(values[0]) }
}

fn main() {
  age_limit = AgeLimit { ticks: 20, safe_values: [-1] }
  design = Design {
    channels: [Channel { name: "speed" }, Channel { name: "power" }],
    sensors: [Sensor { name: "encoder", writes: "speed", period: 10 }],
    tasks: [Task { name: "steer", period: 10, reads: ["speed"], writes: ["power"], compute: steer }],
    motors: [Motor { name: "wheel", reads: "power", period: 10, age_limit }],
  }

  // Two jobs in a row are late.
  var kernel = Kernel.new(design), bench = Bench {}
  kernel.simulate(edit bench, 51, work => if work.job is 2 | 3 { 12 } else { 1 })
  if kernel.motor_stop("wheel") is some(stop) {
    Console.print("stopped at {stop.time}, for {stop.cause}")
    kernel.restart("wheel")
  }

  kernel.simulate(edit bench, 71, _ => 1)
  Console.print("{bench.commands}")
}
```
```text
stopped at 40, for the sensor encoder
[0, 100, 110, 110, -1, -1, 150, 160]
```
- Each update judges the `newest_sample` age of every sensor that can reach the motor. Data that hasn't
  arrived counts as sampled at instant 0, so leave room for offsets and for the first jobs.
- If any is over the limit, the motor gets its safe values from that update on, **even once the data is
  fresh.** The stop names the sensor with the greatest age, and the first declared among equals.
- A task is **overdue** from a deadline that it misses until it next publishes, and further misses don't
  restart the count. The motor also stops at an update where any task that can reach it has been overdue
  for longer than the limit. Unless a sensor's age is over the limit too, the stop names the task that
  has been overdue longest, and the first declared among equals.
- **Data on one route can still be older than the limit,** while another route from its sensor is fresh,
  or if it comes from no sensor. The count starts only at a missed deadline, so with periods of 10 and a
  limit of 20, a dead planner's last reading can still drive the motor when it's 40 ticks old. A task
  that's slow but on time is never overdue. `oldest_sample` shows such a sensor's data, but stops nothing.
- A stop's `cause` is `:sensor(name)` or `:task(name)`. The stop keeps its instant and cause until a restart.
- After a restart, the next update is judged afresh. Restarting a motor that isn't stopped does nothing.
- A stop changes no channel, job or other motor, and `data_ages` still describes the channel's value.
- **A task with memory goes on adding up while its motor is stopped,** so the first command after a
  restart can be very large.
- **This isn't a watchdog.** Ages go by declared instants, so in real time a stop waits for the step
  that's under way, and the updates that the step delayed are judged as if they were on time.

## Recording and replaying
This records a run with a late job, keeps it in a file, and replays it with two controllers. On a
robot, the first half would call `kernel.run`, and the second would be another program.
`stet needs src/main.stet --fix` adds the file to what your project may use.

```stet
import io
import lab/letkernel {
  Channel, Design, Device, Job, Kernel, Motor, Outputs, Recording, Replay, Robot, Sensor, Task, Ticks,
}

fn add_up(job: Job, edit outputs: Outputs, gain: Int) {
  outputs.at(0)[0] = gain * job.input(0)[0] + job.input(1)[0]
}

fn design_with(gain: Int) -> Design {
  Design {
    channels: [Channel { name: "speed" }, Channel { name: "total" }],
    sensors: [Sensor { name: "encoder", writes: "speed", period: 10 }],
    tasks: [
      Task { name: "sum", period: 10, reads: ["speed", "total"], writes: ["total"], compute: add_up(_, _, gain) },
    ],
    motors: [Motor { name: "wheel", reads: "total", period: 10 }],
  }
}

data Bench {}

Bench is Robot {
  fn sample(edit self, _sensor: Device, time: Ticks, edit values: [Int]) { values[0] = time }
  fn drive(edit self, _motor: Device, _time: Ticks, _values: [Int]) {}
}

fn main() {
  // On the robot.
  var kernel = Kernel.new(design_with(gain: 1)), bench = Bench {}
  kernel.record(limit: 100)
  kernel.simulate(edit bench, 51, work => if work.job == 2 { 12 } else { 1 })
  io.save("run.json", kernel.recording().to_text())

  // At your desk.
  recording = Recording.from_text(io.read("run.json"))
  for late in recording.late_jobs() {
    Console.print("job {late.job} of {late.task} missed its deadline at {late.deadline}")
  }

  for gain in [1, 2] {
    var replay = Replay.new(design_with(gain), recording), commands = List<Int>()
    for part in replay.new_parts() { Console.print("{part} is new") }
    for part in replay.ignored_parts() { Console.print("{part} is ignored") }

    replay.run(recording.end, (_motor, _time, values) => commands.push(values[0]))
    Console.print("gain {gain}: {commands}, {replay.compared_count()} compared, {replay.difference_count()} differ")
    first = replay.first_difference() else continue
    Console.print("at {first.time}, {first.motor}[{first.position}] was {first.recorded} and is {first.replayed}")
  }
}
```
```text
job 2 of sum missed its deadline at 30
gain 1: [0, 0, 10, 10, 40, 80], 6 compared, 0 differ
gain 2: [0, 0, 20, 20, 80, 160], 6 compared, 4 differ
at 20, wheel[0] was 10 and is 20
```

| Call | What it does |
|-|-|
| `kernel.record(limit)` | Sets aside the room for every sample, motor update, restart and job's outcome before `limit`. Call it once, at instant 0. At the limit the recording stops, and the run goes on. |
| `kernel.recording()` | Returns a copy of the recording so far. Its `end` is `kernel.now` or the limit, whichever is earlier. |
| `recording.late_jobs()` | Returns each late job's task, number and deadline, in order of deadline and then of declaration. |
| `recording.to_text()`, `Recording.from_text(text)` | Turn it into JSON and back. Text that's cut short, or isn't a recording, is refused. |
| `Replay.new(design, recording)` | Checks the design, and matches it with the recording. |
| `replay.run(until, on_update)` | Replays from `replay.now()` up to `until`, which can't be earlier than that or past the recording's end, and hands you each motor update. |
| `replay.task_reports()`, `replay.data_ages()` | Return what a kernel's do, with no response times or overruns. |
| `replay.new_parts()` | Returns the tasks and then the motors that it treats as new, in the design's order. Each is a `Part`, such as `:task(name)`. |
| `replay.ignored_parts()` | Returns the recorded sensors, tasks and then motors that it ignores, in the recording's order. |
| `replay.compared_count()` | Returns how many motor updates it has compared so far. |
| `replay.difference_count()`, `replay.first_difference()` | Return how many motor updates differ from the recorded ones so far, and the first. At one instant, that's the motor that the replay's design declares first. |

Each refusal is a `RecordingError` or a `ReplayError` that you can catch, and changes nothing.
`Replay.new` can also fail with a `DesignError`.

**Each save of a recording copies everything from instant 0.** During a run in real time, that can make
jobs late and stop a motor, so save once the run is over.

A replay needs no clock and no robot. Each sample gives its recorded reading, or is missed if it was,
and a job is late exactly if it was in the recording. A late job isn't computed, and nor is one whose
deadline is at or after the recording's end. **The readings and the late jobs don't respond to a changed
controller,** so from the first difference on, a replay shows what your code would command, and not
what the robot would do.

Sensors, tasks and motors are matched with the recorded ones by name, in any order:
- A match needs the same period and offset, a task the same deadline, and a sensor or a motor the same
  number of values. Otherwise the replay is refused, naming it. Anything else may differ.
- A new task is always on time. A new motor isn't compared, so add one to watch an inner channel.
- A new sensor is refused, and what the design no longer has is ignored.
- So a renamed part is both new and ignored. **Look at those lists and the number compared** before you
  take 0 differences for an all-clear.
- A motor stops by the replay's own age limit, so you can try one on any recording. It's restarted
  wherever the recorded motor was, and its safe values are compared like any others. Overdue tasks are
  judged too, so a recording from before the kernel did that can replay with a stop that its run lacked.
- **A restart that the run didn't need isn't there in a replay with a tighter limit,** since restarting a
  motor that isn't stopped records nothing. In that replay the motor stays stopped.

**A recording takes 8 bytes for each value of each sample and motor update, and 1 byte for each job,**
beside its names. Each sample takes 1 byte more, in case it's missed, and so does each update of a motor
with an age limit, for a restart. For an hour of the demo's rover that's 267 MB, of which the lidar's 360
values every 40 ms take 259 MB. `record` takes all of that for the whole limit at once. It refuses a
recording that no machine could hold, and one that's only too large for yours ends the program. Each
recording that you take is a copy of the part that's filled, and each `Replay` has a copy of what it
matched. The text takes a byte more than each value's sign and digits, and 5 or 6 bytes for each of
those single bytes. It has the samples' bytes only for a sensor that missed some.

## What's proved, and what's only tested
The table has a row for each rule that must always hold, numbered as in NOTES.md. What's proved holds for
every design that `Kernel.new` accepts, in both ways of running, however long a run is and whichever jobs
are late. A rule that's only tested can still have a piece that's proved.

| Rule | Status | What's proved | What's only tested |
|-|-|-|-|
| 1. If no job is late, execution times change no command. | **Only tested** | `run` starts a declared step only if, by the clock's latest reading, it would end by the next sample or motor update. | The rule itself is tested, since no proof compares two runs. |
| 2. A job sees its inputs as of its release, and publishes at its deadline. | **Proved** | Each step sees what its inputs held at the release, and only a job's deadline or a sample changes a channel. | |
| 3. A late job or a missed sample leaves the last value. | **Mostly proved** | Neither changes any channel, and a missed sample changes no sample time. A job publishes all of its outputs just if it was marked as finished by its deadline. | A job is marked after its last step and no sooner, and a late one makes no data count as younger. |
| 4. A slot is never rewritten while it's held. | **Proved** | The whole rule is proved. | |
| 5. No channel has a spare slot. | **Proved** | Above the minimum of two slots (one for a sensor), one fewer wouldn't do. | `design.slots_needed()` returns those same numbers. |
| 6. The most urgent job has the processor. | **Partly proved** | Each step that's computed belongs to the most urgent job that's waiting, and `run` reads the clock between any two steps. | `run` acts on a release as soon as it sees that it's due, and starts a step as soon as it fits. A simulation counts its steps' ticks correctly. |
| 7. The reported ages are true. | **Only tested** | The earliest sample time among a task's remembered jobs is picked correctly. | The ages themselves are tested. |
| 8. Stale data or an overdue task stops a motor until a restart. | **Partly proved** | A motor gets its safe values just if it was stopped, an age is over its limit, or a task that was found to reach it has been overdue for longer than that. Tasks count as overdue at just the right times, and only a restart ends a stop. | The ages are right, the sensors and tasks that reach a motor are found, and `replay.run` hands you the safe values. |
| 9. A stop affects nothing else. | **Mostly proved** | It changes no channel, job or other motor, and a motor with no limit never stops. | It changes no age. |
| 10. A replay gives the motors what the run did. | **Only tested** | Each reading, missed sample, update and job's outcome is recorded as it happens, and `kernel.recording()` copies what's there. A replay has just the recorded readings, missed samples and late jobs. | The rule itself is tested, with the same reports and ages. Restarts are recorded and replayed, and nothing overwrites an entry. |
| 11. Recording changes nothing in a simulation. | **Only tested** | | The whole rule is tested. |
| 12. A recording's text has the earliest layout that can hold it, and can be read. | **Only tested** | A text is never read back as a different recording. | The layout is the earliest, and the right texts are accepted. |
| 13. A run or a replay allocates nothing. | **Checked by the compiler** | The compiler checks the rule, which holds if your own code allocates nothing. No claim covers the whole of a `restart`, which allocates only the error for an unknown name. | Large channels are quick to read. |

**These are proved too:**
- Each deadline, sample, motor update and release happens once, in order and with its declared time. When
  a run returns, none before `until` is left. `run` never asks to wait past the next one, and a job's
  finishing time is a reading of the clock that was taken after its latest step.
- Each channel has one writer, and no step changes another job's outputs.
- A sample asks the robot once whether it has a reading, and if so for that reading. An update gives the
  robot one command, which is the channel's latest value unless the motor is stopped.
- A stop has the instant of its update, and is for the greatest age or else the longest overdue task, the
  first among equals. A restart changes no other motor, and nothing at all if it isn't needed.
- A replay computes no late job, and none whose deadline is at or after the recording's end.
- A part is matched only with a recorded one that has its name, times and size. It's listed as new or
  ignored just if only the design or only the recording has it.
- `replay.run` is refused just if `until` is past the recording's end or before `replay.now()`. That
  refusal changes nothing, and nor does one by `record`.

**These are only tested too:**
- The tests check which designs, changed designs and sizes of recording are accepted, and that
  `Replay.new` applies the matching to your own design.
- They check that a job's outputs start at zero, that no run acts on an instant early or goes past
  `until`, and that the robot is told the right names and gets no other calls.
- They check what the kernel and a replay report: the task reports, the lags, the cause that `motor_stop`
  names, the late jobs, the differences, the number compared and the order of the lists of parts.

The proofs say nothing of a run that panics or never returns. They're checked with the robots, clocks and
computations in this package, and not again with yours. The claims about the clock and the robot use ones
that can give any readings (src/clock_proofs.stet and src/robot_proofs.stet).

The tests run examples, and compare random designs with a plain model that copies every value and moves
one tick at a time. They use clocks that stall and wake early or late, and live sensors. The ages and the
age limits are also compared with the data itself, in designs whose values carry their samples' times.
test/importer.sh runs the three programs above from a new project. To check everything, run
`stet prove --thorough` and then `stet test --thorough --scripts`.

## Speed
test/load.stet times the kernel's own work. On one core of our test machine a simulated job cost
about 75 ns with 40 tasks, 90 ns with 1,000, and 260 ns with 100,000. Clearing a job's outputs adds to
that, in proportion to their size. So does following the ages, since each job and each motor update
takes time for every sensor that can reach it. With 2,000 sensors, 20 tasks and 50 motors that was
about 1 ms a round, so declare an array of cells that are read together as one sensor.

A declared memory takes 32 bytes for each remembered job and each sensor that can reach the task. With
1,000 tasks that each declare their steps and remember 1,000 jobs of one sensor, a job cost about 250 ns
in `run`. If those 20 tasks each remember 1,000 jobs of all 2,000 sensors, it's 1.3 GB and 9 ms a round.

Recording adds a copy of each reading and motor update. With 40 tasks, a recorded job cost about 80 ns,
and so did a replayed one.

An age limit adds another look at each of its motor's sensors, and while any task is overdue, at each
task that can reach it. With 100,000 tasks behind each of 1,000 motors, that took a round from 16 ms to
94 ms. The list of those tasks takes 4 bytes for each, and motors whose channels have one writer share
it. `motor_stop` and `restart` search the motors' names in order, which took about 4 µs with 10,000 motors.
