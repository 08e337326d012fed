# Reviews

## 2027-01-07, at 8d9928b
**No bug found.**

### What I tried
- 10,000 random designs against a new model, written in Python from the documents. They had loops,
  memories, empty channels, tied and extreme priorities, late jobs, age limits, and restarts between
  split calls. Commands, stops, ages, reports, late jobs and slot counts all agreed. So did a replay of
  each from its text, with the same design and with a changed, reordered one. About 40% used `run` with
  a stalling clock, and there the model was told which jobs were late.
- Periods and offsets up to 2^61, run to the end of time, recorded and replayed.
- 100,000 sensors, tasks and motors, with one task that reads them all: 3.5 s to set up, run and replay.
- An hour of a 360-value lidar: 160 MB of text, and under 1 s to record, write, read and replay.
- Names that are empty, hold a NUL or are a recording's own text. Text with added white space, a
  byte-order mark, a repeated field, a million brackets, or two recordings in it.
- A computation that uses a port or resizes an output, and a robot or a callback that fails. The
  compiler refuses each.

### For the owner to decide
Each of these follows the documents, but could hurt a user. Unless it says otherwise, a sensor, a task
that copies its reading and a motor each have period 10, and the motor's age limit is 20.

1. **A fresh route hides a dead one from the age limit.** Add a task "map" that reads the sensor. The
   first task reads both, and commands what the map says. With every map job late from the third on,
   the motor is still driven on the reading from instant 10 at instant 10,000, and isn't stopped. The
   limit judges the newest sample, as the ticket asks, while `oldest_sample` says 9,990. Should a motor
   be able to limit each route?
2. **A stall in real time sends a stale command before the stop.** If the clock jumps from 20 to 1,020,
   the motor gets nothing meanwhile. It then gets the update for 30, whose reading is by now 1,010 ticks
   old, and only then its safe values. The stop is reported at 40. Should the limit count the lag too?
3. **A replay that compares nothing reports no differences.** Record until 61 with the jobs released at
   20 and 30 late, so that the motor gets 0, 0, 10, 10, -1, -1, -1. Rename the task and the motor, and
   replay. It gets 0, 0, 10, 20, 30, 40, 50, and `difference_count()` is 0, since both count as new.
   Should a replay say which parts it didn't match?
4. **A step declared as long as a device's period is accepted, and never starts on a real clock.** With
   all periods and `longest_step` at 1,000, and a clock that gains a tick at each reading, all 10 jobs
   were late. On a clock that stands still between waits, none was. Should it be refused?
5. **A recording that's too large for the machine ends the program.** With periods of 1,000,
   `record(1 << 50)` ran out of memory, with no error to catch. Slots have `slots_needed` to ask first,
   but a recording has no such call.
6. **A recording with a changed digit is accepted.** With the reading 10 edited to 11, the text reads
   back as a recording. A replay would show such damage as a difference in the controller.

## 2027-01-07, at 122a77e
**No bug found in the program, but one line of NOTES.md is wrong.**

### What I tried
- The scheduling in `run`, since the last review's model was told which jobs were late. 25,000 random
  designs ran against a new model that works that out, with declared steps, overruns, slow robot calls,
  waits that end early or late, split calls and restarts. About 15,000 held a step back. Every wait,
  command, stop, task report and lag agreed, and so did a replay of each.
- The 5,000 of those that had no age limit, on the package as it was before the ticket (ee979b1).
  The results and the recordings' texts were the same, byte for byte.
- Ten seconds on the real clock, recorded and replayed. A 4.5 GB recording of a camera, saved by one
  process and replayed by another, which took 5 s.
- 682,200 late jobs with tied deadlines, at three scales of time. They were all listed, in order.
- A kernel copied in the middle of a job into 16 tasks. Each copy gave what a fresh run does.
- A computation bound to a table of 5 million values, which ran as fast as with one value.
- A ring of 3,000 tasks in which every sensor reaches every motor: 2 s to set up, and 50 ms a round.
- Decoding a recording inside my own JSON, to get around `from_text`. The compiler refuses that.

### The wrong line
NOTES.md says that a late job "can't delay its task's next job". That holds in a simulation, but not
in `run`. Take a task of period 10 with one undeclared step of 9 ticks, and let the job released at 20
take 15. `simulate` has 1 late job, and `run` has 5, which stops a motor whose limit is 20. If the usual
step is 10 ticks, every later job is late (97 of 99). With steps of 9 that are declared, 2 are late.
The ticket's case 7 asks for such a delay, so I take the program to be right.

### For the owner to decide
These are beside the six above, and use the same design. Each follows the documents.

7. **A panic leaves the motors on their last command, and loses the recording.** With a computation
   that divides by zero at instant 50, the motor's last command was 100, and it never got its safe
   values. The program ended before it could save the recording, so the run that most needs a replay
   has none. Running slices on copies in `tasks.isolated` kept the earlier slices, but not the reading
   that caused the panic. Should a panic stop the motors and keep what was recorded?
8. **A dead sensor never trips the age limit.** `sample` has no way to say that there's no reading.
   With a robot that fills in nothing from instant 30 on, the task got zeros, their age stayed at 10,
   and the motor was still driven at 10,000. Should a sample be able to fail, and leave the old one aging?
9. **Nor does a dead task that reads no sensor.** Add a planner with no inputs, whose goal the first
   task follows. With 998 of its 1,000 jobs late, the motor still followed the goal published at 20,
   and no age showed it. Should the limit cover such a task's output?
10. **A step that fits no gap can starve a whole design that simulates well.** Give the motor an offset
    of 5 and no limit, and add a task of period 100 and higher priority that declares a step of 6. It's
    accepted, and `simulate` has no late job. In `run` the processor only waits: all 110 jobs were late,
    and the motor never got a computed command. Should it be refused?
11. **Saving a recording during a run can stop the motors.** Each save copies and writes everything
    from instant 0, and nothing runs meanwhile. With 20,000 values every 5 ms on the real clock, and a
    save each second, 230 of 1,999 jobs were late, and the motor stopped just after the first save. With
    one save at the end, none was late. Should there be a way to take only what's new?
12. **A replay with a tighter limit ignores the restarts that the run didn't need.** Record with a limit
    of 1,000, the jobs released at 20 and 30 late, and a restart at 51. Replayed with a limit of 20, the
    motor stays stopped from 40 on, where a run with that limit gets 50, 60, 70 after the restart. NOTES.md
    says so, but README.md's "It's restarted wherever the recorded motor was" doesn't warn of it.
    Should every restart be recorded?
