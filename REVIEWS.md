# Reviews

## 2027-01-07, at 8d9928b
**No bug found.**

### What I tried
- 10,000 random designs against a new model, written in Python from the documents. They had loops,
  memories, empty channels, tied and extreme priorities, late jobs, age limits, and restarts between
  split calls. Commands, stops, ages, reports, late jobs and slot counts all agreed. So did a replay of
  each from its text, with the same design and with a changed, reordered one. About 40% used `run` with
  a stalling clock, and there the model was told which jobs were late.
- Periods and offsets up to 2^61, run to the end of time, recorded and replayed.
- 100,000 sensors, tasks and motors, with one task that reads them all: 3.5 s to set up, run and replay.
- An hour of a 360-value lidar: 160 MB of text, and under 1 s to record, write, read and replay.
- Names that are empty, hold a NUL or are a recording's own text. Text with added white space, a
  byte-order mark, a repeated field, a million brackets, or two recordings in it.
- A computation that uses a port or resizes an output, and a robot or a callback that fails. The
  compiler refuses each.

### For the owner to decide
Each of these follows the documents, but could hurt a user. Unless it says otherwise, a sensor, a task
that copies its reading and a motor each have period 10, and the motor's age limit is 20.

1. **A fresh route hides a dead one from the age limit.** Add a task "map" that reads the sensor. The
   first task reads both, and commands what the map says. With every map job late from the third on,
   the motor is still driven on the reading from instant 10 at instant 10,000, and isn't stopped. The
   limit judges the newest sample, as the ticket asks, while `oldest_sample` says 9,990. Should a motor
   be able to limit each route?
2. **A stall in real time sends a stale command before the stop.** If the clock jumps from 20 to 1,020,
   the motor gets nothing meanwhile. It then gets the update for 30, whose reading is by now 1,010 ticks
   old, and only then its safe values. The stop is reported at 40. Should the limit count the lag too?
3. **A replay that compares nothing reports no differences.** Record until 61 with the jobs released at
   20 and 30 late, so that the motor gets 0, 0, 10, 10, -1, -1, -1. Rename the task and the motor, and
   replay. It gets 0, 0, 10, 20, 30, 40, 50, and `difference_count()` is 0, since both count as new.
   Should a replay say which parts it didn't match?
4. **A step declared as long as a device's period is accepted, and never starts on a real clock.** With
   all periods and `longest_step` at 1,000, and a clock that gains a tick at each reading, all 10 jobs
   were late. On a clock that stands still between waits, none was. Should it be refused?
5. **A recording that's too large for the machine ends the program.** With periods of 1,000,
   `record(1 << 50)` ran out of memory, with no error to catch. Slots have `slots_needed` to ask first,
   but a recording has no such call.
6. **A recording with a changed digit is accepted.** With the reading 10 edited to 11, the text reads
   back as a recording. A replay would show such damage as a difference in the controller.
