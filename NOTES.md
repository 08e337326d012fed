# Notes

## Open questions about the spec
- **Should the slots have a memory budget?** They have none, so a design that needs more than this
  machine has ends the program in `Kernel.new`. A task with a period of an hour and no deadline takes
  290 MB to read six values at 1 kHz. With a budget, that would be a `DesignError`.
- **Which rotation scheme?** Each channel is a ring that moves on one slot at each publication, and
  "the fewest slots" is the fewest for such a ring. A scheme that searched for a free slot would need
  fewer where a fast writer feeds a slow reader, but its exact minimum has no simple formula.
- **Does a late job go on running?** No. It's dropped at its deadline, so it can't delay its task's
  next job or keep its input slots.
- **What is an integer computation?** A Stet function from integer arrays to integer arrays. The
  language keeps such a stored function from reading a clock or any other port.
- **Which sample gives the age, when several routes lead from one sensor to a motor?** Both the newest
  and the oldest are reported.

## Rules that must always hold
1. As long as every job meets its deadline, my motors get the same values at the same instants,
   whatever the execution times. In real time that needs each sample to be taken on time, so if every
   task declares its longest step and keeps to it, no step delays a sample or a motor update.
2. A job sees its inputs as they were at its release, and nobody sees its outputs before its deadline.
3. A late job publishes nothing, and leaves the previous value in place.
4. A buffer slot is never rewritten while a reader holds it.
5. No channel has a slot more than its rotation needs.
6. The most urgent job has the processor, so a long job delays a more urgent one by at most a step
   in real time, and not at all in a simulation. While that job's step is held back, no other job runs.
7. The age reported at a motor is the true age of the sensor data behind its value, late jobs included.
   No sensor data behind that value is older than its reported oldest age, unless a task remembers
   more than it declares.

## Other rules
- At one instant, tasks publish, then sensors sample, then motors are driven, and then jobs are
  released. The order among sensors, or among motors, is fixed by the design but not specified.
- A job that finishes exactly at its deadline is on time.
- A step of duration 0 still has to get the processor, so a starved job is late even if it needs no time.
- A run up to `until` leaves that instant's events for the next call, and a job is counted in the
  reports only once its deadline has been acted on.
- Names are unique among the channels, among the sensors, among the tasks and among the motors.
- A channel with no writer is refused, and one with no reader is allowed.
- A sensor's slot is all zeros when the robot is asked to fill it in.
- When `run` falls behind its clock, it acts on every instant that it missed, in order, and the robot
  is given each one's declared time.
- A panic in a computation, such as an overflow, ends the run. So does a clock that goes backward,
  even between two runs, and a clock or an `until` that's before `kernel.now`.
- `Kernel.new` refuses a channel whose slots would take over 2^48 bytes, which no machine can address.
  Below that, the only limit is memory. `slots_needed` gives the count either way.
