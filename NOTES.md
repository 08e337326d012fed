# Notes

## Rules that must always hold
1. As long as every job meets its deadline, my motors get the same values at the same instants,
   whatever the execution times. In real time that needs each sample to be taken on time, so if every
   task declares its longest step and keeps to it, no step delays a sample or a motor update.
   A restart is an input like a reading, so both runs need the same ones at the same instants.
2. A job sees its inputs as they were at its release, and nobody sees its outputs before its deadline.
3. A late job publishes nothing, and nor does a missed sample. Each leaves the previous value in place,
   and never makes data count as younger.
4. A buffer slot is never rewritten while a reader holds it.
5. No channel has a slot more than its rotation needs.
6. The most urgent job has the processor, so a long job delays a more urgent one by at most a step
   in real time, and not at all in a simulation. While that job's step is held back, no other job runs.
   A replay takes no time, so priorities play no part in it.
7. No sensor data behind a motor's value is older than its reported oldest age, late jobs included,
   unless a task remembers more than it declares. Both ages are true of the declared instants, channels
   and memories.
8. A motor with an age limit stops at any update where the newest sample of a sensor that can reach it
   is older than the limit, or a task that can reach it has been overdue for longer than that. From that
   update on it gets only its safe values, until I restart it. This holds in a run and in any replay.
   Ages go by declared instants, in real time too, and data that hasn't arrived counts from instant 0.
9. A stop changes no channel, job, age or other motor, and a motor with no age limit is never stopped.
10. Replayed with its own design, a recording gives every motor the same values at the same instants as
    the run did, whichever jobs were late, whichever samples were missed or delayed, and whenever I
    restarted a motor. Rule 8 outranks this for a recording from before overdue tasks were judged.
11. Recording changes no command, report or age of a simulation.
12. A recording's text has the earliest layout that can hold it: the first, the second if a motor has an
    age limit, or the third if a sample was missed. All three can be read.
13. A run allocates nothing, even if it's recorded, and nor does a replay once it's set up.

## Other rules
### Designs
- Names are unique among the channels, among the sensors, among the tasks and among the motors.
- A channel with no writer is refused, and one with no reader is allowed.
- A ring that no machine could hold is one whose slots would take over 2^48 bytes. `slots_needed` gives
  its count all the same.
- If several tasks declare steps that fit no gap, the refusal names the first. A step that fits a gap is
  accepted even if none of its jobs is ever waiting then.
- A number of remembered jobs outside 0 to 1,000 is refused on any task, even one with no memory.
- An age limit may be 0. One that the design can't meet even with no late job is accepted, and stops
  the motor.
- If a motor has the wrong number of safe values and no sensor too, the refusal is for the values.

### Runs
- At one instant, the order among sensors, or among motors, is fixed by the design but not specified.
- A job that finishes exactly at its deadline is on time.
- A step of duration 0 still has to get the processor, so a starved job is late even if it needs no time.
- A late job can't keep its input slots. In a simulation it can't delay its task's next job. In real time
  its step that's under way still runs to its end, and so can.
- A run up to `until` leaves that instant's events for the next call, and a job is counted as on
  time or late only once its deadline has been acted on.
- A sensor's slot is all zeros when the robot is asked to fill it in.
- A missed sample is still one of its sensor's instants: it holds a declared step back, and its delay
  counts in `worst_device_lag`.
- When `run` falls behind its clock, it acts on every instant that it missed, in order, and the robot
  is given each one's declared time.
- A restart doesn't restart an overdue task's count.
- A motor with no limit can be asked about and restarted like any other.

### Recordings and replays
- A recording that no machine could hold is one whose values, outcomes, restarts and room for missed
  samples would take over 2^48 bytes in all.
- Taking a recording from a kernel that wasn't asked to record is refused.
- For a missed sample, a recording's text has the values that the channel kept. A replay doesn't use
  them, so its channel keeps its own, such as a changed first value.
- A recording's text may have white space added, but no unknown field, and no name twice in one list.
- A replay computes a job at its release, so it may have computed one whose deadline it hasn't reached.
- A replay refuses any design that `Kernel.new` does, even for a declared step that's too long.
- A name is matched only within its own kind, so a task that's named like a recorded sensor is new.
- If several parts don't match the recording, the refusal names the first sensor, else the first task,
  else the first motor, in the order of the replay's design.
