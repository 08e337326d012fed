# Notes

## Open questions about the spec
- **Which rotation scheme?** Each channel is a ring that moves on one slot at each publication, and
  "the fewest slots" is the fewest for such a ring. A scheme that searched for a free slot would need
  fewer where a fast writer feeds a slow reader, but its exact minimum has no simple formula.
- **Does a late job go on running?** No. It's dropped at its deadline, so it can't delay its task's
  next job or keep its input slots.
- **What is an integer computation?** A Stet function from integer arrays to integer arrays. The
  language keeps such a stored function from reading a clock or any other port.
- **Which sample gives the age, when several routes lead from one sensor to a motor?** Both the newest
  and the oldest are reported.

## Rules that must always hold
1. As long as every job meets its deadline, my motors get the same values at the same instants,
   whatever the execution times.
2. A job sees its inputs as they were at its release, and nobody sees its outputs before its deadline.
3. A late job publishes nothing, and leaves the previous value in place.
4. A buffer slot is never rewritten while a reader holds it.
5. No channel has a slot more than its rotation needs.
6. The most urgent job has the processor, so a long job never makes a more urgent one late.
7. The age reported at a motor is the true age of the sensor data behind its value, late jobs included.
