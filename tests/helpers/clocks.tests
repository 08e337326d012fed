// A clock for testing runs in real time. A computation can't reach a clock, so the time that a step
// takes passes at the reading that follows it.
import letkernel { Ticks, TimeSource }
import random { Rng }

pub data ScriptedClock {
  time: Ticks = 0,
  // It moves on by the next of these whenever it's read, as if the code had taken that long.
  delays: List<Int> = [],
  // Each wait ends later than it was asked to by the next of these, or sooner if that's negative.
  oversleeps: List<Int> = [],
  reads: Int = 0,
  waits: Int = 0,
}

pub ScriptedClock is TimeSource {
  fn now(edit self) -> Ticks {
    @time += @delays.get(@reads) else 0
    @reads += 1
    @time
  }

  fn wait_until(edit self, time: Ticks) {
    @time = max(@time, time + (@oversleeps.get(@waits) else 0))
    @waits += 1
  }
}

// It stalls now and then, and its waits end up to 3 ticks early or late.
pub fn stalling_clock(edit rng: Rng) -> ScriptedClock {
  ScriptedClock {
    delays: List.filled_by(2000, _ => if rng.below(15) == 0 { rng.below(12) } else { 0 }),
    oversleeps: List.filled_by(200, _ => rng.below(7) - 3),
  }
}
