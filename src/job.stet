// What a task's computation can see and change. Nothing here depends on when it really runs.
import ./ring { Ring }
import ./timing { Ticks }

// A reader's place in a channel.
internal data Hold { channel: Size, slot: Size = 0 }

pub type Job {
  // Counts the task's releases from 0, including those that were late.
  pub readonly number: Int,
  pub readonly release: Ticks,
  // Which of the task's steps to compute, from 0.
  pub readonly step: Int,
  rings: [Ring],
  holds: [Hold],
  // What each of the task's inputs held at the job's release.
  inputs: ProofOnly<List<List<Int>>>,
}
  claim are_in_place(@inputs, @rings, @holds)

internal spec fn are_in_place(inputs: [List<Int>], rings: [Ring], holds: [Hold]) -> Bool {
  inputs.size == holds.size and every i, hold in holds {
    rings.get(hold.channel) is some(ring)
      and hold.slot < ring.size()
      and ring.values(hold.slot) == inputs[i]
  }
}

internal fn Job.new(
  number: Int,
  release: Ticks,
  step: Int,
  rings: [Ring],
  holds: [Hold],
  inputs: ProofOnly<List<List<Int>>>,
) -> Job {
  proved require are_in_place(inputs, rings, holds)

  Job { number, release, step, rings, holds, inputs }
}

// Returns what the channel at this position in the task's `reads` held at the job's release.
pub fn Job.input(self, position: Int) -> [Int] {
  claim result == @inputs[position]

  hold = @holds[position]
  @rings[hold.channel].values(hold.slot)
}

// The slots that a job writes. They're all zero when it starts, and are kept between its steps.
pub type Outputs { internal drafts: List<List<Int>> }

// Returns the values for the channel at this position in the task's `writes`, to change in place.
pub fn Outputs.at(self, position: Int) -> edit [Int] { @drafts[position][..] }
