import letkernel { AgeRange, Channel, Design, Job, Kernel, Outputs }
import ./helpers/bench { Bench }
import ./helpers/rig { relay }

fn delay(job: Job, edit outputs: Outputs) {
  outputs.at(0)[0] = job.input(1)[0]
  outputs.at(1)[0] = job.input(0)[0]
}

// The task sends the wheel the reading that its last job kept, and keeps the new one.
fn delay_line(remembers: Int?) -> Design {
  var design = relay()
  design.channels[1].initial = [0]
  design.channels.push(Channel { name: "kept" })
  design.tasks[0].reads.push("kept")
  design.tasks[0].writes.push("kept")
  design.tasks[0].compute = delay
  design.tasks[0].remembers = remembers
  design
}

// Each age is given as its latest, least and most.
data Seen { commands: List<Int>, newest: (Int, Int, Int), oldest: (Int, Int, Int) }

fn seen_by(until: Int, design: Design, late_jobs: [Int] = []) -> Seen {
  var kernel = Kernel.new(design), bench = Bench {}
  kernel.simulate(edit bench, until, work => if late_jobs.has(work.job) { 99 } else { 1 })
  age = kernel.data_ages()[0]
  Seen {
    commands: bench.driven,
    newest: figures(age.newest_sample),
    oldest: figures(age.oldest_sample),
  }
}

fn figures(ages: AgeRange?) -> (Int, Int, Int) {
  range = ages else panic("no sample has arrived")
  (range.latest, range.least, range.most)
}

test "a task that reads its own channel is taken to remember all of its jobs" {
  expect seen_by(51, delay_line(none))
    == Seen { commands: [0, 0, 0, 10, 20, 30], newest: (10, 10, 10), oldest: (50, 10, 50) }
}

test "the oldest age covers as many earlier jobs as the task declares" {
  (remembers, oldest) = each((0, (10, 10, 10)), (1, (20, 10, 20)), (1000, (50, 10, 50)))
  expect seen_by(51, delay_line(remembers))
    == Seen { commands: [0, 0, 0, 10, 20, 30], newest: (10, 10, 10), oldest }
  expect Kernel.new(delay_line(1001)) fails :memory_out_of_range("relay")
}

test "the longest memory starts to forget after 1,000 jobs" {
  expect seen_by(30_001, delay_line(1000)).oldest == (10_010, 10, 10_010)
}

test "a late job adds nothing to a memory, and pushes nothing out" {
  expect seen_by(each(31, 41), delay_line(1), late_jobs: [2]).oldest.0 == 30
  expect seen_by(51, delay_line(1), late_jobs: [2])
    == Seen { commands: [0, 0, 0, 0, 10, 30], newest: (10, 10, 20), oldest: (20, 10, 30) }
}

test "a declared memory has no effect on a task that doesn't read its own channel" {
  var design = relay()
  design.tasks[0].remembers = 3
  expect seen_by(51, design).oldest == (10, 10, 10)
}
