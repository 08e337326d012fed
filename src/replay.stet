// Runs a design again from a recording, which supplies the readings, the missed samples, the late
// jobs and the restarts.
import ./ages { DataAge }
import ./design { Design, DesignError }
import ./exchange { Device }
import ./kernel { Kernel }
import ./player { Difference, Part, Player, ReplayError }
import ./recording { Recording }
import ./runner { TaskReport }
import ./timing { Ticks }

pub type Replay { kernel: Kernel, player: Player }
  claim @kernel.is_led_by(@player)

// Checks the design, matches its parts with the recorded ones by name, and sets aside all the
// memory that replaying takes.
pub fn Replay.new(design: Design, recording: Recording) -> Replay fails DesignError | ReplayError {
  // A mismatch is refused before any slots are allocated for it.
  player = Player.new(design, design.wiring(), recording)
  Replay { kernel: Kernel.new(design), player }
}

// Everything before this instant has been replayed.
pub fn Replay.now(self) -> Ticks { @kernel.now }

// Replays up to `until`, leaving that instant's events for the next call. `on_update` is handed
// each motor's values, with their instant.
pub fn Replay.run(edit self, until: Ticks, on_update: fn(Device, Ticks, [Int])) fails ReplayError {
  claim succeeds == (old @kernel.now <= until <= old @player.end)
  claim if succeeds { @kernel.now == until } else { identical(self, old self) }

  if until > @player.end { fail ReplayError.past_end }
  if until < @kernel.now { fail ReplayError.already_replayed }
  @kernel.replay(edit @player, until, on_update)
}

// Returns the tasks and then the motors that the recording doesn't have, in the design's order.
// Such a task is always on time, and such a motor isn't compared.
pub fn Replay.new_parts(self) -> List<Part> { @player.new_parts }

// Returns the recorded sensors, tasks and then motors that the design doesn't have, in the
// recording's order.
pub fn Replay.ignored_parts(self) -> List<Part> { @player.ignored_parts }

// Counts the motor updates so far that have been compared with recorded ones.
pub fn Replay.compared_count(self) -> Int { @player.compared_count }

// Counts the motor updates so far that aren't as they were recorded.
pub fn Replay.difference_count(self) -> Int { @player.difference_count }

// Returns the earliest of those. At one instant, it's the one whose motor was declared first.
pub fn Replay.first_difference(self) -> Difference? { @player.first_difference() }

// Returns a report for each task, in the design's order, with no response time and no overruns.
pub fn Replay.task_reports(self) -> List<TaskReport> {
  @kernel.task_reports().map(report => TaskReport { ..report, worst_response: none })
}

// Returns an entry for each motor and each sensor that can reach it, in the design's order.
pub fn Replay.data_ages(self) -> List<DataAge> { @kernel.data_ages() }
