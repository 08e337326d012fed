// Runs a robot's periodic tasks under logical execution time. A job reads its inputs at its release
// and its outputs are published at its deadline, so results don't depend on how long it took.

pub module

import ./src/ages
import ./src/brake
import ./src/design
import ./src/exchange
import ./src/job
import ./src/kernel
import ./src/player
import ./src/recording
import ./src/replay
import ./src/runner
import ./src/timing

pub type Ticks = timing.Ticks
pub type PositiveTicks = timing.PositiveTicks

// Declaring a system.
pub type Design = design.Design
pub type Channel = design.Channel
pub type Sensor = design.Sensor
pub type Task = design.Task
pub type Motor = design.Motor
pub type AgeLimit = design.AgeLimit
pub type StepCount = design.StepCount
pub type DesignError = design.DesignError

// Writing a task's computation.
pub type Job = job.Job
pub type Outputs = job.Outputs

// Running it.
pub type Kernel = kernel.Kernel
pub trait Robot = exchange.Robot
pub trait TimeSource = kernel.TimeSource
pub type Device = exchange.Device
pub type Work = kernel.Work

// What a run reports.
pub type TaskReport = runner.TaskReport
pub type DataAge = ages.DataAge
pub type AgeRange = ages.AgeRange

// Stopping a motor whose data is stale.
pub type MotorStop = brake.MotorStop
pub type StopCause = brake.StopCause
pub type MotorError = brake.MotorError

// Recording a run.
pub type Recording = recording.Recording
pub type LateJob = recording.LateJob
pub type RecordingError = recording.RecordingError

// Replaying a recording.
pub type Replay = replay.Replay
pub type Part = player.Part
pub type Difference = player.Difference
pub type ReplayError = player.ReplayError
