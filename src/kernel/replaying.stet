// Runs from a recording, where a Player says which jobs are on time.
part of kernel

// Replays up to `until`, leaving that instant's events for the next call. No job takes any time.
// One is computed whole at its release, or else is left waiting, so that its deadline finds it
// late.
internal fn Kernel.replay(
  edit self,
  edit player: Player,
  until: Ticks,
  on_update: fn(Device, Ticks, [Int]),
) {
  require until >= @now
  proved require @is_led_by(player)
  claim @now == until and @is_led_by(player)

  // A job is computed only if the player has just said so, and then at once.
  claim never uses Exchange.compute_step except [Kernel.compute_job]
  claim before Kernel.compute_job(_, task, _) { last Player.computes(_, task, _) returned true }

  while @act_before(until, edit player) is some(event) {
    invariant @is_led_by(player)

    Event { action, member, time } = event
    if action is :drive {
      on_update(@exchange.motor(member), time, @exchange.motor_values(member))
      if player.restarts_after(member, time) { _ = @restart_motor(member) }
    } else if action is :release and player.computes(member, @exchange.runners[member].deadline()) {
      @compute_job(member, time)
    }
  }

  @now = until
}

// Whether each job that's been released will be on time at its deadline just if the player has it
// so.
internal spec fn Kernel.is_led_by(self, player: Player) -> Bool {
  every task, runner in @exchange.runners {
    if runner.is_open {
      runner.is_on_time() == player.has_on_time(task, runner.due())
    }
  }
}

fn Kernel.compute_job(edit self, task: Size, time: Ticks) {
  proved require @exchange.runners.get(task)?.is_open == true
  claim @now == old @now and @exchange.has_same_jobs(old @exchange, but: task)
  claim @exchange.runners[task].has_finished((old @exchange).runners[task], time)

  while @exchange.runners[task].has_steps_left() { @exchange.compute_step(task) }
  @end_step(task, time)
}
