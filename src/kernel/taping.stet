// Starts a recording, and hands out copies of it.
part of kernel

// Sets aside the room to record everything before `limit`. The run can go on past that.
pub fn Kernel.record(edit self, limit: Ticks) fails RecordingError {
  claim identical(self, Kernel { ..old self, history: @history, is_recording: @is_recording })
  claim identical(@history, History { ..old @history, tape: @history.tape })
  claim if fails {
    identical(self, old self)
  } else {
    @is_recording and @history.tape.limit == limit
  }

  claim if old @now > 0 or old @is_recording { fails }

  if @now > 0 { fail RecordingError.already_started }
  if @is_recording { fail RecordingError.already_recording }
  if @history.tape.bytes_needed(limit) > addressable_bytes { fail RecordingError.too_large }
  @history.tape = @history.tape.with_room(limit)
  @is_recording = true
}

// Returns a copy of the recording so far, which ends at `now` or at the limit.
pub fn Kernel.recording(self) -> Recording fails RecordingError {
  claim succeeds == @is_recording
  claim if succeeds {
    result.end == min(@now, @history.tape.limit) and result.copies(@history.tape)
  }

  if not @is_recording { fail RecordingError.not_recording }
  Recording.of(@history.tape, min(@now, @history.tape.limit))
}
