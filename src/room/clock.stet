// The room's clock, and the pause that stops it.
part of room

// A shorter line that falls silent may just have left.
const min_paused_line = 20

// Whether the gateway's `silence` is taken for an outage.
pub fn Room.is_paused(self, silence: Duration, timing: Timing) -> Bool {
  claim result
    == (@headcount(:waiting) + @headcount(:away) >= 20
      and silence > Duration.from_seconds(timing.check_in_seconds))

  silence > Duration.from_seconds(timing.check_in_seconds)
    and @count(:waiting) + @count(:away) >= min_paused_line
}

// An empty room has nothing to time.
pub fn Room.tick(edit self, silence: Duration, timing: Timing) {
  claim @clock
    == old @clock
      + if @applicants.size() == 0 or (old self).is_paused(silence, timing) { 0 } else { 1 }
  claim @step_clock - old @step_clock == @clock - old @clock
  claim @call_clock - old @call_clock == @clock - old @clock
  claim identical(self, Room {
    ..old self,
    clock: @clock,
    step_clock: @step_clock,
    call_clock: @call_clock,
  })

  if @applicants.size() == 0 or @is_paused(silence, timing) { return }

  @clock += 1
  @step_clock += 1
  @call_clock += 1
}
