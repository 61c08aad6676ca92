// The sessions that aren't quiet, which are the load on the services.
part of room

// A session is awake unless it's quiet. Nobody is ever marked as quiet, so going quiet can't change
// a session.
fn Room.awake(
  self,
  stage: Stage,
  quiet_seconds: Seconds,
) -> store.Iter<Text, Applicant, store.InMemory, store.ByIndex<(Text, Int)>> {
  require stage.has_session()

  claim every ticket: Text {
    result.to_list().any(row => row.0 == ticket)
      == (@holder(ticket) is some(session)
        and session.stage == stage
        and @clock - @last_call_time(session) <= quiet_seconds)
  }

  key = stage_key(stage)
  earliest = @heard_at_after(quiet_seconds)
  sessions = @applicants.all_by(it => it.heard).from((key, earliest)).through(key)

  // The same in the index's own terms. Without this step, the proof takes four times as long.
  prove every ticket: Text {
    sessions.to_list().any(row => row.0 == ticket)
      == (@holder(ticket) is some(session)
        and session.stage == stage
        and session.heard_at >= earliest)
  }

  sessions
}

pub fn Room.count_awake(self, stage: Stage, timing: Timing) -> Size {
  // The store claims nothing about counting a range of an index, so the other case is only tested.
  claim if timing.quiet_seconds is none { result == min(@headcount(stage), 1 << 50) }

  quiet_seconds = timing.quiet_seconds else return @count(stage)
  @awake(stage, quiet_seconds).count()
}

// Those who haven't begun may reach the identity service at any moment.
pub fn Room.load(self, timing: Timing) -> Load {
  claim result.identity
    == @count_awake(:admitted, timing) + @count_awake(:applying(:identity), timing)
  claim result.form == @count_awake(:applying(:form), timing)
  claim result.upload == @count_awake(:applying(:upload), timing)

  PerStep {
    identity: @count_awake(:admitted, timing) + @count_awake(:applying(:identity), timing),
    form: @count_awake(:applying(:form), timing),
    upload: @count_awake(:applying(:upload), timing),
  }
}
