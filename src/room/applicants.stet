// The row that's saved for each ticket, and the indexes of those rows.
part of room

pub type Stage =
  | waiting   // in line, and checking in
  | away      // in line, but silent, so others may pass
  | admitted  // has a session, but hasn't begun
  | applying(Step)

table stage_key(stage: Stage) -> Text {
  :waiting             => "waiting"
  :away                => "away"
  :admitted            => "admitted"
  :applying(:identity) => "identity"
  :applying(:form)     => "form"
  :applying(:upload)   => "upload"
}

pub fn Stage.has_session(self) -> Bool { self is :admitted | :applying(_) }

pub data Applicant {
  number: Int,  // Numbers are given out in order of arrival.
  stage: Stage,
  deadline: Int,       // The last second on the room's clock for which this stage is held.
  reminders: Int = 0,  // The check-ins that renewed their session before they began.

  // A session's last step call, and its admission or last call of any kind. They can't be compared
  // with `clock`, so use them through clock.stet.
  last_step_at: Int = 0,
  heard_at: Int = 0,

  wait_to_begin: Int = 0,  // Their seconds from admission to their first step call, so far.

  // Their seconds on each step that they were on before their last call. It's none until they
  // begin, and stays so for a session that began before calls were timed.
  spent: PerStep<Int?>? = none,
}

pub Applicant is store.Row { wait_to_begin as "hesitation" }

// The timing may have been shortened by a restart, which takes back no time that was promised.
fn Applicant.hold_until(edit self, deadline: Int) { @deadline = max(@deadline, deadline) }

const entry_overhead = 16

data ApplicantIndexes {
  line: store.Index<Int>,  // the numbers of those who are waiting and present
  deadline: store.Index<Int>,
  stage: store.Index<Text>,  // Its amounts are about the bytes that one entry in an index takes.
  heard: store.Index<(Text, Int)>,  // each session's stage, and when it was last heard from
}

ApplicantIndexes is store.Indexes<Text, Applicant> {
  fn add_keys(edit self, ticket: Text, applicant: Applicant) {
    if applicant.stage is :waiting { @line.add(applicant.number) }
    @deadline.add(applicant.deadline)
    @stage.add_amount(stage_key(applicant.stage), ticket.size + entry_overhead)
    if applicant.stage.has_session() {
      @heard.add((stage_key(applicant.stage), applicant.heard_at))
    }
  }
}
