// The work that's done once a second.
import logging
import tasks
import server/http
import server/rules
import ./gateway { Silence }
import ./health { Health }
import ./memory
import ./portal { Gauges }
import ./room { database }
import ./timings { Timing }
import ./units { Headcount }

type BatchSize = Headcount where it >= 1

// Check-ins wait for each change, so one change edits no more applicants than this.
const max_batch = 1000

const admissions_per_round = 1000

pub fn run(timing: Timing) {
  batch = BatchSize(min(max_batch, memory.rows_per_change() else max_batch))
  while tasks.sleep(1s) is :woke and not http.is_stopping() {
    if memory.must_skip_round(timing) { continue }

    http.finish_before_shutdown(() => run_round(timing, batch)) catch e {
      logging.error("a round couldn't be saved", [("problem", "{e}")])
    }
  }
}

pub fn run_round(
  timing: Timing,
  batch: BatchSize = max_batch,
  max_admissions: Headcount = admissions_per_round,
) {
  silence = Silence.elapsed()
  database.change(rules.no_caller(), (room, _) => room.tick(silence, timing))
  loop {
    expired = database.change(rules.no_caller(), (room, _) => room.expire(batch, timing))
    if expired < batch { break }
    Health.record_progress()  // A round that has a whole crowd to deal with hasn't stopped.
  }

  // This comes last, so that nobody who has fallen silent is still counted as present.
  for admitted in 0..max_admissions by batch {
    if admit_some(min(batch, max_admissions - admitted), timing) < batch { break }
    Health.record_progress()
  }

  Health.record_progress()
}

// Returns how many it admitted.
fn admit_some(batch: Headcount, timing: Timing) -> Int {
  gauges = Gauges.all()
  silence = Silence.elapsed()  // A pause may have begun while earlier changes were being saved.
  database.change(rules.no_caller(), (room, _) => {
    before = room.count(:admitted)
    room.admit(batch, portal.current_pace(room, gauges), silence, timing)
    room.count(:admitted) - before
  })
}
