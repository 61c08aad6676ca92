// The work that's done once a second.
import logging
import tasks
import server/http
import server/rules
import ./gateway { Silence }
import ./health { Health }
import ./portal { Gauges }
import ./room { Timing, database }
import ./units { Headcount }

type BatchSize = Headcount where it >= 1

// Check-ins wait for each change, so one change edits no more applicants than this.
const batch_size = 1000

pub fn run(timing: Timing) {
  while tasks.sleep(1s) is :woke and not http.is_stopping() {
    http.finish_before_shutdown(() => run_round(timing)) catch e {
      logging.error("a round couldn't be saved", [("problem", "{e}")])
    }
  }
}

pub fn run_round(timing: Timing, batch: BatchSize = batch_size) {
  var silence = Silence.elapsed()
  database.change(rules.no_caller(), (room, _) => room.tick(silence, timing))
  loop {
    expired = database.change(rules.no_caller(), (room, _) => room.expire(batch, timing))
    if expired < batch { break }
    Health.record_progress()  // A round that has a whole crowd to deal with hasn't stopped.
  }

  // This comes last, so that nobody who has fallen silent is still counted as present.
  gauges = Gauges.all()
  silence = Silence.elapsed()  // A pause may have begun while those changes were being saved.
  database.change(rules.no_caller(), (room, _) => {
    room.admit(batch, portal.current_pace(room, gauges), silence, timing)
  })

  Health.record_progress()
}
