// The work that's done once a second.
import logging
import tasks
import server/http
import server/rules
import ./portal
import ./room { Timing, database }

// Check-ins wait for each change, so one change edits no more applicants than this.
const batch_size = 1000

pub fn run(timing: Timing) {
  while tasks.sleep(1s) is :woke and not http.is_stopping() {
    http.finish_before_shutdown(() => run_round(timing)) catch e {
      logging.error("a round couldn't be saved", [("problem", "{e}")])
    }
  }
}

fn run_round(timing: Timing) {
  database.change(rules.no_caller(), (room, _) => room.tick())
  loop {
    expired = database.change(rules.no_caller(), (room, _) => room.expire(batch_size, timing))
    if expired < batch_size { break }
  }

  // This comes last, so that nobody who has fallen silent is still counted as present.
  pace = portal.current_pace()
  database.change(rules.no_caller(), (room, _) => room.admit(batch_size, pace, timing))
}
