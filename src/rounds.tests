// Sends more than one batch of applicants through the real round.
import settings
import system { FakeDisk, FakeEnv }
import server/saved_state
import ./gateway { Silence, Stopwatch }
import ./gauge { Service }
import ./health { Health, Verdict }
import ./memory { LatestShortage, Shortage }
import ./panels { warm_up }
import ./policy { Policy }
import ./portal { Gauges, Panel }
import ./room { Applicant }
import ./steps { per_step }

const timing = Timing { check_in_seconds: 1, grace_seconds: 3, start_seconds: 2, idle_seconds: 6 }
const services = per_step(_ => Service { capacity: 10_000, step_seconds: 60, target_ms: 500 })

with Env = FakeEnv {}
with Fs, Disk, FileInfo, FileControl = FakeDisk.new()
with saved_state.Store = database.open_in("data")
with settings.Given = settings.give(Policy { services }), Gauges = Panel(services)
with Silence = Stopwatch(), Health = Verdict(), Shortage = LatestShortage()

// Each ticket is named after the number that it gets. Nobody is admitted until `warm_up`.
fn line_up(crowd: Size) {
  for number in 1..=crowd {
    _ = database.change(rules.no_caller(), (room, _) => room.join("{number}", timing, 10_000))
  }
}

fn check_in(number: Int) -> Applicant? {
  database.change(rules.no_caller(), (room, _) => room.check_in("{number}", timing))
}

// The gateway is up throughout, so only the applicants are silent.
fn pass_seconds(seconds: Size, batch: BatchSize = max_batch) {
  for _ in 0..seconds {
    Silence.reset()
    run_round(timing, batch)
  }
}

data Counts { waiting: Int = 0, away: Int = 0, admitted: Int = 0 }

fn counts() -> Counts {
  now = database.state()
  Counts { waiting: now.count(:waiting), away: now.count(:away), admitted: now.count(:admitted) }
}

test "when thousands fall silent together, they're all away on time, and all removed on time" {
  dropped = each(1000, 1001, 2500)
  line_up(dropped + 1)
  pass_seconds(2)
  expect counts() == Counts { waiting: dropped + 1 }

  // The portal opens in the very round that finds them silent, and only the last is still there.
  _ = check_in(dropped + 1)
  warm_up(services)
  for _ in 0..=timing.grace_seconds {
    pass_seconds(1)
    expect counts() == Counts { away: dropped, admitted: 1 }
  }

  pass_seconds(1)
  expect counts() == Counts { admitted: 1 }
  expect check_in(dropped + 1)?.stage is some(:admitted)
}

test "thousands who reconnect in their last second are admitted in order, 1,000 in a round" {
  line_up(2500)
  pass_seconds(6)
  expect counts() == Counts { away: 2500 }
  for number in reverse 1..=2500 { expect check_in(number)?.number == number }

  warm_up(services)
  pass_seconds(1, batch: each(128, 1000))
  for number in 1..=2500 {
    expect check_in(number)?.stage.has_session() == (number <= 1000)
  }

  pass_seconds(2)
  expect counts() == Counts { admitted: 2500 }
}

// Two check-ins and the grace period.
type BriefSilence = Int where 0 <= it <= 5
type Second = Int where 0 <= it <= 15

// `start_seconds` allows two check-ins before beginning, and a silence may come on each side of
// them.
test "brief silences cost nobody their turn, whenever it comes" (
  silences: [BriefSilence; 3],
  turn_at: Second,
) {
  line_up(1)
  var second = 0
  for silence in silences {
    for _ in 0..silence {
      if second == turn_at { warm_up(services) }
      pass_seconds(1)
      second += 1
    }

    expect check_in(1)?.number == 1
  }
}

type Milliseconds = Int where 0 <= it <= 30_000
type SmallCrowd = Int where 0 <= it <= 15

// The heartbeats go on being saved, so this stands for anything that stops only the rounds.
test "the worker is unhealthy within 10 seconds of whenever the rounds stop" (
  runs_for: Milliseconds,
  crowd: SmallCrowd,
) {
  line_up(crowd)
  _ = tasks.race(() => {
    _ = tasks.race(() => tasks.sleep(Duration.from_ms(runs_for)), () => run(timing))
    expect Health.is_good()

    // `/healthz` may repeat an answer for a quarter of a second.
    _ = tasks.sleep(9750ms)
    expect not Health.is_good()
  }, health.watch)
}
