// Scenes in which the gateway falls silent.
import tasks
import server/scenarios { anonymous, kill, move_clock, set_disk_fault, start, stored_rows, wait }
import ./scenes {
  admitted_among, check_in, gateway, healthz, join, olga, reach, set_limit, status,
  with_short_timings,
}

with scenarios

// Each ticket is named after the number that it gets.
fn line_up(count: Int) {
  set_limit(0)
  for number in 1..=count { expect join("t{number}").int_at("number") == number }
}

fn expect_same_numbers(count: Int) {
  for number in 1..=count { expect check_in("t{number}").int_at("number") == number }
}

fn is_paused() -> Bool { status().json_at("is_paused") == "true" }

// The operator reads the status every second, and nobody else calls.
fn watch(seconds: Int) {
  for _ in 0..seconds {
    wait(1s)
    _ = status()
  }
}

test "a line of 20 outlasts a gateway outage, and a restart in the middle of it" {
  with_short_timings(() => {
    line_up(20)
    watch(10)
    if each(false, true) {
      kill()
      start([])
      expect not is_paused()
    }

    watch(20)
    expect status().int_at("waiting") == 20 and is_paused()
    expect_same_numbers(20)
    expect status().json_at("is_paused") == "false"
  })
}

test "a line of 19 isn't paused" {
  with_short_timings(() => {
    line_up(19)
    for _ in 0..30 {
      wait(1s)
      expect not is_paused()
    }

    for number in 1..=19 { expect check_in("t{number}").status() == 404 }
  })
}

test "nobody is admitted until the gateway is heard from again" {
  with_short_timings(() => {
    line_up(20)
    watch(10)
    expect olga().delete("/limit").status() == 204
    watch(20)
    expect status().int_at("sessions") == 0

    expect check_in("nobody").status() == 404 and not is_paused()
    expect check_in("t1").int_at("number") == 1
    wait(1s)
    expect check_in("t1").text_at("state") == "admitted"
  })
}

// What can happen during an outage without being a well-formed, signed-in call for a ticket.
type Noise =
  | hour_passes
  | date_changes
  | health_is_checked
  | limit_is_lifted
  | drain_comes_and_goes
  | stranger_calls
  | step_is_unknown
  | ticket_is_too_long

fn make_noise(noise: Noise) {
  match noise {
    :hour_passes => wait(1h, jumps: 5)
    :date_changes => move_clock(-24h)
    :health_is_checked => expect healthz() == 200
    :limit_is_lifted => expect olga().delete("/limit").status() == 204
    :drain_comes_and_goes => {
      expect olga().put("/drain", "").status() == 204 and olga().delete("/drain").status() == 204
    }
    :stranger_calls => expect anonymous().post("/tickets/t1/check-in", "").status() == 401
    :step_is_unknown => expect reach("t1", "payment") == 404
    :ticket_is_too_long => expect check_in("t".repeat(257)).status() == 404
  }
}

// Everyone's stage and deadline, and the clock that those are on.
fn saved_standings() -> List<Text> {
  (stored_rows("clock") + stored_rows("applicants")).map(row => "{row.key} {row.value}")
}

type Present = Int where 0 <= it <= 20

test "whatever else happens in an outage, nobody loses time or is admitted" (
  present: Present,
  noises: [Noise; 4],
) {
  set_time_limit(120s)
  with_short_timings(() => {
    // Two have sessions, of which one has begun. The rest of the line has had time to be away.
    line_up(22)
    set_limit(2)
    wait(1100ms)
    expect reach("t1", "form") == 204
    for _ in 0..4 {
      wait(1s)
      expect_same_numbers(2 + present)
    }

    wait(2100ms)
    expect status().int_at("away") == 20 - present
    before = saved_standings()
    for noise in noises {
      make_noise(noise)
      wait(1100ms)
      expect saved_standings() == before
    }

    expect_same_numbers(22)
  })
}

test "any signed-in call for a ticket ends the silence, even one that's refused" {
  with_short_timings(() => {
    line_up(20)
    expect olga().put("/drain", "").status() == 204
    wait(1900ms)
    expect not is_paused()
    wait(200ms)
    expect is_paused()

    client = if each(true, false) { gateway() } else { olga() }
    match each(1..=6) {
      1 => expect client.put("/tickets/t1", "").status() == 200
      2 => expect client.put("/tickets/nobody", "").status() == 409
      3 => expect client.post("/tickets/t1/check-in", "").status() == 200
      4 => expect client.post("/tickets/nobody/check-in", "").status() == 404
      5 => expect client.post("/tickets/t1/steps/form", "").status() == 409
      else => expect client.delete("/tickets/nobody").status() == 204
    }

    before = stored_rows("clock")
    wait(1900ms)
    expect not is_paused() and stored_rows("clock") != before
  })
}

test "nobody is admitted by a round that a slow disk has held up until a pause" {
  with_short_timings(() => {
    line_up(20)
    expect olga().delete("/limit").status() == 204
    set_disk_fault(:slow(5s))
    wait(15s)
    expect is_paused() and status().int_at("sessions") == 0
  })
}

test "a pause takes nothing from the time since a step call" {
  with_short_timings(() => {
    line_up(21)
    set_limit(1)
    wait(1100ms)
    expect reach("t1", "form") == 204
    wait(60s)
    expect check_in("t1").int_at("expires_in_seconds") == 10
  })
}

test "calls that end a pause together, as a round comes, all find their places" {
  with_short_timings(() => {
    line_up(20)
    wait(20s)
    set_limit(2)
    numbers = simulate(only: [], () => tasks.map_index(4, at => {
      wait(500ms * (at / 2 + 1))
      check_in("t{20 - at}").int_at("number")
    }))

    expect numbers == [20, 19, 18, 17]
    wait(1s)
    expect admitted_among(["t1", "t2", "t3", "t20"]) == "t1 t2"
  })
}
