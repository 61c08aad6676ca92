// Scenes in which the gateway falls silent.
import server/scenarios { kill, start, wait }
import ./scenes { check_in, join, olga, set_limit, status, with_short_timings }

with scenarios

// Each ticket is named after the number that it gets.
fn line_up(count: Int) {
  set_limit(0)
  for number in 1..=count { expect join("t{number}").int_at("number") == number }
}

fn expect_same_numbers(count: Int) {
  for number in 1..=count { expect check_in("t{number}").int_at("number") == number }
}

fn is_paused() -> Bool { status().json_at("is_paused") == "true" }

// The operator reads the status every second, and nobody else calls.
fn watch(seconds: Int) {
  for _ in 0..seconds {
    wait(1s)
    _ = status()
  }
}

test "a line of 20 outlasts a gateway outage, and a restart in the middle of it" {
  with_short_timings(() => {
    line_up(20)
    watch(10)
    if each(false, true) {
      kill()
      start([])
      expect not is_paused()
    }

    watch(20)
    expect status().int_at("waiting") == 20 and is_paused()
    expect_same_numbers(20)
    expect status().json_at("is_paused") == "false"
  })
}

test "a line of 19 isn't paused" {
  with_short_timings(() => {
    line_up(19)
    for _ in 0..30 {
      wait(1s)
      expect not is_paused()
    }

    for number in 1..=19 { expect check_in("t{number}").status() == 404 }
  })
}

test "nobody is admitted until the gateway is heard from again" {
  with_short_timings(() => {
    line_up(20)
    watch(10)
    expect olga().delete("/limit").status() == 204
    watch(20)
    expect status().int_at("sessions") == 0

    expect check_in("nobody").status() == 404 and not is_paused()
    expect check_in("t1").int_at("number") == 1
    wait(1s)
    expect check_in("t1").text_at("state") == "admitted"
  })
}
