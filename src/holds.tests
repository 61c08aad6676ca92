// Scenes in which an applicant says that they'll be back.
import tasks
import server/scenarios { Reply, kill, power_loss, start, wait }
import ./configs { Config, adaptive_portal }
import ./scenes {
  admitted_among, begin, check_in, gateway, join, leave, next_second, olga, pass_seconds,
  per_service, reach, restart_with_config, set_limit, status, with_config, with_short_timings,
}

with scenarios

fn check_in_with(ticket: Str, query: Str) -> Reply {
  gateway().post("/tickets/{ticket}/check-in?{query}", "")
}

fn ask(ticket: Str, seconds: Int) -> Reply { check_in_with(ticket, "back_in_seconds={seconds}") }
fn told(reply: Reply) -> Int { reply.int_at("expires_in_seconds") }

// Ann begins, and asks for 60 at second 2.
fn begin_and_ask(others: [Str] = []) {
  begin("ann", ahead_of: others)
  pass_seconds(2, others)
  reply = ask("ann", 60)
  expect reply.text_at("state") == "admitted" and told(reply) == 60
}

test "a session is held until the second that was asked for, and no longer" {
  is_late = each(false, true)
  with_config(adaptive_portal, () => {
    begin_and_ask()
    pass_seconds(60, [])
    if is_late {
      next_second()
      expect check_in("ann").status() == 404
    } else {
      expect reach("ann", "upload") == 204
    }
  })
}

test "asking for less than a plain check-in gives costs nothing" {
  with_config(adaptive_portal, () => {
    begin("ann")
    pass_seconds(2, [])
    expect told(ask("ann", 10)) == 30
    next_second()
    expect told(ask("ann", 31)) == 31
  })
}

test "coming back early brings nothing forward" {
  with_config(adaptive_portal, () => {
    begin_and_ask()
    pass_seconds(10, [])
    expect told(check_in("ann")) == 50
    pass_seconds(2, [])
    expect told(ask("ann", 5)) == 48
    pass_seconds(6, [])
    expect reach("ann", "upload") == 204 and told(check_in("ann")) == 42
    pass_seconds(20, [])
    expect told(check_in("ann")) == 30
  })
}

test "a held session goes quiet, counts toward the operator's limit, and holds up a drain" {
  is_draining = each(false, true)
  with_config(adaptive_portal, () => {
    set_limit(1)
    begin_and_ask(["bob"])
    pass_seconds(1, ["bob"])
    if is_draining { expect olga().put("/drain", "").status() == 204 }

    pass_seconds(5, ["bob"])
    expect status().int_at("sessions") == 1 and status().int_at("quiet") == 1
    expect status().int_at("services.form.load") == 0

    pass_seconds(54, ["bob"])
    expect admitted_among(["bob"]) == ""
    expect status().text_at("line") == if is_draining { "draining" } else { "open" }
    next_second()
    expect admitted_among(["bob"]) == if is_draining { "" } else { "bob" }
    expect status().text_at("line") == if is_draining { "drained" } else { "open" }
  })
}

test "for a place in line, or a session that hasn't begun, it's a plain check-in" {
  with_config(adaptive_portal, () => {
    set_limit(0)
    usual = join("bob")
    expect ask("bob", 60).body == usual.body
    pass_seconds(5, [])
    expect status().int_at("away") == 1
    pass_seconds(7, [])
    expect check_in("bob").status() == 404

    expect olga().delete("/limit").status() == 204
    for ticket in ["cy", "dee"] { _ = join(ticket) }
    next_second()
    expect status().int_at("sessions") == 2
    next_second()
    expect told(ask("cy", 60)) == told(check_in("dee"))
  })
}

test "a hold outlasts a restart, and the downtime takes nothing from it" {
  with_config(adaptive_portal, () => {
    begin_and_ask()
    pass_seconds(8, [])
    kill()
    wait(90s)
    start([])
    pass_seconds(2, [])
    expect told(check_in("ann")) == 50
  })
}

test "anything but a whole number from 1 to 3,600 is refused, and changes nothing" {
  asks_again = each(false, true)
  with_config(adaptive_portal, () => {
    begin("ann")
    pass_seconds(2, [])
    for value in ["0", "3601", "-5", "1.5", "soon", ""] {
      expect check_in_with("ann", "back_in_seconds={value}").status() == 400
    }

    expect ask("nobody", 60).status() == 404 and ask("nobody", 0).status() == 400
    if asks_again {
      expect told(ask("ann", 1)) == 30 and told(ask("ann", 3600)) == 3600
    } else {
      pass_seconds(28, [])
      expect status().int_at("sessions") == 1
      next_second()
      expect check_in("ann").status() == 404
    }
  })
}

test "a hold adds no more to a step's time than any other silence" {
  with_config(adaptive_portal, () => {
    begin("ann", "identity")
    pass_seconds(2, [])
    expect reach("ann", "form") == 204
    next_second()
    expect told(ask("ann", 60)) == 60
    pass_seconds(47, [])
    expect reach("ann", "upload") == 204
    pass_seconds(4, [])
    expect leave("ann").status() == 204
    expect per_service("step_seconds") == [2, 6, 4]
    expect status().int_at("measured") == 1 and status().int_at("sessions") == 0
  })
}

// Here `stall_seconds` is 8 and `idle_seconds` is 10.
test "a tab that keeps asking runs out when any forgotten tab would, and is told so" {
  with_short_timings(() => {
    set_limit(1)
    begin("ann", ahead_of: ["bob"])
    for second in 1..=18 {
      next_second()
      expect told(ask("ann", 3600)) == 18 - second and admitted_among(["bob"]) == ""
    }

    next_second()
    expect ask("ann", 3600).status() == 404 and admitted_among(["bob"]) == "bob"
  })
}

test "after stall_seconds, a hold is still granted up to that bound, which a step call moves" {
  with_short_timings(() => {
    begin("ann")
    pass_seconds(9, [])
    expect told(check_in("ann")) == 1
    expect told(ask("ann", 5)) == 5 and told(ask("ann", 15)) == 9
    expect reach("ann", "form") == 204 and told(ask("ann", 15)) == 15
  })
}

test "a restart with shorter timings takes nothing from a hold" {
  with_config(adaptive_portal, () => {
    begin_and_ask()
    restart_with_config(Config { ..adaptive_portal, idle_seconds: 10, stall_seconds: 1 })
    pass_seconds(2, [])
    expect told(ask("ann", 60)) == 58
  })
}

test "a pause takes nothing from a hold, and a refused value neither ends it nor wakes anyone" {
  with_config(adaptive_portal, () => {
    set_limit(1)
    begin_and_ask()
    pass_seconds(6, [])
    for number in 1..=20 { _ = join("t{number}") }
    wait(120s)
    expect ask("ann", 0).status() == 400
    expect status().json_at("is_paused") == "true" and status().int_at("quiet") == 1

    // The silence ran for two seconds before it paused the room.
    expect told(ask("ann", 1)) == 52
    expect status().json_at("is_paused") == "false" and status().int_at("quiet") == 0
  })
}

test "no other route reads back_in_seconds" {
  query = "back_in_seconds={each("60", "soon")}"
  with_config(adaptive_portal, () => {
    begin("ann")
    expect told(gateway().put("/tickets/ann?{query}", "")) == 30
    expect gateway().post("/tickets/ann/steps/form?{query}", "").status() == 204
    expect told(check_in("ann")) == 30
    expect gateway().delete("/tickets/ann?{query}").status() == 204
  })
}

test "a check-in ignores the rest of its query, and refuses two values" {
  with_config(adaptive_portal, () => {
    begin("ann")
    for query in ["", "x=1&x=2", "x=%ff"] { expect told(check_in_with("ann", query)) == 30 }
    expect check_in_with("ann", "back_in_seconds=50&back_in_seconds=60").status() == 400
    expect told(check_in_with("ann", "x=1&back_in_seconds=40")) == 40
  })
}

test "a held session can still be left" {
  with_config(adaptive_portal, () => {
    begin_and_ask()
    expect leave("ann").status() == 204 and ask("ann", 60).status() == 404
  })
}

test "when several tabs ask at once, the longest hold wins, and a neighbor gets none of it" {
  with_config(adaptive_portal, () => {
    begin("ann", ahead_of: ["bob"])
    expect reach("bob", "form") == 204
    _ = simulate(only: [], () => tasks.map_index(4, at => match at {
      0 => ask("ann", 600)
      1 => ask("ann", 60)
      2 => check_in("ann")
      else => check_in("bob")
    }))

    expect told(check_in("ann")) == 600 and told(check_in("bob")) == 30
  })
}

test "a hold that was confirmed is kept, whatever fails" {
  with_config(adaptive_portal, () => {
    begin("ann")
    reply = simulate(() => ask("ann", 3600))
    power_loss()
    start([])
    if reply.end is :status(200) {
      wait(120s)
      expect reach("ann", "upload") == 204
    }
  })
}
