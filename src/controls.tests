// Scenes about the operator's status, limit and drain.
import tasks
import server/scenarios { power_loss, send_sigterm, start, wait }
import ./configs { adaptive_portal }
import ./scenes {
  admitted_among, everyone, join, leave, olga, per_service, reach, set_limit, status, stay,
  with_config, with_worker,
}

with scenarios

test "the status shows the line, and each service's load and forecast" {
  with_worker(() => {
    for ticket in everyone { _ = join(ticket) }
    stay(["cy"], 35)
    _ = reach("ann", "form")

    seen = status()
    expect seen.text_at("line") == "open"
    expect ["waiting", "away", "sessions"].map(name => seen.int_at(name)) == [1, 1, 2]
    expect per_service("load") == [1, 1, 0] and per_service("forecast") == [1, 1, 2]
  })
}

test "lowering the limit throws nobody out, and holds back the line until it's lifted" {
  with_worker(() => {
    for ticket in everyone { _ = join(ticket) }
    wait(2s)
    for ticket in ["ann", "bo"] { expect reach(ticket, "form") == 204 }

    expect olga().put("/limit", `{"max_sessions":-1}`).status() == 400
    set_limit(each(0, 1))
    wait(5s)
    expect admitted_among(everyone) == "ann bo"

    _ = leave("ann")
    wait(5s)
    expect admitted_among(everyone[1..]) == "bo"

    expect olga().delete("/limit").status() == 204
    wait(2s)
    expect admitted_among(everyone[1..]) == "bo cy"
  })
}

test "the operator's limit is a whole number up to 10,000,000" {
  with_config(adaptive_portal, () => {
    set_limit(10_000_000)
    for body in [
      `{"max_sessions":10000001}`,
      `{"max_sessions":null}`,
      `{"max_sessions":1.5}`,
      `{}`,
    ] {
      expect olga().put("/limit", body).status() == 400
      expect status().int_at("max_sessions") == 10_000_000
    }
  })
}

test "the operator's limit outlasts a restart, and so does lifting it" {
  with_worker(() => {
    set_limit(1)
    if each(true, false) { power_loss() } else { send_sigterm() }
    start([])
    for ticket in everyone { _ = join(ticket) }
    stay(everyone, 20)
    expect status().int_at("max_sessions") == 1 and admitted_among(everyone) == "ann"

    expect olga().delete("/limit").status() == 204
    power_loss()
    start([])
    stay(everyone, 5)
    expect status().json_at("max_sessions") == "null" and admitted_among(everyone) == "ann bo"
  })
}

test "a drain closes the line, outlasts a restart, and lets current applicants finish" {
  with_worker(() => {
    for ticket in ["ann", "bo", "cy"] { _ = join(ticket) }
    wait(2s)
    expect olga().put("/drain", "").status() == 204
    start([])
    expect join("di").text_at("error") == "line_closed"
    expect join("cy").int_at("number") == 3

    for ticket in ["ann", "bo"] {
      expect status().text_at("line") == "draining"
      for step in ["identity", "form", "upload"] { expect reach(ticket, step) == 204 }
      _ = leave(ticket)
      wait(5s)
    }

    expect status().text_at("line") == "drained"
    expect olga().delete("/drain").status() == 204
    expect join("di").status() == 200
    wait(2s)
    expect admitted_among(["cy", "di"]) == "cy di"
  })
}

test "nobody gets in once a drain or a limit of 0 is confirmed, even as they're joining" {
  is_drain = each(true, false)
  with_worker(() => {
    (_, sessions) = simulate(
      only: [],
      () => tasks.all(
        () => tasks.map_index(4, at => {
          wait(500ms * (at + 1))
          join(everyone[at])
        }),
        () => {
          wait(1s)
          if is_drain { expect olga().put("/drain", "").status() == 204 } else { set_limit(0) }
          status().int_at("sessions")
        },
      ),
    )

    wait(5s)
    expect status().int_at("sessions") == sessions
  })
}
