// Scenes in which those who finish set the step times.
import tasks
import server/scenarios { kill, set_disk_fault, start, wait, wait_for }
import ./configs { Config, adaptive_portal }
import ./scenes {
  admit, check_in, gateway, join, leave, next_second, olga, pass_seconds, per_service, reach,
  restart_with_config, status, with_config, with_full_limits,
}
import ./steps { Step }

with scenarios

fn sampling(step_samples: Int?) -> Config { Config { ..adaptive_portal, step_samples } }

fn times_in_use() -> List<Int> { per_service("step_seconds") }
fn measured() -> Int { status().int_at("measured") }

// Spends so many seconds on each visit, checking in all the while.
fn go_through(ticket: Str, visits: [(Str, Int)]) {
  for (step, seconds) in visits {
    expect reach(ticket, step) == 204
    pass_seconds(seconds, [ticket])
  }
}

// Gets a session, and begins at once.
fn visit(ticket: Str, visits: [(Str, Int)]) {
  admit(ticket)
  go_through(ticket, visits)
}

fn finish(ticket: Str, identity: Int, form: Int, upload: Int) {
  visit(ticket, [("identity", identity), ("form", form), ("upload", upload)])
  expect leave(ticket).status() == 204
}

test "the times in use are the mean of the latest finishers, and outlast a restart" {
  with_full_limits(sampling(2), () => {
    finish("ann", 4, 20, 7)
    expect times_in_use() == [7, 15, 9] and measured() == 1
    expect leave("ann").status() == 204
    expect times_in_use() == [7, 15, 9] and measured() == 1

    finish("bob", 6, 30, 8)
    expect times_in_use() == [5, 25, 8]
    finish("cy", 2, 10, 3)
    expect times_in_use() == [4, 20, 6] and measured() == 2

    kill()
    start([])
    expect times_in_use() == [4, 20, 6] and measured() == 2
    restart_with_config(sampling(1))
    expect times_in_use() == [2, 10, 3] and measured() == 1

    expect gateway().delete("/measurements").status() == 403 and measured() == 1
    expect olga().delete("/measurements").status() == 204
    expect times_in_use() == [10, 10, 10] and measured() == 0
  })
}

test "forgetting covers the finishers outside the mean, but not the sessions under way" {
  with_full_limits(adaptive_portal, () => {
    for ticket in ["ann", "bob"] { finish(ticket, 1, 1, 1) }
    restart_with_config(sampling(each(none, some(1))))
    visit("cy", [("upload", 2), ("form", 4), ("identity", 6)])
    expect olga().delete("/measurements").status() == 204

    restart_with_config(sampling(2))
    expect measured() == 0
    _ = leave("cy")
    expect times_in_use() == [8, 7, 6] and measured() == 1
  })
}

test "every visit counts, within bounds, and only a finisher is measured" {
  with_full_limits(adaptive_portal, () => {
    visit("ann", [
      ("identity", 3),
      ("form", 2),
      ("form", 3),
      ("identity", 2),
      ("form", 4),
      ("upload", 0),
    ])
    _ = leave("ann")
    expect times_in_use() == [5, 9, 1]

    visit("bob", [("identity", 2), ("form", 2)])
    _ = leave("bob")
    visit("cy", [("identity", 2), ("form", 2), ("upload", 2)])
    pass_seconds(31, [])
    expect check_in("cy").status() == 404 and leave("cy").status() == 204
    expect times_in_use() == [5, 9, 1]

    finish("dee", 2, 120, 2)
    expect times_in_use() == [2, 100, 2]
  })
}

test "the wait to begin counts as time on identity, but not as a call of it" {
  with_full_limits(adaptive_portal, () => {
    admit("ann")
    pass_seconds(4, ["ann"])
    go_through("ann", [("identity", 2), ("form", 10), ("upload", 3)])
    _ = leave("ann")
    expect times_in_use() == [6, 10, 3]

    admit("bob")
    pass_seconds(9, [])
    go_through("bob", [("identity", 2), ("form", 3), ("upload", 4)])
    _ = leave("bob")
    expect times_in_use() == [7, 3, 4]

    admit("cy")
    pass_seconds(3, ["cy"])
    go_through("cy", [("form", 5), ("identity", 2), ("upload", 2)])
    _ = leave("cy")
    expect times_in_use() == [5, 5, 2]

    admit("dee")
    pass_seconds(3, ["dee"])
    go_through("dee", [("form", 2), ("upload", 1)])
    _ = leave("dee")
    expect times_in_use() == [5, 5, 2]
  })
}

test "the wait to begin outlasts a kill, and the downtime adds nothing to it" {
  with_config(adaptive_portal, () => {
    admit("ann")
    pass_seconds(3, ["ann"])
    kill()
    wait(20s)
    start([])
    pass_seconds(1, ["ann"])
    go_through("ann", [("identity", 2), ("form", 3), ("upload", 4)])
    _ = leave("ann")
    expect times_in_use() == [6, 3, 4]
  })
}

test "a silence adds at most quiet_seconds to a step, if that's set" {
  (quiet_seconds, on_form) = each((some(5), 8), (none, 23))
  with_full_limits(Config { ..adaptive_portal, quiet_seconds }, () => {
    visit("ann", [("identity", 2), ("form", 0)])
    pass_seconds(19, [])
    pass_seconds(4, ["ann"])
    expect reach("ann", "upload") == 204
    pass_seconds(4, ["ann"])
    _ = leave("ann")
    expect times_in_use() == [2, on_form, 4]
  })
}

test "admissions and estimates take the times in use" {
  (step_samples, admitted, ahead, estimate) = each((some(1), 40, 9, 3), (none, 10, 39, 40))
  config = sampling(step_samples).with_services([:upload], capacity: 10)
  with_full_limits(config, () => {
    finish("ann", 12, 12, 3)
    expect measured() == (step_samples else 0)

    for number in 1..=50 { _ = join("t{number}") }
    next_second()
    expect status().int_at("sessions") == admitted
    expect per_service("forecast") == [admitted, admitted, 10]
    last = check_in("t50")
    expect last.int_at("ahead") == ahead and last.int_at("estimate_seconds") == estimate
  })
}

test "a restart applies its settings to the finishers so far" {
  with_full_limits(adaptive_portal, () => {
    finish("ann", 2, 15, 2)
    finish("bob", 4, 1, 6)

    restart_with_config(sampling(none))
    finish("cy", 1, 1, 1)
    expect times_in_use() == [10, 10, 10] and measured() == 0

    restart_with_config(sampling(2).with_services(Step.all, step_seconds: 1))
    expect times_in_use() == [3, 6, 4] and measured() == 2
    restart_with_config(sampling(2))
    expect times_in_use() == [3, 8, 4]
  })
}

test "those who finish together are each measured once, whatever fails or is repeated" {
  // The simulation waits a minute after a fault, and the sessions have to last until their retries.
  with_config(Config { ..sampling(4), idle_seconds: 900 }, () => {
    visit("ann", [("identity", 2), ("form", 2), ("upload", 0)])
    visit("bob", [("identity", 2), ("form", 6), ("upload", 0)])
    tickets: [Str] = ["ann", "bob", "ann"]
    _ = simulate(() => tasks.map(tickets, ticket => leave(ticket)))
    for ticket in tickets { expect leave(ticket).status() == 204 }

    // A fault may delay their leaving, which adds to their uploads.
    expect measured() == 2 and times_in_use()[..2] == [6, 7]
  })
}

// Uploads bear two sessions by the old times, and eight by Ann's.
test "a round that a finish overtakes goes by the new times" {
  config = adaptive_portal.with_services([:upload], capacity: 2)
  with_config(config, () => {
    visit("ann", [("upload", 1), ("form", 4), ("identity", 3)])
    for number in 1..=9 { _ = join("t{number}") }

    // She leaves while the round is saving its tick, which is her fourth second on identity.
    set_disk_fault(:slow(200ms))
    wait(1100ms)
    _ = leave("ann")
    wait_for(2s, () => status().int_at("sessions") > 0)
    expect status().int_at("sessions") == 8
  })
}
