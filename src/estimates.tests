// Scenes about the estimates that people are given.
import server/scenarios { set_peer, wait }
import ./configs { Config, ServiceConfig, adaptive_portal }
import ./scenes {
  begin, check_in, join, next_second, olga, pass_seconds, reach, set_limit, status, with_config,
  with_full_limits, with_worker,
}
import ./steps { PerStep }

with scenarios

test "those waiting get estimates, unless nobody is being admitted" {
  with_worker(() => {
    wait(1s)
    expect join("ann").int_at("check_in_seconds") == 1
    expect join("bo").int_at("estimate_seconds") == 1
    for ticket in ["cy", "di"] { _ = join(ticket) }
    wait(2s)
    expect check_in("cy").int_at("estimate_seconds") == 300
    expect check_in("di").int_at("estimate_seconds") == 600
    expect check_in("di").int_at("check_in_seconds") == 15

    is_drained = each(false, true)
    if is_drained { _ = olga().put("/drain", "") } else { set_peer("form", :down) }
    wait(6s)
    expect check_in("di").json_at("estimate_seconds") == "null"
    expect check_in("di").json_at("is_draining") == "{is_drained}"
  })
}

test "the operator's limit delays only those beyond its free seats" {
  config = adaptive_portal
    .with_services([:identity], capacity: 10)
    .with_services([:form, :upload], capacity: 1000, step_seconds: 100)
  with_full_limits(config, () => {
    set_limit(30)
    for number in 1..=30 { _ = join("t{number}") }
    next_second()
    expect status().int_at("sessions") == 10

    for (limit, estimate) in [(30, "20"), (25, "42"), (10, "420"), (0, "null")] {
      set_limit(limit)
      last = check_in("t30")
      expect last.int_at("ahead") == 19 and last.json_at("estimate_seconds") == estimate
    }
  })
}

const roomy_portal = Config {
  services: PerStep {
    identity: ServiceConfig { capacity: 2000, step_seconds: 120, target_ms: 800 },
    form: ServiceConfig { capacity: 1000, step_seconds: 900 },
    upload: ServiceConfig { capacity: 1000, step_seconds: 180, target_ms: 1500 },
  },
  check_in_seconds: 15,
  grace_seconds: 120,
  quiet_seconds: 45,
}

test "limits that are still climbing delay nobody who'll fit for longer than the climb" {
  set_time_limit(120s)
  with_config(roomy_portal, () => {
    wait(100ms)
    for number in 1..1000 { _ = join("t{number}") }
    var last = join("last")
    while last.text_at("state") == "waiting" {
      expect last.int_at("estimate_seconds") <= 50
      wait(Duration.from_seconds(last.int_at("check_in_seconds")))
      last = check_in("last")
    }
  })
}

test "quiet sessions still take up the operator's seats in an estimate" {
  with_full_limits(adaptive_portal, () => {
    set_limit(2)
    begin("ann", ahead_of: ["bob"])
    expect reach("bob", "form") == 204
    for ticket in ["cy", "dee"] { _ = join(ticket) }
    pass_seconds(7, ["cy", "dee"])
    expect status().int_at("quiet") == 2 and status().int_at("waiting") == 2

    for (limit, for_cy, for_dee) in [(2, 15, 30), (1, 30, 60)] {
      set_limit(limit)
      expect check_in("cy").int_at("estimate_seconds") == for_cy
      expect check_in("dee").int_at("estimate_seconds") == for_dee
    }
  })
}
