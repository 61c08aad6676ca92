// Scenes about joining the line, and keeping a place in it.
import tasks
import server/scenarios { move_clock, power_loss, set_disk_fault, start, wait }
import ./configs { Config, adaptive_portal }
import ./scenes {
  check_in, everyone, join, leave, olga, restart_with_config, set_limit, stay, with_config,
  with_portal_down,
}

with scenarios

test "places are given out in order, and outlast a loss of power" {
  with_portal_down(() => {
    expect join("ann").int_at("number") == 1
    expect join("bo").int_at("number") == 2

    power_loss()
    start([])
    expect join("cy").int_at("number") == 3
    expect join("ann").int_at("number") == 1
  })
}

test "a ticket that joins from several tabs at once gets one place, whatever fails" {
  with_portal_down(() => {
    _ = simulate(() => tasks.map_index(3, _ => join("ann")))
    expect join("ann").int_at("number") == 1
    expect join("bo").int_at("number") == 2
  })
}

test "a ticket has at most 256 bytes" {
  with_portal_down(() => {
    expect join("t".repeat(256)).status() == 200
    expect join("t".repeat(257)).status() == 404
  })
}

test "a brief disconnection is forgiven, and a long one isn't" {
  with_portal_down(() => {
    for ticket in ["ann", "bo", "cy"] { _ = join(ticket) }
    stay(["cy"], 150)
    expect check_in("cy").int_at("ahead") == 0
    expect check_in("ann").int_at("number") == 1
    expect check_in("cy").int_at("ahead") == 1

    stay(["ann", "cy"], 5)
    expect check_in("bo").status() == 404
    expect join("bo").int_at("ahead") == 2
  })
}

test "leaving gives up the place, and is safe to repeat" {
  with_portal_down(() => {
    for ticket in ["ann", "bo"] { _ = join(ticket) }
    for _ in 0..2 { expect leave("ann").status() == 204 }
    expect check_in("ann").status() == 404
    expect check_in("bo").int_at("ahead") == 0
  })
}

test "the worker's downtime and a jump of the clock cost nobody their place" {
  with_portal_down(() => {
    for ticket in ["ann", "bo"] { _ = join(ticket) }
    power_loss()
    wait(3h)
    start([])
    move_clock(each(24h, -24h))
    wait(10s)
    expect check_in("bo").int_at("ahead") == 1
  })
}

test "a full disk costs nobody their place" {
  with_portal_down(() => {
    for ticket in ["ann", "bo"] { _ = join(ticket) }
    wait(2s)
    set_disk_fault(:full)
    for _ in 0..20 {
      wait(15s)
      for ticket in ["ann", "bo"] { _ = check_in(ticket) }
    }

    set_disk_fault(:ok)
    wait(10s)
    expect check_in("bo").int_at("ahead") == 1
  })
}

test "someone who is away loses no grace while the disk won't take their reconnection" {
  with_portal_down(() => {
    for ticket in ["ann", "bo"] { _ = join(ticket) }
    stay(["bo"], 140)
    set_disk_fault(each(:full, :error, :slow(20s)))
    for _ in 0..8 {
      wait(5s)
      _ = check_in("ann")
    }

    set_disk_fault(:ok)
    start([])
    expect check_in("ann").int_at("number") == 1
  })
}

test "a full line turns away newcomers, but not those who reconnect" {
  with_portal_down(() => {
    for ticket in everyone { _ = join(ticket) }
    wait(60s)
    expect join("ed").text_at("error") == "line_full"
    expect join("bo").int_at("number") == 2

    _ = leave("ann")
    expect join("ed").int_at("number") == 5
  })
}

test "lowering max_tickets throws nobody out, and turns newcomers away until there's room" {
  with_config(adaptive_portal, () => {
    set_limit(0)
    for ticket in ["ann", "bob", "cy"] { _ = join(ticket) }
    restart_with_config(Config { ..adaptive_portal, max_tickets: 2 })
    expect ["ann", "bob", "cy"].map(ticket => join(ticket).int_at("number")) == [1, 2, 3]
    expect join("dee").text_at("error") == "line_full"

    expect olga().put("/drain", "").status() == 204
    expect join("dee").text_at("error") == "line_closed"
    expect olga().delete("/drain").status() == 204

    _ = leave("ann")
    expect join("dee").text_at("error") == "line_full"
    _ = leave("bob")
    dee = join("dee")
    expect dee.int_at("number") == 4 and dee.int_at("ahead") == 1
  })
}
