// In these scenes, memory is so full that the store refuses every change that adds data.
import runtime
import server/scenarios { wait }
import ./scenes {
  admitted_among, check_in, healthz, join, pass_seconds, reach, set_limit, with_short_timings,
}

with scenarios

test "the worker is unhealthy while memory keeps it from admitting anyone" {
  with_short_timings(() => {
    set_limit(0)
    _ = join("ann")
    runtime.simulate_memory_shortage(true)
    set_limit(1)
    for second in 1..=20 {
      wait(1s)
      expect admitted_among(["ann"]) == ""
      if second >= 10 { expect healthz() == 503 }
    }

    runtime.simulate_memory_shortage(false)
    wait(2s)
    expect admitted_among(["ann"]) == "ann" and healthz() == 200
  })
}

type Stage = waiting | away | admitted | applying
type Seconds = Int where 1 <= it <= 40

// With these timings, two check-ins take four seconds.
type RetrySeconds = Int where 1 <= it <= 3

test "whatever someone holds when memory fills, they keep it for as long as they keep calling" (
  stage: Stage,
  lasts: Seconds,
  retries_every: RetrySeconds,
) {
  with_short_timings(() => {
    set_limit(if stage is :waiting | :away { 0 } else { 1 })
    _ = join("ann")
    pass_seconds(if stage is :away { 10 } else { 1 }, [])
    if stage is :applying { expect reach("ann", "form") == 204 }

    runtime.simulate_memory_shortage(true)
    for _ in 0..lasts by retries_every {
      status = if stage is :waiting | :away {
        check_in("ann").status()
      } else {
        reach("ann", "upload")
      }

      expect status is 200 | 204 | 507
      wait(Duration.from_seconds(retries_every))
    }

    runtime.simulate_memory_shortage(false)
    expect check_in("ann").int_at("number") == 1

    set_limit(1)
    pass_seconds(1, ["ann"])
    expect reach("ann", "upload") == 204
  })
}

test "returns add a third to the memory of those who are away, going by their tickets' sizes" {
  var hall = Room.new()
  expect percent_added_by_returns(hall) == 0
  room.put_at(edit hall, "a".repeat(256), :away)
  expect percent_added_by_returns(hall) == 33

  other = each(room.Stage.waiting, :admitted, :applying(:identity), :applying(:upload))
  room.put_at(edit hall, "b", other)
  expect percent_added_by_returns(hall) == 30
  room.put_at(edit hall, "c".repeat(256), other)
  expect percent_added_by_returns(hall) == 13
}
