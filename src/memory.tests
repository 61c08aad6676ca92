// Scenes in which memory is so full that the store refuses every change that adds data.
import runtime
import server/scenarios { anonymous, wait }
import ./scenes { admitted_among, join, set_limit, with_short_timings }

with scenarios

fn healthz() -> Int { anonymous().get("/healthz").status() }

test "the worker is unhealthy while memory keeps it from admitting anyone" {
  with_short_timings(() => {
    set_limit(0)
    _ = join("ann")
    runtime.simulate_memory_shortage(true)
    set_limit(1)
    for second in 1..=20 {
      wait(1s)
      expect admitted_among(["ann"]) == ""
      if second >= 10 { expect healthz() == 503 }
    }

    runtime.simulate_memory_shortage(false)
    wait(2s)
    expect admitted_among(["ann"]) == "ann" and healthz() == 200
  })
}
