// Scenes about what `GET /healthz` says.
import server/scenarios { anonymous, set_disk_fault, wait }
import ./scenes { check_in, join, set_limit, with_short_timings }

with scenarios

fn healthz() -> Int { anonymous().get("/healthz").status() }

test "the worker is unhealthy while check-ins can't be saved, and they cost nobody their place" {
  with_short_timings(() => {
    set_limit(0)
    _ = join("ann")
    wait(1s)
    expect healthz() == 200

    set_disk_fault(:full)
    for second in 1..=20 {
      wait(1s)
      expect check_in("ann").status() == 507
      if second >= 5 { expect healthz() == 503 }
    }

    set_disk_fault(:ok)
    wait(5s)
    expect healthz() == 200 and check_in("ann").int_at("number") == 1
  })
}
