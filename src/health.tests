// Scenes about what `GET /healthz` says.
import server/scenarios { DiskFault, consistently, set_disk_fault, set_peer, wait }
import ./scenes { check_in, healthz, join, olga, reach, set_limit, with_short_timings }

with scenarios

test "the worker is unhealthy while check-ins can't be saved, and they cost nobody their place" {
  with_short_timings(() => {
    set_limit(0)
    _ = join("ann")
    wait(1s)
    expect healthz() == 200

    set_disk_fault(:full)
    for second in 1..=20 {
      wait(1s)
      expect check_in("ann").status() == 507
      if second >= 5 { expect healthz() == 503 }
    }

    set_disk_fault(:ok)
    wait(5s)
    expect healthz() == 200 and check_in("ann").int_at("number") == 1
  })
}

// In several of these, the rounds have nothing to save.
type Situation = empty | waiting | applying | paused | drained | portal_down

fn arrange(situation: Situation) {
  match situation {
    :empty => {}
    :waiting => {
      set_limit(0)
      _ = join("ann")
    }
    :applying => {
      _ = join("ann")
      wait(2s)
      expect reach("ann", "form") == 204
    }
    :paused => {
      set_limit(0)
      for number in 1..=20 { _ = join("t{number}") }
      wait(3s)
    }
    :drained => expect olga().put("/drain", "").status() == 204
    :portal_down => {
      set_peer("form", :down)
      wait(6s)
    }
  }
}

type Trouble = full | failing | hanging
type Seconds = Int where 1 <= it <= 60
type Milliseconds = Int where 0 <= it <= 1000

test "health follows the disk within 5 seconds, whatever the room is doing, and with no calls" (
  situation: Situation,
  trouble: Trouble,
  begins_after: Milliseconds,
  seconds: Seconds,
) {
  set_time_limit(120s)

  // A hang is one slow sync. The fake disk can't end one early, so it mustn't last the 30 seconds
  // after which a second may begin.
  lasts = 5s + Duration.from_seconds(if trouble is :hanging { min(seconds, 20) } else { seconds })
  fault: DiskFault = match trouble {
    :full => :full
    :failing => :error
    :hanging => :slow(lasts + 1s)
  }

  with_short_timings(() => {
    arrange(situation)
    expect consistently(2s, () => healthz() == 200)

    wait(Duration.from_ms(begins_after))
    set_disk_fault(fault, optional: true)
    ends = Clock.monotonic() + lasts
    wait(5s)
    while Clock.monotonic() < ends {
      expect healthz() == 503
      wait(400ms)
    }

    set_disk_fault(:ok)
    wait(5s)
    expect consistently(2s, () => healthz() == 200)
  })
}

test "the worker stays healthy while its rounds have nothing to do" {
  with_short_timings(() => {
    arrange(each(Situation.all))
    expect consistently(30s, () => healthz() == 200)
  })
}

// A nearly full disk can do this, by taking small writes and refusing larger ones.
test "the worker is unhealthy while calls can't be saved, even if its own changes can" {
  with_short_timings(() => {
    for _ in 0..10 {
      set_disk_fault(:error)
      expect join("ann").status() == 503
      set_disk_fault(:ok)
      wait(2s)
      expect healthz() == 503
    }

    wait(3s)
    expect healthz() == 200

    // A refusal isn't a failure to save.
    expect check_in("nobody").status() == 404 and reach("nobody", "form") == 409
    expect consistently(2s, () => healthz() == 200)
  })
}
