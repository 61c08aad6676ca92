// Scenes in which a tab goes on checking in after its applicant has stopped doing anything.
import server/scenarios { Reply }
import ./scenes {
  admitted_among, begin, check_in, join, next_second, reach, set_limit, with_short_timings,
}

with scenarios

test "a forgotten tab runs out, and its session goes to the next in line" {
  joins_again = each(false, true)
  with_short_timings(() => {
    set_limit(1)
    begin("ann", ahead_of: ["bob"])
    var told: List<Reply> = []
    for _ in 1..=18 {
      next_second()
      told.push(if joins_again { join("ann") } else { check_in("ann") })
      expect admitted_among(["bob"]) == ""
    }

    next_second()
    expect check_in("ann").status() == 404 and admitted_among(["bob"]) == "bob"
    expect told.map(reply => reply.int_at("expires_in_seconds"))
      == [10, 10, 10, 10, 10, 10, 10, 10, 9, 8, 7, 6, 5, 4, 3, 2, 1, 0]
  })
}

test "every step call starts the count again, even for the same step" {
  with_short_timings(() => {
    set_limit(1)
    begin("ann", ahead_of: ["bob"])
    for second in 1..=60 {
      next_second()
      if second is 16 | 32 | 48 { expect reach("ann", "form") == 204 }
      left = check_in("ann").int_at("expires_in_seconds")
      match second {
        15 => expect left == 3
        17 => expect left == 10
        60 => expect left == 6
        else => {}
      }

      expect check_in("bob").text_at("state") == "waiting"
    }
  })
}

test "a session that hasn't begun says when it expires, too" {
  with_short_timings(() => {
    _ = join("ann")
    for _ in 0..2 { next_second() }
    reply = check_in("ann")
    expect reply.text_at("state") == "admitted" and reply.int_at("expires_in_seconds") == 12
  })
}
