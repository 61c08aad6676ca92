// Scenes about who gets a session, and who keeps it.
import tasks
import server/scenarios { power_loss, set_peer, start, wait }
import ./scenes {
  admitted_among, check_in, everyone, gateway, join, leave, olga, open_portal, reach, set_limit,
  status, stay, with_portal_down, with_worker,
}

with scenarios

test "the first to arrive are admitted, and the next when one of them finishes" {
  with_worker(() => {
    for ticket in everyone { _ = join(ticket) }
    wait(5s)
    expect admitted_among(everyone) == "ann bo"
    expect reach("cy", "identity") == 409 and reach("nobody", "upload") == 409
    expect reach("ann", "payment") == 404

    // The upload service is idle at first, but it's reserved for Ann and Bo.
    for step in ["identity", "form", "upload"] {
      expect reach("ann", step) == 204
      wait(5s)
      expect admitted_among(everyone) == "ann bo"
    }

    _ = leave("ann")
    wait(2s)
    expect admitted_among(everyone[1..]) == "bo cy"
  })
}

test "someone who is away is passed, and is first in line on their return" {
  with_portal_down(() => {
    for ticket in everyone { _ = join(ticket) }
    stay(everyone[1..], 35)
    open_portal()
    stay(everyone[1..], 15)
    expect admitted_among(everyone) == "bo cy"

    _ = leave("bo")
    wait(2s)
    expect admitted_among(["ann", "di"]) == "ann"
  })
}

test "a session that's never used goes to the next in line, even if its tab checks in" {
  with_worker(() => {
    for ticket in everyone { _ = join(ticket) }
    stay(everyone, 200)
    expect reach("bo", "identity") == 204
    wait(15s)
    expect check_in("ann").status() == 404
    expect admitted_among(everyone[1..]) == "bo cy"
  })
}

test "a brief disconnection is forgiven just after learning of a session, too" {
  with_worker(() => {
    _ = join("ann")
    wait(110s)

    // Keeping a session isn't a new admission, so the operator's controls don't stop it.
    if each(false, true) {
      set_limit(0)
      expect olga().put("/drain", "").status() == 204
    }

    expect admitted_among(["ann"]) == "ann"
    wait(110s)
    expect check_in("ann").status() == 200 and reach("ann", "identity") == 204
  })
}

test "a failing portal stops admissions, and throws nobody out" {
  with_worker(() => {
    _ = join("ann")
    wait(2s)
    expect reach("ann", "form") == 204
    set_peer("upload", :stall)
    wait(10s)
    _ = join("bo")
    stay(["bo"], 60)
    expect admitted_among(["ann", "bo"]) == "ann"
  })
}

test "whatever fails as a crowd joins, sessions go to the earliest numbers and are kept" {
  with_worker(() => {
    told = simulate(() => tasks.map(everyone, ticket => {
      _ = join(ticket)
      wait(2s)
      check_in(ticket)
    }))

    numbers = everyone.map(ticket => join(ticket).int_at("number"))
    expect numbers.sorted() == [1, 2, 3, 4]

    wait(15s)
    for at, ticket in everyone {
      expect (check_in(ticket).text_at("state") == "admitted") == (numbers[at] <= 2)
      if told[at].end is :status(200) {
        expect told[at].int_at("number") == numbers[at]
        expect told[at].text_at("state") == "waiting" or numbers[at] <= 2
      }
    }
  })
}

test "someone who is applying outlasts a limit of 0, a drain, an outage and downtime, until idle" {
  with_worker(() => {
    _ = join("ann")
    wait(2s)
    expect reach("ann", "form") == 204
    set_limit(0)
    expect olga().put("/drain", "").status() == 204
    set_peer("form", :down)
    power_loss()
    wait(3h)
    start([])

    stay([], 895)
    expect admitted_among(["ann"]) == "ann"
    stay([], 895)
    expect status().text_at("line") == "draining"
    stay([], 10)
    expect status().text_at("line") == "drained" and reach("ann", "upload") == 409
  })
}

test "a repeated call can't vouch for a session that has since ended" {
  with_worker(() => {
    _ = join("Ann")
    wait(2s)
    retrier = gateway().with_header("idempotency-key", "first-step")
    expect retrier.post("/tickets/Ann/steps/form", "").status() == 204
    _ = leave("Ann")
    expect retrier.post("/tickets/Ann/steps/form", "").status() == 409
  })
}
