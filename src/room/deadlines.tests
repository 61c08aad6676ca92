test "a shorter timing takes back no time that was promised" {
  shorter = Timing { check_in_seconds: 1, grace_seconds: 1, idle_seconds: 3 }
  ann = ann_at(each(:waiting, :applying(:form)))
  var hall = Room { last_number: 1 }
  hall.applicants.put("ann", ann)
  _ = hall.reach_step("ann", :form, shorter)
  expect hall.check_in("ann", shorter) == ann
}

test "a session that the round is about to remove has no time left, and never less" {
  expect Room { clock: 11 }.seconds_left(ann_at(:applying(:form))) == 0
}
