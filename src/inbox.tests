import server/saved_state

test "an inbox stays in order, after an id from `new_id` and when the clock goes back" {
  start = Clock.now()
  var announcements: Announcements = store.Table(), tx = saved_state.fake_tx("", start)
  announcements.insert(("tea", 1, "ann"), Announcement { id: tx.new_id(), at: start })
  for at, shift in [0s, 0s, 1h, -1h, 0s, 2h] {
    announce(edit announcements, ("tea", at + 2, "ann"), start + shift)
  }

  numbers = announcements.all_by(it => it.all).keys().map(((_, number, _)) => number)
  expect numbers == [1, 2, 3, 4, 5, 6, 7]
}

test "an id from `new_id` begins with the time, as those made here do" {
  now = Clock.now()
  var tx = saved_state.fake_tx("", now)
  expect tx.new_id().first_bytes(time_digits) == id_after(none, ("", 1, ""), now)
}
