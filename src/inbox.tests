import server/saved_state

test "an inbox stays in order, after an id from `new_id` and when the clock goes back" {
  start = Clock.now()
  var announcements: Announcements = store.Table(), tx = saved_state.fake_tx("", start)
  announcements.insert(("tea", 1, "ann"), Announcement { id: tx.new_id(), at: start })
  var given: LastIds = Map()
  is_step_each = each(true, false)
  for at, shift in [0s, 0s, 1h, -1h, 0s, 2h] {
    if is_step_each { given = Map() }
    announce(edit announcements, edit given, ("tea", at + 2, "ann"), start + shift)
  }

  numbers = announcements.all_by(it => it.all).keys().map(((_, number, _)) => number)
  expect numbers == [1, 2, 3, 4, 5, 6, 7]
}

test "an id from `new_id` begins with the time, as those made here do" {
  now = Clock.now()
  var tx = saved_state.fake_tx("", now)
  expect tx.new_id().first_bytes(time_digits) == id_after(none, ("", 1, ""), now)
}

test "a new announcement's id comes after that of one which was removed in the same second" {
  now = Clock.now()
  var announcements: Announcements = store.Table(), given: LastIds = Map()
  announce(edit announcements, edit given, ("tea", 1, "ann"), now)
  remove(edit announcements, ("tea", 1, "ann"))
  given = Map()
  announce(edit announcements, edit given, ("tea", 2, "ann"), now)

  [removed, new] = announcements.all().values() else panic("a removed one keeps its row")
  expect removed.id < new.id
}

test "batches of any size list the read and the unread in one order, without the removed" {
  (count, only_unread) = (each(1..=7), each(false, true))
  var announcements: Announcements = store.Table()
  for number in 1..=9 {
    announcements.insert(("tea", number, "ann"), Announcement {
      id: "{number}",
      at: Moment.epoch(),
      is_read: number is 2 | 3 | 4 | 8,
      is_removed: number is 3 | 6 | 9,
    })
  }

  var ids = List<Text>()
  loop {
    batch = last_ids(announcements, "ann", only_unread, ids.last(), count)
    ids.extend(batch)
    if batch.size < count { break }
  }

  expect ids.join("") == if only_unread { "751" } else { "875421" }
}
