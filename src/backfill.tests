fn audience_of(first: Int, count: Int) -> Audience {
  :naming(Set.of(List.filled_by(count, n => (first + n).zero_pad(max_topic_bytes / 100))))
}

test "a backfill that's asked for again keeps its place, and leaves out no topic" {
  (count, is_begun) = (each(1, 50, 51, 101), each(false, true))
  var backfills: Backfills = store.Table()
  if is_begun {
    backfills.put("tea", Backfill {
      due: Moment.epoch(),
      audience: audience_of(500, 1),
      last_done: ("bo", "1"),
    })
  }

  for first in [0, count] {
    schedule(edit backfills, Moment.epoch(), "tea", audience_of(first, count))
  }

  row = backfills.get("tea") else panic("it has just been scheduled")
  expect (row.last_done is not none) == is_begun
  expect row.waiting() == if count <= 50 { audience_of(0, 2 * count) } else { Audience.everyone }
}
