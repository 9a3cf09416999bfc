import ./site { Site }

test "batches of any size clear deleted stories, and no other, even while they're being announced" {
  var site = Site(batch: each(1..8))
  for reader in ["ann", "bo"] { site.subscribe(reader, ["a"]) }
  for story in ["rain", "snow", "tea"] {
    site.write(story, ["a"])
    for _ in 0..2 { site.publish(story) }
  }

  for _ in 0..each(0, 1, 2, 9) { _ = site.take_turn() }
  for story in ["rain", "tea"] { site.delete(story) }
  _ = site.settle()
  for reader in ["ann", "bo"] { expect site.inbox(reader) == [("snow", 2), ("snow", 1)] }
}

test "a step goes on to the clearings that are due next, until its batch is full" {
  var site = Site(batch: 2)
  site.subscribe("ann", ["a"])
  stories: List<Text> = ["rain", "snow", "tea"]
  for story in stories {
    site.write(story, ["a"])
    site.publish(story)
  }

  _ = site.settle()
  for story in stories { site.delete(story) }
  _ = site.step(:clearing)
  expect site.inbox("ann") == [("tea", 1)]
}
