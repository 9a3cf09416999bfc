import server/scenarios { kill, set_disk_fault, start, wait }
import ./samples
import ./scenes {
  feed_titles, inbox_entries, publish, sign_up, subscribe, with_server, write_story,
}
import ./site { Site }

const readers: List<Text> = ["ann", "bo", "cy"]

// The readers all follow Tea, whose chapters are on their way.
fn site_with_tea(chapters: Int) -> Site {
  var site = Site(batch: each(1, 100))
  for reader in readers { site.subscribe(reader, ["a"]) }
  site.write("tea", ["a"])
  for _ in 0..chapters { site.publish("tea") }
  site
}

fn Site.adopt(edit self) {
  for key in @state.deliveries.all().keys() { adopt_deliveries(edit @state, [key.0], @now) }
}

test "a deleted story that an earlier build was clearing by a delivery is cleared" {
  var site = site_with_tea(chapters: 2)
  _ = site.settle()
  site.delete("tea")
  site.state.clearings.remove("tea")
  site.state.deliveries.put(("tea", 1), Delivery { due: site.now })
  site.state.deliveries.put(("tea", 3), Delivery { due: none })

  site.adopt()
  _ = site.settle()
  expect site.state.announcements.size() == 0
}

test "the deliveries that an earlier build had begun are finished, in order" {
  var site = site_with_tea(chapters: 4)
  site.state.deliveries.put(("tea", 1), Delivery { due: site.now + 2s })
  site.state.deliveries.put(("tea", 3), Delivery { due: site.now + 1s, last_done: ("bo", "") })

  site.adopt()
  site.publish("tea")
  site.finish(:delivery)
  for reader in readers { expect site.numbers(reader) == [5, 4, 3, 2, 1] }
}

test "a backlog from before there was pinning is pinned, and still announced" {
  var site = site_with_tea(chapters: 0)
  for at in 0..80 {
    site.write("{at}", ["a"])
    site.publish("{at}")
  }

  for key in site.state.deliveries.all().keys() {
    site.state.deliveries.put(key, Delivery { due: site.now })
  }

  site.adopt()
  expect delivery.count_unpinned(site.state.deliveries) == delivery.max_unpinned
  site.finish(:delivery)
  for reader in readers { expect site.inbox(reader).size == 80 }
}

test "the work that this build has under way is left as it is" {
  var site = site_with_tea(chapters: 1)
  site.batch = 1
  _ = site.step(:delivery)
  site.publish("tea")

  before = site.state.deliveries.all().to_list()
  site.adopt()
  expect before.size == 2 and site.state.deliveries.all().to_list() == before
}

test "a catch-up that has no revision takes every link to be new, even one with no history" {
  var site = Site(batch: each(1..5))
  for id, tag in ["a", "b", "a", "a"] { site.write("{id}", [tag]) }
  site.state.links = samples.links_of([samples.broader("a", "c")])
  if each(false, true) { _ = site.connect([samples.broader("x", "y")]) }
  site.subscribe("ann", ["c"])

  site.state.catch_ups.put("a", CatchUpV1 { due: site.now }.upgraded())
  site.finish(:catch_up)
  expect site.state.backfills.all().keys().join("") == "023"
}

test "a server with its own work under way starts on a full disk" with scenarios {
  with_server(() => {
    (wren, ann) = (sign_up("wren"), sign_up("ann"))
    _ = subscribe(ann, ["Fluff"])
    publish(wren, write_story(wren, "Tea", ["Fluff"]))
    set_disk_fault(:full)
    kill()
    start([])
    expect feed_titles(ann) == "Tea" and inbox_entries(ann) == ""

    set_disk_fault(:ok)
    wait(2m)
    expect inbox_entries(ann) == "Tea 1"
  })
}
