import ./delivery { Delivery }
import ./site { Site }

const readers: List<Text> = ["ann", "bo", "cy"]

// The readers all follow Tea, whose chapters are on their way.
fn site_with_tea(chapters: Int) -> Site {
  var site = Site(batch: each(1, 100))
  for reader in readers { site.subscribe(reader, ["a"]) }
  site.write("tea", ["a"])
  for _ in 0..chapters { site.publish("tea") }
  site
}

fn Site.adopt(edit self) { adopt_deliveries(edit @state, ["tea"], @now) }

test "a deleted story that an earlier build was clearing by a delivery is cleared" {
  var site = site_with_tea(chapters: 2)
  _ = site.settle()
  site.delete("tea")
  site.state.clearings.remove("tea")
  site.state.deliveries.put(("tea", 1), Delivery { due: site.now })
  site.state.deliveries.put(("tea", 3), Delivery { due: none })

  site.adopt()
  _ = site.settle()
  expect site.state.announcements.size() == 0
}
