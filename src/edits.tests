import ./inbox
import ./samples
import ./site { Site }

test "a removed member's subscriptions, exclusions and inbox are deleted" {
  var site = Site(), tx = saved_state.fake_tx("ann", Moment.epoch())
  site.subscribe("ann", ["Fluff"])
  site.state.exclusions.put(("ann", "0"), samples.exclusion("ann", "Spiders"))
  site.write("tea", ["Fluff"])
  for _ in 0..2 { site.publish("tea") }
  _ = site.settle()
  inbox.remove(edit site.state.announcements, ("tea", 2, "ann"))
  expect site.state.announcements.size() == 2

  while site.state.remove_member(edit tx, "ann") {}
  expect site.state.subscriptions.size() == 0 and site.state.exclusions.size() == 0
  expect site.state.announcements.size() == 0
}
