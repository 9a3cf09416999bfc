import server/scenarios { wait }
import ./samples
import ./scenes {
  chapter_json, exclude, inbox_entries, publish, sign_up, story_json, subscribe, with_server,
  write_story,
}
import ./site { Site }

test "a chapter is announced once, to those who had subscribed by then" with scenarios {
  with_server(() => {
    (wren, ann, bo) = (sign_up("wren"), sign_up("ann"), sign_up("bo"))
    tea = write_story(wren, "Tea", ["Fluff", "Cafe"])
    for tag in ["Fluff", "Cafe"] { _ = subscribe(ann, [tag]) }
    publish(wren, tea)
    _ = subscribe(bo, ["Fluff"])
    publish(wren, tea)
    expect inbox_entries(ann) == "Tea 2, Tea 1"
    expect inbox_entries(bo) == "Tea 2"

    first = ann.get("/inbox").text_at("items.1.id")
    expect bo.post("/inbox/{first}/read", "").status() == 404
    expect ann.post("/inbox/{first}/read", "").status() == 204
    expect inbox_entries(ann, "?unread=true") == "Tea 2"

    expect wren.delete("/stories/{tea}").status() == 204
    expect inbox_entries(ann) == ""
  })
}

test "an inbox follows a writer's new tags, and an exclusion hides what's in it" with scenarios {
  with_server(() => {
    (wren, ann) = (sign_up("wren"), sign_up("ann"))
    _ = subscribe(ann, ["Fluff"])
    exclusion = exclude(ann, "Spiders")
    tea = write_story(wren, "Tea", [])
    publish(wren, tea)
    expect inbox_entries(ann) == ""

    _ = wren.put("/stories/{tea}", story_json("Tea", ["Fluff"]))
    expect inbox_entries(ann) == "Tea 1"
    _ = wren.put("/stories/{tea}", story_json("Tea", ["Fluff", "Spiders"]))
    publish(wren, tea)
    expect inbox_entries(ann) == ""

    _ = ann.delete("/exclusions/{exclusion}")
    expect inbox_entries(ann) == "Tea 2, Tea 1"
  })
}

test "whatever fails, each reader hears once of a chapter that's sent again" with scenarios {
  set_time_limit(5m)
  with_server(() => {
    (wren, readers) = (sign_up("wren"), [sign_up("ann"), sign_up("bo")])
    for reader in readers { _ = subscribe(reader, ["Fluff"]) }
    path = "/stories/{write_story(wren, "Tea", ["Fluff"])}/chapters"
    sender = wren.with_header("idempotency-key", "first")
    simulate(() => {
      _ = sender.post(path, chapter_json)
      wait(1s)
    })

    expect sender.post(path, chapter_json).status() == 201
    wait(2m)
    for reader in readers { expect inbox_entries(reader) == "Tea 1" }
  })
}

test "batches of any size reach every reader, and clear a deleted story" {
  var site = Site(batch: each(1..8))
  for reader, tag in ["a", "b", "b", "c", "a", "b"] { site.subscribe("{reader}", [tag]) }
  site.write("tea", ["a", "b"])
  for _ in 0..2 { site.publish("tea") }
  site.finish(:delivery)
  expect site.state.announcements.size() == 10

  site.delete("tea")
  site.finish(:clearing)
  expect site.state.announcements.size() == 0
}

// Ann follows every story. They come due a second apart, from the last to the first.
fn backlog(stories: Size, batch: Size) -> Site {
  var site = Site(batch)
  site.subscribe("ann", ["s0"])
  for at in reverse 0..stories {
    site.now += 1s
    site.write("{at}", ["s0"])
    site.publish("{at}")
  }

  site
}

fn announced(site: Site) -> List<Text> { site.inbox("ann").reversed().map(((story, _)) => story) }

test "a step goes on to the deliveries that are due next, in order, until its batch is full" {
  var site = backlog(5, batch: each(1..=6))
  site.now -= 1s
  _ = site.step(:delivery)
  due: List<Text> = ["4", "3", "2", "1"]
  expect announced(site) == due.first_items(site.batch)
}

test "a step that has walked many links takes no more deliveries" {
  var site = backlog(2, batch: 3)
  site.state.links = samples.links_of(List.filled_by(300, n => samples.synonym("s{n}", "s{n + 1}")))
  _ = site.step(:delivery)
  expect announced(site) == ["1"]
}

test "a story's deliveries wait for its first, and a long backlog is pinned as it grows" {
  var site = backlog(3 * max_unpinned, batch: 1)
  expect 0 < count_unpinned(site.state.deliveries) <= max_unpinned

  oldest = "{3 * max_unpinned - 1}"
  site.publish(oldest)
  expect site.state.deliveries.all().under(oldest).values().map(it => it.due is none)
    == [false, true]
  site.finish(:delivery)
  expect announced(site).size == 3 * max_unpinned + 1
}

test "a tag change pins every delivery, however many there are" {
  var site = backlog(2 * max_unpinned, batch: 1)
  for key in site.state.deliveries.all().keys() {
    site.state.deliveries.put(key, Delivery { due: site.now })
  }

  _ = site.connect([samples.synonym("s0", "s1")])
  expect count_unpinned(site.state.deliveries) == 0
}

test "a delivery that has begun stops if everyone subscribed after its chapters" {
  var site = Site(batch: 1)
  site.write("tea", ["a"])
  site.publish("tea")
  for reader in ["ann", "bo", "cy"] { site.subscribe(reader, ["a"]) }

  site.state.deliveries.put(("tea", 1), Delivery { due: site.now, last_done: ("cy", "") })
  _ = site.step(:delivery)
  expect site.state.deliveries.size() == 0 and site.state.announcements.size() == 0
}
