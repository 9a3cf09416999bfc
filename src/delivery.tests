import tasks
import server/private_rows { Private }
import server/scenarios { wait }
import ./interests { Subscription }
import ./samples
import ./scenes {
  chapter_json, exclude, inbox_entries, publish, sign_up, story_json, subscribe, with_server,
  write_story,
}
import ./stories { Chapter }
import ./tags { Tag }

test "a chapter is announced once, to those who had subscribed by then" with scenarios {
  with_server(() => {
    (wren, ann, bo) = (sign_up("wren"), sign_up("ann"), sign_up("bo"))
    tea = write_story(wren, "Tea", ["Fluff", "Cafe"])
    for tag in ["Fluff", "Cafe"] { _ = subscribe(ann, [tag]) }
    publish(wren, tea)
    _ = subscribe(bo, ["Fluff"])
    publish(wren, tea)
    expect inbox_entries(ann) == "Tea 2, Tea 1"
    expect inbox_entries(bo) == "Tea 2"

    first = ann.get("/inbox").text_at("items.1.id")
    expect bo.post("/inbox/{first}/read", "").status() == 404
    expect ann.post("/inbox/{first}/read", "").status() == 204
    expect inbox_entries(ann, "?unread=true") == "Tea 2"

    expect wren.delete("/stories/{tea}").status() == 204
    expect inbox_entries(ann) == ""
  })
}

test "an inbox follows a writer's new tags, and an exclusion hides what's in it" with scenarios {
  with_server(() => {
    (wren, ann) = (sign_up("wren"), sign_up("ann"))
    _ = subscribe(ann, ["Fluff"])
    exclusion = exclude(ann, "Spiders")
    tea = write_story(wren, "Tea", [])
    publish(wren, tea)
    expect inbox_entries(ann) == ""

    _ = wren.put("/stories/{tea}", story_json("Tea", ["Fluff"]))
    expect inbox_entries(ann) == "Tea 1"
    _ = wren.put("/stories/{tea}", story_json("Tea", ["Fluff", "Spiders"]))
    publish(wren, tea)
    expect inbox_entries(ann) == ""

    _ = ann.delete("/exclusions/{exclusion}")
    expect inbox_entries(ann) == "Tea 2, Tea 1"
  })
}

test "whatever fails, each reader hears once of a chapter that's sent again" with scenarios {
  set_time_limit(5m)
  with_server(() => {
    (wren, readers) = (sign_up("wren"), [sign_up("ann"), sign_up("bo")])
    for reader in readers { _ = subscribe(reader, ["Fluff"]) }
    path = "/stories/{write_story(wren, "Tea", ["Fluff"])}/chapters"
    sender = wren.with_header("idempotency-key", "first")
    simulate(() => {
      _ = sender.post(path, chapter_json)
      wait(1s)
    })

    expect sender.post(path, chapter_json).status() == 201
    wait(2m)
    for reader in readers { expect inbox_entries(reader) == "Tea 1" }
  })
}

fn deliver_all(edit state: State, batch: Size) {
  tx = saved_state.fake_tx("", Moment.epoch())
  while state.deliveries.all_by(it => it.due.index).keys().first() is some(key) {
    deliver(edit state, tx, key, batch)
  }
}

fn late_chapter() -> Chapter {
  Chapter { id: "z", writer: "wren", title: "Next", text_bytes: 1 }
}

test "batches of any size reach every reader, and clear a deleted story" {
  batch = each(1..8)
  var state = State {}
  state.stories.put("tea", samples.story(["a", "b"]))
  for number in 1..=2 { state.chapters.put(("tea", number), late_chapter()) }

  for reader, tag in ["a", "b", "b", "c", "a", "b"] {
    state.subscriptions.put(("{reader}", "1"), Private("{reader}", Subscription {
      tags: [Tag(tag)],
    }))
  }

  schedule(edit state.deliveries, Moment.epoch(), "tea")
  deliver_all(edit state, batch)
  expect state.announcements.size() == 10

  state.remove_story("tea", Moment.epoch())
  deliver_all(edit state, batch)
  expect state.announcements.size() == 0
}

// Ann follows every story. The last of them is the first to be due, and the first is the last.
fn backlog(stories: Size) -> State {
  var state = State {}
  state.subscriptions.put(("ann", "1"), Private("ann", Subscription { tags: [Tag("s0")] }))
  for at in 0..stories {
    state.stories.put("{at}", samples.story(["s0"]))
    state.add_chapter(("{at}", 1), late_chapter(), "a", Moment.from_seconds(stories - at))
  }

  state
}

fn announced(state: State) -> List<Text> {
  state.announcements.all().to_list().sorted_by(((_, it)) => it.id[..]).map(((key, _)) => key.0)
}

test "a step goes on to the deliveries that are due next, in order, until its batch is full" {
  batch = each(1..=6)
  var state = backlog(5)
  deliver(edit state, saved_state.fake_tx("", Moment.from_seconds(4)), ("4", 1), batch)
  due: List<Text> = ["4", "3", "2", "1"]
  expect announced(state) == due.first_items(batch)
}

test "a step that has walked many links takes no more deliveries" {
  var state = backlog(2)
  for n in 0..300 { state.links.put("{n}", samples.synonym("s{n}", "s{n + 1}")) }
  deliver(edit state, saved_state.fake_tx("", Moment.from_seconds(2)), ("1", 1), batch: 3)
  expect announced(state) == ["1"]
}

// An earlier build ran a story's deliveries side by side, and each went on to the last chapter.
test "the deliveries that an earlier build had begun are finished, in order" {
  var state = State {}
  state.stories.put("tea", samples.story(["a"]))
  for reader in ["ann", "bo", "cy"] {
    state.subscriptions.put((reader, "1"), Private(reader, Subscription { tags: [Tag("a")] }))
  }

  for number in 1..=4 { state.chapters.put(("tea", number), late_chapter()) }
  state.deliveries.put(("tea", 1), Delivery { due: Moment.from_seconds(2) })
  state.deliveries.put(("tea", 3), Delivery { due: Moment.from_seconds(1), last_done: ("bo", "1") })
  state.add_chapter(("tea", 5), late_chapter(), "a", Moment.epoch())
  deliver_all(edit state, each(1, 100))
  numbers = state.announcements.all_by(it => it.all).keys().map(((_, number, _)) => "{number}")
  expect numbers.join("") == "123451234512345"
}

test "a delivery that has begun stops if everyone subscribed after its chapters" {
  var state = State {}
  state.stories.put("tea", samples.story(["a"]))
  state.chapters.put(("tea", 1), Chapter { ..late_chapter(), id: "0" })
  for reader in ["ann", "bo", "cy"] {
    state.subscriptions.put((reader, "1"), Private(reader, Subscription { tags: [Tag("a")] }))
  }

  state.deliveries.put(("tea", 1), Delivery { due: Moment.epoch(), last_done: ("cy", "1") })
  deliver(edit state, saved_state.fake_tx("", Moment.epoch()), ("tea", 1), batch: 1)
  expect state.deliveries.size() == 0 and state.announcements.size() == 0
}
