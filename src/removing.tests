// Readers clearing announcements out of their inboxes.
import tasks
import server/scenarios { anonymous, kill, start, TestClient, wait }
import ./scenes {
  apply, column, exclude, feed_titles, inbox_entries, log_in, propose, publish, sign_up, story_json,
  subscribe, undo, with_server, write_story,
}

with scenarios

const all_five = "Epic 3, Epic 2, Epic 1, Tea 2, Tea 1"

// `ids` has those of Ann's announcements, by names such as "Tea 1".
data Cast {
  wren: TestClient,
  ann: TestClient,
  bob: TestClient,
  tea: Text,
  epic: Text,
  ids: Map<Text, Text>,
}

// Ann and Bob follow "Fluff", and have each been told of all five chapters.
fn Cast.new() -> Cast {
  (wren, ann, bob) = (sign_up("wren"), sign_up("ann"), sign_up("bob"))
  for reader in [ann, bob] { _ = subscribe(reader, ["Fluff"]) }
  (tea, epic) = (write_story(wren, "Tea", ["Fluff"]), write_story(wren, "Epic", ["Fluff"]))
  for story in [tea, tea, epic, epic, epic] {
    publish(wren, story)
    wait(2s)
  }

  expect inbox_entries(ann) == all_five
  var ids = Map<Text, Text>()
  names = all_five.split_text(", ").list()
  for at, id in column(ann.get("/inbox"), "id") { ids[names[at]] = id }
  Cast { wren, ann, bob, tea, epic, ids }
}

fn Cast.path_of(self, name: Str) -> Text { "/inbox/{@ids[name]}" }

fn Cast.remove(self, name: Str) -> Int { @ann.delete(@path_of(name)).status() }

fn Cast.remove_epic(self) -> Int { @ann.delete("/inbox?story={@epic}").status() }

fn Cast.mark_read(self, name: Str) -> Int { @ann.post("{@path_of(name)}/read", "").status() }

test "removing an announcement, read or not, leaves the others as they were" {
  with_server(() => {
    cast = Cast()
    for name in ["Tea 1", "Epic 1"] { expect cast.mark_read(name) == 204 }
    for name in ["Tea 1", "Epic 2"] { expect cast.remove(name) == 204 }
    if each(false, true) {
      kill()
      start([])
    }

    expect inbox_entries(cast.ann) == "Epic 3, Epic 1, Tea 2"
    page = cast.ann.get("/inbox")
    expect column(page, "id") == ["Epic 3", "Epic 1", "Tea 2"].map(name => cast.ids[name])
    expect [0, 1, 2].map(at => page.json_at("items.{at}.is_read")) == ["false", "true", "false"]
    expect inbox_entries(cast.ann, "?unread=true") == "Epic 3, Tea 2"
    expect cast.remove("Epic 2") == 404 and cast.mark_read("Epic 2") == 404
    expect inbox_entries(cast.bob) == all_five
  })
}

test "removing a story's announcements isn't unsubscribing" {
  with_server(() => {
    cast = Cast()
    for _ in 0..2 {
      expect cast.remove_epic() == 204
      expect inbox_entries(cast.ann) == "Tea 2, Tea 1"
    }

    expect feed_titles(cast.ann) == "Epic, Tea"
    publish(cast.wren, cast.epic)
    for query in ["", "?unread=true"] {
      expect inbox_entries(cast.ann, query) == "Epic 4, Tea 2, Tea 1"
    }
  })
}

test "nobody else can remove an announcement, and a refused request removes nothing" {
  with_server(() => {
    cast = Cast()
    for other in [cast.bob, cast.wren, log_in("root")] {
      expect other.delete(cast.path_of("Tea 1")).status() == 404
    }

    for path in [cast.path_of("Tea 1"), "/inbox?story={cast.tea}"] {
      expect anonymous().delete(path).status() == 401
    }

    expect cast.wren.delete("/inbox?story={cast.tea}").status() == 204
    for path in ["/inbox", "/inbox?story="] { expect cast.ann.delete(path).status() == 400 }
    for id in ["unknown", "f".repeat(4_000)] {
      expect cast.ann.delete("/inbox/{id}").status() == 404
      expect cast.ann.delete("/inbox?story={id}").status() == 404
    }

    for reader in [cast.ann, cast.bob] { expect inbox_entries(reader) == all_five }
  })
}

test "a page's `next` still works when all of that page has been removed" {
  with_server(() => {
    cast = Cast()
    query = each("?limit=2", "?limit=2&unread=true")
    expect inbox_entries(cast.ann, query) == "Epic 3, Epic 2"
    next = cast.ann.get("/inbox{query}").text_at("next")
    for name in ["Epic 3", "Epic 2"] { expect cast.remove(name) == 204 }
    expect inbox_entries(cast.ann, "{query}&from={next}") == "Epic 1, Tea 2"
  })
}

test "hidden announcements can be removed too" {
  with_server(() => {
    cast = Cast()
    exclusion = exclude(cast.ann, "Fluff")
    expect inbox_entries(cast.ann) == ""
    expect cast.remove("Tea 2") == 204 and cast.remove_epic() == 204
    expect cast.ann.delete("/exclusions/{exclusion}").status() == 204
    expect inbox_entries(cast.ann) == "Tea 1"
  })
}

test "a removed announcement stays away when its story is delivered again" {
  with_server(() => {
    (cast, root) = (Cast(), log_in("root"))
    expect cast.remove("Tea 1") == 204
    expect cast.wren.put("/stories/{cast.tea}", story_json("Tea", ["Soft"])).status() == 200
    merger = propose(root, "synonym", "Soft", "Fluff")
    for _ in 0..2 {
      apply(root, merger)
      expect inbox_entries(cast.ann) == "Epic 3, Epic 2, Epic 1, Tea 2"
      undo(root, merger)
    }

    expect cast.wren.put("/stories/{cast.tea}", story_json("Tea", ["Fluff"])).status() == 200
    expect inbox_entries(cast.ann) == "Epic 3, Epic 2, Epic 1, Tea 2"
  })
}

test "of several requests at once, one removes an announcement, and none brings it back" {
  with_server(() => {
    cast = Cast()
    statuses = simulate(only: [], () => tasks.map_index(4, i => match i {
      0 | 1 => cast.remove("Tea 1")
      2 => cast.mark_read("Tea 1")
      else => cast.wren.put("/stories/{cast.tea}", story_json("Tea", ["Fluff", "Cafe"])).status()
    }))

    expect statuses[..2].sorted() == [204, 404] and statuses[2] is 204 | 404 and statuses[3] == 200
    expect inbox_entries(cast.ann) == "Epic 3, Epic 2, Epic 1, Tea 2"
    expect inbox_entries(cast.bob) == all_five
  })
}

test "whatever fails, a story's announcements are removed all together or not at all" {
  set_time_limit(5m)
  with_server(() => {
    cast = Cast()
    reply = simulate(() => cast.ann.delete("/inbox?story={cast.epic}"))
    wait(2m)
    left = inbox_entries(cast.ann)
    expect left == "Tea 2, Tea 1" or (left == all_five and reply.end is not :status(204))
    expect inbox_entries(cast.bob) == all_five
  })
}
