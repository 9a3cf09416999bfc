// What readers and volunteers see of a change, mostly as "MCD" moves from one idea to another.
import tasks
import server/scenarios { kill, power_loss, Reply, start, TestClient, wait }
import ./scenes {
  apply_change, change_json, column, exclude, feed_titles, inbox_entries, link_json, log_in,
  new_volunteer, preview_entries, propose, propose_change, publish, sign_up, subscribe, undo_change,
  with_server, write_story,
}

const major = "Major Character Death"
const minor = "Minor Character Death"

// `change` is the path of "Move MCD", which undoes `old_link` and applies `new_link`.
data Move {
  root: TestClient,
  vi: TestClient,
  wren: TestClient,
  ann: TestClient,
  bob: TestClient,
  cyd: TestClient,
  ashes: Text,
  old_link: Text,
  new_link: Text,
  change: Text,
}

fn Move.new() -> Move {
  (root, vi, wren) = (log_in("root"), new_volunteer("vi"), sign_up("wren"))
  (ann, bob, cyd) = (sign_up("ann"), sign_up("bob"), sign_up("cyd"))
  old_link = propose(root, "synonym", "MCD", major)
  scenes.apply(root, old_link)
  for (reader, tag) in [(ann, "Star Trek"), (bob, major), (cyd, minor)] {
    _ = subscribe(reader, [tag])
  }

  for tag in [major, minor] { _ = exclude(ann, tag) }

  stories = [("Ashes", "MCD"), ("Grave", major), ("Redshirt", minor)].map(
    ((title, tag)) => write_story(wren, title, [tag], ["Star Trek"])
  )
  for story in stories { publish(wren, story) }
  wait(2s)

  made =
    vi.post("/changes", change_json([link_json("synonym", "MCD", minor)], [old_link], "Move MCD"))
  (new_link, change) = (made.text_at("apply.0.id"), "/changes/{made.text_at("id")}")
  Move { root, vi, wren, ann, bob, cyd, ashes: stories[0], old_link, new_link, change }
}

fn Move.preview(self) -> Text { preview_entries(@vi, @change) }

// Returns whether the change is active, having seen that its links are wholly on that side of it.
fn Move.is_made(self) -> Bool {
  change = @vi.get(@change)
  is_active = change.text_at("status") == "active"
  expect (change.text_at("apply.0.status") == "active") == is_active
  expect (change.text_at("undo.0.status") == "active") != is_active
  is_active
}

fn Move.expect_no_leak(self) {
  for (path, field) in [("/feed", "title"), ("/inbox", "story.title")] {
    expect column(@ann.get(path), field).is_empty()
    expect not column(@bob.get(path), field).has("Redshirt")
    expect not column(@cyd.get(path), field).has("Grave")
  }
}

test "a change moves a spelling from one idea to another, as its preview says" with scenarios {
  with_server(() => {
    move = Move()
    expect move.preview() == "bob -Ashes, cyd +Ashes"
    expect feed_titles(move.bob) == "Grave, Ashes" and feed_titles(move.cyd) == "Redshirt"

    apply_change(move.vi, move.change)
    expect feed_titles(move.bob) == "Grave" and inbox_entries(move.bob) == "Grave 1"
    expect feed_titles(move.cyd) == "Redshirt, Ashes"
    expect inbox_entries(move.cyd) == "Ashes 1, Redshirt 1"
    expect feed_titles(move.ann) == "" and inbox_entries(move.ann) == ""
  })
}

test "nobody who reads while a change goes to and fro sees half of it" with scenarios {
  set_time_limit(5m)
  with_server(() => {
    move = Move()
    for round in 0..200 {
      _ = tasks.map_index(2, who => {
        if who == 0 { return move.expect_no_leak() }

        apply_change(move.vi, move.change)
        undo_change(move.root, move.change)
      })

      if round % 40 == 0 {
        apply_change(move.vi, move.change)
        if round % 80 == 0 { kill() } else { power_loss() }
        start([])
        expect move.is_made()
        undo_change(move.vi, move.change)
      }
    }

    // Bob and Cyd would be shown an announcement that was made by half of it, but hidden since.
    _ = (subscribe(move.bob, [minor]), subscribe(move.cyd, [major]))
    expect inbox_entries(move.bob) == "Grave 1, Ashes 1"
    expect not inbox_entries(move.cyd).contains("Grave")
  })
}

test "whatever fails, a change is made whole and recorded once, or not at all" with scenarios {
  set_time_limit(5m)
  with_server(() => {
    move = Move()
    reply = simulate(() => {
      applied = move.vi.post("{move.change}/apply", "")
      wait(1s)
      applied
    })

    wait(2m)
    is_made = move.is_made()
    if reply.end is :status(200) { expect is_made }
    move.expect_no_leak()
    expect inbox_entries(move.cyd) == if is_made { "Ashes 1, Redshirt 1" } else { "Redshirt 1" }
    expect move.vi.get("/history").int_at("items.size") == if is_made { 2 } else { 1 }
  })
}

test "undoing a change brings back old announcements, and makes the missed ones" with scenarios {
  with_server(() => {
    move = Move()
    expect inbox_entries(move.bob) == "Grave 1, Ashes 1"
    first = move.bob.get("/inbox").text_at("items.1.id")
    expect move.bob.post("/inbox/{first}/read", "").status() == 204
    apply_change(move.vi, move.change)
    publish(move.wren, move.ashes)
    wait(2s)
    expect move.preview() == "bob +Ashes, cyd -Ashes"

    undo_change(move.vi, move.change)
    expect inbox_entries(move.bob) == "Ashes 2, Grave 1, Ashes 1"
    expect inbox_entries(move.bob, "?unread=true") == "Ashes 2, Grave 1"
    expect move.bob.get("/inbox").text_at("items.2.id") == first
    expect inbox_entries(move.cyd) == "Redshirt 1"
  })
}

test "a change's entries outlast it, its links and its volunteer" with scenarios {
  with_server(() => {
    move = Move()
    apply_change(move.vi, move.change)
    undo_change(move.root, move.change)

    history = move.root.get("/history")
    expect column(history, "by") == ["root", "vi", "root"]
    expect column(history, "action") == ["undo", "apply", "apply"]
    expect column(history, "links.size") == ["2", "2", "1"]
    expect column(history, "links.0.id") == [move.new_link, move.new_link, move.old_link]
    expect column(history, "links.0.status") == ["undone", "active", "active"]
    expect history.json_at("items.2.change") == "null"
    for at, status in ["active", "undone"] {
      expect history.json_at("items.{at}.links.1.id") == "\"{move.old_link}\""
      expect history.text_at("items.{at}.links.1.status") == status
      expect history.text_at("items.{at}.change.note") == "Move MCD"
      expect "/changes/{history.text_at("items.{at}.change.id")}" == move.change
    }

    expect column(move.root.get("/history?tag=minor+character+death"), "by") == ["root", "vi"]
    expect move.root.get("/history?tag=mcd").body == history.body

    expect move.vi.delete(move.change).status() == 204
    expect move.vi.delete("/links/{move.new_link}").status() == 204
    expect move.vi.delete("/me").status() == 204
    kill()
    start([])
    expect move.root.get("/history").body == history.body.replace(`"by":"vi"`, `"by":null`)
  })
}

fn expect_conflict(reply: Reply, code: Str) {
  expect reply.status() == 409 and reply.text_at("error") == code
}

test "a change is applied and undone in turn, and only by a fresh revision" with scenarios {
  with_server(() => {
    move = Move()
    (vi, change) = (move.vi, move.change)
    revision = vi.get("{change}/preview").int_at("revision")
    expect_conflict(vi.post("{change}/undo", ""), "wrong_status")
    applied = vi.post("{change}/apply?revision={revision}", "")
    expect applied.status() == 200 and applied.body == vi.get(change).body

    expect_conflict(vi.post("{change}/apply", ""), "wrong_status")
    expect_conflict(vi.delete(change), "wrong_status")
    expect_conflict(vi.delete("/links/{move.old_link}"), "in_change")
    expect_conflict(vi.post("{change}/undo?revision={revision}", ""), "stale_preview")
    expect move.is_made()

    expect vi.get("/changes/unknown/preview").status() == 404
    for action in ["apply", "undo"] {
      expect vi.post("/changes/unknown/{action}", "").status() == 404
    }
  })
}

test "one reader may both gain and lose, even by stories that keep as many topics" with scenarios {
  with_server(() => {
    (val, ann) = (new_volunteer("val"), sign_up("ann"))
    _ = subscribe(ann, ["Fluff"])
    for tag in ["Tea", "Rain"] { _ = write_story(val, tag, [tag]) }
    old_links = [propose(val, "broader", "Tea", "Fluff"), propose(val, "broader", "Rain", "Angst")]
    for link in old_links { scenes.apply(val, link) }

    swapped = [link_json("broader", "Tea", "Angst"), link_json("broader", "Rain", "Fluff")]
    change = propose_change(val, swapped, old_links)
    expect preview_entries(val, change) == "ann +Rain -Tea"
  })
}

test "links that bring nobody a story alone may do so together" with scenarios {
  with_server(() => {
    (val, wren, dee) = (new_volunteer("val"), sign_up("wren"), sign_up("dee"))
    _ = subscribe(dee, ["Straw Hats"])
    publish(wren, write_story(wren, "Flowers", ["Robin"], ["OP"]))
    expect inbox_entries(dee) == ""

    // With the others, the links are too many to be taken apart.
    others = List.filled_by(each(0, 197), at => link_json("synonym", "{at}", "Number {at}"))
    change = propose_change(
      val,
      others + [
        link_json("synonym", "OP", "One Piece"),
        link_json("meaning", "Robin", "Nico Robin", "One Piece"),
        link_json("broader", "Nico Robin", "Straw Hats"),
      ],
    )
    for link in column(val.get("/links?limit=3"), "id") {
      expect preview_entries(val, "/links/{link}") == ""
    }

    expect preview_entries(val, change) == "dee +Flowers"
    apply_change(val, change)
    expect inbox_entries(dee) == "Flowers 1"
  })
}
