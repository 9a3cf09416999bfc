import tasks
import server/scenarios { wait }
import ./samples
import ./scenes {
  apply, exclude, feed_titles, inbox_entries, new_volunteer, propose, publish, sign_up, subscribe,
  undo, with_server, write_story,
}
import ./site { Site }

test "a merger announces what a reader missed, and never again" with scenarios {
  with_server(() => {
    (wren, ann, val) = (sign_up("wren"), sign_up("ann"), new_volunteer("val"))
    tea = write_story(wren, "Tea", ["h/c"])
    publish(wren, tea)
    _ = subscribe(ann, ["Hurt/Comfort"])
    publish(wren, tea)
    expect inbox_entries(ann) == ""

    merger = propose(val, "synonym", "Hurt/Comfort", "h/c")
    apply(val, merger)
    expect inbox_entries(ann) == "Tea 2"
    _ = ann.post("/inbox/{ann.get("/inbox").text_at("items.0.id")}/read", "")

    undo(val, merger)
    publish(wren, tea)
    expect inbox_entries(ann) == ""
    apply(val, merger)
    expect inbox_entries(ann) == "Tea 3, Tea 2"
    expect inbox_entries(ann, "?unread=true") == "Tea 3"
  })
}

test "undoing a merger that hid a story brings back each of its chapters once" with scenarios {
  with_server(() => {
    (wren, ann, val) = (sign_up("wren"), sign_up("ann"), new_volunteer("val"))
    _ = subscribe(ann, ["Spider-Man"])
    _ = exclude(ann, "Spiders")
    web = write_story(wren, "Web", ["Spider-Man"])
    publish(wren, web)
    expect inbox_entries(ann) == "Web 1"
    first = ann.get("/inbox").text_at("items.0.id")

    merger = propose(val, "synonym", "Spider-Man", "Spiders")
    apply(val, merger)
    publish(wren, web)
    expect feed_titles(ann) == "" and inbox_entries(ann) == ""

    undo(val, merger)
    expect feed_titles(ann) == "Web" and inbox_entries(ann) == "Web 2, Web 1"
    expect ann.get("/inbox").text_at("items.1.id") == first
  })
}

test "merging two sources announces the stories that gain a meaning by it" with scenarios {
  with_server(() => {
    (wren, ann, val) = (sign_up("wren"), sign_up("ann"), new_volunteer("val"))
    apply(val, propose(val, "meaning", "Robin", "Nico Robin", "One Piece"))
    _ = subscribe(ann, ["Nico Robin"])
    publish(wren, write_story(wren, "Sea", ["Robin"], ["OP"]))
    expect inbox_entries(ann) == ""

    apply(val, propose(val, "synonym", "OP", "One Piece"))
    expect inbox_entries(ann) == "Sea 1"
  })
}

test "a merger with an empty preview can announce older chapters, which its undo leaves"
    with scenarios {
  with_server(() => {
    (wren, ann, val) = (sign_up("wren"), sign_up("ann"), new_volunteer("val"))
    _ = subscribe(ann, ["Horror"])
    tea = write_story(wren, "Tea", ["Cozy"])
    for _ in 0..2 { publish(wren, tea) }
    _ = subscribe(ann, ["Cozy"])
    expect inbox_entries(ann) == ""

    merger = propose(val, "synonym", "Cozy", "Horror")
    expect val.get("/links/{merger}/preview").int_at("items.size") == 0
    apply(val, merger)
    expect inbox_entries(ann) == "Tea 2, Tea 1"
    undo(val, merger)
    expect inbox_entries(ann) == "Tea 2, Tea 1"
  })
}

test "replacing a subscription gives up the older chapters that a merger brings" with scenarios {
  with_server(() => {
    (wren, ann, bob, val) = (sign_up("wren"), sign_up("ann"), sign_up("bob"), new_volunteer("val"))
    first = subscribe(ann, ["Hurt"])
    _ = subscribe(bob, ["Hurt"])
    publish(wren, write_story(wren, "Tea", ["h/c"]))
    for reader in [ann, bob] { _ = subscribe(reader, ["Hurt"]) }
    expect ann.delete("/subscriptions/{first}").status() == 204

    apply(val, propose(val, "synonym", "h/c", "Hurt"))
    expect feed_titles(ann) == "Tea" and feed_titles(bob) == "Tea"
    expect inbox_entries(ann) == "" and inbox_entries(bob) == "Tea 1"
  })
}

test "a chapter that races with tag changes is announced once" with scenarios {
  with_server(() => {
    (wren, ann, val) = (sign_up("wren"), sign_up("ann"), new_volunteer("val"))
    _ = subscribe(ann, ["c"])
    tea = write_story(wren, "Tea", ["a"])
    mergers = [propose(val, "synonym", "a", "b"), propose(val, "synonym", "b", "c")]
    _ = simulate(only: [], () => tasks.map_index(3, i => {
      if i == 2 { return publish(wren, tea) }

      apply(val, mergers[i])
      undo(val, mergers[i])
      apply(val, mergers[i])
    }))

    expect inbox_entries(ann) == "Tea 1"
  })
}

test "whatever fails, a merger that took effect announces the chapter once" with scenarios {
  set_time_limit(5m)
  with_server(() => {
    (wren, ann, val) = (sign_up("wren"), sign_up("ann"), new_volunteer("val"))
    _ = subscribe(ann, ["b"])
    publish(wren, write_story(wren, "Tea", ["a"]))
    merger = propose(val, "synonym", "a", "b")
    expect inbox_entries(ann) == ""

    reply = simulate(() => {
      applied = val.post("/links/{merger}/apply", "")
      wait(1s)
      applied
    })

    wait(2m)
    is_active = val.get("/links").text_at("items.0.status") == "active"
    if reply.end is :status(200) { expect is_active }
    expect inbox_entries(ann) == if is_active { "Tea 1" } else { "" }
  })
}

test "batches of any size reach every story that has the tag" {
  var site = Site(batch: each(1..5))
  for id, tag in ["a", "b", "a", "a"] { site.write("{id}", [tag]) }
  _ = site.connect([samples.broader("a", "c"), samples.broader("b", "c")])
  site.subscribe("ann", ["c"])

  key = each("a", every_story)
  site.state.catch_ups.put(key, CatchUp { due: site.now, since: 0 })
  site.finish(:catch_up)
  expect site.state.backfills.all().keys().join("") == if key == "a" { "023" } else { "0123" }
}
