import tasks
import server/scenarios
import ../scenes {
  apply, column, exclude, feed_titles, link_json, new_volunteer, propose, propose_change, sign_up,
  subscribe, with_server, write_story,
}

test "a preview shows who would gain and lose, and changes nothing" with scenarios {
  with_server(() => {
    (ann, bo, cy, val) = (sign_up("ann"), sign_up("bo"), sign_up("cy"), new_volunteer("val"))
    _ = write_story(cy, "Tea", ["h/c", "Cafe"])
    _ = subscribe(ann, ["Hurt/Comfort"])
    _ = subscribe(bo, ["Cafe"])
    _ = exclude(bo, "Hurt/Comfort")
    for tag in ["Cafe", "Hurt/Comfort"] { _ = subscribe(cy, [tag]) }

    merger = propose(val, "synonym", "h/c", "Hurt/Comfort")
    expect ann.get("/links/{merger}/preview").status() == 403
    applying = val.get("/links/{merger}/preview")
    expect column(applying, "reader") == ["ann", "bo"]
    expect column(applying, "gains.count") == ["1", "0"]
    expect column(applying, "losses.count") == ["0", "1"]
    expect applying.text_at("items.0.gains.newest.0.title") == "Tea"
    expect feed_titles(ann) == "" and feed_titles(bo) == "Tea"

    apply(val, merger)
    expect feed_titles(ann) == "Tea" and feed_titles(bo) == ""
    undoing = val.get("/links/{merger}/preview")
    expect column(undoing, "gains.count") == ["0", "1"]
    expect column(undoing, "losses.count") == ["1", "0"]
  })
}

test "a preview's pages have each affected reader once" with scenarios {
  with_server(() => {
    val = new_volunteer("val")
    for i in 0..21 { _ = write_story(val, "Story {i}", ["a"]) }
    for name in ["ann", "bo", "cy", "di", "ed"] {
      _ = subscribe(sign_up(name), ["b", if name == "bo" { "unused" } else { "a" }])
    }

    path = "/links/{propose(val, "broader", "a", "b")}/preview"
    for limit in 1..=5 {
      var readers = List<Text>(), from = ""
      loop {
        page = val.get("{path}?limit={limit}&from={from}")
        expect page.int_at("items.size") <= limit
        readers.append(column(page, "reader"))
        if page.json_at("next") == "null" { break }
        from = page.text_at("next")
      }

      expect readers.sorted() == ["ann", "cy", "di", "ed"]
    }

    whole = val.get(path)
    expect whole.int_at("items.0.gains.count") == 21
      and whole.int_at("items.0.gains.newest.size") == 20
    expect whole.text_at("items.0.gains.newest.0.title") == "Story 20"
  })
}

test "of two links or changes that were previewed side by side, the second needs a new preview"
    with scenarios {
  are_changes = each(false, true)
  with_server(() => {
    val = new_volunteer("val")
    paths = ["a", "c"].map(tag => if are_changes {
      propose_change(val, [link_json("synonym", tag, "b")])
    } else {
      "/links/{propose(val, "synonym", tag, "b")}"
    })

    revision = val.get("{paths[0]}/preview").int_at("revision")
    statuses = simulate(only: [], () => tasks.map_index(2, i => {
      val.post("{paths[i]}/apply?revision={revision}", "").status()
    }))

    expect statuses.sorted() == [200, 409]
  })
}

test "a stale revision is the last thing to be refused, and counts only in the query"
    with scenarios {
  with_server(() => {
    val = new_volunteer("val")
    link = "/links/{propose(val, "synonym", "a", "b")}"
    change = propose_change(val, [link_json("synonym", "c", "d")])
    revision = val.get("{link}/preview").int_at("revision")
    apply(val, propose(val, "synonym", "e", "f"))

    for (path, unknown) in [(link, "/links/unknown"), (change, "/changes/unknown")] {
      expect val.post("{unknown}/apply?revision={revision}", "").status() == 404
      for (action, code) in [("undo", "wrong_status"), ("apply", "stale_preview")] {
        refusal = val.post("{path}/{action}?revision={revision}", "")
        expect refusal.status() == 409 and refusal.text_at("error") == code
      }

      expect val.post("{path}/apply", "\{\"revision\":{revision}}").status() == 200
    }
  })
}
