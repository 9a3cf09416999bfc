import server/scenarios
import ../scenes {
  apply, exclude, feed_titles, inbox_entries, new_volunteer, propose, publish, sign_up, subscribe,
  undo, with_server, write_story,
}

test "a feed has the stories with all the tags of any subscription, newest first" with scenarios {
  with_server(() => {
    (wren, ann) = (sign_up("wren"), sign_up("ann"))
    _ = write_story(wren, "Tea", ["fluff"], ["Star Trek"])
    _ = write_story(wren, "Rain", ["Fluff"], ["Batman"])
    _ = write_story(wren, "Snow", ["Angst", "Fluff"], ["Star Trek"])
    expect feed_titles(ann) == ""

    _ = subscribe(ann, ["FLUFF", "star trek"])
    _ = subscribe(ann, ["Angst"])
    expect feed_titles(ann) == "Snow, Tea"

    next = ann.get("/feed?limit=1").text_at("next")
    last_page = ann.get("/feed?limit=1&from={next}")
    expect last_page.text_at("items.0.title") == "Tea" and last_page.json_at("next") == "null"
  })
}

test "a feed follows a merger and its undoing, and the writer's wording stays" with scenarios {
  with_server(() => {
    (wren, ann, val) = (sign_up("wren"), sign_up("ann"), new_volunteer("val"))
    _ = write_story(wren, "Tea", ["h/C"])
    _ = subscribe(ann, ["Hurt/Comfort"])
    merger = propose(val, "synonym", "H/C", "Hurt/Comfort")
    expect feed_titles(ann) == ""

    apply(val, merger)
    expect ann.get("/feed").json_at("items.0.tags") == `["h/C"]`
    undo(val, merger)
    expect feed_titles(ann) == ""
  })
}

test "an exclusion covers synonyms and narrower tags, and beats a subscription" with scenarios {
  with_server(() => {
    (wren, ann, val) = (sign_up("wren"), sign_up("ann"), new_volunteer("val"))
    for tag in ["Spiders", "Arachnids", "Tarantulas", "tarantula", "Animals"] {
      _ = write_story(wren, tag, [tag])
      _ = subscribe(ann, [tag])
    }

    _ = exclude(ann, "Spiders")
    apply(val, propose(val, "synonym", "Spiders", "Arachnids"))
    apply(val, propose(val, "broader", "Tarantulas", "Arachnids"))
    apply(val, propose(val, "synonym", "tarantula", "Tarantulas"))
    apply(val, propose(val, "broader", "Spiders", "Animals"))
    expect feed_titles(ann) == "Animals"
  })
}

test "one name reaches the followers of two characters, by its source" with scenarios {
  with_server(() => {
    (wren, ann, bo) = (sign_up("wren"), sign_up("ann"), sign_up("bo"))
    val = new_volunteer("val")
    _ = write_story(wren, "Gotham", ["Robin"], ["Batman"])
    _ = write_story(wren, "Sea", ["Robin"], ["One Piece"])
    _ = write_story(wren, "Ruins", ["Nico Robin"], ["One Piece"])
    _ = subscribe(ann, ["Dick Grayson"])
    _ = subscribe(bo, ["Robin"])
    _ = exclude(bo, "Dick Grayson")

    apply(val, propose(val, "meaning", "Robin", "Dick Grayson", "Batman"))
    apply(val, propose(val, "meaning", "Robin", "Nico Robin", "One Piece"))
    expect feed_titles(ann) == "Gotham"
    expect feed_titles(bo) == "Ruins, Sea"
  })
}

// U+009D is what's left of a closing quote that has been through the wrong encoding.
test "an exclusion covers a tag that looks the same" with scenarios {
  written = each("Spiders\u{9d}", "Spi\u{7f}ders", "Spiders\u{0}", "Spiders\u{2800}")
  with_server(() => {
    (wren, ann) = (sign_up("wren"), sign_up("ann"))
    _ = write_story(wren, "Web", ["Fluff", written])
    _ = subscribe(ann, ["Fluff"])
    _ = exclude(ann, "Spiders")
    expect feed_titles(ann) == ""
  })
}

test "the flags of England and Scotland are different tags" with scenarios {
  england = "\u{1f3f4}\u{e0067}\u{e0062}\u{e0065}\u{e006e}\u{e0067}\u{e007f}"
  scotland = "\u{1f3f4}\u{e0067}\u{e0062}\u{e0073}\u{e0063}\u{e0074}\u{e007f}"
  with_server(() => {
    (wren, ann) = (sign_up("wren"), sign_up("ann"))
    _ = write_story(wren, "Rose", [england])
    _ = write_story(wren, "Thistle", [scotland])
    _ = subscribe(ann, [scotland])
    expect feed_titles(ann) == "Thistle"
  })
}

test "a merger in the middle of 300 spellings counts for the very next request" with scenarios {
  set_time_limit(5m)
  with_server(() => {
    (eve, val) = (sign_up("eve"), new_volunteer("val"))
    mergers = List.filled_by(299, n => propose(val, "synonym", "s{n + 1}", "s{n + 2}"))
    for merger in mergers { apply(val, merger) }
    _ = subscribe(eve, ["Tea"])
    _ = exclude(eve, "s300")
    publish(val, write_story(val, "Oolong", ["Tea", "s1"]))
    expect inbox_entries(eve) == "" and feed_titles(eve) == ""

    middle = mergers[149]  // of s150 and s151
    undo(val, middle)
    expect feed_titles(eve) == "Oolong" and eve.get("/inbox").int_at("items.size") == 1
    expect val.get("/links/{middle}/preview").int_at("items.0.losses.count") == 1

    apply(val, middle)
    expect feed_titles(eve) == "" and eve.get("/inbox").int_at("items.size") == 0
    scenarios.kill()
    scenarios.start([])
    expect feed_titles(eve) == "" and inbox_entries(eve) == ""
    expect val.get("/links/{middle}/preview").int_at("items.0.gains.count") == 1
  })
}
