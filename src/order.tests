// The order of one story's chapters in an inbox. midway.tests draws more cases.
import server/scenarios { wait }
import ./samples
import ./scenes {
  apply, chapter_json, inbox_entries, new_volunteer, propose, publish, sign_up, subscribe,
  with_server, write_story,
}
import ./site { Site }

test "chapters that are posted back to back are listed in order" {
  var site = Site()
  for who in 0..30 { site.subscribe("{who}", ["Fluff"]) }
  site.write("tea", ["Fluff"])
  for _ in 0..2 { site.publish("tea") }
  _ = site.settle()
  for who in 0..30 { expect site.numbers("{who}") == [2, 1] }
}

test "an announcement stays where it is when a merger brings older chapters" with scenarios {
  with_server(() => {
    (wren, cy, val) = (sign_up("wren"), sign_up("cy"), new_volunteer("val"))
    _ = subscribe(cy, ["Hurt"])
    tea = write_story(wren, "Tea", ["h/c"])
    for _ in 0..2 { publish(wren, tea) }
    _ = subscribe(cy, ["h/c"])
    publish(wren, tea)
    expect inbox_entries(cy) == "Tea 3"
    third = cy.get("/inbox").text_at("items.0.id")

    apply(val, propose(val, "synonym", "h/c", "Hurt"))
    expect inbox_entries(cy) == "Tea 2, Tea 1, Tea 3"
    expect cy.get("/inbox").text_at("items.2.id") == third
  })
}

test "a reader who subscribes again between two chapters gets them in order" {
  var site = Site()
  site.write("tea", if each(true, false) { ["Fluff"] } else { [] })
  for _ in 0..2 {
    site.subscribe("ann", ["Fluff"])
    site.publish("tea")
  }

  site.write("tea", ["Fluff"])
  _ = site.settle()
  expect site.numbers("ann") == [2, 1]
}

test "a chapter that's on its way to others doesn't pass the older ones that a tag change brings" {
  var site = Site()
  site.subscribe("ann", ["Fluff"])
  site.write("tea", ["Soft"])
  site.publish("tea")
  _ = site.settle()

  // However many other stories' chapters are waiting too.
  for at in 0..each(0, 1_100) {
    site.write("other {at}", [])
    site.publish("other {at}")
  }

  site.publish("tea")
  if each(true, false) {
    site.write("tea", ["Fluff"])
  } else {
    _ = site.connect([samples.synonym("Soft", "Fluff")])
  }

  site.finish(:delivery)
  _ = site.settle()
  expect site.numbers("ann") == [2, 1]
}

test "chapters stay in order when a merger is undone and applied again between their deliveries" {
  var site = Site()
  for who in 0..30 { site.subscribe("{who}", ["Fluff"]) }
  site.write("tea", ["Soft"])
  merger = site.connect([samples.synonym("Soft", "Fluff")])
  _ = site.settle()
  for _ in 0..2 {
    site.publish("tea")
    _ = site.take_turn()
  }

  site.switch_change(merger)
  _ = site.take_turn()
  site.switch_change(merger)
  site.finish(:delivery)
  _ = site.settle()
  for who in 0..30 { expect site.numbers("{who}") == [2, 1] }
}

test "whatever fails, the chapters that were saved arrive in order, each once" with scenarios {
  set_time_limit(5m)
  with_server(() => {
    (wren, ann) = (sign_up("wren"), sign_up("ann"))
    _ = subscribe(ann, ["Fluff"])
    path = "/stories/{write_story(wren, "Tea", ["Fluff"])}"
    simulate(() => {
      for _ in 0..3 { _ = wren.post("{path}/chapters", chapter_json) }
      wait(1s)
    })

    wait(2m)
    saved = ann.get(path).int_at("chapters")
    expect inbox_entries(ann) == List.filled_by(saved, at => "Tea {saved - at}").join(", ")
  })
}
