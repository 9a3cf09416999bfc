// The order of one story's chapters in an inbox. midway.tests draws more cases.
import server/scenarios
import ./scenes {
  apply, inbox_entries, new_volunteer, propose, publish, sign_up, subscribe, with_server,
  write_story,
}
import ./turns { Site }

fn Site.numbers(self, reader: Str) -> List<Int> { @inbox(reader).map(((_, number)) => number) }

test "chapters that are posted back to back are listed in order" {
  var site = Site()
  for who in 0..30 { site.subscribe("{who}", ["Fluff"]) }
  site.write("tea", ["Fluff"])
  for _ in 0..2 { site.publish("tea") }
  _ = site.settle()
  for who in 0..30 { expect site.numbers("{who}") == [2, 1] }
}

test "an announcement stays where it is when a merger brings older chapters" with scenarios {
  with_server(() => {
    (wren, cy, val) = (sign_up("wren"), sign_up("cy"), new_volunteer("val"))
    _ = subscribe(cy, ["Hurt"])
    tea = write_story(wren, "Tea", ["h/c"])
    for _ in 0..2 { publish(wren, tea) }
    _ = subscribe(cy, ["h/c"])
    publish(wren, tea)
    expect inbox_entries(cy) == "Tea 3"
    third = cy.get("/inbox").text_at("items.0.id")

    apply(val, propose(val, "synonym", "h/c", "Hurt"))
    expect inbox_entries(cy) == "Tea 2, Tea 1, Tea 3"
    expect cy.get("/inbox").text_at("items.2.id") == third
  })
}
