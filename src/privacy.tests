// Each scene is played in two worlds that differ only in something of Ann's. Then everyone else
// calls every route, and has to be sent the same bytes in both.
import server/scenarios { anonymous, TestClient, wait }
import server/two_worlds
import ./scenes {
  apply, exclude, inbox_entries, new_volunteer, propose, publish, sign_up, subscribe, undo,
  with_server, write_story,
}

with scenarios

// Delivery goes through readers in the order that they joined, so Ann has one on each side.
data Cast { wren: TestClient, bo: TestClient, ann: TestClient, cy: TestClient, val: TestClient }

fn Cast.new() -> Cast {
  cast = Cast {
    wren: sign_up("wren"),
    bo: sign_up("bo"),
    ann: sign_up("ann"),
    cy: sign_up("cy"),
    val: new_volunteer("val"),
  }

  for reader in [cast.bo, cast.cy] { _ = subscribe(reader, ["Fluff"]) }
  cast
}

fn Cast.members(self) -> List<TestClient> { [@wren, @bo, @cy, anonymous()] }

// Trying this route sends so many chapters that deliveries are still running between the requests.
// An extra batch for Ann then shifts the simulated random digits of ids. The scene calls it anyway.
const floods: List<Str> = ["POST /stories"]

test "what Ann follows doesn't show in the announcements that others get" {
  set_time_limit(5m)
  two_worlds.run(with_server, except: floods, worlds => {
    cast = Cast()
    _ = worlds.secretly(
      owner: cast.ann,
      outsiders: cast.members() + [cast.val],
      () => cast.ann.post("/subscriptions", `{"tags":["Fluff"]}`),
    )
    publish(cast.wren, write_story(cast.wren, "Tea", ["Fluff"]))
    expect inbox_entries(cast.bo) == "Tea 1"
  })
}

// The volunteer isn't an outsider here, since a preview is meant to name Ann.
test "what Ann follows or excludes doesn't show in what tag changes bring to others" {
  set_time_limit(5m)
  (path, body) = each(
    ("/subscriptions", `{"tags":["Fluff"]}`),
    ("/subscriptions", `{"tags":["Soft"]}`),
    ("/exclusions", `{"tag":"Soft"}`),
  )
  two_worlds.run(with_server, worlds => {
    cast = Cast()
    _ = worlds.secretly(owner: cast.ann, outsiders: cast.members(), () => cast.ann.post(path, body))
    for (title, tag) in [("Tea", "Soft"), ("Rain", "Fluff"), ("Snow", "Soft")] {
      story = write_story(cast.wren, title, [tag])
      for _ in 0..2 { publish(cast.wren, story) }
    }

    merger = propose(cast.val, "synonym", "Soft", "Fluff")
    apply(cast.val, merger)
    wait(2s)
    undo(cast.val, merger)
    apply(cast.val, merger)
    expect inbox_entries(cast.bo).count(",") == 5
  })
}

type Secret = marks_read | removes | removes_for_story

test "what Ann has read or removed doesn't show to anyone, even in a preview" {
  set_time_limit(5m)
  secret = each(Secret.all)
  two_worlds.run(with_server, worlds => {
    cast = Cast()
    _ = subscribe(cast.ann, ["Fluff"])
    _ = exclude(cast.ann, "Spiders")
    tea = write_story(cast.wren, "Tea", ["Fluff"])
    publish(cast.wren, tea)
    _ = propose(cast.val, "broader", "Fluff", "Spiders")
    expect inbox_entries(cast.ann) == "Tea 1"

    announcement = cast.ann.get("/inbox").text_at("items.0.id")
    _ = worlds.secretly(
      owner: cast.ann,
      outsiders: cast.members() + [cast.val],
      () => match secret {
        :marks_read => cast.ann.post("/inbox/{announcement}/read", "")
        :removes => cast.ann.delete("/inbox/{announcement}")
        :removes_for_story => cast.ann.delete("/inbox?story={tea}")
      },
    )
    worlds.also_get(["/inbox?unread=true"])
  })
}
