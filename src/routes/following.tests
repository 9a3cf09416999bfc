import server/scenarios { anonymous }
import server/two_worlds
import ../scenes { new_volunteer, sign_up, with_server }

test "a reader lists and removes their own subscriptions and exclusions" with scenarios {
  with_server(() => {
    (ann, bo) = (sign_up("ann"), sign_up("bo"))
    subscription = scenes.subscribe(ann, ["Fluff", "star trek"])
    exclusion = scenes.exclude(ann, "Spiders")
    expect ann.get("/subscriptions").json_at("items.0.tags") == `["Fluff","star trek"]`
    expect ann.get("/exclusions").text_at("items.0.tag") == "Spiders"

    for (path, id) in [("/subscriptions", subscription), ("/exclusions", exclusion)] {
      expect bo.delete("{path}/{id}").status() == 404
      expect ann.delete("{path}/{id}").status() == 204
      expect ann.get(path).int_at("items.size") == 0
    }
  })
}

test "a subscription needs a tag" with scenarios {
  with_server(() => {
    expect sign_up("ann").post("/subscriptions", `{"tags":[]}`).status() == 400
  })
}

test "nobody else can list what Ann follows or excludes" with scenarios {
  two_worlds.run(with_server, worlds => {
    (ann, outsiders) = (sign_up("ann"), [sign_up("bo"), new_volunteer("val"), anonymous()])
    _ = worlds.secretly(
      owner: ann,
      outsiders: outsiders,
      () => ann.post("/subscriptions", `{"tags":["Fluff"]}`),
    )
    _ = worlds.secretly(
      owner: ann,
      outsiders: outsiders,
      () => ann.post("/exclusions", `{"tag":"Spiders"}`),
    )
  })
}
