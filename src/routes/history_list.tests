import server/scenarios
import ../scenes { apply, column, log_in, new_volunteer, propose, sign_up, undo, with_server }

test "the history has each apply and undo of a link, and no refused one" with scenarios {
  with_server(() => {
    (root, val) = (log_in("root"), new_volunteer("val"))
    link = propose(val, "synonym", "a", "b")
    expect val.get("/history").int_at("items.size") == 0

    apply(val, link)
    expect val.post("/links/{link}/apply", "").status() == 409
    expect val.post("/links/{link}/undo?revision=0", "").status() == 409
    scenarios.wait(1h)
    undo(root, link)

    history = val.get("/history")
    expect column(history, "by") == ["root", "val"]
    expect column(history, "action") == ["undo", "apply"]
    expect column(history, "at").map(at => at.first_bytes(13)) == ["2027-03-01T10", "2027-03-01T09"]
    expect history.json_at("items.0.links") == val.get("/links").json_at("items")
    expect history.text_at("items.1.links.0.status") == "active"

    expect val.delete("/links/{link}").status() == 204
    expect val.get("/history").body == history.body
  })
}

test "the history is paged, and can be narrowed to any tag that a link names" with scenarios {
  with_server(() => {
    val = new_volunteer("val")
    meaning = propose(val, "meaning", "Robin", "Dick", "Batman")
    apply(val, meaning)
    apply(val, propose(val, "synonym", "a", "b"))
    undo(val, meaning)
    for tag in ["robin", "DICK", "Batman"] {
      first = val.get("/history?tag={tag}&limit=1")
      last = val.get("/history?tag={tag}&limit=1&from={first.text_at("next")}")
      expect column(first, "action") == ["undo"] and column(last, "links.0.id") == [meaning]
      expect column(last, "action") == ["apply"] and last.json_at("next") == "null"
    }

    newest = val.get("/history?limit=2")
    expect column(newest, "links.0.tag") == ["Robin", "a"]
    expect column(val.get("/history?from={newest.text_at("next")}"), "links.0.tag") == ["Robin"]
  })
}

test "a volunteer is named until they leave, and the name's next owner isn't" with scenarios {
  with_server(() => {
    (root, val) = (log_in("root"), new_volunteer("val"))
    apply(val, propose(val, "synonym", "a", "b"))
    expect root.delete("/volunteers/val").status() == 204
    expect val.get("/history").status() == 403
    expect column(root.get("/history"), "by") == ["val"]

    expect val.delete("/me").status() == 204
    expect root.get("/history").json_at("items.0.by") == "null"
    scenarios.wait(1m)
    _ = sign_up("val")
    expect root.get("/history").json_at("items.0.by") == "null"
  })
}
