import server/scenarios
import ../scenes {
  change_json, column, link_json, log_in, new_volunteer, propose_change, sign_up, with_server,
}

test "a change is proposed with its links in order, and switches none" with scenarios {
  with_server(() => {
    val = new_volunteer("val")
    (known, first) =
      (scenes.propose(val, "synonym", "a", "b"), scenes.propose(val, "broader", "c", "d"))
    second = scenes.propose(val, "broader", "e", "f")
    scenes.apply(val, first)
    links = [link_json("meaning", "Robin", "Dick", "Batman"), link_json("synonym", "B", "A")]
    made = val.post("/changes", change_json(links, [second, first], "Tidy up"))
    expect made.status() == 201
    expect made.text_at("note") == "Tidy up" and made.text_at("status") == "proposed"

    listed = val.get("/links")
    expect column(listed, "status") == ["proposed", "proposed", "active", "proposed"]
    for at, place in ["apply.0", "undo.0", "undo.1", "apply.1"] {
      expect made.json_at(place) == listed.json_at("items.{at}")
    }

    expect made.text_at("apply.1.id") == known
    expect log_in("root").get("/changes/{made.text_at("id")}").body == made.body
    expect val.get("/changes").json_at("items.0") == made.body
  })
}

test "changes are listed newest first, and either list may be left out" with scenarios {
  with_server(() => {
    val = new_volunteer("val")
    one = val.post("/changes", `{"note":"1","apply":[` + link_json("synonym", "a", "b") + "]}")
    two = val.post("/changes", `{"note":"2","undo":[` + one.json_at("apply.0.id") + "]}")
    expect one.json_at("undo") == "[]" and two.json_at("apply") == "[]"

    first = val.get("/changes?limit=1")
    last = val.get("/changes?limit=1&from={first.text_at("next")}")
    expect column(first, "note") == ["2"] and column(last, "note") == ["1"]
    expect last.json_at("next") == "null"
  })
}

test "a refused change saves nothing" with scenarios {
  with_server(() => {
    val = new_volunteer("val")
    merger = link_json("synonym", "MCD", "Major Character Death")
    id = val.post("/links", merger).text_at("id")
    new = link_json("synonym", "a", "b")
    many = List.filled_by(200, at => link_json("broader", "{at}", "Numbers"))
    for (status, body) in [
      (400, change_json([])),
      (400, change_json(many + [new])),
      (400, change_json(many, [id])),
      (400, change_json([new, link_json("synonym", "B", "A")])),
      (400, change_json([new, merger], [id])),
      (400, change_json([new], [id, id])),
      (400, change_json([new, new], ["unknown"])),
      (400, change_json([new, link_json("meaning", "c", "d")])),
      (400, change_json([new], note: "")),
      (400, change_json([new], note: "é".repeat(501))),
      (404, change_json([new], ["unknown"])),
      (404, change_json([new], [""])),
      (404, change_json([new], ["a".repeat(40_000)])),
    ] {
      expect val.post("/changes", body).status() == status
    }

    expect column(val.get("/links"), "id") == [id] and val.get("/changes").int_at("items.size") == 0
    expect val.post("/changes", change_json(many, note: "é".repeat(500))).status() == 201

    ann = sign_up("ann")
    expect ann.post("/changes", change_json([new])).status() == 403
    expect ann.get("/changes").status() == 403 and ann.get("/history").status() == 403
  })
}

test "a link can't be discarded until every change that names it has been" with scenarios {
  with_server(() => {
    val = new_volunteer("val")
    link = scenes.propose(val, "synonym", "a", "b")
    naming = [
      propose_change(val, [link_json("synonym", "a", "b")]),
      propose_change(val, [], [link]),
    ]
    scenes.apply(val, link)
    expect val.delete("/links/{link}").text_at("error") == "wrong_status"
    scenes.undo(val, link)
    for change in naming {
      refusal = val.delete("/links/{link}")
      expect refusal.status() == 409 and refusal.text_at("error") == "in_change"
      expect val.delete(change).status() == 204
      expect val.get(change).status() == 404 and val.delete(change).status() == 404
    }

    expect val.delete("/links/{link}").status() == 204
  })
}
