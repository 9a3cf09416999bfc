import tasks
import server/scenarios
import ../scenes { link_json, log_in, new_volunteer, sign_up, with_server }

test "only the admin appoints volunteers, and only volunteers propose links" with scenarios {
  with_server(() => {
    (val, ann) = (new_volunteer("val"), sign_up("ann"))
    link = link_json("synonym", "a", "b")
    expect val.put("/volunteers/ann", "").status() == 403
    expect ann.post("/links", link).status() == 403
    expect val.post("/links", link).status() == 201

    expect log_in("root").delete("/volunteers/val").status() == 204
    expect val.get("/links").status() == 403
  })
}

test "a link is applied and undone in turn, and can't be discarded while active" with scenarios {
  with_server(() => {
    val = new_volunteer("val")
    id = scenes.propose(val, "broader", "Cafe", "AU")
    for _ in 0..2 {
      expect val.post("/links/{id}/undo", "").status() == 409
      scenes.apply(val, id)
      expect val.post("/links/{id}/apply", "").text_at("message") == "That link is active."
      expect val.delete("/links/{id}").status() == 409
      scenes.undo(val, id)
    }

    expect val.delete("/links/{id}").status() == 204
    expect val.get("/links").int_at("items.size") == 0
  })
}

test "volunteers who propose one merger at once share a link" with scenarios {
  with_server(() => {
    volunteers = [new_volunteer("val"), new_volunteer("vic")]
    bodies = [link_json("synonym", "a", "b"), link_json("synonym", "B", "A")]
    replies =
      simulate(only: [], () => tasks.map_index(2, i => volunteers[i].post("/links", bodies[i])))
    expect replies.map(reply => reply.status()).sorted() == [200, 201]
    expect replies[0].text_at("id") == replies[1].text_at("id")
  })
}

test "a link joins two different tags, and has a source only if it's a meaning" with scenarios {
  with_server(() => {
    val = new_volunteer("val")
    expect val.post("/links", link_json("synonym", "a", " A")).status() == 400
    expect val.post("/links", link_json("meaning", "a", "b")).status() == 400
    expect val.post("/links", link_json("broader", "a", "b", "Batman")).status() == 400
  })
}

test "links are listed by any tag that they name" with scenarios {
  with_server(() => {
    val = new_volunteer("val")
    id = scenes.propose(val, "meaning", "Robin", "Dick", "Batman")
    _ = scenes.propose(val, "synonym", "a", "b")
    for tag in ["robin", "DICK", "Batman"] {
      listed = val.get("/links?tag={tag}")
      expect listed.int_at("items.size") == 1 and listed.text_at("items.0.id") == id
    }
  })
}
