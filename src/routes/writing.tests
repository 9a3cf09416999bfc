import tasks
import server/scenarios { anonymous, kill, start, wait }
import ../scenes { chapter_json, publish, sign_up, story_json, with_server, write_story }

test "a story keeps its tags' wording, order and repeats" with scenarios {
  with_server(() => {
    written: List<Str> = ["  sLoW  burn ", "Poke\u{301}mon", "slow burn", "Kirk/Spock"]
    story = sign_up("wren").post("/stories", story_json("Tea", written, ["star TREK"]))
    expect story.status() == 201
    expect story.json_at("tags") == json.encode(written)
    expect story.text_at("sources.0") == "star TREK"
  })
}

test "a story needs a writer, a title and tags that aren't blank" with scenarios {
  with_server(() => {
    wren = sign_up("wren")
    expect anonymous().post("/stories", story_json("Tea", ["Fluff"])).status() == 401
    expect wren.post("/stories", story_json(" ", ["Fluff"])).status() == 400
    expect wren.post("/stories", story_json("Tea", [" "])).status() == 400
  })
}

test "anyone can read a story and its chapters, even after a crash" with scenarios {
  with_server(() => {
    wren = sign_up("wren")
    id = write_story(wren, "Tea", ["Fluff"])
    publish(wren, id)
    kill()
    start([])

    story = anonymous().get("/stories/{id}")
    expect story.text_at("writer") == "wren" and story.int_at("chapters") == 1
    expect anonymous().get("/stories/{id}/chapters/1").text_at("text") == "It was a dark night."
    expect anonymous().get("/stories/{id}/chapters/2").status() == 404
  })
}

test "chapters that are published at once get different numbers" with scenarios {
  with_server(() => {
    wren = sign_up("wren")
    path = "/stories/{write_story(wren, "Tea", [])}/chapters"
    numbers = simulate(
      only: [],
      () => tasks.map_index(3, _ => wren.post(path, chapter_json).int_at("number")),
    )
    expect numbers.sorted() == [1, 2, 3]
  })
}

test "only its writer can revise, continue or delete a story" with scenarios {
  with_server(() => {
    (wren, ann) = (sign_up("wren"), sign_up("ann"))
    path = "/stories/{write_story(wren, "Tea", ["Fluff"])}"
    expect ann.put(path, story_json("Tea", ["Angst"])).status() == 403
    expect ann.post("{path}/chapters", chapter_json).status() == 403
    expect ann.delete(path).status() == 403

    expect wren.put(path, story_json("Tea", ["angst"])).status() == 200
    expect wren.get("/me/stories").json_at("items.0.tags") == `["angst"]`
    expect wren.delete(path).status() == 204
    expect wren.get(path).status() == 404
  })
}

test "a member who leaves takes their stories along, and nobody else's" with scenarios {
  with_server(() => {
    (wren, ann) = (sign_up("wren"), sign_up("ann"))
    ids = [write_story(wren, "Tea", []), write_story(wren, "Rain", [])]
    for id in ids { publish(wren, id) }
    kept = write_story(ann, "Snow", [])

    expect wren.delete("/me").status() == 204
    wait(1m)
    for id in ids {
      expect ann.get("/stories/{id}").status() == 404
      expect ann.get("/stories/{id}/chapters/1").status() == 404
    }

    expect ann.get("/stories/{kept}").status() == 200
  })
}

test "an email address can't become a writer's public name" with scenarios {
  with_server(() => {
    form = "name=wren@example.com&password=a+long+passphrase"
    expect anonymous().post("/join", form, :form).status() == 400
  })
}
