import server/scenarios { anonymous }
import ../scenes { sign_up, story_json, with_server }

test "a story keeps its tags' wording, order and repeats" with scenarios {
  with_server(() => {
    written: List<Str> = ["  sLoW  burn ", "Poke\u{301}mon", "slow burn", "Kirk/Spock"]
    story = sign_up("wren").post("/stories", story_json("Tea", written, ["star TREK"]))
    expect story.status() == 201
    expect story.json_at("tags") == json.encode(written)
    expect story.text_at("sources.0") == "star TREK"
  })
}

test "a story needs a writer, a title and tags that aren't blank" with scenarios {
  with_server(() => {
    wren = sign_up("wren")
    expect anonymous().post("/stories", story_json("Tea", ["Fluff"])).status() == 401
    expect wren.post("/stories", story_json(" ", ["Fluff"])).status() == 400
    expect wren.post("/stories", story_json("Tea", [" "])).status() == 400
  })
}
