// Steps for the tests that run the real server on a simulated network, disk and clock.
import json
import server/scenarios { TestClient, anonymous, as_user }
import ./main

pub fn with_server(scene: fn()) { scenarios.run(main.main, scene) }

pub fn sign_up(name: Str) -> TestClient { enter("/join", name) }

pub fn log_in(name: Str) -> TestClient { enter("/login", name) }

fn enter(path: Str, name: Str) -> TestClient {
  as_user(name).with_login(anonymous().post(path, "name={name}&password=a+long+passphrase", :form))
}

pub fn story_json(title: Str, tags: [Str], sources: [Str] = []) -> Text {
  json.object().put("title", title).put("sources", sources).put("tags", tags).finish()
}

// Returns the story's id.
pub fn write_story(writer: TestClient, title: Str, tags: [Str], sources: [Str] = []) -> Text {
  writer.post("/stories", story_json(title, tags, sources)).text_at("id")
}

pub const chapter_json = `{"title":"Next","text":"It was a dark night."}`

pub fn publish(writer: TestClient, story: Str) {
  expect writer.post("/stories/{story}/chapters", chapter_json).status() == 201
}
