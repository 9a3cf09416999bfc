// Steps for the tests that run the real server on a simulated network, disk and clock.
import json
import server/scenarios { Reply, TestClient, anonymous, as_user }
import ./main

pub fn with_server(scene: fn()) {
  scenarios.run(main.main, settings: ["ADMIN_NAME=root", "ADMIN_PASSWORD=a long passphrase"], scene)
}

pub fn sign_up(name: Str) -> TestClient { enter("/join", name) }

pub fn log_in(name: Str) -> TestClient { enter("/login", name) }

pub fn new_volunteer(name: Str) -> TestClient {
  volunteer = sign_up(name)
  expect log_in("root").put("/volunteers/{name}", "").status() == 204
  volunteer
}

fn enter(path: Str, name: Str) -> TestClient {
  as_user(name).with_login(anonymous().post(path, "name={name}&password=a+long+passphrase", :form))
}

pub fn story_json(title: Str, tags: [Str], sources: [Str] = []) -> Text {
  json.object().put("title", title).put("sources", sources).put("tags", tags).finish()
}

// Returns the story's id.
pub fn write_story(writer: TestClient, title: Str, tags: [Str], sources: [Str] = []) -> Text {
  writer.post("/stories", story_json(title, tags, sources)).text_at("id")
}

pub const chapter_json = `{"title":"Next","text":"It was a dark night."}`

pub fn publish(writer: TestClient, story: Str) {
  expect writer.post("/stories/{story}/chapters", chapter_json).status() == 201
}

pub fn link_json(kind: Str, tag: Str, target: Str, source: Str? = none) -> Text {
  json.object()
    .put("kind", kind)
    .put("tag", tag)
    .put("target", target)
    .put("source", source)
    .finish()
}

// Returns the link's id.
pub fn propose(
  volunteer: TestClient,
  kind: Str,
  tag: Str,
  target: Str,
  source: Str? = none,
) -> Text {
  volunteer.post("/links", link_json(kind, tag, target, source)).text_at("id")
}

pub fn apply(volunteer: TestClient, link: Str) {
  expect volunteer.post("/links/{link}/apply", "").text_at("status") == "active"
}

pub fn undo(volunteer: TestClient, link: Str) {
  expect volunteer.post("/links/{link}/undo", "").text_at("status") == "undone"
}

// `apply` has what `link_json` returns, and `undo` has ids.
pub fn change_json(apply: [Text], undo: [Text] = [], note: Str = "Tidy") -> Text {
  "\{\"note\":{json.quote(note)},\"apply\":[{apply.join(",")}],\"undo\":{json.encode(undo)}}"
}

// Returns the change's path.
pub fn propose_change(volunteer: TestClient, apply: [Text], undo: [Text] = []) -> Text {
  "/changes/{volunteer.post("/changes", change_json(apply, undo)).text_at("id")}"
}

pub fn apply_change(volunteer: TestClient, change: Str) {
  expect volunteer.post("{change}/apply", "").text_at("status") == "active"
}

pub fn undo_change(volunteer: TestClient, change: Str) {
  expect volunteer.post("{change}/undo", "").text_at("status") == "undone"
}

// Returns the subscription's id.
pub fn subscribe(reader: TestClient, tags: [Str]) -> Text {
  reader.post("/subscriptions", json.object().put("tags", tags).finish()).text_at("id")
}

// Returns the exclusion's id.
pub fn exclude(reader: TestClient, tag: Str) -> Text {
  reader.post("/exclusions", json.object().put("tag", tag).finish()).text_at("id")
}

// Returns one field of each item on a page.
pub fn column(page: Reply, field: Str) -> List<Text> {
  List.filled_by(page.int_at("items.size"), i => page.text_at("items.{i}.{field}"))
}

pub fn feed_titles(reader: TestClient) -> Text { column(reader.get("/feed"), "title").join(", ") }

// Waits for deliveries, and then lists the inbox, as in "Tea 2, Tea 1".
pub fn inbox_entries(reader: TestClient, query: Str = "") -> Text {
  scenarios.wait(2s)
  page = reader.get("/inbox{query}")
  (titles, numbers) = (column(page, "story.title"), column(page, "chapter"))
  List.filled_by(titles.size, i => "{titles[i]} {numbers[i]}").join(", ")
}

// Lists the preview of the link or the change at this path, as in "ann +Tea, bob -Rain -Tea".
pub fn preview_entries(volunteer: TestClient, path: Str) -> Text {
  page = volunteer.get("{path}/preview")
  var entries = column(page, "reader")
  for row in 0..entries.size {
    for (side, sign) in [("gains", "+"), ("losses", "-")] {
      for i in 0..page.int_at("items.{row}.{side}.count") {
        entries[row] += " {sign}" + page.text_at("items.{row}.{side}.newest.{i}.title")
      }
    }
  }

  entries.join(", ")
}
