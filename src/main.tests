// These tests find every route by themselves, including any that's added later.
import server/access_test { Customer }
import server/request_search
import server/scenarios
import ./scenes {
  apply, exclude, subscribe, new_volunteer, propose, undo, log_in, publish, sign_up, with_server,
  write_story,
}

// If a test can't make some route work, send that route a request here.
fn set_up_member(name: Str) -> Customer {
  (member, spare) = (sign_up(name), log_in(name))
  _ = subscribe(member, ["Fluff"])
  _ = exclude(member, "{name} spiders")
  publish(member, write_story(member, "Tea", ["Fluff"]))

  volunteer = new_volunteer("{name}_volunteer")
  link = propose(volunteer, "synonym", "Fluff", "{name} fluff")
  apply(volunteer, link)
  revision = volunteer.get("/links/{link}/preview").int_at("revision")
  expect volunteer.post("/links/{link}/undo?revision={revision}", "").status() == 200
  apply(volunteer, propose(volunteer, "broader", "Fluff", "{name} moods"))
  apply(volunteer, propose(volunteer, "meaning", "Fluff", "{name} cat", "Pets"))
  meaning = scenes.link_json("meaning", "Tea", "{name} tea", "Pets")
  change = scenes.propose_change(volunteer, [meaning], [link])
  scenes.apply_change(volunteer, change)
  scenes.undo_change(volunteer, change)
  for action in ["apply", "undo"] {
    latest = volunteer.get("{change}/preview").int_at("revision")
    expect volunteer.post("{change}/{action}?revision={latest}", "").status() == 200
  }

  // One is left to be undone, and one to be applied.
  scenes.apply_change(volunteer, change)
  _ = volunteer.get("{scenes.propose_change(volunteer, [], [link])}/preview")

  Customer {
    people: [member],
    leavers: [(spare, spare.new_request("POST", "/logout", ""))],
    staff: [log_in("root"), volunteer],
    staff_only: ["/changes/*", "/history", "/links/*", "/tags", "/volunteers/*"],
    refused: [(volunteer, "/volunteers/*")],
  }
}

test "each route keeps members apart" with scenarios {
  set_time_limit(5m)
  access_test.run(with_server, set_up_member, [
    :shared("GET /stories/*"),
    :shared_reply("GET /feed"),
    :shared_reply("GET /inbox"),
    :shared_input("DELETE /inbox", "story"),  // A reader names someone else's story.
  ])
}

test "no sequence of requests breaks a rule" (seed: request_search.Seed) with scenarios {
  set_time_limit(5m)
  request_search.run(with_server, seed, set_up_member)
}
