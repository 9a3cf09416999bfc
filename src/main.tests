// These tests find every route by themselves, including any that's added later.
import server/access_test { Customer }
import server/request_search
import server/scenarios
import ./scenes { log_in, publish, sign_up, with_server, write_story }

// If a test can't make some route work, send that route a request here.
fn set_up_member(name: Str) -> Customer {
  (member, spare) = (sign_up(name), log_in(name))
  publish(member, write_story(member, "Tea", ["Fluff"]))
  Customer { people: [member], leavers: [(spare, spare.new_request("POST", "/logout", ""))] }
}

test "each route keeps members apart" with scenarios {
  set_time_limit(5m)
  access_test.run(with_server, set_up_member, [:shared("GET /stories/*")])
}

test "no sequence of requests breaks a rule" (seed: request_search.Seed) with scenarios {
  request_search.run(with_server, seed, set_up_member)
}
