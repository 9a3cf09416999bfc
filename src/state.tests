// These tests break each rule in `State.rules` on purpose. The routes never do, so nothing else
// would notice if a rule were weakened or removed.
import ./stories { Story }
import ./tags { Tag }

fn story_by(writer: Str) -> Story {
  Story { writer, title: "Tea", sources: [], tags: [Tag("Fluff")] }
}

fn sample_state() -> State {
  var state = State {}
  state.stories.put("tea", story_by("wren"))
  state
}

// Returns whether the rules let `user_id` make this edit to the sample state.
fn is_allowed(user_id: Str, make_edit: fn(edit State)) -> Bool {
  before = sample_state()
  var after = copy before, tx = saved_state.fake_tx(user_id, Moment.epoch())
  make_edit(edit after)
  saved_state.run_rules(before, after, edit tx)
  tx.broken_rule is none
}

test "only its writer can change a story or its tags" {
  user = each("wren", "ann", "")
  reworded = Story { ..story_by("wren"), tags: [Tag("fluff")] }
  expect is_allowed(user, state => state.stories.put("tea", reworded)) == (user == "wren")
  expect is_allowed(user, state => state.stories.put("new", reworded)) == (user == "wren")
  expect is_allowed(user, state => state.stories.remove("tea")) == (user == "wren")
}

test "a writer has at most 2,000 stories" {
  total = each(2_000, 2_001)
  allowed =
    is_allowed("wren", state => for i in 1..total { state.stories.put("{i}", story_by("wren")) })
  expect allowed == (total == 2_000)
}
