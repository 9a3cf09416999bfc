// What it means for a catch-up to miss nothing that a story has gained.
part of catch_up

// Whether it has yet to see what the story with this id has gained since that revision.
pub spec fn CatchUp.will_see(self, id: Text, revision: Int) -> Bool {
  (is_before(id, @last_done) and @since <= revision)
    or (@next_since is some(next) and next <= revision)
}

pub spec fn is_waiting(catch_ups: CatchUps, id: Text, story: Story, revision: Int) -> Bool {
  any key: Text {
    (key == every_story or story.is_written_with(key))
      and catch_ups.row(key) is some(row)
      and row.will_see(id, revision)
  }
}

spec fn is_switched_since(history: History, revision: Int, id: Text) -> Bool {
  any later: Int {
    later > revision and history.row(later) is some(entry) and entry.links.has(id)
  }
}

// Whether `earlier` could be the links as they were at that revision, going by the history.
spec fn was_as(state: State, earlier: Links, revision: Int) -> Bool {
  every id: Text {
    if state.links.row(id)?.status == :active {
      earlier.row(id) == state.links.row(id) or is_switched_since(state.history, revision, id)
    }
  }
}

// Like the other claims, these suppose that the plain search for a story's topics returns.
spec fn search_returns(state: State, id: Text, links: Links) -> Bool {
  every fewer: Links {
    if state.stories.row(id) is some(story) and is_active_within(fewer, links) {
      topics_of(fewer, story) returns _
    }
  }
}

// Whether a backfill is due for each followed topic that the story didn't have by the earlier
// links.
spec fn has_backfills(state: State, id: Text, earlier: Links) -> Bool {
  every topic: Text {
    if state.stories.row(id) is some(story)
        and is_followed(state.subscriptions, topic)
        and topics_of(state.links, story) returns has
        and topics_of(earlier, story) returns had
        and has.followed.has(topic)
        and not had.followed.has(topic) {
      backfill.has_yet_to_begin_on(state.backfills, id, topic)
    }
  }
}
