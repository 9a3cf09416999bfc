// Why a preview that compares only its scope misses no change to any feed.
part of scope

// Whether the scope has every reader and story for which the switch makes a difference.
spec fn covers_every_difference(state: State, switched: Links, scope: Scope) -> Bool {
  every reader: Text {
    every id: Text {
      if state.stories.row(id) is some(story)
          and topics_of(state.links, story) returns before
          and topics_of(switched, story) returns after
          and wants(state, reader, before) != wants(state, reader, after) {
        scope.readers.has(reader) and scope.stories.has(id)
      }
    }
  }
}

// Whether these are all the readers and the stories that the spreads concern, or more.
spec fn has_all_concerned(
  state: State,
  spreads: [Spread],
  readers: [Text],
  stories: [Text],
) -> Bool {
  every spread in spreads {
    every reader: Text {
      every id: Text {
        if state.stories.row(id) is some(story) and concerns(state, spread, reader, story) {
          readers.has(reader) and stories.has(id)
        }
      }
    }
  }
}

proof fn differences_are_in_spreads(state: State, switched: Links, ids: [Text]) {
  require adds_only(state.links, switched, ids), adds_only(switched, state.links, ids)
  claim every reader: Text {
    every story: Story {
      if spreads_of(state.links, switched, ids) returns gains
          and spreads_of(switched, state.links, ids) returns losses
          and topics_of(state.links, story) returns before
          and topics_of(switched, story) returns after
          and wants(state, reader, before) != wants(state, reader, after) {
        any spread in gains + losses { concerns(state, spread, reader, story) }
      }
    }
  } by {
    change_is_in_a_spread(state, switched, ids, reader, story)
  }
}

// A feed changes only if the story gains or loses a topic that the reader names.
proof fn change_is_in_a_spread(
  state: State,
  switched: Links,
  ids: [Text],
  reader: Text,
  story: Story,
) {
  require adds_only(state.links, switched, ids), adds_only(switched, state.links, ids)
  claim if spreads_of(state.links, switched, ids) returns gains
      and spreads_of(switched, state.links, ids) returns losses
      and wants(state, reader, topics_of(state.links, story))
        != wants(state, reader, topics_of(switched, story)) {
    any spread in gains + losses { concerns(state, spread, reader, story) }
  }

  if spreads_of(state.links, switched, ids) returns gains
      and spreads_of(switched, state.links, ids) returns losses
      and topics_of(state.links, story) returns before
      and topics_of(switched, story) returns after
      and wants(state, reader, before) != wants(state, reader, after) {
    prove any topic: Text {
      (is_gained(before, after, topic) or is_gained(after, before, topic))
        and follows_or_excludes(state, reader, topic)
    }

    prove every topic: Text {
      if is_gained(before, after, topic) and follows_or_excludes(state, reader, topic) {
        any spread in gains { concerns(state, spread, reader, story) }
      }
    } by {
      spreads_miss_no_gain(state.links, switched, ids, story, :followed, topic, max_links_apart)
      spreads_miss_no_gain(state.links, switched, ids, story, :excluded, topic, max_links_apart)
    }

    prove every topic: Text {
      if is_gained(after, before, topic) and follows_or_excludes(state, reader, topic) {
        any spread in losses { concerns(state, spread, reader, story) }
      }
    } by {
      spreads_miss_no_gain(switched, state.links, ids, story, :followed, topic, max_links_apart)
      spreads_miss_no_gain(switched, state.links, ids, story, :excluded, topic, max_links_apart)
    }
  }
}

spec fn is_gained(before: Topics, after: Topics, topic: Text) -> Bool {
  (after.followed.has(topic) and not before.followed.has(topic))
    or (after.excluded.has(topic) and not before.excluded.has(topic))
}

// Whether the spread could give the story a topic that the reader names.
spec fn concerns(state: State, spread: Spread, reader: Text, story: Story) -> Bool {
  story.has_any_of(spread.written)
    and any topic in spread.topics { follows_or_excludes(state, reader, topic) }
}

// Whether the topic is in one of the reader's subscriptions or exclusions.
spec fn follows_or_excludes(state: State, reader: Text, topic: Text) -> Bool {
  any id: Text {
    (state.subscriptions.row((reader, id)) is some(stored)
        and contents(stored).tags.any(tag => tag.key == topic))
      or (state.exclusions.row((reader, id)) is some(excluded)
        and contents(excluded).tag.key == topic)
  }
}
