// Which readers and stories a preview has to compare.
import ./feed { wants }
import ./interests { contents }
import ./links { Links, Topics, topics_of }
import ./spread { adds_only, max_links_apart, Spread, spreads_miss_no_gain, spreads_of }
import ./state { State }
import ./stories { Story }
import ./tags { TagKey }

// The readers and the stories that a step may matter to. The stories go from newest to oldest.
pub data Scope { readers: List<Text>, stories: List<Text> }

// `switched` is the links after those with these ids have been applied or undone.
pub fn scope_of(state: State, switched: Links, ids: [Text]) -> Scope {
  proved require adds_only(state.links, switched, ids), adds_only(switched, state.links, ids)

  // It has every reader and story for which the switch makes a difference.
  claim every reader: Text {
    every id: Text {
      if state.stories.row(id) is some(story)
          and wants(state, reader, topics_of(state.links, story))
            != wants(state, reader, topics_of(switched, story)) {
        result.readers.has(reader) and result.stories.has(id)
      }
    }
  } by {
    if state.stories.row(id) is some(story) {
      change_is_in_a_spread(state, switched, ids, reader, story)
    }
  }

  gains = spreads_of(state.links, switched, ids)
  losses = spreads_of(switched, state.links, ids)
  scope_of_spreads(state, gains + losses)
}

fn scope_of_spreads(state: State, spreads: [Spread]) -> Scope {
  claim every spread in spreads {
    every reader: Text {
      every id: Text {
        if state.stories.row(id) is some(story) and concerns(state, spread, reader, story) {
          result.readers.has(reader) and result.stories.has(id)
        }
      }
    }
  }

  var readers = Set<Text>(), stories = Set<Text>()
  for at, spread in spreads {
    invariant every earlier in spreads[..at] {
      every reader: Text {
        every id: Text {
          if state.stories.row(id) is some(story) and concerns(state, earlier, reader, story) {
            readers.has(reader) and stories.has(id)
          }
        }
      }
    }

    interested = readers_naming_any(state, spread.topics)
    if interested.is_empty() { continue }

    tagged = stories_with_any(state, spread.written)
    if tagged.is_empty() { continue }

    readers.extend(interested)
    stories.extend(tagged)
  }

  Scope { readers: readers.keys().sorted(), stories: stories.keys().sorted().reversed() }
}

fn readers_naming_any(state: State, topics: [TagKey]) -> List<Text> {
  claim every topic in topics {
    every reader: Text {
      if names(state, reader, topic) { result.has(reader) }
    }
  }

  topics.flat_map(topic => readers_naming(state, topic))
}

fn readers_naming(state: State, topic: TagKey) -> List<Text> {
  claim every reader: Text {
    if names(state, reader, topic) { result.has(reader) }
  }

  keys = state.subscriptions.all_with_key(it => it.tag, topic).keys()
    + state.exclusions.all_with_key(it => it.tag, topic).keys()
  prove every reader: Text {
    if names(state, reader, topic) {
      any key in keys { key.0 == reader }
    }
  }

  keys.map(key => key.0)
}

fn stories_with_any(state: State, keys: [TagKey]) -> List<Text> {
  claim every id: Text {
    if state.stories.row(id) is some(story) and story.has_any_of(keys) { result.has(id) }
  }

  keys.flat_map(key => stories_with(state, key))
}

fn stories_with(state: State, key: TagKey) -> List<Text> {
  claim every id: Text {
    if state.stories.row(id) is some(story) and story.is_written_with(key) { result.has(id) }
  }

  state.stories.all_with_key(it => it.tag, key).keys()
}

// A feed changes only if the story gains or loses a topic that the reader names.
proof fn change_is_in_a_spread(
  state: State,
  switched: Links,
  ids: [Text],
  reader: Text,
  story: Story,
) {
  require adds_only(state.links, switched, ids), adds_only(switched, state.links, ids)
  claim if spreads_of(state.links, switched, ids) returns gains
      and spreads_of(switched, state.links, ids) returns losses
      and wants(state, reader, topics_of(state.links, story))
        != wants(state, reader, topics_of(switched, story)) {
    any spread in gains + losses { concerns(state, spread, reader, story) }
  }

  if spreads_of(state.links, switched, ids) returns gains
      and spreads_of(switched, state.links, ids) returns losses
      and topics_of(state.links, story) returns before
      and topics_of(switched, story) returns after
      and wants(state, reader, before) != wants(state, reader, after) {
    prove any topic: Text {
      (is_gained(before, after, topic) or is_gained(after, before, topic))
        and names(state, reader, topic)
    }

    prove every topic: Text {
      if is_gained(before, after, topic) and names(state, reader, topic) {
        any spread in gains { concerns(state, spread, reader, story) }
      }
    } by {
      spreads_miss_no_gain(state.links, switched, ids, story, :bare_name, topic, max_links_apart)
      spreads_miss_no_gain(state.links, switched, ids, story, :name, topic, max_links_apart)
    }

    prove every topic: Text {
      if is_gained(after, before, topic) and names(state, reader, topic) {
        any spread in losses { concerns(state, spread, reader, story) }
      }
    } by {
      spreads_miss_no_gain(switched, state.links, ids, story, :bare_name, topic, max_links_apart)
      spreads_miss_no_gain(switched, state.links, ids, story, :name, topic, max_links_apart)
    }
  }
}

spec fn is_gained(before: Topics, after: Topics, topic: Text) -> Bool {
  (after.followed.has(topic) and not before.followed.has(topic))
    or (after.excluded.has(topic) and not before.excluded.has(topic))
}

// Whether the spread could give the story a topic that the reader names.
spec fn concerns(state: State, spread: Spread, reader: Text, story: Story) -> Bool {
  story.has_any_of(spread.written) and any topic in spread.topics { names(state, reader, topic) }
}

// Whether the topic is in one of the reader's subscriptions or exclusions.
spec fn names(state: State, reader: Text, topic: Text) -> Bool {
  any id: Text {
    (state.subscriptions.row((reader, id)) is some(stored)
        and contents(stored).tags.any(tag => tag.key == topic))
      or (state.exclusions.row((reader, id)) is some(excluded)
        and contents(excluded).tag.key == topic)
  }
}
