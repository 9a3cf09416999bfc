// Which readers and stories a preview has to compare.
part scope_proof

import ./feed { wants }
import ./interests { contents }
import ./links { Links, Topics, topics_of }
import ./spread { adds_only, max_links_apart, Spread, spreads_miss_no_gain, spreads_of }
import ./state { State }
import ./stories { Story }
import ./tags { TagKey }

// The readers and the stories that a step may matter to. The stories go from newest to oldest.
pub data Scope { readers: List<Text>, stories: List<Text> }

// `switched` is the links after those with these ids have been applied or undone.
pub fn scope_of(state: State, switched: Links, ids: [Text]) -> Scope {
  proved require adds_only(state.links, switched, ids), adds_only(switched, state.links, ids)

  claim covers_every_difference(state, switched, result) by {
    differences_are_in_spreads(state, switched, ids)
  }

  gains = spreads_of(state.links, switched, ids)
  losses = spreads_of(switched, state.links, ids)
  scope_of_spreads(state, gains + losses)
}

fn scope_of_spreads(state: State, spreads: [Spread]) -> Scope {
  claim has_all_concerned(state, spreads, result.readers, result.stories)

  var readers = Set<Text>(), stories = Set<Text>()
  for at, spread in spreads {
    invariant has_all_concerned(state, spreads[..at], readers.keys(), stories.keys())

    interested = readers_naming_any(state, spread.topics)
    if interested.is_empty() { continue }

    tagged = stories_with_any(state, spread.written)
    if tagged.is_empty() { continue }

    readers.extend(interested)
    stories.extend(tagged)
  }

  Scope { readers: readers.keys().sorted(), stories: stories.keys().sorted().reversed() }
}

fn readers_naming_any(state: State, topics: [TagKey]) -> List<Text> {
  claim every topic in topics {
    every reader: Text {
      if follows_or_excludes(state, reader, topic) { result.has(reader) }
    }
  }

  topics.flat_map(topic => readers_naming(state, topic))
}

fn readers_naming(state: State, topic: TagKey) -> List<Text> {
  claim every reader: Text {
    if follows_or_excludes(state, reader, topic) { result.has(reader) }
  }

  keys = state.subscriptions.all_with_key(it => it.tag, topic).keys()
    + state.exclusions.all_with_key(it => it.tag, topic).keys()
  prove every reader: Text {
    if follows_or_excludes(state, reader, topic) {
      any key in keys { key.0 == reader }
    }
  }

  keys.map(key => key.0)
}

fn stories_with_any(state: State, keys: [TagKey]) -> List<Text> {
  claim every id: Text {
    if state.stories.row(id) is some(story) and story.has_any_of(keys) { result.has(id) }
  }

  keys.flat_map(key => stories_with(state, key))
}

fn stories_with(state: State, key: TagKey) -> List<Text> {
  claim every id: Text {
    if state.stories.row(id) is some(story) and story.is_written_with(key) { result.has(id) }
  }

  state.stories.all_with_key(it => it.tag, key).keys()
}
