// Which stories are in a reader's feed.
import ./folding { FoldedTopics, Folding }
import ./interests { contents, Exclusion, Subscription }
import ./links {
  chain_ends_in_a_topic, is_chain, is_chain_from, Links, spellings_of, Topics, topics_of,
}
import ./spread { may_lead_to }
import ./state { Catalog, State }
import ./stories { Story }
import ./tags { TagKey }

// Whether a story with these topics belongs in the reader's feed, going by their saved rows.
pub spec fn wants(state: State, reader: Str, topics: Topics) -> Bool {
  is_subscribed = any id: Text {
    state.subscriptions.row((reader, id)) is some(stored)
      and every tag in contents(stored).tags { topics.followed.has(tag.key) }
  }

  is_excluded = any id: Text {
    state.exclusions.row((reader, id)) is some(stored)
      and topics.excluded.has(contents(stored).tag.key)
  }

  is_subscribed and not is_excluded
}

pub spec fn is_in_feed(state: State, reader: Str, story_id: Str) -> Bool {
  opaque

  state.stories.row(story_id) is some(story)
    and if topics_of(state.links, story) returns topics { wants(state, reader, topics) }
}

// All of one reader's subscriptions and exclusions.
pub data Filter { subscriptions: List<Subscription>, exclusions: List<Exclusion> }

pub fn Filter.admits(self, topics: Topics) -> Bool {
  claim every exclusion in @exclusions {
    if topics.excluded.has(exclusion.tag.key) { not result }
  }

  claim if every exclusion in @exclusions { not topics.excluded.has(exclusion.tag.key) } {
    result == any subscription in @subscriptions {
      every tag in subscription.tags { topics.followed.has(tag.key) }
    }
  }

  @subscriptions.any(subscription => subscription.matches(topics.followed))
    and not @exclusions.any(exclusion => topics.excluded.has(exclusion.tag.key))
}

// The same for topics that this folding has worked out.
pub fn Filter.admits_folded(self, folding: Folding, topics: FoldedTopics) -> Bool {
  claim every plain: Topics {
    if folding.stands_for(topics.followed, plain.followed)
        and folding.stands_for(topics.excluded, plain.excluded) {
      result == @admits(plain)
    }
  }

  @subscriptions.any(it => it.tags.all(tag => folding.has(topics.followed, tag.key)))
    and not @exclusions.any(it => folding.has(topics.excluded, it.tag.key))
}

// A story is kept out if any chain of synonyms and categories, however long, leads from something
// that its writer wrote to something that the reader excludes.
pub proof fn exclusion_covers_every_chain(
  links: Links,
  story: Story,
  filter: Filter,
  chain: [TagKey],
) {
  require not chain.is_empty(), is_chain(links, chain)
  require story.tags.any(tag => tag.key == chain[0])
    or story.sources.any(tag => tag.key == chain[0])
  require filter.exclusions.any(exclusion => exclusion.tag.key == chain[chain.size - 1])
  claim not filter.admits(topics_of(links, story))

  chain_ends_in_a_topic(links, story, chain, 0, :excluded)
}

// That holds for a chain with meanings in it too, under any spelling of their tags and sources.
pub proof fn exclusion_covers_every_meaning(
  links: Links,
  story: Story,
  filter: Filter,
  chain: [TagKey],
  turn: Int,
) {
  require is_chain_from(links, story, chain, turn)
  require filter.exclusions.any(exclusion => exclusion.tag.key == chain[chain.size - 1])
  claim not filter.admits(topics_of(links, story))

  chain_ends_in_a_topic(links, story, chain, turn, :excluded)
}

// Returns tags of which every story in the feed has at least one written on it, so that a feed
// needn't look at the other stories.
pub fn Filter.search_keys(self, catalog: Catalog) -> List<TagKey> {
  claim every story: Story {
    if @admits(topics_of(catalog.links, story)) { story.has_any_of(result) }
  }

  may_lead_to(catalog.links, @rarest_keys(catalog), :followed)
}

// A story needs all of a subscription's tags, so it's enough to search for the rarest.
fn Filter.rarest_keys(self, catalog: Catalog) -> List<TagKey> {
  claim every subscription in @subscriptions {
    any tag in subscription.tags { result.has(tag.key) }
  }

  var rarest = Set<TagKey>(), story_counts = Map<TagKey, Int>()
  for subscription in @subscriptions {
    if subscription.tags is [only] {
      rarest.add(only.key)
      continue
    }

    for tag in subscription.tags { count_stories(catalog, tag.key, edit story_counts) }
    tag = subscription.tags.min_by(tag => story_counts[tag.key])
      else panic("a subscription has a tag")
    rarest.add(tag.key)
  }

  rarest.keys()
}

// Notes about how many stories are followed under this tag, for each of its spellings.
fn count_stories(catalog: Catalog, key: TagKey, edit counts: Map<TagKey, Int>) {
  if counts.has(key) { return }

  count = may_lead_to(catalog.links, [key], :followed)
    .sum(written => catalog.stories.count_by(it => it.tag, written))
  for spelling in spellings_of(catalog.links, key) { counts[spelling] = count }
}
