// Finding the subscriptions that a story matches, a batch at a time. walks.stet says why only the
// first batch is proved to skip none.
import ./access
import ./folding { Folding, Idea }
import ./interests { contents, is_followed, ReaderKey, Subscriptions }
import ./links { Links, topics_of }
import ./stories { Story }
import ./tags { TagKey }
import ./walks

// Narrows stories' topics to those that some subscription names, and looks up each spelling once.
pub type Demand {
  pub readonly folding: Folding,
  pub readonly subscriptions: read Subscriptions,
  named: List<List<TagKey>> = [],      // those of each idea's spellings
  oldest: Map<TagKey, Text?> = Map(),  // the id of the first subscription to name a topic
}
  claim every topic: Text {
    if @oldest.get(topic) is some(first) { none_is_older(@subscriptions, topic, first) }
  }
  claim @named.size <= @folding.ideas.size
  claim every at in 0..@named.size { has_named(@subscriptions, @folding.ideas[at], @named[at]) }

spec fn has_named(subscriptions: Subscriptions, idea: Idea, named: [TagKey]) -> Bool {
  (every key in named { idea.spellings.has(key) }) and every key: Text {
    if idea.spellings.has(key) and is_followed(subscriptions, key) { named.has(key) }
  }
}

spec fn none_is_older(subscriptions: Subscriptions, topic: Str, first: Text?) -> Bool {
  every key: ReaderKey {
    if subscription_names(subscriptions, key, topic) { first is some(id) and id <= key.1 }
  }
}

pub spec fn subscription_names(subscriptions: Subscriptions, key: ReaderKey, topic: Str) -> Bool {
  subscriptions.row(key) is some(stored) and contents(stored).tags.any(tag => tag.key == topic)
}

pub spec fn Demand.is_of(self, links: Links, subscriptions: Subscriptions) -> Bool {
  identical(@folding.links, links) and identical(@subscriptions, subscriptions)
}

pub fn Demand.new(links: Links, subscriptions: Subscriptions) -> Demand {
  claim result.is_of(links, subscriptions)

  Demand { folding: Folding(links), subscriptions }
}

pub fn Demand.topics_of(edit self, story: Story) -> Set<TagKey> {
  claim @is_of(old @folding.links, old @subscriptions)
  claim every key: Text {
    if result.has(key) { topics_of(@folding.links, story).followed.has(key) }
  }

  claim every key: Text {
    if is_followed(@subscriptions, key) and topics_of(@folding.links, story).followed.has(key) {
      result.has(key)
    }
  }

  followed = @folding.topics_of(story).followed
  while @folding.ideas.get(@named.size) is some(idea) {
    @named.push(named_spellings(@subscriptions, idea))
  }

  topics = followed.keys().flat_map(at => @named[at])
  prove every key in topics { @folding.has(followed, key) }
  prove every key: Text {
    if is_followed(@subscriptions, key) and @folding.has(followed, key) { topics.has(key) }
  }

  Set.of(topics)
}

// Whether a subscription that's older than this id names one of the topics.
pub fn Demand.is_named_before(edit self, topics: [TagKey], id: Str) -> Bool {
  claim @is_of(old @folding.links, old @subscriptions)
  claim every key: ReaderKey {
    every topic in topics {
      if subscription_names(@subscriptions, key, topic) and key.1 < id { result }
    }
  }

  for topic in topics {
    // The reader who joined first usually settles it, and then the others needn't be read.
    earliest = @subscriptions.all_with_key(it => it.tag, topic).limit(1).keys()
    if earliest.any(key => key.1 < id) { return true }
    if @oldest_naming(topic) is some(first) and first < id { return true }
  }

  false
}

fn Demand.oldest_naming(edit self, topic: TagKey) -> Text? {
  claim @is_of(old @folding.links, old @subscriptions), none_is_older(@subscriptions, topic, result)

  if @oldest.get(topic) is some(known) { return known }

  keys = @subscriptions.all_with_key(it => it.tag, topic).keys()
  first: Text? = keys.map(key => key.1).min()
  @oldest[topic] = first
  first
}

fn named_spellings(subscriptions: Subscriptions, idea: Idea) -> List<TagKey> {
  claim has_named(subscriptions, idea, result)

  idea.spellings.keys().filter(key => subscriptions.count_by(it => it.tag, key) > 0)
}

// It looks for the subscriptions that `topics` match, among those that name one of `named`, and
// goes down from `before`.
pub data Search { topics: Set<TagKey>, named: List<TagKey>, before: ReaderKey? }

pub spec fn Search.is_for(self, subscriptions: Subscriptions, key: ReaderKey) -> Bool {
  subscriptions.row(key) is some(stored)
    and contents(stored).matches(@topics)
    and any topic in @named { subscription_names(subscriptions, key, topic) }
}

// `last_tried` is none if there are no more to try.
pub data Batch { matched: List<ReaderKey>, tried: Size, last_tried: ReaderKey? }

// Tries up to `count` subscriptions.
pub fn next_batch(subscriptions: Subscriptions, search: Search, count: Size) -> Batch {
  require count >= 1
  claim every key in result.matched {
    subscriptions.row(key) is some(stored) and contents(stored).matches(search.topics)
  }

  claim every key: ReaderKey {
    if search.before is none and search.is_for(subscriptions, key) {
      result.matched.has(key) or (result.last_tried is some(last) and key < last)
    }
  }

  batches = search.named.map(topic => last_naming(subscriptions, topic, search.before, count))
  found = walks.merge(batches, count)
  prove every key: ReaderKey {
    if search.before is none and search.is_for(subscriptions, key) {
      walks.has_or_leaves(found, count, key)
    }
  }

  matched = found.filter(key => access.subscription_matches(subscriptions, key, search.topics))
  Batch {
    matched,
    tried: found.size,
    last_tried: if found.size == count { found.last() } else { none },
  }
}

// Returns the oldest of a reader's subscriptions that match, given one that does.
pub fn oldest_match(
  subscriptions: Subscriptions,
  topics: Set<TagKey>,
  key: ReaderKey,
) -> ReaderKey {
  claim result.0 == key.0, result.1 <= key.1
  claim result == key
    or (subscriptions.row(result) is some(stored) and contents(stored).matches(topics))

  for row in subscriptions.all().under(key.0).before(key) {
    older = row.key()
    if access.subscription_matches(subscriptions, older, topics) { return older }
  }

  key
}

fn last_naming(
  subscriptions: Subscriptions,
  topic: Str,
  before: ReaderKey?,
  count: Size,
) -> List<ReaderKey> {
  claim if before is none { result.all_distinct(it => it) }
  claim every key: ReaderKey {
    if before is none and subscription_names(subscriptions, key, topic) {
      walks.has_or_leaves(result, count, key)
    }
  }

  walks.last_ids_of(subscriptions, it => it.tag, topic, before, count)
}
