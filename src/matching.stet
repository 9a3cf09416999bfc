// Finding the subscriptions that a story matches, a batch at a time. walks.stet says why only the
// first batch is proved to skip none.
import ./access
import ./folding { Folding, Idea }
import ./interests { contents, is_followed, ReaderKey, Subscriptions }
import ./links { Links, topics_of }
import ./stories { Story }
import ./tags { TagKey }
import ./walks

// Narrows stories' topics to those that some subscription names, and looks up each spelling once.
pub type Demand {
  pub readonly folding: Folding,
  pub readonly subscriptions: read Subscriptions,
  named: List<List<TagKey>> = [],  // those of each idea's spellings
}
  claim @named.size <= @folding.ideas.size
  claim every at in 0..@named.size { has_named(@subscriptions, @folding.ideas[at], @named[at]) }

spec fn has_named(subscriptions: Subscriptions, idea: Idea, named: [TagKey]) -> Bool {
  (every key in named { idea.spellings.has(key) }) and every key: Text {
    if idea.spellings.has(key) and is_followed(subscriptions, key) { named.has(key) }
  }
}

pub spec fn Demand.is_of(self, links: Links, subscriptions: Subscriptions) -> Bool {
  identical(@folding.links, links) and identical(@subscriptions, subscriptions)
}

pub fn Demand.new(links: Links, subscriptions: Subscriptions) -> Demand {
  claim result.is_of(links, subscriptions)

  Demand { folding: Folding(links), subscriptions }
}

pub fn Demand.topics_of(edit self, story: Story) -> Set<TagKey> {
  claim @is_of(old @folding.links, old @subscriptions)
  claim every key: Text {
    if result.has(key) { topics_of(@folding.links, story).followed.has(key) }
  }

  claim every key: Text {
    if is_followed(@subscriptions, key) and topics_of(@folding.links, story).followed.has(key) {
      result.has(key)
    }
  }

  followed = @folding.topics_of(story).followed
  while @folding.ideas.get(@named.size) is some(idea) {
    @named.push(named_spellings(@subscriptions, idea))
  }

  topics = followed.keys().flat_map(at => @named[at])
  prove every key in topics { @folding.has(followed, key) }
  prove every key: Text {
    if is_followed(@subscriptions, key) and @folding.has(followed, key) { topics.has(key) }
  }

  Set.of(topics)
}

fn named_spellings(subscriptions: Subscriptions, idea: Idea) -> List<TagKey> {
  claim has_named(subscriptions, idea, result)

  idea.spellings.keys().filter(key => subscriptions.count_by(it => it.tag, key) > 0)
}

// `last_tried` is none if there are no more to try.
pub data Batch { matched: List<ReaderKey>, tried: Size, last_tried: ReaderKey? }

// Tries up to `count` subscriptions.
pub fn next_batch(
  subscriptions: Subscriptions,
  topics: Set<TagKey>,
  before: ReaderKey?,
  count: Size,
) -> Batch {
  require count >= 1
  claim every key in result.matched {
    subscriptions.row(key) is some(stored) and contents(stored).matches(topics)
  }

  claim every key: ReaderKey {
    if before is none
        and subscriptions.row(key) is some(stored)
        and contents(stored).matches(topics) {
      result.matched.has(key) or (result.last_tried is some(last) and key < last)
    }
  }

  keys = topics.keys()
  batches = keys.map(topic => last_naming(subscriptions, topic, before, count))
  found = walks.merge(batches, count)
  prove every key: ReaderKey {
    if before is none
        and subscriptions.row(key) is some(stored)
        and contents(stored).matches(topics) {
      walks.has_or_leaves(found, count, key)
    }
  } by {
    if subscriptions.row(key) is some(stored) { prove keys.has(contents(stored).tags[0].key) }
  }

  matched = found.filter(key => access.subscription_matches(subscriptions, key, topics))
  Batch {
    matched,
    tried: found.size,
    last_tried: if found.size == count { found.last() } else { none },
  }
}

// Returns the oldest of a reader's subscriptions that match, given one that does.
pub fn oldest_match(
  subscriptions: Subscriptions,
  topics: Set<TagKey>,
  key: ReaderKey,
) -> ReaderKey {
  for row in subscriptions.all().under(key.0).before(key) {
    older = row.key()
    if access.subscription_matches(subscriptions, older, topics) { return older }
  }

  key
}

fn last_naming(
  subscriptions: Subscriptions,
  topic: Str,
  before: ReaderKey?,
  count: Size,
) -> List<ReaderKey> {
  claim if before is none { result.all_distinct(it => it) }
  claim every key: ReaderKey {
    if before is none
        and subscriptions.row(key) is some(stored)
        and contents(stored).tags.any(tag => tag.key == topic) {
      walks.has_or_leaves(result, count, key)
    }
  }

  walks.last_ids_of(subscriptions, it => it.tag, topic, before, count)
}
