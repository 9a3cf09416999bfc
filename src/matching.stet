// Finding the subscriptions that a story matches, a batch at a time. walks.stet says why only the
// first batch is proved to skip none.
import ./access
import ./folding { Folding }
import ./interests { contents, ReaderKey, Subscriptions }
import ./links { Links }
import ./stories { Story }
import ./tags { TagKey }
import ./walks

// Narrows stories' topics to those that some subscription names, and looks up each spelling once.
pub type Demand {
  pub readonly folding: Folding,
  pub readonly subscriptions: read Subscriptions,
  named: List<List<TagKey>> = [],  // those of each idea's spellings
}

pub fn Demand.new(links: Links, subscriptions: Subscriptions) -> Demand {
  Demand { folding: Folding(links), subscriptions }
}

pub fn Demand.topics_of(edit self, story: Story) -> Set<TagKey> {
  followed = @folding.topics_of(story).followed
  for idea in @folding.ideas[@named.size..] {
    @named.push(idea.spellings.keys().filter(key => @subscriptions.count_by(it => it.tag, key) > 0))
  }

  Set.of(followed.keys().flat_map(at => @named[at]))
}

// `last_tried` is none if there are no more to try.
pub data Batch { matched: List<ReaderKey>, tried: Size, last_tried: ReaderKey? }

// Tries up to `count` subscriptions.
pub fn next_batch(
  subscriptions: Subscriptions,
  topics: Set<TagKey>,
  before: ReaderKey?,
  count: Size,
) -> Batch {
  require count >= 1
  claim every key in result.matched {
    subscriptions.row(key) is some(stored) and contents(stored).matches(topics)
  }

  claim every key: ReaderKey {
    if before is none
        and subscriptions.row(key) is some(stored)
        and contents(stored).matches(topics) {
      result.matched.has(key) or (result.last_tried is some(last) and key < last)
    }
  }

  keys = topics.keys()
  batches = keys.map(topic => last_naming(subscriptions, topic, before, count))
  found = walks.merge(batches, count)
  prove every key: ReaderKey {
    if before is none
        and subscriptions.row(key) is some(stored)
        and contents(stored).matches(topics) {
      walks.has_or_leaves(found, count, key)
    }
  } by {
    if subscriptions.row(key) is some(stored) { prove keys.has(contents(stored).tags[0].key) }
  }

  matched = found.filter(key => access.subscription_matches(subscriptions, key, topics))
  Batch {
    matched,
    tried: found.size,
    last_tried: if found.size == count { found.last() } else { none },
  }
}

fn last_naming(
  subscriptions: Subscriptions,
  topic: Str,
  before: ReaderKey?,
  count: Size,
) -> List<ReaderKey> {
  claim if before is none { result.all_distinct(it => it) }
  claim every key: ReaderKey {
    if before is none
        and subscriptions.row(key) is some(stored)
        and contents(stored).tags.any(tag => tag.key == topic) {
      walks.has_or_leaves(result, count, key)
    }
  }

  walks.last_ids_of(subscriptions, it => it.tag, topic, before, count)
}
