// Finding the subscriptions that a story matches, a batch at a time. walks.stet says why only the
// first batch is proved to skip none.
import ./access
import ./interests { contents, ReaderKey, Subscriptions }
import ./tags { TagKey }
import ./walks

// Tries `count` subscriptions. Returns those that match, and the last one tried if there may be
// more.
pub fn next_batch(
  subscriptions: Subscriptions,
  topics: Set<TagKey>,
  before: ReaderKey?,
  count: Size,
) -> (List<ReaderKey>, ReaderKey?) {
  require count >= 1
  claim every key in result.0 {
    subscriptions.row(key) is some(stored) and contents(stored).matches(topics)
  }

  claim every key: ReaderKey {
    if before is none
        and subscriptions.row(key) is some(stored)
        and contents(stored).matches(topics) {
      result.0.has(key) or (result.1 is some(last) and key < last)
    }
  }

  keys = topics.keys()
  batches = keys.map(topic => last_naming(subscriptions, topic, before, count))
  found = walks.merge(batches, count)
  prove every key: ReaderKey {
    if before is none
        and subscriptions.row(key) is some(stored)
        and contents(stored).matches(topics) {
      walks.has_or_leaves(found, count, key)
    }
  } by {
    if subscriptions.row(key) is some(stored) { prove keys.has(contents(stored).tags[0].key) }
  }

  matched = found.filter(key => access.subscription_matches(subscriptions, key, topics))
  (matched, if found.size == count { found.last() } else { none })
}

fn last_naming(
  subscriptions: Subscriptions,
  topic: Str,
  before: ReaderKey?,
  count: Size,
) -> List<ReaderKey> {
  claim if before is none { result.all_distinct(it => it) }
  claim every key: ReaderKey {
    if before is none
        and subscriptions.row(key) is some(stored)
        and contents(stored).tags.any(tag => tag.key == topic) {
      walks.has_or_leaves(result, count, key)
    }
  }

  walks.last_ids_of(subscriptions, it => it.tag, topic, before, count)
}
