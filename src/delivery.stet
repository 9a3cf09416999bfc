// Fills inboxes in the background, a batch at a time. A chapter is announced to a reader once its
// story matches a subscription that they made before the chapter was published.
//
// Exclusions play no part here. They're applied whenever an inbox is read, so that they follow
// later changes too.
import server/http
import server/jobs
import server/saved_state { Tx }
import server/store
import ./access
import ./inbox
import ./interests { ReaderKey }
import ./links { topics_of }
import ./state { database, State }
import ./stories { ChapterKey }
import ./walks

pub fn add_jobs(edit router: http.Router<Text>) {
  router.background(() => {
    jobs.when_due(
      database,
      state => state.deliveries.times(it => it.due),
      (state, tx, key) => deliver(edit state, tx, key),
    )
  })
}

// Work that's still to do: announcing a story's chapters from the one in the row's key onward. It
// goes down through the subscriptions, and `last_done` is how far it has come.
pub data Delivery { due: Moment, last_done: ReaderKey? = none }

pub data DeliveryIndexes { due: store.Due }

pub DeliveryIndexes is store.Indexes<ChapterKey, Delivery> {
  fn add_keys(edit self, _key: ChapterKey, delivery: Delivery) { @due.add(delivery.due) }
}

pub type Deliveries = store.Table<ChapterKey, Delivery, store.InMemory, DeliveryIndexes>

// Whether this delivery has yet to come to any subscription.
pub spec fn is_due(deliveries: Deliveries, key: ChapterKey) -> Bool {
  deliveries.row(key) is some(delivery) and delivery.last_done is none
}

// Whether each delivery is where it was, or back at its start.
pub spec fn drops_none(before: Deliveries, after: Deliveries) -> Bool {
  every key: ChapterKey { after.row(key) == before.row(key) or is_due(after, key) }
}

// Has the inboxes brought up to date with a story, even one that's been deleted. It's always safe
// to call this again.
pub fn schedule(edit deliveries: Deliveries, now: Moment, story_id: Str, first_chapter: Int = 1) {
  deliveries.put((story_id, first_chapter), Delivery { due: now })
}

// Does the next batch of a delivery. Other changes wait for it, so it's about `batch` rows.
pub fn deliver(edit state: State, tx: Tx, key: ChapterKey, batch: Size = 1_000) {
  (story_id, _) = key
  delivery = state.deliveries.get(key) else panic("a row that's due is there")
  state.deliveries.remove(key)

  story = state.stories.get(story_id) else {
    removed = state.announcements.remove_range(:under(story_id), limit: batch)
    if removed.size == batch { state.deliveries.put(key, Delivery { due: tx.now + 1ms }) }
    return
  }

  chapters = state.chapters.all().under(story_id).from(key).to_list()
  if chapters.is_empty() { return }

  topics = topics_of(state.links, story)
  count = batch.ceil_div(chapters.size)
  found =
    walks.last_ids_with(state.subscriptions, it => it.tag, topics.keys(), delivery.last_done, count)
  for (reader, subscription_id) in found {
    if not access.subscription_matches(state, (reader, subscription_id), topics) { continue }

    for ((_, number), chapter) in chapters {
      if chapter.id > subscription_id {
        inbox.announce(edit state.announcements, (story_id, number, reader), tx.now)
      }
    }
  }

  if found.size == count {
    state.deliveries.put(key, Delivery { due: tx.now + 1ms, last_done: found.last() })
  }
}
