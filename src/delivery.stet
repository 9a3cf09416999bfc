// Fills inboxes in the background, a batch at a time. A chapter is announced to a reader once its
// story matches a subscription that they made before the chapter was published.
//
// Exclusions play no part here. They're applied whenever an inbox is read, so that they follow
// later changes too.
import server/http
import server/jobs
import server/saved_state { Tx }
import server/store
import ./inbox { AnnouncementKey, Announcements }
import ./interests { contents, ReaderKey }
import ./links { Topics, topics_of }
import ./matching { Demand }
import ./state { database, State }
import ./stories { Chapter, ChapterKey, Chapters }
import ./walks { is_before }

pub fn add_jobs(edit router: http.Router<Text>) {
  router.background(() => {
    jobs.when_due(
      database,
      state => state.deliveries.times(it => it.due),
      (state, tx, key) => deliver(edit state, tx, key),
    )
  })
}

// Work that's still to do: announcing a story's chapters from the one in the row's key onward. It
// goes down through the subscriptions, and `last_done` is how far it has come.
pub data Delivery { due: Moment, last_done: ReaderKey? = none }

pub data DeliveryIndexes { due: store.Due }

pub DeliveryIndexes is store.Indexes<ChapterKey, Delivery> {
  fn add_keys(edit self, _key: ChapterKey, delivery: Delivery) { @due.add(delivery.due) }
}

pub type Deliveries = store.Table<ChapterKey, Delivery, store.InMemory, DeliveryIndexes>

// Whether this delivery has yet to come to any subscription.
pub spec fn is_due(deliveries: Deliveries, key: ChapterKey) -> Bool {
  deliveries.row(key) is some(delivery) and delivery.last_done is none
}

// Whether each delivery is where it was, or back at its start.
pub spec fn drops_none(before: Deliveries, after: Deliveries) -> Bool {
  every key: ChapterKey { after.row(key) == before.row(key) or is_due(after, key) }
}

// Has the inboxes brought up to date with a story, even one that's been deleted. It's always safe
// to call this again.
pub fn schedule(edit deliveries: Deliveries, now: Moment, story_id: Str, first_chapter: Int = 1) {
  deliveries.put((story_id, first_chapter), Delivery { due: now })
}

// Whether the chapter came out after the subscription was made, and has all of its tags.
spec fn is_owed(state: State, key: ChapterKey, topics: Topics, subscription: ReaderKey) -> Bool {
  state.chapters.row(key) is some(chapter)
    and state.subscriptions.row(subscription) is some(stored)
    and chapter.id > subscription.1
    and contents(stored).matches(topics.followed)
}

// Whether a delivery that hadn't begun has announced each chapter that's owed, or has yet to come
// to its subscription.
spec fn skips_nobody(before: State, after: State, key: ChapterKey) -> Bool {
  every number: Int {
    every subscription: ReaderKey {
      if is_due(before.deliveries, key)
          and number >= key.1
          and before.stories.row(key.0) is some(story)
          and topics_of(before.links, story) returns topics
          and is_owed(before, (key.0, number), topics, subscription) {
        after.announcements.row((key.0, number, subscription.0)) is not none
          or (after.deliveries.row(key) is some(rest) and is_before(subscription, rest.last_done))
      }
    }
  }
}

spec fn announces_only_owed(before: State, after: State) -> Bool {
  every made: AnnouncementKey {
    if after.announcements.row(made) is some(new) and before.announcements.row(made) is none {
      not new.is_removed
        and before.stories.row(made.0) is some(story)
        and if topics_of(before.links, story) returns topics {
          any subscription: ReaderKey {
            subscription.0 == made.2 and is_owed(before, (made.0, made.1), topics, subscription)
          }
        }
    }
  }
}

// Whether all is as it was, but for the deliveries, new announcements and those of deleted stories.
spec fn keeps_the_rest(before: State, after: State) -> Bool {
  identical(after, State {
    ..before,
    announcements: after.announcements,
    deliveries: after.deliveries,
  })
    and every made: AnnouncementKey {
      if before.announcements.row(made) is some(announcement) {
        after.announcements.row(made) == announcement
          or (after.announcements.row(made) is none and before.stories.row(made.0) is none)
      }
    }
}

// About how many steps of a folding, or tries of a subscription, take as long as one announcement.
const steps_per_row = 100
const tries_per_row = 10

// Does the next batch of a delivery, and then of those that are due after it, so that they share
// the work on their tags' spellings. Other changes wait for it, so it stops after about `batch`
// rows.
pub fn deliver(edit state: State, tx: Tx, key: ChapterKey, batch: Size = 1_000) {
  require batch >= 1
  claim every other: ChapterKey { skips_nobody(old state, state, other) }
  claim announces_only_owed(old state, state), keeps_the_rest(old state, state)

  first = state.deliveries.get(key) else panic("a row that's due is there")
  due = state.deliveries.all_by(it => it.due.index).from(first.due).through(tx.now)
  queue = Set.of([key] + due.limit(batch).keys())

  (links, subscriptions) = (copy state.links, copy state.subscriptions)
  var demand = Demand(links, subscriptions), rows = 0
  for next in queue {
    invariant demand.is_of(state.links, state.subscriptions)
    invariant announces_only_owed(old state, state), keeps_the_rest(old state, state)
    invariant every other: ChapterKey { skips_nobody(old state, state, other) }
    invariant every other: ChapterKey {
      if _rest.has(other) {
        state.deliveries.row(other) == (old state.deliveries).row(other)
      }
    }

    rows += deliver_one(edit state, tx, next, edit demand, batch)
    if max(rows, demand.folding.steps / steps_per_row) >= batch { break }
  }
}

// Does the next batch of one delivery, and returns about how many rows that took.
fn deliver_one(
  edit state: State,
  tx: Tx,
  key: ChapterKey,
  edit demand: Demand,
  batch: Size,
) -> Int {
  require batch >= 1
  proved require demand.is_of(state.links, state.subscriptions)
  claim demand.is_of(state.links, state.subscriptions)
  claim skips_nobody(old state, state, key), announces_only_owed(old state, state)
  claim keeps_the_rest(old state, state)
  claim state.deliveries.differs_only_at(old state.deliveries, key)

  (story_id, _) = key
  delivery = state.deliveries.get(key) else panic("a row that's due is there")
  state.deliveries.remove(key)

  story = state.stories.get(story_id) else {
    removed = state.announcements.remove_range(:under(story_id), limit: batch)
    if removed.size == batch { state.deliveries.put(key, Delivery { due: tx.now + 1ms }) }
    return removed.size
  }

  chapters = chapters_from(state.chapters, key)
  if chapters.is_empty() { return 0 }

  topics = demand.topics_of(story)
  count = batch.ceil_div(chapters.size)
  next = matching.next_batch(state.subscriptions, topics, delivery.last_done, count)
  prove every subscription in next.matched {
    if topics_of(state.links, story) returns plain {
      state.subscriptions.row(subscription) is some(stored)
        and contents(stored).matches(plain.followed)
    }
  }

  announce_all(edit state.announcements, next.matched, chapters, tx.now)
  if next.last_tried is not none {
    state.deliveries.put(key, Delivery { due: tx.now + 1ms, last_done: next.last_tried })
  }

  chapters.size * max(next.matched.size, 1) + next.tried / tries_per_row
}

fn chapters_from(chapters: Chapters, first: ChapterKey) -> List<(ChapterKey, Chapter)> {
  claim every number: Int {
    if chapters.row((first.0, number)) is some(chapter) and number >= first.1 {
      result.has(((first.0, number), chapter))
    }
  }

  claim every (key, chapter) in result { key.0 == first.0 and chapters.row(key) == chapter }

  chapters.all().under(first.0).from(first).to_list()
}

// Announces to each subscription's reader the chapters that are newer than it.
fn announce_all(
  edit announcements: Announcements,
  subscriptions: [ReaderKey],
  chapters: [(ChapterKey, Chapter)],
  now: Moment,
) {
  claim every key: AnnouncementKey {
    (announcements.row(key) is not none)
      == ((old announcements).row(key) is not none or is_due_to(subscriptions, chapters, key))
  }

  claim every key: AnnouncementKey {
    if (old announcements).row(key) is some(earlier) {
      announcements.row(key) == earlier
    } else {
      announcements.row(key)?.is_removed != true
    }
  }

  for at, (reader, subscription_id) in subscriptions {
    for done, ((story_id, number), chapter) in chapters {
      invariant every key: AnnouncementKey {
        (announcements.row(key) is not none)
          == ((old announcements).row(key) is not none
            or is_due_to(subscriptions[..at], chapters, key)
            or is_newer(chapters[..done], subscriptions[at], key))
      }

      if chapter.id > subscription_id {
        inbox.announce(edit announcements, (story_id, number, reader), now)
      }
    }
  }
}

spec fn is_due_to(
  subscriptions: [ReaderKey],
  chapters: [(ChapterKey, Chapter)],
  key: AnnouncementKey,
) -> Bool {
  any subscription in subscriptions { is_newer(chapters, subscription, key) }
}

spec fn is_newer(
  chapters: [(ChapterKey, Chapter)],
  subscription: ReaderKey,
  key: AnnouncementKey,
) -> Bool {
  subscription.0 == key.2 and any (place, chapter) in chapters {
    place.0 == key.0 and place.1 == key.1 and chapter.id > subscription.1
  }
}
