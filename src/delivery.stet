// Announces new chapters in the background, a batch at a time, and clears the announcements of
// deleted stories. The older chapters that a tag change brings have a job of their own, in
// backfill.stet, so that no number of those can hold these up.
import server/http
import server/jobs
import server/saved_state { Tx }
import server/store
import ./announcing { announces_only_owed, is_owed, keeps_the_rest }
import ./interests { ReaderKey }
import ./links { topics_of }
import ./matching { Demand, Search }
import ./state { database, State }
import ./stories { ChapterKey }
import ./tags { TagKey }
import ./walks { is_before }

pub fn add_jobs(edit router: http.Router<Text>) {
  router.background(() => {
    jobs.when_due(
      database,
      state => state.deliveries.times(it => it.due),
      (state, tx, key) => deliver(edit state, tx, key),
    )
  })
}

// Work that's still to do: announcing a story's chapters from the one in the row's key, up to those
// of its next delivery. It goes down through the subscriptions, and `last_done` is how far it has
// come. A story's deliveries run one after another, and one that's waiting has no `due`.
//
// It's for the subscriptions that have matched ever since its chapters came out. To any other they
// are older chapters, which a backfill brings in order. So before any tag changes, the story's
// topics are noted in `pinned`.
pub data Delivery { due: Moment?, last_done: ReaderKey? = none, pinned: Set<TagKey>? = none }

pub data DeliveryIndexes { due: store.Due, unpinned: store.Index<Text> }

pub DeliveryIndexes is store.Indexes<ChapterKey, Delivery> {
  fn add_keys(edit self, key: ChapterKey, delivery: Delivery) {
    @due.add(delivery.due)
    if delivery.pinned is none { @unpinned.add(key.0) }
  }
}

pub type Deliveries = store.Table<ChapterKey, Delivery, store.InMemory, DeliveryIndexes>

// Whether the chapter is in a delivery that has yet to come to any subscription.
pub fn is_scheduled(deliveries: Deliveries, chapter: ChapterKey) -> Bool {
  if deliveries.get(chapter) is some(own) { return own.last_done is none }

  earlier = deliveries.all().under(chapter.0).before(chapter).reversed().limit(1).values()
  earlier is [latest] and latest.last_done is none and latest.pinned is none
}

// Whether this delivery hasn't begun, and the chapter with this number is one of its own.
spec fn is_due(deliveries: Deliveries, key: ChapterKey, number: Int) -> Bool {
  deliveries.row(key) is some(delivery)
    and delivery.last_done is none
    and key.1 <= number
    and every later: Int {
      if key.1 < later <= number { deliveries.row((key.0, later)) is none }
    }
}

// Has a new chapter announced, or a deleted story's announcements cleared.
pub fn schedule(edit deliveries: Deliveries, now: Moment, story_id: Str, first_chapter: Int = 1) {
  key: ChapterKey = (story_id, first_chapter)
  if not is_scheduled(deliveries, key) { deliveries.put(key, Delivery { due: now }) }
}

// The most that one request has to pin.
const max_unpinned = 100

// Call this just before a link is switched or a story is retagged.
pub fn pin_all(edit state: State) {
  keys = state.deliveries.all_by(it => it.unpinned).limit(max_unpinned).keys()
  (links, subscriptions) = (copy state.links, copy state.subscriptions)
  var demand = Demand(links, subscriptions)
  for story_id in Set.of(keys.map(key => key.0)) {
    topics = state.stories.get(story_id).map(story => demand.topics_of(story))
    narrow(edit state.deliveries, story_id, topics else Set())
  }
}

// Call this before adding a chapter, so that no backlog is too long for `pin_all`.
pub fn pin_if_many(edit state: State) {
  if state.deliveries.all_by(it => it.unpinned).count() >= max_unpinned { pin_all(edit state) }
}

// Leaves each of a story's deliveries pinned to no more than these topics.
fn narrow(edit deliveries: Deliveries, story_id: Str, topics: Set<TagKey>) {
  for (key, delivery) in deliveries.all().under(story_id).to_list() {
    kept = delivery.among(topics)
    if delivery.pinned != kept { deliveries.put(key, Delivery { ..delivery, pinned: kept }) }
  }
}

// Returns those of its story's present topics that it's for.
fn Delivery.among(self, topics: Set<TagKey>) -> Set<TagKey> {
  if @pinned is some(earlier) { earlier.intersection(topics) } else { topics }
}

// Whether a delivery that hadn't begun has announced each chapter that's owed, or has yet to come
// to its subscription.
spec fn skips_nobody(before: State, after: State, key: ChapterKey) -> Bool {
  every number: Int {
    every subscription: ReaderKey {
      if is_due(before.deliveries, key, number)
          and before.stories.row(key.0) is some(story)
          and topics_of(before.links, story) returns topics
          and is_owed(before, (key.0, number), topics, subscription) {
        after.announcements.row((key.0, number, subscription.0)) is not none
          or (after.deliveries.row(key) is some(rest) and is_before(subscription, rest.last_done))
      }
    }
  }
}

// Does the next batch of a delivery, and then of those that are due after it, so that they share
// the work on their tags' spellings.
pub fn deliver(edit state: State, tx: Tx, key: ChapterKey, batch: Size = 1_000) {
  require batch >= 1
  claim every other: ChapterKey { skips_nobody(old state, state, other) }
  claim announces_only_owed(old state, state), keeps_the_rest(old state, state)

  first = state.deliveries.get(key)?.due else panic("a row that's due is there")
  due = state.deliveries.all_by(it => it.due.index).from(first).through(tx.now)
  queue = Set.of([key] + due.limit(batch).keys())

  (links, subscriptions) = (copy state.links, copy state.subscriptions)
  var demand = Demand(links, subscriptions), rows = 0
  for next in queue {
    invariant demand.is_of(state.links, state.subscriptions)
    invariant announces_only_owed(old state, state), keeps_the_rest(old state, state)
    invariant every other: ChapterKey { skips_nobody(old state, state, other) }
    invariant every other: ChapterKey {
      if _rest.has(other) {
        state.deliveries.row(other) == (old state.deliveries).row(other)
      }
    }

    rows += deliver_one(edit state, tx, next, edit demand, batch)
    if announcing.is_enough(rows, demand, batch) { break }
  }
}

// Does the next batch of one delivery, and returns about how many rows that took.
fn deliver_one(
  edit state: State,
  tx: Tx,
  key: ChapterKey,
  edit demand: Demand,
  batch: Size,
) -> Int {
  require batch >= 1
  proved require demand.is_of(state.links, state.subscriptions)
  claim demand.is_of(state.links, state.subscriptions)
  claim skips_nobody(old state, state, key), announces_only_owed(old state, state)
  claim keeps_the_rest(old state, state)
  claim state.deliveries.differs_only_at(old state.deliveries, key)

  (story_id, _) = key
  delivery = state.deliveries.get(key) else panic("a row that's due is there")
  if state.deliveries.all().under(story_id).limit(1).keys() != [key] {
    state.deliveries.put(key, Delivery { ..delivery, due: none })
    return 1
  }

  due = tx.now + 1ms
  following = state.deliveries.all().under(story_id).after(key).limit(1).keys().first()
  story = state.stories.get(story_id) else {
    removed = state.announcements.remove_range(:under(story_id), limit: batch)
    if removed.size == batch {
      state.deliveries.put(key, Delivery { due })
    } else {
      finish(edit state.deliveries, key, following, due)
    }

    return removed.size
  }

  // Whoever this passes over has to be passed over by the story's later deliveries too, even if the
  // topic comes back first.
  topics = demand.topics_of(story)
  if delivery.pinned is some(earlier) and not topics.has_all(earlier) {
    narrow(edit state.deliveries, story_id, topics)
  }

  kept = delivery.among(topics)
  progress = announcing.announce_batch(
    edit state.announcements,
    edit demand,
    announcing.chapters_from(state.chapters, key, following),
    Search { named: kept.keys(), topics: kept, before: delivery.last_done },
    tx.now,
    batch,
  )
  if progress.last_tried is not none {
    _ = state.deliveries.update(key, it => {
      it = Delivery { ..it, due, last_done: progress.last_tried }
    })
  } else {
    finish(edit state.deliveries, key, following, due)
  }

  progress.rows
}

// Ends a delivery, and starts the one that follows it. If an earlier build had begun that one, it
// starts over, since this one was then meant to announce its chapters too.
fn finish(edit deliveries: Deliveries, key: ChapterKey, following: ChapterKey?, due: Moment) {
  deliveries.remove(key)
  if following is some(next) {
    _ = deliveries.update(next, it => { it = Delivery { ..it, due, last_done: none } })
  }
}
