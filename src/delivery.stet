// Announces new chapters in the background, a batch at a time. The older chapters that a tag change
// brings have a job of their own, in backfill.stet, so that no number of those can hold these up.
part delivery_proof, pinning

import server/http
import server/jobs
import server/saved_state { Tx }
import server/store
import ./announcing { announces_only_owed, is_owed, keeps_the_rest }
import ./interests { contents, is_followed, ReaderKey, Subscriptions }
import ./job_step { BatchSize, JobStep }
import ./links { is_within, topics_of }
import ./matching { Demand, Search }
import ./state { database, State }
import ./stories { ChapterKey }
import ./tags { TagKey }
import ./walks { is_before }

pub fn add_jobs(edit router: http.Router<Text>) {
  router.background(() => {
    jobs.when_due(
      database,
      state => state.deliveries.times(it => it.due),
      (state, tx, key) => deliver(edit state, tx, key),
    )
  })
}

// Work that's still to do: announcing a story's chapters from the one in the row's key, up to those
// of its next delivery. It goes down through the subscriptions, and `last_done` is how far it has
// come. A story's deliveries run one after another, and one that's waiting has no `due`.
// pinning.stet says what `pinned` is for.
pub data Delivery { due: Moment?, last_done: ReaderKey? = none, pinned: Set<TagKey>? = none }

pub data DeliveryIndexes { due: store.Due, unpinned: store.Index<Text> }

pub DeliveryIndexes is store.Indexes<ChapterKey, Delivery> {
  fn add_keys(edit self, key: ChapterKey, delivery: Delivery) {
    @due.add(delivery.due)
    if delivery.pinned is none { @unpinned.add(key.0) }
  }
}

pub type Deliveries = store.Table<ChapterKey, Delivery, store.InMemory, DeliveryIndexes>

// Whether the chapter is in a delivery that's for everyone, and has yet to come to any of them.
pub fn is_scheduled(deliveries: Deliveries, chapter: ChapterKey) -> Bool {
  claim result == any first: Int {
    has_yet_to_begin(deliveries, (chapter.0, first), chapter.1)
      and deliveries.row((chapter.0, first))?.pinned is none
  }

  if deliveries.get(chapter) is some(own) { return own.last_done is none and own.pinned is none }

  earlier = deliveries.all().under(chapter.0).before(chapter).reversed().limit(1).to_list()
  [(key, latest)] = earlier else return false
  prove key == (chapter.0, key.1) and deliveries.row(key) == latest
  prove has_yet_to_begin(deliveries, (chapter.0, key.1), chapter.1) == (latest.last_done is none)
  latest.last_done is none and latest.pinned is none
}

// Has a new chapter announced, after its story's earlier ones.
pub fn schedule(edit state: State, now: Moment, key: ChapterKey) {
  if count_unpinned(state.deliveries) >= max_unpinned { pin_all(edit state) }
  if is_scheduled(state.deliveries, key) { return }

  is_first = state.deliveries.count_under(key.0) == 0
  state.deliveries.put(key, Delivery { due: if is_first { now } else { none } })
}

fn Delivery.search(self, topics: Set<TagKey>) -> Search {
  claim result.before == @last_done, is_within(result.topics, topics)
  claim every subscriptions: Subscriptions {
    every key: ReaderKey {
      if @is_for(subscriptions, key)
          and subscriptions.row(key) is some(stored)
          and contents(stored).matches(topics) {
        result.is_for(subscriptions, key)
      }
    }
  }

  kept = @among(topics)
  Search { named: kept.keys(), topics: kept, before: @last_done }
}

// Does the next batch of a delivery, and then of those that are due after it.
pub fn deliver(edit state: State, tx: Tx, key: ChapterKey, batch: BatchSize = 1_000) {
  claim every other: ChapterKey { skips_nobody(old state, state, other) }
  claim announces_only_owed(old state, state), keeps_the_rest(old state, state)
  claim identical(state.backfills, old state.backfills)

  due = state.deliveries.get(key)?.due else panic("a row that's due is there")
  queue = job_step.queue(state.deliveries, it => it.due.index, key, due, tx.now, batch)
  (links, subscriptions) = (copy state.links, copy state.subscriptions)
  var step = JobStep(links, subscriptions, tx.now, batch)
  for next in queue {
    invariant step.is_of(state)
    invariant announces_only_owed(old state, state), keeps_the_rest(old state, state)
    invariant identical(state.backfills, old state.backfills)
    invariant every other: ChapterKey { skips_nobody(old state, state, other) }
    invariant every other: ChapterKey {
      if _rest.has(other) or (old state.deliveries).row(other) is none {
        drops_nobody(old state, state.deliveries, other)
      }
    }

    spec before = state
    deliver_one(edit state, edit step, next)
    prove every other: ChapterKey { skips_nobody(old state, state, other) } by {
      if other == next {
        own_turn_skips_nobody(old state, before, state, other)
      } else {
        other_turn_skips_nobody(old state, before, state, other)
      }
    }

    if step.is_full() { break }
  }
}

fn deliver_one(edit state: State, edit step: JobStep, key: ChapterKey) {
  proved require step.is_of(state)
  claim step.is_of(state)
  claim skips_nobody(old state, state, key), announces_only_owed(old state, state)
  claim keeps_the_rest(old state, state), identical(state.backfills, old state.backfills)
  claim (old state.deliveries).row(key) is not none
  claim every other: ChapterKey {
    if other != key { drops_nobody(old state, state.deliveries, other) }
  }

  delivery = state.deliveries.get(key) else panic("a row that's due is there")
  story = state.stories.get(key.0) else panic("a story's deliveries are removed with it")
  topics = step.demand.topics_of(story)
  drop_lost_topics(edit state.deliveries, key, topics)
  prove every subscription: ReaderKey {
    if topics_of(state.links, story) returns plain
        and state.subscriptions.row(subscription) is some(stored)
        and contents(stored).matches(plain.followed) {
      contents(stored).matches(topics)
    }
  }

  following = following_of(state.deliveries, key)
  search = delivery.search(topics)
  last_done = announcing.announce_batch(edit state, edit step, key, following, search)

  due = job_step.next_turn(step.now)
  if last_done is not none {
    _ = state.deliveries.update(key, it => { it = Delivery { ..it, due, last_done } })
  } else {
    finish(edit state.deliveries, key, following, due)
  }
}

// Returns the key of the same story's next delivery.
fn following_of(deliveries: Deliveries, key: ChapterKey) -> ChapterKey? {
  claim if result is some(next) {
    next.0 == key.0 and next.1 > key.1 and deliveries.row((key.0, next.1)) is not none
  }

  [next] = deliveries.all().under(key.0).after(key).limit(1).keys() else return none
  next
}

// Ends a delivery, and starts the one that follows it.
fn finish(edit deliveries: Deliveries, key: ChapterKey, following: ChapterKey?, due: Moment) {
  deliveries.remove(key)
  if following is some(next) {
    _ = deliveries.update(next, it => { it.due = due })
  }
}
