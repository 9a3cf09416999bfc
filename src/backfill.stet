// Announces the older chapters that a tag change has brought to readers, a batch at a time.
import server/http
import server/jobs
import server/saved_state { Tx }
import server/store
import ./announcing { announces_only_owed, is_owed, keeps_the_rest }
import ./interests { contents, ReaderKey }
import ./job_step { BatchSize, JobStep }
import ./links { topics_of }
import ./matching { names, Search }
import ./state { database, State }
import ./tags { TagKey }
import ./walks { is_before }

pub fn add_jobs(edit router: http.Router<Text>) {
  router.background(() => {
    jobs.when_due(
      database,
      state => state.backfills.times(it => it.due),
      (state, tx, story_id) => fill(edit state, tx, story_id),
    )
  })
}

// The subscriptions to try: all of them, or those that name one of the topics that a story has
// gained.
pub type Audience = everyone | naming(Set<TagKey>)

pub fn Audience.has(self, topic: Str) -> Bool {
  match self {
    :everyone => true
    :naming(topics) => topics.has(topic)
  }
}

// Every story may have a backfill waiting, so a row doesn't list more topics than fit in this.
const max_topic_bytes = 2_000

fn Audience.joined(self, other: Audience) -> Audience {
  (:naming(these), :naming(those)) = (self, other) else return :everyone
  topics = these.union(those)
  if topics.keys().sum(topic => topic.size) > max_topic_bytes { :everyone } else { :naming(topics) }
}

// Work that's still to do: announcing all the chapters of the story in the row's key. It goes down
// through its audience, and `last_done` is how far it has come. If it's asked for again, it
// finishes first, or it might never get to the end. Then it goes on to the `next`.
pub data Backfill {
  due: Moment,
  audience: Audience,
  last_done: ReaderKey? = none,
  next: Audience? = none,
}

// Returns the audience that it has yet to begin on.
pub fn Backfill.waiting(self) -> Audience? {
  if @last_done is none { @audience } else { @next }
}

pub data BackfillIndexes { due: store.Due }

pub BackfillIndexes is store.Indexes<Text, Backfill> {
  fn add_keys(edit self, _story_id: Text, backfill: Backfill) { @due.add(backfill.due) }
}

pub type Backfills = store.Table<Text, Backfill, store.InMemory, BackfillIndexes>

// Whether a story's backfill has yet to begin on those who name this topic.
pub spec fn is_due(backfills: Backfills, story_id: Text, topic: Text) -> Bool {
  backfills.row(story_id)?.waiting() is some(audience) and audience.has(topic)
}

pub spec fn drops_none(before: Backfills, after: Backfills) -> Bool {
  every story_id: Text {
    every topic: Text {
      if is_due(before, story_id, topic) { is_due(after, story_id, topic) }
    }
  }
}

pub fn schedule(edit backfills: Backfills, now: Moment, story_id: Text, audience: Audience) {
  claim drops_none(old backfills, backfills)
  claim every topic: Text {
    if audience.has(topic) { is_due(backfills, story_id, topic) }
  }

  claim if audience is :everyone { backfills.row(story_id)?.waiting() is some(:everyone) }
  claim backfills.differs_only_at(old backfills, story_id)

  var backfill = backfills.get(story_id) else Backfill { due: now, audience }
  joined = audience.joined(backfill.waiting() else :naming(Set()))
  if backfill.last_done is none { backfill.audience = joined } else { backfill.next = joined }
  backfills.put(story_id, backfill)
}

// Whether a backfill has announced each chapter that's owed to an audience that it hadn't begun on,
// or has yet to come to its subscription.
spec fn skips_nobody(before: State, after: State, story_id: Text) -> Bool {
  every number: Int {
    every subscription: ReaderKey {
      every topic: Text {
        if is_due(before.backfills, story_id, topic)
            and names(before.subscriptions, subscription, topic)
            and number >= 1
            and before.stories.row(story_id) is some(story)
            and topics_of(before.links, story) returns topics
            and is_owed(before, (story_id, number), topics, subscription) {
          after.announcements.row((story_id, number, subscription.0)) is not none
            or is_due(after.backfills, story_id, topic)
            or (after.backfills.row(story_id) is some(rest)
              and rest.audience.has(topic)
              and is_before(subscription, rest.last_done))
        }
      }
    }
  }
}

// Does the next batch of a backfill, and then of those that are due after it.
pub fn fill(edit state: State, tx: Tx, story_id: Str, batch: BatchSize = 1_000) {
  claim every other: Text { skips_nobody(old state, state, other) }
  claim announces_only_owed(old state, state), keeps_the_rest(old state, state)
  claim identical(state.deliveries, old state.deliveries)

  due = state.backfills.get(story_id)?.due else panic("a row that's due is there")
  queue = job_step.queue(state.backfills, it => it.due.index, "{story_id}", due, tx.now, batch)
  (links, subscriptions) = (copy state.links, copy state.subscriptions)
  var step = JobStep(links, subscriptions, tx.now, batch)
  for next in queue {
    invariant step.is_of(state)
    invariant announces_only_owed(old state, state), keeps_the_rest(old state, state)
    invariant identical(state.deliveries, old state.deliveries)
    invariant every other: Text { skips_nobody(old state, state, other) }
    invariant every other: Text {
      if _rest.has(other) {
        identical(state.backfills.row(other), (old state.backfills).row(other))
      }
    }

    fill_one(edit state, edit step, next)
    if step.is_full() { break }
  }
}

fn fill_one(edit state: State, edit step: JobStep, story_id: Text) {
  proved require step.is_of(state)
  claim step.is_of(state)
  claim skips_nobody(old state, state, story_id), announces_only_owed(old state, state)
  claim keeps_the_rest(old state, state), identical(state.deliveries, old state.deliveries)
  claim state.backfills.differs_only_at(old state.backfills, story_id)

  backfill = state.backfills.get(story_id) else panic("a row that's due is there")
  state.backfills.remove(story_id)

  story = state.stories.get(story_id) else return
  topics = step.demand.topics_of(story)
  named = topics.keys().filter(topic => backfill.audience.has(topic))
  search = Search { topics, named, before: copy backfill.last_done }
  prove every subscription: ReaderKey {
    every topic: Text {
      if backfill.audience.has(topic)
          and names(state.subscriptions, subscription, topic)
          and topics_of(state.links, story) returns plain
          and state.subscriptions.row(subscription) is some(stored)
          and contents(stored).matches(plain.followed) {
        search.is_for(state.subscriptions, subscription)
      }
    }
  }

  last_done = announcing.announce_batch(edit state, edit step, (story_id, 1), none, search)
  due = job_step.next_turn(step.now)
  if last_done is not none {
    state.backfills.put(story_id, Backfill { ..backfill, due, last_done })
  } else if backfill.next is some(audience) {
    state.backfills.put(story_id, Backfill { due, audience })
  }
}
