// Announces the older chapters that a tag change has brought to readers, a batch at a time.
part backfill_proof

import server/http
import server/jobs
import server/saved_state { Tx }
import server/store
import ./announcing { announces_only_owed, is_owed, keeps_the_rest }
import ./interests { contents, ReaderKey }
import ./job_step { BatchSize, JobStep }
import ./links { topics_of }
import ./matching { subscription_names, Search }
import ./state { database, State }
import ./stories { Story }
import ./tags { TagKey }
import ./walks { is_before }

pub fn add_jobs(edit router: http.Router<Text>) {
  router.background(() => {
    jobs.when_due(
      database,
      state => state.backfills.times(it => it.due),
      (state, tx, story_id) => fill(edit state, tx, story_id),
    )
  })
}

// The subscriptions to try: all of them, or those that name one of the topics that a story has
// gained.
pub type Audience = everyone | naming(Set<TagKey>)

pub fn Audience.has(self, topic: Str) -> Bool {
  match self {
    :everyone => true
    :naming(topics) => topics.has(topic)
  }
}

// Every story may have a backfill waiting, so a row doesn't list more topics than fit in this.
const max_topic_bytes = 2_000

fn Audience.joined(self, other: Audience) -> Audience {
  (:naming(these), :naming(those)) = (self, other) else return :everyone
  topics = these.union(those)
  if topics.keys().sum(topic => topic.size) > max_topic_bytes { :everyone } else { :naming(topics) }
}

// Work that's still to do: announcing all the chapters of the story in the row's key. It goes down
// through its audience, and `last_done` is how far it has come. If it's asked for again, it
// finishes first, or it might never get to the end. Then it goes on to the `next`.
pub data Backfill {
  due: Moment,
  audience: Audience,
  last_done: ReaderKey? = none,
  next: Audience? = none,
}

// Returns the audience that it has yet to begin on.
pub fn Backfill.waiting(self) -> Audience? {
  if @last_done is none { @audience } else { @next }
}

pub data BackfillIndexes { due: store.Due }

pub BackfillIndexes is store.Indexes<Text, Backfill> {
  fn add_keys(edit self, _story_id: Text, backfill: Backfill) { @due.add(backfill.due) }
}

pub type Backfills = store.Table<Text, Backfill, store.InMemory, BackfillIndexes>

pub fn schedule(edit backfills: Backfills, now: Moment, story_id: Text, audience: Audience) {
  claim drops_none(old backfills, backfills)
  claim every topic: Text {
    if audience.has(topic) { has_yet_to_begin_on(backfills, story_id, topic) }
  }

  claim if audience is :everyone { backfills.row(story_id)?.waiting() is some(:everyone) }
  claim backfills.differs_only_at(old backfills, story_id)

  var backfill = backfills.get(story_id) else Backfill { due: now, audience }
  joined = audience.joined(backfill.waiting() else :naming(Set()))
  if backfill.last_done is none { backfill.audience = joined } else { backfill.next = joined }
  backfills.put(story_id, backfill)
}

// Does the next batch of a backfill, and then of those that are due after it.
pub fn fill(edit state: State, tx: Tx, story_id: Str, batch: BatchSize = 1_000) {
  claim every other: Text { skips_nobody(old state, state, other) }
  claim announces_only_owed(old state, state), keeps_the_rest(old state, state)
  claim identical(state.deliveries, old state.deliveries)

  due = state.backfills.get(story_id)?.due else panic("a row that's due is there")
  queue = job_step.queue(state.backfills, it => it.due.index, "{story_id}", due, tx.now, batch)
  (links, subscriptions) = (copy state.links, copy state.subscriptions)
  var step = JobStep(links, subscriptions, tx.now, batch)
  for next in queue {
    invariant step.is_of(state)
    invariant announces_only_owed(old state, state), keeps_the_rest(old state, state)
    invariant identical(state.deliveries, old state.deliveries)
    invariant every other: Text { skips_nobody(old state, state, other) }
    invariant every other: Text {
      not _rest.has(other) or is_untouched(old state, state, other)
    }

    fill_one(edit state, edit step, next)
    if step.is_full() { break }
  }
}

fn fill_one(edit state: State, edit step: JobStep, story_id: Text) {
  proved require step.is_of(state)
  claim step.is_of(state)
  claim skips_nobody(old state, state, story_id), announces_only_owed(old state, state)
  claim keeps_the_rest(old state, state), identical(state.deliveries, old state.deliveries)
  claim state.backfills.differs_only_at(old state.backfills, story_id)

  backfill = state.backfills.get(story_id) else panic("a row that's due is there")
  state.backfills.remove(story_id)

  story = state.stories.get(story_id) else return
  topics = step.demand.topics_of(story)
  named = topics.keys().filter(topic => backfill.audience.has(topic))
  search = Search { topics, named, before: copy backfill.last_done }
  prove tries_its_audience(state, story, backfill.audience, search)

  last_done = announcing.announce_batch(edit state, edit step, (story_id, 1), none, search)
  due = job_step.next_turn(step.now)
  if last_done is not none {
    state.backfills.put(story_id, Backfill { ..backfill, due, last_done })
  } else if backfill.next is some(audience) {
    state.backfills.put(story_id, Backfill { due, audience })
  }
}
