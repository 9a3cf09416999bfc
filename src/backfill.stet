// Announces the older chapters that a tag change has brought to readers, a batch at a time.
import server/http
import server/jobs
import server/saved_state { Tx }
import server/store
import ./announcing { announces_only_owed, keeps_the_rest }
import ./interests { ReaderKey }
import ./matching { Demand }
import ./state { database, State }

pub fn add_jobs(edit router: http.Router<Text>) {
  router.background(() => {
    jobs.when_due(
      database,
      state => state.backfills.times(it => it.due),
      (state, tx, story_id) => fill(edit state, tx, story_id),
    )
  })
}

// Work that's still to do: announcing all the chapters of the story in the row's key. It goes down
// through the subscriptions, and `last_done` is how far it has come. If it's asked for again, it
// finishes first, or it might never get to the end.
pub data Backfill { due: Moment, last_done: ReaderKey? = none, goes_again: Bool = false }

// Whether it has yet to come to every subscription.
pub fn Backfill.is_for_all(self) -> Bool { @last_done is none or @goes_again }

pub data BackfillIndexes { due: store.Due }

pub BackfillIndexes is store.Indexes<Text, Backfill> {
  fn add_keys(edit self, _story_id: Text, backfill: Backfill) { @due.add(backfill.due) }
}

pub type Backfills = store.Table<Text, Backfill, store.InMemory, BackfillIndexes>

pub fn schedule(edit backfills: Backfills, now: Moment, story_id: Str) {
  known = backfills.get(story_id) else Backfill { due: now }
  backfills.put(story_id, Backfill { ..known, goes_again: known.last_done is not none })
}

// Does the next batch of a backfill, and then of those that are due after it, so that they share
// the work on their tags' spellings.
pub fn fill(edit state: State, tx: Tx, story_id: Str, batch: Size = 1_000) {
  require batch >= 1
  claim announces_only_owed(old state, state), keeps_the_rest(old state, state)

  first = state.backfills.get(story_id) else panic("a row that's due is there")
  due = state.backfills.all_by(it => it.due.index).from(first.due).through(tx.now)
  queue = Set.of(["{story_id}"] + due.limit(batch).keys())

  (links, subscriptions) = (copy state.links, copy state.subscriptions)
  var demand = Demand(links, subscriptions), rows = 0
  for next in queue {
    rows += fill_one(edit state, tx, next, edit demand, batch)
    if announcing.is_enough(rows, demand, batch) { break }
  }
}

// Does the next batch of one backfill, and returns about how many rows that took.
fn fill_one(edit state: State, tx: Tx, story_id: Str, edit demand: Demand, batch: Size) -> Int {
  require batch >= 1

  backfill = state.backfills.get(story_id) else panic("a row that's due is there")
  state.backfills.remove(story_id)

  story = state.stories.get(story_id) else return 0
  next = announcing.announce_batch(
    edit state.announcements,
    state.subscriptions,
    announcing.chapters_from(state.chapters, (story_id, 1)),
    demand.topics_of(story),
    backfill.last_done,
    tx.now,
    batch,
  )

  due = tx.now + 1ms
  if next.last_tried is not none {
    state.backfills.put(story_id, Backfill { ..backfill, due, last_done: next.last_tried })
  } else if backfill.goes_again {
    state.backfills.put(story_id, Backfill { due })
  }

  next.rows
}
