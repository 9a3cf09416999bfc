// Clears the announcements of deleted stories in the background, since one may have millions.
import server/http
import server/jobs
import server/saved_state { Tx }
import server/store
import ./inbox { AnnouncementKey }
import ./job_step { BatchSize }
import ./state { database, State }

pub fn add_jobs(edit router: http.Router<Text>) {
  router.background(() => {
    jobs.when_due(
      database,
      state => state.clearings.times(it => it.due),
      (state, tx, story_id) => clear(edit state, tx, story_id),
    )
  })
}

// Work that's still to do, for the story in the row's key.
pub data Clearing { due: Moment }

pub data ClearingIndexes { due: store.Due }

pub ClearingIndexes is store.Indexes<Text, Clearing> {
  fn add_keys(edit self, _story_id: Text, clearing: Clearing) { @due.add(clearing.due) }
}

pub type Clearings = store.Table<Text, Clearing, store.InMemory, ClearingIndexes>

pub fn schedule(edit clearings: Clearings, now: Moment, story_id: Str) {
  clearings.put(story_id, Clearing { due: now })
}

// Does the next batch of a clearing, and then of those that are due after it.
pub fn clear(edit state: State, tx: Tx, story_id: Str, batch: BatchSize = 1_000) {
  claim clears_only_the_deleted(old state, state)

  due = state.clearings.get(story_id)?.due else panic("a row that's due is there")
  queue = job_step.queue(state.clearings, it => it.due.index, "{story_id}", due, tx.now, batch)
  var rows = 0
  for next in queue {
    invariant clears_only_the_deleted(old state, state)

    if state.stories.has(next) { panic("a deleted story never comes back") }

    removed = state.announcements.remove_range(:under(next), limit: batch)
    if removed.size == batch {
      schedule(edit state.clearings, job_step.next_turn(tx.now), next)
    } else {
      state.clearings.remove(next)
    }

    rows += removed.size
    if rows >= batch { break }
  }
}

// Whether all is as it was, but for the clearings and the announcements of deleted stories.
spec fn clears_only_the_deleted(before: State, after: State) -> Bool {
  identical(after, State {
    ..before,
    announcements: after.announcements,
    clearings: after.clearings,
  })
    and every key: AnnouncementKey {
      after.announcements.row(key) == before.announcements.row(key)
        or (after.announcements.row(key) is none and before.stories.row(key.0) is none)
    }
}
