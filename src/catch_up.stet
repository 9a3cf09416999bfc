// When a link is applied, this finds the stories that it may have brought into a feed, and has
// their chapters delivered. Undoing a link needs nothing, since that never makes a subscription
// match.
import server/http
import server/jobs
import server/saved_state { Tx }
import server/store
import ./delivery
import ./links { Link }
import ./spread { spreads_of }
import ./state { database, State }
import ./tags { TagKey }

pub fn add_jobs(edit router: http.Router<Text>) {
  router.background(() => {
    jobs.when_due(
      database,
      state => state.catch_ups.times(it => it.due),
      (state, tx, key) => advance(edit state, tx, key),
    )
  })
}

// Work that's still to do: going down through the stories that have the tag in the row's key.
pub data CatchUp { due: Moment, last_done: Text? = none }

pub data CatchUpIndexes { due: store.Due }

pub CatchUpIndexes is store.Indexes<TagKey, CatchUp> {
  fn add_keys(edit self, _key: TagKey, catch_up: CatchUp) { @due.add(catch_up.due) }
}

pub type CatchUps = store.Table<TagKey, CatchUp, store.InMemory, CatchUpIndexes>

// Call this in the change that applies `link`, before it's made active.
pub fn schedule(edit state: State, now: Moment, link: Link) {
  for spread in spreads_of(state.links, link) {
    if spread.topics.any(topic => state.subscriptions.count_by(it => it.tag, topic) > 0) {
      for key in spread.written { state.catch_ups.put(key, CatchUp { due: now }) }
    }
  }
}

// Does the next batch of a catch-up.
pub fn advance(edit state: State, tx: Tx, key: Str, batch: Size = 100) {
  catch_up = state.catch_ups.get(key) else panic("a row that's due is there")
  tagged = state.stories.all_with_key(it => it.tag, key)
  ids = tagged.before(catch_up.last_done).reversed().limit(batch).keys()
  for id in ids { delivery.schedule(edit state.deliveries, tx.now, id) }

  if ids.size == batch {
    state.catch_ups.put(key, CatchUp { due: tx.now + 1ms, last_done: ids.last() })
  } else {
    state.catch_ups.remove(key)
  }
}
