// When links are applied, this finds the stories that they may have brought into a feed, and has
// their chapters backfilled. Undoing a link needs nothing, since that never makes a subscription
// match.
import server/http
import server/jobs
import server/saved_state { Tx }
import server/store
import ./backfill
import ./interests { is_followed, Subscriptions }
import ./links { Links, topics_of }
import ./spread { adds_only, Spread, spreads_miss_no_gain, spreads_of }
import ./state { database, State }
import ./stories { Story }
import ./tags { TagKey }
import ./walks { is_before }

pub fn add_jobs(edit router: http.Router<Text>) {
  router.background(() => {
    jobs.when_due(
      database,
      state => state.catch_ups.times(it => it.due),
      (state, tx, key) => advance(edit state, tx, key),
    )
  })
}

// Work that's still to do: going down through the stories that have the tag in the row's key.
// If it's asked for again, it finishes first, or it might never get to the oldest.
pub data CatchUp { due: Moment, last_done: Text? = none, goes_again: Bool = false }

// Whether it has yet to come to every story.
pub spec fn CatchUp.is_for_all(self) -> Bool { @last_done is none or @goes_again }

pub data CatchUpIndexes { due: store.Due }

pub CatchUpIndexes is store.Indexes<TagKey, CatchUp> {
  fn add_keys(edit self, _key: TagKey, catch_up: CatchUp) { @due.add(catch_up.due) }
}

pub type CatchUps = store.Table<TagKey, CatchUp, store.InMemory, CatchUpIndexes>

// Whether a catch-up has yet to come to this story.
pub spec fn is_waiting(catch_ups: CatchUps, id: Text, story: Story) -> Bool {
  any key: Text {
    story.is_written_with(key)
      and catch_ups.row(key) is some(row)
      and (is_before(id, row.last_done) or row.goes_again)
  }
}

// Returns the tags whose stories need a catch-up when the links with these ids have been switched.
pub fn keys_for(
  before: Links,
  after: Links,
  ids: [Text],
  subscriptions: Subscriptions,
) -> List<TagKey> {
  proved require adds_only(before, after, ids)
  claim every story: Story {
    every topic: Text {
      if is_followed(subscriptions, topic)
          and topics_of(after, story).followed.has(topic)
          and not topics_of(before, story).followed.has(topic) {
        story.has_any_of(result)
      }
    }
  } by {
    spreads_miss_no_gain(before, after, ids, story, :bare_name, topic)
  }

  spreads_of(before, after, ids).flat_map(spread => keys_if_followed(subscriptions, spread))
}

fn keys_if_followed(subscriptions: Subscriptions, spread: Spread) -> List<TagKey> {
  claim if any topic in spread.topics { is_followed(subscriptions, topic) } {
    result == spread.written
  }

  if spread.topics.any(topic => subscriptions.count_by(it => it.tag, topic) > 0) {
    spread.written
  } else {
    []
  }
}

pub fn schedule(edit catch_ups: CatchUps, now: Moment, keys: [TagKey]) {
  claim every key in keys { catch_ups.row(key) is some(row) and row.is_for_all() }

  for key in keys {
    known = catch_ups.get(key) else CatchUp { due: now }
    catch_ups.put(key, CatchUp { ..known, goes_again: known.last_done is not none })
  }
}

// Does the next batch of a catch-up.
pub fn advance(edit state: State, tx: Tx, key: Str, batch: Size = 100) {
  require batch >= 1

  // A story stops waiting only when all of its chapters are to be announced to everyone.
  claim every id: Text {
    if state.stories.row(id) is some(story) and is_waiting(old state.catch_ups, id, story) {
      is_waiting(state.catch_ups, id, story) or state.backfills.row(id)?.is_for_all() == true
    }
  }

  claim identical(state, State {
    ..old state,
    catch_ups: state.catch_ups,
    backfills: state.backfills,
  })

  catch_up = state.catch_ups.get(key) else panic("a row that's due is there")
  ids = walks.last_ids_of(state.stories, it => it.tag, key, catch_up.last_done, batch)
  for id in ids { backfill.schedule(edit state.backfills, tx.now, id) }

  due = tx.now + 1ms
  if ids.size == batch {
    state.catch_ups.put(key, CatchUp { ..catch_up, due, last_done: ids.last() })
  } else if catch_up.goes_again {
    state.catch_ups.put(key, CatchUp { due })
  } else {
    state.catch_ups.remove(key)
  }
}
