// When links are applied, this finds the stories that they may have brought into a feed, and has
// their chapters delivered. Undoing a link needs nothing, since that never makes a subscription
// match.
import server/http
import server/jobs
import server/saved_state { Tx }
import server/store
import ./delivery
import ./interests { is_followed, Subscriptions }
import ./links { Links, topics_of }
import ./spread { adds_only, Spread, spreads_miss_no_gain, spreads_of }
import ./state { database, State }
import ./stories { Story }
import ./tags { TagKey }
import ./walks { is_before }

pub fn add_jobs(edit router: http.Router<Text>) {
  router.background(() => {
    jobs.when_due(
      database,
      state => state.catch_ups.times(it => it.due),
      (state, tx, key) => advance(edit state, tx, key),
    )
  })
}

// Work that's still to do: going down through the stories that have the tag in the row's key.
pub data CatchUp { due: Moment, last_done: Text? = none }

pub data CatchUpIndexes { due: store.Due }

pub CatchUpIndexes is store.Indexes<TagKey, CatchUp> {
  fn add_keys(edit self, _key: TagKey, catch_up: CatchUp) { @due.add(catch_up.due) }
}

pub type CatchUps = store.Table<TagKey, CatchUp, store.InMemory, CatchUpIndexes>

// Whether a catch-up has yet to come to this story.
pub spec fn is_waiting(catch_ups: CatchUps, id: Text, story: Story) -> Bool {
  any key: Text {
    story.is_written_with(key) and catch_ups.row(key) is some(row) and is_before(id, row.last_done)
  }
}

// Returns the tags whose stories need a catch-up when the links with these ids have been switched.
pub fn keys_for(
  before: Links,
  after: Links,
  ids: [Text],
  subscriptions: Subscriptions,
) -> List<TagKey> {
  proved require adds_only(before, after, ids)
  claim every story: Story {
    every topic: Text {
      if is_followed(subscriptions, topic)
          and topics_of(after, story).followed.has(topic)
          and not topics_of(before, story).followed.has(topic) {
        story.has_any_of(result)
      }
    }
  } by {
    spreads_miss_no_gain(before, after, ids, story, :bare_name, topic)
  }

  spreads_of(before, after, ids).flat_map(spread => keys_if_followed(subscriptions, spread))
}

fn keys_if_followed(subscriptions: Subscriptions, spread: Spread) -> List<TagKey> {
  claim if any topic in spread.topics { is_followed(subscriptions, topic) } {
    result == spread.written
  }

  if spread.topics.any(topic => subscriptions.count_by(it => it.tag, topic) > 0) {
    spread.written
  } else {
    []
  }
}

// Starts each catch-up from the newest story, even one that's under way.
pub fn schedule(edit catch_ups: CatchUps, now: Moment, keys: [TagKey]) {
  claim every key: Text {
    catch_ups.row(key)
      == if keys.has(key) { some(CatchUp { due: now }) } else { (old catch_ups).row(key) }
  }

  for key in keys { catch_ups.put(key, CatchUp { due: now }) }
}

// Does the next batch of a catch-up.
pub fn advance(edit state: State, tx: Tx, key: Str, batch: Size = 100) {
  require batch >= 1

  // A story stops waiting only when all of its chapters are to be delivered to everyone.
  claim every id: Text {
    if state.stories.row(id) is some(story) and is_waiting(old state.catch_ups, id, story) {
      is_waiting(state.catch_ups, id, story) or delivery.is_due(state.deliveries, (id, 1))
    }
  }

  claim delivery.drops_none(old state.deliveries, state.deliveries)
  claim identical(state, State {
    ..old state,
    catch_ups: state.catch_ups,
    deliveries: state.deliveries,
  })

  catch_up = state.catch_ups.get(key) else panic("a row that's due is there")
  ids = walks.last_ids_of(state.stories, it => it.tag, key, catch_up.last_done, batch)
  for id in ids { delivery.schedule(edit state.deliveries, tx.now, id) }

  if ids.size == batch {
    state.catch_ups.put(key, CatchUp { due: tx.now + 1ms, last_done: ids.last() })
  } else {
    state.catch_ups.remove(key)
  }
}
