// Puts the work that an earlier build left under way into today's shape, so that no job has to know
// of any other.
import server/rules
import server/store
import ./catch_up { CatchUp }
import ./clearing
import ./delivery { Deliveries, Delivery }
import ./state { database, State }

// The first builds saved no `since`.
pub data CatchUpV1 {
  due: Moment,
  last_done: Text? = none,
  since: Int? = none,
  next_since: Int? = none,
}

pub CatchUpV1 is store.Row

// No history goes back to this revision, so a catch-up takes every link to be newer.
const before_any_link = -1

pub fn CatchUpV1.upgraded(self) -> CatchUp {
  CatchUp {
    due: @due,
    last_done: @last_done,
    since: @since else before_any_link,
    next_since: @next_since,
  }
}

const stories_per_change = 500

// Call this at each start, before any request or job. It usually has nothing to change.
pub fn adopt_work() {
  story_ids = Set.of(database.state().deliveries.all().keys().map(key => key.0)).keys()
  for some_ids in story_ids.chunks(stories_per_change) {
    database.change(
      rules.no_caller(),
      (state, tx) => adopt_deliveries(edit state, some_ids, tx.now),
    )
  }
}

fn adopt_deliveries(edit state: State, story_ids: [Text], now: Moment) {
  // A deleted story's announcements used to be cleared by a delivery.
  for id in story_ids.filter(id => not state.stories.has(id)) {
    _ = state.deliveries.remove_range(:under(id))
    clearing.schedule(edit state.clearings, now, id)
  }

  kept = story_ids.filter(id => state.stories.has(id))
  for id in kept { line_up(edit state.deliveries, id) }

  // There used to be no pinning, and so no limit on how many one request might have to pin.
  if delivery.count_unpinned(state.deliveries) > delivery.max_unpinned {
    delivery.pin(edit state, kept)
  }
}

// A story's deliveries used to run side by side, each to the last chapter. Now all but the first
// wait. One that had begun starts over, since it counted on the earlier ones for some readers.
fn line_up(edit deliveries: Deliveries, story_id: Str) {
  for at, (key, later) in deliveries.all().under(story_id).to_list() {
    waiting = Delivery { due: none, pinned: later.pinned }
    if at > 0 and later != waiting { deliveries.put(key, waiting) }
  }
}
