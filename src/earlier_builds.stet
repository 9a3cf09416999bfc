// Puts the work that an earlier build left under way into today's shape, so that no job has to know
// of any other. It runs at each start, before any request or job, and usually has nothing to
// change.
import server/rules
import ./clearing
import ./state { database, State }

const stories_per_change = 500

pub fn adopt_work() {
  story_ids = Set.of(database.state().deliveries.all().keys().map(key => key.0)).keys()
  for some_ids in story_ids.chunks(stories_per_change) {
    database.change(
      rules.no_caller(),
      (state, tx) => adopt_deliveries(edit state, some_ids, tx.now),
    )
  }
}

fn adopt_deliveries(edit state: State, story_ids: [Text], now: Moment) {
  for id in story_ids {
    // A deleted story's announcements used to be cleared by a delivery.
    if not state.stories.has(id) {
      _ = state.deliveries.remove_range(:under(id))
      clearing.schedule(edit state.clearings, now, id)
    }
  }
}
