// Whose feeds would gain or lose stories if some links were applied or undone together. This
// switches them in a copy of the links, and then judges each story just as a feed does.
import server/store
import ./access { Volunteer }
import ./folding { Folding }
import ./links { switch_all, Switches }
import ./scope { scope_of }
import ./state { State }

const max_examples = 20

// Some stories: how many there are, and the ids of the newest few.
pub data Tally { count: Int = 0, newest: List<Text> = [] }

fn Tally.add(edit self, story_id: Str) {
  @count += 1
  if @newest.size < max_examples { @newest.push(story_id) }
}

pub data FeedChange { reader: Text, gains: Tally = Tally {}, losses: Tally = Tally {} }

// Returns a page of the feeds that would change, for the readers whose ids come after `after`.
pub fn feed_changes(
  volunteer: Volunteer,
  state: State,
  switches: Switches,
  after: Str,
  limit: Size,
) -> store.Page<FeedChange> {
  require limit >= 1

  var switched = copy state.links

  // allow(lost-edit): a preview is a dry run.
  switch_all(edit switched, switches)
  scope = scope_of(state, switched, switches.keys())

  readers = scope.readers.filter(reader => reader > after)
  applied = switches.count((_, link) => link.status == :active)
  var switch = Switch {
    before: Folding(state.links),
    after: Folding(switched),
    is_one_way: applied == 0 or applied == switches.size,
  }

  page_of(
    readers,
    limit,
    batch => compare_feeds(volunteer, state, edit switch, batch, scope.stories),
  )
}

// The links on each side of the step. It's one-way if it only applies links, or only undoes them.
data Switch { before: Folding, after: Folding, is_one_way: Bool }

// `work` counts the ideas that were worked out, and the pairs of a reader and a story.
data Comparison { changes: List<FeedChange>, work: Int }

// Compares batches of readers until it has `limit` changes. Once it has done `max_work`, it takes
// no more readers, so a page may be short or empty and still have a `next`.
fn page_of(
  readers: [Text],
  limit: Size,
  compare: fn([Text]) -> Comparison,
  max_work: Int = 500_000,
) -> store.Page<FeedChange> {
  require limit >= 1, max_work >= 1

  var items = List<FeedChange>(), done = 0, work = 0
  while done < readers.size and items.size < limit and work < max_work {
    batch = readers[done..].first_items(limit)
    comparison = compare(batch)
    items.extend(comparison.changes)
    work += comparison.work
    done += batch.size
  }

  if items.size > limit {
    items.truncate(limit)
    return store.Page { next: items[limit - 1].reader, items }
  }

  store.Page { items, next: if done < readers.size { readers[done - 1] } else { none } }
}

fn compare_feeds(
  volunteer: Volunteer,
  state: State,
  edit switch: Switch,
  readers: [Text],
  story_ids: [Text],
) -> Comparison {
  filters = readers.map(reader => access.sealed_filter(volunteer, state, reader))
  var changes = readers.map(reader => FeedChange { reader }), work = 0
  for id in story_ids {
    story = state.stories.get(id) else panic("the index has just found it")
    (before, after) = (switch.before.topics_of(story), switch.after.topics_of(story))
    work += before.excluded.size + after.excluded.size + readers.size

    // Links only add topics, so if a one-way step leaves as many, they're the same.
    if switch.is_one_way
        and switch.before.count_spellings(before) == switch.after.count_spellings(after) {
      continue
    }

    for at, filter in filters {
      match (filter.admits(switch.before, before), filter.admits(switch.after, after)) {
        (false, true) => changes[at].gains.add(id)
        (true, false) => changes[at].losses.add(id)
        (false, false) | (true, true) => {}
      }
    }
  }

  Comparison {
    changes: changes.filter(change => change.gains.count > 0 or change.losses.count > 0),
    work,
  }
}
