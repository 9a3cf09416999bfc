// Whose feeds would gain or lose stories if a link were applied, or undone if it's active. This
// makes the change to a copy of the links, folds their spellings, and then judges each story just
// as a feed does.
import error
import server/store
import ./access { Volunteer }
import ./folding { FoldedLinks, Folding }
import ./links { Link, Links }
import ./scope { scope_of }
import ./state { State }
import ./stories { Story }
import ./tags { Tag, TagKey }

const max_examples = 20

// Some stories: how many there are, and the ids of the newest few.
pub data Tally { count: Int = 0, newest: List<Text> = [] }

fn Tally.add(edit self, story_id: Str) {
  @count += 1
  if @newest.size < max_examples { @newest.push(story_id) }
}

pub data FeedChange { reader: Text, gains: Tally = Tally {}, losses: Tally = Tally {} }

// Returns a page of the feeds that would change, for the readers whose ids come after `after`.
pub fn feed_changes(
  volunteer: Volunteer,
  state: State,
  link_id: Str,
  after: Str,
  limit: Size,
) -> store.Page<FeedChange> {
  require limit >= 1

  link = error.found(state.links.get(link_id))
  var switched = copy state.links

  // allow(lost-edit): a preview is a dry run.
  switched.put(link_id, link.switched())
  scope = scope_of(state, link_id, link, switched)

  readers = scope.readers.filter(reader => reader > after)
  switch = Switch(state, link, switched, scope.stories)
  page_of(readers, limit, batch => compare_feeds(volunteer, state, switch, batch, scope.stories))
}

// The folded links on each side of the change.
data Switch { folding: Folding, before: FoldedLinks, after: FoldedLinks }

fn Switch.new(state: State, link: Link, switched: Links, story_ids: [Text]) -> Switch {
  var written = Map<TagKey, Tag>()
  for id in story_ids {
    story = saved_story(state, id)
    for tag in story.sources + story.tags { written[tag.key] = tag }
  }

  // Only the mergers that hold on both sides can be folded.
  is_undo = link.status == :active
  starts = written.values() + [link.tag, link.target]
  folding = if is_undo { Folding(switched, starts) } else { Folding(state.links, starts) }
  (fewer, more) = (folding.links(), folding.links([link]))
  (before, after) = if is_undo { (more, fewer) } else { (fewer, more) }
  Switch { folding, before, after }
}

fn saved_story(state: State, id: Str) -> Story {
  state.stories.get(id) else panic("the index has just found it")
}

// `work` counts the topics that were worked out, and the pairs of a reader and a story.
data Comparison { changes: List<FeedChange>, work: Int }

// Compares batches of readers until it has `limit` changes. Once it has done `max_work`, it takes
// no more readers, so a page may be short or empty and still have a `next`.
fn page_of(
  readers: [Text],
  limit: Size,
  compare: fn([Text]) -> Comparison,
  max_work: Int = 500_000,
) -> store.Page<FeedChange> {
  require limit >= 1, max_work >= 1

  var items = List<FeedChange>(), done = 0, work = 0
  while done < readers.size and items.size < limit and work < max_work {
    batch = readers[done..].first_items(limit)
    comparison = compare(batch)
    items.extend(comparison.changes)
    work += comparison.work
    done += batch.size
  }

  if items.size > limit {
    items.truncate(limit)
    return store.Page { next: items[limit - 1].reader, items }
  }

  store.Page { items, next: if done < readers.size { readers[done - 1] } else { none } }
}

fn compare_feeds(
  volunteer: Volunteer,
  state: State,
  switch: Switch,
  readers: [Text],
  story_ids: [Text],
) -> Comparison {
  filters = readers.map(reader => access.sealed_filter(volunteer, state, reader, switch.folding))
  var changes = readers.map(reader => FeedChange { reader }), work = 0
  for id in story_ids {
    story = switch.folding.story(saved_story(state, id))
    (before, after) = (switch.before.topics_of(story), switch.after.topics_of(story))
    work += before.excluded.size + after.excluded.size + readers.size
    if before == after { continue }

    for at, filter in filters {
      match (filter.admits(before), filter.admits(after)) {
        (false, true) => changes[at].gains.add(id)
        (true, false) => changes[at].losses.add(id)
        (false, false) | (true, true) => {}
      }
    }
  }

  Comparison {
    changes: changes.filter(change => change.gains.count > 0 or change.losses.count > 0),
    work,
  }
}
