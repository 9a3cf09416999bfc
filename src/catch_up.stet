// When links are applied, this finds the stories that have gained a topic by them, and has their
// chapters backfilled for those who follow it. Undoing a link needs nothing, since that never makes
// a subscription match.
part catch_up_proof

import server/http
import server/jobs
import server/saved_state { Tx }
import server/store
import ./backfill
import ./earlier_builds { CatchUpV1 }
import ./folding { Folding }
import ./history { History }
import ./interests { is_followed, Subscriptions }
import ./job_step { BatchSize, JobStep }
import ./links { is_active_within, Links, links_only_add_topics, topics_of }
import ./spread { adds_only, max_links_apart, Spread, spreads_miss_no_gain, spreads_of }
import ./state { database, State }
import ./stories { Stories, Story }
import ./tags { TagKey }
import ./walks { is_before }

pub fn add_jobs(edit router: http.Router<Text>) {
  router.background(() => {
    jobs.when_due(
      database,
      state => state.catch_ups.times(it => it.due),
      (state, tx, key) => advance(edit state, tx, key),
    )
  })
}

// Work that's still to do: going down through the stories that have the tag in the row's key, to
// see what they've gained `since` a revision of the links. If it's asked for again, it finishes
// first, or it might never get to the oldest.
pub data CatchUp { due: Moment, last_done: Text? = none, since: Int, next_since: Int? = none }

pub CatchUp is store.Row {
  version = 2
  fn upgrade(take old: CatchUpV1) -> CatchUp { old.upgraded() }
}

// In place of a tag, this key stands for all the stories.
const every_story = ""

pub data CatchUpIndexes { due: store.Due }

pub CatchUpIndexes is store.Indexes<TagKey, CatchUp> {
  fn add_keys(edit self, _key: TagKey, catch_up: CatchUp) { @due.add(catch_up.due) }
}

pub type CatchUps = store.Table<TagKey, CatchUp, store.InMemory, CatchUpIndexes>

// Returns the tags whose stories need a catch-up when the links with these ids have been switched.
pub fn keys_for(
  before: Links,
  after: Links,
  ids: [Text],
  subscriptions: Subscriptions,
) -> List<TagKey> {
  proved require adds_only(before, after, ids)
  claim every story: Story {
    every topic: Text {
      if is_followed(subscriptions, topic)
          and topics_of(after, story).followed.has(topic)
          and not topics_of(before, story).followed.has(topic) {
        story.has_any_of(result)
      }
    }
  } by {
    spreads_miss_no_gain(before, after, ids, story, :followed, topic, max_apart(after))
  }

  spreads = spreads_of(before, after, ids, max_apart(after))
  spreads.flat_map(spread => keys_if_followed(subscriptions, spread))
}

// A change has only a moment, and any one walk may come to every link. So links are taken apart
// only while all their walks would come to no more than this many.
const max_links_walked = 50_000

fn max_apart(links: Links) -> Int {
  (max_links_walked / max(links.size(), 1)).clamp(1, max_links_apart)
}

fn keys_if_followed(subscriptions: Subscriptions, spread: Spread) -> List<TagKey> {
  claim if any topic in spread.topics { is_followed(subscriptions, topic) } {
    result == spread.written
  }

  if spread.topics.any(topic => subscriptions.count_by(it => it.tag, topic) > 0) {
    spread.written
  } else {
    []
  }
}

// A tag's catch-up takes about as long to begin as it takes to go through this many stories.
const stories_per_tag = 100
const few_tags = 4

// Returns these tags, unless it's quicker to go through all the stories once.
pub fn cheapest(keys: [TagKey], story_count: Size) -> List<TagKey> {
  if keys.size > few_tags + story_count / stories_per_tag { [every_story] } else { keys }
}

// `revision` is that of the links before they were switched.
pub fn schedule(edit catch_ups: CatchUps, now: Moment, keys: [TagKey], revision: Int) {
  claim every key in keys {
    every id: Text {
      catch_ups.row(key) is some(row) and row.will_see(id, revision)
    }
  }

  // No work that was waiting is lost.
  claim every key: Text {
    every id: Text {
      every earlier: Int {
        if (old catch_ups).row(key) is some(was) and was.will_see(id, earlier) {
          catch_ups.row(key) is some(row) and row.will_see(id, earlier)
        }
      }
    }
  }

  for key in keys {
    var catch_up = catch_ups.get(key) else CatchUp { due: now, since: revision }
    if catch_up.last_done is none {
      catch_up.since = min(catch_up.since, revision)
    } else {
      catch_up.next_since = min(catch_up.next_since else revision, revision)
    }

    catch_ups.put(key, catch_up)
  }
}

// Does the next batch of a catch-up. It's a large one, since a story takes far less than an
// announcement does, and each batch has to walk its stories' spellings twice.
pub fn advance(edit state: State, tx: Tx, key: Str, batch: BatchSize = 5_000) {
  // A story stops waiting only when a backfill is due for all that it has gained.
  claim every id: Text {
    every revision: Int {
      every earlier: Links {
        if state.stories.row(id) is some(story)
            and is_waiting(old state.catch_ups, id, story, revision)
            and was_as(old state, earlier, revision)
            and search_returns(old state, id, earlier) {
          is_waiting(state.catch_ups, id, story, revision) or has_backfills(state, id, earlier)
        }
      }
    }
  }

  claim backfill.drops_none(old state.backfills, state.backfills)
  claim identical(state, State {
    ..old state,
    catch_ups: state.catch_ups,
    backfills: state.backfills,
  })

  catch_up = state.catch_ups.get(key) else panic("a row that's due is there")
  ids = next_ids(state.stories, key, catch_up.last_done, batch)
  done = backfill_gains(edit state, tx.now, ids, catch_up.since, batch)

  due = job_step.next_turn(tx.now)
  if ids.size == batch or done < ids.size {
    state.catch_ups.put(key, CatchUp { ..catch_up, due, last_done: ids[done - 1] })
  } else if catch_up.next_since is some(since) {
    state.catch_ups.put(key, CatchUp { due, since })
  } else {
    state.catch_ups.remove(key)
  }
}

// Returns the ids of the last `count` stories before `before` that a catch-up is for, newest first.
fn next_ids(stories: Stories, key: Str, before: Text?, count: Size) -> List<Text> {
  claim every j in 0..result.size {
    every i in 0..j { result[j] < result[i] }
  }

  claim every id: Text {
    if stories.row(id) is some(story)
        and (key == every_story or story.is_written_with(key))
        and is_before(id, before) {
      walks.has_or_leaves(result, count, id)
    }
  }

  if key == every_story {
    return stories.all().before(before).reversed().limit(count).keys()
  }

  walks.last_ids_of(stories, it => it.tag, key, before, count)
}

// Asks for a backfill of each story that has gained a topic, until it has done a batch's work.
// Returns how many of the stories it came to.
fn backfill_gains(
  edit state: State,
  now: Moment,
  ids: [Text],
  since: Int,
  batch: BatchSize,
) -> Size {
  claim result <= ids.size, result >= min(ids.size, 1)
  claim every id in ids[..result] {
    every revision: Int {
      every earlier: Links {
        if since <= revision
            and was_as(old state, earlier, revision)
            and search_returns(old state, id, earlier) {
          has_backfills(state, id, earlier)
        }
      }
    }
  }

  claim backfill.drops_none(old state.backfills, state.backfills)
  claim identical(state, State { ..old state, backfills: state.backfills })

  (links, subscriptions) = (copy state.links, copy state.subscriptions)
  unswitched = links_unswitched(links, state.history, since)
  var step = JobStep(links, subscriptions, now, batch)
  var folding = Folding(unswitched), done: Size = 0
  while done < ids.size and not (done > 0 and step.is_full()) {
    invariant every id in ids[..done] { has_backfills(state, id, unswitched) }

    backfill_gain(edit state, edit step, ids[done], edit folding)
    done += 1
  }

  prove every id in ids[..done] {
    every earlier: Links {
      if is_active_within(unswitched, earlier) and search_returns(state, id, earlier) {
        has_backfills(state, id, earlier)
      }
    }
  } by {
    if state.stories.row(id) is some(story) and is_active_within(unswitched, earlier) {
      links_only_add_topics(unswitched, earlier, story)
    }
  }

  done
}

fn backfill_gain(edit state: State, edit step: JobStep, id: Text, edit earlier: Folding) {
  proved require step.is_of(state)
  claim step.is_of(state), identical(earlier.links, old earlier.links)
  claim has_backfills(state, id, earlier.links)
  claim backfill.drops_none(old state.backfills, state.backfills)
  claim identical(state, State { ..old state, backfills: state.backfills })

  story = state.stories.get(id) else panic("the index has just found it")
  had = earlier.topics_of(story).followed
  gained = step.demand.topics_of(story).keys().filter(topic => not earlier.has(had, topic))
  if not gained.is_empty() {
    backfill.schedule(edit state.backfills, step.now, id, :naming(Set.of(gained)))
  }

  step.rows += 1
}

// Returns the links that haven't been switched since that revision. Whatever these give a story, it
// has had all along. One that was undone and applied again isn't among them, since a chapter may
// have come out in between.
fn links_unswitched(links: Links, history: History, since: Int) -> Links {
  claim every id: Text {
    if result.row(id) is some(link) {
      links.row(id) == link and not is_switched_since(history, since, id)
    }
  }

  // If the history doesn't go back that far, any link may have been.
  if not history.has(since + 1) { return store.Table() }

  var kept = copy links
  for id in history.all().after(since).values().flat_map(entry => entry.links.keys()) {
    kept.remove(id)
  }

  kept
}
