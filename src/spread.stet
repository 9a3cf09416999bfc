// How far new links' effect can reach, so that nothing has to look at every story or every reader.
// These searches take any meaning to hold, whatever its source. They may find too much, but never
// too little.
part gain_proof, spread_proof

import ./links {
  followed_topics_exclude_too, has_all_reached, Link, Links, Heading, search, is_among,
  is_closed_group, is_within, topics_of, search_stays_in, spellings_go_together, spellings_of, Way,
  with_implied,
}
import ./stories { Story }
import ./tags { TagKey }

// The stories that have one of the `written` tags may gain some of these `topics`.
pub data Spread { written: List<TagKey>, topics: List<TagKey> }

// Links that are taken apart spare the most stories, but each has to walk its tags' spellings and
// categories again. More than this are taken together, in one walk.
pub const max_links_apart = 10

// Returns all that stories could gain in going from the links `before` to those `after`, which
// differ at these ids. To find what they could lose, swap the two.
pub fn spreads_of(
  before: Links,
  after: Links,
  ids: [Text],
  max_apart: Int = max_links_apart,
) -> List<Spread> {
  crossings_of(after, ids, max_apart).map(crossing => spread_along(before, crossing))
}

// A story that has one of the `starts` crosses new links from there, and may gain their wake.
data Crossing { starts: List<TagKey>, wake: Wake }

fn crossings_of(links: Links, ids: [Text], max_apart: Int) -> List<Crossing> {
  claim every crossing in result { is_whole(links, crossing) }
  claim every id in ids {
    if links.row(id) is some(link) and link.status == :active { is_crossed(result, link) }
  }

  added = ids.filter(id => links.get(id)?.status == :active)
  if added.size > max_apart { return [crossing_over_all(links, added)] }

  added.flat_map(id => crossings_over(links, id))
}

// Each direction has its own Crossing, since merging a typo into a popular tag gives few stories a
// topic that anyone follows.
fn crossings_over(links: Links, id: Text) -> List<Crossing> {
  claim every crossing in result { is_whole(links, crossing) }
  claim links.row(id) is some(crossed) and is_crossed(result, crossed)

  link = links.get(id) else panic("the caller has just found it")
  var others = copy links

  // allow(lost-edit): a story gains nothing by crossing back.
  others.remove(id)
  forward = Crossing { starts: [link.tag.key], wake: wake_of(others, [link.target.key]) }
  proof whole_but_for_its_link(links, others, id, forward)
  if link.relation is :broader { return [forward] }

  backward = Crossing { starts: [link.target.key], wake: wake_of(others, [link.tag.key]) }
  proof whole_but_for_its_link(links, others, id, backward)  // And the other way round.
  [forward, backward]
}

fn crossing_over_all(links: Links, ids: [Text]) -> Crossing {
  claim is_whole(links, result)
  claim every id in ids {
    if links.row(id) is some(link) { is_crossed([result], link) }
  }

  added = ids.filter_map(id => links.get(id))
  two_way = added.filter(link => link.relation is not :broader)
  starts = distinct(added.map(link => link.tag.key) + two_way.map(link => link.target.key))
  ends = distinct(added.map(link => link.target.key) + two_way.map(link => link.tag.key))
  prove every link in added { starts.has(link.tag.key) and ends.has(link.target.key) }
  prove every link in two_way { starts.has(link.target.key) and ends.has(link.tag.key) }

  crossing = Crossing { starts, wake: wake_of(links, ends) }
  prove every link in added { is_crossed([crossing], link) } by {
    if link.relation is not :broader { prove two_way.has(link) }
  }

  crossing
}

// Many links may share a tag, and a walk would set out from it each time.
fn distinct(keys: [TagKey]) -> List<TagKey> {
  claim every key in keys { result.has(key) }

  Set.of(keys).keys()
}

fn spread_along(links: Links, crossing: Crossing) -> Spread {
  had = if crossing.starts is [only] { comes_with(links, only) } else { Set<TagKey>() }
  Spread {
    written: may_lead_to(links, crossing.starts, :excluded),
    topics: crossing.wake.topics.difference(had).keys(),
  }
}

// Returns the topics that any story with this one has already. If it's an ambiguous name, a story
// may have it without being followed under its categories.
fn comes_with(links: Links, key: TagKey) -> Set<TagKey> {
  spellings = spellings_of(links, key)
  is_ambiguous = not spellings.has_all(reach(links, [key], :followed, :backward))
  if is_ambiguous { spellings } else { with_implied(links, [key]) }
}

// All that a story could gain by gaining some tags, at each of the three steps in `topics_of`.
data Wake { sources: Set<TagKey>, meant: Set<TagKey>, topics: Set<TagKey> }

fn wake_of(links: Links, keys: [TagKey]) -> Wake {
  claim is_wake(links, result), every key in keys { result.has(key) }

  sources = with_implied(links, keys)
  meant = reach(links, with_meanings(links, keys, sources), :meant, :forward)
  Wake { topics: reach(links, meant.keys(), :excluded, :forward), sources, meant }
}

// A story that gains a source gains that source's meanings too.
fn with_meanings(links: Links, keys: [TagKey], sources: Set<TagKey>) -> List<TagKey> {
  claim every key in keys { result.has(key) }
  claim has_meanings_in(links, sources, result)

  sources.keys().flat_map(source => ends_of_meanings(links, source)) + keys
}

fn ends_of_meanings(links: Links, source: TagKey) -> List<TagKey> {
  claim every id: Text {
    if links.row(id) is some(link) and is_meaning_in(link, source) {
      result.has(link.tag.key) and result.has(link.target.key)
    }
  }

  naming = links.all_with_key(it => it.named, source).values()
  meanings = naming.filter(link => link.status == :active and link.source()?.key == source)
  meanings.map(link => link.tag.key) + meanings.map(link => link.target.key)
}

// Returns every tag that could give a story one of these topics, by those steps in reverse.
pub fn may_lead_to(links: Links, topics: [TagKey], last: Heading) -> List<TagKey> {
  proved require last is not :meant
  claim every story: Story {
    if any topic in topics { topics_of(links, story).toward(last).has(topic) } {
      story.has_any_of(result)
    }
  } by {
    may_lead_to_misses_no_story(links, story, topics, last)
  }

  meant = reach(links, topics, last, :backward)
  reach(links, meant.keys(), :meant, :backward).keys()
}

type Direction = forward | backward

// Returns `starts` and every tag that's any number of steps after them, or before them.
fn reach(links: Links, starts: [TagKey], toward: Heading, direction: Direction) -> Set<TagKey> {
  claim every key in starts { result.has(key) }
  claim is_closed(links, result, toward, direction)

  var found = Set.of(starts), waiting: List<TagKey> = copy starts
  loop {
    invariant every key: Text {
      if found.has(key) {
        waiting.has(key) or has_neighbors(links, found, key, toward, direction)
      }
    }

    current = waiting.pop() else break
    unseen = neighbors(links, current, toward, direction).filter(key => not found.has(key))
    found.extend(unseen)
    waiting.extend(unseen)
  }

  found
}

fn neighbors(links: Links, key: Str, toward: Heading, direction: Direction) -> List<TagKey> {
  claim every id: Text {
    if links.row(id) is some(link) and is_step(link, key, toward, direction) {
      result.has(link.other_end(key))
    }
  }

  crossed = match direction {
    :forward => links
      .all_with_key(it => it.leaving, key)
      .values()
      .filter(link => link.points_from(key, toward))
    :backward => links
      .all_with_key(it => it.arriving, key)
      .values()
      .filter(link => link.points_from(link.other_end(key), toward))
  }

  crossed.map(link => link.other_end(key))
}
