// How far a link's effect can reach, so that nothing has to look at every story or every reader.
// These searches take any meaning to hold, whatever its source. They may find too much, but never
// too little.
import graph
import ./links { Link, Links, MeaningEnd, with_implied }
import ./tags { TagKey }

// The stories that have one of the `written` tags may gain some of these `topics`.
pub data Spread { written: List<TagKey>, topics: List<TagKey> }

// Returns all that adding `link` to `links` could change. Each direction has its own Spread, since
// merging a typo into a popular tag gives few stories a topic that anyone follows.
pub fn spreads_of(links: Links, link: Link) -> List<Spread> {
  forward = spread_along(links, link.tag.key, link.target.key)
  if link.relation is :broader { return [forward] }

  [forward, spread_along(links, link.target.key, link.tag.key)]
}

fn spread_along(links: Links, from: TagKey, to: TagKey) -> Spread {
  // A story that gains a source gains that source's meanings too.
  var starts: List<TagKey> = [to]
  for source in with_implied(links, [to]) {
    for link in links.all_with_key(it => it.named, source).values() {
      if link.status == :active and link.source()?.key == source {
        starts.extend([link.tag.key, link.target.key])
      }
    }
  }

  Spread {
    written: may_lead_to(links, from),
    topics: may_follow_from(links, starts).difference(with_implied(links, [from])).keys(),
  }
}

// Returns every topic that these tags could give a story, by the same steps as `topics_of`.
fn may_follow_from(links: Links, keys: [TagKey]) -> Set<TagKey> {
  meant = graph.reachable(keys, key => keys_after(links, key, :meaning))
  graph.reachable(meant.keys(), key => keys_after(links, key, :name))
}

// Returns every tag that could give a story this topic, by those steps in reverse.
pub fn may_lead_to(links: Links, topic: TagKey) -> List<TagKey> {
  meant = graph.reachable([topic], key => keys_before(links, key, :name))
  graph.reachable(meant.keys(), key => keys_before(links, key, :meaning)).keys()
}

fn keys_after(links: Links, key: Str, toward: MeaningEnd) -> List<TagKey> {
  leaving = links.all_with_key(it => it.leaving, key).values()
  leaving.filter(link => link.points_from(key, toward)).map(link => link.other_end(key))
}

fn keys_before(links: Links, key: Str, toward: MeaningEnd) -> List<TagKey> {
  arriving = links.all_with_key(it => it.arriving, key).values()
  arriving
    .filter(link => link.points_from(link.other_end(key), toward))
    .map(link => link.other_end(key))
}
