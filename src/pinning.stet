// A delivery is for the subscriptions that have matched ever since its chapters came out. To any
// other they are older chapters, which a backfill brings in order. So before any tag changes, each
// delivery is pinned to the topics that its story has then.
part of delivery

// Pinning has to be quick, since a request does it. So `schedule` lets no more than this pile up.
pub const max_unpinned = 50

pub fn count_unpinned(deliveries: Deliveries) -> Int {
  deliveries.all_by(it => it.unpinned).count()
}

// Call this just before a link is switched or a story is retagged.
pub fn pin_all(edit state: State) {
  claim only_pins(old state, state), every key: ChapterKey { is_pinned(state.deliveries, key) }

  keys = state.deliveries.all_by(it => it.unpinned).keys()
  pin(edit state, Set.of(keys.map(key => key.0)).keys())
}

// Pins the deliveries of these stories.
pub fn pin(edit state: State, story_ids: [Text]) {
  claim only_pins(old state, state), pins_stories(old state.deliveries, state.deliveries, story_ids)

  (links, subscriptions) = (copy state.links, copy state.subscriptions)
  var demand = Demand(links, subscriptions)
  for done, story_id in story_ids {
    invariant demand.is_of(links, subscriptions), only_pins(old state, state)
    invariant pins_stories(old state.deliveries, state.deliveries, story_ids[..done])

    story = state.stories.get(story_id) else panic("a story's deliveries are removed with it")
    narrow(edit state.deliveries, story_id, demand.topics_of(story))
  }
}

// Whoever a delivery passes over has to be passed over by its story's later ones too, even if the
// topic that they follow comes back first.
fn drop_lost_topics(edit deliveries: Deliveries, key: ChapterKey, topics: Set<TagKey>) {
  claim narrows_only(old deliveries, deliveries, key.0, topics)

  if deliveries.get(key)?.pinned is some(earlier) and not topics.has_all(earlier) {
    narrow(edit deliveries, key.0, topics)
  }
}

// Leaves each of a story's deliveries pinned to no more than these topics.
fn narrow(edit deliveries: Deliveries, story_id: Text, topics: Set<TagKey>) {
  claim narrows_only(old deliveries, deliveries, story_id, topics)
  claim pins_stories(old deliveries, deliveries, [story_id])

  rows = deliveries.all().under(story_id).to_list()
  for done, (key, delivery) in rows {
    invariant narrows_only(old deliveries, deliveries, story_id, topics)
    invariant pins_stories(old deliveries, deliveries, [])
    invariant every (earlier, _) in rows[..done] { is_pinned(deliveries, earlier) }

    kept = delivery.among(topics)
    if delivery.pinned != kept { deliveries.put(key, Delivery { ..delivery, pinned: kept }) }
  }
}

// Returns those of its story's present topics that it's for.
fn Delivery.among(self, topics: Set<TagKey>) -> Set<TagKey> {
  if @pinned is some(earlier) { earlier.intersection(topics) } else { topics }
}
