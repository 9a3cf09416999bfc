// What it means for a delivery to skip nobody, and why the others in a step don't spoil that.
part of delivery

// Whether this delivery hasn't begun, and the chapter with this number is one of its own.
spec fn has_yet_to_begin(deliveries: Deliveries, key: ChapterKey, number: Int) -> Bool {
  deliveries.row(key) is some(delivery)
    and delivery.last_done is none
    and key.1 <= number
    and every later: Int {
      if key.1 < later <= number { deliveries.row((key.0, later)) is none }
    }
}

spec fn Delivery.allows(self, topic: Text) -> Bool {
  if @pinned is some(topics) { topics.has(topic) } else { true }
}

spec fn Delivery.is_for(self, subscriptions: Subscriptions, key: ReaderKey) -> Bool {
  subscriptions.row(key) is some(stored) and every tag in contents(stored).tags { @allows(tag.key) }
}

// Whether a delivery is where it was, and is still for whoever its story matches.
spec fn drops_nobody(before: State, after: Deliveries, key: ChapterKey) -> Bool {
  was = before.deliveries.row(key) else return after.row(key) is none
  after.row(key) is some(rest) and rest.last_done == was.last_done and every topic: Text {
    if was.allows(topic)
        and is_followed(before.subscriptions, topic)
        and before.stories.row(key.0) is some(story)
        and topics_of(before.links, story) returns topics
        and topics.followed.has(topic) {
      rest.allows(topic)
    }
  }
}

spec fn only_pins(before: State, after: State) -> Bool {
  identical(after, State { ..before, deliveries: after.deliveries })
    and every key: ChapterKey { drops_nobody(before, after.deliveries, key) }
}

spec fn is_pinned(deliveries: Deliveries, key: ChapterKey) -> Bool {
  if deliveries.row(key) is some(delivery) { delivery.pinned is not none } else { true }
}

// Whether these stories' deliveries are pinned, and so are all that were before.
spec fn pins_stories(before: Deliveries, after: Deliveries, story_ids: [Text]) -> Bool {
  every key: ChapterKey {
    if is_pinned(before, key) or story_ids.has(key.0) { is_pinned(after, key) }
  }
}

spec fn narrows_only(
  before: Deliveries,
  after: Deliveries,
  story_id: Str,
  topics: Set<TagKey>,
) -> Bool {
  every key: ChapterKey {
    is_narrowed(before.row(key), after.row(key), key.0 == story_id, topics)
  }
}

// Whether the row is as it was, but that it may have lost topics other than these.
spec fn is_narrowed(
  earlier: Delivery?,
  later: Delivery?,
  may_lose: Bool,
  topics: Set<TagKey>,
) -> Bool {
  was = earlier else return later is none
  later is some(rest) and rest.last_done == was.last_done and every topic: Text {
    if was.allows(topic) and (topics.has(topic) or not may_lose) { rest.allows(topic) }
  }
}

// Whether a delivery that hadn't begun has announced each chapter that's owed to a subscription
// that it's for, or has yet to come to it.
spec fn skips_nobody(before: State, after: State, key: ChapterKey) -> Bool {
  every number: Int {
    every subscription: ReaderKey {
      if has_yet_to_begin(before.deliveries, key, number)
          and before.deliveries.row(key) is some(delivery)
          and delivery.is_for(before.subscriptions, subscription)
          and before.stories.row(key.0) is some(story)
          and topics_of(before.links, story) returns topics
          and is_owed(before, (key.0, number), topics, subscription) {
        after.announcements.row((key.0, number, subscription.0)) is not none
          or (after.deliveries.row(key) is some(rest)
            and rest.is_for(before.subscriptions, subscription)
            and is_before(subscription, rest.last_done))
      }
    }
  }
}

proof fn own_turn_skips_nobody(start: State, before: State, after: State, key: ChapterKey) {
  require keeps_the_rest(start, before), skips_nobody(before, after, key)
  require every other: ChapterKey {
    if other == key or start.deliveries.row(other) is none {
      drops_nobody(start, before.deliveries, other)
    }
  }

  claim skips_nobody(start, after, key)
}

proof fn other_turn_skips_nobody(start: State, before: State, after: State, key: ChapterKey) {
  require keeps_the_rest(start, before), keeps_the_rest(before, after)
  require skips_nobody(start, before, key), drops_nobody(before, after.deliveries, key)
  claim skips_nobody(start, after, key)
}
