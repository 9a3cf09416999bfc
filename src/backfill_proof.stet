// What it means for a backfill to be asked for, and to skip nobody.
part of backfill

// Whether a story's backfill has yet to begin on those who name this topic.
pub spec fn has_yet_to_begin_on(backfills: Backfills, story_id: Text, topic: Text) -> Bool {
  backfills.row(story_id)?.waiting() is some(audience) and audience.has(topic)
}

pub spec fn drops_none(before: Backfills, after: Backfills) -> Bool {
  every story_id: Text {
    every topic: Text {
      if has_yet_to_begin_on(before, story_id, topic) {
        has_yet_to_begin_on(after, story_id, topic)
      }
    }
  }
}

// Whether a backfill has announced each chapter that's owed to an audience that it hadn't begun on,
// or has yet to come to its subscription.
spec fn skips_nobody(before: State, after: State, story_id: Text) -> Bool {
  every number: Int {
    every subscription: ReaderKey {
      every topic: Text {
        if has_yet_to_begin_on(before.backfills, story_id, topic)
            and subscription_names(before.subscriptions, subscription, topic)
            and number >= 1
            and before.stories.row(story_id) is some(story)
            and topics_of(before.links, story) returns topics
            and is_owed(before, (story_id, number), topics, subscription) {
          after.announcements.row((story_id, number, subscription.0)) is not none
            or has_yet_to_begin_on(after.backfills, story_id, topic)
            or (after.backfills.row(story_id) is some(rest)
              and rest.audience.has(topic)
              and is_before(subscription, rest.last_done))
        }
      }
    }
  }
}

// Whether the search is for each of the audience's subscriptions that the story matches.
spec fn tries_its_audience(state: State, story: Story, audience: Audience, search: Search) -> Bool {
  every subscription: ReaderKey {
    every topic: Text {
      if audience.has(topic)
          and subscription_names(state.subscriptions, subscription, topic)
          and topics_of(state.links, story) returns plain
          and state.subscriptions.row(subscription) is some(stored)
          and contents(stored).matches(plain.followed) {
        search.is_for(state.subscriptions, subscription)
      }
    }
  }
}

spec fn is_untouched(before: State, after: State, story_id: Text) -> Bool {
  identical(after.backfills.row(story_id), before.backfills.row(story_id))
}
