// What it means for a batch to announce only what is owed, and to skip nobody.
part of announcing

// Whether the chapter came out after the subscription was made, and has all of its tags.
pub spec fn is_owed(
  state: State,
  key: ChapterKey,
  topics: Topics,
  subscription: ReaderKey,
) -> Bool {
  state.chapters.row(key) is some(chapter)
    and state.subscriptions.row(subscription) is some(stored)
    and chapter.id > subscription.1
    and contents(stored).matches(topics.followed)
}

pub spec fn announces_only_owed(before: State, after: State) -> Bool {
  every made: AnnouncementKey {
    if after.announcements.row(made) is some(new) and before.announcements.row(made) is none {
      not new.is_removed
        and before.stories.row(made.0) is some(story)
        and if topics_of(before.links, story) returns topics {
          any subscription: ReaderKey {
            subscription.0 == made.2 and is_owed(before, (made.0, made.1), topics, subscription)
          }
        }
    }
  }
}

// Whether all is as it was, but for the work that's waiting and new announcements.
pub spec fn keeps_the_rest(before: State, after: State) -> Bool {
  identical(after, State {
    ..before,
    announcements: after.announcements,
    deliveries: after.deliveries,
    backfills: after.backfills,
  })
    and every made: AnnouncementKey {
      if before.announcements.row(made) is some(announcement) {
        after.announcements.row(made) == announcement
      }
    }
}

// Whether the search goes by none but the story's own topics.
spec fn has_its_topics(state: State, story_id: Str, search: Search) -> Bool {
  state.stories.row(story_id) is some(story)
    and if topics_of(state.links, story) returns topics {
      is_within(search.topics, topics.followed)
    }
}

// Whether a search from the top has announced these chapters to each older subscription that it's
// for, or has yet to come to it.
spec fn first_batch_skips_nobody(
  state: State,
  first: ChapterKey,
  end: ChapterKey?,
  search: Search,
  last_tried: ReaderKey?,
) -> Bool {
  every number: Int {
    every subscription: ReaderKey {
      if search.before is none
          and search.is_for(state.subscriptions, subscription)
          and number >= first.1
          and walks.is_before((first.0, number), end)
          and state.chapters.row((first.0, number)) is some(chapter)
          and chapter.id > subscription.1 {
        state.announcements.row((first.0, number, subscription.0)) is not none
          or (last_tried is some(last) and subscription < last)
      }
    }
  }
}

// The same of a list of chapters.
spec fn reaches_matches(
  announcements: Announcements,
  subscriptions: Subscriptions,
  chapters: [(ChapterKey, Chapter)],
  search: Search,
  last_tried: ReaderKey?,
) -> Bool {
  every (place, chapter) in chapters {
    every subscription: ReaderKey {
      if search.before is none
          and search.is_for(subscriptions, subscription)
          and chapter.id > subscription.1 {
        announcements.row((place.0, place.1, subscription.0)) is not none
          or (last_tried is some(last) and subscription < last)
      }
    }
  }
}

// Whether each new announcement is of one of these chapters, for an older subscription that the
// search's topics match.
spec fn adds_only_matches(
  before: Announcements,
  after: Announcements,
  subscriptions: Subscriptions,
  chapters: [(ChapterKey, Chapter)],
  search: Search,
) -> Bool {
  keeps_and_adds(before, after) and every key: AnnouncementKey {
    if before.row(key) is none and after.row(key) is not none {
      any subscription: ReaderKey {
        subscriptions.row(subscription) is some(stored)
          and contents(stored).matches(search.topics)
          and is_newer(chapters, subscription, key)
      }
    }
  }
}

// Whether every earlier announcement is as it was, and no new one arrives removed.
spec fn keeps_and_adds(before: Announcements, after: Announcements) -> Bool {
  every key: AnnouncementKey {
    if before.row(key) is some(earlier) {
      after.row(key) == earlier
    } else {
      after.row(key)?.is_removed != true
    }
  }
}

spec fn are_chapters_from(
  chapters: Chapters,
  first: ChapterKey,
  end: ChapterKey?,
  found: [(ChapterKey, Chapter)],
) -> Bool {
  (every (key, chapter) in found { key.0 == first.0 and chapters.row(key) == chapter })
    and every number: Int {
      if chapters.row((first.0, number)) is some(chapter)
          and number >= first.1
          and walks.is_before((first.0, number), end) {
        found.has(((first.0, number), chapter))
      }
    }
}

// Whether the new announcements are just those of the chapters that are newer than each of these
// subscriptions.
spec fn adds_just(
  before: Announcements,
  after: Announcements,
  subscriptions: [ReaderKey],
  chapters: [(ChapterKey, Chapter)],
) -> Bool {
  every key: AnnouncementKey {
    (after.row(key) is not none)
      == (before.row(key) is not none or is_newer_than_any(subscriptions, chapters, key))
  }
}

spec fn is_newer_than_any(
  subscriptions: [ReaderKey],
  chapters: [(ChapterKey, Chapter)],
  key: AnnouncementKey,
) -> Bool {
  any subscription in subscriptions { is_newer(chapters, subscription, key) }
}

spec fn is_newer(
  chapters: [(ChapterKey, Chapter)],
  subscription: ReaderKey,
  key: AnnouncementKey,
) -> Bool {
  subscription.0 == key.2 and any (place, chapter) in chapters {
    place.0 == key.0 and place.1 == key.1 and chapter.id > subscription.1
  }
}
