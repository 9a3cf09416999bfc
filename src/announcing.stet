// What deliveries and backfills have in common. A chapter is announced to a reader once its story
// matches a subscription that they made before the chapter was published.
//
// Exclusions play no part here. They're applied whenever an inbox is read, so that they follow
// later changes too.
import ./inbox { AnnouncementKey, Announcements, LastIds }
import ./interests { contents, ReaderKey }
import ./job_step { JobStep }
import ./links { is_within, Topics, topics_of }
import ./matching { Search }
import ./state { State }
import ./stories { Chapter, ChapterKey, Chapters }
import ./walks

// Whether the chapter came out after the subscription was made, and has all of its tags.
pub spec fn is_owed(
  state: State,
  key: ChapterKey,
  topics: Topics,
  subscription: ReaderKey,
) -> Bool {
  state.chapters.row(key) is some(chapter)
    and state.subscriptions.row(subscription) is some(stored)
    and chapter.id > subscription.1
    and contents(stored).matches(topics.followed)
}

pub spec fn announces_only_owed(before: State, after: State) -> Bool {
  every made: AnnouncementKey {
    if after.announcements.row(made) is some(new) and before.announcements.row(made) is none {
      not new.is_removed
        and before.stories.row(made.0) is some(story)
        and if topics_of(before.links, story) returns topics {
          any subscription: ReaderKey {
            subscription.0 == made.2 and is_owed(before, (made.0, made.1), topics, subscription)
          }
        }
    }
  }
}

// Whether all is as it was, but for the work that's waiting and new announcements.
pub spec fn keeps_the_rest(before: State, after: State) -> Bool {
  identical(after, State {
    ..before,
    announcements: after.announcements,
    deliveries: after.deliveries,
    backfills: after.backfills,
  })
    and every made: AnnouncementKey {
      if before.announcements.row(made) is some(announcement) {
        after.announcements.row(made) == announcement
      }
    }
}

// About how many tries of a subscription take as long as one announcement.
const tries_per_row = 10

// Announces a story's chapters, from `first` until `end`, by the next batch of a search. Returns
// the last subscription that it tried, or none if there are no more.
pub fn announce_batch(
  edit state: State,
  edit step: JobStep,
  first: ChapterKey,
  end: ChapterKey?,
  search: Search,
) -> ReaderKey? {
  proved require step.is_of(state)
  proved require state.stories.row(first.0) is some(story)
    and if topics_of(state.links, story) returns topics {
      is_within(search.topics, topics.followed)
    }

  claim step.is_of(state)
  claim announces_only_owed(old state, state), keeps_the_rest(old state, state)
  claim identical(state, State { ..old state, announcements: state.announcements })
  claim every number: Int {
    every subscription: ReaderKey {
      if search.before is none
          and search.is_for(state.subscriptions, subscription)
          and number >= first.1
          and walks.is_before((first.0, number), end)
          and state.chapters.row((first.0, number)) is some(chapter)
          and chapter.id > subscription.1 {
        state.announcements.row((first.0, number, subscription.0)) is not none
          or (result is some(last) and subscription < last)
      }
    }
  }

  chapters = chapters_from(state.chapters, first, end)
  announce_to_next(edit state.announcements, edit step, chapters, search)
}

fn announce_to_next(
  edit announcements: Announcements,
  edit step: JobStep,
  chapters: [(ChapterKey, Chapter)],
  search: Search,
) -> ReaderKey? {
  claim step.demand.is_of(old step.demand.folding.links, old step.demand.subscriptions)
  claim every key: AnnouncementKey {
    if (old announcements).row(key) is some(earlier) {
      announcements.row(key) == earlier
    } else if announcements.row(key) is some(new) {
      not new.is_removed and any subscription: ReaderKey {
        step.demand.subscriptions.row(subscription) is some(stored)
          and contents(stored).matches(search.topics)
          and is_newer(chapters, subscription, key)
      }
    }
  }

  claim every (place, chapter) in chapters {
    every subscription: ReaderKey {
      if search.before is none
          and search.is_for(step.demand.subscriptions, subscription)
          and chapter.id > subscription.1 {
        announcements.row((place.0, place.1, subscription.0)) is not none
          or (result is some(last) and subscription < last)
      }
    }
  }

  // If everyone subscribed after the last of the chapters, there's nobody to try.
  newest = chapters.max_by(((_, chapter)) => chapter.id[..])
  if not (newest is some((_, last)) and step.demand.is_named_before(search.named, last.id)) {
    step.rows += 1
    return none
  }

  subscriptions = step.demand.subscriptions
  next = matching.next_batch(subscriptions, search, step.batch.ceil_div(chapters.size))

  // A reader's oldest is owed the most chapters, so none of theirs is left to come after a later
  // one.
  oldest = next.matched.map(key => matching.oldest_match(subscriptions, search.topics, key))
  announce_all(edit announcements, edit step.last_ids, oldest, chapters, step.now)
  step.rows += chapters.size * max(next.matched.size, 1) + next.tried / tries_per_row
  next.last_tried
}

fn chapters_from(
  chapters: Chapters,
  first: ChapterKey,
  end: ChapterKey?,
) -> List<(ChapterKey, Chapter)> {
  claim every number: Int {
    if chapters.row((first.0, number)) is some(chapter)
        and number >= first.1
        and walks.is_before((first.0, number), end) {
      result.has(((first.0, number), chapter))
    }
  }

  claim every (key, chapter) in result { key.0 == first.0 and chapters.row(key) == chapter }

  chapters.all().under(first.0).from(first).before(end).to_list()
}

// Announces to each subscription's reader the chapters that are newer than it.
fn announce_all(
  edit announcements: Announcements,
  edit given: LastIds,
  subscriptions: [ReaderKey],
  chapters: [(ChapterKey, Chapter)],
  now: Moment,
) {
  claim every key: AnnouncementKey {
    (announcements.row(key) is not none)
      == ((old announcements).row(key) is not none or is_due_to(subscriptions, chapters, key))
  }

  claim every key: AnnouncementKey {
    if (old announcements).row(key) is some(earlier) {
      announcements.row(key) == earlier
    } else {
      announcements.row(key)?.is_removed != true
    }
  }

  for at, (reader, subscription_id) in subscriptions {
    for done, ((story_id, number), chapter) in chapters {
      invariant every key: AnnouncementKey {
        (announcements.row(key) is not none)
          == ((old announcements).row(key) is not none
            or is_due_to(subscriptions[..at], chapters, key)
            or is_newer(chapters[..done], subscriptions[at], key))
      }

      if chapter.id > subscription_id {
        inbox.announce(edit announcements, edit given, (story_id, number, reader), now)
      }
    }
  }
}

spec fn is_due_to(
  subscriptions: [ReaderKey],
  chapters: [(ChapterKey, Chapter)],
  key: AnnouncementKey,
) -> Bool {
  any subscription in subscriptions { is_newer(chapters, subscription, key) }
}

spec fn is_newer(
  chapters: [(ChapterKey, Chapter)],
  subscription: ReaderKey,
  key: AnnouncementKey,
) -> Bool {
  subscription.0 == key.2 and any (place, chapter) in chapters {
    place.0 == key.0 and place.1 == key.1 and chapter.id > subscription.1
  }
}
