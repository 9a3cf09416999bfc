// What deliveries and backfills have in common. A chapter is announced to a reader once its story
// matches a subscription that they made before the chapter was published.
//
// Exclusions play no part here. They're applied whenever an inbox is read, so that they follow
// later changes too.
part announcing_proof

import ./inbox { AnnouncementKey, Announcements, LastIds }
import ./interests { contents, ReaderKey, Subscriptions }
import ./job_step { JobStep }
import ./links { is_within, Topics, topics_of }
import ./matching { Search }
import ./state { State }
import ./stories { Chapter, ChapterKey, Chapters }
import ./walks

// About how many tries of a subscription take as long as one announcement.
const tries_per_row = 10

// Announces a story's chapters, from `first` until `end`, by the next batch of a search. Returns
// the last subscription that it tried, or none if there are no more.
pub fn announce_batch(
  edit state: State,
  edit step: JobStep,
  first: ChapterKey,
  end: ChapterKey?,
  search: Search,
) -> ReaderKey? {
  proved require step.is_of(state), has_its_topics(state, first.0, search)
  claim step.is_of(state)
  claim announces_only_owed(old state, state), keeps_the_rest(old state, state)
  claim identical(state, State { ..old state, announcements: state.announcements })
  claim first_batch_skips_nobody(state, first, end, search, result)

  chapters = chapters_from(state.chapters, first, end)
  announce_to_next(edit state.announcements, edit step, chapters, search)
}

fn announce_to_next(
  edit announcements: Announcements,
  edit step: JobStep,
  chapters: [(ChapterKey, Chapter)],
  search: Search,
) -> ReaderKey? {
  claim step.demand.is_of(old step.demand.folding.links, old step.demand.subscriptions)
  claim adds_only_matches(
    old announcements,
    announcements,
    step.demand.subscriptions,
    chapters,
    search,
  )
  claim reaches_matches(announcements, step.demand.subscriptions, chapters, search, result)

  // If everyone subscribed after the last of the chapters, there's nobody to try.
  newest = chapters.max_by(((_, chapter)) => chapter.id[..])
  if not (newest is some((_, last)) and step.demand.is_named_before(search.named, last.id)) {
    step.rows += 1
    return none
  }

  subscriptions = step.demand.subscriptions
  next = matching.next_batch(subscriptions, search, step.batch.ceil_div(chapters.size))

  // A reader's oldest is owed the most chapters, so none of theirs is left to come after a later
  // one.
  oldest = next.matched.map(key => matching.oldest_match(subscriptions, search.topics, key))
  announce_all(edit announcements, edit step.last_ids, oldest, chapters, step.now)
  step.rows += chapters.size * max(next.matched.size, 1) + next.tried / tries_per_row
  next.last_tried
}

fn chapters_from(
  chapters: Chapters,
  first: ChapterKey,
  end: ChapterKey?,
) -> List<(ChapterKey, Chapter)> {
  claim are_chapters_from(chapters, first, end, result)

  chapters.all().under(first.0).from(first).before(end).to_list()
}

// Announces to each subscription's reader the chapters that are newer than it.
fn announce_all(
  edit announcements: Announcements,
  edit given: LastIds,
  subscriptions: [ReaderKey],
  chapters: [(ChapterKey, Chapter)],
  now: Moment,
) {
  claim adds_just(old announcements, announcements, subscriptions, chapters)
  claim keeps_and_adds(old announcements, announcements)

  for at, (reader, subscription_id) in subscriptions {
    for done, ((story_id, number), chapter) in chapters {
      invariant every key: AnnouncementKey {
        (announcements.row(key) is not none)
          == ((old announcements).row(key) is not none
            or is_newer_than_any(subscriptions[..at], chapters, key)
            or is_newer(chapters[..done], subscriptions[at], key))
      }

      if chapter.id > subscription_id {
        inbox.announce(edit announcements, edit given, (story_id, number, reader), now)
      }
    }
  }
}
