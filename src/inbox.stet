// The chapters that each reader has been told of.
//
// An announcement is kept while its story is out of the reader's feed, and is only hidden. If the
// story comes back, so does the same announcement, in its old place and still read if it was.
//
// One that its reader has removed keeps its row too, or a later delivery would make it again.
import server/store
import ./stories { Chapters }
import ./walks

// A story's id, a chapter's number and a reader's id, so there's no room for a second announcement.
pub type AnnouncementKey = (Text, Int, Text)

pub data Announcement { id: Text, at: Moment, is_read: Bool = false, is_removed: Bool = false }

// By the reader's id and then the announcement's.
pub type InboxIndex = store.Index<(Text, Text)>

// Only `all` has the removed ones, so a page never steps over them. A page merges the other two,
// since an index of both would be one more for every delivery to write.
pub data AnnouncementIndexes { all: InboxIndex, unread: InboxIndex, already_read: InboxIndex }

pub AnnouncementIndexes is store.Indexes<AnnouncementKey, Announcement> {
  fn add_keys(edit self, key: AnnouncementKey, announcement: Announcement) {
    (_, _, reader) = key
    @all.add_unique((reader, announcement.id))
    if announcement.is_removed { return }

    if announcement.is_read {
      @already_read.add((reader, announcement.id))
    } else {
      @unread.add((reader, announcement.id))
    }
  }
}

pub type Announcements =
  store.Table<AnnouncementKey, Announcement, store.OnDisk, AnnouncementIndexes>

// The last id that one step has given to each reader, which saves it reading their newest from the
// disk again.
pub type LastIds = Map<Text, Text>

// Does nothing if the reader has been told of this chapter already.
pub fn announce(
  edit announcements: Announcements,
  edit given: LastIds,
  key: AnnouncementKey,
  now: Moment,
) {
  claim announcements.row(key) is not none, announcements.differs_only_at(old announcements, key)
  claim if (old announcements).row(key) is some(earlier) { announcements.row(key) == earlier }
  claim if (old announcements).row(key) is none { announcements.row(key)?.is_removed == false }

  if announcements.has(key) { return }

  // Milliseconds would show how many batches other readers' subscriptions had taken.
  at = Moment.from_seconds(now.seconds())
  (_, _, reader) = key

  // The removed ones count, so that no id is used again, or sorts before a `next` that was sent.
  newest = given.get(reader) else last_ids_in(announcements, it => it.all, reader, none, 1).first()
  id = id_after(newest, key, at)
  given[reader] = id
  announcements.insert(key, Announcement { id, at })
}

const time_digits = 14

// This has the form of `tx.new_id()`, and sorts with the saved ids that came from there. But those
// have a counter, by which a reader could tell how many others were told of a chapter before them.
fn id_after(newest: Text?, key: AnnouncementKey, at: Moment) -> Text {
  var micros = at.micros()
  if newest is some(id) {
    last = id.first_bytes(time_digits).parse_digits(16) else panic("an id begins with its time")
    micros = max(micros, Int(last) + 1)
  }

  // The rest keeps it apart from other readers' ids, and from those of a story that was deleted.
  (story_id, _, reader) = key
  micros.hex(time_digits) + story_id.last_bytes(9) + reader.last_bytes(9)
}

// Returns the key of the reader's announcement with this id, unless they've removed it.
pub fn key_of(announcements: Announcements, reader: Str, id: Str) -> AnnouncementKey? {
  claim if result is some(key) {
    key.2 == reader
      and announcements.row(key) is some(found)
      and found.id == id
      and not found.is_removed
  }

  (key, announcement) = try announcements.find(it => it.all, (reader, id))
  if (key.2, announcement.id) != (reader, id) {
    panic("the index finds only the one with this key")
  }

  if announcement.is_removed { none } else { key }
}

// Whether the row is removed if `is_wanted`, and is otherwise as it was.
spec fn is_removed_if(is_wanted: Bool, earlier: Announcement?, later: Announcement?) -> Bool {
  if is_wanted and earlier is some(was) {
    later == Announcement { ..was, is_removed: true }
  } else {
    later == earlier
  }
}

// Does nothing if there's no such announcement, so that its chapter can still be announced.
pub fn remove(edit announcements: Announcements, key: AnnouncementKey) {
  claim every other: AnnouncementKey {
    is_removed_if(other == key, (old announcements).row(other), announcements.row(other))
  }

  _ = announcements.update(key, announcement => { announcement.is_removed = true })
}

// Goes by the story's chapters, since its rows here are every reader's.
pub fn remove_for_story(
  edit announcements: Announcements,
  chapters: Chapters,
  story_id: Str,
  reader: Str,
) {
  claim every key: AnnouncementKey {
    is_removed_if(
      key.0 == story_id and chapters.row((key.0, key.1)) is not none and key.2 == reader,
      (old announcements).row(key),
      announcements.row(key),
    )
  }

  places = chapters.all().under(story_id).keys()
  for done, (_, number) in places {
    invariant every key: AnnouncementKey {
      is_removed_if(
        places[..done].has((key.0, key.1)) and key.2 == reader,
        (old announcements).row(key),
        announcements.row(key),
      )
    }

    remove(edit announcements, (story_id, number, reader))
  }
}

// Returns the ids of the last `count` announcements before `before` that a reader hasn't removed,
// newest first.
pub fn last_ids(
  announcements: Announcements,
  reader: Str,
  only_unread: Bool,
  before: Text?,
  count: Size,
) -> List<Text> {
  unread = last_ids_in(announcements, it => it.unread, reader, before, count)
  if only_unread { return unread }

  already_read = last_ids_in(announcements, it => it.already_read, reader, before, count)
  walks.merge([unread, already_read], count)
}

fn last_ids_in(
  announcements: Announcements,
  index: pure fn(AnnouncementIndexes) -> InboxIndex,
  reader: Str,
  before: Text?,
  count: Size,
) -> List<Text> {
  end: (Text, Text)? = if before is some(id) { (reader, id) } else { none }
  walk = announcements.all_by(index).under(reader).before(end)
  walk.reversed().limit(count).map(row => row.walk_key().1)
}
