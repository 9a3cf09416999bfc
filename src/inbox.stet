// The chapters that each reader has been told of.
//
// An announcement is kept while its story is out of the reader's feed, and is only hidden. If the
// story comes back, so does the same announcement, in its old place and still read if it was.
import server/store

// A story's id, a chapter's number and a reader's id, so there's no room for a second announcement.
pub type AnnouncementKey = (Text, Int, Text)

pub data Announcement { id: Text, at: Moment, is_read: Bool = false }

// Both are by the reader's id and then the announcement's.
pub data AnnouncementIndexes { all: store.Index<(Text, Text)>, unread: store.Index<(Text, Text)> }

pub AnnouncementIndexes is store.Indexes<AnnouncementKey, Announcement> {
  fn add_keys(edit self, key: AnnouncementKey, announcement: Announcement) {
    (_, _, reader) = key
    @all.add_unique((reader, announcement.id))
    if not announcement.is_read { @unread.add((reader, announcement.id)) }
  }
}

pub type Announcements =
  store.Table<AnnouncementKey, Announcement, store.OnDisk, AnnouncementIndexes>

// Does nothing if the reader has been told of this chapter already.
pub fn announce(edit announcements: Announcements, key: AnnouncementKey, now: Moment) {
  claim announcements.row(key) is not none, announcements.differs_only_at(old announcements, key)
  claim if (old announcements).row(key) is some(earlier) { announcements.row(key) == earlier }

  if announcements.has(key) { return }

  // Milliseconds would show how many batches other readers' subscriptions had taken.
  at = Moment.from_seconds(now.seconds())
  (_, _, reader) = key
  newest = last_ids(announcements, reader, only_unread: false, none, 1)
  announcements.insert(key, Announcement { id: id_after(newest.first(), key, at), at })
}

const time_digits = 14

// This has the form of `tx.new_id()`, and sorts with the saved ids that came from there. But those
// have a counter, by which a reader could tell how many others were told of a chapter before them.
fn id_after(newest: Text?, key: AnnouncementKey, at: Moment) -> Text {
  var micros = at.micros()
  if newest is some(id) {
    last = id.first_bytes(time_digits).parse_digits(16) else panic("an id begins with its time")
    micros = max(micros, Int(last) + 1)
  }

  // The rest keeps it apart from other readers' ids, and from those of a story that was deleted.
  (story_id, _, reader) = key
  micros.hex(time_digits) + story_id.last_bytes(9) + reader.last_bytes(9)
}

// Returns the ids of a reader's last `count` announcements before `before`, newest first.
pub fn last_ids(
  announcements: Announcements,
  reader: Str,
  only_unread: Bool,
  before: Text?,
  count: Size,
) -> List<Text> {
  walk = if only_unread {
    announcements.all_by(it => it.unread)
  } else {
    announcements.all_by(it => it.all)
  }

  end: (Text, Text)? = if before is some(id) { (reader, id) } else { none }
  walk.under(reader).before(end).reversed().limit(count).map(row => row.walk_key().1)
}
