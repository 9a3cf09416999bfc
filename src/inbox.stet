// The chapters that each reader has been told of.
//
// An announcement is kept while its story is out of the reader's feed, and is only hidden. If the
// story comes back, so does the same announcement, in its old place and still read if it was.
import server/store

// A story's id, a chapter's number and a reader's id, so there's no room for a second announcement.
pub type AnnouncementKey = (Text, Int, Text)

pub data Announcement { id: Text, at: Moment, is_read: Bool = false }

// Both are by the reader's id and then the announcement's.
pub data AnnouncementIndexes { all: store.Index<(Text, Text)>, unread: store.Index<(Text, Text)> }

pub AnnouncementIndexes is store.Indexes<AnnouncementKey, Announcement> {
  fn add_keys(edit self, key: AnnouncementKey, announcement: Announcement) {
    (_, _, reader) = key
    @all.add_unique((reader, announcement.id))
    if not announcement.is_read { @unread.add((reader, announcement.id)) }
  }
}

pub type Announcements =
  store.Table<AnnouncementKey, Announcement, store.OnDisk, AnnouncementIndexes>

// Returns the ids of a reader's last `count` announcements before `before`, newest first.
pub fn last_ids(
  announcements: Announcements,
  reader: Str,
  only_unread: Bool,
  before: Text?,
  count: Size,
) -> List<Text> {
  walk = if only_unread {
    announcements.all_by(it => it.unread)
  } else {
    announcements.all_by(it => it.all)
  }

  end: (Text, Text)? = if before is some(id) { (reader, id) } else { none }
  walk.under(reader).before(end).reversed().limit(count).map(row => row.walk_key().1)
}
