// Who applied or undid what. An entry has its own copy of all that it shows, apart from its
// volunteer's name, so it outlasts the links that it's about.
import server/store
import ./links { Switches }
import ./tags { TagKey }

pub type Action = apply | undo

// `by` is a member's id.
pub data Entry { at: Moment, by: Text, action: Action, links: Switches }

pub data EntryIndexes { named: store.Index<TagKey> }

pub EntryIndexes is store.Indexes<Int, Entry> {
  fn add_keys(edit self, _revision: Int, entry: Entry) {
    for _, link in entry.links { link.add_names(edit @named) }
  }
}

// Each entry is under the revision of the links that it brought about.
pub type History = store.Table<Int, Entry, store.OnDisk, EntryIndexes>
