// Who applied or undid what. An entry has its own copy of all that it shows, apart from its
// volunteer's name, so it outlasts the links and the change that it's about.
import json { Json }
import server/store
import ./links { Status, Switches }
import ./tags { TagKey }

pub type Action = apply | undo

pub fn action_on(status: Status) -> Action {
  if status == :active { :undo } else { :apply }
}

pub data ChangeName is Json { id: Text, note: Text }

// `by` is a member's id, and `change` is none for a lone link.
pub data Entry { at: Moment, by: Text, action: Action, change: ChangeName?, links: Switches }

pub data EntryIndexes { named: store.Index<TagKey> }

pub EntryIndexes is store.Indexes<Int, Entry> {
  fn add_keys(edit self, _revision: Int, entry: Entry) {
    for _, link in entry.links { link.add_names(edit @named) }
  }
}

// Each entry is under the revision of the links that it brought about.
pub type History = store.Table<Int, Entry, store.OnDisk, EntryIndexes>
