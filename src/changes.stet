// Links that a volunteer applies and undoes in one step.
import server/store
import ./links { Link, Links, Status }

pub type Note = Text where 1 <= it.char_count() <= 500, "must have 1 to 500 characters"

pub const max_links = 200

// `apply` and `undo` have the ids of links.
pub data Change { note: Note, apply: List<Text>, undo: List<Text>, status: Status = :proposed }

pub fn Change.link_ids(self) -> List<Text> { @apply + @undo }

pub data ChangeIndexes { link: store.Index<Text> }

pub ChangeIndexes is store.Indexes<Text, Change> {
  fn add_keys(edit self, _id: Text, change: Change) {
    for id in change.link_ids() { @link.add(id) }
  }
}

pub type Changes = store.Table<Text, Change, store.InMemory, ChangeIndexes>

// Returns a link that a change names.
pub fn link_in(links: Links, id: Str) -> Link {
  links.get(id) else panic("a link lasts as long as a change names it")
}
