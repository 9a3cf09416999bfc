// Links that a volunteer applies and undoes in one step.
import server/store
import ./decisions { Decisions }
import ./links { Link, Links, Status, Switches }

pub type Note = Text where 1 <= it.char_count() <= 500, "must have 1 to 500 characters"

pub const max_links = 200

// `apply` and `undo` have the ids of links. While it's active, `revision` dates its decisions.
pub data Change {
  note: Note,
  apply: List<Text>,
  undo: List<Text>,
  status: Status = :proposed,
  revision: Int = 0,
}

pub fn Change.link_ids(self) -> List<Text> { @apply + @undo }

pub data ChangeIndexes { link: store.Index<Text> }

pub ChangeIndexes is store.Indexes<Text, Change> {
  fn add_keys(edit self, _id: Text, change: Change) {
    for id in change.link_ids() { @link.add(id) }
  }
}

pub type Changes = store.Table<Text, Change, store.InMemory, ChangeIndexes>

// Returns a link that a change names.
pub fn link_in(links: Links, id: Str) -> Link {
  links.get(id) else panic("a link lasts as long as a change names it")
}

// Withdraws the change's decisions if it's active, and otherwise makes them, dated `revision`.
// Returns the links that then have to be switched.
pub fn decide(edit standing: Decisions, links: Links, change: Change, revision: Int) -> Switches {
  var switches: Switches = Map()
  for at, id in change.link_ids() {
    link = link_in(links, id)
    if change.status == :active {
      standing.remove((id, change.revision))
    } else {
      decisions.add(edit standing, id, link, revision, is_active: at < change.apply.size)
    }

    if decisions.go_against(standing, id, link) { switches[id] = link.switched() }
  }

  switches
}
