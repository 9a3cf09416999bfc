// Links that a volunteer applies and undoes in one step.
import server/store
import ./decisions { Decisions, is_as_decided }
import ./links { Link, Links, only_switches, Status, Switches }

pub type Note = Text where 1 <= it.char_count() <= 500, "must have 1 to 500 characters"

pub const max_links = 200

// `apply` and `undo` have the ids of links. While it's active, `revision` dates its decisions.
pub data Change {
  note: Note,
  apply: List<Text>,
  undo: List<Text>,
  status: Status = :proposed,
  revision: Int = 0,
}

pub fn Change.link_ids(self) -> List<Text> { @apply + @undo }

pub data ChangeIndexes { link: store.Index<Text> }

pub ChangeIndexes is store.Indexes<Text, Change> {
  fn add_keys(edit self, _id: Text, change: Change) {
    for id in change.link_ids() { @link.add(id) }
  }
}

pub type Changes = store.Table<Text, Change, store.InMemory, ChangeIndexes>

// Returns a link that a change names.
pub fn link_in(links: Links, id: Str) -> Link {
  links.get(id) else panic("a link lasts as long as a change names it")
}

// Withdraws the change's decisions if it's active, and otherwise makes them, dated `revision`.
// Returns the links that then have to be switched.
pub fn decide(edit standing: Decisions, links: Links, change: Change, revision: Int) -> Switches {
  claim only_switches(links, result)
  claim if change.status == :active {
    withdraws_only(old standing, standing, change)
  } else {
    has_made(old standing, standing, change, revision)
  }

  claim every id: Text {
    if change.names(id) {
      links.row(id) is some(link) and is_as_decided(standing, id, result.get(id) else link)
    } else {
      not result.has(id)
    }
  }

  if change.status == :active {
    withdraw(edit standing, change)
  } else {
    make(edit standing, links, change, revision)
  }

  switches_due(standing, links, change.link_ids())
}

fn withdraw(edit standing: Decisions, change: Change) {
  claim withdraws_only(old standing, standing, change)

  ids = change.link_ids()
  for done, id in ids {
    invariant every key: (Text, Int) {
      standing.row(key)
        == if ids[..done].has(key.0) and key.1 == change.revision {
          none
        } else {
          (old standing).row(key)
        }
    }

    standing.remove((id, change.revision))
  }
}

fn make(edit standing: Decisions, links: Links, change: Change, revision: Int) {
  claim has_made(old standing, standing, change, revision)

  ids = change.link_ids()
  for done, id in ids {
    invariant keeps_others(old standing, standing, revision)
    invariant every earlier in ids[..done] {
      standing.row((earlier, revision)) == change.apply.has(earlier)
    }

    decisions.add(edit standing, id, link_in(links, id), revision, change.apply.has(id))
  }
}

fn switches_due(standing: Decisions, links: Links, ids: [Text]) -> Switches {
  claim only_switches(links, result), every id: Text { ids.has(id) or not result.has(id) }
  claim every id in ids {
    links.row(id) is some(link) and is_as_decided(standing, id, result.get(id) else link)
  }

  var switches: Switches = Map()
  for done, id in ids {
    invariant only_switches(links, switches)
    invariant every other: Text { ids[..done].has(other) or not switches.has(other) }
    invariant every earlier in ids[..done] {
      links.row(earlier) is some(was)
        and is_as_decided(standing, earlier, switches.get(earlier) else was)
    }

    link = link_in(links, id)
    if decisions.go_against(standing, id, link) { switches[id] = link.switched() }
  }

  switches
}

pub spec fn Change.names(self, id: Text) -> Bool { @apply.has(id) or @undo.has(id) }

// Whether the change's decisions are gone, and all others are as they were.
pub spec fn withdraws_only(before: Decisions, after: Decisions, change: Change) -> Bool {
  every id: Text {
    every revision: Int {
      after.row((id, revision))
        == if change.names(id) and revision == change.revision {
          none
        } else {
          before.row((id, revision))
        }
    }
  }
}

// Whether the change's decisions stand, with this date, and so do all that have another.
pub spec fn has_made(before: Decisions, after: Decisions, change: Change, revision: Int) -> Bool {
  keeps_others(before, after, revision) and every id: Text {
    if change.names(id) { after.row((id, revision)) == change.apply.has(id) }
  }
}

spec fn keeps_others(before: Decisions, after: Decisions, revision: Int) -> Bool {
  every key: (Text, Int) {
    if key.1 != revision and before.row(key) is some(decided) { after.row(key) == decided }
  }
}
