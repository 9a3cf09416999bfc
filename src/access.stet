// Who may do what. Handlers ask here, and don't test the caller themselves.
part filter_proof

import error
import server/http
import server/members
import server/private_rows { Private, Reader }
import server/saved_state { Tx }
import server/store
import server/verbs
import ./feed { Filter }
import ./folding { FoldedTopics, Folding }
import ./interests { contents, ReaderKey, Subscriptions }
import ./links { Topics }
import ./roles
import ./state { State }
import ./tags { TagKey }

pub type Volunteer = verbs.HasRole<Text, roles.volunteer>

// The member that a signed-in route's change is made for.
pub fn member_for(tx: Tx) -> members.Member {
  claim result.id == tx.user_id

  tx.members.get(tx.user_id) else panic("a change checks that its caller is still a member")
}

// Anyone can read a story, so someone else's gets 403 and not 404.
pub fn require_writer(state: State, tx: Tx, story_id: Str) {
  if error.found(state.stories.get(story_id)).writer != tx.user_id {
    fail error.forbidden("Only its writer can change a story.", code: "not_the_writer")
  }
}

// The right to look at one reader's subscriptions and exclusions.
pub check Viewer { reader: Reader }

pub fn viewer_for(caller: http.SignedIn<Text>) -> Viewer {
  claim result.id() == caller.id

  Viewer { reader: private_rows.read_as(caller.id) }
}

pub fn Viewer.id(self) -> Str { @reader.owner }

// Returns a row that was found under the viewer's id.
pub fn Viewer.open<T>(self, stored: Private<T>) -> read T {
  stored.read(@reader) else panic("a row belongs to the reader in its key")
}

pub fn Viewer.filter(self, state: State) -> Filter {
  // None of the reader's exclusions is left out.
  claim every id: Text {
    if state.exclusions.row((@reader.owner, id)) is some(stored) {
      stored.read(@reader) is some(exclusion) and result.exclusions.has(exclusion)
    }
  }

  // It goes by all of this reader's rows, and by nobody else's.
  claim every topics: Topics { result.admits(topics) == feed.wants(state, @id(), topics) }

  Filter { subscriptions: @own(state.subscriptions), exclusions: @own(state.exclusions) }
}

fn Viewer.own<T: Copy + Owned + Equal, By: store.Indexes<ReaderKey, Private<T>>>(
  self,
  rows: store.Table<ReaderKey, Private<T>, store.InMemory, By>,
) -> List<T> {
  claim every id: Text {
    if rows.row((@id(), id)) is some(stored) {
      stored.owner == @id() and result.has(contents(stored))
    }
  }

  claim every row in result {
    any id: Text {
      rows.row((@id(), id)) is some(stored) and contents(stored) == row
    }
  }

  @open_all(rows_of(rows, @id()))
}

fn Viewer.open_all<T: Copy + Owned + Equal>(self, rows: [(ReaderKey, Private<T>)]) -> List<T> {
  claim result.size == rows.size
  claim every at, (_, stored) in rows {
    stored.owner == @id() and identical(result[at], contents(stored))
  }

  rows.map(((_, stored)) => copy @open(stored))
}

fn rows_of<T: Copy + Owned + Equal, By: store.Indexes<ReaderKey, Private<T>>>(
  rows: store.Table<ReaderKey, Private<T>, store.InMemory, By>,
  reader: Str,
) -> List<(ReaderKey, Private<T>)> {
  claim every j in 0..result.size {
    every i in 0..j { result[i].0 < result[j].0 }
  }

  claim every (key, stored) in result {
    key.0 == reader and identical(rows.row((reader, key.1)), some(stored))
  }

  claim every id: Text {
    if rows.row((reader, id)) is some(stored) {
      any row in result { row.0 == (reader, id) and identical(row.1, stored) }
    }
  }

  rows.all().under(reader).to_list()
}

// This is all that delivery may learn of a subscription.
pub fn subscription_matches(
  subscriptions: Subscriptions,
  key: ReaderKey,
  topics: Set<TagKey>,
) -> Bool {
  claim subscriptions.row(key) is some(saved) and result == contents(saved).matches(topics)

  stored = subscriptions.get(key) else panic("the caller has just found it")
  Viewer { reader: private_rows.read_as(stored.owner) }.open(stored).matches(topics)
}

// A reader's filter, which a preview can try on a folded story but can't look inside.
pub check SealedFilter { filter: Filter }

pub fn sealed_filter(_: Volunteer, state: State, reader: Str) -> SealedFilter {
  SealedFilter { filter: Viewer { reader: private_rows.read_as(reader) }.filter(state) }
}

pub fn SealedFilter.admits(self, folding: Folding, topics: FoldedTopics) -> Bool {
  @filter.admits_folded(folding, topics)
}
