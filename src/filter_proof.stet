// Why a reader's filter is the same whatever other readers have saved.
part of access

pub spec fn have_same_rows<T: Copy + Owned + Equal, By: store.Indexes<ReaderKey, Private<T>>>(
  one: store.Table<ReaderKey, Private<T>, store.InMemory, By>,
  other: store.Table<ReaderKey, Private<T>, store.InMemory, By>,
  reader: Str,
) -> Bool {
  every id: Text { identical(one.row((reader, id)), other.row((reader, id))) }
}

pub proof fn filters_agree(one: State, other: State, viewer: Viewer) {
  require have_same_rows(one.subscriptions, other.subscriptions, viewer.id())
  require have_same_rows(one.exclusions, other.exclusions, viewer.id())
  claim if viewer.filter(one) returns first and viewer.filter(other) returns second {
    identical(first, second)
  }

  own_rows_agree(one.subscriptions, other.subscriptions, viewer)
  own_rows_agree(one.exclusions, other.exclusions, viewer)
}

proof fn own_rows_agree<T: Copy + Owned + Equal, By: store.Indexes<ReaderKey, Private<T>>>(
  one: store.Table<ReaderKey, Private<T>, store.InMemory, By>,
  other: store.Table<ReaderKey, Private<T>, store.InMemory, By>,
  viewer: Viewer,
) {
  require have_same_rows(one, other, viewer.id())
  claim if viewer.own(one) returns mine and viewer.own(other) returns again {
    identical(mine, again)
  }

  if rows_of(one, viewer.id()) returns first and rows_of(other, viewer.id()) returns second {
    same_members_sorted(first, second, (a, b) => a.0 < b.0)
  }
}
