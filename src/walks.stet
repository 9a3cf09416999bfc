// Walking the rows that have any of several index keys.
import server/store

// Returns the ids of the last `count` rows before `before` that have one of `keys` in the index
// `by`, from last to first.
pub fn last_ids_with<K: store.SavedKey + Ordered, V: Copy + Owned, By: store.Indexes<K, V>>(
  rows: store.Table<K, V, store.InMemory, By>,
  by: pure fn(By) -> store.Index<Text>,
  keys: [Text],
  before: K?,
  count: Size,
) -> List<K> {
  var ids =
    keys.flat_map(key => rows.all_with_key(by, key).before(before).reversed().limit(count).keys())
  ids.sort()
  ids.dedup()
  ids.last_items(count).reversed()
}
