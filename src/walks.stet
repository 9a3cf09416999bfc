// Walking the rows that have any of several index keys.
import server/store

// Returns the ids of the last `count` rows before `before` that have one of `keys` in the index
// `by`, from last to first.
pub fn last_ids_with<K: store.SavedKey + Ordered, V: Copy + Owned, By: store.Indexes<K, V>>(
  rows: store.Table<K, V, store.InMemory, By>,
  by: pure fn(By) -> store.Index<Text>,
  keys: [Text],
  before: K?,
  count: Size,
) -> List<K> {
  claim every key in keys {
    every id: K {
      if rows.rows_with(by, key).has(id) and is_known_before(id, before) {
        has_or_leaves(result, count, id)
      }
    }
  }

  merge(keys.map(key => last_ids_of(rows, by, key, before, count)), count)
}

// The same for one key.
pub fn last_ids_of<K: store.SavedKey + Ordered, V: Copy + Owned, By: store.Indexes<K, V>>(
  rows: store.Table<K, V, store.InMemory, By>,
  by: pure fn(By) -> store.Index<Text>,
  key: Str,
  before: K?,
  count: Size,
) -> List<K> {
  claim if before is none or not store.has_parts<K>() { result.all_distinct(id => id) }
  claim every id: K {
    if rows.rows_with(by, key).has(id) and is_known_before(id, before) {
      has_or_leaves(result, count, id)
    }
  }

  end = before else return rows.all_with_key(by, key).reversed().limit(count).keys()
  rows.all_with_key(by, key).before(end).reversed().limit(count).keys()
}

// Returns the last `count` ids of several such batches.
pub fn merge<K: store.SavedKey + Ordered>(batches: [List<K>], count: Size) -> List<K> {
  claim every batch in batches {
    every id: K {
      if batch.all_distinct(it => it) and has_or_leaves(batch, count, id) {
        has_or_leaves(result, count, id)
      }
    }
  }

  var ids = batches.flat_map(batch => batch)
  ids.sort()
  ids.dedup()
  prove every j in 0..ids.size {
    every i in 0..j { ids[i] < ids[j] }
  }

  prove every batch in batches {
    every id in batch { ids.has(id) }
  }

  prove every batch in batches {
    every id: K {
      if batch.all_distinct(it => it) and has_or_leaves(batch, count, id) {
        has_or_leaves(ids.last_items(count).reversed(), count, id)
      }
    }
  } by {
    merging_skips_none(batch, ids, count, id)
  }

  ids.last_items(count).reversed()
}

proof fn merging_skips_none<K: Exact + Ordered>(batch: [K], merged: [K], count: Int, id: K) {
  require count >= 0, batch.all_distinct(it => it), has_or_leaves(batch, count, id)
  require every taken in batch { merged.has(taken) }
  require every j in 0..merged.size {
    every i in 0..j { merged[i] < merged[j] }
  }

  claim has_or_leaves(merged[max(merged.size - count, 0)..].reversed(), count, id)

  if not batch.has(id) {
    pigeonhole(batch, it => it, merged)
    first = merged.size - count
    if count > 0 and not (id < merged[first]) { pigeonhole(batch, it => it, merged[first + 1..]) }
  }
}

// Whether a batch has this id, or is full and leaves it to a later one.
pub spec fn has_or_leaves<K: Exact + Ordered>(batch: [K], count: Int, id: K) -> Bool {
  batch.has(id) or (batch.size == count and every taken in batch { id < taken })
}

pub spec fn is_before<K: Exact + Ordered>(id: K, end: K?) -> Bool {
  if end is some(last) { id < last } else { true }
}

// The store doesn't tell a proof what `before` keeps of an index whose rows have tuples for ids. So
// for those the claims cover only the first batch, and walks.tests checks the others.
spec fn is_known_before<K: store.SavedKey + Ordered>(id: K, end: K?) -> Bool {
  is_before(id, end) and (end is none or not store.has_parts<K>())
}
