type Id = (Text, Text)
data Row { keys: List<Text> }
data RowIndexes { key: store.Index<Text> }

RowIndexes is store.Indexes<Id, Row> {
  fn add_keys(edit self, _id: Id, row: Row) {
    for key in row.keys { @key.add(key) }
  }
}

// Some of these begin with others, which an order by joined parts would get wrong.
const words: List<Text> = ["", "a", "ab", "b"]
type Word = Int where 0 <= it < 4
type Count = Int where 1 <= it <= 4

test "batches of rows with tuples for ids have each row once, in order" (
  drawn: List<(Word, Word, List<Word>)>,
  wanted: List<Word>,
  count: Count,
) {
  var rows: store.Table<Id, Row, store.InMemory, RowIndexes> = store.Table()
  for (first, second, keys) in drawn {
    rows.put((words[first], words[second]), Row { keys: keys.map(at => words[at]) })
  }

  keys = wanted.map(at => words[at])
  var found = List<Id>()
  loop {
    batch = last_ids_with(rows, it => it.key, keys, found.last(), count)
    found.extend(batch)
    if batch.size < count { break }
  }

  matching = rows.all().to_list().filter(((_, row)) => row.keys.any(key => keys.has(key)))
  expect found == matching.map(((id, _)) => id).sorted().reversed()
}
