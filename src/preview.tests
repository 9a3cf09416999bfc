// Returns the readers on each page. Every batch takes one unit of work for each of its readers.
fn pages(readers: [Text], affected: [Text], limit: Size, max_work: Int) -> List<List<Text>> {
  var found = List<List<Text>>(), after = ""
  loop {
    var work = 0
    page = page_of(readers.filter(reader => reader > after), limit, batch => {
      expect work < max_work
      work += batch.size
      changed = batch.filter(reader => affected.has(reader))
      Comparison { changes: changed.map(reader => FeedChange { reader }), work: batch.size }
    }, max_work)

    found.push(page.items.map(change => change.reader))
    next = page.next else return found
    expect next > after
    after = next
  }
}

const six_readers: List<Text> = ["a", "b", "c", "d", "e", "f"]

test "however a preview's pages are cut short, they have each affected reader once" {
  (limit, max_work) = (each(1..=7), each(1..=7))
  for choice in 0..1 << six_readers.size {
    affected = six_readers.filter(reader => ((choice >> (reader[0] - 'a')) & 1) == 1)
    found = pages(six_readers, affected, limit, max_work)
    expect found.flat_map(page => page) == affected
    expect found.all(page => page.size <= limit)
  }
}

test "a page that has done its work ends, even if it's empty" {
  expect pages(six_readers, ["c", "f"], limit: 2, max_work: 2) == [[], ["c"], ["f"]]
  expect pages(six_readers, ["c", "f"], limit: 2, max_work: 5) == [["c", "f"]]
  expect pages([], [], limit: 2, max_work: 1) == [[]]
}
