// Long lists are sent a page at a time. A client passes one page's `next` as the next one's `from`.
import json { Json }
import server/http
import server/store
import ../tags { Wording }

pub type PageSize = Int where 1 <= it <= 200
pub data PageQuery is http.Query { from: Text = "", limit: PageSize = 50 }

// For a list that can be narrowed to the rows that name one tag.
pub data TagPageQuery is http.Query { tag: Wording?, from: Text = "", limit: PageSize = 50 }

// Some clients escape what they put in a URL and some don't, so that mustn't make a difference.
pub type Cursor = Text where it.percent_encode() == it

pub data Page<Item> { items: List<Item>, next: Cursor? }
pub Page<Item: Json> is Json { writes_null = true }

pub fn reply<Item: Owned>(take page: store.Page<Item>) -> Page<Item> {
  Page { items: take page.items, next: take page.next }
}

const scan_batch = 250

// Returns a page of a list that leaves out some rows, newest first. `older_ids` gives up to so many
// ids, from before the one that it's passed. To limit a request's work, a page ends once `max_rows`
// have been looked at, so it may be short or empty and still have a `next`.
pub inline fn scan<Item: Owned>(
  wanted: PageQuery,
  older_ids: fn(Text?, Size) -> List<Text>,
  to_item: fn(Str) -> Item?,
  max_rows: Int = 1_000,
) -> Page<Item> {
  require max_rows >= 1

  var items = List<Item>(), rows = 0
  var last: Text? = if wanted.from.is_empty() { none } else { wanted.from }
  loop {
    ids = older_ids(last, scan_batch)
    if ids.is_empty() { return Page { items, next: none } }

    for id in ids {
      if items.size == wanted.limit or rows == max_rows { return Page { items, next: last } }

      if to_item(id) is some(item) { items.push(item) }
      rows += 1
      last = id
    }
  }
}
