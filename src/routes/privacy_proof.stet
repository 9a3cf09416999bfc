// Why a feed gives away nothing of other readers' subscriptions, exclusions or inboxes. A proof
// can't compare two reads of a table on disk, so for an inbox that's left to privacy.tests.
part of reading

// Whether two states have the same catalog, and the same subscriptions and exclusions of this
// reader's. All the rest may differ.
spec fn look_alike(one: State, other: State, reader: Str) -> Bool {
  identical(one.stories, other.stories)
    and identical(one.chapters, other.chapters)
    and identical(one.links, other.links)
    and access.have_same_rows(one.subscriptions, other.subscriptions, reader)
    and access.have_same_rows(one.exclusions, other.exclusions, reader)
}

// That goes for a page's length, order and cursor too.
pub proof fn feed_ignores_other_readers(
  one: State,
  other: State,
  viewer: Viewer,
  wanted: PageQuery,
) {
  require look_alike(one, other, viewer.id())
  claim if feed_page(one, viewer, wanted) returns first
      and feed_page(other, viewer, wanted) returns second {
    identical(first, second)
  }

  access.filters_agree(one, other, viewer)
}
