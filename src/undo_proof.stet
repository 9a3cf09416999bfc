// Why undoing a link restores the earlier matches.
part of links

// Whether every link that's active in `fewer` is active in `more` too.
pub spec fn is_active_within(fewer: Links, more: Links) -> Bool {
  every id: Text {
    if fewer.row(id)?.status == :active { more.row(id) == fewer.row(id) }
  }
}

// So applying a link never lifts an exclusion, and undoing one never makes a subscription match.
pub proof fn links_only_add_topics(fewer: Links, more: Links, story: Story) {
  require is_active_within(fewer, more)
  claim is_within(topics_of(fewer, story).followed, topics_of(more, story).followed)
  claim is_within(topics_of(fewer, story).excluded, topics_of(more, story).excluded)

  general = Way { sources: Set(), toward: :meant }
  search_grows(fewer, more, tags.keys(story.sources), tags.keys(story.sources), general, general)

  way = Way { sources: with_implied(fewer, tags.keys(story.sources)), toward: :meant }
  wider = Way { sources: with_implied(more, tags.keys(story.sources)), toward: :meant }
  search_grows(fewer, more, story.written_keys(), story.written_keys(), way, wider)

  meant = search(fewer, story.written_keys(), way).keys()
  more_meant = search(more, story.written_keys(), wider).keys()
  search_grows(
    fewer,
    more,
    meant,
    more_meant,
    Way { ..way, toward: :excluded },
    Way { ..wider, toward: :excluded },
  )
  search_grows(
    fewer,
    more,
    meant,
    more_meant,
    Way { ..way, toward: :followed },
    Way { ..wider, toward: :followed },
  )
}

proof fn search_grows(
  fewer: Links,
  more: Links,
  starts: [TagKey],
  more_starts: [TagKey],
  way: Way,
  wider: Way,
) {
  require is_active_within(fewer, more), every key in starts { more_starts.has(key) }
  require way.toward == wider.toward, is_within(way.sources, wider.sources)
  claim is_within(search(fewer, starts, way), search(more, more_starts, wider))

  // A search finds the smallest set that has all it reaches, and the wider one finds such a set.
  prove is_closed_group(fewer, search(more, more_starts, wider).keys(), starts, way)
}

// A link that's been undone leaves no trace, whatever else happened while it was active.
pub proof fn only_active_links_count(before: Links, after: Links, story: Story, topic: TagKey) {
  require is_active_within(before, after), is_active_within(after, before)
  claim topics_of(before, story).followed.has(topic) == topics_of(after, story).followed.has(topic)
  claim topics_of(before, story).excluded.has(topic) == topics_of(after, story).excluded.has(topic)

  // No topic is lost from before to after.
  links_only_add_topics(before, after, story)
  links_only_add_topics(after, before, story)  // And the other way round.
}
