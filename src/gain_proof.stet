// Why `spreads_of` never finds too little. A search with the new link finds no more than it did
// without, and the wake of each end of the link whose other end it had found.
part of spread

spec fn is_meaning_in(link: Link, source: Str) -> Bool {
  link.status == :active and link.relation is :meaning(tag) and tag.key == source
}

// Whether `keys` has both ends of every meaning in these sources.
spec fn has_meanings_in(links: Links, sources: Set<TagKey>, keys: [TagKey]) -> Bool {
  every id: Text {
    if links.row(id) is some(link)
        and link.status == :active
        and link.relation is :meaning(source)
        and sources.has(source.key) {
      keys.has(link.tag.key) and keys.has(link.target.key)
    }
  }
}

// Whether all that's active in `more` is either `added` or active in `fewer`.
pub spec fn adds_only(fewer: Links, more: Links, added: Link) -> Bool {
  every id: Text {
    if more.row(id) is some(link) and link.status == :active {
      fewer.row(id) == some(link)
        or (link.tag == added.tag
          and link.relation == added.relation
          and link.target == added.target)
    }
  }
}

// Whatever topic a story gains by a link, one of that link's spreads has both the topic and a tag
// that's written on the story.
pub proof fn spreads_miss_no_gain(
  fewer: Links,
  more: Links,
  link: Link,
  story: Story,
  last: Heading,
  topic: TagKey,
) {
  require adds_only(fewer, more, link), last is not :meaning
  claim if spreads_of(fewer, link) returns spreads
      and topics_of(more, story).toward(last).has(topic)
      and not topics_of(fewer, story).toward(last).has(topic) {
    any spread in spreads {
      spread.topics.has(topic) and story.has_any_of(spread.written)
    }
  }

  spread_along_misses_no_gain(fewer, story, last, link.tag.key, link.target.key, topic)
  spread_along_misses_no_gain(fewer, story, last, link.target.key, link.tag.key, topic)
  if wake_of(fewer, link.target.key) returns ahead {
    if link.relation is :broader {
      gain_is_in_a_wake(fewer, more, link, story, last, ahead, ahead)
    } else if wake_of(fewer, link.tag.key) returns behind {
      gain_is_in_a_wake(fewer, more, link, story, last, ahead, behind)
    }
  }
}

proof fn spread_along_misses_no_gain(
  links: Links,
  story: Story,
  last: Heading,
  from: TagKey,
  to: TagKey,
  topic: TagKey,
) {
  require last is not :meaning
  claim if spread_along(links, from, to) returns spread and topics_of(links, story) returns topics {
    if topics.toward(last).has(from)
        and not topics.toward(last).has(topic)
        and wake_of(links, to).topics.has(topic) {
      spread.topics.has(topic) and story.has_any_of(spread.written)
    }
  }

  has_what_comes_with(links, story, last, from)
  followed_topics_exclude_too(links, story)
}

proof fn has_what_comes_with(links: Links, story: Story, last: Heading, key: TagKey) {
  require last is not :meaning
  claim if topics_of(links, story) returns topics
      and comes_with(links, key) returns others
      and topics.toward(last).has(key) {
    is_within(others, topics.toward(last))
  }

  (merged, general) =
    (Way { sources: Set(), toward: :bare_name }, Way { sources: Set(), toward: :meaning })
  if search(links, tags.keys(story.sources), general) returns sources
      and search(links, story.written_keys(), Way { sources, toward: :meaning }) returns meant
      and search(links, meant.keys(), Way { sources, toward: last }) returns topics
      and topics.has(key)
      and spellings_of(links, key) returns spellings
      and reach(links, [key], :bare_name, :backward) returns earlier {
    search_stays_in(links, [key], merged, topics)
    if last is :name {
      search_stays_in(links, [key], general, topics)
    } else if spellings.has_all(earlier) {
      // Nothing but its spellings leads back to this tag, so the story had it before that step.
      search_comes_from(links, meant.keys(), Way { sources, toward: last }, earlier)
      spellings_go_together(links, key, meant)
      prove meant.has(key)
      search_stays_in(links, [key], general, meant)
    }
  }
}

spec fn is_wake(links: Links, wake: Wake, key: TagKey) -> Bool {
  wake.sources.has(key)
    and has_all_reached(links, wake.sources, [], Way { sources: Set(), toward: :meaning })
    and wake.meant.has(key)
    and has_meanings_in(links, wake.sources, wake.meant.keys())
    and is_closed(links, wake.meant, :meaning, :forward)
    and is_within(wake.meant, wake.topics)
    and is_closed(links, wake.topics, :name, :forward)
}

// Whether a tag was found without the link, or lies past an end of it whose other end was.
spec fn is_found_or_past(
  key: Str,
  found: Set<TagKey>,
  link: Link,
  ahead: Set<TagKey>,
  behind: Set<TagKey>,
) -> Bool {
  found.has(key)
    or (found.has(link.tag.key) and ahead.has(key))
    or (link.relation is not :broader and found.has(link.target.key) and behind.has(key))
}

proof fn gain_is_in_a_wake(
  fewer: Links,
  more: Links,
  link: Link,
  story: Story,
  last: Heading,
  ahead: Wake,
  behind: Wake,
) {
  require last is not :meaning, adds_only(fewer, more, link), is_wake(fewer, ahead, link.target.key)
  require is_wake(
    fewer,
    behind,
    if link.relation is :broader { link.target.key } else { link.tag.key },
  )
  claim if topics_of(fewer, story) returns before and topics_of(more, story) returns after {
    every key: Text {
      if after.toward(last).has(key) {
        is_found_or_past(key, before.toward(last), link, ahead.topics, behind.topics)
      }
    }
  }

  general = Way { sources: Set(), toward: :meaning }
  (named, written) = (tags.keys(story.sources), story.written_keys())
  if search(fewer, named, general) returns sources
      and search(more, named, general) returns more_sources
      and search(fewer, written, Way { sources, toward: :meaning }) returns meant
      and search(more, written, Way { sources: more_sources, toward: :meaning }) returns more_meant
      and search(fewer, meant.keys(), Way { sources, toward: last }) returns topics {
    search_gains(fewer, more, link, sources, named, general, general, ahead.sources, behind.sources)

    search_stays_in(fewer, named, general, meant)
    way = Way { sources, toward: :meaning }
    wider = Way { sources: more_sources, toward: :meaning }
    meanings_are_past(fewer, link, way, wider, meant, ahead, behind, ahead.meant, behind.meant)
    search_gains(fewer, more, link, meant, written, way, wider, ahead.meant, behind.meant)

    back = Way { sources, toward: last }
    wider_back = Way { sources: more_sources, toward: last }
    meanings_are_past(
      fewer, link, back, wider_back, topics, ahead, behind, ahead.topics, behind.topics,
    )
    prove every key in more_meant.keys() {
      is_found_or_past(key, topics, link, ahead.topics, behind.topics)
    } by {
      prove is_found_or_past(key, meant, link, ahead.meant, behind.meant)
    }

    search_gains(
      fewer,
      more,
      link,
      topics,
      more_meant.keys(),
      back,
      wider_back,
      ahead.topics,
      behind.topics,
    )
  }
}

// Whether both ends of each meaning that only the wider way follows are found or past the link.
spec fn covers_new_meanings(
  links: Links,
  link: Link,
  way: Way,
  wider: Way,
  found: Set<TagKey>,
  ahead: Set<TagKey>,
  behind: Set<TagKey>,
) -> Bool {
  every id: Text {
    if links.row(id) is some(other)
        and other.status == :active
        and other.relation is :meaning(source)
        and wider.sources.has(source.key)
        and not way.sources.has(source.key) {
      is_found_or_past(other.tag.key, found, link, ahead, behind)
        and is_found_or_past(other.target.key, found, link, ahead, behind)
    }
  }
}

proof fn meanings_are_past(
  links: Links,
  link: Link,
  way: Way,
  wider: Way,
  found: Set<TagKey>,
  ahead: Wake,
  behind: Wake,
  ahead_keys: Set<TagKey>,
  behind_keys: Set<TagKey>,
) {
  require has_meanings_in(links, ahead.sources, ahead.meant.keys())
  require has_meanings_in(links, behind.sources, behind.meant.keys())
  require is_within(way.sources, found)
  require is_within(ahead.meant, ahead_keys), is_within(behind.meant, behind_keys)
  require every key: Text {
    if wider.sources.has(key) {
      is_found_or_past(key, way.sources, link, ahead.sources, behind.sources)
    }
  }

  claim covers_new_meanings(links, link, way, wider, found, ahead_keys, behind_keys)
}

// `found` is what one search found without the link, and this bounds what it finds with it.
proof fn search_gains(
  fewer: Links,
  more: Links,
  link: Link,
  found: Set<TagKey>,
  starts: [TagKey],
  way: Way,
  wider: Way,
  ahead: Set<TagKey>,
  behind: Set<TagKey>,
) {
  require adds_only(fewer, more, link), way.toward == wider.toward
  require has_all_reached(fewer, found, [], way)
  require ahead.has(link.target.key), has_all_reached(fewer, ahead, [], wider)
  require link.relation is :broader
    or (behind.has(link.tag.key) and has_all_reached(fewer, behind, [], wider))
  require every key in starts { is_found_or_past(key, found, link, ahead, behind) }
  require covers_new_meanings(fewer, link, way, wider, found, ahead, behind)
  claim if search(more, starts, wider) returns more_found {
    every key: Text {
      if more_found.has(key) { is_found_or_past(key, found, link, ahead, behind) }
    }
  }

  if search(more, starts, wider) returns more_found {
    group = more_found.keys().filter(key => is_found_or_past(key, found, link, ahead, behind))
    prove every key: Text {
      group.has(key) == (more_found.has(key) and is_found_or_past(key, found, link, ahead, behind))
    }

    prove every key: Text {
      every id: Text {
        if more.row(id) is some(other)
            and other.leads_from(key, wider)
            and is_found_or_past(key, found, link, ahead, behind) {
          is_found_or_past(other.other_end(key), found, link, ahead, behind)
        }
      }
    }

    prove is_closed_group(more, group, starts, wider)
    prove is_among(more_found, group)
  }
}
