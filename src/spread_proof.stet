// Why `may_lead_to` never finds too little.
part of spread

// Whether the link is active, and in some source leads away from this tag, or else to it.
spec fn is_step(link: Link, key: Str, toward: Heading, direction: Direction) -> Bool {
  link.status == :active and (key == link.tag.key or key == link.target.key) and match direction {
    :forward => link.points_from(key, toward)
    :backward => link.points_from(link.other_end(key), toward)
  }
}

spec fn has_neighbors(
  links: Links,
  keys: Set<TagKey>,
  key: Str,
  toward: Heading,
  direction: Direction,
) -> Bool {
  every id: Text {
    if links.row(id) is some(link) and is_step(link, key, toward, direction) {
      keys.has(link.other_end(key))
    }
  }
}

spec fn is_closed(links: Links, keys: Set<TagKey>, toward: Heading, direction: Direction) -> Bool {
  every key: Text {
    if keys.has(key) { has_neighbors(links, keys, key, toward, direction) }
  }
}

proof fn may_lead_to_misses_no_story(links: Links, story: Story, topics: [TagKey], last: Heading) {
  require last is not :meant
  claim if (any topic in topics { topics_of(links, story).toward(last).has(topic) })
      and reach(links, topics, last, :backward) returns meant
      and reach(links, meant.keys(), :meant, :backward) returns found {
    story.has_any_of(found.keys())
  }

  if with_implied(links, tags.keys(story.sources)) returns sources
      and search(links, story.written_keys(), Way { sources, toward: :meant }) returns meant
      and reach(links, topics, last, :backward) returns names
      and reach(links, names.keys(), :meant, :backward) returns written {
    search_comes_from(links, meant.keys(), Way { sources, toward: last }, names)
    search_comes_from(links, story.written_keys(), Way { sources, toward: :meant }, written)
  }
}

// A search that starts outside such a set never gets into it.
proof fn search_comes_from(links: Links, starts: [TagKey], way: Way, earlier: Set<TagKey>) {
  require is_closed(links, earlier, way.toward, :backward)
  claim every key: Text {
    if search(links, starts, way).has(key) and earlier.has(key) {
      any start in starts { earlier.has(start) }
    }
  }

  if search(links, starts, way) returns found and every start in starts { not earlier.has(start) } {
    outside = found.keys().filter(key => not earlier.has(key))
    prove every key: Text {
      outside.has(key) == (found.has(key) and not earlier.has(key))
    }

    prove is_closed_group(links, outside, starts, way)
  }
}
