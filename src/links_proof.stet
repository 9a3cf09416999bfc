// The terms that the claims about links, topics and searches are written in.
part of links

pub spec fn only_switches(links: Links, switches: Switches) -> Bool {
  every id: Text {
    if switches.get(id) is some(link) { links.row(id) is some(was) and link == was.switched() }
  }
}

// The topics that the last step in `topics_of` finds with this heading.
pub spec fn Topics.toward(self, last: Heading) -> Set<TagKey> {
  if last is :followed { @followed } else { @excluded }
}

// Whether the keys have what each of the story's tags means in each of its sources.
spec fn has_written_meanings(links: Links, story: Story, keys: Set<TagKey>) -> Bool {
  every id: Text {
    if links.row(id) is some(link)
        and link.status == :active
        and link.relation is :meaning(source)
        and story.sources.any(it => it.key == source.key)
        and story.tags.any(it => it.key == link.tag.key) {
      keys.has(link.target.key)
    }
  }
}

proof fn meant_has_all_written(
  links: Links,
  story: Story,
  sources: Set<TagKey>,
  meant: Set<TagKey>,
) {
  require every key in tags.keys(story.sources) { sources.has(key) }
  require has_all_reached(links, meant, story.written_keys(), Way { sources, toward: :meant })
  claim every tag in story.tags { meant.has(tag.key) }
  claim every source in story.sources { meant.has(source.key) }
  claim has_written_meanings(links, story, meant)
}

pub spec fn has_synonyms(links: Links, keys: Set<TagKey>) -> Bool {
  every id: Text {
    if links.row(id) is some(link) and link.status == :active and link.relation is :synonym {
      keys.has(link.tag.key) == keys.has(link.target.key)
    }
  }
}

pub spec fn has_synonyms_and_categories(links: Links, keys: Set<TagKey>) -> Bool {
  every id: Text {
    if links.row(id) is some(link) and link.status == :active {
      match link.relation {
        :synonym => keys.has(link.tag.key) == keys.has(link.target.key)
        :broader => not keys.has(link.tag.key) or keys.has(link.target.key)
        :meaning(_) => true
      }
    }
  }
}

spec fn has_next_keys(links: Links, keys: Set<TagKey>, key: Str, way: Way) -> Bool {
  every id: Text {
    if links.row(id) is some(link) and link.leads_from(key, way) { keys.has(link.other_end(key)) }
  }
}

pub spec fn has_all_reached(links: Links, keys: Set<TagKey>, starts: [TagKey], way: Way) -> Bool {
  (every key in starts { keys.has(key) }) and every key: Text {
    if keys.has(key) { has_next_keys(links, keys, key, way) }
  }
}

// Whether a group of tags has the starts, and no link leads out of it.
pub spec fn is_closed_group(links: Links, group: [TagKey], starts: [TagKey], way: Way) -> Bool {
  (every key in starts { group.has(key) }) and every key in group {
    every id: Text {
      if links.row(id) is some(link) and link.leads_from(key, way) {
        group.has(link.other_end(key))
      }
    }
  }
}

pub spec fn is_among(keys: Set<TagKey>, group: [TagKey]) -> Bool {
  every key: Text {
    if keys.has(key) { group.has(key) }
  }
}

pub spec fn is_within(some_keys: Set<TagKey>, all_keys: Set<TagKey>) -> Bool {
  every key: Text {
    if some_keys.has(key) { all_keys.has(key) }
  }
}

// Whether the keys are inside every group that has the starts, and that no link leads out of.
pub spec fn has_only_reached(links: Links, keys: Set<TagKey>, starts: [TagKey], way: Way) -> Bool {
  every group: List<TagKey> {
    if is_closed_group(links, group, starts, way) { is_among(keys, group) }
  }
}

// Whether all that's found has had its links followed, apart from the tags that are waiting.
spec fn is_searched_but_for(links: Links, found: Set<TagKey>, waiting: [TagKey], way: Way) -> Bool {
  (every key in waiting { found.has(key) }) and every key: Text {
    if found.has(key) { waiting.has(key) or has_next_keys(links, found, key, way) }
  }
}

// Whether these are just the tags that one link leads to from this one.
spec fn are_next_keys(links: Links, keys: [TagKey], key: Str, way: Way) -> Bool {
  (every id: Text {
    if links.row(id) is some(link) and link.leads_from(key, way) { keys.has(link.other_end(key)) }
  })
    and every next in keys {
      any id: Text {
        links.row(id) is some(link) and link.leads_from(key, way) and link.other_end(key) == next
      }
    }
}
