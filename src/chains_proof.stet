// What it means for links to lead from one tag to another, said without the code that follows them.
part of links

// Whether each tag after the first is a synonym or a category of the one before it.
pub spec fn is_chain(links: Links, chain: [TagKey]) -> Bool {
  every at in 1..chain.size { implies(links, chain[at - 1], chain[at]) }
}

spec fn implies(links: Links, from: Str, to: Str) -> Bool {
  any id: Text {
    links.row(id) is some(link) and link.status == :active and match link.relation {
      :synonym => (link.tag.key == from and link.target.key == to)
        or (link.tag.key == to and link.target.key == from)
      :broader => link.tag.key == from and link.target.key == to
      :meaning(_) => false
    }
  }
}

spec fn are_merged(links: Links, one: Str, other: Str) -> Bool {
  any id: Text {
    links.row(id) is some(link)
      and link.status == :active
      and link.relation is :synonym
      and ((link.tag.key == one and link.target.key == other)
        or (link.tag.key == other and link.target.key == one))
  }
}

// Whether the story names this source, or one of its spellings or parts.
spec fn is_from(links: Links, story: Story, source: Str) -> Bool {
  any chain: List<TagKey> {
    not chain.is_empty()
      and is_chain(links, chain)
      and story.sources.any(it => it.key == chain[0])
      and chain[chain.size - 1] == source
  }
}

// Whether `name` means `target` in one of the story's sources.
spec fn means(links: Links, story: Story, name: Str, target: Str) -> Bool {
  any id: Text {
    links.row(id) is some(link)
      and link.status == :active
      and link.relation is :meaning(source)
      and link.tag.key == name
      and link.target.key == target
      and is_from(links, story, source.key)
  }
}

// Whether the chain leads from something that the story's writer wrote, through synonyms,
// categories and meanings. Those go from a name to its meaning as far as `turn`, and then back.
pub spec fn is_chain_from(links: Links, story: Story, chain: [TagKey], turn: Int) -> Bool {
  0 <= turn < chain.size
    and (story.tags.any(it => it.key == chain[0]) or story.sources.any(it => it.key == chain[0]))
    and every at in 1..chain.size {
      implies(links, chain[at - 1], chain[at])
        or (at <= turn and means(links, story, chain[at - 1], chain[at]))
        or (at > turn and means(links, story, chain[at], chain[at - 1]))
    }
}

// Whether the chain goes to no category once it has turned back.
spec fn ends_in_names(links: Links, story: Story, chain: [TagKey], turn: Int) -> Bool {
  turn >= 0 and every at in turn + 1..chain.size {
    are_merged(links, chain[at - 1], chain[at]) or means(links, story, chain[at], chain[at - 1])
  }
}

// A story is excluded under the end of any such chain, and followed under it if it ends in names.
pub proof fn chain_ends_in_a_topic(
  links: Links,
  story: Story,
  chain: [TagKey],
  turn: Int,
  last: Heading,
) {
  require is_chain_from(links, story, chain, turn)
  require last is :excluded or (last is :followed and ends_in_names(links, story, chain, turn))
  claim topics_of(links, story).toward(last).has(chain[chain.size - 1])

  sources = with_implied(links, tags.keys(story.sources))
  prove every source: Text {
    if is_from(links, story, source) { sources.has(source) }
  } by {
    has_every_source(links, story, sources, source)
  }

  meant = search(links, story.written_keys(), Way { sources, toward: :meant })
  topics = search(links, meant.keys(), Way { sources, toward: last })
  prove meant.has(chain[0])
  prove every at in 1..=turn {
    if meant.has(chain[at - 1]) { meant.has(chain[at]) }
  }

  stays_in(meant, chain, 0, turn)
  prove every at in turn + 1..chain.size {
    if topics.has(chain[at - 1]) { topics.has(chain[at]) }
  }

  stays_in(topics, chain, turn, chain.size - 1)
}

// Excluding a tag hides every story that excluding any of its synonyms or narrower tags would.
pub proof fn wider_exclusion_hides_as_much(links: Links, story: Story, chain: [TagKey]) {
  require not chain.is_empty(), is_chain(links, chain)
  claim if topics_of(links, story).excluded.has(chain[0]) {
    topics_of(links, story).excluded.has(chain[chain.size - 1])
  }

  if topics_of(links, story) returns topics and topics.excluded.has(chain[0]) {
    stays_in(topics.excluded, chain, 0, chain.size - 1)
  }
}

proof fn has_every_source(links: Links, story: Story, sources: Set<TagKey>, source: Str) {
  require has_synonyms_and_categories(links, sources)
  require every written in story.sources { sources.has(written.key) }
  require is_from(links, story, source)
  claim sources.has(source)
}

proof fn stays_in(keys: Set<TagKey>, chain: [TagKey], first: Int, last: Int) {
  require 0 <= first <= last < chain.size, keys.has(chain[first])
  require every at in first + 1..=last {
    if keys.has(chain[at - 1]) { keys.has(chain[at]) }
  }

  claim keys.has(chain[last])
  decreases last - first

  if first < last { stays_in(keys, chain, first, last - 1) }
}

// A set that has the synonyms of its tags has all of a tag's spellings, or none of them.
pub proof fn spellings_go_together(links: Links, key: TagKey, keys: Set<TagKey>) {
  require has_synonyms(links, keys)
  claim if spellings_of(links, key) returns spellings {
    every other: Text {
      if spellings.has(other) { keys.has(other) == keys.has(key) }
    }
  }

  if spellings_of(links, key) returns spellings {
    alike = spellings.keys().filter(other => keys.has(other) == keys.has(key))
    prove every other: Text {
      alike.has(other) == (spellings.has(other) and keys.has(other) == keys.has(key))
    }

    // No merger leads out of those, so they're all of its spellings.
    prove is_closed_group(links, alike, [key], Way { sources: Set(), toward: :followed })
  }
}

// A search stays inside any set that has its starts, and that its way doesn't lead out of.
pub proof fn search_stays_in(links: Links, starts: [TagKey], way: Way, keys: Set<TagKey>) {
  require has_all_reached(links, keys, starts, way)
  claim if search(links, starts, way) returns found { is_within(found, keys) }

  prove is_closed_group(links, keys.keys(), starts, way)
}

// So a reader who follows and excludes the same tag is never shown a story for it.
pub proof fn followed_topics_exclude_too(links: Links, story: Story) {
  claim is_within(topics_of(links, story).followed, topics_of(links, story).excluded)

  sources = with_implied(links, tags.keys(story.sources))
  meant = search(links, story.written_keys(), Way { sources, toward: :meant }).keys()
  excluded = search(links, meant, Way { sources, toward: :excluded })
  search_stays_in(links, meant, Way { sources, toward: :followed }, excluded)
}
