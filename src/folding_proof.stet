// Why a folding finds just the topics that `links.topics_of` does. Each of its searches has all
// that links lead to from it, and stays inside any other such set, and so does the plain search.
part of folding

// Whether these are all the spellings of one tag, and all the other links that lead away from them.
spec fn is_idea(links: Links, idea: Idea) -> Bool {
  opaque

  has_synonyms(links, idea.spellings)
    and go_together(links, idea.spellings)
    and has_every_exit(links, idea)
    and has_only_exits(links, idea)
}

// Whether any set that has the synonyms of its tags has all of these, or none.
spec fn go_together(links: Links, spellings: Set<TagKey>) -> Bool {
  every keys: Set<TagKey> {
    every key: Text {
      if has_synonyms(links, keys) and spellings.has(key) and keys.has(key) {
        is_within(spellings, keys)
      }
    }
  }
}

spec fn has_every_exit(links: Links, idea: Idea) -> Bool {
  every key: Text {
    every id: Text {
      if idea.spellings.has(key) and links.row(id) is some(link) and is_crossing(link, key) {
        idea.exits.has(Exit(link, key))
      }
    }
  }
}

spec fn has_only_exits(links: Links, idea: Idea) -> Bool {
  every exit in idea.exits {
    any key: Text { idea.spellings.has(key) and is_exit_from(links, key, exit) }
  }
}

spec fn is_exit_from(links: Links, key: Text, exit: Exit) -> Bool {
  any id: Text {
    links.row(id) is some(link) and is_crossing(link, key) and exit == Exit(link, key)
  }
}

spec fn is_crossing(link: Link, key: Str) -> Bool {
  link.status == :active and match link.relation {
    :synonym => false
    :broader => key == link.tag.key
    :meaning(_) => key == link.tag.key or key == link.target.key
  }
}

// Whether it has only added ideas since then.
spec fn Folding.extends(self, earlier: Folding) -> Bool {
  identical(@links, earlier.links)
    and earlier.ideas.size <= @ideas.size
    and (every at in 0..earlier.ideas.size { identical(@ideas[at], earlier.ideas[at]) })
    and every key: Text {
      @positions.get(key) == earlier.positions.get(key)
        or (earlier.positions.get(key) is none
          and @positions.get(key) is some(at)
          and at >= earlier.ideas.size)
    }
}

spec fn Folding.knows(self, ideas: Ideas) -> Bool {
  every at: Size {
    if ideas.has(at) { at < @ideas.size }
  }
}

spec fn Folding.is_inside(self, ideas: Ideas, keys: Set<TagKey>) -> Bool {
  every key: Text {
    if @has(ideas, key) { keys.has(key) }
  }
}

// Whether a search with these sources takes the links that a plain one takes on this way.
spec fn Folding.is_way(self, sources: Ideas, toward: Heading, way: Way) -> Bool {
  way.toward == toward and @stands_for(sources, way.sources)
}

// Whether every link from one idea leads to one of `found`.
spec fn Folding.has_next(self, at: Size, found: Ideas, way: Way) -> Bool {
  every key: Text {
    every id: Text {
      if @positions.get(key) == at and @links.row(id) is some(link) and link.leads_from(key, way) {
        @has(found, link.other_end(key))
      }
    }
  }
}

// Whether `found` is the least set that has `starts`, and that this way doesn't lead out of.
spec fn Folding.is_search(self, found: Ideas, starts: Ideas, way: Way) -> Bool {
  opaque

  @knows(found)
    and (every at: Size {
      if starts.has(at) { found.has(at) }
    })
    and (every at: Size {
      if found.has(at) { @has_next(at, found, way) }
    })
    and every keys: Set<TagKey> {
      if has_all_reached(@links, keys, [], way) and @is_inside(starts, keys) {
        @is_inside(found, keys)
      }
    }
}

spec fn Folding.has_searched(
  self,
  found: Ideas,
  starts: Ideas,
  sources: Ideas,
  toward: Heading,
) -> Bool {
  opaque

  every way: Way {
    if @is_way(sources, toward, way) { @is_search(found, starts, way) }
  }
}

proof fn search_lasts(
  earlier: Folding,
  later: Folding,
  found: Ideas,
  starts: Ideas,
  sources: Ideas,
  toward: Heading,
) {
  require later.extends(earlier), earlier.knows(starts), earlier.knows(sources)
  require earlier.has_searched(found, starts, sources, toward)
  claim later.has_searched(found, starts, sources, toward)

  prove every way: Way {
    if earlier.is_search(found, starts, way) { later.is_search(found, starts, way) }
  }
}

proof fn topics_agree(
  folding: Folding,
  story: Story,
  named: Ideas,
  written: Ideas,
  sources: Ideas,
  meant: Ideas,
  followed: Ideas,
  excluded: Ideas,
) {
  require folding.are_ideas_of(named, tags.keys(story.sources))
  require folding.are_ideas_of(written, story.written_keys())
  require folding.has_searched(sources, named, Set(), :meant)
  require folding.has_searched(meant, written, sources, :meant)
  require folding.has_searched(followed, meant, sources, :followed)
  require folding.has_searched(excluded, meant, sources, :excluded)
  claim if topics_of(folding.links, story) returns plain {
    folding.stands_for(followed, plain.followed) and folding.stands_for(excluded, plain.excluded)
  }

  general = Way { sources: Set(), toward: :meant }
  searches_agree(folding, sources, named, Set(), tags.keys(story.sources), general)
  if search(folding.links, tags.keys(story.sources), general) returns plain_sources {
    way = Way { sources: plain_sources, toward: :meant }
    searches_agree(folding, meant, written, sources, story.written_keys(), way)
    if search(folding.links, story.written_keys(), way) returns plain {
      prove folding.are_ideas_of(meant, plain.keys())
      searches_agree(folding, followed, meant, sources, plain.keys(), Way {
        ..way,
        toward: :followed,
      })

      searches_agree(folding, excluded, meant, sources, plain.keys(), Way {
        ..way,
        toward: :excluded,
      })
    }
  }
}

proof fn searches_agree(
  folding: Folding,
  found: Ideas,
  starts: Ideas,
  sources: Ideas,
  keys: [TagKey],
  way: Way,
) {
  require folding.has_searched(found, starts, sources, way.toward)
  require folding.stands_for(sources, way.sources), folding.are_ideas_of(starts, keys)
  claim if search(folding.links, keys, way) returns plain { folding.stands_for(found, plain) }

  prove folding.is_search(found, starts, way)

  if search(folding.links, keys, way) returns plain {
    prove has_all_reached(folding.links, plain, [], way)
    prove has_synonyms(folding.links, plain)
    prove folding.is_inside(starts, plain)
    prove folding.is_inside(found, plain)

    group = plain.keys().filter(key => folding.has(found, key))
    prove every key: Text {
      group.has(key) == (plain.has(key) and folding.has(found, key))
    }

    prove is_closed_group(folding.links, group, keys, way)
    prove is_among(plain, group)
  }
}

// Whether these ideas have all of the tags, and no others but their spellings.
spec fn Folding.are_ideas_of(self, ideas: Ideas, keys: [TagKey]) -> Bool {
  @knows(ideas) and (every key in keys { @has(ideas, key) }) and every others: Set<TagKey> {
    if has_synonyms(@links, others) and (every key in keys { others.has(key) }) {
      @is_inside(ideas, others)
    }
  }
}
