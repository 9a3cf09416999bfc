// Works out the topics of many stories quickly, by taking all the merged spellings of a tag as one
// idea. A story with ten popular tags has thousands of topics, but only tens of ideas, and an
// idea's spellings are walked just once, when the first story comes to it.
part folding_proof

import ./links {
  has_all_reached, has_synonyms, Heading, is_among, is_closed_group, is_within, Link, Links, search,
  spellings_go_together, spellings_of, Topics, topics_of, Way,
}
import ./stories { Story }
import ./tags { TagKey }

// It has the links as they were when it was made, so make one for each request or change.
pub type Folding {
  pub readonly links: read Links,
  pub readonly ideas: List<Idea> = [],
  positions: Map<TagKey, Size> = Map(),  // where each spelling's idea is in `ideas`
  pub readonly steps: Int = 0,           // the spellings and ideas that it has visited
}
  claim every at in 0..@ideas.size { is_idea(@links, @ideas[at]) }
  claim every key: Text {
    if @positions.get(key) is some(at) { at < @ideas.size and @ideas[at].spellings.has(key) }
  }
  claim every at in 0..@ideas.size {
    every key: Text {
      if @ideas[at].spellings.has(key) { @positions.get(key) == at }
    }
  }

pub type Idea { pub readonly spellings: Set<TagKey>, exits: List<Exit> }

// A category or a meaning, as it looks from one end. Only a meaning has a source.
data Exit { to: TagKey, source: TagKey?, is_forward: Bool }

// Some of a Folding's ideas, by their positions.
pub type Ideas = Set<Size>

pub data FoldedTopics { followed: Ideas, excluded: Ideas }

pub fn Folding.new(links: Links) -> Folding {
  claim identical(result.links, links), result.ideas.is_empty()

  Folding { links }
}

// Whether these ideas' spellings are just these tags.
pub spec fn Folding.stands_for(self, ideas: Ideas, keys: Set<TagKey>) -> Bool {
  @knows(ideas) and every key: Text { @has(ideas, key) == keys.has(key) }
}

// Takes the same steps as `links.topics_of`.
pub fn Folding.topics_of(edit self, story: Story) -> FoldedTopics {
  claim @extends(old self)
  claim @stands_for(result.followed, topics_of(@links, story).followed)
  claim @stands_for(result.excluded, topics_of(@links, story).excluded)

  named = @ideas_of(tags.keys(story.sources))
  written = @ideas_of(story.written_keys())
  sources = @search(named, Set(), :meant)
  meant = @search(written, sources, :meant)
  followed = @search(meant, sources, :followed)
  excluded = @search(meant, sources, :excluded)
  proof topics_agree(self, story, named, written, sources, meant, followed, excluded)
  FoldedTopics { followed, excluded }
}

// Whether the tag is a spelling of one of these ideas.
pub fn Folding.has(self, ideas: Ideas, key: Str) -> Bool {
  @positions.get(key) is some(at) and ideas.has(at)
}

pub fn Folding.count_spellings(self, topics: FoldedTopics) -> Int {
  (topics.followed.keys() + topics.excluded.keys()).sum(at => @ideas[at].spellings.size)
}

fn Folding.search(edit self, starts: Ideas, sources: Ideas, toward: Heading) -> Ideas {
  proved require @knows(starts), @knows(sources)
  claim @extends(old self), @knows(result)
  claim every later: Folding {
    if later.extends(self) { later.has_searched(result, starts, sources, toward) }
  } by {
    if later.extends(self) { search_lasts(self, later, result, starts, sources, toward) }
  }

  var found = copy starts, waiting = starts.keys()
  loop {
    invariant @extends(old self), @knows(found)
    invariant every at: Size {
      if starts.has(at) { found.has(at) }
    }

    invariant every at in waiting { found.has(at) }
    invariant every way: Way {
      every at: Size {
        if (old self).is_way(sources, toward, way) and found.has(at) {
          waiting.has(at) or @has_next(at, found, way)
        }
      }
    }

    invariant every way: Way {
      every keys: Set<TagKey> {
        if (old self).is_way(sources, toward, way)
            and has_all_reached(@links, keys, [], way)
            and (old self).is_inside(starts, keys) {
          @is_inside(found, keys)
        }
      }
    }

    current = waiting.pop() else break
    next = @next_ideas(current, sources, toward)
    unseen = next.keys().filter(at => not found.has(at))
    found.extend(unseen)
    waiting.extend(unseen)
  }

  @steps += found.size
  prove @has_searched(found, starts, sources, toward)
  found
}

fn Folding.next_ideas(edit self, at: Size, sources: Ideas, toward: Heading) -> Ideas {
  proved require at < @ideas.size
  claim @extends(old self), @knows(result)
  claim every way: Way {
    every key: Text {
      every id: Text {
        if (old self).is_way(sources, toward, way)
            and @positions.get(key) == at
            and @links.row(id) is some(link)
            and link.leads_from(key, way) {
          @positions.get(link.other_end(key)) == at or @has(result, link.other_end(key))
        }
      }
    }
  }

  claim every way: Way {
    every keys: Set<TagKey> {
      if (old self).is_way(sources, toward, way)
          and has_all_reached(@links, keys, [], way)
          and is_within(@ideas[at].spellings, keys) {
        @is_inside(result, keys)
      }
    }
  }

  @ideas_of(@next_keys(at, sources, toward))
}

fn Folding.next_keys(self, at: Size, sources: Ideas, toward: Heading) -> List<TagKey> {
  proved require at < @ideas.size
  claim every way: Way {
    every key: Text {
      every id: Text {
        if @is_way(sources, toward, way)
            and @ideas[at].spellings.has(key)
            and @links.row(id) is some(link)
            and link.leads_from(key, way) {
          @ideas[at].spellings.has(link.other_end(key)) or result.has(link.other_end(key))
        }
      }
    }
  }

  claim every way: Way {
    every keys: Set<TagKey> {
      if @is_way(sources, toward, way)
          and has_all_reached(@links, keys, [], way)
          and is_within(@ideas[at].spellings, keys) {
        every next in result { keys.has(next) }
      }
    }
  }

  @ideas[at].exits.filter(exit => @is_open(exit, sources, toward)).map(exit => exit.to)
}

fn Folding.is_open(self, exit: Exit, sources: Ideas, toward: Heading) -> Bool {
  source = exit.source else return toward is not :followed
  exit.is_forward == (toward is :meant) and @has(sources, source)
}

fn Folding.ideas_of(edit self, keys: [TagKey]) -> Ideas {
  claim @extends(old self), @are_ideas_of(result, keys)

  var ideas = Set<Size>()
  for done, key in keys {
    invariant @extends(old self), @knows(ideas)
    invariant every earlier in keys[..done] { @has(ideas, earlier) }
    invariant every at: Size {
      if ideas.has(at) {
        any earlier in keys { @positions.get(earlier) == at }
      }
    }

    ideas.add(@position_of(key))
  }

  ideas
}

fn Folding.position_of(edit self, key: TagKey) -> Size {
  claim @extends(old self), @positions.get(key) == result

  if @positions.get(key) is some(known) { return known }

  (at, idea) = (@ideas.size, Idea(@links, key))
  prove every spelling: Text {
    if idea.spellings.has(spelling) { @positions.get(spelling) is none }
  }

  for spelling in idea.spellings { @positions[spelling] = at }
  @steps += idea.spellings.size
  @ideas.push(idea)
  at
}

fn Idea.new(links: Links, key: TagKey) -> Idea {
  claim is_idea(links, result), result.spellings.has(key)

  spellings = spellings_of(links, key)
  prove every keys: Set<TagKey> {
    every other: Text {
      if has_synonyms(links, keys) and spellings.has(other) { keys.has(other) == keys.has(key) }
    }
  } by {
    if has_synonyms(links, keys) { spellings_go_together(links, key, keys) }
  }

  exits = spellings.keys().flat_map(spelling => exits_from(links, spelling))

  // Many spellings may have been put in the same category before they were merged.
  Idea { exits: Set.of(exits).keys(), spellings }
}

fn exits_from(links: Links, key: TagKey) -> List<Exit> {
  claim every id: Text {
    if links.row(id) is some(link) and is_crossing(link, key) { result.has(Exit(link, key)) }
  }

  claim every exit in result { is_exit_from(links, key, exit) }

  links.all_with_key(it => it.crossing, key).values().map(link => Exit(link, key))
}

fn Exit.new(link: Link, from: TagKey) -> Exit {
  Exit { to: link.other_end(from), source: link.source()?.key, is_forward: from == link.tag.key }
}
