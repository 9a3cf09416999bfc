// Why `spreads_of` never finds too little. A search with the new links finds no more than it did
// without, and the wake of each crossing whose start it had found.
part of spread

spec fn is_meaning_in(link: Link, source: Str) -> Bool {
  link.status == :active and link.relation is :meaning(tag) and tag.key == source
}

// Whether `keys` has both ends of every meaning in these sources.
spec fn has_meanings_in(links: Links, sources: Set<TagKey>, keys: [TagKey]) -> Bool {
  every id: Text {
    if links.row(id) is some(link)
        and link.status == :active
        and link.relation is :meaning(source)
        and sources.has(source.key) {
      keys.has(link.tag.key) and keys.has(link.target.key)
    }
  }
}

// Whether all that's active in `after` either has one of these ids, or was active `before`.
pub spec fn adds_only(before: Links, after: Links, ids: [Text]) -> Bool {
  every id: Text {
    if after.row(id)?.status == :active { before.row(id) == after.row(id) or ids.has(id) }
  }
}

// Whatever topic a story gains by some links, one of their spreads has both the topic and a tag
// that's written on the story.
pub proof fn spreads_miss_no_gain(
  before: Links,
  after: Links,
  ids: [Text],
  story: Story,
  last: Heading,
  topic: TagKey,
  max_apart: Int,
) {
  require adds_only(before, after, ids), last is not :meant
  claim if spreads_of(before, after, ids, max_apart) returns spreads
      and topics_of(after, story).toward(last).has(topic)
      and not topics_of(before, story).toward(last).has(topic) {
    any spread in spreads {
      spread.topics.has(topic) and story.has_any_of(spread.written)
    }
  }

  if crossings_of(after, ids, max_apart) returns crossings
      and topics_of(before, story) returns topics {
    gain_is_in_a_wake(before, after, crossings, story, last)
    prove every crossing in crossings {
      if spread_along(before, crossing) returns spread
          and crossing.leads_to(topic, topics.toward(last), :topics)
          and not topics.toward(last).has(topic) {
        spread.topics.has(topic) and story.has_any_of(spread.written)
      }
    } by {
      spread_along_misses_no_gain(before, story, last, crossing, topic)
    }
  }
}

proof fn spread_along_misses_no_gain(
  links: Links,
  story: Story,
  last: Heading,
  crossing: Crossing,
  topic: TagKey,
) {
  require last is not :meant
  claim if spread_along(links, crossing) returns spread and topics_of(links, story) returns topics {
    if crossing.leads_to(topic, topics.toward(last), :topics)
        and not topics.toward(last).has(topic) {
      spread.topics.has(topic) and story.has_any_of(spread.written)
    }
  }

  if crossing.starts is [only] { has_what_comes_with(links, story, last, only) }
  followed_topics_exclude_too(links, story)
}

proof fn has_what_comes_with(links: Links, story: Story, last: Heading, key: TagKey) {
  require last is not :meant
  claim if topics_of(links, story) returns topics
      and comes_with(links, key) returns others
      and topics.toward(last).has(key) {
    is_within(others, topics.toward(last))
  }

  (merged, general) =
    (Way { sources: Set(), toward: :followed }, Way { sources: Set(), toward: :meant })
  if search(links, tags.keys(story.sources), general) returns sources
      and search(links, story.written_keys(), Way { sources, toward: :meant }) returns meant
      and search(links, meant.keys(), Way { sources, toward: last }) returns topics
      and topics.has(key)
      and spellings_of(links, key) returns spellings
      and reach(links, [key], :followed, :backward) returns earlier {
    search_stays_in(links, [key], merged, topics)
    if last is :excluded {
      search_stays_in(links, [key], general, topics)
    } else if spellings.has_all(earlier) {
      // Nothing but its spellings leads back to this tag, so the story had it before that step.
      search_comes_from(links, meant.keys(), Way { sources, toward: last }, earlier)
      spellings_go_together(links, key, meant)
      prove meant.has(key)
      search_stays_in(links, [key], general, meant)
    }
  }
}

// The three steps in `topics_of`.
type Step = sources | meant | topics

spec fn Wake.at(self, step: Step) -> Set<TagKey> {
  match step {
    :sources => @sources
    :meant => @meant
    :topics => @topics
  }
}

spec fn Wake.has(self, key: Str) -> Bool {
  @sources.has(key) and @meant.has(key) and @topics.has(key)
}

spec fn is_wake(links: Links, wake: Wake) -> Bool {
  has_all_reached(links, wake.sources, [], Way { sources: Set(), toward: :meant })
    and has_meanings_in(links, wake.sources, wake.meant.keys())
    and is_closed(links, wake.meant, :meant, :forward)
    and is_within(wake.meant, wake.topics)
    and is_closed(links, wake.topics, :excluded, :forward)
}

// Whether each direction of the link has a crossing.
spec fn is_crossed(crossings: [Crossing], link: Link) -> Bool {
  (any it in crossings { it.starts.has(link.tag.key) and it.wake.has(link.target.key) })
    and (link.relation is :broader
      or any it in crossings { it.starts.has(link.target.key) and it.wake.has(link.tag.key) })
}

// Whether the tag is in the wake, or is the only start, which a story that crosses has already.
spec fn Crossing.covers(self, key: Str, step: Step) -> Bool {
  @wake.at(step).has(key) or (@starts.size == 1 and @starts[0] == key)
}

// Whether a search leaves the wake only to go back to where the crossing started.
spec fn Crossing.contains(self, links: Links, step: Step, way: Way) -> Bool {
  every key: Text {
    every id: Text {
      if @wake.at(step).has(key) and links.row(id) is some(link) and link.leads_from(key, way) {
        @covers(link.other_end(key), step)
      }
    }
  }
}

spec fn Step.follows(self, way: Way) -> Bool {
  match self {
    :sources => way.toward is :meant and every key: Text { not way.sources.has(key) }
    :meant => way.toward is :meant
    :topics => way.toward is not :meant
  }
}

// Whether a crossing's wake has all that comes of it, by these links.
spec fn is_whole(links: Links, crossing: Crossing) -> Bool {
  is_within(crossing.wake.meant, crossing.wake.topics)
    and (every step: Step {
      every way: Way {
        if step.follows(way) { crossing.contains(links, step, way) }
      }
    })
    and every id: Text {
      if links.row(id) is some(link)
          and link.status == :active
          and link.relation is :meaning(source)
          and crossing.wake.sources.has(source.key) {
        crossing.covers(link.tag.key, :meant) and crossing.covers(link.target.key, :meant)
      }
    }
}

// A wake may leave out the link that's crossed, which leads only into it or back to the start.
proof fn whole_but_for_its_link(links: Links, others: Links, id: Text, crossing: Crossing) {
  require others.differs_only_at(links, id), is_wake(others, crossing.wake)
  require links.row(id) is some(link) and every step: Step {
    crossing.covers(link.tag.key, step) and crossing.covers(link.target.key, step)
  }

  claim is_whole(links, crossing)

  prove every step: Step {
    every way: Way {
      if step.follows(way) { crossing.contains(links, step, way) }
    }
  } by {
    cases step
  }
}

spec fn Crossing.leads_to(self, key: Str, found: Set<TagKey>, step: Step) -> Bool {
  @wake.at(step).has(key) and any start in @starts { found.has(start) }
}

// Whether a tag was found without the new links, or lies past a crossing whose start was.
spec fn is_found_or_past(key: Str, found: Set<TagKey>, crossings: [Crossing], step: Step) -> Bool {
  found.has(key) or any crossing in crossings { crossing.leads_to(key, found, step) }
}

spec fn crosses_new_links(before: Links, after: Links, crossings: [Crossing]) -> Bool {
  every id: Text {
    if after.row(id) is some(link) and link.status == :active {
      before.row(id) == some(link) or is_crossed(crossings, link)
    }
  }
}

proof fn gain_is_in_a_wake(
  before: Links,
  after: Links,
  crossings: [Crossing],
  story: Story,
  last: Heading,
) {
  require last is not :meant, crosses_new_links(before, after, crossings)
  require every crossing in crossings { is_whole(after, crossing) }
  claim if topics_of(before, story) returns had and topics_of(after, story) returns has {
    every key: Text {
      if has.toward(last).has(key) { is_found_or_past(key, had.toward(last), crossings, :topics) }
    }
  }

  general = Way { sources: Set(), toward: :meant }
  (named, written) = (tags.keys(story.sources), story.written_keys())
  if search(before, named, general) returns sources
      and search(after, named, general) returns new_sources
      and search(before, written, Way { sources, toward: :meant }) returns meant
      and search(after, written, Way { sources: new_sources, toward: :meant }) returns new_meant
      and search(before, meant.keys(), Way { sources, toward: last }) returns topics {
    search_gains(before, after, crossings, :sources, sources, named, general, general)

    search_stays_in(before, named, general, meant)
    way = Way { sources, toward: :meant }
    new_way = Way { sources: new_sources, toward: :meant }
    meanings_are_past(after, crossings, :meant, meant, way, new_way)
    search_gains(before, after, crossings, :meant, meant, written, way, new_way)

    back = Way { sources, toward: last }
    new_back = Way { sources: new_sources, toward: last }
    meanings_are_past(after, crossings, :topics, topics, back, new_back)
    prove every key in new_meant.keys() { is_found_or_past(key, topics, crossings, :topics) } by {
      prove is_found_or_past(key, meant, crossings, :meant)
    }

    search_gains(before, after, crossings, :topics, topics, new_meant.keys(), back, new_back)
  }
}

// Whether both ends of each meaning that only the new way follows are found or past a crossing.
spec fn covers_new_meanings(
  links: Links,
  crossings: [Crossing],
  step: Step,
  found: Set<TagKey>,
  way: Way,
  new_way: Way,
) -> Bool {
  every id: Text {
    if links.row(id) is some(link)
        and link.status == :active
        and link.relation is :meaning(source)
        and new_way.sources.has(source.key)
        and not way.sources.has(source.key) {
      is_found_or_past(link.tag.key, found, crossings, step)
        and is_found_or_past(link.target.key, found, crossings, step)
    }
  }
}

proof fn meanings_are_past(
  links: Links,
  crossings: [Crossing],
  step: Step,
  found: Set<TagKey>,
  way: Way,
  new_way: Way,
) {
  require step is not :sources, is_within(way.sources, found)
  require every crossing in crossings { is_whole(links, crossing) }
  require every key: Text {
    if new_way.sources.has(key) { is_found_or_past(key, way.sources, crossings, :sources) }
  }

  claim covers_new_meanings(links, crossings, step, found, way, new_way)
}

// `found` is what one search found without the new links, and this bounds what it finds with them.
proof fn search_gains(
  before: Links,
  after: Links,
  crossings: [Crossing],
  step: Step,
  found: Set<TagKey>,
  starts: [TagKey],
  way: Way,
  new_way: Way,
) {
  require crosses_new_links(before, after, crossings), way.toward == new_way.toward
  require has_all_reached(before, found, [], way)
  require every crossing in crossings { crossing.contains(after, step, new_way) }
  require every key in starts { is_found_or_past(key, found, crossings, step) }
  require covers_new_meanings(after, crossings, step, found, way, new_way)
  claim if search(after, starts, new_way) returns new_found {
    every key: Text {
      if new_found.has(key) { is_found_or_past(key, found, crossings, step) }
    }
  }

  if search(after, starts, new_way) returns new_found {
    group = new_found.keys().filter(key => is_found_or_past(key, found, crossings, step))
    prove every key: Text {
      group.has(key) == (new_found.has(key) and is_found_or_past(key, found, crossings, step))
    }

    prove every key: Text {
      every id: Text {
        if after.row(id) is some(link)
            and link.leads_from(key, new_way)
            and is_found_or_past(key, found, crossings, step) {
          is_found_or_past(link.other_end(key), found, crossings, step)
        }
      }
    }

    // No link leads out of those, so they're all that the search finds.
    prove is_closed_group(after, group, starts, new_way)
  }
}
