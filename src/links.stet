// The links that volunteers declare between tags, and what they make a story's tags mean.
//
// Nothing that follows from a link is stored. It's worked out from the active links each time, so a
// merger rewrites no story or subscription, and undoing one has nothing to put back.
part chains, undo_proof

import server/store
import ./stories { Story }
import ./tags { Tag, TagKey }

pub type Relation =
  | synonym       // The tag and the target are merged, so that each implies the other.
  | broader       // The target is a category that includes the tag.
  | meaning(Tag)  // In stories from this source, the tag means the target.

pub type Status = proposed | active | undone

pub fn Status.switched(self) -> Status {
  if self == :active { :undone } else { :active }
}

pub data Link { tag: Tag, relation: Relation, target: Tag, status: Status = :proposed }

pub fn Link.source(self) -> Tag? {
  if @relation is :meaning(source) { source } else { none }
}

// Returns the link undone if it's active, and otherwise applied.
pub fn Link.switched(self) -> Link { Link { ..self, status: @status.switched() } }

pub data LinkIndexes {
  // No two links say the same thing, or undoing one would leave the other in force.
  statement: store.Index<Statement>,

  named: store.Index<TagKey>,     // any link, by both ends and its source
  leaving: store.Index<TagKey>,   // an active link, by each end that it can lead away from
  arriving: store.Index<TagKey>,  // an active link, by each end that it can lead to
  crossing: store.Index<TagKey>,  // the same as `leaving`, without the mergers
}

pub LinkIndexes is store.Indexes<Text, Link> {
  fn add_keys(edit self, _id: Text, link: Link) {
    @statement.add_unique(link.statement())
    link.add_names(edit @named)
    if link.status != :active { return }

    @leaving.add(link.tag.key)
    @arriving.add(link.target.key)
    if link.relation is not :broader {
      @leaving.add(link.target.key)
      @arriving.add(link.tag.key)
    }

    if link.relation is not :synonym { @crossing.add(link.tag.key) }
    if link.relation is :meaning(_) { @crossing.add(link.target.key) }
  }
}

pub fn Link.add_names(self, edit index: store.Index<TagKey>) {
  index.add(@tag.key)
  index.add(@target.key)
  if @relation is :meaning(source) { index.add(source.key) }
}

pub type Links = store.Table<Text, Link, store.InMemory, LinkIndexes>

// The links that one step switches, by their ids, each as it is afterwards.
pub type Switches = Map<Text, Link>

pub spec fn only_switches(links: Links, switches: Switches) -> Bool {
  every id: Text {
    if switches.get(id) is some(link) { links.row(id) is some(was) and link == was.switched() }
  }
}

pub fn switch_all(edit links: Links, switches: Switches) {
  claim every id: Text {
    links.row(id) == if switches.has(id) { switches.get(id) } else { (old links).row(id) }
  }

  for id, link in switches { links.put(id, link) }
}

// Undoes one link if it's active, and otherwise applies it.
pub fn lone_switch(id: Str, link: Link) -> Switches { Map.of_pairs([("{id}", link.switched())]) }

// A link's kind, its two ends, and its source or "".
pub type Statement = (Text, TagKey, TagKey, TagKey)

pub fn Link.statement(self) -> Statement {
  match @relation {
    :synonym if @target.key < @tag.key => ("synonym", @target.key, @tag.key, "")
    :synonym => ("synonym", @tag.key, @target.key, "")
    :broader => ("broader", @tag.key, @target.key, "")
    :meaning(source) => ("meaning", @tag.key, @target.key, source.key)
  }
}

pub fn Link.other_end(self, key: Str) -> TagKey {
  if @tag.key == key { @target.key } else { @tag.key }
}

// The tags that a story counts as having. Subscriptions are compared with `followed`, and
// exclusions with `excluded`, which also has the categories of the names that the story has only by
// meaning.
pub data Topics { followed: Set<TagKey>, excluded: Set<TagKey> }

// The topics that the last step in `topics_of` finds with this heading.
pub spec fn Topics.toward(self, last: Heading) -> Set<TagKey> {
  if last is :bare_name { @followed } else { @excluded }
}

// The plain way to work them out, which the claims go by. The server runs folding.stet's.
pub fn topics_of(links: Links, story: Story) -> Topics {
  claim every tag in story.tags { result.followed.has(tag.key) }
  claim every source in story.sources { result.followed.has(source.key) }
  claim has_synonyms_and_categories(links, result.excluded)
  claim every id: Text {
    if links.row(id) is some(link)
        and link.status == :active
        and link.relation is :meaning(source) {
      if story.sources.any(it => it.key == source.key)
          and story.tags.any(it => it.key == link.tag.key) {
        result.followed.has(link.target.key)
      }
    }
  }

  sources = search(links, tags.keys(story.sources), Way { sources: Set(), toward: :meaning })
  meant = search(links, story.written_keys(), Way { sources, toward: :meaning })

  // A story about Nico Robin is also found under "Robin". This comes last, or in a crossover that
  // name would lead on to the other Robin, who isn't in the story. The name's categories may be
  // about that other Robin too, so they can hide the story, but they bring it to nobody.
  Topics {
    followed: search(links, meant.keys(), Way { sources, toward: :bare_name }),
    excluded: search(links, meant.keys(), Way { sources, toward: :name }),
  }
}

// Returns these tags with all of their synonyms and categories, which they have in any source.
pub fn with_implied(links: Links, keys: [TagKey]) -> Set<TagKey> {
  search(links, keys, Way { sources: Set(), toward: :meaning })
}

// Returns this tag and all that are merged with it.
pub fn spellings_of(links: Links, key: TagKey) -> Set<TagKey> {
  search(links, [key], Way { sources: Set(), toward: :bare_name })
}

pub spec fn has_synonyms(links: Links, keys: Set<TagKey>) -> Bool {
  every id: Text {
    if links.row(id) is some(link) and link.status == :active and link.relation is :synonym {
      keys.has(link.tag.key) == keys.has(link.target.key)
    }
  }
}

pub spec fn has_synonyms_and_categories(links: Links, keys: Set<TagKey>) -> Bool {
  every id: Text {
    if links.row(id) is some(link) and link.status == :active {
      match link.relation {
        :synonym => keys.has(link.tag.key) == keys.has(link.target.key)
        :broader => not keys.has(link.tag.key) or keys.has(link.target.key)
        :meaning(_) => true
      }
    }
  }
}

// Which links a search follows. It takes only the meanings in `sources`, and always takes synonyms.
pub data Way { sources: Set<TagKey>, toward: Heading }

pub type Heading =
  | meaning    // from a name to its meaning, and from a tag to its categories
  | name       // from a meaning back to its name, and from a tag to its categories
  | bare_name  // from a meaning back to its name, and to no category

pub fn Link.points_from(self, key: Str, toward: Heading) -> Bool {
  match (@relation, toward) {
    (:synonym, _) => key == @tag.key or key == @target.key
    (:broader, :bare_name) => false
    (:broader, _) | (:meaning(_), :meaning) => key == @tag.key
    (:meaning(_), :name | :bare_name) => key == @target.key
  }
}

pub fn Link.leads_from(self, key: Str, way: Way) -> Bool {
  if @status != :active { return false }
  if @relation is :meaning(source) and not way.sources.has(source.key) { return false }

  @points_from(key, way.toward)
}

// Returns `starts` and every tag that they lead to, however distant, and no others.
pub fn search(links: Links, starts: [TagKey], way: Way) -> Set<TagKey> {
  claim has_all_reached(links, result, starts, way)
  claim every group: List<TagKey> {
    if is_closed_group(links, group, starts, way) { is_among(result, group) }
  }

  var found = Set.of(starts), waiting: List<TagKey> = copy starts
  loop {
    invariant every key in starts { found.has(key) }
    invariant every key: Text {
      if found.has(key) { waiting.has(key) or has_next_keys(links, found, key, way) }
    }

    invariant every key in waiting { found.has(key) }
    invariant every group: List<TagKey> {
      if is_closed_group(links, group, starts, way) { is_among(found, group) }
    }

    current = waiting.pop() else break
    unseen = next_keys(links, current, way).filter(key => not found.has(key))
    found.extend(unseen)
    waiting.extend(unseen)
  }

  found
}

fn next_keys(links: Links, key: Str, way: Way) -> List<TagKey> {
  claim every id: Text {
    if links.row(id) is some(link) and link.leads_from(key, way) { result.has(link.other_end(key)) }
  }

  claim every next in result {
    any id: Text {
      links.row(id) is some(link) and link.leads_from(key, way) and link.other_end(key) == next
    }
  }

  leaving = links.all_with_key(it => it.leaving, key).values()
  leaving.filter(link => link.leads_from(key, way)).map(link => link.other_end(key))
}

spec fn has_next_keys(links: Links, keys: Set<TagKey>, key: Str, way: Way) -> Bool {
  every id: Text {
    if links.row(id) is some(link) and link.leads_from(key, way) { keys.has(link.other_end(key)) }
  }
}

pub spec fn has_all_reached(links: Links, keys: Set<TagKey>, starts: [TagKey], way: Way) -> Bool {
  (every key in starts { keys.has(key) }) and every key: Text {
    if keys.has(key) { has_next_keys(links, keys, key, way) }
  }
}

// Whether a group of tags has the starts, and no link leads out of it.
pub spec fn is_closed_group(links: Links, group: [TagKey], starts: [TagKey], way: Way) -> Bool {
  (every key in starts { group.has(key) }) and every key in group {
    every id: Text {
      if links.row(id) is some(link) and link.leads_from(key, way) {
        group.has(link.other_end(key))
      }
    }
  }
}

pub spec fn is_among(keys: Set<TagKey>, group: [TagKey]) -> Bool {
  every key: Text {
    if keys.has(key) { group.has(key) }
  }
}

pub spec fn is_within(some_keys: Set<TagKey>, all_keys: Set<TagKey>) -> Bool {
  every key: Text {
    if some_keys.has(key) { all_keys.has(key) }
  }
}
