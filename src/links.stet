// The links that volunteers declare between tags, and what they make a story's tags mean.
//
// Nothing that follows from a link is stored. It's worked out from the active links each time, so a
// merger rewrites no story or subscription, and undoing one has nothing to put back.
part chains_proof, links_proof, undo_proof

import server/store
import ./stories { Story }
import ./tags { Tag, TagKey }

pub type Relation =
  | synonym       // The tag and the target are merged, so that each implies the other.
  | broader       // The target is a category that includes the tag.
  | meaning(Tag)  // In stories from this source, the tag means the target.

pub type Status = proposed | active | undone

pub fn Status.switched(self) -> Status {
  if self == :active { :undone } else { :active }
}

pub data Link { tag: Tag, relation: Relation, target: Tag, status: Status = :proposed }

pub fn Link.source(self) -> Tag? {
  if @relation is :meaning(source) { source } else { none }
}

// Returns the link undone if it's active, and otherwise applied.
pub fn Link.switched(self) -> Link { Link { ..self, status: @status.switched() } }

pub data LinkIndexes {
  // No two links say the same thing, or undoing one would leave the other in force.
  statement: store.Index<Statement>,

  named: store.Index<TagKey>,     // any link, by both ends and its source
  leaving: store.Index<TagKey>,   // an active link, by each end that it can lead away from
  arriving: store.Index<TagKey>,  // an active link, by each end that it can lead to
  crossing: store.Index<TagKey>,  // the same as `leaving`, without the mergers
}

pub LinkIndexes is store.Indexes<Text, Link> {
  fn add_keys(edit self, _id: Text, link: Link) {
    @statement.add_unique(link.statement())
    link.add_names(edit @named)
    if link.status != :active { return }

    @leaving.add(link.tag.key)
    @arriving.add(link.target.key)
    if link.relation is not :broader {
      @leaving.add(link.target.key)
      @arriving.add(link.tag.key)
    }

    if link.relation is not :synonym { @crossing.add(link.tag.key) }
    if link.relation is :meaning(_) { @crossing.add(link.target.key) }
  }
}

pub fn Link.add_names(self, edit index: store.Index<TagKey>) {
  index.add(@tag.key)
  index.add(@target.key)
  if @relation is :meaning(source) { index.add(source.key) }
}

pub type Links = store.Table<Text, Link, store.InMemory, LinkIndexes>

// The links that one step switches, by their ids, each as it is afterwards.
pub type Switches = Map<Text, Link>

pub fn switch_all(edit links: Links, switches: Switches) {
  claim every id: Text {
    links.row(id) == if switches.has(id) { switches.get(id) } else { (old links).row(id) }
  }

  for id, link in switches { links.put(id, link) }
}

// Undoes one link if it's active, and otherwise applies it.
pub fn lone_switch(id: Str, link: Link) -> Switches { Map.of_pairs([("{id}", link.switched())]) }

// A link's kind, its two ends, and its source or "".
pub type Statement = (Text, TagKey, TagKey, TagKey)

pub fn Link.statement(self) -> Statement {
  match @relation {
    :synonym if @target.key < @tag.key => ("synonym", @target.key, @tag.key, "")
    :synonym => ("synonym", @tag.key, @target.key, "")
    :broader => ("broader", @tag.key, @target.key, "")
    :meaning(source) => ("meaning", @tag.key, @target.key, source.key)
  }
}

pub fn Link.other_end(self, key: Str) -> TagKey {
  if @tag.key == key { @target.key } else { @tag.key }
}

// The tags that a story counts as having. Subscriptions are compared with `followed`, and
// exclusions with `excluded`, which also has the categories of the names that the story has only by
// meaning.
pub data Topics { followed: Set<TagKey>, excluded: Set<TagKey> }

// The plain way to work them out, which the claims go by. The server runs folding.stet's.
pub fn topics_of(links: Links, story: Story) -> Topics {
  claim every tag in story.tags { result.followed.has(tag.key) }
  claim every source in story.sources { result.followed.has(source.key) }
  claim has_synonyms_and_categories(links, result.excluded)
  claim has_written_meanings(links, story, result.followed)

  sources = search(links, tags.keys(story.sources), Way { sources: Set(), toward: :meant })
  meant = search(links, story.written_keys(), Way { sources, toward: :meant })
  proof meant_has_all_written(links, story, sources, meant)

  // A story about Nico Robin is also found under "Robin". This comes last, or in a crossover that
  // name would lead on to the other Robin, who isn't in the story. The name's categories may be
  // about that other Robin too, so they can hide the story, but they bring it to nobody.
  Topics {
    followed: search(links, meant.keys(), Way { sources, toward: :followed }),
    excluded: search(links, meant.keys(), Way { sources, toward: :excluded }),
  }
}

// Returns these tags with all of their synonyms and categories, which they have in any source.
pub fn with_implied(links: Links, keys: [TagKey]) -> Set<TagKey> {
  search(links, keys, Way { sources: Set(), toward: :meant })
}

// Returns this tag and all that are merged with it. With no sources, this heading takes no other
// link.
pub fn spellings_of(links: Links, key: TagKey) -> Set<TagKey> {
  search(links, [key], Way { sources: Set(), toward: :followed })
}

// Which links a search follows. It takes only the meanings in `sources`, and always takes synonyms.
pub data Way { sources: Set<TagKey>, toward: Heading }

// Each is named for the tags that it finds in `topics_of`.
pub type Heading =
  | meant     // from a name to its meaning, and from a tag to its categories
  | followed  // from a meaning back to its name, and to no category
  | excluded  // from a meaning back to its name, and from a tag to its categories

pub fn Link.points_from(self, key: Str, toward: Heading) -> Bool {
  match (@relation, toward) {
    (:synonym, _) => key == @tag.key or key == @target.key
    (:broader, :followed) => false
    (:broader, _) | (:meaning(_), :meant) => key == @tag.key
    (:meaning(_), :followed | :excluded) => key == @target.key
  }
}

pub fn Link.leads_from(self, key: Str, way: Way) -> Bool {
  if @status != :active { return false }
  if @relation is :meaning(source) and not way.sources.has(source.key) { return false }

  @points_from(key, way.toward)
}

// Returns `starts` and every tag that they lead to, however distant, and no others.
pub fn search(links: Links, starts: [TagKey], way: Way) -> Set<TagKey> {
  claim has_all_reached(links, result, starts, way), has_only_reached(links, result, starts, way)

  var found = Set.of(starts), waiting: List<TagKey> = copy starts
  loop {
    invariant is_searched_but_for(links, found, waiting, way)
    invariant has_only_reached(links, found, starts, way)

    current = waiting.pop() else break
    unseen = next_keys(links, current, way).filter(key => not found.has(key))
    found.extend(unseen)
    waiting.extend(unseen)
  }

  found
}

fn next_keys(links: Links, key: Str, way: Way) -> List<TagKey> {
  claim are_next_keys(links, result, key, way)

  leaving = links.all_with_key(it => it.leaving, key).values()
  leaving.filter(link => link.leads_from(key, way)).map(link => link.other_end(key))
}
