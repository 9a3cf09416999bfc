// Takes all the merged spellings of a tag as one. A story with ten popular tags has thousands of
// topics, but only tens once it's folded, and a folded filter lets in just the same stories.
import ./feed { Filter }
import ./interests { Exclusion, Subscription }
import ./links { Link, Links, Relation, Statement, Topics, topics_by, Way }
import ./stories { Story }
import ./tags { Tag, TagKey }

// It has only the tags that some stories can reach, so its size doesn't depend on the other links.
pub type Folding {
  stand_ins: Map<TagKey, Tag> = Map(),  // the one spelling that's used for each
  crossings: Map<Text, Link> = Map(),   // the categories and meanings, by id
}

// Folds all that `starts` can reach by the active links.
pub fn Folding.new(links: Links, take starts: List<Tag>) -> Folding {
  var folding = Folding {}, waiting = starts
  while waiting.pop() is some(tag) {
    if not folding.stand_ins.has(tag.key) { waiting.append(folding.add_spellings(links, tag)) }
  }

  folding
}

// Has `first` stand in for all of its synonyms. Returns the ends of their other links.
fn Folding.add_spellings(edit self, links: Links, first: Tag) -> List<Tag> {
  var waiting: List<TagKey> = [first.key], ends = List<Tag>()
  while waiting.pop() is some(key) {
    if @stand_ins.has(key) { continue }

    @stand_ins[key] = first
    for (id, link) in links.all_with_key(it => it.leaving, key).to_list() {
      if link.relation is :synonym {
        waiting.push(link.other_end(key))
      } else {
        @crossings[id] = link
        ends.extend([link.tag, link.target])
      }
    }
  }

  ends
}

// A tag that wasn't reached is no story's topic, so it can stay as it is.
fn Folding.tag(self, written: Tag) -> Tag { @stand_ins.get(written.key) else written }

fn Folding.tags(self, written: [Tag]) -> List<Tag> { written.map(tag => @tag(tag)) }

pub fn Folding.story(self, story: Story) -> Story {
  Story { ..story, sources: @tags(story.sources), tags: @tags(story.tags) }
}

pub fn Folding.filter(self, filter: Filter) -> Filter {
  Filter {
    subscriptions: filter.subscriptions.map(it => Subscription { tags: @tags(it.tags) }),
    exclusions: filter.exclusions.map(it => Exclusion { tag: @tag(it.tag) }),
  }
}

// Links by each end that they can lead away from. A table that isn't saved would be slower to walk.
pub type FoldedLinks { leaving: Map<TagKey, List<Link>> }

// Returns the folded links, with `added` active too. Their ends have to be among the starts.
pub fn Folding.links(self, added: [Link] = []) -> FoldedLinks {
  var leaving = Map<TagKey, List<Link>>(), said = Set<Statement>()
  for link in @crossings.values() + added {
    relation: Relation = if link.relation is :meaning(source) {
      :meaning(@tag(source))
    } else {
      link.relation
    }

    folded = Link { tag: @tag(link.tag), relation, target: @tag(link.target), status: :active }

    // Links between different spellings may now say the same.
    if not said.add(folded.statement()) { continue }

    leaving.get_or_insert(folded.tag.key, []).push(folded)
    if relation is not :broader { leaving.get_or_insert(folded.target.key, []).push(folded) }
  }

  FoldedLinks { leaving }
}

pub fn FoldedLinks.topics_of(self, folded: Story) -> Topics {
  topics_by(folded, (starts, way) => @search(starts, way))
}

fn FoldedLinks.search(self, starts: [TagKey], way: Way) -> Set<TagKey> {
  var found = Set<TagKey>(), waiting: List<TagKey> = copy starts
  while waiting.pop() is some(key) {
    if found.add(key) and @leaving.get(key) is some(links) {
      for link in links {
        if link.leads_from(key, way) { waiting.push(link.other_end(key)) }
      }
    }
  }

  found
}
