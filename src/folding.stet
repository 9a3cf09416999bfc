// Works out the topics of many stories quickly, by taking all the merged spellings of a tag as one
// idea. A story with ten popular tags has thousands of topics, but only tens of ideas, and an
// idea's spellings are walked just once, when the first story comes to it.
import ./links { Heading, Link, Links, spellings_of }
import ./stories { Story }
import ./tags { TagKey }

// It has the links as they were when it was made, so make one for each request or change.
pub type Folding {
  pub readonly links: read Links,
  pub readonly ideas: List<Idea> = [],
  positions: Map<TagKey, Size> = Map(),  // where each spelling's idea is in `ideas`
  pub readonly steps: Int = 0,           // the spellings and ideas that it has visited
}

pub type Idea { pub readonly spellings: Set<TagKey>, exits: List<Exit> }

// A category or a meaning, as it looks from one end. Only a meaning has a source.
data Exit { to: TagKey, source: TagKey?, is_forward: Bool }

// Some of a Folding's ideas, by their positions.
pub type Ideas = Set<Size>

pub data FoldedTopics { followed: Ideas, excluded: Ideas }

pub fn Folding.new(links: Links) -> Folding { Folding { links } }

// Takes the same steps as `links.topics_of`.
pub fn Folding.topics_of(edit self, story: Story) -> FoldedTopics {
  named = @ideas_of(tags.keys(story.sources))
  sources = @search(named, Set(), :meaning)
  written = @ideas_of(story.written_keys())
  meant = @search(written, sources, :meaning)
  followed = @search(meant, sources, :bare_name)
  FoldedTopics { followed, excluded: @search(meant, sources, :name) }
}

// Whether the tag is a spelling of one of these ideas.
pub fn Folding.has(self, ideas: Ideas, key: Str) -> Bool {
  @positions.get(key) is some(at) and ideas.has(at)
}

pub fn Folding.count_spellings(self, topics: FoldedTopics) -> Int {
  (topics.followed.keys() + topics.excluded.keys()).sum(at => @ideas[at].spellings.size)
}

fn Folding.search(edit self, starts: Ideas, sources: Ideas, toward: Heading) -> Ideas {
  var found = copy starts, waiting = starts.keys()
  while waiting.pop() is some(current) {
    next = @ideas_of(@next_keys(current, sources, toward))
    unseen = next.keys().filter(at => not found.has(at))
    found.extend(unseen)
    waiting.extend(unseen)
  }

  @steps += found.size
  found
}

fn Folding.next_keys(self, at: Size, sources: Ideas, toward: Heading) -> List<TagKey> {
  @ideas[at].exits.filter(exit => @is_open(exit, sources, toward)).map(exit => exit.to)
}

fn Folding.is_open(self, exit: Exit, sources: Ideas, toward: Heading) -> Bool {
  source = exit.source else return toward is not :bare_name
  exit.is_forward == (toward is :meaning) and @has(sources, source)
}

fn Folding.ideas_of(edit self, keys: [TagKey]) -> Ideas {
  var ideas = Set<Size>()
  for key in keys { ideas.add(@position_of(key)) }
  ideas
}

fn Folding.position_of(edit self, key: TagKey) -> Size {
  if @positions.get(key) is some(known) { return known }

  (at, idea) = (@ideas.size, Idea(@links, key))
  for spelling in idea.spellings { @positions[spelling] = at }
  @steps += idea.spellings.size
  @ideas.push(idea)
  at
}

fn Idea.new(links: Links, key: TagKey) -> Idea {
  spellings = spellings_of(links, key)
  exits = spellings.keys().flat_map(spelling => exits_from(links, spelling))

  // Many spellings may have been put in the same category before they were merged.
  Idea { exits: Set.of(exits).keys(), spellings }
}

fn exits_from(links: Links, key: TagKey) -> List<Exit> {
  links.all_with_key(it => it.crossing, key).values().map(link => Exit(link, key))
}

fn Exit.new(link: Link, from: TagKey) -> Exit {
  Exit { to: link.other_end(from), source: link.source()?.key, is_forward: from == link.tag.key }
}
