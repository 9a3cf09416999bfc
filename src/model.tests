// A slow, plain version of the whole service, written from SPEC.md and NOTES.md. It calls none of
// the real code. Its tags are single letters, so that they often meet.
import random { Rng }

pub type Kind = synonym | broader | meaning
pub data Link { kind: Kind, tag: Text, target: Text, source: Text?, is_active: Bool }

// `chapters` has the step at which each was published, and `since` the step of a subscription.
pub data Story {
  sources: List<Text>,
  tags: List<Text>,
  chapters: List<Int> = [],
  is_deleted: Bool = false,
}

pub data Subscription { tags: List<Text>, since: Int }

// The chapters of a story that came out while it went on matching the subscription made at `since`.
pub data Streak { story: Int, since: Int, chapters: List<Int> = [], is_over: Bool = false }

pub data Reader {
  subscriptions: List<Subscription> = [],
  exclusions: List<Text> = [],
  told_of: Set<(Int, Int)> = Set(),  // a story's position and a chapter's number
  has_read: Set<(Int, Int)> = Set(),
  has_removed: Set<(Int, Int)> = Set(),
  streaks: List<Streak> = [],
}

// These name links and changes by their positions.
pub data Change { apply: List<Int>, undo: List<Int>, is_active: Bool = false }
pub data Decision { link: Int, is_active: Bool, change: Int? = none }

pub data World {
  links: List<Link> = [],
  changes: List<Change> = [],
  decisions: List<Decision> = [],  // those that stand, from the earliest
  stories: List<Story> = [],
  readers: List<Reader> = [],
}

pub fn World.switch_link(edit self, link: Int) {
  @decisions.push(Decision { link, is_active: not @links[link].is_active })
  @follow_decisions()
}

pub fn World.switch_change(edit self, at: Int) {
  change = @changes[at]
  if change.is_active {
    @decisions.retain(decision => decision.change != at)
  } else {
    for link in change.apply {
      @decisions.push(Decision { link, is_active: true, change: at })
    }

    for link in change.undo {
      @decisions.push(Decision { link, is_active: false, change: at })
    }
  }

  @changes[at].is_active = not change.is_active
  @follow_decisions()
}

fn World.follow_decisions(edit self) {
  for edit link in @links { link.is_active = false }
  for decision in @decisions { @links[decision.link].is_active = decision.is_active }
}

// The tags under which a story is followed, and those under which it's excluded.
pub data Topics { followed: Set<Text>, excluded: Set<Text> }

pub fn World.topics(self, story: Story) -> Topics {
  var synonyms = List<(Text, Text)>(), categories = List<(Text, Text)>()
  for link in @links.filter(it => it.is_active) {
    if link.kind == :broader { categories.push((link.tag, link.target)) }
    if link.kind == :synonym {
      synonyms.extend([(link.tag, link.target), (link.target, link.tag)])
    }
  }

  general = synonyms + categories
  sources = grown(story.sources, general)
  local =
    @links.filter(link => link.is_active and link.source is some(source) and sources.has(source))
  meant = grown(story.sources + story.tags, general + local.map(link => (link.tag, link.target)))
  names = local.map(link => (link.target, link.tag))
  Topics {
    followed: grown(meant.keys(), synonyms + names),
    excluded: grown(meant.keys(), general + names),
  }
}

fn grown(start: [Text], arrows: [(Text, Text)]) -> Set<Text> {
  var tags = Set.of(start)
  for _ in arrows {
    for (from, to) in arrows {
      if tags.has(from) { tags.add(to) }
    }
  }

  tags
}

// Returns the positions of the stories in the reader's feed, newest first.
pub fn World.feed(self, reader: Reader) -> List<Int> {
  List.filled_by(@stories.size, at => at).reversed().filter(at => {
    topics = @topics(@stories[at])
    not @stories[at].is_deleted
      and reader.subscriptions.any(
        subscription => subscription.tags.all(tag => topics.followed.has(tag))
      )
      and not reader.exclusions.any(tag => topics.excluded.has(tag))
  })
}

pub fn World.inbox(self, reader: Reader) -> List<(Int, Int)> {
  reader.told_of.difference(reader.has_removed).keys().filter(((at, _)) => @feed(reader).has(at))
}

pub fn Reader.remove_for_story(edit self, story: Int) {
  @has_removed.extend(@told_of.keys().filter(((at, _)) => at == story))
}

// Returns the chapters that the reader should have been told of, as things stand now.
pub fn World.owed_to(self, reader: Reader) -> Set<(Int, Int)> {
  var owed = Set<(Int, Int)>()
  for at, story in @stories {
    if story.is_deleted { continue }

    topics = @topics(story)
    for subscription in reader.subscriptions {
      for index, published in story.chapters {
        if published > subscription.since
            and subscription.tags.all(tag => topics.followed.has(tag)) {
          owed.add((at, index + 1))
        }
      }
    }
  }

  owed
}

// Call this after every step.
pub fn World.announce(edit self) {
  for who in 0..@readers.size {
    owed = @owed_to(@readers[who])
    @readers[who].told_of.add_all(owed)
  }
}

// To use `must_precede`, call this after every step too.
pub fn World.note_streaks(edit self, step: Int) {
  for at, story in copy @stories {
    followed = @topics(story).followed
    for edit reader in @readers {
      matching = reader.subscriptions.filter(it => it.tags.all(tag => followed.has(tag)))
      for edit streak in reader.streaks {
        if streak.story == at and not matching.any(it => it.since == streak.since) {
          streak.is_over = true
        }
      }

      for subscription in matching {
        since = subscription.since
        if not reader.streaks.any(it => it.story == at and it.since == since and not it.is_over) {
          reader.streaks.push(Streak { story: at, since })
        }
      }

      for edit streak in reader.streaks {
        if streak.story == at and not streak.is_over and story.chapters.last() == step {
          streak.chapters.push(story.chapters.size)
        }
      }
    }
  }
}

// Whether an earlier chapter that the reader is owed has to arrive before a later one. A new
// chapter may go ahead of the older ones that a tag change brings, and that's all.
pub fn Reader.must_precede(self, story: Int, earlier: Int, later: Int) -> Bool {
  as_new = @streaks.filter(it => it.story == story and it.chapters.has(later))
  as_new.all(it => it.chapters.has(earlier))
    or as_new.any(it => it.chapters.has(earlier) and not it.is_over)
}

// Any letter can be a tag, but the last three are mostly used as sources.
pub const letters: List<Text> = ["a", "b", "c", "d", "e", "x", "y", "z"]

pub fn some_tag(edit rng: Rng) -> Text { letters[rng.below(letters.size)] }

fn some_source(edit rng: Rng) -> Text { letters[5 + rng.below(3)] }

pub fn some_tags(edit rng: Rng) -> List<Text> {
  List.filled_by(1 + rng.below(2), _ => some_tag(edit rng))
}

pub fn some_story(edit rng: Rng) -> Story {
  Story {
    sources: List.filled_by(rng.below(3), _ => some_source(edit rng)),
    tags: some_tags(edit rng),
  }
}

pub fn some_link(edit rng: Rng, is_active: Bool) -> Link {
  (kind, first) = (Kind.all[rng.below(3)], rng.below(letters.size))
  Link {
    kind,
    tag: letters[first],
    target: letters[(first + 1 + rng.below(letters.size - 1)) % letters.size],
    source: if kind == :meaning { some_source(edit rng) } else { none },
    is_active,
  }
}

// Returns a change of up to four of the first `link_count` links.
pub fn some_change(edit rng: Rng, link_count: Int) -> Change {
  var links = List.filled_by(link_count, at => at)
  rng.shuffle(edit links)
  links.truncate(1 + rng.below(4))
  undo = links.split_off(rng.below(links.size + 1))
  Change { apply: links, undo }
}
