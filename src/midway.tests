// Draws changes that land in the middle of deliveries, backfills and catch-ups, which here take a
// row or two at a time, in any order. An inbox then depends on how far they had come, so the model
// gives bounds: nothing that was never owed, and once the work is done, all that's owed now.
import random { Rng }
import ./inbox { Announcement, AnnouncementKey }
import ./model { World }
import ./samples
import ./site { Site }
import ./state { State }

type Action =
  | retag
  | publish
  | delete
  | subscribe
  | unsubscribe
  | link
  | switch_link
  | change
  | switch_change
  | mark_read
  | remove_for_story

// The id of a story, a link, a change or a reader is its position in `world`.
type Run {
  rng: Rng,
  site: Site = Site(),
  world: World = World {},
  step: Int = 0,
  seen: Map<AnnouncementKey, Announcement> = Map(),
}

fn position(id: Str) -> Int { id.to_int() else panic("an id is a position") }

fn Run.new(seed: u64, stories: Int) -> Run {
  var run = Run { rng: random.new(seed) }
  run.world.readers = List.filled(4, model.Reader {})
  for at in 0..stories {
    run.world.stories.push(model.some_story(edit run.rng))
    run.site.save("{at}", samples.story_from(run.world.stories[at]))
  }

  run
}

fn Run.take_step(edit self, action: Action) {
  @step += 1
  (who, at) = (@rng.below(@world.readers.size), @rng.below(@world.stories.size))
  needs_story = action is :retag | :publish | :delete | :remove_for_story
  if needs_story and @world.stories[at].is_deleted { return }

  match action {
    :retag => {
      story = model.some_story(edit @rng)
      @site.save("{at}", samples.story_from(story))
      @world.stories[at] = model.Story { ..story, chapters: @world.stories[at].chapters }
    }
    :publish => {
      @site.publish("{at}")
      @world.stories[at].chapters.push(@step)
    }
    :delete => if @rng.below(3) == 0 {
      @site.delete("{at}")
      @world.stories[at].is_deleted = true
    }
    :subscribe => {
      wanted = model.some_tags(edit @rng)
      @site.subscribe("{who}", wanted.map(tag => tag[..]))
      @world.readers[who].subscriptions.push(model.Subscription { tags: wanted, since: @step })
    }
    :unsubscribe => if @world.readers[who].subscriptions.pop() is not none {
      @site.drop_newest_subscription("{who}")
    }
    :link => {
      link = model.some_link(edit @rng, is_active: false)
      if not @site.state.links.has_conflict("new", samples.link_from(link)) {
        _ = @site.propose(samples.link_from(link))
        @world.links.push(link)
        @switch_link(@world.links.size - 1)
      }
    }
    // The latest links are those whose work may still be under way.
    :switch_link => if not @world.links.is_empty() {
      @switch_link(@world.links.size - 1 - @rng.below(min(@world.links.size, 3)))
    }
    :change => if not @world.links.is_empty() {
      change = model.some_change(edit @rng, @world.links.size)
      _ = @site.propose_change(samples.change_from(change))
      @world.changes.push(change)
      @switch_change(@world.changes.size - 1)
    }
    :switch_change => if not @world.changes.is_empty() {
      @switch_change(@rng.below(@world.changes.size))
    }
    :mark_read => if @rng.choice(@site.state.announcements.all().keys()) is some(key) {
      _ = @site.state.announcements.update(key, announcement => { announcement.is_read = true })
      @seen[key].is_read = true
    }
    // Only those that have arrived are removed, and the rest still have to come.
    :remove_for_story => {
      inbox.remove_for_story(edit @site.state.announcements, @site.state.chapters, "{at}", "{who}")
      for key in @seen.keys() {
        if key.0 == "{at}" and key.2 == "{who}" { @seen[key].is_removed = true }
      }
    }
  }

  @world.announce()
  @world.note_streaks(@step)
}

fn Run.switch_link(edit self, at: Int) {
  @site.switch_link("{at}")
  @world.switch_link(at)
}

fn Run.switch_change(edit self, at: Int) {
  @site.switch_change("{at}")
  @world.switch_change(at)
}

// Checks the announcements that this state has gained since the last step.
fn Run.expect_in_order(self, state: State) {
  for who, reader in @world.readers {
    owed = @world.owed_to(reader)
    for (at, later) in owed {
      key: AnnouncementKey = ("{at}", later, "{who}")
      arrived = state.announcements.get(key) else continue
      if @seen.has(key) { continue }

      for earlier in 1..later {
        if owed.has((at, earlier)) and reader.must_precede(at, earlier, later) {
          expect state.announcements.get(("{at}", earlier, "{who}")) is some(it)
            and it.id < arrived.id
        }
      }
    }
  }
}

fn Run.expect_each_announced_once(edit self) {
  for (key, announcement) in @site.state.announcements.all().to_list() {
    (story_id, number, reader) = key
    expect @world.readers[position(reader)].told_of.has((position(story_id), number))
    first = copy @seen.get_or_insert(key, Announcement { ..announcement, is_removed: false })
    expect announcement == first
  }

  for key, _ in @seen {
    expect @site.state.announcements.has(key) or @world.stories[position(key.0)].is_deleted
  }
}

// This finishes the work on a copy, so that the next step still finds it half done.
fn Run.expect_none_missed(edit self) {
  var settled = copy @site
  while settled.step_at_random(edit @rng) {}
  @expect_in_order(settled.state)
  for who, reader in @world.readers {
    for (at, number) in @world.owed_to(reader) {
      expect settled.state.announcements.has(("{at}", number, "{who}"))
    }
  }

  expect settled.state.announcements.all().keys().all(key => settled.state.stories.has(key.0))
}

// Takes the opening steps and then drawn ones, with up to `pace` batches of work after each.
fn Run.play(edit self, opening: [Action], choices: [Action], pace: Int) {
  actions = List.filled_by(42, _ => choices[@rng.below(choices.size)])
  for action in opening + actions {
    @take_step(action)
    for _ in 0..@rng.below(pace + 1) { _ = @site.step_at_random(edit @rng) }
    @expect_in_order(@site.state)
    @expect_each_announced_once()
    @expect_none_missed()
  }
}

test "whatever lands in the middle of a delivery, each chapter is announced, and once" (seed: u64) {
  set_time_limit(5m)
  var run = Run(seed, stories: 5)
  opening = List.filled(10, Action.subscribe) + List.filled(6, Action.publish)
  run.play(opening, Action.all, pace: 5)
}

// With one story and little work between the steps, many of its chapters are on their way at once.
test "whatever lands in the middle of a story's deliveries, its chapters arrive in order" (
  seed: u64,
) {
  set_time_limit(5m)
  var run = Run(seed, stories: 1)
  opening = List.filled(12, Action.subscribe) + List.filled(3, Action.link)
  choices = List.filled(4, Action.publish)
    + List.filled(3, Action.switch_link)
    + [:retag, :subscribe, :unsubscribe, :change]
  run.play(opening, choices, pace: 3)
}
