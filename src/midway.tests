// Draws changes that land in the middle of deliveries, backfills and catch-ups, which here take a
// row or two at a time, in any order. An inbox then depends on how far they had come, so the model
// gives bounds: nothing that was never owed, and once the work is done, all that's owed now.
import random { Rng }
import server/private_rows { Private }
import server/saved_state { Tx }
import ./backfill
import ./catch_up
import ./delivery
import ./inbox { Announcement, AnnouncementKey }
import ./interests { Subscription }
import ./model { World }
import ./samples
import ./state { State }
import ./stories { Chapter }
import ./tags

type Action =
  | retag
  | publish
  | delete
  | subscribe
  | unsubscribe
  | link
  | switch_link
  | change
  | switch_change
  | mark_read
  | remove_for_story

// The id of a story, a link, a change or a reader is its position in `world`. That of a chapter or
// a subscription is the step that made it.
type Run {
  rng: Rng,
  state: State = State {},
  world: World = World {},
  step: Int = 0,
  seen: Map<AnnouncementKey, Announcement> = Map(),
}

fn id_at(step: Int) -> Text { step.zero_pad(4) }

fn position(id: Str) -> Int { id.to_int() else panic("an id is a position") }

fn Run.new(seed: u64, stories: Int) -> Run {
  var run = Run { rng: random.new(seed) }
  run.world.readers = List.filled(4, model.Reader {})
  for at in 0..stories {
    run.world.stories.push(model.some_story(edit run.rng))
    run.state.stories.insert("{at}", samples.story_from(run.world.stories[at]))
  }

  run
}

fn Run.take_step(edit self, action: Action, tx: Tx) {
  now = tx.now
  @step += 1
  (who, at) = (@rng.below(@world.readers.size), @rng.below(@world.stories.size))
  needs_story = action is :retag | :publish | :delete | :remove_for_story
  if needs_story and @world.stories[at].is_deleted { return }

  match action {
    :retag => {
      story = model.some_story(edit @rng)
      @state.revise_story("{at}", samples.story_from(story), now)
      @world.stories[at] = model.Story { ..story, chapters: @world.stories[at].chapters }
    }
    :publish => {
      @world.stories[at].chapters.push(@step)
      chapter = Chapter { id: id_at(@step), writer: "wren", title: "Next", text_bytes: 1 }
      @state.add_chapter(("{at}", @world.stories[at].chapters.size), chapter, "a", now)
    }
    :delete => if @rng.below(3) == 0 {
      @state.remove_story("{at}", now)
      @world.stories[at].is_deleted = true
    }
    :subscribe => {
      wanted = model.some_tags(edit @rng)
      subscription = Subscription { tags: wanted.map(wording => tags.Tag(wording)) }
      @state.subscriptions.insert(("{who}", id_at(@step)), Private("{who}", subscription))
      @world.readers[who].subscriptions.push(model.Subscription { tags: wanted, since: @step })
    }
    :unsubscribe => if @world.readers[who].subscriptions.pop() is some(last) {
      @state.subscriptions.remove(("{who}", id_at(last.since)))
    }
    :link => {
      link = model.some_link(edit @rng, is_active: false)
      id = "{@world.links.size}"
      if not @state.links.has_conflict(id, samples.link_from(link)) {
        @state.links.insert(id, samples.link_from(link))
        @world.links.push(link)
        @switch_link(@world.links.size - 1, tx)
      }
    }
    // The latest links are those whose work may still be under way.
    :switch_link => if not @world.links.is_empty() {
      @switch_link(@world.links.size - 1 - @rng.below(min(@world.links.size, 3)), tx)
    }
    :change => if not @world.links.is_empty() {
      change = model.some_change(edit @rng, @world.links.size)
      @state.changes.insert("{@world.changes.size}", samples.change_from(change))
      @world.changes.push(change)
      @switch_change(@world.changes.size - 1, tx)
    }
    :switch_change => if not @world.changes.is_empty() {
      @switch_change(@rng.below(@world.changes.size), tx)
    }
    :mark_read => if @rng.choice(@state.announcements.all().keys()) is some(key) {
      _ = @state.announcements.update(key, announcement => { announcement.is_read = true })
      @seen[key].is_read = true
    }
    // Only those that have arrived are removed, and the rest still have to come.
    :remove_for_story => {
      inbox.remove_for_story(edit @state.announcements, @state.chapters, "{at}", "{who}")
      for key in @seen.keys() {
        if key.0 == "{at}" and key.2 == "{who}" { @seen[key].is_removed = true }
      }
    }
  }

  @world.announce()
  @world.note_streaks(@step)
}

fn Run.switch_link(edit self, at: Int, tx: Tx) {
  @state.switch_link("{at}", tx)
  @world.switch_link(at)
}

fn Run.switch_change(edit self, at: Int, tx: Tx) {
  @state.switch_change("{at}", tx)
  @world.switch_change(at)
}

// Does one small batch of any waiting work. Returns false if there was none.
fn work_on(edit state: State, edit rng: Rng, tx: Tx) -> Bool {
  if state.deliveries.size() + state.backfills.size() + state.catch_ups.size() == 0 { return false }

  batch = 1 + rng.below(2)
  loop {
    match rng.below(3) {
      0 => {
        key = rng.choice(state.deliveries.all_by(it => it.due.index).keys()) else continue
        delivery.deliver(edit state, tx, key, batch)
      }
      1 => {
        story_id = rng.choice(state.backfills.all().keys()) else continue
        backfill.fill(edit state, tx, story_id, batch)
      }
      else => {
        tag = rng.choice(state.catch_ups.all().keys()) else continue
        catch_up.advance(edit state, tx, tag, batch)
      }
    }

    return true
  }
}

// Checks the announcements that this state has gained since the last step.
fn Run.expect_in_order(self, state: State) {
  for who, reader in @world.readers {
    owed = @world.owed_to(reader)
    for (at, later) in owed {
      key: AnnouncementKey = ("{at}", later, "{who}")
      arrived = state.announcements.get(key) else continue
      if @seen.has(key) { continue }

      for earlier in 1..later {
        if owed.has((at, earlier)) and reader.must_precede(at, earlier, later) {
          expect state.announcements.get(("{at}", earlier, "{who}")) is some(it)
            and it.id < arrived.id
        }
      }
    }
  }
}

fn Run.expect_each_announced_once(edit self) {
  for (key, announcement) in @state.announcements.all().to_list() {
    (story_id, number, reader) = key
    expect @world.readers[position(reader)].told_of.has((position(story_id), number))
    first = copy @seen.get_or_insert(key, Announcement { ..announcement, is_removed: false })
    expect announcement == first
  }

  for key, _ in @seen {
    expect @state.announcements.has(key) or @world.stories[position(key.0)].is_deleted
  }
}

// This finishes the work on a copy, so that the next step still finds it half done.
fn Run.expect_none_missed(edit self, tx: Tx) {
  var settled = copy @state
  while work_on(edit settled, edit @rng, tx) {}
  @expect_in_order(settled)
  for who, reader in @world.readers {
    for (at, number) in @world.owed_to(reader) {
      expect settled.announcements.has(("{at}", number, "{who}"))
    }
  }

  expect settled.announcements.all().keys().all(key => settled.stories.has(key.0))
}

// Takes the opening steps and then drawn ones, with up to `pace` batches of work after each.
fn Run.play(edit self, opening: [Action], choices: [Action], pace: Int) {
  tx = saved_state.fake_tx("", Clock.now())
  actions = List.filled_by(42, _ => choices[@rng.below(choices.size)])
  for action in opening + actions {
    @take_step(action, tx)
    for _ in 0..@rng.below(pace + 1) { _ = work_on(edit @state, edit @rng, tx) }
    @expect_in_order(@state)
    @expect_each_announced_once()
    @expect_none_missed(tx)
  }
}

test "whatever lands in the middle of a delivery, each chapter is announced, and once" (seed: u64) {
  set_time_limit(5m)
  var run = Run(seed, stories: 5)
  opening = List.filled(10, Action.subscribe) + List.filled(6, Action.publish)
  run.play(opening, Action.all, pace: 5)
}

// With one story and little work between the steps, many of its chapters are on their way at once.
test "whatever lands in the middle of a story's deliveries, its chapters arrive in order" (
  seed: u64,
) {
  set_time_limit(5m)
  var run = Run(seed, stories: 1)
  opening = List.filled(12, Action.subscribe) + List.filled(3, Action.link)
  choices = List.filled(4, Action.publish)
    + List.filled(3, Action.switch_link)
    + [:retag, :subscribe, :unsubscribe, :change]
  run.play(opening, choices, pace: 3)
}
