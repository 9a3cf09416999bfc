// A site with no server, for the tests of how soon announcements come. Its jobs take turns as the
// server's do, each at the row that's been due longest. A turn is one small batch for each job, so
// a count of turns stands for a time.
import server/private_rows { Private }
import server/saved_state { Tx }
import ./backfill
import ./catch_up
import ./changes { Change }
import ./delivery
import ./interests { Subscription }
import ./links { Link }
import ./samples
import ./state { State }
import ./stories { Chapter }
import ./tags { Tag }

pub type Site {
  pub readonly batch: Size,
  pub state: State = State {},
  now: Moment = Moment.epoch(),
  ids: Int = 0,
}

pub fn Site.new(batch: Size = 10) -> Site { Site { batch } }

fn Site.new_id(edit self) -> Text {
  @ids += 1
  @ids.zero_pad(6)
}

fn Site.tx(self) -> Tx { saved_state.fake_tx("", @now) }

pub fn Site.subscribe(edit self, reader: Str, tags: [Str]) {
  (id, subscription) = (@new_id(), Subscription { tags: tags.map(wording => Tag(wording)) })
  @state.subscriptions.insert((reader, id), Private(reader, subscription))
}

// Adds a story, or changes its tags.
pub fn Site.write(edit self, story: Str, tags: [Str]) {
  if @state.stories.has(story) {
    @state.revise_story(story, samples.story(tags), @now)
  } else {
    @state.stories.insert(story, samples.story(tags))
  }
}

pub fn Site.publish(edit self, story: Str) {
  chapter = Chapter { id: @new_id(), writer: "wren", title: "Next", text_bytes: 1 }
  @state.add_chapter((story, @state.chapters.count_under(story) + 1), chapter, "a", @now)
}

// Applies these links as one change, and returns its id.
pub fn Site.connect(edit self, links: [Link]) -> Text {
  var apply = List<Text>()
  for link in links {
    id = @new_id()
    @state.links.insert(id, Link { ..link, status: :proposed })
    apply.push(id)
  }

  change = @new_id()
  @state.changes.insert(change, Change { note: "Tidy", apply, undo: [] })
  @switch(change)
  change
}

pub fn Site.switch(edit self, change: Str) { @state.switch_change(change, @tx()) }

// Returns false if there was nothing to do.
pub fn Site.take_turn(edit self) -> Bool {
  @now += 1s
  tx = @tx()
  is_busy = @state.deliveries.size() + @state.backfills.size() + @state.catch_ups.size() > 0
  if @state.deliveries.all_by(it => it.due.index).limit(1).keys() is [key] {
    delivery.deliver(edit @state, tx, key, @batch)
  }

  if @state.backfills.all_by(it => it.due.index).limit(1).keys() is [story_id] {
    backfill.fill(edit @state, tx, story_id, @batch)
  }

  if @state.catch_ups.all_by(it => it.due.index).limit(1).keys() is [key] {
    catch_up.advance(edit @state, tx, key, @batch)
  }

  is_busy
}

// Lets the deliveries get ahead of the other jobs, as they do when those have a backlog.
pub fn Site.deliver_new_chapters(edit self) {
  while @state.deliveries.all_by(it => it.due.index).limit(1).keys() is [key] {
    delivery.deliver(edit @state, @tx(), key, @batch)
  }
}

// Returns how many turns it took to come to rest.
pub fn Site.settle(edit self) -> Int {
  var turns = 0
  while @take_turn() { turns += 1 }
  turns
}

// Returns the story and the number of each of a reader's announcements, newest first.
pub fn Site.inbox(self, reader: Str) -> List<(Text, Int)> {
  keys = @state.announcements.all_by(it => it.all).under(reader).reversed().keys()
  keys.map(((story, number, _)) => (story, number))
}
