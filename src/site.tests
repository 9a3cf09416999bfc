// A site with no server, for the tests that add rows and run the background jobs themselves.
import random { Rng }
import server/saved_state { Tx }
import ./backfill
import ./catch_up
import ./changes { Change }
import ./clearing
import ./delivery
import ./job_step { BatchSize }
import ./links { Link }
import ./roles
import ./samples
import ./state { State }
import ./stories { Story }

// The id of a link or a change is its position. Those of chapters and subscriptions are in order of
// time, as the server's are.
pub type Site {
  pub batch: BatchSize,
  pub state: State = State {},
  pub now: Moment = Moment.epoch(),
  ids: Int = 0,
}

pub fn Site.new(batch: BatchSize = 10) -> Site { Site { batch } }

fn Site.new_id(edit self) -> Text {
  @ids += 1
  @ids.zero_pad(6)
}

// Val is the site's volunteer.
pub fn Site.tx(self) -> Tx { saved_state.fake_tx("val", @now, roles.volunteer) }

pub fn Site.subscribe(edit self, reader: Str, tags: [Str]) {
  id = @new_id()
  @state.subscriptions.insert((reader, id), samples.subscription(reader, tags))
}

pub fn Site.drop_newest_subscription(edit self, reader: Str) {
  key = @state.subscriptions.all().under(reader).keys().last() else panic("they have none")
  @state.subscriptions.remove(key)
}

// Adds a story, or changes its tags.
pub fn Site.write(edit self, story: Str, tags: [Str]) { @save(story, samples.story(tags)) }

pub fn Site.save(edit self, id: Str, story: Story) {
  if @state.stories.has(id) {
    @state.revise_story(id, story, @now)
  } else {
    @state.stories.insert(id, story)
  }
}

pub fn Site.publish(edit self, story: Str) {
  chapter = samples.chapter(@new_id())
  @state.add_chapter((story, @state.chapters.count_under(story) + 1), chapter, "a", @now)
}

pub fn Site.delete(edit self, story: Str) { @state.remove_story(story, @now) }

// Returns the link's id.
pub fn Site.propose(edit self, link: Link) -> Text {
  id = "{@state.links.size()}"
  @state.links.insert(id, samples.proposed(link))
  id
}

// Returns the change's id.
pub fn Site.propose_change(edit self, change: Change) -> Text {
  id = "{@state.changes.size()}"
  @state.changes.insert(id, change)
  id
}

pub fn Site.switch_link(edit self, id: Str) { @state.switch_link(id, @tx()) }

pub fn Site.switch_change(edit self, id: Str) { @state.switch_change(id, @tx()) }

// Applies these links as one change, and returns its id.
pub fn Site.connect(edit self, links: [Link]) -> Text {
  apply = links.map(link => @propose(link))
  change = @propose_change(Change { note: "Tidy", apply, undo: [] })
  @switch_change(change)
  change
}

pub type Job = delivery | backfill | catch_up | clearing

// Does one batch of a job, at the row that `pick` chooses from those that are due, which are in
// order of time. Returns false if there are none.
fn Site.run_batch(edit self, job: Job, pick: fn(Size) -> Int) -> Bool {
  tx = @tx()
  match job {
    :delivery => {
      key = picked(@state.deliveries.all_by(it => it.due.index).keys(), pick) else return false
      delivery.deliver(edit @state, tx, key, @batch)
    }
    :backfill => {
      story_id = picked(@state.backfills.all_by(it => it.due.index).keys(), pick) else return false
      backfill.fill(edit @state, tx, story_id, @batch)
    }
    :catch_up => {
      tag = picked(@state.catch_ups.all_by(it => it.due.index).keys(), pick) else return false
      catch_up.advance(edit @state, tx, tag, @batch)
    }
    :clearing => {
      story_id = picked(@state.clearings.all_by(it => it.due.index).keys(), pick) else return false
      clearing.clear(edit @state, tx, story_id, @batch)
    }
  }

  true
}

fn picked<K: Copy + Owned>(keys: [K], pick: fn(Size) -> Int) -> K? {
  if keys.is_empty() { none } else { keys[pick(keys.size)] }
}

// Does one batch of a job as the server would, at the row that's been due longest.
pub fn Site.step(edit self, job: Job) -> Bool { @run_batch(job, _ => 0) }

// Lets one job get ahead of the others, as it does when those have a backlog.
pub fn Site.finish(edit self, job: Job) {
  while @step(job) {}
}

// A turn is one batch for each job, so a count of turns stands for a time. Returns false if there
// was nothing to do.
pub fn Site.take_turn(edit self) -> Bool {
  @now += 1s
  was_busy = @has_work()
  for job in Job.all { _ = @step(job) }
  was_busy
}

// Returns how many turns it took to come to rest.
pub fn Site.settle(edit self) -> Int {
  var turns = 0
  while @take_turn() { turns += 1 }
  turns
}

// Does one tiny batch of any job, at any row. Returns false if there was nothing to do.
pub fn Site.step_at_random(edit self, edit rng: Rng) -> Bool {
  if not @has_work() { return false }

  @batch = 1 + rng.below(2)
  loop {
    job = Job.all[rng.below(Job.all.size)]
    if @run_batch(job, count => rng.below(count)) { return true }
  }
}

fn Site.has_work(self) -> Bool {
  @state.deliveries.size()
      + @state.backfills.size()
      + @state.catch_ups.size()
      + @state.clearings.size()
    > 0
}

// Returns the story and the number of each of a reader's announcements, newest first.
pub fn Site.inbox(self, reader: Str) -> List<(Text, Int)> {
  keys = @state.announcements.all_by(it => it.all).under(reader).reversed().keys()
  keys.map(((story, number, _)) => (story, number))
}

// The same, with just the numbers.
pub fn Site.numbers(self, reader: Str) -> List<Int> { @inbox(reader).map(((_, number)) => number) }
