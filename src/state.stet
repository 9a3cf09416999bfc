// The stored data, and the rules that every change to it has to follow.
import server/private_rows { Private }
import server/saved_state { Tx }
import server/store
import ./backfill { Backfills }
import ./catch_up { CatchUps }
import ./changes { Change, Changes }
import ./decisions { Decisions }
import ./delivery { Deliveries }
import ./history { ChangeName, Entry, History }
import ./inbox { Announcements }
import ./interests { contents, Exclusions, ReaderKey, Subscriptions }
import ./links { Links, lone_switch, switch_all, topics_of }
import ./roles
import ./stories { Chapter, ChapterKey, Chapters, ChapterText, ChapterTexts, Stories, Story }

pub type State {
  pub stories: Stories = store.Table(),
  pub chapters: Chapters = store.Table(),
  pub texts: ChapterTexts = store.Table(),
  pub links: Links = store.Table(),
  pub links_revision: Int = 0,  // how many times a link or a change has been applied or undone
  pub changes: Changes = store.Table(),
  pub decisions: Decisions = store.Table(),
  pub history: History = store.Table(),
  pub subscriptions: Subscriptions = store.Table(),
  pub exclusions: Exclusions = store.Table(),
  pub announcements: Announcements = store.Table(),
  pub deliveries: Deliveries = store.Table(),
  pub backfills: Backfills = store.Table(),
  pub catch_ups: CatchUps = store.Table(),
}

pub State is store.Tables

// The tables that hold nothing of any reader's. Code that's given only these can't leak that.
pub data Catalog { stories: read Stories, chapters: read Chapters, links: read Links }

pub fn State.catalog(self) -> Catalog {
  Catalog { stories: @stories, chapters: @chapters, links: @links }
}

pub const database = saved_state.Database<State>.new()

pub fn State.revise_story(edit self, id: Str, story: Story, now: Moment) {
  if @stories.get(id)?.written_keys() != story.written_keys() {
    delivery.pin_all(edit self)
    backfill.schedule(edit @backfills, now, id, :everyone)
  }

  @stories.put(id, story)
}

pub fn State.add_chapter(
  edit self,
  key: ChapterKey,
  chapter: Chapter,
  text: ChapterText,
  now: Moment,
) {
  delivery.pin_if_many(edit self)
  @chapters.insert(key, chapter)
  @texts.insert(key, text)
  delivery.schedule(edit @deliveries, now, key.0, first_chapter: key.1)
}

// Undoes a link if it's active, and otherwise applies it.
pub fn State.switch_link(edit self, id: Str, tx: Tx) {
  claim catches_up(old self, self)

  link = @links.get(id) else panic("the caller has just found it")
  decisions.forget(edit @decisions, id)
  @take_step(Entry {
    at: tx.now,
    by: tx.user_id,
    action: history.action_on(link.status),
    change: none,
    links: lone_switch(id, link),
  })
}

// Undoes a change if it's active, and otherwise applies it.
pub fn State.switch_change(edit self, id: Str, tx: Tx) {
  claim catches_up(old self, self)
  claim if (old @changes).row(id) is some(was) {
    if was.status == :active {
      changes.withdraws_only(old @decisions, @decisions, was)
    } else {
      changes.has_made(old @decisions, @decisions, was, @links_revision)
        and @changes.row(id) == Change { ..was, status: :active, revision: @links_revision }
    }
  }

  // All of its links are settled in this one step, and no other is touched.
  claim every link_id: Text {
    if (old @changes).row(id) is some(was) and was.names(link_id) {
      @links.row(link_id) is some(link) and decisions.is_as_decided(@decisions, link_id, link)
    } else {
      @links.row(link_id) == (old @links).row(link_id)
    }
  }

  change = @changes.get(id) else panic("the caller has just found it")
  revision = @links_revision + 1
  switches = changes.decide(edit @decisions, @links, change, revision)
  @changes.put(id, Change { ..change, status: change.status.switched(), revision })
  @take_step(Entry {
    at: tx.now,
    by: tx.user_id,
    action: history.action_on(change.status),
    change: ChangeName { id, note: change.note },
    links: switches,
  })
}

// Switches the entry's links all at once, and records it.
fn State.take_step(edit self, entry: Entry) {
  claim catches_up(old self, self)

  delivery.pin_all(edit self)
  before = copy @links
  switch_all(edit @links, entry.links)
  reached = catch_up.keys_for(before, @links, entry.links.keys(), @subscriptions)
  keys = catch_up.cheapest(reached, @stories.size())
  catch_up.schedule(edit @catch_ups, entry.at, keys, @links_revision)
  @links_revision += 1
  @history.insert(@links_revision, entry)
}

// Whether a catch-up will come to every story that a subscription matches now, and didn't before.
spec fn catches_up(before: State, after: State) -> Bool {
  every story: Story {
    every key: ReaderKey {
      if after.subscriptions.row(key) is some(stored)
          and topics_of(before.links, story) returns had
          and topics_of(after.links, story) returns has
          and contents(stored).matches(has.followed)
          and not contents(stored).matches(had.followed) {
        every id: Text {
          catch_up.is_waiting(after.catch_ups, id, story, before.links_revision)
        }
      }
    }
  }
}

pub fn State.remove_story(edit self, id: Str, now: Moment) {
  @stories.remove(id)
  _ = @chapters.remove_range(:under(id))
  _ = @texts.remove_range(:under(id))
  delivery.schedule(edit @deliveries, now, id)
}

// Deletes some of a removed member's rows, and returns whether there may be more. The library
// calls it as that member.
pub fn State.remove_member(edit self, edit tx: Tx, _member_id: Str) -> Bool {
  // A new table won't compile until it's listed here.
  State {
    stories: _,
    chapters: _,
    texts: _,
    links: _,
    links_revision: _,
    changes: _,
    decisions: _,
    history: _,
    subscriptions: _,
    exclusions: _,
    announcements: _,
    deliveries: _,
    backfills: _,
    catch_ups: _,
  } = self

  _ = @subscriptions.remove_range(:under(tx.user_id))
  _ = @exclusions.remove_range(:under(tx.user_id))
  removed = @announcements.remove_range_by(it => it.all, :under(tx.user_id), limit: 1_000)
  if not removed.is_empty() { return true }

  [id] = @stories.all_with_key(it => it.writer, tx.user_id).limit(1).keys() else return false
  if @stories.get(id)?.writer != tx.user_id { panic("the index finds only this writer's stories") }

  @remove_story(id, tx.now)
  true
}

pub State is saved_state.Stored {
  keeps_members = true

  fn rules(before: State, after: State, edit tx: Tx) {
    // A new table won't compile until it's listed here. Give it a rule, or write `name: _`.
    State {
      stories,
      chapters,
      texts,
      links: _,
      links_revision: _,
      changes: _,
      decisions: _,
      history: _,
      subscriptions,
      exclusions,
      announcements,
      deliveries: _,
      backfills: _,
      catch_ups: _,
    } = after

    only_own_stories = stories.all_old_rows(before.stories, story => story.writer == tx.user_id)
      and stories.all_new_values(before.stories, story => story.writer, id => id == tx.user_id)
    kept_stories = tx.keeps_rule("only its writer can change a story or its tags", only_own_stories)
    proved require kept_stories

    only_own_chapters = chapters.all_changes(before.chapters, ((story_id, _), _, _) => {
      before.stories.get(story_id)?.writer == tx.user_id
    })
      and texts.all_changes(before.texts, ((story_id, _), _, _) => {
        before.stories.get(story_id)?.writer == tx.user_id
      })

    kept_chapters =
      tx.keeps_rule("only its writer can change a story's chapters", only_own_chapters)
    proved require kept_chapters

    only_volunteers = tx.role >= roles.volunteer
      or (after.links.all_changes(before.links, (_, _, _) => false)
        and after.changes.all_changes(before.changes, (_, _, _) => false))
    tx.guard_rule("only volunteers connect tags", only_volunteers)

    no_link_missing = after.changes.all_new_values(
      before.changes,
      change => change.link_ids(),
      ids => ids.all(id => after.links.has(id)),
    )
      and after.links.all_changes(before.links, (id, _, later) => {
        later is not none or after.changes.count_by(it => it.link, id) == 0
      })

    tx.guard_rule("a link lasts as long as a change names it", no_link_missing)

    // Otherwise a story's topics could change with no preview, catch-up or new revision.
    only_switched = after.links.all_changes(
      before.links,
      (_, earlier, later) => match (earlier, later) {
        (some(was), some(link)) =>
          link == was.switched() and after.links_revision > before.links_revision
        (some(link), none) | (none, some(link)) => link.status != :active
        (none, none) => true
      },
    )
    kept_links = tx.keeps_rule("a link takes effect only by being applied or undone", only_switched)
    proved require kept_links

    all_as_decided = after.links.all_changes(
      before.links,
      (id, _, _) => follows_decisions(after, id),
    )
      and after.decisions.all_changes(
        before.decisions,
        ((id, _), _, _) => follows_decisions(after, id),
      )
    tx.guard_rule("a link is as its latest standing decision says", all_as_decided)

    kept_history = tx.keeps_rule(
      "every switch of a link is in the history, once",
      records_every_switch(before, after) and records_nothing_else(before, after, tx),
    )
    proved require kept_history

    only_own_interests = subscriptions.all_changes(
      before.subscriptions,
      (key, _, row) => is_own(tx, key, row),
    ) and exclusions.all_changes(before.exclusions, (key, _, row) => is_own(tx, key, row))
    kept_interests = tx.keeps_rule(
      "only a reader can change their subscriptions and exclusions",
      only_own_interests,
    )
    proved require kept_interests

    never_replaced = announcements.all_changes(before.announcements, (_, earlier, later) => {
      earlier is none or later is none or earlier?.id == later?.id
    })

    kept_announcements = tx.keeps_rule("no announcement is replaced by a new one", never_replaced)
    proved require kept_announcements

    only_own_marks = announcements.all_changes(
      before.announcements,
      ((_, _, reader), earlier, later) => {
        reader == tx.user_id or later is none or (earlier is none and later?.is_removed == false)
      },
    )
    kept_marks = tx.keeps_rule("only its reader can mark or remove an announcement", only_own_marks)
    proved require kept_marks

    never_restored = announcements.all_changes(before.announcements, (_, earlier, later) => {
      earlier?.is_removed != true or later?.is_removed != false
    })

    kept_removals = tx.keeps_rule("a removed announcement never comes back", never_restored)
    proved require kept_removals

    // One whose row was deleted any sooner could be made again.
    never_forgotten = announcements.all_changes(
      before.announcements,
      ((story_id, _, reader), _, later) => {
        later is not none or not stories.has(story_id) or tx.members.get(reader) is none
      },
    )
    tx.guard_rule("an announcement lasts until its story or its reader is gone", never_forgotten)

    all_scheduled = chapters.all_changes(before.chapters, (key, earlier, later) => {
      earlier is not none or later is none or delivery.is_scheduled(after.deliveries, key)
    })
      and stories.all_changes(before.stories, (id, earlier, later) => {
        earlier is none
          or later is none
          or earlier?.written_keys() == later?.written_keys()
          or after.backfills.get(id)?.waiting() is some(:everyone)
      })

    kept_deliveries = tx.keeps_rule(
      "a new chapter starts a delivery, and a change of tags a backfill",
      all_scheduled,
    )
    proved require kept_deliveries

    guard_quotas(after, edit tx)
  }
}

fn follows_decisions(state: State, id: Str) -> Bool {
  link = state.links.get(id) else return state.decisions.count_under(id) == 0
  not decisions.go_against(state.decisions, id, link)
}

fn records_every_switch(before: State, after: State) -> Bool {
  if after.links_revision == before.links_revision { return true }  // Then no link is switched.

  entry = after.history.get(after.links_revision) else return false
  after.links.all_changes(before.links, (id, earlier, later) => {
    earlier is none or later is none or entry.links.get(id) == later
  })
}

// No entry is ever edited or removed, and a new one has only what its volunteer has just switched.
fn records_nothing_else(before: State, after: State, tx: Tx) -> Bool {
  after.history.all_changes(before.history, (revision, earlier, later) => {
    earlier is none
      and revision == after.links_revision
      and later is some(entry)
      and entry.by == tx.user_id
      and entry.links.all((id, link) => {
        after.links.get(id) == link and before.links.get(id)?.switched() == link
      })
  })
}

fn is_own<T>(tx: Tx, key: ReaderKey, row: Private<T>?) -> Bool {
  key.0 == tx.user_id and (row is none or row?.owner == tx.user_id)
}

// A request may go over a quota, and then gets 409 with the message.
fn guard_quotas(state: State, edit tx: Tx) {
  tx.guard_rule(
    "a writer has at most 2,000 stories",
    state.stories.count_by(it => it.writer, tx.user_id) <= 2_000,
    message: "You have too many stories.",
  )
  tx.guard_rule(
    "a writer has at most 50,000 chapters, with 100 MB of text",
    state.chapters.count_by(it => it.writer, tx.user_id) <= 50_000
      and state.chapters.sum_by(it => it.writer, tx.user_id) <= 100_000_000,
    message: "You have no room for this chapter.",
  )
  tx.guard_rule(
    "a reader has at most 200 subscriptions and 1,000 exclusions",
    state.subscriptions.count_under(tx.user_id) <= 200
      and state.exclusions.count_under(tx.user_id) <= 1_000,
    message: "You can have at most 200 subscriptions and 1,000 exclusions.",
  )
}
