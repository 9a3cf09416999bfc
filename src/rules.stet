// The rules that every change to the tables has to follow. `rules` lists them, and each has its own
// function below. All are checked at every save, and one with a `proved require` is also proved of
// every route and job. The prover needs that line to be in `rules` itself.
part of state

pub State is saved_state.Stored {
  keeps_members = true

  fn rules(before: State, after: State, edit tx: Tx) {
    // A new table won't compile until it's listed here. Think whether it needs a rule.
    State {
      stories: _,
      chapters: _,
      texts: _,
      links: _,
      links_revision: _,
      changes: _,
      decisions: _,
      history: _,
      subscriptions: _,
      exclusions: _,
      announcements: _,
      deliveries: _,
      backfills: _,
      catch_ups: _,
      clearings: _,
    } = after

    own_stories = tx.keeps_rule(
      "only its writer can change a story or its tags",
      edits_own_stories(before, after, tx),
    )
    proved require own_stories

    own_chapters = tx.keeps_rule(
      "only its writer can change a story's chapters",
      edits_own_chapters(before, after, tx),
    )
    proved require own_chapters

    tx.guard_rule("only volunteers connect tags", may_edit_links(before, after, tx))
    tx.guard_rule("a link lasts as long as a change names it", keeps_named_links(before, after))

    only_switched = tx.keeps_rule(
      "a link takes effect only by being applied or undone",
      only_switches_links(before, after),
    )
    proved require only_switched

    tx.guard_rule("a link is as its latest standing decision says", obeys_decisions(before, after))

    recorded = tx.keeps_rule(
      "every switch of a link is in the history, once",
      records_every_switch(before, after) and records_nothing_else(before, after, tx),
    )
    proved require recorded

    own_interests = tx.keeps_rule(
      "only a reader can change their subscriptions and exclusions",
      edits_own_interests(before, after, tx),
    )
    proved require own_interests

    never_replaced = tx.keeps_rule(
      "no announcement is replaced by a new one",
      replaces_no_announcement(before, after),
    )
    proved require never_replaced

    own_marks = tx.keeps_rule(
      "only its reader can mark or remove an announcement",
      marks_own_announcements(before, after, tx),
    )
    proved require own_marks

    never_restored = tx.keeps_rule(
      "a removed announcement never comes back",
      restores_no_announcement(before, after),
    )
    proved require never_restored

    tx.guard_rule(
      "an announcement lasts until its story or its reader is gone",
      forgets_no_announcement(before, after, tx),
    )

    scheduled = tx.keeps_rule(
      "a new chapter starts a delivery, and a change of tags a backfill",
      delivers_new_chapters(before, after) and backfills_retagged_stories(before, after),
    )
    proved require scheduled

    guard_quotas(after, edit tx)
  }
}

// Stories

fn edits_own_stories(before: State, after: State, tx: Tx) -> Bool {
  after.stories.all_old_rows(before.stories, story => story.writer == tx.user_id)
    and after.stories.all_new_values(before.stories, story => story.writer, id => id == tx.user_id)
}

fn edits_own_chapters(before: State, after: State, tx: Tx) -> Bool {
  after.chapters.all_changes(before.chapters, (key, _, _) => is_writer(before, tx, key.0))
    and after.texts.all_changes(before.texts, (key, _, _) => is_writer(before, tx, key.0))
}

fn is_writer(state: State, tx: Tx, story_id: Str) -> Bool {
  state.stories.get(story_id)?.writer == tx.user_id
}

// Links

fn may_edit_links(before: State, after: State, tx: Tx) -> Bool {
  tx.role >= roles.volunteer
    or (after.links.all_changes(before.links, (_, _, _) => false)
      and after.changes.all_changes(before.changes, (_, _, _) => false))
}

fn keeps_named_links(before: State, after: State) -> Bool {
  names_none_missing = after.changes.all_new_values(
    before.changes,
    change => change.link_ids(),
    ids => ids.all(id => after.links.has(id)),
  )
  names_none_missing and after.links.all_changes(before.links, (id, _, later) => {
    later is not none or after.changes.count_by(it => it.link, id) == 0
  })
}

// Otherwise a story's topics could change with no preview, catch-up or new revision.
fn only_switches_links(before: State, after: State) -> Bool {
  after.links.all_changes(before.links, (_, earlier, later) => match (earlier, later) {
    (some(was), some(link)) =>
      link == was.switched() and after.links_revision > before.links_revision
    (some(link), none) | (none, some(link)) => link.status != :active
    (none, none) => true
  })
}

fn obeys_decisions(before: State, after: State) -> Bool {
  after.links.all_changes(before.links, (id, _, _) => follows_decisions(after, id))
    and after.decisions.all_changes(
      before.decisions,
      ((id, _), _, _) => follows_decisions(after, id),
    )
}

fn follows_decisions(state: State, id: Str) -> Bool {
  link = state.links.get(id) else return state.decisions.count_under(id) == 0
  not decisions.go_against(state.decisions, id, link)
}

// A new revision has an entry with every link that was edited. Without one, no link is edited.
fn records_every_switch(before: State, after: State) -> Bool {
  if after.links_revision == before.links_revision {
    return after.links.all_changes(before.links, (_, was, link) => was is none or link is none)
  }

  entry = after.history.get(after.links_revision) else return false
  after.links.all_changes(before.links, (id, was, link) => {
    was is none or link is none or entry.links.get(id) == link
  })
}

// No entry is ever edited or removed, and a new one has only what its volunteer has just switched.
fn records_nothing_else(before: State, after: State, tx: Tx) -> Bool {
  after.history.all_changes(before.history, (revision, earlier, later) => {
    earlier is none
      and revision == after.links_revision
      and later is some(entry)
      and entry.by == tx.user_id
      and entry.links.all((id, link) => {
        after.links.get(id) == link and before.links.get(id)?.switched() == link
      })
  })
}

// Readers

fn edits_own_interests(before: State, after: State, tx: Tx) -> Bool {
  after.subscriptions.all_changes(before.subscriptions, (key, _, row) => is_own(tx, key, row))
    and after.exclusions.all_changes(before.exclusions, (key, _, row) => is_own(tx, key, row))
}

fn is_own<T>(tx: Tx, key: ReaderKey, row: Private<T>?) -> Bool {
  key.0 == tx.user_id and (row is none or row?.owner == tx.user_id)
}

// Announcements

fn replaces_no_announcement(before: State, after: State) -> Bool {
  after.announcements.all_changes(before.announcements, (_, earlier, later) => {
    earlier is none or later is none or earlier?.id == later?.id
  })
}

fn marks_own_announcements(before: State, after: State, tx: Tx) -> Bool {
  after.announcements.all_changes(before.announcements, ((_, _, reader), earlier, later) => {
    reader == tx.user_id or later is none or (earlier is none and later?.is_removed == false)
  })
}

fn restores_no_announcement(before: State, after: State) -> Bool {
  after.announcements.all_changes(before.announcements, (_, earlier, later) => {
    earlier?.is_removed != true or later?.is_removed != false
  })
}

// One whose row was deleted any sooner could be made again.
fn forgets_no_announcement(before: State, after: State, tx: Tx) -> Bool {
  after.announcements.all_changes(before.announcements, ((story_id, _, reader), _, later) => {
    later is not none or not after.stories.has(story_id) or tx.members.get(reader) is none
  })
}

fn delivers_new_chapters(before: State, after: State) -> Bool {
  after.chapters.all_changes(before.chapters, (key, earlier, later) => {
    earlier is not none or later is none or delivery.is_scheduled(after.deliveries, key)
  })
}

fn backfills_retagged_stories(before: State, after: State) -> Bool {
  after.stories.all_changes(before.stories, (id, earlier, later) => {
    earlier is none
      or later is none
      or earlier?.written_keys() == later?.written_keys()
      or after.backfills.get(id)?.waiting() is some(:everyone)
  })
}
