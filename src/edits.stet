// The edits that touch several tables, or leave work for the background jobs.
part of state

pub fn State.revise_story(edit self, id: Str, story: Story, now: Moment) {
  if @stories.get(id)?.written_keys() != story.written_keys() {
    delivery.pin_all(edit self)
    backfill.schedule(edit @backfills, now, id, :everyone)
  }

  @stories.put(id, story)
}

pub fn State.add_chapter(
  edit self,
  key: ChapterKey,
  chapter: Chapter,
  text: ChapterText,
  now: Moment,
) {
  @chapters.insert(key, chapter)
  @texts.insert(key, text)
  delivery.schedule(edit self, now, key)
}

// Undoes a link if it's active, and otherwise applies it.
pub fn State.switch_link(edit self, id: Str, tx: Tx) {
  claim catches_up(old self, self)

  link = @links.get(id) else panic("the caller has just found it")
  decisions.forget(edit @decisions, id)
  @take_step(Entry {
    at: tx.now,
    by: tx.user_id,
    action: history.action_on(link.status),
    change: none,
    links: lone_switch(id, link),
  })
}

// Undoes a change if it's active, and otherwise applies it.
pub fn State.switch_change(edit self, id: Str, tx: Tx) {
  claim catches_up(old self, self)
  claim if (old @changes).row(id) is some(was) {
    if was.status == :active {
      changes.withdraws_only(old @decisions, @decisions, was)
    } else {
      changes.has_made(old @decisions, @decisions, was, @links_revision)
        and @changes.row(id) == Change { ..was, status: :active, revision: @links_revision }
    }
  }

  // All of its links are settled in this one step, and no other is touched.
  claim every link_id: Text {
    if (old @changes).row(id) is some(was) and was.names(link_id) {
      @links.row(link_id) is some(link) and decisions.is_as_decided(@decisions, link_id, link)
    } else {
      @links.row(link_id) == (old @links).row(link_id)
    }
  }

  change = @changes.get(id) else panic("the caller has just found it")
  revision = @links_revision + 1
  switches = changes.decide(edit @decisions, @links, change, revision)
  @changes.put(id, Change { ..change, status: change.status.switched(), revision })
  @take_step(Entry {
    at: tx.now,
    by: tx.user_id,
    action: history.action_on(change.status),
    change: ChangeName { id, note: change.note },
    links: switches,
  })
}

// Switches the entry's links all at once, and records it.
fn State.take_step(edit self, entry: Entry) {
  claim catches_up(old self, self)

  delivery.pin_all(edit self)
  before = copy @links
  switch_all(edit @links, entry.links)
  reached = catch_up.keys_for(before, @links, entry.links.keys(), @subscriptions)
  keys = catch_up.cheapest(reached, @stories.size())
  catch_up.schedule(edit @catch_ups, entry.at, keys, @links_revision)
  @links_revision += 1
  @history.insert(@links_revision, entry)
}

pub fn State.remove_story(edit self, id: Str, now: Moment) {
  @stories.remove(id)
  _ = @chapters.remove_range(:under(id))
  _ = @texts.remove_range(:under(id))
  _ = @deliveries.remove_range(:under(id))
  clearing.schedule(edit @clearings, now, id)
}

// Deletes some of a removed member's rows, and returns whether there may be more. The library
// calls it as that member.
pub fn State.remove_member(edit self, edit tx: Tx, _member_id: Str) -> Bool {
  // A new table won't compile until it's listed here.
  State {
    stories: _,
    chapters: _,
    texts: _,
    links: _,
    links_revision: _,
    changes: _,
    decisions: _,
    history: _,
    subscriptions: _,
    exclusions: _,
    announcements: _,
    deliveries: _,
    backfills: _,
    catch_ups: _,
    clearings: _,
  } = self

  _ = @subscriptions.remove_range(:under(tx.user_id))
  _ = @exclusions.remove_range(:under(tx.user_id))
  removed = @announcements.remove_range_by(it => it.all, :under(tx.user_id), limit: 1_000)
  if not removed.is_empty() { return true }

  [id] = @stories.all_with_key(it => it.writer, tx.user_id).limit(1).keys() else return false
  if @stories.get(id)?.writer != tx.user_id { panic("the index finds only this writer's stories") }

  @remove_story(id, tx.now)
  true
}
