// These tests break each rule and quota on purpose. The routes never do, so nothing else
// would notice if a rule were weakened or removed.
import server/members
import ./backfill
import ./changes { Change }
import ./history { Entry }
import ./inbox { Announcement, AnnouncementKey }
import ./links { Link }
import ./samples
import ./site { Site }
import ./state { database }
import ./stories { Chapter }

fn proposal(target: Str) -> Link { samples.proposed(samples.synonym("a", target)) }

fn by_val() -> Tx { Site().tx() }

fn sample_state() -> State {
  var state = State {}
  state.stories.put("tea", samples.story(["Fluff"]))
  state.links.put("active", samples.synonym("a", "c"))
  state.links.put("proposed", proposal("d"))
  state.links.put("undone", samples.synonym("a", "e"))
  state.switch_link("undone", by_val())
  state.changes.put("revive", Change { note: "Revive", apply: ["undone"], undo: [] })
  state.subscriptions.put(("ann", "0"), samples.subscription("ann", ["Fluff"]))
  state.exclusions.put(("ann", "0"), samples.exclusion("ann", "Spiders"))
  state.announcements.put(("tea", 1, "ann"), Announcement { id: "1", at: Moment.epoch() })
  state
}

// Returns the first rule that `user_id` would break by making this edit to the sample state.
fn rule_broken_by(user_id: Str, make_edit: fn(edit State), role: Int) -> Text? {
  before = sample_state()
  var after = copy before, tx = saved_state.fake_tx(user_id, Moment.epoch(), role)
  make_edit(edit after)
  saved_state.run_rules(before, after, edit tx)
  tx.broken_rule.map(rule => "{rule.text()}")
}

fn is_allowed(user_id: Str, make_edit: fn(edit State), role: Int = roles.member) -> Bool {
  rule_broken_by(user_id, make_edit, role) is none
}

test "only its writer can change a story or its tags" {
  user = each("wren", "ann", "")
  reworded = samples.story(["fluff"])
  expect is_allowed(user, state => state.stories.put("tea", reworded)) == (user == "wren")
  expect is_allowed(user, state => state.stories.put("new", reworded)) == (user == "wren")
  expect is_allowed(user, state => state.stories.remove("tea")) == (user == "wren")
}

test "a writer has at most 2,000 stories" {
  total = each(2_000, 2_001)
  allowed = is_allowed(
    "wren",
    state => for i in 1..total { state.stories.put("{i}", samples.story(["Fluff"])) },
  )
  expect allowed == (total == 2_000)
}

// This adds no text, so that each table's rule is tested by itself.
fn add_bare_chapter(edit state: State, chapter: Chapter) {
  state.chapters.put(("tea", 1), chapter)
  delivery.schedule(edit state, Moment.epoch(), ("tea", 1))
}

test "only its writer can change a story's chapters" {
  user = each("wren", "ann", "")
  chapter = Chapter { ..samples.chapter(), writer: user }
  expect is_allowed(user, state => add_bare_chapter(edit state, chapter)) == (user == "wren")
  expect is_allowed(user, state => state.texts.put(("tea", 1), "Forged.")) == (user == "wren")
}

test "a new chapter starts a delivery, and a change of tags a backfill" {
  (chapter, retagged) = (samples.chapter(), samples.story(["Angst"]))
  expect is_allowed("wren", state => state.add_chapter(("tea", 1), chapter, "a", Moment.epoch()))
  expect is_allowed("wren", state => state.revise_story("tea", retagged, Moment.epoch()))

  // One that's under way won't do, since it has passed some subscriptions.
  is_under_way = each(false, true)
  expect not is_allowed("wren", state => {
    if each(true, false) {
      state.chapters.put(("tea", 1), chapter)
    } else {
      state.stories.put("tea", retagged)
    }

    if is_under_way {
      state.deliveries.put(("tea", 1), delivery.Delivery {
        due: Moment.epoch(),
        last_done: ("bo", "0"),
      })

      state.backfills.put("tea", backfill.Backfill {
        due: Moment.epoch(),
        audience: :everyone,
        last_done: ("bo", "0"),
      })
    }
  })
}

test "a new chapter can't be left to a delivery that's for only some readers" {
  number = each(1, 2)
  expect not is_allowed("wren", state => {
    state.chapters.put(("tea", number), samples.chapter())
    state.deliveries.put(("tea", 1), delivery.Delivery { due: Moment.epoch(), pinned: Set() })
  })
}

test "a change of tags is backfilled for everyone" {
  expect not is_allowed("wren", state => {
    state.stories.put("tea", samples.story(["Angst"]))
    backfill.schedule(edit state.backfills, Moment.epoch(), "tea", :naming(Set()))
  })
}

test "a writer has at most 100 MB of text" {
  size = each(100_000_000, 100_000_001)
  chapter = Chapter { ..samples.chapter(), text_bytes: size }
  allowed = is_allowed("wren", state => add_bare_chapter(edit state, chapter))
  expect allowed == (size == 100_000_000)
}

test "only volunteers connect tags" {
  role = each(roles.member, roles.volunteer, roles.admin)
  allowed = is_allowed("val", state => state.links.put("1", proposal("b")), role)
  expect allowed == (role != roles.member)
  expect is_allowed("val", state => state.switch_link("active", by_val()), role) == allowed
  expect is_allowed("val", state => state.changes.remove("revive"), role) == allowed
}

fn volunteer_may(make_edit: fn(edit State)) -> Bool {
  is_allowed("val", make_edit, roles.volunteer)
}

test "a link takes effect only by being applied or undone" {
  expect volunteer_may(state => state.switch_link("proposed", by_val()))
  expect volunteer_may(state => state.links.remove("proposed"))
  expect not volunteer_may(state => state.links.remove("active"))
  expect not volunteer_may(state => state.links.put("new", samples.synonym("a", "b")))
  expect not volunteer_may(state => state.links.put("proposed", proposal("d").switched()))

  // This breaks the history's rule too.
  expect rule_broken_by("val", state => {
    state.links.put("active", samples.synonym("a", "b"))
    state.links_revision += 1
  }, roles.volunteer) == "a link takes effect only by being applied or undone"
}

test "a link lasts as long as a change names it" {
  id = each("active", "missing")
  change = Change { note: "Drop", apply: [], undo: [id] }
  expect volunteer_may(state => state.changes.put("drop", change)) == (id == "active")
  expect not volunteer_may(state => state.links.remove("undone"))
}

test "a link is as its latest standing decision says" {
  is_active = each(true, false)
  expect volunteer_may(state => state.decisions.put(("active", 1), is_active)) == is_active
  expect not volunteer_may(state => state.decisions.put(("missing", 1), is_active))
  expect volunteer_may(state => state.switch_change("revive", by_val()))
  expect not volunteer_may(state => {
    state.switch_change("revive", by_val())
    state.decisions.remove(("undone", state.links_revision))
  })
}

// Returns whether Val may apply a link if its entry is then edited like this.
fn may_record(make_edit: fn(edit Entry)) -> Bool {
  volunteer_may(state => {
    state.switch_link("proposed", by_val())
    _ = state.history.update(state.links_revision, entry => make_edit(edit entry))
  })
}

test "every switch of a link is in the history, once" {
  expect may_record(_ => {})
  expect not may_record(entry => entry.links = Map())
  expect not may_record(entry => entry.links["proposed"] = proposal("d"))
  expect not may_record(entry => entry.links["active"] = samples.synonym("a", "c"))
  expect not may_record(entry => entry.by = "vic")
  expect not volunteer_may(state => state.history.remove(1))
  expect not volunteer_may(state => { _ = state.history.update(1, it => it.links = Map()) })

  is_repeated = each(true, false)
  expect not volunteer_may(state => {
    state.switch_link("proposed", by_val())
    entry = state.history.get(2) else panic("the switch has just made it")
    if is_repeated { state.history.put(3, entry) } else { state.history.remove(2) }
  })
}

test "the history's rule sees for itself that a link was switched with no new revision" {
  var after = sample_state()
  after.links.put("proposed", proposal("d").switched())
  expect not records_every_switch(sample_state(), after)
}

test "only a reader can change their subscriptions and exclusions" {
  user = each("ann", "bo", "")
  expect is_allowed(user, state => state.subscriptions.remove(("ann", "0"))) == (user == "ann")
  expect is_allowed(user, state => state.exclusions.remove(("ann", "0"))) == (user == "ann")

  (subscription, exclusion) = (samples.subscription("bo", ["Tea"]), samples.exclusion("bo", "Rain"))
  expect not is_allowed(user, state => state.subscriptions.put(("ann", "1"), subscription))
  expect not is_allowed(user, state => state.exclusions.put(("ann", "1"), exclusion))
}

test "a reader has at most 200 subscriptions and 1,000 exclusions" {
  extra = each(0, 1)
  expect (extra == 0) == is_allowed(
    "ann",
    state => for i in 0..200 + extra {
      state.subscriptions.put(("ann", "{i}"), samples.subscription("ann", ["Fluff"]))
    },
  )
  expect (extra == 0) == is_allowed(
    "ann",
    state => for i in 0..1_000 + extra {
      state.exclusions.put(("ann", "{i}"), samples.exclusion("ann", "Spiders"))
    },
  )
}

test "no announcement is replaced by a new one" {
  id = each("1", "2")
  announcement = Announcement { id, at: Moment.epoch(), is_read: true }
  expect is_allowed("ann", state => state.announcements.put(("tea", 1, "ann"), announcement))
    == (id == "1")
}

test "only its reader can mark or remove an announcement" {
  user = each("ann", "bo", "")
  announcement = Announcement { id: "1", at: Moment.epoch(), is_read: true }
  expect is_allowed(user, state => state.announcements.put(("tea", 1, "ann"), announcement))
    == (user == "ann")

  // Nor can anyone else have it arrive already removed.
  key: AnnouncementKey = ("tea", each(1, 2), "ann")
  removed = Announcement { id: "{key.1}", at: Moment.epoch(), is_removed: true }
  expect is_allowed(user, state => state.announcements.put(key, removed)) == (user == "ann")
}

test "a removed announcement never comes back" {
  var tx = saved_state.fake_tx("ann", Moment.epoch()), removed = sample_state()
  inbox.remove(edit removed.announcements, ("tea", 1, "ann"))
  saved_state.run_rules(removed, sample_state(), edit tx)
  expect tx.broken_rule.map(rule => "{rule.text()}") == "a removed announcement never comes back"
}

test "an announcement lasts until its story or its reader is gone" {
  (has_story, has_reader) = (each(true, false), each(true, false))
  var tx = saved_state.fake_tx("", Moment.epoch()), before = sample_state()
  reader = members.add_account(edit tx, "bo", members.no_password(), database).id
  key: AnnouncementKey =
    (if has_story { "tea" } else { "deleted" }, 1, if has_reader { reader } else { "left" })
  before.announcements.put(key, Announcement { id: "2", at: Moment.epoch() })

  var after = copy before
  after.announcements.remove(key)
  saved_state.run_rules(before, after, edit tx)
  expect (tx.broken_rule is not none) == (has_story and has_reader)
}
