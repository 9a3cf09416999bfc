// How soon announcements come. test/announcing.py times the same cases on the built server.
import random { Rng }
import ./model
import ./samples
import ./site { Site }

const readers = 30

// Nobody is owed any of its chapters.
fn archive(take start: Site = Site(), stories: Int = 60) -> Site {
  var site = start
  for at in 0..stories {
    site.write("old {at}", ["Star Trek", "Fluff"])
    site.publish("old {at}")
  }

  site.subscribe("ann", ["Flufff"])
  for who in 0..readers {
    site.subscribe("reader {who}", ["Fluff"])
    site.subscribe("reader {who}", ["Fluff", "Angst"])
    site.subscribe("reader {who}", ["Star Trek", "Slow Burn"])
  }

  _ = site.settle()
  site
}

fn Site.all_have(self, inbox: [(Text, Int)]) -> Bool {
  List.filled_by(readers, who => @inbox("reader {who}")).all(found => found == inbox)
}

test "a new story is announced while a volunteer keeps merging" {
  var site = archive()
  for n in 0..6 { site.subscribe("reader {n * 5}", ["Fluf{n}"]) }
  site.write("new", ["Star Trek", "Fluff", "Angst"])
  for n in 0..6 {
    _ = site.connect([samples.synonym("Fluf{n}", "Fluff")])
    for _ in 0..5 { _ = site.take_turn() }
    if n is 0 | 5 { site.publish("new") }
    for _ in 0..15 { _ = site.take_turn() }
    expect site.all_have(if n < 5 { [("new", 1)] } else { [("new", 2), ("new", 1)] })
    expect site.inbox("ann").is_empty()
  }
}

type Meddling = merger | category | large_change | switch | retag

// Changes tags before each turn, in ways that take no story from those who follow "Fluff". Returns
// whether `is_done` within `limit` turns.
fn Site.meddle_until(edit self, limit: Int, seed: u64, is_done: fn(Site) -> Bool) -> Bool {
  var rng = random.new(seed), changes = List<Text>()
  for _ in 0..limit {
    tag = "tag {changes.size}"
    match Meddling.all[rng.below(Meddling.all.size)] {
      :merger => changes.push(@connect([samples.synonym(tag, "Fluff")]))
      :category => changes.push(@connect([samples.broader("Star Trek", tag)]))
      :large_change => {
        changes.push(@connect(List.filled_by(11, n => samples.synonym("{tag} {n}", "Fluff"))))
      }
      :switch => if rng.choice(changes) is some(change) { @switch_change(change) }
      :retag => @write("tea", ["Fluff", "draft {rng.below(9)}"])
    }

    _ = @take_turn()
    if is_done(self) { return true }
  }

  false
}

// Its latecomers follow "Comfort", which a change has just given to every story. So they're owed
// all of the chapters, and the other readers have just those of Tea.
fn busy_archive(chapters: Int) -> Site {
  var start = Site()
  for who in 0..15 { start.subscribe("latecomer {who}", ["Comfort"]) }
  for n in 0..9 { start.subscribe("ann", ["tag {n}"]) }

  var site = archive(start, stories: 12)
  site.write("tea", ["Fluff"])
  for _ in 0..chapters {
    site.publish("tea")
    _ = site.settle()
  }

  _ = site.connect([samples.broader("Fluff", "Comfort")])
  site
}

fn Site.turns_for_all(self) -> Int { @state.subscriptions.size() / @batch + 1 }

type Earlier = Int where 0 <= it <= 3

test "however tags keep changing, a new chapter takes one pass over the subscriptions" (
  seed: u64,
  earlier: Earlier,
) {
  set_time_limit(2m)
  var site = busy_archive(earlier)
  site.publish("tea")
  expected: List<(Text, Int)> = List.filled_by(earlier + 1, at => ("tea", earlier + 1 - at))
  expect site.meddle_until(site.turns_for_all(), seed, it => it.all_have(expected))
}

test "however tags keep changing, older chapters take one pass for each story" (seed: u64) {
  set_time_limit(2m)
  var site = busy_archive(1)
  expect site.meddle_until(site.state.stories.size() * site.turns_for_all(), seed, it => {
    List.filled_by(15, who => it.inbox("latecomer {who}").size).all(size => size == 13)
  })
}

const upload_batch = 100

// Returns the turns from the first chapter until the site is at rest. `gaps` has the turns that the
// writer lets pass after each.
fn turns_to_upload(gaps: [Int], is_tagged_first: Bool) -> Int {
  var site = Site(upload_batch)
  for who in 0..readers { site.subscribe("reader {who}", ["Fluff"]) }
  site.write("epic", if is_tagged_first { ["Fluff"] } else { [] })
  for gap in gaps {
    site.publish("epic")
    for _ in 0..gap { _ = site.take_turn() }
  }

  if not is_tagged_first {
    _ = site.settle()
    site.write("epic", ["Fluff"])
  }

  taken = gaps.sum() + site.settle()
  expect site.state.announcements.size() == readers * gaps.size
  taken
}

test "uploading a finished story takes at most twice as long as tagging it afterwards" {
  gaps = List.filled(100, 0)
  expect turns_to_upload(gaps, true) <= 2 * turns_to_upload(gaps, false)
}

test "however a story's chapters are spaced, the work keeps in step with the announcements" (
  seed: u64,
) {
  set_time_limit(2m)
  var rng = random.new(seed)
  (chapters, burst) = (40 + rng.below(60), 1 + rng.below(40))
  gaps = List.filled_by(chapters, _ => if rng.below(burst) == 0 { rng.below(3) } else { 0 })
  full_batches = readers * chapters / upload_batch
  expect turns_to_upload(gaps, true) <= gaps.sum() + 2 * full_batches
}

// Enough turns to go through the stories twice, with a few to spare.
fn Site.turns_for_stories(self) -> Int { 2 * @state.stories.size() / @batch + 3 }

test "a merger that owes one announcement takes no longer than going through the stories" {
  var site = archive()
  site.publish("old 0")
  _ = site.settle()
  _ = site.connect([samples.synonym("Flufff", "Fluff")])
  expect site.settle() <= site.turns_for_stories()
  expect site.inbox("ann") == [("old 0", 2)] and site.all_have([("old 0", 2)])
}

test "a change of eleven mergers that owes nothing takes no longer than going through the stories" {
  var site = archive()
  _ = site.connect(List.filled_by(11, n => samples.synonym("Nobody{n}", "Fluff")))
  expect site.settle() <= site.turns_for_stories()
  expect site.state.announcements.size() == 0
}

// Returns the turns that a drawn change takes. Its bystanders either follow a tag that every story
// has already, or subscribed after the last chapter.
fn turns_for_change(seed: u64, bystanders: Int) -> Int {
  var rng = random.new(seed), site = Site()
  for who in 0..bystanders {
    site.subscribe("{who}", ["All"])
    site.subscribe("{who}", ["All", "Never"])
  }

  for at in 0..12 {
    site.write("{at}", ["All", model.some_tag(edit rng)])
    site.publish("{at}")
  }

  for who in 0..bystanders {
    for letter in model.letters { site.subscribe("{who}", [letter]) }
  }

  links = List.filled_by(1 + rng.below(14), n => match rng.below(3) {
    0 => samples.synonym("typo {n}", "All")
    1 => samples.broader(model.some_tag(edit rng), "All")
    else => samples.link_from(model.some_link(edit rng, is_active: true))
  })

  _ = site.settle()
  _ = site.connect(Map.of(links, link => (link.statement(), link)).values())
  site.settle()
}

test "a change takes no longer for the subscriptions that it brings nothing" (seed: u64) {
  set_time_limit(2m)
  expect turns_for_change(seed, bystanders: 20) == turns_for_change(seed, bystanders: 1)
}
