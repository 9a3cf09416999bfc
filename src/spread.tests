import random { Rng }
import ./links { topics_of }
import ./model { World }
import ./samples

type LinkCount = Int where 0 <= it <= 10

test "topics are the model's, and a spread covers all that a link changes" (
  seed: u64,
  count: LinkCount,
) {
  var rng = random.new(seed)
  world = World { links: List.filled_by(count, _ => model.some_link(edit rng, is_active: true)) }
  declared = world.links.map(link => samples.link_from(link))
  added = samples.link_from(model.some_link(edit rng, is_active: true))
  (links, with_added) = (samples.links_of(declared), samples.links_of(declared + [added]))
  spreads = spreads_of(links, with_added, ["{count}"])

  for _ in 0..8 {
    plain = model.some_story(edit rng)
    story = samples.story_from(plain)
    written = story.written_keys()
    (before, after) = (topics_of(links, story), topics_of(with_added, story))
    expected = world.topics(plain)
    expect before.followed == expected.followed and before.excluded == expected.excluded
    for (last, had, has) in [
      (Heading.followed, before.followed, after.followed),
      (Heading.excluded, before.excluded, after.excluded),
    ] {
      expect has.has_all(had)
      expect had.all(topic => may_lead_to(links, [topic], last).any(key => written.has(key)))
      for gained in has.difference(had) {
        expect spreads.any(
          spread => spread.topics.has(gained) and spread.written.any(key => written.has(key))
        )
      }
    }
  }
}

type SwitchCount = Int where 2 <= it <= 24

// Each link joins two of a few groups of letters, or so many would soon join every tag to the rest.
fn link_among_groups(edit rng: Rng) -> model.Link {
  link = model.some_link(edit rng, is_active: rng.below(4) == 0)
  (near, far) = (rng.below(3), rng.below(3))
  model.Link { ..link, tag: "{link.tag}{near}", target: "{link.target}{far}" }
}

test "spreads cover all that's gained and lost by switching several links" (
  seed: u64,
  count: SwitchCount,
) {
  var rng = random.new(seed)
  earlier = List.filled_by(count + 8, _ => link_among_groups(edit rng))
  var later = copy earlier
  for edit link in later[..count] { link.is_active = not link.is_active }

  // The sources have no group, so these tie them to the other tags.
  fixed = ["x", "y", "z"].map(it => samples.synonym(it, "{it}0"))
  ids = List.filled_by(count, at => "{at}")
  for (from, to) in [(earlier[..], later[..]), (later[..], earlier[..])] {
    before = samples.links_of(from.map(link => samples.link_from(link)) + fixed)
    after = samples.links_of(to.map(link => samples.link_from(link)) + fixed)
    spreads = spreads_of(before, after, ids, max_apart: 1 + rng.below(max_links_apart))
    for _ in 0..8 {
      plain = model.some_story(edit rng)
      story = samples.story_from(model.Story {
        ..plain,
        tags: plain.tags.map(it => "{it}{rng.below(3)}"),
      })

      (had, has) = (topics_of(before, story), topics_of(after, story))
      for gained in has.followed.difference(had.followed)
          .union(has.excluded.difference(had.excluded)) {
        expect spreads.any(spread => {
          spread.topics.has(gained) and spread.written.any(key => story.written_keys().has(key))
        })
      }
    }
  }
}

fn spreads_of_adding(declared: [Link], added: [Link]) -> List<Spread> {
  ids = List.filled_by(added.size, at => "{declared.size + at}")
  spreads_of(samples.links_of(declared), samples.links_of(declared + added), ids)
}

test "a spread leaves out a category that the tag has already, unless it's an ambiguous name" {
  declared = [samples.broader("Robin", "Bats"), samples.broader("Birds", "Bats")]
  added = [samples.broader("Robin", "Birds")]
  expect spreads_of_adding(declared, added)[0].topics == ["birds"]

  ambiguous = declared[..] + [samples.meaning("Robin", "One Piece", "Nico")]
  expect spreads_of_adding(ambiguous, added)[0].topics.sorted() == ["bats", "birds"]
}

test "merging a few typos into a tag gives its own stories nothing but the typos" {
  typos = [samples.synonym("Flufff", "Fluff"), samples.synonym("Fluff", "Fulff")]
  spreads = spreads_of_adding([samples.broader("Fluff", "Moods")], typos)
  topics = spreads.filter(spread => spread.written.has("fluff")).flat_map(spread => spread.topics)
  expect topics.sorted() == ["flufff", "fulff"]
}
