import random
import ./links { topics_of }
import ./model { World }
import ./samples

type LinkCount = Int where 0 <= it <= 10

test "topics are the model's, and a spread covers all that a link changes" (
  seed: u64,
  count: LinkCount,
) {
  var rng = random.new(seed)
  world = World { links: List.filled_by(count, _ => model.some_link(edit rng, is_active: true)) }
  declared = world.links.map(link => samples.link_from(link))
  added = samples.link_from(model.some_link(edit rng, is_active: true))
  (links, with_added) = (samples.links_of(declared), samples.links_of(declared + [added]))
  spreads = spreads_of(links, added)

  for _ in 0..8 {
    plain = model.some_story(edit rng)
    story = samples.story_from(plain)
    written = story.written_keys()
    (before, after) = (topics_of(links, story), topics_of(with_added, story))
    expected = world.topics(plain)
    expect before.followed == expected.followed and before.excluded == expected.excluded
    for (last, had, has) in [
      (Heading.bare_name, before.followed, after.followed),
      (Heading.name, before.excluded, after.excluded),
    ] {
      expect has.has_all(had)
      expect had.all(topic => may_lead_to(links, [topic], last).any(key => written.has(key)))
      for gained in has.difference(had) {
        expect spreads.any(
          spread => spread.topics.has(gained) and spread.written.any(key => written.has(key))
        )
      }
    }
  }
}

test "a spread leaves out a category that the tag has already, unless it's an ambiguous name" {
  declared = [samples.broader("Robin", "Bats"), samples.broader("Birds", "Bats")]
  added = samples.broader("Robin", "Birds")
  expect spreads_of(samples.links_of(declared), added)[0].topics == ["birds"]

  ambiguous = samples.links_of(declared + [samples.meaning("Robin", "One Piece", "Nico")])
  expect spreads_of(ambiguous, added)[0].topics.sorted() == ["bats", "birds"]
}
