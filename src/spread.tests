import random
import ./links { topics_of }
import ./model { World }
import ./samples

type LinkCount = Int where 0 <= it <= 10

test "topics are the model's, and a spread covers all that a link changes" (
  seed: u64,
  count: LinkCount,
) {
  var rng = random.new(seed)
  world = World { links: List.filled_by(count, _ => model.some_link(edit rng, is_active: true)) }
  declared = world.links.map(link => samples.link_from(link))
  added = samples.link_from(model.some_link(edit rng, is_active: true))
  (links, with_added) = (samples.links_of(declared), samples.links_of(declared + [added]))
  spreads = spreads_of(links, added)

  for _ in 0..8 {
    plain = model.some_story(edit rng)
    story = samples.story_from(plain)
    written = story.written_keys()
    (before, after) = (topics_of(links, story), topics_of(with_added, story))
    expect before == world.topics(plain)
    expect before.all(topic => after.has(topic))
    expect before.all(topic => may_lead_to(links, topic).any(key => written.has(key)))
    for gained in after.difference(before) {
      expect spreads.any(
        spread => spread.topics.has(gained) and spread.written.any(key => written.has(key))
      )
    }
  }
}
