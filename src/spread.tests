import random
import ./links { topics_of }
import ./model { World }
import ./samples

fn real_link(link: model.Link) -> Link {
  match link.kind {
    :synonym => samples.synonym(link.tag, link.target)
    :broader => samples.broader(link.tag, link.target)
    :meaning =>
      samples.meaning(link.tag, link.source else panic("a meaning has a source"), link.target)
  }
}

type LinkCount = Int where 0 <= it <= 10

test "topics are the model's, and a spread covers all that a link changes" (
  seed: u64,
  count: LinkCount,
) {
  var rng = random.new(seed)
  world = World { links: List.filled_by(count, _ => model.some_link(edit rng, is_active: true)) }
  declared = world.links.map(link => real_link(link))
  added = real_link(model.some_link(edit rng, is_active: true))
  (links, with_added) = (samples.links_of(declared), samples.links_of(declared + [added]))
  spreads = spreads_of(links, added)

  for _ in 0..8 {
    plain = model.some_story(edit rng)
    story = samples.story(plain.tags.map(tag => tag[..]), plain.sources.map(source => source[..]))
    written = story.written_keys()
    (before, after) = (topics_of(links, story), topics_of(with_added, story))
    expect before == world.topics(plain)
    expect before.all(topic => after.has(topic))
    expect before.all(topic => may_lead_to(links, topic).any(key => written.has(key)))
    for gained in after.difference(before) {
      expect spreads.any(
        spread => spread.topics.has(gained) and spread.written.any(key => written.has(key))
      )
    }
  }
}
