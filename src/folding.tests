import random
import ./model { World }
import ./samples

type LinkCount = Int where 0 <= it <= 12

test "a folding gives each story the model's topics, whichever it has seen before" (
  seed: u64,
  count: LinkCount,
) {
  var rng = random.new(seed)
  for _ in 0..20 {
    declared = List.filled_by(count, _ => model.some_link(edit rng, is_active: rng.below(4) > 0))
    links = samples.links_of(declared.map(it => samples.link_from(it)))
    var folding = Folding(links)
    for _ in 0..4 {
      plain = model.some_story(edit rng)
      topics = folding.topics_of(samples.story_from(plain))
      expected = World { links: declared }.topics(plain)
      expect folding.count_spellings(topics) == expected.followed.size + expected.excluded.size
      for tag in model.letters {
        expect folding.has(topics.followed, tag) == expected.followed.has(tag)
        expect folding.has(topics.excluded, tag) == expected.excluded.has(tag)
      }
    }
  }
}

test "only the first story pays for a tag's spellings" {
  mergers = List.filled_by(299, n => samples.synonym("s{n}", "s{n + 1}"))
  links = samples.links_of(mergers + List.filled_by(300, n => samples.broader("s{n}", "Tea")))
  var folding = Folding(links)
  _ = folding.topics_of(samples.story(["s0"]))
  expect folding.ideas[0].exits.size == 1

  earlier = folding.steps
  _ = folding.topics_of(samples.story(["s150"]))
  expect earlier > 300 and folding.steps - earlier < 10
}
