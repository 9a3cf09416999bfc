import random
import ./model { World }
import ./samples

type LinkCount = Int where 0 <= it <= 12

test "a folded filter lets in the stories that the model does, with one more link or without" (
  seed: u64,
  count: LinkCount,
) {
  var rng = random.new(seed)
  for _ in 0..20 {
    declared = List.filled_by(count, _ => model.some_link(edit rng, is_active: rng.below(4) > 0))
    (added, plain) = (model.some_link(edit rng, is_active: true), model.some_story(edit rng))
    (link, story) = (samples.link_from(added), samples.story_from(plain))
    folding = Folding(
      samples.links_of(declared.map(it => samples.link_from(it))),
      story.sources + story.tags + [link.tag, link.target],
    )

    for (folded, world) in [
      (folding.links(), World { links: declared }),
      (folding.links([link]), World { links: declared + [added] }),
    ] {
      (topics, expected) = (folded.topics_of(folding.story(story)), world.topics(plain))
      for _ in 0..10 {
        (wanted, unwanted) = (model.some_tags(edit rng), model.some_tag(edit rng))
        filter = Filter {
          subscriptions: [Subscription { tags: wanted.map(wording => Tag(wording)) }],
          exclusions: [Exclusion { tag: Tag(unwanted) }],
        }

        expect folding.filter(filter).admits(topics)
          == (wanted.all(tag => expected.followed.has(tag)) and not expected.excluded.has(unwanted))
      }
    }
  }
}
