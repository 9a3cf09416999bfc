// How soon announcements come. test/announcing.py times the same cases on the built server.
import ./samples
import ./turns { Site }

const readers = 30

// Nobody is owed any of its chapters.
fn archive(stories: Int = 60) -> Site {
  var site = Site()
  for at in 0..stories {
    site.write("old {at}", ["Star Trek", "Fluff"])
    site.publish("old {at}")
  }

  site.subscribe("ann", ["Flufff"])
  for who in 0..readers {
    site.subscribe("reader {who}", ["Fluff"])
    site.subscribe("reader {who}", ["Fluff", "Angst"])
    site.subscribe("reader {who}", ["Star Trek", "Slow Burn"])
  }

  _ = site.settle()
  site
}

fn Site.all_have(self, inbox: [(Text, Int)]) -> Bool {
  List.filled_by(readers, who => @inbox("reader {who}")).all(found => found == inbox)
}

test "a new story is announced while a volunteer keeps merging" {
  var site = archive()
  for n in 0..6 { site.subscribe("reader {n * 5}", ["Fluf{n}"]) }
  site.write("new", ["Star Trek", "Fluff", "Angst"])
  for n in 0..6 {
    _ = site.connect([samples.synonym("Fluf{n}", "Fluff")])
    for _ in 0..5 { _ = site.take_turn() }
    if n is 0 | 5 { site.publish("new") }
    for _ in 0..15 { _ = site.take_turn() }
    expect site.all_have(if n < 5 { [("new", 1)] } else { [("new", 2), ("new", 1)] })
    expect site.inbox("ann").is_empty()
  }
}
