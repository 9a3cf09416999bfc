// Short ways to write rows, for the tests that need no server.
import server/store
import ./links { Link, Links }
import ./stories { Story }
import ./tags { Tag }

pub fn story(tags: [Str], sources: [Str] = []) -> Story {
  Story {
    writer: "wren",
    byline: "wren",
    title: "Tea",
    sources: sources.map(wording => Tag(wording)),
    tags: tags.map(wording => Tag(wording)),
  }
}

pub fn synonym(tag: Str, target: Str) -> Link {
  Link { tag: Tag(tag), relation: :synonym, target: Tag(target), status: :active }
}

pub fn broader(tag: Str, category: Str) -> Link {
  Link { ..synonym(tag, category), relation: :broader }
}

pub fn meaning(tag: Str, source: Str, target: Str) -> Link {
  Link { ..synonym(tag, target), relation: :meaning(Tag(source)) }
}

pub fn links_of(declared: [Link]) -> Links {
  var links: Links = store.Table()
  for at, link in declared { links.put("{at}", link) }
  links
}
